// The routes that players use to work on the house, and the notebook of what they found.
import error
import json { Json }
import server/http { Created, Reply, Request, Response, SignedIn }
import server/members { Members }
import server/saved_state { Tx }
import server/verbs { Verbs }
import ./access
import ./game { Entry }
import ./house { House, SpotId }
import ./refusals
import ./site { Action }
import ./state { database, State }
import ./teams { Person }
import ./turns

pub fn add_routes(edit router: http.Router<Text>) {
  router.write("POST /games/:id/readings", take_readings)
  router.write("POST /games/:id/holes", cut_hole)
  router.write("POST /games/:id/bookings", book_hole)
  router.write("DELETE /games/:id/bookings/:spot", cancel_hole)
  router.write("POST /games/:id/valves", turn_valve)
  router.read("GET /games/:id/notebook", show_notebook)
}

data RoomToRead is Json { room: Text }

fn take_readings(caller: SignedIn<Text>, request: Request, id: Str, body: RoomToRead) -> Response {
  play(caller, request, id, house => {
    :take_readings(error.check_field("room", house.find_room(body.room), "isn't in this house"))
  })
}

data SpotToCut is Json { spot: Text }

fn SpotToCut.find_in(self, house: House) -> SpotId {
  error.check_field("spot", house.find_spot(@spot), "isn't in this house")
}

fn cut_hole(caller: SignedIn<Text>, request: Request, id: Str, body: SpotToCut) -> Response {
  play(caller, request, id, house => :cut(body.find_in(house)))
}

fn book_hole(caller: SignedIn<Text>, request: Request, id: Str, body: SpotToCut) -> Response {
  play(caller, request, id, house => :book(body.find_in(house)))
}

fn cancel_hole(caller: SignedIn<Text>, request: Request, id: Str, spot: Str) -> Response {
  turns.write(request, caller, id, (state, tx) => {
    _ = make_move(edit state, tx, id, house => :cancel(house.find_spot(spot)))
    http.empty(204)
  })
}

type Position = shut | open
data ValveToTurn is Json { valve: Text, position: Position }

fn turn_valve(caller: SignedIn<Text>, request: Request, id: Str, body: ValveToTurn) -> Response {
  play(caller, request, id, house => {
    valve = error.check_field("valve", house.find_valve(body.valve), "isn't in this house")
    match body.position {
      :shut => :shut(valve)
      :open => :reopen(valve)
    }
  })
}

fn play(
  caller: SignedIn<Text>,
  request: Request,
  id: Str,
  action_in: fn(House) -> Action fails error.Error,
) -> Response {
  database.write(request, caller, (state, tx) => {
    Created(make_move(edit state, tx, id, action_in)).respond()
  })
}

fn make_move(
  edit state: State,
  tx: Tx,
  id: Str,
  action_in: fn(House) -> Action fails error.Error,
) -> Note {
  viewer = access.writer_for(tx)
  exercise = access.exercise(state, viewer, id, :play)
  var game = copy access.game_in(viewer, exercise)
  action = action_in(game.house)
  entry = game.play(viewer.id, action, tx.now) catch refusal { fail refusals.explain(refusal) }
  note = note_of(entry, game.house, tx.members)  // This comes first so that the game isn't copied.
  state.exercises.put(id, exercise.with_game(game))
  note
}

type Work = took_readings | cut_hole | shut_valve | opened_valve | booked_hole | cancelled_hole

data Note is Json {
  hour: Int,
  player: Person,
  did: Work,
  at: Text,
  due_hour: Int?,
  readings: List<NotedReading>,
}

data NotedReading { spot: Text, moisture_percent: Int, is_running: Bool, dripping: Text? }

fn note_of(entry: Entry, house: House, accounts: Members) -> Note {
  (did, at): (Work, Text) = match entry.move.action {
    :take_readings(room) => (:took_readings, house.rooms[room].name)
    :cut(spot) => (:cut_hole, house.spot_name(spot))
    :shut(valve) => (:shut_valve, house.valves[valve].name)
    :reopen(valve) => (:opened_valve, house.valves[valve].name)
    :book(spot) => (:booked_hole, house.spot_name(spot))
    :cancel(some(spot)) => (:cancelled_hole, house.spot_name(spot))
    :cancel(none) => panic("`Game.play` refuses this, so it's never noted")
  }

  readings = entry.readings.map(reading => NotedReading {
    spot: house.spot_name(reading.spot),
    moisture_percent: reading.moisture_percent,
    is_running: reading.is_running,
    dripping: reading.dripping.map(pipe => house.pipe_name(pipe)),
  })

  Note {
    hour: entry.move.hour,
    player: teams.person(accounts, entry.move.player),
    did,
    at,
    due_hour: entry.move.due_hour,
    readings,
  }
}

data Notebook is Json { notes: List<Note> }

fn show_notebook(caller: SignedIn<Text>, request: Request, id: Str) -> Notebook {
  turns.look(request, caller, id, view => Notebook {
    notes: view.game.notebook(view.now)
      .map(entry => note_of(entry, view.game.house, view.accounts)),
  })
}
