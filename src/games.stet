// The routes that start, show and delete games.
import format
import json { Json }
import server/http { Created, Reply, Request, Response, SignedIn }
import server/private_rows { Private }
import server/verbs { Verbs }
import ./access
import ./generator { HouseNumber, Style }
import ./fault { Faults }
import ./game { Cutting, Game, Hour, week }
import ./house { House, Pounds, Service }
import ./report
import ./sketch
import ./state { database, Exercise }
import ./teams { Person }
import ./turns

pub fn add_routes(edit router: http.Router<Text>) {
  router.write("POST /games", start)
  router.read("GET /games/:id", show)
  router.read("GET /games/:id/sketch", show_sketch)
  router.write("DELETE /games/:id", delete)
}

pub data PickedHouse is Json { style: Style, number: HouseNumber }

// `week_over` means that there's nothing left to do but name the source.
pub type Stage = under_way | week_over | finished

pub data Summary is Json {
  id: Text,
  house: PickedHouse,
  cutting: Cutting,
  stage: Stage,
  hour: Hour,
  week_ends: Moment,
}

pub fn summarize(id: Str, exercise: Exercise, game: Game, now: Moment) -> Summary {
  hour = game.hour_at(now)
  Summary {
    id,
    house: PickedHouse { style: exercise.style, number: exercise.number },
    cutting: game.cutting,
    stage: if game.verdict is not none {
      :finished
    } else if hour == week {
      :week_over
    } else {
      :under_way
    },
    hour,
    week_ends: game.started + 1h * week,
  }
}

pub data NewGame is Json { style: Style, number: HouseNumber, cutting: Cutting = :at_once }

fn start(caller: SignedIn<Text>, request: Request, picked: NewGame) -> Response {
  NewGame { style, number, cutting } = picked
  house = generator.generate(style, number)
  hidden = Faults.draw(house)
  database.write(request, caller, (state, tx) => {
    id = tx.new_id()
    game = Game(house, hidden, tx.now, cutting)
    exercise = Exercise { coach: tx.user_id, style, number, game: Private(tx.user_id, game) }
    state.exercises.insert(id, exercise)
    Created(summarize(id, exercise, game, tx.now)).respond()
  })
}

// The water damage is left out until the report, since it would tell how far the water has spread.
pub data Overview is Json {
  summary: format.Flat<Summary>,
  first_stain: Text,
  stains: List<Text>,
  holes: List<Text>,
  bookings: List<WaitingBooking>,
  shut_valves: List<Text>,
  bill_so_far: BillSoFar,
}

pub data WaitingBooking { spot: Text, due_hour: Hour }
pub data BillSoFar { holes: Pounds, loss_of_use: Pounds }

// secrecy.stet proves what this and `marked_sketch` give away, so keep logic out of their handlers.
pub fn overview(id: Str, exercise: Exercise, game: Game, now: Moment) -> Overview {
  status = game.status(now)
  Overview {
    summary: format.Flat(summarize(id, exercise, game, now)),
    first_stain: game.house.spot_name(status.first_stain),
    stains: status.stains.map(spot => game.house.spot_name(spot)),
    holes: status.holes.map(spot => game.house.spot_name(spot)),
    bookings: status.bookings.map(booking => WaitingBooking {
      spot: game.house.spot_name(booking.spot),
      due_hour: booking.due_hour,
    }),
    shut_valves: status.shut_valves.map(valve => game.house.valves[valve].name),
    bill_so_far: BillSoFar { holes: status.cost_of_holes, loss_of_use: status.loss_of_use },
  }
}

fn show(caller: SignedIn<Text>, request: Request, id: Str) -> Overview {
  now = turns.settled_now(caller, id)
  database.read(request, state => {
    viewer = access.viewer_for(caller)
    exercise = access.exercise(state, viewer, id, :watch)
    overview(id, exercise, access.game_in(viewer, exercise), now)
  })
}

pub fn marked_sketch(game: Game, now: Moment) -> Text {
  status = game.status(now)
  bookings = if game.cutting is :booked {
    status.bookings.map(booking => booking.spot)
  } else {
    none
  }

  sketch.draw(game.house, sketch.Marks { stains: status.stains, holes: status.holes, bookings })
}

fn show_sketch(caller: SignedIn<Text>, request: Request, id: Str) -> Response {
  now = turns.settled_now(caller, id)
  database.read(request, state => {
    viewer = access.viewer_for(caller)
    game = access.game_in(viewer, access.exercise(state, viewer, id, :watch))
    http.text(200, marked_sketch(game, now))
  })
}

fn delete(caller: SignedIn<Text>, request: Request, id: Str) -> Response {
  database.write(request, caller, (state, tx) => {
    _ = access.exercise(state, access.writer_for(tx), id, :coach)
    state.exercises.remove(id)
    http.empty(204)
  })
}
