// The routes that start, show and delete games.
import error
import format
import json { Json }
import system
import server/http { Created, Reply, Request, Response, SignedIn }
import server/members { Members }
import server/private_rows { Private }
import server/verbs { Verbs }
import ./access
import ./generator { HouseNumber, Style }
import ./fault { Faults }
import ./game { Cutting, Game, Hour, week }
import ./house { House, Pounds, Service }
import ./report
import ./sketch
import ./state { database, Exercise }
import ./teams { Person }
import ./turns

pub fn add_routes(edit router: http.Router<Text>) {
  router.write("POST /games", start)
  router.read("GET /games", list)
  router.read("GET /games/:id", show)
  router.read("GET /games/:id/sketch", show_sketch)
  router.write("DELETE /games/:id", delete)
}

pub data PickedHouse is Json { style: Style, number: HouseNumber }

// `week_over` means that there's nothing left to do but name the source.
pub type Stage = under_way | week_over | finished

pub data Summary is Json {
  id: Text,
  house: PickedHouse,
  cutting: Cutting,
  stage: Stage,
  hour: Hour,
  week_ends: Moment,
}

pub fn summarize(id: Str, exercise: Exercise, game: Game, now: Moment) -> Summary {
  hour = game.hour_at(now)
  Summary {
    id,
    house: PickedHouse { style: exercise.style, number: exercise.number },
    cutting: game.cutting,
    stage: if game.verdict is not none {
      :finished
    } else if hour == week {
      :week_over
    } else {
      :under_way
    },
    hour,
    week_ends: game.started + 1h * week,
  }
}

pub data NewGame is Json { style: Style, number: HouseNumber, cutting: Cutting = :at_once }

fn start(caller: SignedIn<Text>, request: Request, picked: NewGame) -> Response {
  NewGame { style, number, cutting } = picked
  house = generator.generate(style, number)
  hidden = Faults.draw(house)
  database.write(request, caller, (state, tx) => {
    id = tx.new_id()
    game = Game(house, hidden, tx.now, cutting)
    exercise = Exercise { coach: tx.user_id, style, number, game: Private(tx.user_id, game) }
    state.exercises.insert(id, exercise)
    Created(summarize(id, exercise, game, tx.now)).respond()
  })
}

type PageSize = Int where 1 <= it <= 200
type IdOrMe = Text where not it.is_empty(), "must be a member's id, or me"
data Wanted { from: Text = "", limit: PageSize = 50, leak: Text?, coach: IdOrMe? }
Wanted is http.Query { null_is_none = false }  // So an empty `?leak=` or `?coach=` is refused.

pub data ListedGame is Json {
  summary: format.Flat<Summary>,
  coach: Person,
  players: List<Person>,
  score: Int?,
}

// Returns none if `leak` or `coach_id` leaves the game out. A `leak` always leaves out a game that
// isn't over, or the list would tell which service is leaking.
pub fn listed(
  id: Str,
  exercise: Exercise,
  game: Game,
  leak: Service?,
  coach_id: Text?,
  accounts: Members,
  now: Moment,
) -> ListedGame? {
  claim (result is not none)
    == ((coach_id is none or coach_id == exercise.coach)
      and (leak is none
        or game.verdict is not none
          and game.house.pipes.get(game.hidden_fault().pipe)?.service == leak))

  claim if result is some(entry) {
    entry.coach.id == exercise.coach
      and entry.players.map(player => player.id) == exercise.players
      and (entry.score is none) == (game.verdict is none)
      and entry.score == report.on(game)?.score.total
  }

  if coach_id is some(wanted) and exercise.coach != wanted { return none }
  if leak is some(service) and game.revealed_service() != service { return none }
  ListedGame {
    summary: format.Flat(summarize(id, exercise, game, now)),
    coach: teams.person(accounts, exercise.coach),
    players: teams.players_in(exercise, accounts),
    score: report.on(game)?.score.total,
  }
}

data Listing { games: List<ListedGame>, next: Text? }
Listing is Json { writes_null = true }

// The library's own refusal wouldn't say what the choices are.
fn service_named(name: Str) -> Service {
  error.check_field("leak", Service.from_name(name), "must be cold, hot, heating, roof or downpipe")
}

fn list(caller: SignedIn<Text>, request: Request, wanted: Wanted) -> Listing {
  leak = wanted.leak.map(name => service_named(name))
  now = Clock.now()
  accounts = database.members()
  database.read(request, state => {
    viewer = access.viewer_for(caller)
    coach_id = wanted.coach.map(coach => if coach == "me" { viewer.id } else { coach })
    rows = state.exercises.all_with_key(it => it.member, viewer.id).reversed()

    // By default, large teams would end a page early. The largest page is only about 1.2 MB.
    page = rows.page(wanted.from, wanted.limit, max_bytes: system.no_limit, (id, exercise) => {
      listed(id, exercise, access.game_in(viewer, exercise), leak, coach_id, accounts, now)
    })

    Listing { games: page.items, next: page.next }
  })
}

// The water damage is left out until the report, since it would tell how far the water has spread.
pub data Overview is Json {
  summary: format.Flat<Summary>,
  first_stain: Text,
  stains: List<Text>,
  holes: List<Text>,
  bookings: List<WaitingBooking>,
  shut_valves: List<Text>,
  bill_so_far: BillSoFar,
}

pub data WaitingBooking { spot: Text, due_hour: Hour }
pub data BillSoFar { holes: Pounds, loss_of_use: Pounds }

// secrecy.stet proves what this, `summarize`, `listed` and `marked_sketch` give away, so keep logic
// out of their handlers.
pub fn overview(id: Str, exercise: Exercise, game: Game, now: Moment) -> Overview {
  status = game.status(now)
  Overview {
    summary: format.Flat(summarize(id, exercise, game, now)),
    first_stain: game.house.spot_name(status.first_stain),
    stains: status.stains.map(spot => game.house.spot_name(spot)),
    holes: status.holes.map(spot => game.house.spot_name(spot)),
    bookings: status.bookings.map(booking => WaitingBooking {
      spot: game.house.spot_name(booking.spot),
      due_hour: booking.due_hour,
    }),
    shut_valves: status.shut_valves.map(valve => game.house.valves[valve].name),
    bill_so_far: BillSoFar { holes: status.cost_of_holes, loss_of_use: status.loss_of_use },
  }
}

fn show(caller: SignedIn<Text>, request: Request, id: Str) -> Overview {
  now = turns.settled_now(caller, id)
  database.read(request, state => {
    viewer = access.viewer_for(caller)
    exercise = access.exercise(state, viewer, id, :watch)
    overview(id, exercise, access.game_in(viewer, exercise), now)
  })
}

pub fn marked_sketch(game: Game, now: Moment) -> Text {
  status = game.status(now)
  bookings = if game.cutting is :booked {
    status.bookings.map(booking => booking.spot)
  } else {
    none
  }

  sketch.draw(game.house, sketch.Marks { stains: status.stains, holes: status.holes, bookings })
}

fn show_sketch(caller: SignedIn<Text>, request: Request, id: Str) -> Response {
  now = turns.settled_now(caller, id)
  database.read(request, state => {
    viewer = access.viewer_for(caller)
    game = access.game_in(viewer, access.exercise(state, viewer, id, :watch))
    http.text(200, marked_sketch(game, now))
  })
}

fn delete(caller: SignedIn<Text>, request: Request, id: Str) -> Response {
  database.write(request, caller, (state, tx) => {
    _ = access.exercise(state, access.writer_for(tx), id, :coach)
    state.exercises.remove(id)
    http.empty(204)
  })
}
