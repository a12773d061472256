// The routes that show a game as anyone would see it on walking in: its overview and its sketch.
import format
import json { Json }
import server/http { Request, Response, SignedIn }
import server/verbs { Verbs }
import ./game { Game, Hour }
import ./games { Summary }
import ./house { Pounds }
import ./sketch
import ./state { Exercise }
import ./turns

pub fn add_routes(edit router: http.Router<Text>) {
  router.read("GET /games/:id", show)
  router.read("GET /games/:id/sketch", show_sketch)
}

// The water damage is left out until the report, since it would tell how far the water has spread.
pub data Overview is Json {
  summary: format.Flat<Summary>,
  first_stain: Text,
  stains: List<Text>,
  holes: List<Text>,
  bookings: List<WaitingBooking>,
  shut_valves: List<Text>,
  bill_so_far: BillSoFar,
}

pub data WaitingBooking { spot: Text, due_hour: Hour }
pub data BillSoFar { holes: Pounds, loss_of_use: Pounds }

// secrecy.stet proves what this and `marked_sketch` give away, so keep logic out of their handlers.
pub fn of(id: Str, exercise: Exercise, game: Game, now: Moment) -> Overview {
  status = game.status(now)
  Overview {
    summary: format.Flat(games.summarize(id, exercise, game, now)),
    first_stain: game.house.spot_name(status.first_stain),
    stains: status.stains.map(spot => game.house.spot_name(spot)),
    holes: status.holes.map(spot => game.house.spot_name(spot)),
    bookings: status.bookings.map(booking => WaitingBooking {
      spot: game.house.spot_name(booking.spot),
      due_hour: booking.due_hour,
    }),
    shut_valves: status.shut_valves.map(valve => game.house.valves[valve].name),
    bill_so_far: BillSoFar { holes: status.cost_of_holes, loss_of_use: status.loss_of_use },
  }
}

fn show(caller: SignedIn<Text>, request: Request, id: Str) -> Overview {
  turns.look(request, caller, id, view => of(id, view.exercise, view.game, view.now))
}

pub fn marked_sketch(game: Game, now: Moment) -> Text {
  status = game.status(now)
  bookings = if game.cutting is :booked {
    status.bookings.map(booking => booking.spot)
  } else {
    none
  }

  sketch.draw(game.house, sketch.Marks { stains: status.stains, holes: status.holes, bookings })
}

fn show_sketch(caller: SignedIn<Text>, request: Request, id: Str) -> Response {
  turns.look(request, caller, id, view => http.text(200, marked_sketch(view.game, view.now)))
}
