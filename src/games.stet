// The routes that start and delete games, and the summary that other replies about a game begin
// with.
import json { Json }
import server/http { Created, Reply, Request, Response, SignedIn }
import server/private_rows { Private }
import server/verbs { Verbs }
import ./access
import ./fault { Faults }
import ./game { Cutting, Game, Hour, week }
import ./generator { HouseNumber, Style }
import ./state { database, Exercise }

pub fn add_routes(edit router: http.Router<Text>) {
  router.write("POST /games", start)
  router.write("DELETE /games/:id", delete)
}

pub data PickedHouse is Json { style: Style, number: HouseNumber }

// `week_over` means that there's nothing left to do but name the source.
pub type Stage = under_way | week_over | finished

pub data Summary is Json {
  id: Text,
  house: PickedHouse,
  cutting: Cutting,
  stage: Stage,
  hour: Hour,
  week_ends: Moment,
}

pub fn summarize(id: Str, exercise: Exercise, game: Game, now: Moment) -> Summary {
  hour = game.hour_at(now)
  Summary {
    id,
    house: PickedHouse { style: exercise.style, number: exercise.number },
    cutting: game.cutting,
    stage: if game.verdict is not none {
      :finished
    } else if hour == week {
      :week_over
    } else {
      :under_way
    },
    hour,
    week_ends: game.started + 1h * week,
  }
}

pub data NewGame is Json { style: Style, number: HouseNumber, cutting: Cutting = :at_once }

fn start(caller: SignedIn<Text>, request: Request, picked: NewGame) -> Response {
  NewGame { style, number, cutting } = picked
  house = generator.generate(style, number)
  hidden = Faults.draw(house)
  database.write(request, caller, (state, tx) => {
    id = tx.new_id()
    game = Game(house, hidden, tx.now, cutting)
    exercise = Exercise { coach: tx.user_id, style, number, game: Private(tx.user_id, game) }
    state.exercises.insert(id, exercise)
    Created(summarize(id, exercise, game, tx.now)).respond()
  })
}

fn delete(caller: SignedIn<Text>, request: Request, id: Str) -> Response {
  database.write(request, caller, (state, tx) => {
    _ = access.exercise(state, access.writer_for(tx), id, :coach)
    state.exercises.remove(id)
    http.empty(204)
  })
}
