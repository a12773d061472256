// The routes that end a game, and show its report.
import error
import json { Json }
import server/http { Request, Response, SignedIn }
import server/verbs { Verbs }
import ./access
import ./refusals
import ./report { Report }
import ./state { database }
import ./turns

pub fn add_routes(edit router: http.Router<Text>) {
  router.write("POST /games/:id/verdict", name_source)
  router.write("POST /games/:id/close", close)
  router.read("GET /games/:id/report", show_report)
}

data Answer is Json { source: Text }

fn name_source(caller: SignedIn<Text>, request: Request, id: Str, answer: Answer) -> Response {
  finish(caller, request, id, answer.source)
}

// For a coach whose team never answers.
fn close(caller: SignedIn<Text>, request: Request, id: Str) -> Response {
  finish(caller, request, id, none)
}

fn finish(caller: SignedIn<Text>, request: Request, id: Str, source: Str?) -> Response {
  turns.write(request, caller, id, (state, tx) => {
    viewer = access.writer_for(tx)
    exercise = access.exercise(state, viewer, id, if source is none { :coach } else { :play })
    var game = copy access.game_in(viewer, exercise)
    named = source.map(name => {
      error.check_field("source", game.house.find_pipe(name), "isn't a pipe in this house")
    })

    game.finish(named, tx.now) catch refusal { fail refusals.explain(refusal) }
    state.exercises.put(id, exercise.with_game(game))
    http.json_of(200, report.on(game) else panic("the game has just finished"))
  })
}

fn show_report(caller: SignedIn<Text>, request: Request, id: Str) -> Report {
  database.read(request, state => {
    viewer = access.viewer_for(caller)
    game = access.game_in(viewer, access.exercise(state, viewer, id, :watch))
    report.on(game) else fail error.conflict("The source hasn't been named yet.", code: "not_over")
  })
}
