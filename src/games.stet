// The routes that start games.
import json { Json }
import server/http { Created, Reply, Request, Response, SignedIn }
import server/verbs { Verbs }
import ./state { database, Exercise }

pub fn add_routes(edit router: http.Router<Text>) { router.write("POST /games", start) }

data Started is Json { id: Text }

fn start(caller: SignedIn<Text>, request: Request) -> Response {
  database.write(request, caller, (state, tx) => {
    id = tx.new_id()
    state.exercises.insert(id, Exercise { coach: tx.user_id })
    Created(Started { id }).respond()
  })
}
