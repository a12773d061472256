// Who may do what. Handlers reach a game only through these functions.
import error
import server/http { SignedIn }
import server/private_rows
import server/saved_state { Tx }
import ./game { Game }
import ./state { Exercise, State }

// Who is asking. Only this module can make one, so a handler can't ask as someone else.
pub check Viewer { pub readonly id: Text }

pub fn viewer_for(caller: SignedIn<Text>) -> Viewer {
  claim result.id == caller.id

  Viewer { id: caller.id }
}

pub fn writer_for(tx: Tx) -> Viewer {
  claim result.id == tx.user_id

  Viewer { id: tx.user_id }
}

// Someone else's game gets 404, as if it didn't exist.
pub fn exercise(state: State, viewer: Viewer, id: Str) -> Exercise {
  found = error.found(state.exercises.get(id))
  if viewer.id != found.coach { fail error.not_found() }
  found
}

pub fn game_in(viewer: Viewer, found: Exercise) -> Game {
  claim if succeeds { viewer.id == found.coach }

  if viewer.id != found.coach { fail error.not_found() }
  found.game.read(private_rows.read_as(found.coach)) else panic("a game's owner is its coach")
}
