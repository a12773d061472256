// Who may do what. Handlers reach a game only through these functions.
import error
import server/http { SignedIn }
import server/private_rows
import server/saved_state { Tx }
import ./game { Game }
import ./state { Exercise, State }

// Who is asking. Only this module can make one, so a handler can't ask as someone else.
pub check Viewer { pub readonly id: Text }

pub fn viewer_for(caller: SignedIn<Text>) -> Viewer {
  claim result.id == caller.id

  Viewer { id: caller.id }
}

pub fn writer_for(tx: Tx) -> Viewer {
  claim result.id == tx.user_id

  Viewer { id: tx.user_id }
}

pub type Activity = watch | play | coach | remove(player: Text)

fn may(viewer: Viewer, found: Exercise, activity: Activity) -> Bool {
  match activity {
    :watch => viewer.id == found.coach or found.players.has(viewer.id)
    :play => found.players.has(viewer.id)
    :coach => viewer.id == found.coach
    :remove(player) => viewer.id == found.coach or viewer.id == player
  }
}

table who_may(activity: Activity) -> error.Sentence {
  :watch     => "Only the coach or a player may do that."
  :play      => "Only a player may do that."
  :coach     => "Only the coach may do that."
  :remove(_) => "Only the coach may remove a player, though a player may leave by their own id."
}

// Another team's game gets 404, as if it didn't exist.
pub fn exercise(state: State, viewer: Viewer, id: Str, activity: Activity) -> Exercise {
  claim succeeds
    == (state.exercises.row(id) is some(row) and match activity {
      :watch => viewer.id == row.coach or row.players.has(viewer.id)
      :play => row.players.has(viewer.id)
      :coach => viewer.id == row.coach
      :remove(player) => viewer.id == row.coach or viewer.id == player and row.players.has(player)
    })

  found = error.found(state.exercises.get(id))
  if not may(viewer, found, :watch) { fail error.not_found() }
  if not may(viewer, found, activity) {
    fail error.forbidden(who_may(activity), code: "not_your_role")
  }

  found
}

pub fn game_in(viewer: Viewer, found: Exercise) -> read Game {
  claim succeeds == (viewer.id == found.coach or found.players.has(viewer.id))

  if not may(viewer, found, :watch) { fail error.not_found() }
  found.game.read(private_rows.read_as(found.coach)) else panic("a game's owner is its coach")
}

// A finished game's score is its players' mark, so they can't take their names off it.
pub fn is_too_late_to_leave(viewer: Viewer, found: Exercise) -> Bool {
  viewer.id != found.coach and game_in(viewer, found).verdict is not none
}
