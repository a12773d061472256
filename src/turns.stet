// Keeps a look at a booked game from overtaking a cancellation or a verdict. A read sees only what
// has reached the disk. So if one of those were made just before a call, and were still being saved
// just after it, the team would be shown a hole that's never cut or billed.
import error
import server/http { SignedIn }
import server/slots
import ./access
import ./state { database }

// Any change that can stop a booking from being cut has to be saved inside this.
pub fn in_turn<R>(caller: SignedIn<Text>, id: Str, work: fn() -> R fails error.Error) -> R {
  if not is_in_booked_game(caller, id) { return work() }

  // The request's own time limit ends this wait.
  slots.run_when_free("game {id}", () => 1, forever, work)
    else fail error.unavailable("a change to the game is still being saved")
}

// The time to show a game at. Whatever stopped a booking before then has been saved.
pub fn settled_now(caller: SignedIn<Text>, id: Str) -> Moment {
  in_turn(caller, id, () => Clock.now())
}

// An outsider takes no turn, so they can't hold a team up.
fn is_in_booked_game(caller: SignedIn<Text>, id: Str) -> Bool {
  viewer = access.viewer_for(caller)
  exercise = access.exercise(database.state(), viewer, id, :watch) catch _ { return false }
  access.game_in(viewer, exercise).cutting is :booked
}
