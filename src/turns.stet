// Keeps a look at a booked game from overtaking a cancellation or a verdict. A read sees only what
// has reached the disk. So if one of those were made just before a call, and were still being saved
// just after it, the team would be shown a hole that's never cut or billed.
//
// An outsider takes no turn, so they can't hold a team up.
import error
import server/http { Request, Response, SignedIn }
import server/members { Members }
import server/saved_state { Edit }
import server/slots
import ./access { Viewer }
import ./game { Game }
import ./state { database, Exercise, State }

// Any change that can stop a booking from being cut has to be saved by this.
pub fn write(
  request: Request,
  caller: SignedIn<Text>,
  id: Str,
  change: Edit<State, Response>,
) -> Response {
  if belongs_to_booked_game(database.state(), access.viewer_for(caller), id) {
    return in_turn(id, () => database.write(request, caller, change))
  }

  // An outsider's request gets this far, since it may be a retry by a player who has left.
  database.write(request, caller, (state, tx) => {
    // A change also sees what's still being saved. A player who is only on the team there has no
    // turn, so they're still an outsider.
    if belongs_to_booked_game(state, access.writer_for(tx), id) { fail error.not_found() }
    change(edit state, edit tx)
  })
}

// A game, and the time that it's safe to show it at.
pub data View { exercise: read Exercise, game: read Game, accounts: read Members, now: Moment }

// Any read that can show a hole before the game is over has to be made by this.
pub fn look<R: Copy + Owned>(
  request: Request,
  caller: SignedIn<Text>,
  id: Str,
  show: pure fn(View) -> R,
) -> R {
  now = settled_now(caller, id)
  accounts = database.members()
  database.read(request, state => {
    viewer = access.viewer_for(caller)
    exercise = access.exercise(state, viewer, id, :watch)
    show(View { exercise, game: access.game_in(viewer, exercise), accounts, now })
  })
}

// The time to show a game at. Whatever stopped a booking before then has been saved. It fails for
// an outsider, who might be on the team by the time that the game is read.
fn settled_now(caller: SignedIn<Text>, id: Str) -> Moment {
  if not is_booked_or_refuse_outsider(database.state(), access.viewer_for(caller), id) {
    return Clock.now()
  }

  in_turn(id, () => Clock.now())
}

fn in_turn<R>(id: Str, work: fn() -> R fails error.Error) -> R {
  // The request's own time limit ends this wait.
  slots.run_when_free("game {id}", () => 1, forever, work)
    else fail error.unavailable("a change to the game is still being saved")
}

fn is_booked_or_refuse_outsider(state: State, viewer: Viewer, id: Str) -> Bool {
  access.game_in(viewer, access.exercise(state, viewer, id, :watch)).cutting is :booked
}

// This refuses nobody, and is false for an outsider.
fn belongs_to_booked_game(state: State, viewer: Viewer, id: Str) -> Bool {
  is_booked_or_refuse_outsider(state, viewer, id) catch _ { false }
}
