# Notes

## Open questions
None.

## What must always hold
1. Every damp spot has a real path back to the source.
2. Closing a valve stops only leaks fed through that valve, and water already escaped keeps moving.
3. All leaked water is accounted for as held, drained or evaporated.
4. Nobody, not even the coach, learns anything of the fault before the game is over, except by
   inspecting the house. So a booking tells nothing until its hole is cut, and a team gets one
   answer. This is about what replies say, and not how long they take.
5. Every hole adds to the bill, once, and never helps the score. Unless the clock is set back, any
   hole that anyone is shown is in the report and on the bill, whatever else is happening.
6. Only a game's coach and players can see it, and only its players can work on the house.
7. What a team has done stays done: the fault and the `cutting` never change, and no move is lost or
   rewritten. A later version of the service gives a saved game the same plan, notebook and report,
   so one that was saved without a `cutting` is `at_once`.
8. Every finished game has a report, and no team does better than a repair at hour 0. A score in the
   list of games is always the report's.
9. Until the verdict or the end of the week, a team can always open a valve that's shut, however
   many moves it has made. In an `at_once` game it can always cut a hole that isn't cut yet, and in
   a booked game it can always book one while a call is left for it.
10. Except for a retry by its key, a removal gets 204 only if that person was a player in the game
    just before, and isn't one just after.
11. A finished game loses a player only if its coach removes them, or they delete their account.
12. A booking that's still waiting when its hour comes is cut exactly once, at that hour, and setting
    the clock back undoes the cut only if it undoes that hour. A booked game has no other holes, and
    never two from one call.
13. A booked game's readings and report are those of an `at_once` game with the same fault, valve
    turns and verdict, whose team cut the same holes as those hours began. It makes no difference
    when anyone looks.
14. While no game changes, following `next` gives the same games in the same order, each once,
    whatever the `limit`. Only the last page can be short. `?coach=` gives exactly that coach's games
    from the caller's own list, in that order.

## Other rules
- A game has one house, fault, bill and answer for its whole team.
- Anyone with an account may start a game, and is its coach. A coach adds players without asking
  them, and a player can only leave until it's finished. So strangers can fill someone's list with
  any number of games that they can't leave.
- A `leak` or a `coach` that's sent twice, or can't be percent-decoded, gets a 400 that says so, and
  doesn't list the choices.
- A game's hours are counted from when the coach starts it. A valve counts as shut for an hour if
  it's shut when that hour ends, both for the leak and for the bill.
- A leak loses a steady 250 to 600 ml an hour. Any pipe may leak, but those far from their stain are
  likelier.
- Water damage is counted until the house has dried out, and is only shown in the report.
- A finished game's overview and sketch stay as at the verdict, with the valves open.
- The points for damage and valves are rounded up, so £1 in all costs a point.
- A game that the coach closes is scored as a wrong answer.
- A verdict that isn't the name of a pipe is refused, and doesn't use up the team's answer.
- Cutting a hole twice, or turning a valve to where it already is, is refused and costs nothing.
- A name can't have an @ after its first character, since nothing confirms an email address. An
  account that already has one can coach, but can't be added to a team.
- A removal takes only an id, since one member's name can be another's id. Only the coach gets
  `not_on_team`. A player gets 403 for anything but their own id, and an outsider 404 `not_found`.
- A coach can't play in their own game.
- `game_over` and `week_over` come before `notebook_full`, which comes before `already_shut`. A saved
  game keeps all of its moves, and they count toward its limits, even if it's already past one.
- A room, spot, valve or pipe that isn't in the house gets 400 before any 409, in either kind of
  game. But cancelling such a spot gets `not_booked`, which comes after `game_over`, `week_over` and
  `no_builder`, and before `notebook_full`.
- Only a `booked_hole` note has a `due_hour`. It stays in the notebook if its booking is cancelled
  or dropped.
- A booked game's overview, sketch and notebook wait for any cancellation or verdict of it that's
  being saved, but never for an outsider's request. Until a player's addition to a booked game has
  been saved, their cancellation or verdict gets an outsider's 404 `not_found`.
- Deleting an account deletes the games that it coached, and takes it off its teams, shortly after
  the reply. Its moves in other games stay, with no name.
