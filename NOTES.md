# Notes

## Open questions
- **Does it matter that a reply's timing hints at the fault?** It's a gap in rule 4. Each reply works
  out the hours before the callout again, at about 1 µs each, and a far leak has more of them. On the
  server's own machine, 20 requests give a rough distance, and 1,000 give the leak's age to about an
  hour. Nothing hides that. Holding every reply for a fixed time would blur it, and slow them all.
- **Should a removed player's retries be refused?** For a day, repeating an `idempotency-key` gets
  the reply that was stored for it, even for someone who has left the team, and even if it names an
  account that has been deleted. It shows nothing newer than that reply.
- **Should the end of the week be final?** It's read from the machine's clock, so setting that back
  reopens a week. And a move that's made while the clock is fast keeps the game at that later hour.
- **Do the players share a house?** The spec doesn't say. Here a game has one house, one fault, one
  bill and one answer, for the whole team. To compare trainees, a coach starts a game for each with
  the same house. Each game draws its own fault, so nobody can pass the answer on.
- **Who is a coach?** Anyone with an account may start a game, and is its coach. A coach adds
  players by name, without asking them, and a player can leave. So strangers can fill someone's list
  with any number of games.
- **What makes a hole needless?** Here, that the leak's water had never reached the spot when the
  hole was cut. So a hole in a damp spot isn't needless, even once the team has seen the pipe drip.

## What must always hold
1. Every damp spot has a real path back to the source.
2. Closing a valve stops only leaks fed through that valve, and water already escaped keeps moving.
3. All leaked water is accounted for as held, drained or evaporated.
4. Nobody, not even the coach, learns the source before the game is over, except by inspecting the
   house. A team gets one answer.
5. Every hole adds to the bill, once, and never helps the score.
6. Only a game's coach and players can see it, and only its players can work on the house.
7. What a team has done stays done: the fault never moves, and no move is lost or rewritten. A later
   version of the service gives a saved game the same plan, notebook and report.
8. Every finished game has a report, and no team does better than a repair at hour 0.
9. Until the verdict or the end of the week, a team can always open a valve that's shut and cut a
   hole that isn't cut yet, however many moves it has made.
10. Except for a retry by its key, a removal gets 204 only if that person was a player in the game
    just before, and isn't one just after.

## Other rules
- A game's hours are counted from when the coach starts it. A valve counts as shut for an hour if
  it's shut when that hour ends, both for the leak and for the bill.
- If the machine's clock is set back, a game's hour doesn't go back past its last move.
- A leak loses a steady 250 to 600 ml an hour. Any pipe may leak, but those far from their stain are
  likelier.
- Water damage is counted until the house has dried out, and is only shown in the report. What a
  repair at hour 0 wouldn't have prevented is billed, but costs no points.
- A finished game's overview and sketch stay as at the verdict, with the valves open.
- The points for damage and valves are rounded up, so £1 in all costs a point.
- The report's water is as at the end of the week, however early the verdict came.
- The report's `path` ends at the first stain. `wetted` has every other spot that water reached.
- A game that the coach closes is scored as a wrong answer.
- A verdict that isn't the name of a pipe is refused, and doesn't use up the team's answer.
- Cutting a hole twice, or turning a valve to where it already is, is refused and costs nothing.
- A name can't have an @ after its first character, since nothing confirms an email address. An
  account that already has one can coach, but can't be added to a team.
- A removal takes only an id, since one member's name can be another's id. Only the coach gets
  `not_on_team`. A player gets 403 for anything but their own id, and an outsider 404 `not_found`.
- A coach can't play in their own game. Another team's game looks as if it didn't exist.
- A coach has at most 200 games, and a team 50 players.
- `game_over` and `week_over` come before `notebook_full`, which comes before `already_shut`. A saved
  game keeps all of its moves, and they count toward its limits, even if it's already past one.
- Deleting an account deletes the games that it coached, and takes it off its teams, shortly after
  the reply. Its moves in other games stay, with no name.
