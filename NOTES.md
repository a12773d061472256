# Notes

## Open questions
- **Do the players share a house?** The spec doesn't say. Here a game has one house, one fault, one
  bill and one answer, for the whole team. To compare trainees, a coach starts a game for each with
  the same house. Each game draws its own fault, so nobody can pass the answer on.
- **Who is a coach?** Anyone with an account may start a game, and is its coach. A coach adds
  players by name, without asking them, and a player can leave.
- **What makes a hole needless?** Here, that the leak's water had never reached the spot when the
  hole was cut.

## What must always hold
1. Every damp spot has a real path back to the source.
2. Closing a valve stops only leaks fed through that valve, and water already escaped keeps moving.
3. All leaked water is accounted for as held, drained or evaporated.
4. Nobody, not even the coach, learns the source before the game is over, except by inspecting the
   house. A team gets one answer.
5. Every hole adds to the bill, once, and never helps the score.
6. Only a game's coach and players can see it, and only its players can work on the house.
7. What a team has done stays done: the fault never moves, and no move is lost or rewritten.
