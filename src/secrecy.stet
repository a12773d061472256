// Proves that a game's replies tell nothing of its fault but what can be seen in the house. Nothing
// calls this code. A new reply about a game needs a claim here.
import ./game { Game }
import ./games
import ./site { Action, Site }
import ./state { Exercise }

// Whether the games are the same in all but their faults, which may be in any pipes at any rates.
spec fn are_twins(one: Game, other: Game) -> Bool {
  one.house == other.house
    and one.started == other.started
    and one.moves == other.moves
    and one.verdict == other.verdict
}

// This is the reply to starting a game, and its entry in the list.
pub proof fn summary_tells_nothing(
  id: Str,
  exercise: Exercise,
  one: Game,
  other: Game,
  now: Moment,
) {
  require are_twins(one, other)

  claim games.summarize(id, exercise, one, now) == games.summarize(id, exercise, other, now)
}

pub fn overview_and_sketch_tell_only_stains(
  id: Str,
  exercise: Exercise,
  one: Game,
  other: Game,
  now: Moment,
) -> Bool fails nothing {
  proved require are_twins(one, other)
  claim result

  (seen, other_seen) = (one.status(now), other.status(now))
  if seen.first_stain != other_seen.first_stain or seen.stains != other_seen.stains { return true }
  prove seen.shut_valves == other_seen.shut_valves
  prove seen == other_seen
  games.overview(id, exercise, one, now) == games.overview(id, exercise, other, now)
    and games.marked_sketch(one, now) == games.marked_sketch(other, now)
}
