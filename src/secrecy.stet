// Proves that a game's replies tell nothing of its fault but what can be seen in the house. Nothing
// calls this code. A new reply about a game needs a claim here.
import server/members { Members }
import ./game { Game, Refusal }
import ./games
import ./listing { Filter }
import ./overview
import ./site { Action, Site }
import ./state { Exercise }

// Whether the games are the same in all but their faults, which may be in any pipes at any rates.
spec fn are_twins(one: Game, other: Game) -> Bool {
  one.house == other.house
    and one.started == other.started
    and one.cutting == other.cutting
    and one.moves == other.moves
    and one.verdict == other.verdict
}

// This is the reply to starting a game, and the start of its entry in the list.
pub proof fn summary_tells_nothing(
  id: Str,
  exercise: Exercise,
  one: Game,
  other: Game,
  now: Moment,
) {
  require are_twins(one, other)

  claim games.summarize(id, exercise, one, now) == games.summarize(id, exercise, other, now)
}

// Until a game is over, its fault affects neither its entry nor which lists it's in.
pub proof fn list_tells_nothing(
  id: Str,
  exercise: Exercise,
  one: Game,
  other: Game,
  filter: Filter,
  accounts: Members,
  now: Moment,
) {
  require are_twins(one, other) and one.verdict is none

  claim filter.keeps(exercise, one) == filter.keeps(exercise, other)
  claim listing.entry_for(id, exercise, one, accounts, now)
    == listing.entry_for(id, exercise, other, accounts, now)
}

pub fn overview_and_sketch_tell_only_stains(
  id: Str,
  exercise: Exercise,
  one: Game,
  other: Game,
  now: Moment,
) -> Bool fails nothing {
  proved require are_twins(one, other)
  claim result

  (seen, other_seen) = (one.status(now), other.status(now))
  if seen.first_stain != other_seen.first_stain or seen.stains != other_seen.stains { return true }

  // The games have one timeline, so the same valves are shut, and both list them in order.
  prove seen.shut_valves == other_seen.shut_valves by {
    prove one.timeline(seen.hour) == other.timeline(other_seen.hour)
    prove every valve: Int {
      seen.shut_valves.has(valve) == other_seen.shut_valves.has(valve)
    }

    same_members_sorted(seen.shut_valves, other_seen.shut_valves, (a, b) => a < b)
  }

  overview.of(id, exercise, one, now) == overview.of(id, exercise, other, now)
    and overview.marked_sketch(one, now) == overview.marked_sketch(other, now)
}

fn refusal(edit game: Game, player: Str, action: Action, now: Moment) -> Refusal? {
  _ = game.play(player, action, now) catch reason { return reason }
  none
}

pub fn refusals_tell_nothing(
  edit one: Game,
  edit other: Game,
  player: Str,
  action: Action,
  now: Moment,
) -> Bool fails nothing {
  proved require are_twins(one, other)
  claim result

  reason = refusal(edit one, player, action, now)
  reason == refusal(edit other, player, action, now)
}

// This is the reply to a booking, and the note of a booking or a cancellation.
pub fn bookings_tell_nothing(
  edit one: Game,
  edit other: Game,
  player: Str,
  action: Action,
  now: Moment,
) -> Bool {
  proved require are_twins(one, other) and action is :book(_) | :cancel(_)
  claim if succeeds { result }

  entry = one.play(player, action, now)
  entry.readings.is_empty() and entry == other.play(player, action, now)
}

// A move's readings don't depend on the fault, or on the water in any spot that's still hidden,
// unless there's a hole at the source.
pub fn readings_tell_only_what_is_exposed(
  edit one: Site,
  edit other: Site,
  action: Action,
) -> ProofOnly<Bool> fails nothing {
  require one.refusal(action) is none and other.refusal(action) is none
  proved require one.water.house == other.water.house
  proved require one.holes.map(hole => hole.spot) == other.holes.map(hole => hole.spot)
  claim result

  (seen, other_seen) = (one.apply(action), other.apply(action))
  spec looks_alike = every spot in 0..one.water.patches.size {
    if one.is_exposed(spot) {
      spot != one.water.source
        and spot != other.water.source
        and one.water.patches[spot].held == other.water.patches[spot].held
    }
  }

  proof same_holes_show_the_same_spots(one, other, action)

  proof_only(not looks_alike or seen == other_seen)
}

proof fn same_holes_show_the_same_spots(one: Site, other: Site, action: Action) {
  require one.water.house == other.water.house
  require one.holes.map(hole => hole.spot) == other.holes.map(hole => hole.spot)

  claim one.spots_seen(action) == other.spots_seen(action)
}
