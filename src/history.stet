// What a team's moves come to, said plainly from the moves alone, for the claims in game.stet and
// report.stet. None of this is built.
import ./game { Move, week }
import ./house { House, Pipe, SpotId, ValveId }
import ./site { Action }

// Whether the valve was shut when this hour ended.
pub spec fn is_shut(moves: [Move], valve: ValveId, hour: Int) -> Bool {
  last = moves.last() else return false
  if last.hour <= hour and last.action == :shut(valve) { return true }
  if last.hour <= hour and last.action == :reopen(valve) { return false }
  is_shut(moves[..moves.size - 1], valve, hour)
}

// How many of the first `hours` ended with every valve that feeds the pipe open.
pub spec fn hours_fed(moves: [Move], pipe: Pipe, hours: Int) -> Int {
  if hours <= 0 { return 0 }
  is_cut_off = any valve in pipe.valves { is_shut(moves, valve, hours - 1) }
  hours_fed(moves, pipe, hours - 1) + if is_cut_off { 0 } else { 1 }
}

// What the valves that were shut in the first `hours` cost.
pub spec fn loss_of_use(house: House, moves: [Move], hours: Int) -> Int {
  if hours <= 0 { return 0 }
  loss_of_use(house, moves, hours - 1) + range_list(0, house.valves.size).sum(id => {
    if is_shut(moves, id, hours - 1) { house.valves.get(id)?.hourly_cost else 0 } else { 0 }
  })
}

// The spots that were cut into, in order.
pub spec fn cuts(moves: [Move]) -> [SpotId] {
  last = moves.last() else return []
  earlier = cuts(moves[..moves.size - 1])
  if last.action is :cut(spot) { earlier + [spot] } else { earlier }
}

pub spec fn cost_of_holes(house: House, moves: [Move]) -> Int {
  last = moves.last() else return 0
  cost_of_holes(house, moves[..moves.size - 1])
    + if last.action is :cut(spot) {
      if house.spots.get(spot)?.part is some(:beam) { 300 } else { 200 }
    } else {
      0
    }
}

// Whether the action would do anything after these moves.
pub spec fn is_possible(house: House, moves: [Move], action: Action) -> Bool {
  match action {
    :take_readings(_) | :cancel(_) => true
    :cut(spot) | :book(spot) =>
      house.spots.get(spot)?.part is some(:beam | :cavity) and not cuts(moves).has(spot)
    :shut(valve) => not is_shut(moves, valve, week)
    :reopen(valve) => is_shut(moves, valve, week)
  }
}

// Whether a game has room for the action after these moves.
pub spec fn is_within_limit(moves: [Move], action: Action) -> Bool {
  match action {
    :take_readings(_) => moves.count(move => move.action is :take_readings(_)) < 2_000
    :shut(_) => moves.count(move => move.action is :shut(_)) < 1_000
    :cancel(_) => moves.count(move => move.action is :cancel(_)) < 100
    :cut(_) | :reopen(_) | :book(_) => true
  }
}

pub proof fn move_leaves_the_past(house: House, moves: [Move], done: Int, pipe: Pipe, hours: Int) {
  require 0 <= done < moves.size, hours <= moves[done].hour

  claim hours_fed(moves[..done + 1], pipe, hours) == hours_fed(moves[..done], pipe, hours)
  claim loss_of_use(house, moves[..done + 1], hours) == loss_of_use(house, moves[..done], hours)

  if hours > 0 { move_leaves_the_past(house, moves, done, pipe, hours - 1) }
}

// Nobody turns a valve from `start` to `end`.
pub proof fn hours_between_moves(
  house: House,
  moves: [Move],
  pipe: Pipe,
  shut: Set<ValveId>,
  start: Int,
  end: Int,
) {
  require 0 <= start <= end <= week
  require every valve: ValveId {
    every hour in start..end { is_shut(moves, valve, hour) == shut.has(valve) }
  }

  decreases end

  claim hours_fed(moves, pipe, end)
    == hours_fed(moves, pipe, start)
      + if any valve in pipe.valves { shut.has(valve) } { 0 } else { end - start }
  claim loss_of_use(house, moves, end)
    == loss_of_use(house, moves, start) + site.cost_per_hour(house, shut) * (end - start)

  if end > start {
    hours_between_moves(house, moves, pipe, shut, start, end - 1)
  }
}
