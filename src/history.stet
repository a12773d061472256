// What a team's moves come to, said plainly from the moves alone, for the claims in game.stet,
// diary.stet and report.stet. None of this is built.
import ./diary { Booking }
import ./game { Cutting, Move, week }
import ./house { House, Pipe, SpotId, ValveId }
import ./site { Action }

// Whether the valve was shut when this hour ended.
pub spec fn is_shut(moves: [Move], valve: ValveId, hour: Int) -> Bool {
  last = moves.last() else return false
  if last.hour <= hour and last.action == :shut(valve) { return true }
  if last.hour <= hour and last.action == :reopen(valve) { return false }
  is_shut(moves[..moves.size - 1], valve, hour)
}

// How many of the first `hours` ended with every valve that feeds the pipe open.
pub spec fn hours_fed(moves: [Move], pipe: Pipe, hours: Int) -> Int {
  if hours <= 0 { return 0 }
  is_cut_off = any valve in pipe.valves { is_shut(moves, valve, hours - 1) }
  hours_fed(moves, pipe, hours - 1) + if is_cut_off { 0 } else { 1 }
}

// What the valves that were shut in the first `hours` cost.
pub spec fn loss_of_use(house: House, moves: [Move], hours: Int) -> Int {
  if hours <= 0 { return 0 }
  loss_of_use(house, moves, hours - 1) + range_list(0, house.valves.size).sum(id => {
    if is_shut(moves, id, hours - 1) { house.valves.get(id)?.hourly_cost else 0 } else { 0 }
  })
}

// The spots that were cut into, in order.
pub spec fn cuts(moves: [Move]) -> [SpotId] {
  last = moves.last() else return []
  earlier = cuts(moves[..moves.size - 1])
  if last.action is :cut(spot) { earlier + [spot] } else { earlier }
}

pub spec fn cost_of_holes(house: House, moves: [Move]) -> Int {
  last = moves.last() else return 0
  cost_of_holes(house, moves[..moves.size - 1])
    + if last.action is :cut(spot) {
      if house.spots.get(spot)?.part is some(:beam) { 300 } else { 200 }
    } else {
      0
    }
}

// Whether the house, as these moves left it, allows the action.
pub spec fn is_possible(house: House, moves: [Move], action: Action) -> Bool {
  match action {
    :take_readings(_) | :cancel(_) => true
    :cut(spot) | :book(spot) =>
      house.spots.get(spot)?.part is some(:beam | :cavity) and not cuts(moves).has(spot)
    :shut(valve) => not is_shut(moves, valve, week)
    :reopen(valve) => is_shut(moves, valve, week)
  }
}

// Whether a game has room for the action after these moves.
pub spec fn is_within_limit(moves: [Move], action: Action) -> Bool {
  match action {
    :take_readings(_) => moves.count(move => move.action is :take_readings(_)) < 2_000
    :shut(_) => moves.count(move => move.action is :shut(_)) < 1_000
    :cancel(_) => moves.count(move => move.action is :cancel(_)) < 100
    :cut(_) | :reopen(_) | :book(_) => true
  }
}

// The bookings that were made, and not cancelled since.
pub spec fn bookings(moves: [Move]) -> [Booking] {
  last = moves.last() else return []
  earlier = bookings(moves[..moves.size - 1])
  if last.action is :cancel(spot) { return earlier.filter(booking => booking.spot != spot) }
  (:book(spot), some(due_hour)) = (last.action, last.due_hour) else return earlier
  earlier + [Booking { spot, player: last.player, due_hour }]
}

pub spec fn is_call(hour: Int) -> Bool { hour is 24 | 48 | 72 | 96 | 120 | 144 }

// Whether a booking that's made at `hour` could have this call.
pub spec fn is_free(moves: [Move], call: Int, hour: Int) -> Bool {
  is_call(call)
    and call - hour >= 6
    and every booking in bookings(moves) { booking.due_hour != call }
}

// Whether this kind of game, with the bookings that it has, allows the action at this hour.
pub spec fn suits_diary(cutting: Cutting, moves: [Move], action: Action, hour: Int) -> Bool {
  match action {
    :cut(_) => cutting is :at_once
    :book(spot) => cutting is :booked
      and (every booking in bookings(moves) { booking.spot != spot })
      and any call in 0..week { is_free(moves, call, hour) }
    :cancel(spot) => cutting is :booked
      and any booking in bookings(moves) { booking.spot == spot and hour < booking.due_hour }
    :take_readings(_) | :shut(_) | :reopen(_) => true
  }
}

// Whether the team has cut no holes itself, and each booking has a spot and a call of its own.
pub spec fn is_well_booked(moves: [Move]) -> Bool {
  booked = bookings(moves)
  (every move in moves { move.action is not :cut(_) }) and every booking in booked {
    is_call(booking.due_hour)
      and booked.count(other => other.spot == booking.spot) == 1
      and booked.count(other => other.due_hour == booking.due_hour) == 1
  }
}

spec fn is_cut_for(move: Move, booking: Booking) -> Bool {
  move.action == :cut(booking.spot)
    and move.hour == booking.due_hour
    and move.player == booking.player
}

pub spec fn has_only_cuts_for(moves: [Move], booked: [Booking]) -> Bool {
  every move in moves {
    if move.action is :cut(_) {
      any booking in booked { is_cut_for(move, booking) }
    }
  }
}

// Whether all that comes before a cut is from an earlier hour.
pub spec fn has_cuts_first(moves: [Move]) -> Bool {
  every at, move in moves {
    if move.action is :cut(_) {
      every earlier in 0..at { moves[earlier].hour < move.hour }
    }
  }
}

pub proof fn stays_well_booked(earlier: [Move], later: [Move], move: Move) {
  require later == earlier + [move], is_well_booked(earlier), move.action is not :cut(_)
  require if move.action is :book(spot) and move.due_hour is some(due) {
    is_call(due)
      and every booking in bookings(earlier) { booking.spot != spot and booking.due_hour != due }
  }

  claim is_well_booked(later) by { cases move.action }

  if move.action is :cancel(spot) {
    left = bookings(later)
    prove every kept in left {
      left.count(other => other.spot == kept.spot) == 1
        and left.count(other => other.due_hour == kept.due_hour) == 1
    } by {
      cancelling_adds_no_clash(bookings(earlier), spot, kept)
    }
  }
}

proof fn cancelling_adds_no_clash(booked: [Booking], spot: SpotId?, kept: Booking) {
  spec left = booked.filter(booking => booking.spot != spot)

  claim left.count(other => other.spot == kept.spot)
    <= booked.count(other => other.spot == kept.spot)
  claim left.count(other => other.due_hour == kept.due_hour)
    <= booked.count(other => other.due_hour == kept.due_hour)
}

pub proof fn move_leaves_the_past(house: House, moves: [Move], done: Int, pipe: Pipe, hours: Int) {
  require 0 <= done < moves.size, hours <= moves[done].hour

  claim hours_fed(moves[..done + 1], pipe, hours) == hours_fed(moves[..done], pipe, hours)
  claim loss_of_use(house, moves[..done + 1], hours) == loss_of_use(house, moves[..done], hours)

  if hours > 0 { move_leaves_the_past(house, moves, done, pipe, hours - 1) }
}

// Nobody turns a valve from `start` to `end`.
pub proof fn hours_between_moves(
  house: House,
  moves: [Move],
  pipe: Pipe,
  shut: Set<ValveId>,
  start: Int,
  end: Int,
) {
  require 0 <= start <= end <= week
  require every valve: ValveId {
    every hour in start..end { is_shut(moves, valve, hour) == shut.has(valve) }
  }

  decreases end

  claim hours_fed(moves, pipe, end)
    == hours_fed(moves, pipe, start)
      + if any valve in pipe.valves { shut.has(valve) } { 0 } else { end - start }
  claim loss_of_use(house, moves, end)
    == loss_of_use(house, moves, start) + site.cost_per_hour(house, shut) * (end - start)

  if end > start {
    hours_between_moves(house, moves, pipe, shut, start, end - 1)
  }
}
