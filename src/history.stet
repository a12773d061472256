// What a team's moves come to, said plainly from the moves alone, for the claims in game.stet and
// report.stet. None of this is built.
import ./game { Move, week }
import ./house { Pipe, ValveId }

// Whether the valve was shut when this hour ended.
pub spec fn is_shut(moves: [Move], valve: ValveId, hour: Int) -> Bool {
  last = moves.last() else return false
  if last.hour <= hour and last.action == :shut(valve) { return true }
  if last.hour <= hour and last.action == :reopen(valve) { return false }
  is_shut(moves[..moves.size - 1], valve, hour)
}

// How many of the first `hours` ended with every valve that feeds the pipe open.
pub spec fn hours_fed(moves: [Move], pipe: Pipe, hours: Int) -> Int {
  if hours <= 0 { return 0 }
  is_cut_off = any valve in pipe.valves { is_shut(moves, valve, hours - 1) }
  hours_fed(moves, pipe, hours - 1) + if is_cut_off { 0 } else { 1 }
}

pub proof fn move_leaves_the_past(moves: [Move], done: Int, pipe: Pipe, hours: Int) {
  require 0 <= done < moves.size, hours <= moves[done].hour

  claim hours_fed(moves[..done + 1], pipe, hours) == hours_fed(moves[..done], pipe, hours)

  if hours > 0 { move_leaves_the_past(moves, done, pipe, hours - 1) }
}

// Nobody turns a valve from `start` to `end`.
pub proof fn hours_between_moves(
  moves: [Move],
  pipe: Pipe,
  shut: Set<ValveId>,
  start: Int,
  end: Int,
) {
  require 0 <= start <= end <= week
  require every valve: ValveId {
    every hour in start..end { is_shut(moves, valve, hour) == shut.has(valve) }
  }

  decreases end

  claim hours_fed(moves, pipe, end)
    == hours_fed(moves, pipe, start)
      + if any valve in pipe.valves { shut.has(valve) } { 0 } else { end - start }

  if end > start { hours_between_moves(moves, pipe, shut, start, end - 1) }
}
