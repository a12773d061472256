// The builder's diary: which holes are booked for which calls, and the cuts that come of them. A
// game saves only its team's moves, and all of this is worked out from those. So a hole is cut
// whether or not anyone visits, and none of this can depend on the fault.
import ./game { Hour, Move }
import ./history
import ./house { SpotId }

const calls: List<Hour> = [24, 48, 72, 96, 120, 144]
pub const hours_of_notice = 6

pub data Booking { spot: SpotId, player: Text, due_hour: Hour }

// A hole is cut as its hour begins.
pub fn Booking.is_waiting(self, hour: Hour) -> Bool { hour < @due_hour }

// The bookings that weren't cancelled, whether they're waiting or have been cut.
pub fn bookings(moves: [Move]) -> List<Booking> {
  claim result == history.bookings(moves)

  var booked = List<Booking>()
  for move in moves {
    if move.action is :book(spot) {
      due_hour = move.due_hour else panic("a booking is saved with its hour")
      booked.push(Booking { spot, player: move.player, due_hour })
    } else if move.action is :cancel(spot) {
      booked.retain(booking => booking.spot != spot)
    }
  }

  booked
}

// The call that a booking gets if it's made at this hour.
pub fn free_call(booked: [Booking], hour: Hour) -> Hour? {
  calls.first_where(call => {
    call >= hour + hours_of_notice and not booked.any(booking => booking.due_hour == call)
  })
}

// The moves, and each cut that's due by this hour, ahead of the moves of its own hour.
pub fn with_cuts(moves: [Move], hour: Hour) -> List<Move> {
  // The team's own moves are all there, in order.
  claim result.filter(move => move.action is not :cut(_))
    == moves.filter(move => move.action is not :cut(_))

  // A booked spot is cut exactly once if its hour has come, and not at all before that.
  claim if history.is_well_booked(moves) {
    every booking in history.bookings(moves) {
      result.count(move => move.action == :cut(booking.spot))
        == if booking.due_hour <= hour { 1 } else { 0 }
    }
  }

  // Every cut was booked, for that hour and by that player.
  claim if history.is_well_booked(moves) {
    history.has_only_cuts_for(result, history.bookings(moves))
  }

  // A cut is the first thing to happen in its hour, so no call has two.
  claim if history.is_well_booked(moves) { history.has_cuts_first(result) }

  booked = bookings(moves)
  var merged = copy moves
  for done, booking in booked {
    invariant merged.filter(move => move.action is not :cut(_))
      == moves.filter(move => move.action is not :cut(_))
    invariant if history.is_well_booked(moves) {
      every spot: SpotId {
        merged.count(move => move.action == :cut(spot))
          == booked[..done].count(other => other.spot == spot and other.due_hour <= hour)
      }
    }

    invariant if history.is_well_booked(moves) { history.has_only_cuts_for(merged, booked[..done]) }
    invariant if history.is_well_booked(moves) { history.has_cuts_first(merged) }

    if booking.is_waiting(hour) { continue }
    cut = Move { hour: booking.due_hour, player: booking.player, action: :cut(booking.spot) }
    at = merged.find_where(move => move.hour >= cut.hour) else merged.size
    merged.insert(at, cut)
  }

  merged
}
