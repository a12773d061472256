// The builder's diary: which holes are booked for which calls, and the cuts that come of them. A
// game saves only its team's moves, and all of this is worked out from those. So a hole is cut
// whether or not anyone visits, and none of this can depend on the fault.
import ./game { Hour, Move }
import ./house { SpotId }

const calls: List<Hour> = [24, 48, 72, 96, 120, 144]
pub const hours_of_notice = 6

pub data Booking { spot: SpotId, player: Text, due_hour: Hour }

// A hole is cut as its hour begins.
pub fn Booking.is_waiting(self, hour: Hour) -> Bool { hour < @due_hour }

// The bookings that weren't cancelled, whether they're waiting or have been cut.
pub fn bookings(moves: [Move]) -> List<Booking> {
  var booked = List<Booking>()
  for move in moves {
    if move.action is :book(spot) {
      due_hour = move.due_hour else panic("a booking is saved with its hour")
      booked.push(Booking { spot, player: move.player, due_hour })
    } else if move.action is :cancel(spot) {
      booked.retain(booking => booking.spot != spot)
    }
  }

  booked
}

// The call that a booking gets if it's made at this hour.
pub fn free_call(booked: [Booking], hour: Hour) -> Hour? {
  calls.first_where(call => {
    call >= hour + hours_of_notice and not booked.any(booking => booking.due_hour == call)
  })
}

// The moves, and each cut that's due by this hour, ahead of the moves of its own hour.
pub fn with_cuts(moves: [Move], hour: Hour) -> List<Move> {
  var merged = copy moves
  for booking in bookings(moves) {
    if booking.is_waiting(hour) { continue }
    cut = Move { hour: booking.due_hour, player: booking.player, action: :cut(booking.spot) }
    at = merged.find_where(move => move.hour >= cut.hour) else merged.size
    merged.insert(at, cut)
  }

  merged
}
