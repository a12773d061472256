// One team's week in one house. A game keeps the fault and the team's moves, and works the water
// out again from those whenever it's needed, so nothing has to run between visits.
//
// The fault is private to this module. It leaves only in a reading, or once the game is over.
import server/store
import ./diary { Booking }
import ./fault { Fault }
import ./history
import ./house { House, PipeId, Pounds, Service, SpotId, ValveId }
import ./site { Action, Reading, Site }

pub const week = 168

// Only these moves need a limit. A spot is cut once, a valve is opened once for each shutting, and
// a call is only booked again after a cancellation.
pub const max_readings = 2_000
pub const max_shuttings = 1_000
pub const max_cancellations = 100

// The whole hours since the game started.
pub type Hour = Int where 0 <= it <= week

// Whether a team cuts its own holes, or has to book the builder.
pub type Cutting = at_once | booked

// Only a booking has a `due_hour`, which is the call that it was given.
pub data Move { hour: Hour, player: Text, action: Action, due_hour: Hour? = none }

// `named` is none if the coach closed the game without an answer.
pub data Verdict { hour: Hour, named: PipeId? }

pub type Refusal =
  | game_over
  | week_over
  | must_book
  | no_builder
  | not_booked
  | too_many_readings
  | too_many_shuttings
  | too_many_cancellations
  | on_site(site.Refusal)
  | already_booked
  | no_call_left

pub type Game {
  pub readonly house: House,
  fault: Fault,
  pub readonly started: Moment,
  pub readonly moves: List<Move> = [],
  pub readonly verdict: Verdict? = none,
  pub readonly cutting: Cutting = :at_once,
}

pub Game is store.Row
pub Game is Equal

pub fn Game.new(
  take house: House,
  fault: Fault,
  started: Moment,
  cutting: Cutting = :at_once,
) -> Game {
  claim history.is_well_booked(result.moves)

  Game { house, fault, started, cutting }
}

// Only claims can call this.
pub spec fn Game.hidden_fault(self) -> Fault { @fault }

// A game's time stops at its verdict, or at the end of the week. It never goes back past a move,
// even if the machine's clock does.
pub fn Game.hour_at(self, now: Moment) -> Hour {
  if @verdict is some(verdict) { return verdict.hour }
  ((now - @started).seconds() / 3_600).clamp(@moves.last()?.hour else 0, week)
}

// Whether this is the `earlier` game played on, with nothing in its past changed.
pub fn Game.follows(self, earlier: Game) -> Bool {
  claim if result {
    @fault == earlier.fault
      and @house == earlier.house
      and @started == earlier.started
      and @cutting == earlier.cutting
      and (every at, move in earlier.moves { @moves.get(at) == move })
      and (earlier.verdict is none
        or @verdict == earlier.verdict and @moves.size == earlier.moves.size)
  }

  if earlier.verdict is not none { return self == earlier }
  @house == earlier.house
    and @fault == earlier.fault
    and @started == earlier.started
    and @cutting == earlier.cutting
    and @moves.size >= earlier.moves.size
    and @moves[..earlier.moves.size] == earlier.moves
}

// All that has been done in the house by this hour, by the team and by the builder.
pub fn Game.timeline(self, hour: Hour) -> List<Move> {
  claim if @cutting is :at_once {
    result == @moves
  } else {
    result == diary.with_cuts(@moves, hour)
  }

  if @cutting is :booked { diary.with_cuts(@moves, hour) } else { @moves }
}

// A move, and what its player saw.
pub data Entry { move: Move, readings: List<Reading> }

// Whether the site is this game's, after the first `done` of the moves.
spec fn Game.leads_to(self, moves: [Move], site: Site, done: Int) -> Bool {
  0 <= done <= moves.size
    and site.fault == @fault
    and site.water.house == @house
    and not site.is_repaired
    and site.holes.map(hole => hole.spot) == history.cuts(moves[..done])
    and site.holes.sum(hole => hole.price) == history.cost_of_holes(@house, moves[..done])
    and site.loss_of_use == history.loss_of_use(@house, moves[..done], site.hour)
    and @house.pipes.get(@fault.pipe) is some(pipe)
    and site.water.leaked
      == @fault.rate
        * (site.water.age - site.hour + history.hours_fed(moves[..done], pipe, site.hour))
    and every valve: ValveId {
      every hour in site.hour..week + 1 {
        history.is_shut(moves[..done], valve, hour) == site.shut_valves.has(valve)
      }
    }
}

// Whether the entry is of the move `at`, and shows only spots that were open to view by then. A
// drip is only ever from the faulty pipe, at its own spot.
spec fn Game.is_fair(self, moves: [Move], entry: Entry, at: Int) -> Bool {
  0 <= at < moves.size and entry.move == moves[at] and every reading in entry.readings {
    (@house.spots.get(reading.spot)?.part is some(:ceiling | :wall | :floor)
        or history.cuts(moves[..at + 1]).has(reading.spot))
      and if reading.dripping is some(pipe) {
        pipe == @fault.pipe and @house.pipes.get(pipe)?.spot == reading.spot
      }
  }
}

// Makes every move of a timeline again, and then waits until `hour`.
fn Game.replay(self, moves: [Move], hour: Hour) -> (Site, List<Entry>) {
  from self

  claim @leads_to(moves, result.0, moves.size) and result.0.hour == hour
  claim result.1.size == moves.size and every at, entry in result.1 { @is_fair(moves, entry, at) }

  var site = Site(@house, @fault), entries = List<Entry>()
  spec pipe = @house.pipes[@fault.pipe]
  for done, move in moves {
    invariant @leads_to(moves, site, done) and site.hour <= week
    invariant entries.size == done and every at, entry in entries { @is_fair(moves, entry, at) }

    proof if site.hour <= move.hour {
      history.hours_between_moves(
        @house,
        moves[..done],
        pipe,
        site.shut_valves,
        site.hour,
        move.hour,
      )
    }

    site.wait_until(move.hour)
    prove @leads_to(moves, site, done)
    proof history.move_leaves_the_past(@house, moves, done, pipe, move.hour)

    // allow(slow-guard): this only scans the holes, and it would catch a damaged history.
    entries.push(Entry { move, readings: site.apply(move.action) })
    prove history.cuts(moves[..done + 1])
      == if move.action is :cut(spot) {
        history.cuts(moves[..done]) + [spot]
      } else {
        history.cuts(moves[..done])
      }

    prove site.holes.map(hole => hole.spot) == history.cuts(moves[..done + 1])
    prove site.holes.sum(hole => hole.price) == history.cost_of_holes(@house, moves[..done + 1])
    prove @leads_to(moves, site, done + 1)
    prove @is_fair(moves, entries[done], done)
  }

  proof if site.hour <= hour {
    history.hours_between_moves(@house, moves, pipe, site.shut_valves, site.hour, hour)
  }

  site.wait_until(hour)
  (site, entries)
}

fn Game.site_at(self, hour: Hour) -> Site {
  if @cutting is :at_once { return @replay(@moves, hour).0 }  // This saves copying the moves.
  @replay(@timeline(hour), hour).0
}

pub fn Game.notebook(self, now: Moment) -> List<Entry> {
  claim if @timeline(@hour_at(now)) returns moves {
    result.size == moves.size and every at, entry in result { @is_fair(moves, entry, at) }
  }

  timeline = @timeline(@hour_at(now))
  @replay(timeline, timeline.last()?.hour else 0).1
}

fn Game.time_refusal(self, hour: Hour) -> Refusal? {
  if @verdict is not none { :game_over } else if hour == week { :week_over } else { none }
}

table cutting_refusal(cutting: Cutting, action: Action) -> Refusal? {
  :booked  | :cut(_)                => :must_book
  :at_once | :book(_) or :cancel(_) => :no_builder
  _        | _                      => none
}

fn Game.cancellation_refusal(self, action: Action, hour: Hour) -> Refusal? {
  :cancel(spot) = action else return none
  if @waiting_bookings(hour).any(booking => booking.spot == spot) { none } else { :not_booked }
}

fn Game.limit_refusal(self, action: Action) -> Refusal? {
  match action {
    :take_readings(_) if @moves.count(move => move.action is :take_readings(_)) >= max_readings =>
      :too_many_readings
    :shut(_) if @moves.count(move => move.action is :shut(_)) >= max_shuttings =>
      :too_many_shuttings
    :cancel(_) if @moves.count(move => move.action is :cancel(_)) >= max_cancellations =>
      :too_many_cancellations
    :take_readings(_) | :shut(_) | :cut(_) | :reopen(_) | :book(_) | :cancel(_) => none
  }
}

fn Game.booking_refusal(self, action: Action, hour: Hour) -> Refusal? {
  claim if action is :book(_) {
    (result is none) == history.suits_diary(:booked, @moves, action, hour)
  }

  :book(spot) = action else return none
  booked = diary.bookings(@moves)
  if booked.any(booking => booking.spot == spot) { return :already_booked }
  call = diary.free_call(booked, hour)
  prove if call is some(due) { history.is_free(@moves, due, hour) }
  if call is none { :no_call_left } else { none }
}

fn Game.earliest_free_call(self, hour: Hour) -> Hour? {
  claim if result is some(due) {
    history.is_free(@moves, due, hour)
      and every call in 0..due { not history.is_free(@moves, call, hour) }
  }

  diary.free_call(diary.bookings(@moves), hour)
}

// Makes a move, or fails with a `Refusal`. The claims give the rules first: which moves are taken,
// what a booking gets, and what a player sees. The last three only say how a move is recorded.
pub fn Game.play(edit self, player: Str, action: Action, now: Moment) -> Entry {
  // A move is taken exactly when the rules and limits allow it, wherever the fault is.
  claim if (old self).timeline((old self).hour_at(now)) returns done {
    succeeds
      == (old @verdict is none
        and (old self).hour_at(now) < week
        and history.is_within_limit(old @moves, action)
        and history.suits_diary(@cutting, old @moves, action, (old self).hour_at(now))
        and history.is_possible(@house, done, action))
  }

  // However many moves a team has made, it can open a valve that's shut. It can cut a new hole in
  // an at_once game, and book one in a booked game while there's a call for it.
  claim if old @verdict is none and (old self).hour_at(now) < week {
    if (old self).timeline((old self).hour_at(now)) returns done {
      if history.is_possible(@house, done, action) {
        match action {
          :reopen(_) => succeeds
          :cut(_) => succeeds == (@cutting is :at_once)
          :book(_) =>
            succeeds == history.suits_diary(@cutting, old @moves, action, (old self).hour_at(now))
          else => true
        }
      }
    }
  }

  // A booking takes the earliest free call.
  claim if succeeds and action is :book(_) {
    result.move.due_hour is some(due)
      and history.is_free(old @moves, due, result.move.hour)
      and every call in 0..due { not history.is_free(old @moves, call, result.move.hour) }
  }

  // A game starts with no moves, and only this adds one, so every booked game is well booked.
  claim if @cutting is :booked and history.is_well_booked(old @moves) {
    history.is_well_booked(@moves)
  }

  // The player sees only spots that are open to view.
  claim if succeeds {
    if (old self).timeline(result.move.hour) returns done {
      @is_fair(done + [result.move], result, done.size)
    }
  }

  // They're told the truth about the house as it is now.
  claim if succeeds {
    if (old self).site_at(result.move.hour) returns site {
      every reading in result.readings { site.is_true(reading) }
    }
  }

  // A move that's taken is added as it was made, and a refused one changes nothing.
  claim if succeeds {
    @moves == old @moves + [result.move]
      and result.move.action == action
      and result.move.player == player
      and result.move.hour == (old self).hour_at(now)
  }

  claim if fails { self == old self }
  claim @fault == old @fault and @verdict == old @verdict and @cutting == old @cutting

  hour = @hour_at(now)

  // A player is told the first refusal that applies, so their order is part of the API.
  if @time_refusal(hour) is some(refusal) { fail refusal }
  if cutting_refusal(@cutting, action) is some(refusal) { fail refusal }
  if @cancellation_refusal(action, hour) is some(refusal) { fail refusal }
  if @limit_refusal(action) is some(refusal) { fail refusal }

  var site = @site_at(hour)
  if site.refusal(action) is some(refusal) { fail Refusal.on_site(refusal) }
  if @booking_refusal(action, hour) is some(refusal) { fail refusal }

  due_hour = if action is :book(_) { @earliest_free_call(hour) } else { none }
  entry = Entry { move: Move { hour, player, action, due_hour }, readings: site.apply(action) }
  @moves.push(entry.move)
  proof if @cutting is :booked and history.is_well_booked(old @moves) {
    history.stays_well_booked(old @moves, @moves, entry.move)
  }

  entry
}

// Ends the game. The week's end doesn't do that by itself, so a late team can still answer.
pub fn Game.finish(edit self, named: PipeId?, now: Moment) {
  // A team gets one answer.
  claim fails == (old @verdict is not none)
  claim if fails { self == old self }
  claim if succeeds { @verdict is some(verdict) and verdict.named == named }
  claim if succeeds { @verdict?.hour == (old self).hour_at(now) }
  claim @fault == old @fault and @moves == old @moves

  if @verdict is not none { fail Refusal.game_over }
  @verdict = Verdict { hour: @hour_at(now), named }
}

// These are earliest first. A verdict drops them all.
fn Game.waiting_bookings(self, hour: Hour) -> List<Booking> {
  claim every booking: Booking {
    result.has(booking)
      == (@verdict is none and history.bookings(@moves).has(booking) and hour < booking.due_hour)
  }

  if @verdict is not none { return [] }
  diary.bookings(@moves)
    .filter(booking => booking.is_waiting(hour))
    .sorted_by(booking => booking.due_hour)
}

// What anyone can see on walking in.
pub data Status {
  hour: Hour,
  first_stain: SpotId,
  stains: List<SpotId>,
  holes: List<SpotId>,
  bookings: List<Booking>,
  shut_valves: List<ValveId>,
  cost_of_holes: Pounds,
  loss_of_use: Pounds,
}

pub fn Game.status(self, now: Moment) -> Status {
  // Only the stains depend on the fault, and they're all on surfaces.
  claim result.hour == @hour_at(now) and result.holes == history.cuts(@timeline(result.hour))
  claim result.bookings == @waiting_bookings(result.hour)
  claim result.cost_of_holes == history.cost_of_holes(@house, @timeline(result.hour))
  claim result.loss_of_use == history.loss_of_use(@house, @timeline(result.hour), result.hour)

  // A valve stays as the team left it, until the verdict opens them all.
  claim every valve: ValveId {
    result.shut_valves.has(valve)
      == (@verdict is none and history.is_shut(@timeline(result.hour), valve, week))
  }

  claim every later in 0..result.shut_valves.size {
    every earlier in 0..later { result.shut_valves[earlier] < result.shut_valves[later] }
  }

  claim if @site_at(result.hour) returns site {
    result.first_stain == site.first_stain and result.stains == site.water.stains()
  }

  claim every spot in result.stains + [result.first_stain] { not @house.spots[spot].part.is_hidden }

  hour = @hour_at(now)
  site = @site_at(hour)
  Status {
    hour,
    first_stain: site.first_stain,
    stains: site.water.stains(),
    holes: site.holes.map(hole => hole.spot),
    bookings: @waiting_bookings(hour),
    shut_valves: if @verdict is none { site.shut_valves.keys().sorted() } else { [] },
    cost_of_holes: site.cost_of_holes(),
    loss_of_use: site.loss_of_use,
  }
}

// The service of the pipe that really leaked. Returns none until the game is over.
pub fn Game.revealed_service(self) -> Service? {
  if @verdict is none { none } else { @house.pipes[@fault.pipe].service }
}

// The hours that the leak ran for, from its start to the end of the week. Until the verdict, only a
// valve that feeds it stops it. From then on, only the repair of its own pipe does.
pub spec fn Game.hours_leaked(self, timeline: [Move], hours_unnoticed: Int) -> Int {
  (some(verdict), some(pipe)) = (@verdict, @house.pipes.get(@fault.pipe)) else return 0
  hours_unnoticed
    + history.hours_fed(timeline, pipe, verdict.hour)
    + if verdict.named == @fault.pipe { 0 } else { week - verdict.hour }
}

// The house at the end of the week, after the pipe that the team named was replaced.
pub fn Game.final_site(self) -> Site? {
  // The truth is told once the game is over, and not before.
  claim (result is none) == (@verdict is none)
  claim if result is some(site) { site.fault == @fault and site.water.house == @house }
  claim if result is some(site) and @verdict is some(verdict) {
    site.hour == week
      and site.water.leaked
        == @fault.rate * @hours_leaked(@timeline(verdict.hour), site.water.age - week)
  }

  claim if result is some(site) and @verdict is some(verdict) {
    timeline = @timeline(verdict.hour)
    site.holes.map(hole => hole.spot) == history.cuts(timeline)
      and site.holes.sum(hole => hole.price) == history.cost_of_holes(@house, timeline)
      and site.loss_of_use == history.loss_of_use(@house, timeline, verdict.hour)
  }

  verdict = try @verdict
  var site = @site_at(verdict.hour)
  site.hand_back(verdict.named)

  // No valve is shut now, so only the repair can stop the leak.
  prove not site.is_cut_off() and site.is_repaired == (verdict.named == @fault.pipe)
  spec at_verdict = site.water

  // The water ages by just the hours from the verdict to the end of the week.
  prove site.hour == verdict.hour
  site.wait_until(week)
  prove site.water.age - week == at_verdict.age - verdict.hour
  site
}
