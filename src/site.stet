// A leaking house at one hour of a game: its water, its valves and its holes, and what an assessor
// can do there.
import ./fault { Callout, Fault }
import ./house { House, PipeId, Pounds, RoomId, SpotId, ValveId }
import ./water { Water }

// A route turns away a name that isn't in the house, except in a cancellation. That has to get
// `not_booked`, and only after the game's own refusals, so it reaches `Game.play` as
// `cancel(none)`. It's always refused, so a saved cancellation has a spot.
pub type Action =
  | take_readings(RoomId)
  | cut(SpotId)
  | shut(ValveId)
  | reopen(ValveId)
  | book(SpotId)
  | cancel(SpotId?)

pub type Refusal = not_hidden | already_cut | already_shut | already_open

// `dripping` is the pipe that water is seen to come out of.
pub data Reading { spot: SpotId, moisture_percent: Int, is_running: Bool, dripping: PipeId? }

// A hole is needless if water had never reached its spot when it was cut.
pub data Hole { spot: SpotId, hour: Size, price: Pounds, is_needless: Bool }

pub type Site {
  pub readonly fault: Fault,
  pub readonly water: Water,
  pub readonly first_stain: SpotId,
  pub readonly hour: Size = 0,  // The hours since the callout.
  pub readonly shut_valves: Set<ValveId> = Set(),
  pub readonly holes: List<Hole> = [],
  pub readonly loss_of_use: Pounds = 0,  // What shut valves have cost so far.
  pub readonly is_repaired: Bool = false,
}
  // The water's paths lead back to the faulty pipe.
  claim @water.house.pipes.get(@fault.pipe) is some(pipe) and pipe.spot == @water.source
  claim @water.has_reached(@first_stain) and not @water.house.spots[@first_stain].part.is_hidden

  // Whatever a team does, the house ends up with at least the damage that it was bound to get at
  // the callout.
  claim if @fault.run_until_noticed(@water.house) returns callout {
    @water.age == callout.water.age + @hour and every age: Int {
      if age >= @water.age { @water.damage_at(age) >= callout.water.damage_at(age) }
    }
  }

  // No hole is paid for twice.
  claim every hole in @holes { @holes.count(other => other.spot == hole.spot) == 1 }

pub fn Site.new(house: House, fault: Fault) -> Site {
  claim result.fault == fault and result.water.house == house
  claim result.water.leaked == fault.rate * result.water.age
  claim result.water == fault.run_until_noticed(house).water

  Callout { water, stain } = fault.run_until_noticed(house)
  Site { fault, water, first_stain: stain }
}

pub fn Site.has_hole(self, spot: SpotId) -> Bool { @holes.any(hole => hole.spot == spot) }

// Whether a meter can reach the spot.
pub spec fn Site.is_exposed(self, spot: SpotId) -> Bool {
  @water.house.spots.get(spot)?.part is some(:ceiling | :wall | :floor)
    or @holes.map(hole => hole.spot).has(spot)
}

// Whether the reading shows its spot's own water, and a drip just if the pipe leaks there.
pub spec fn Site.is_true(self, reading: Reading) -> Bool {
  (some(spot), some(patch)) =
    (@water.house.spots.get(reading.spot), @water.patches.get(reading.spot)) else return false
  is_dripping = reading.spot == @water.source and not @is_repaired and not @is_cut_off()
  reading.moisture_percent
      == (100 * min(patch.held, spot.part.capacity)).ceil_div(spot.part.capacity)
    and reading.is_running == (patch.held > spot.part.capacity)
    and if is_dripping { reading.dripping == @fault.pipe } else { reading.dripping is none }
}

pub fn Site.cost_of_holes(self) -> Pounds { @holes.sum(hole => hole.price) }

fn Site.is_leaking(self) -> Bool {
  feeds = @water.house.pipes[@fault.pipe].valves
  not @is_repaired and not feeds.any(valve => @shut_valves.has(valve))
}

pub spec fn Site.is_cut_off(self) -> Bool {
  @water.house.pipes.get(@fault.pipe) is some(pipe)
    and any valve in @shut_valves { pipe.valves.has(valve) }
}

pub spec fn cost_per_hour(house: House, shut: Set<ValveId>) -> Int {
  range_list(0, house.valves.size).sum(id => {
    if shut.has(id) { house.valves.get(id)?.hourly_cost else 0 } else { 0 }
  })
}

fn Site.pass_hour(edit self) {
  claim @loss_of_use == old @loss_of_use + cost_per_hour(@water.house, @shut_valves)

  // Whichever valves are shut, the water that has escaped moves on.
  claim @water.is_hour_after(old @water, @water.leaked - old @water.leaked)

  // The leak stops if a valve that feeds it is shut, and no other valve so much as slows it.
  claim @water.leaked - old @water.leaked
    == if @is_repaired or @is_cut_off() { 0 } else { @fault.rate }

  @water.pass_hour(if @is_leaking() { @fault.rate } else { 0 })
  for id, valve in @water.house.valves {
    if @shut_valves.has(id) { @loss_of_use += valve.hourly_cost }
  }

  @hour += 1
}

pub fn Site.wait_until(edit self, hour: Size) {
  require hour >= @hour

  claim @hour == hour
  claim @water.age - old @water.age == hour - old @hour
  claim @loss_of_use - old @loss_of_use
    == cost_per_hour(@water.house, @shut_valves) * (hour - old @hour)
  claim @water.leaked - old @water.leaked
    == if @is_repaired or @is_cut_off() { 0 } else { @fault.rate * (hour - old @hour) }

  // Once the pipe is replaced, waiting adds nothing to the damage that's to come.
  claim every age: Int {
    if @is_repaired and age >= @water.age { @water.damage_at(age) == (old @water).damage_at(age) }
  }

  while @hour < hour { @pass_hour() }
}

pub fn Site.refusal(self, action: Action) -> Refusal? {
  match action {
    :cut(spot) | :book(spot) if not @water.house.spots[spot].part.is_hidden => :not_hidden
    :cut(spot) | :book(spot) if @has_hole(spot) => :already_cut
    :shut(valve) if @shut_valves.has(valve) => :already_shut
    :reopen(valve) if not @shut_valves.has(valve) => :already_open
    :take_readings(_) | :cut(_) | :shut(_) | :reopen(_) | :book(_) | :cancel(_) => none
  }
}

// An assessor sees every exposed spot of the room, or the new hole, and nothing else.
pub spec fn Site.spots_seen(self, action: Action) -> [SpotId] {
  match action {
    :take_readings(room) => range_list(0, @water.house.spots.size)
      .filter(id => @water.house.spots.get(id)?.room == room and @is_exposed(id))
    :cut(spot) => [spot]
    :shut(_) | :reopen(_) | :book(_) | :cancel(_) => []
  }
}

// Does the action, and returns what the assessor sees.
pub fn Site.apply(edit self, action: Action) -> List<Reading> {
  require @refusal(action) is none

  // Nothing that an assessor does adds, moves or removes any water.
  claim @water == old @water

  // Every hole adds to the bill.
  claim if action is :cut(spot) {
    @has_hole(spot) and @holes.sum(hole => hole.price) > (old @holes).sum(hole => hole.price)
  } else {
    @holes == old @holes
  }

  claim if action is :cut(spot) {
    @holes.map(hole => hole.spot) == (old @holes).map(hole => hole.spot) + [spot]
  }

  claim result.map(reading => reading.spot) == @spots_seen(action)
  claim every reading in result { @is_exposed(reading.spot) and @is_true(reading) }
  claim every reading in result { (old self).is_true(reading) }

  claim every valve: ValveId {
    @shut_valves.has(valve)
      == (action == :shut(valve) or (old @shut_valves).has(valve) and action != :reopen(valve))
  }

  match action {
    :take_readings(room) => {
      var readings = List<Reading>()
      for id, spot in @water.house.spots {
        invariant readings.map(reading => reading.spot) == range_list(0, id)
          .filter(at => @water.house.spots.get(at)?.room == room and @is_exposed(at))

        if spot.room == room and @reading(id) is some(reading) { readings.push(reading) }
      }

      return readings
    }
    :cut(spot) => {
      price = @water.house.spots[spot].part.hole_price() else panic("a hidden spot has a price")
      is_needless = not @water.patches[spot].was_reached()
      @holes.push(Hole { spot, hour: @hour, price, is_needless })
      return [@reading(spot) else panic("the hole has just been cut")]
    }
    :shut(valve) => @shut_valves.add(valve)
    :reopen(valve) => _ = @shut_valves.swap_remove(valve)
    :book(_) | :cancel(_) => {}
  }

  []
}

// Returns none for a spot that's still hidden.
fn Site.reading(self, spot: SpotId) -> Reading? {
  claim (result is none) == (@water.house.spots[spot].part.is_hidden and not @has_hole(spot))
  claim if result is some(reading) {
    reading.spot == spot and @is_exposed(spot) and @is_true(reading)
  }

  if @water.house.spots[spot].part.is_hidden and not @has_hole(spot) { return none }
  Reading {
    spot,
    moisture_percent: @water.moisture_percent(spot),
    is_running: @water.is_running(spot),
    dripping: if spot == @water.source and @is_leaking() { @fault.pipe } else { none },
  }
}

// A plumber replaces the pipe that was named, if any, and turns everything back on.
pub fn Site.hand_back(edit self, named: PipeId?) {
  // Only the right pipe's repair stops the leak.
  claim @is_repaired == (old @is_repaired or named == @fault.pipe)
  claim @shut_valves.is_empty() and @water == old @water

  if named == @fault.pipe { @is_repaired = true }
  @shut_valves.clear()
}
