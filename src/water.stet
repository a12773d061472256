// The water that has escaped from one spot of a house, as it soaks, runs and dries hour by hour.
// It knows nothing of valves, which only decide how much more escapes.
part water_lemmas

import ./house { House, Part, Pounds, SpotId }
import ./seepage

pub type Millilitres = Size

// The water at one spot, and what it has done there.
pub data Patch {
  held: Millilitres = 0,
  peak: Millilitres = 0,
  exposure: Size = 0,  // The millilitres that were soaked in, added up over the hours.
  // The way that water first came here, from the source on. It's empty until then.
  trail: List<SpotId> = [],
  reached_at: Size = 0,  // The leak's age when it did.
}

pub fn Patch.was_reached(self) -> Bool { not @trail.is_empty() }

// Whether `path` goes from `start` to `end`, by steps that water can take in this house.
pub spec fn is_path(house: House, path: [SpotId], start: SpotId, end: Int) -> Bool {
  path.size > 0 and path[0] == start and path[path.size - 1] == end and every step in 1..path.size {
    house.spots.get(path[step - 1]) is some(spot) and spot.leads_to(path[step])
  }
}

pub type Water {
  pub readonly house: read House,
  pub readonly source: SpotId,
  pub readonly patches: List<Patch>,  // One for each spot.
  pub readonly age: Size = 0,         // The hours since the leak began.
  pub readonly leaked: Millilitres = 0,
  pub readonly drained: Millilitres = 0,
  pub readonly evaporated: Millilitres = 0,
}
  claim @patches.size == @house.spots.size

  // All leaked water is accounted for.
  claim @leaked == @patches.sum(patch => patch.held) + @drained + @evaporated

  // Every spot that is damp, or ever was, has a real path back to the source.
  claim every patch in @patches { patch.trail.size > 0 or patch.held == 0 and patch.peak == 0 }
  claim every id, patch in @patches {
    patch.trail.size == 0 or is_path(@house, patch.trail, @source, id)
  }

pub fn Water.new(house: House, source: SpotId) -> Water {
  claim result.source == source and result.leaked == 0

  Water { house, source, patches: List.filled(house.spots.size, Patch {}) }
}

pub spec fn Water.has_reached(self, id: SpotId) -> Bool {
  0 <= id < @patches.size and @patches[id].trail.size > 0
}

pub spec fn Water.levels(self) -> [Int] { @patches.map(patch => Int(patch.held)) }

pub fn Water.held(self) -> Millilitres { @patches.sum(patch => patch.held) }

// Whether the spot is full, so that water runs on from it.
pub fn Water.is_running(self, id: SpotId) -> Bool {
  runoff(@patches[id], @house.spots[id].part) > 0
}

// What a moisture meter shows. Only a spot that's quite dry reads 0.
pub fn Water.moisture_percent(self, id: SpotId) -> Int {
  part = @house.spots[id].part
  (100 * soaked(@patches[id], part)).ceil_div(part.capacity)
}

// A surface is stained for good once it has been half soaked.
pub fn Water.is_stained(self, id: SpotId) -> Bool {
  part = @house.spots[id].part
  not part.is_hidden and 2 * @patches[id].peak >= part.capacity
}

pub fn Water.stains(self) -> List<SpotId> {
  List.filled_by(@patches.size, id => id).filter(id => @is_stained(id))
}

// What a spot's exposure will be when the leak is `age` hours old, if no more escapes.
pub spec fn Water.exposure_at(self, age: Int, id: Int) -> Int {
  (@patches.get(id)?.exposure else 0) + seepage.exposure_to_come(@house, @levels(), id, age - @age)
}

// The damage by then, in thousandths of a pound.
pub spec fn Water.damage_at(self, age: Int) -> Int {
  range_list(0, @house.spots.size)
    .sum(id => @exposure_at(age, id) * (@house.spots.get(id)?.part.decay else 0))
}

// The damage so far, and all that's still to come as the house dries out if no more escapes.
pub fn Water.total_damage(self) -> Pounds {
  claim terminates

  // A house dries by at least a millilitre an hour, so by these ages all the damage is done.
  claim every age: Int {
    if age >= @age + @patches.sum(patch => patch.held) { result == @damage_at(age) / 1_000 }
  }

  var drying = copy self
  while drying.held() > 0 {
    invariant drying.age + drying.patches.sum(patch => patch.held)
      <= @age + @patches.sum(patch => patch.held)
    invariant every age: Int {
      if age >= drying.age { drying.damage_at(age) == @damage_at(age) }
    }

    decreases drying.patches.sum(patch => patch.held)

    drying.pass_hour(0)
  }

  var damage = 0
  for id, patch in drying.patches {
    invariant damage == range_list(0, id).sum(
      at => (drying.patches.get(at)?.exposure else 0) * (@house.spots.get(at)?.part.decay else 0)
    )

    damage += patch.exposure * @house.spots[id].part.decay
  }

  prove every age: Int { drying.damage_at(age) == damage } by { dry_water_is_done(drying, age) }
  damage / 1_000
}

fn soaked(patch: Patch, part: Part) -> Millilitres { min(patch.held, part.capacity) }

// Each hour, half of what a spot can't soak up runs on.
fn runoff(patch: Patch, part: Part) -> Millilitres {
  (patch.held - soaked(patch, part)).ceil_div(2)
}

// Whether each spot has the water that seepage.stet gives it, and has soaked in that for an hour.
pub spec fn Water.is_hour_after(self, earlier: Water, escaping: Int) -> Bool {
  @house == earlier.house and @age == earlier.age + 1 and every id, patch in @patches {
    part = @house.spots[id].part
    wet = seepage.after_running(@house, earlier.levels(), id)
      + if id == @source { escaping } else { 0 }
    patch.held == seepage.after_drying(part, wet)
      and patch.exposure == earlier.patches[id].exposure + min(wet, part.capacity)
  }
}

// Moves on by an hour, in which `escaping` more comes out of the source.
pub fn Water.pass_hour(edit self, escaping: Millilitres) {
  claim @leaked == old @leaked + escaping

  // The water that had already escaped runs on and dries, whether or not any more escapes.
  claim @is_hour_after(old self, escaping)

  // So water never waits at a full spot, and a house that's left alone dries out.
  claim every id, patch in old @patches {
    spot = @house.spots[id]
    if patch.held > spot.part.capacity and spot.runs_to is some(next) { @has_reached(next) }
  }

  claim if escaping == 0 and (old @patches).sum(patch => patch.held) > 0 {
    @patches.sum(patch => patch.held) < (old @patches).sum(patch => patch.held)
  }

  // Only a leak adds to the damage that's to come, and nothing takes any away.
  claim every age: Int {
    if age >= @age {
      @damage_at(age) >= (old self).damage_at(age)
        and (escaping > 0 or @damage_at(age) == (old self).damage_at(age))
    }
  } by {
    hour_does_no_good(old self, self, escaping, age)
  }

  claim @source == old @source and @house == old @house and @age == old @age + 1
  claim every id: SpotId {
    if (old self).has_reached(id) { @has_reached(id) }
  }

  @age += 1

  // These are worked out first, so that water takes one step an hour whichever way it runs.
  runoffs = List.filled_by(@patches.size, id => runoff(@patches[id], @house.spots[id].part))
  spec levels = (old self).levels()
  for id, amount in runoffs {
    invariant every at, patch in @patches {
      patch.held
        == levels[at]
          - (if at < id { runoffs[at] } else { 0 })
          + seepage.inflow(@house, levels, at, id)
    }

    invariant every at in 0..id {
      if runoffs[at] > 0 and @house.spots[at].runs_to is some(next) { @has_reached(next) }
    }

    spot = @house.spots[id]
    var running = amount
    if spot.seeps_to is some(next) {
      seeping = amount / 10
      @flow(id, next, seeping)
      running -= seeping
    }

    if spot.runs_to is some(next) { @flow(id, next, running) } else { @drain(id, running) }
  }

  prove @drained >= old @drained and @evaporated == old @evaporated
  @leak(escaping)
  spec wet = @patches
  spec evaporated = @evaporated
  for id in 0..@patches.size {
    invariant every at, patch in @patches {
      patch.held
        == if at < id {
          seepage.after_drying(@house.spots[at].part, wet[at].held)
        } else {
          wet[at].held
        }
    }

    invariant @evaporated >= evaporated
    invariant @evaporated > evaporated or wet[..id].sum(patch => patch.held) == 0

    @dry(id)
  }
}

fn Water.leak(edit self, amount: Millilitres) {
  if amount == 0 { return }
  edit patch = @patches[@source]
  if not patch.was_reached() {
    patch.trail = [@source]
    patch.reached_at = @age
  }

  patch.held += amount
  @leaked += amount
}

fn Water.flow(edit self, here: SpotId, next: SpotId, amount: Millilitres) {
  proved require @house.spots.get(here) is some(spot) and spot.leads_to(next)

  if amount == 0 { return }
  @patches[here].held -= amount
  if not @patches[next].was_reached() {
    @patches[next].trail = @patches[here].trail + [next]
    @patches[next].reached_at = @age
  }

  @patches[next].held += amount
}

fn Water.drain(edit self, id: SpotId, amount: Millilitres) {
  @patches[id].held -= amount
  @drained += amount
}

// Records the hour's wetting of a spot, and then lets some of it evaporate.
fn Water.dry(edit self, id: SpotId) {
  part = @house.spots[id].part
  edit patch = @patches[id]
  patch.peak = max(patch.peak, patch.held)
  patch.exposure += soaked(patch, part)
  vapour = (patch.held * part.drying).ceil_div(100)
  patch.held -= vapour
  @evaporated += vapour
}
