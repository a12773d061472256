// The hidden fault, and how one is chosen.
import random { Rng }
import ./house { House, PipeId, SpotId }
import ./water { Water }

pub const slowest_leak = 250
pub const fastest_leak = 600

// The millilitres that escape in an hour.
pub type LeakRate = Int where slowest_leak <= it <= fastest_leak

pub data Fault { pipe: PipeId, rate: LeakRate }

// The moment that the householder sees a stain and calls the insurer, which is when a game starts.
pub data Callout { water: Water, stain: SpotId }

pub fn Fault.run_until_noticed(self, house: House) -> Callout {
  claim result.water.house == house and result.water.source == house.pipes[@pipe].spot
  claim result.water.has_reached(result.stain) and not house.spots[result.stain].part.is_hidden
  claim result.water.leaked == @rate * result.water.age

  var water = Water(house, house.pipes[@pipe].spot)
  for _ in 0..1_000 {
    invariant water.leaked == @rate * water.age

    water.pass_hour(@rate)
    if water.stains().first() is some(stain) { return Callout { water, stain } }
  }

  panic("even the slowest leak stains a wall or a ceiling within days")
}

// Any pipe may be the one. But of three that are drawn, this keeps the one whose stain is furthest
// from it, since a leak that's right behind its stain makes a dull game.
pub fn choose(house: House, edit rng: Rng) -> Fault {
  rate = rng.between(slowest_leak, fastest_leak)
  drawn = List.filled_by(3, _ => Fault { pipe: rng.below(house.pipes.size), rate })
  drawn.max_by(fault => {
    callout = fault.run_until_noticed(house)
    callout.water.patches[callout.stain].trail.size
  }) else panic("three faults were drawn")
}

// Where a new game gets its fault. It's a port so that a test can plant one in the real server.
pub port Faults {
  draw(house: House) -> Fault
}

default Faults = RandomFaults {}

type RandomFaults {}

RandomFaults is Faults {
  fn draw(self, house: House) -> Fault {
    // The fault has a seed of its own, since everyone knows the house's.
    var rng = random.new(Random.bytes(8).load_le64(0))
    choose(house, edit rng)
  }
}
