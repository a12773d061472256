// What an hour does to the water in a house, said plainly, for the claims in water.stet. None of
// this is built. It shares no code with Water on purpose, so that a slip in one can't be in both.
//
// `levels` is the millilitres that each spot holds as the hour starts.
import ./house { House, Part, Spot, SpotId }

// Half of what a spot can't soak up leaves it, rounded up.
pub spec fn spill(part: Part, level: Int) -> Int { (max(level - part.capacity, 0) + 1) / 2 }

// How much of that goes to `next`.
pub spec fn share(spot: Spot, level: Int, next: Int) -> Int {
  spilled = spill(spot.part, level)
  seeping = if spot.seeps_to is none { 0 } else { spilled / 10 }
  (if spot.seeps_to is some(id) and id == next { seeping } else { 0 })
    + (if spot.runs_to is some(id) and id == next { spilled - seeping } else { 0 })
}

// What reaches a spot from the first `count` spots.
pub spec fn inflow(house: House, levels: [Int], id: Int, count: Int) -> Int {
  if count <= 0 { return 0 }
  inflow(house, levels, id, count - 1)
    + if house.spots.get(count - 1) is some(spot) {
      share(spot, levels.get(count - 1) else 0, id)
    } else {
      0
    }
}

// What a spot holds once the water has run, before any more escapes or dries.
pub spec fn after_running(house: House, levels: [Int], id: Int) -> Int {
  spot = house.spots.get(id) else return 0
  level = levels.get(id) else 0
  level - spill(spot.part, level) + inflow(house, levels, id, house.spots.size)
}

pub spec fn after_drying(part: Part, level: Int) -> Int { level * (100 - part.drying) / 100 }
