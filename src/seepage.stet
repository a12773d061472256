// What an hour does to the water in a house, said plainly, for the claims in water.stet. None of
// this is built. It shares no code with Water on purpose, so that a slip in one can't be in both.
//
// `levels` is the millilitres that each spot holds as the hour starts.
import ./house { House, Part, Spot, SpotId }

// Half of what a spot can't soak up leaves it, rounded up.
pub spec fn spill(part: Part, level: Int) -> Int { (max(level - part.capacity, 0) + 1) / 2 }

// How much of that goes to `next`.
pub spec fn share(spot: Spot, level: Int, next: Int) -> Int {
  spilled = spill(spot.part, level)
  seeping = if spot.seeps_to is none { 0 } else { spilled / 10 }
  (if spot.seeps_to is some(id) and id == next { seeping } else { 0 })
    + (if spot.runs_to is some(id) and id == next { spilled - seeping } else { 0 })
}

// What reaches a spot from the first `count` spots.
pub spec fn inflow(house: House, levels: [Int], id: Int, count: Int) -> Int {
  if count <= 0 { return 0 }
  inflow(house, levels, id, count - 1)
    + if house.spots.get(count - 1) is some(spot) {
      share(spot, levels.get(count - 1) else 0, id)
    } else {
      0
    }
}

// What a spot holds once the water has run, before any more escapes or dries.
pub spec fn after_running(house: House, levels: [Int], id: Int) -> Int {
  spot = house.spots.get(id) else return 0
  level = levels.get(id) else 0
  level - spill(spot.part, level) + inflow(house, levels, id, house.spots.size)
}

pub spec fn after_drying(part: Part, level: Int) -> Int { level * (100 - part.drying) / 100 }

// The levels after an hour in which nothing escapes.
pub spec fn after_quiet_hour(house: House, levels: [Int]) -> [Int] {
  range_list(0, house.spots.size).map(id => {
    if house.spots.get(id) is some(spot) {
      after_drying(spot.part, after_running(house, levels, id))
    } else {
      0
    }
  })
}

// The millilitres that a spot will have soaked in, added up over some hours in which nothing
// escapes.
pub spec fn exposure_to_come(house: House, levels: [Int], id: Int, hours: Int) -> Int {
  decreases hours

  if hours <= 0 { return 0 }
  spot = house.spots.get(id) else return 0
  min(after_running(house, levels, id), spot.part.capacity)
    + exposure_to_come(house, after_quiet_hour(house, levels), id, hours - 1)
}

pub spec fn is_no_wetter(house: House, less: [Int], more: [Int]) -> Bool {
  less.size == house.spots.size
    and more.size == house.spots.size
    and every id in 0..house.spots.size { 0 <= less[id] <= more[id] }
}

pub proof fn more_water_runs_deeper(house: House, less: [Int], more: [Int], id: Int) {
  require is_no_wetter(house, less, more)

  claim 0 <= after_running(house, less, id) <= after_running(house, more, id)
}

pub proof fn more_water_soaks_longer(house: House, less: [Int], more: [Int], id: Int, hours: Int) {
  require is_no_wetter(house, less, more)
  decreases hours

  claim exposure_to_come(house, less, id, hours) <= exposure_to_come(house, more, id, hours)

  if hours > 0 {
    (next_less, next_more) = (after_quiet_hour(house, less), after_quiet_hour(house, more))
    prove every at in 0..house.spots.size { 0 <= next_less[at] <= next_more[at] } by {
      more_water_runs_deeper(house, less, more, at)
    }

    more_water_soaks_longer(house, next_less, next_more, id, hours - 1)
  }
}

pub proof fn dry_house_stays_dry(house: House, levels: [Int], id: Int, hours: Int) {
  require every level in levels { level == 0 }
  decreases hours

  claim exposure_to_come(house, levels, id, hours) == 0

  if hours > 0 {
    dry_house_stays_dry(house, after_quiet_hour(house, levels), id, hours - 1)
  }
}
