// Generates a house. A style and a number always give the same one.
//
// The house is a cross-section: a grid of rooms, where each column is called a bay.
import json { Json }
import random { Rng }
import ./house { House, Part, Pipe, Pounds, Room, Service, Spot, SpotId, Valve, ValveId }

pub type Style = cottage | townhouse | manor
pub Style is Json

pub type HouseNumber = Int where 1 <= it <= 999_999

// The rooms of each storey, from the top down. Every storey has a room with taps.
fn room_names(style: Style) -> List<Str> {
  match style {
    :cottage => ["bathroom bedroom nursery landing", "kitchen lounge hall pantry"]
    :townhouse => [
      "shower studio boxroom bedroom",
      "bathroom nursery study landing",
      "kitchen lounge hall cloakroom",
    ]
    :manor => [
      "shower laundry studio boxroom attic playroom",
      "bathroom ensuite bedroom nursery study landing",
      "kitchen cloakroom lounge hall library pantry",
    ]
  }
}

fn has_taps(room: Room) -> Bool {
  room.name is "bathroom" | "cloakroom" | "ensuite" | "kitchen" | "laundry" | "shower"
}

data Grid { storeys: Size, bays: Size }

fn Grid.room(self, storey: Int, bay: Int) -> Int { storey * @bays + bay }

fn Grid.spot(self, storey: Int, bay: Int, part: Part) -> SpotId {
  @room(storey, bay) * Part.all.size + Int(part)
}

fn Grid.is_ground(self, storey: Int) -> Bool { storey == @storeys - 1 }

fn Grid.storey_name(self, storey: Int) -> Str {
  ["ground", "first", "second"][@storeys - 1 - storey]
}

pub fn generate(style: Style, number: HouseNumber) -> House {
  var rng = random.stream(number, Int(style))
  var house = House { rooms: [], spots: [], pipes: [], valves: [] }
  storeys = room_names(style)
  for storey, line in storeys {
    var names = line.words().list()
    rng.shuffle(edit names)
    for name in names { house.rooms.push(Room { name, storey }) }
  }

  grid = Grid { storeys: storeys.size, bays: house.rooms.size / storeys.size }
  for storey in 0..grid.storeys { add_spots(edit house, grid, storey, edit rng) }
  add_plumbing(edit house, grid, edit rng)
  add_rainwater(edit house, grid, edit rng)
  house
}

// Returns where each of a storey's beams sends its water. Beams come in spans, each of which slopes
// to one low point. There the water drips on the ceiling or, upstairs, may go down inside the wall.
fn slope_beams(grid: Grid, storey: Int, edit rng: Rng) -> List<SpotId> {
  var outlets = List<SpotId>()
  while outlets.size < grid.bays {
    first = outlets.size
    remaining = grid.bays - first
    length = if remaining <= 4 { remaining } else { rng.between(2, 4) }
    low = first + rng.below(length)
    exit: Part = if not grid.is_ground(storey) and rng.below(3) > 0 { :cavity } else { :ceiling }
    for bay in first..first + length {
      outlets.push(
        if bay == low {
          grid.spot(storey, bay, exit)
        } else {
          grid.spot(storey, bay + (low - bay).sign(), :beam)
        }
      )
    }
  }

  outlets
}

fn add_spots(edit house: House, grid: Grid, storey: Int, edit rng: Rng) {
  for bay, beam_outlet in slope_beams(grid, storey, edit rng) {
    room = grid.room(storey, bay)
    (wall, floor) = (grid.spot(storey, bay, :wall), grid.spot(storey, bay, :floor))
    below: SpotId? = if grid.is_ground(storey) { none } else { grid.spot(storey + 1, bay, :beam) }

    // A room with taps is tiled, so water can pass behind its wall and leave no sign.
    seeps = below is not none and not has_taps(house.rooms[room])
    for part in Part.all {
      house.spots.push(match part {
        :beam => Spot { room, part, runs_to: beam_outlet }
        :cavity => Spot {
          room,
          part,
          runs_to: below else wall,
          seeps_to: if seeps { wall } else { none },
        }
        :ceiling | :wall => Spot { room, part, runs_to: floor }
        :floor => Spot { room, part, runs_to: below }
      })
    }
  }
}

fn add_valve(edit house: House, name: Str, hourly_cost: Pounds) -> ValveId {
  house.valves.push(Valve { name, hourly_cost })
  house.valves.size - 1
}

// A service that rises through the cavities of one bay, behind its main valves.
data Riser { service: Service, bay: Int, valves: List<ValveId> }

// The hot water comes from the mains, but the heating is a sealed circuit, which the stopcock
// doesn't feed.
fn add_plumbing(edit house: House, grid: Grid, edit rng: Rng) {
  stopcock = add_valve(edit house, "stopcock", hourly_cost: 6)
  hot = add_valve(edit house, "hot-main", hourly_cost: 2)
  heating = add_valve(edit house, "heating-main", hourly_cost: 3)
  water_bay = rng.below(grid.bays)
  risers = [
    Riser { service: :cold, bay: water_bay, valves: [stopcock] },
    Riser { service: :hot, bay: water_bay, valves: [stopcock, hot] },
    Riser { service: :heating, bay: rng.below(grid.bays), valves: [heating] },
  ]

  bays = List.filled_by(grid.bays, bay => bay)
  for storey in 0..grid.storeys {
    taps = bays.filter(bay => has_taps(house.rooms[grid.room(storey, bay)]))
    radiators = rng.sample(bays, 2)
    for riser in risers {
      served = if riser.service is :heating { radiators } else { taps }
      add_branch(edit house, grid, storey, riser, served)
    }
  }
}

// Adds a storey's part of a riser, and the branch that leaves it through a valve of its own. The
// branch runs along the beams, and down the cavity of each bay that it serves.
fn add_branch(edit house: House, grid: Grid, storey: Int, riser: Riser, served: [Int]) {
  service = riser.service
  name = "{service.name}-{grid.storey_name(storey)}"
  valves = riser.valves + [add_valve(edit house, name, hourly_cost: 1)]
  for bay in 0..grid.bays {
    if served.any(end => min(riser.bay, end) <= bay <= max(riser.bay, end)) {
      house.pipes.push(Pipe { spot: grid.spot(storey, bay, :beam), service, valves })
    }

    spot = grid.spot(storey, bay, :cavity)
    if bay == riser.bay {
      house.pipes.push(Pipe { spot, service, valves: riser.valves })
    } else if served.has(bay) {
      house.pipes.push(Pipe { spot, service, valves })
    }
  }
}

fn add_rainwater(edit house: House, grid: Grid, edit rng: Rng) {
  for bay in 0..grid.bays {
    house.pipes.push(Pipe { spot: grid.spot(0, bay, :beam), service: :roof, valves: [] })
  }

  end_bay = rng.below(2) * (grid.bays - 1)
  for storey in 0..grid.storeys {
    spot = grid.spot(storey, end_bay, :cavity)
    house.pipes.push(Pipe { spot, service: :downpipe, valves: [] })
  }
}
