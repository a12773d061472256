// A house as clients see it, with a name in place of each id.
import json { Json }
import ./house { House, Pounds, Service }

pub data Plan is Json {
  storeys: List<List<Text>>,  // The rooms, from the top down and from left to right.
  spots: List<PlannedSpot>,
  pipes: List<PlannedPipe>,
  valves: List<PlannedValve>,
}

// Only a hidden spot has a `hole_price`.
pub data PlannedSpot { name: Text, hole_price: Pounds?, runs_to: Text?, seeps_to: Text? }
pub data PlannedPipe { name: Text, spot: Text, service: Service, fed_through: List<Text> }
pub data PlannedValve { name: Text, hourly_cost: Pounds }

pub fn of(house: House) -> Plan {
  Plan {
    storeys: house.rooms.chunks_by(room => room.storey).map(rooms => rooms.map(room => room.name)),
    spots: List.filled_by(house.spots.size, id => {
      spot = house.spots[id]
      PlannedSpot {
        name: house.spot_name(id),
        hole_price: spot.part.hole_price(),
        runs_to: spot.runs_to.map(next => house.spot_name(next)),
        seeps_to: spot.seeps_to.map(next => house.spot_name(next)),
      }
    }),
    pipes: List.filled_by(house.pipes.size, id => {
      pipe = house.pipes[id]
      PlannedPipe {
        name: house.pipe_name(id),
        spot: house.spot_name(pipe.spot),
        service: pipe.service,
        fed_through: pipe.valves.map(valve => house.valves[valve].name),
      }
    }),
    valves: house.valves.map(valve => PlannedValve {
      name: valve.name,
      hourly_cost: valve.hourly_cost,
    }),
  }
}
