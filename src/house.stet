// A house: its rooms, the spots that water can reach in them, and its pipes and valves. None of
// this is secret.

pub type Pounds = Size

// Each of these is a position in one of the house's lists.
pub type RoomId = Int
pub type SpotId = Int
pub type PipeId = Int
pub type ValveId = Int

// Every room has one spot of each kind. The beam is above its ceiling, and the cavity is behind its
// wall, so those two can't be reached without cutting a hole.
//
// A spot soaks up `capacity` millilitres before water runs on from it, and each hour it loses
// `drying` percent of what it holds to the air. Each litre that's soaked in does `decay` pounds of
// damage an hour.
pub table Part | is_hidden: Bool | capacity: Size | drying: Size | decay: Pounds {
  beam         | true            | 500            | 1            | 2
  cavity       | true            | 400            | 1            | 2
  ceiling      | false           | 1_500          | 2            | 3
  wall         | false           | 1_500          | 2            | 2
  floor        | false           | 4_000          | 2            | 1
}

// What it costs to cut a hole to a hidden spot, and to make it good afterward.
pub fn Part.hole_price(self) -> Pounds? {
  match self {
    :beam => 300
    :cavity => 200
    :ceiling | :wall | :floor => none
  }
}

// Water that a spot can't soak up runs to `runs_to`, or drains out of the house if that's none.
// A little of it goes to `seeps_to` instead.
pub data Spot { room: RoomId, part: Part, runs_to: SpotId?, seeps_to: SpotId? = none }

pub fn Spot.leads_to(self, next: SpotId) -> Bool { @runs_to == next or @seeps_to == next }

// Storeys count down from the top one, which is 0.
pub data Room { name: Text, storey: Size }

// The household goes without something while a valve is shut, and is paid `hourly_cost` for it.
pub data Valve { name: Text, hourly_cost: Pounds }

// The roof and the downpipe carry rain, so no valve feeds them.
pub type Service = cold | hot | heating | roof | downpipe

// A length of pipe, or of roof, that could leak. It's fed through every one of `valves`.
pub data Pipe { spot: SpotId, service: Service, valves: List<ValveId> }

pub data House { rooms: List<Room>, spots: List<Spot>, pipes: List<Pipe>, valves: List<Valve> }

// Such as "kitchen-ceiling".
pub fn House.spot_name(self, id: SpotId) -> Text {
  spot = @spots[id]
  "{@rooms[spot.room].name}-{spot.part.name}"
}

// Such as "kitchen-beam-hot".
pub fn House.pipe_name(self, id: PipeId) -> Text {
  pipe = @pipes[id]
  "{@spot_name(pipe.spot)}-{pipe.service.name}"
}

pub fn House.spot_in(self, room: RoomId, part: Part) -> SpotId {
  @spots.find_where(spot => spot.room == room and spot.part == part)
    else panic("every room has one spot of each kind")
}

pub fn House.find_room(self, name: Str) -> RoomId? { @rooms.find_where(room => room.name == name) }

pub fn House.find_spot(self, name: Str) -> SpotId? {
  List.filled_by(@spots.size, id => @spot_name(id)).find(name)
}

pub fn House.find_pipe(self, name: Str) -> PipeId? {
  List.filled_by(@pipes.size, id => @pipe_name(id)).find(name)
}

pub fn House.find_valve(self, name: Str) -> ValveId? {
  @valves.find_where(valve => valve.name == name)
}
