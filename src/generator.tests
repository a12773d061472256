import crc
import json
import ./plan

test "the number decides the house" (style: Style) {
  expect generate(style, 7) == generate(style, 7) and generate(style, 7) != generate(style, 8)
}

test "no two spots, pipes or valves share a name" (style: Style, number: HouseNumber) {
  house = generate(style, number)
  names = List.filled_by(house.spots.size, id => house.spot_name(id))
    + List.filled_by(house.pipes.size, id => house.pipe_name(id))
    + house.valves.map(valve => valve.name)

  expect Set.of(names).size == names.size
}

test "water runs downhill from any spot, and leaves by a ground floor" (
  style: Style,
  number: HouseNumber,
) {
  house = generate(style, number)
  ground = (try house.rooms.last()).storey
  for start in house.spots {
    var spot = start, steps = 0
    while spot.runs_to is some(id) {
      next = house.spots[id]
      expect house.rooms[next.room].storey - house.rooms[spot.room].storey is 0 | 1
      expect steps < house.spots.size
      spot = next
      steps += 1
    }

    expect spot.part is :floor and house.rooms[spot.room].storey == ground
  }
}

test "each pipe is hidden, and fed through the valves of its own service" (
  style: Style,
  number: HouseNumber,
) {
  house = generate(style, number)
  ground = (try house.rooms.last()).storey
  for pipe in house.pipes {
    spot = house.spots[pipe.spot]
    expect spot.part.is_hidden
    mains = match pipe.service {
      :cold => "stopcock"
      :hot => "stopcock hot-main"
      :heating => "heating-main"
      :roof | :downpipe => ""
    }

    storey = ["ground", "first", "second"][ground - house.rooms[spot.room].storey]
    valves = pipe.valves.map(id => house.valves[id].name).join(" ")
    is_branch = valves == "{mains} {pipe.service.name}-{storey}"
    expect is_branch or valves == mains and (mains == "" or spot.part is :cavity)
  }

  for valve, _ in house.valves { expect house.pipes.any(pipe => pipe.valves.has(valve)) }
}

// Players look their house's plan up by its number, while their game keeps the house that it
// started with. So if this fails, games under way would have the wrong plan. Add a new style
// instead.
test "a number gives the house that it always gave" {
  checksums = Style.all.map(style => {
    plans = List.filled_by(50, at => json.encode(plan.of(generate(style, 1 + at * 20_408))))
    crc.crc32(0, plans.join("\n"))
  })

  expect checksums == [1_723_656_410, 1_409_628_622, 1_451_770_184]
}
