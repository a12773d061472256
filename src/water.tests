import ./generator { HouseNumber, Style }
import ./house { Room, Spot }

// A beam that drips on a ceiling and then a floor, with a wall that nothing leads to.
const shed = House {
  rooms: [Room { name: "shed", storey: 0 }],
  spots: [
    Spot { room: 0, part: :beam, runs_to: 1 },
    Spot { room: 0, part: :ceiling, runs_to: 2 },
    Spot { room: 0, part: :floor, runs_to: none },
    Spot { room: 0, part: :wall, runs_to: 2 },
  ],
  pipes: [],
  valves: [],
}

fn Water.amounts(self) -> List<Millilitres> { @patches.map(patch => patch.held) }

test "water soaks in first, and then half of the rest runs on each hour" {
  var water = Water(shed, 0)
  water.pass_hour(400)
  expect water.amounts() == [396, 0, 0, 0] and water.evaporated == 4
  expect water.moisture_percent(0) == 80 and not water.is_running(0)

  water.pass_hour(404)
  expect water.amounts() == [792, 0, 0, 0]
  expect water.moisture_percent(0) == 100 and water.is_running(0)

  // Nothing more escapes, but 146 of the 292 that the beam can't hold still run on.
  water.pass_hour(0)
  expect water.amounts() == [639, 143, 0, 0] and water.evaporated == 22
  expect water.patches[1].trail == [0, 1] and water.patches[1].reached_at == 3
}

test "a tenth of a cavity's runoff seeps through its wall" {
  var house = copy shed
  house.spots[0] = Spot { room: 0, part: :cavity, runs_to: 2, seeps_to: 3 }
  var water = Water(house, 0)
  water.pass_hour(2_425)
  water.pass_hour(0)
  expect water.amounts() == [1_386, 0, 882, 98]
}

test "a flood drains and dries away, and leaves its stains" {
  var water = Water(shed, 0)
  water.pass_hour(20_000)
  for _ in 0..400 { water.pass_hour(0) }
  expect water.held() == 0 and water.moisture_percent(1) == 0
  expect water.drained > 0 and water.drained + water.evaporated == 20_000
  expect water.stains() == [1, 2] and not water.patches[3].was_reached()
}

test "damage is counted until the house is dry" {
  var water = Water(shed, 1)
  water.pass_hour(50)

  // The ceiling loses 1 ml an hour, so it holds 50 + 49 + … + 1 = 1,275 ml for an hour, at 3 pounds
  // a litre.
  expect water.total_damage() == 3
}

test "the last drop still shows on the meter" {
  var water = Water(shed, 0)
  water.pass_hour(2)
  expect water.held() == 1 and water.moisture_percent(0) == 1
}

type Escape = Int where 0 <= it <= 5_000

test "water passed every spot of a trail, one after another" (
  style: Style,
  number: HouseNumber,
  pick: u8,
  hours: List<Escape>,
) {
  house = generator.generate(style, number)
  var water = Water(house, pick % house.spots.size)
  for escaping in hours + List.filled(24, 500) { water.pass_hour(escaping) }
  for patch in water.patches {
    for step in 1..patch.trail.size {
      (earlier, later) = (water.patches[patch.trail[step - 1]], water.patches[patch.trail[step]])
      expect earlier.peak > 0 and earlier.reached_at < later.reached_at
    }
  }
}

test "less water never leaves a spot wetter" (
  style: Style,
  number: HouseNumber,
  pick: u8,
  hours: List<(Escape, Escape)>,
) {
  house = generator.generate(style, number)
  var less = Water(house, pick % house.spots.size), more = copy less
  for (escaping, extra) in hours {
    less.pass_hour(escaping)
    more.pass_hour(escaping + extra)
    for id, patch in less.patches { expect patch.held <= more.patches[id].held }
  }
}
