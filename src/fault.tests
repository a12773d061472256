import ./builder { HouseNumber, Style }

test "every pipe of a house stains a wall or a ceiling within three days" (
  style: Style,
  number: HouseNumber,
) {
  house = builder.build(style, number)
  for pipe, _ in house.pipes {
    callout = Fault { pipe, rate: slowest_leak }.run_until_noticed(house)
    expect house.spots[callout.stain].part is :wall | :ceiling and callout.water.age <= 72
  }
}

test "a house has many faults, and most are in another room than their stain" {
  house = builder.build(each(Style.all), 7)
  var rng = random.new(1)
  faults = List.filled_by(100, _ => choose(house, edit rng))
  expect Set.of(faults.map(fault => fault.pipe)).size >= 15

  elsewhere = faults.count(fault => {
    callout = fault.run_until_noticed(house)
    house.spots[callout.stain].room != house.spots[callout.water.source].room
  })

  expect elsewhere >= 85
}
