import ./generator { HouseNumber, Style }

// The longest way to a stain is 15 spots, along four beams on each of three storeys. The slowest
// leak takes about 81 hours over it.
fn expect_every_pipe_to_show(house: House) {
  for pipe, _ in house.pipes {
    callout = Fault { pipe, rate: slowest_leak }.run_until_noticed(house)
    expect house.spots[callout.stain].part is :wall | :ceiling and callout.water.age <= 84
  }
}

test "every pipe of a house stains a wall or a ceiling within 84 hours" (
  style: Style,
  number: HouseNumber,
) {
  expect_every_pipe_to_show(generator.generate(style, number))
}

test "a leak shows even in a house with very long spans" {
  expect_every_pipe_to_show(generator.generate(:townhouse, 952_846))
}

test "a house has many faults, and most are in another room than their stain" {
  house = generator.generate(each(Style.all), 7)
  var rng = random.new(1)
  faults = List.filled_by(100, _ => choose(house, edit rng))
  expect Set.of(faults.map(fault => fault.pipe)).size >= 15

  elsewhere = faults.count(fault => {
    callout = fault.run_until_noticed(house)
    house.spots[callout.stain].room != house.spots[callout.water.source].room
  })

  expect elsewhere >= 85
}
