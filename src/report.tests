import random
import ./cottage { cottage, leak_in, pipe, spot }
import ./fault { Fault, LeakRate }
import ./generator { HouseNumber, Style }
import ./house { House, PipeId }
import ./site { Action }

const start = Moment.epoch()

test "the report follows the water from the pipe to the stain" {
  var game = Game(cottage, leak_in("landing-beam-hot"), start)
  _ = game.play("bo", :cut(spot("hall-cavity")), start + 2h)
  expect on(game) is none

  game.finish(pipe("landing-beam-hot"), start + 10h)
  report = try on(game)
  expect report.is_right and report.source == "landing-beam-hot" and report.named == report.source
  expect report.path.join(" ")
    == "landing-beam bathroom-beam bathroom-cavity pantry-beam kitchen-beam hall-beam lounge-beam lounge-ceiling"

  expect report.wetted.map(wetted => wetted.spot) == report.path + ["lounge-floor"]
  expect report.wetted[0].wetted_from is none and report.wetted[8].wetted_from == "lounge-ceiling"
  expect report.holes
    == [ReportedHole { spot: "hall-cavity", hour: 2, price: 200, is_needless: true }]

  // The leak ran from its first hour, before the callout, until the repair.
  expect report.water_ml.leaked == 400 * (10 - report.wetted[0].hour + 1)
}

test "another pipe in the same spot is the wrong answer, and so is none" {
  var game = Game(cottage, leak_in("landing-beam-hot"), start)
  game.finish(each(some(pipe("landing-beam-cold")), none), start)
  report = try on(game)
  expect not report.is_right and report.source == "landing-beam-hot" and report.score.total < 500
}

test "any game's report lists all the water that's held, and where it came from" (
  style: Style,
  number: HouseNumber,
  seed: u8,
  hours: u8,
) {
  house = generator.generate(style, number)
  var rng = random.new(seed)
  hidden = fault.choose(house, edit rng)
  var game = Game(house, hidden, start)
  _ = game.play("bo", :shut(rng.below(house.valves.size)), start)
  game.finish(hidden.pipe, start + 1h * hours)
  report = try on(game)
  expect report.wetted.sum(wetted => wetted.held_ml) == report.water_ml.held
  expect report.source.starts_with(report.path[0]) and report.wetted[0].spot == report.path[0]
  for at in 1..report.wetted.size {
    expect report.wetted[..at].any(earlier => report.wetted[at].wetted_from == earlier.spot)
  }
}

type Work = cut(u8) | shut(u8) | reopen(u8) | wait(hours: u8)

fn report_after(house: House, hidden: Fault, work: [Work], named: PipeId) -> Report {
  var game = Game(house, hidden, start), now = start
  for step in work {
    action: Action = match step {
      :cut(n) => :cut(house.pipes[n % house.pipes.size].spot)
      :shut(n) => :shut(n % house.valves.size)
      :reopen(n) => :reopen(n % house.valves.size)
      :wait(hours) => {
        now += 1h * (hours % 30)
        continue
      }
    }

    _ = game.play("bo", action, now) catch _ { continue }
  }

  game.finish(named, now) catch _ { panic("the game has no verdict yet") }
  on(game) else panic("the game is over")
}

test "in any game, the holes cost their price and their points, and change nothing else" (
  style: Style,
  number: HouseNumber,
  leak: u8,
  rate: LeakRate,
  work: List<Work>,
  is_right: Bool,
) {
  house = generator.generate(style, number)
  hidden = Fault { pipe: leak % house.pipes.size, rate }
  named = if is_right { hidden.pipe } else { (hidden.pipe + 1) % house.pipes.size }
  holed = report_after(house, hidden, work, named)
  whole = report_after(house, hidden, work.filter(step => step is not :cut(_)), named)
  expect holed.wetted == whole.wetted and holed.water_ml == whole.water_ml
  expect holed.bill.total == whole.bill.total + holed.holes.sum(hole => hole.price)
  expect holed.score.total
    == whole.score.total - holed.holes.sum(hole => if hole.is_needless { 75 } else { 25 })

  // A hole is needless just if the report has no water reaching its spot by then.
  for hole in holed.holes {
    expect hole.is_needless
      == not holed.wetted.any(wetted => wetted.spot == hole.spot and wetted.hour <= hole.hour)
  }
}

// Plays from the plan and the readings alone. It cuts into whatever leads to the last damp spot,
// until it sees a pipe drip.
fn follow_the_damp(edit game: Game) {
  var damp = game.status(start).first_stain
  for _ in game.house.spots {
    feeders = List
      .filled_by(game.house.spots.size, id => id)
      .filter(id => game.house.spots[id].leads_to(damp))

    for id in feeders {
      feeder = game.house.spots[id]
      action: Action = if feeder.part.is_hidden { :cut(id) } else { :take_readings(feeder.room) }
      reading = game.play("bo", action, start).readings.first_where(reading => reading.spot == id)
        else panic("the spot can be reached")

      if reading.dripping is some(pipe) { return game.finish(pipe, start) }
      if reading.moisture_percent > 0 {
        damp = id
        break
      }
    }
  }
}

test "following the damp always finds the source" (style: Style, number: HouseNumber, seed: u8) {
  house = generator.generate(style, number)
  var rng = random.new(seed)
  var game = Game(house, fault.choose(house, edit rng), start)
  follow_the_damp(edit game)
  expect on(game)?.is_right == true
}
