import ./cottage { cottage, leak_in, pipe, room, spot, valve }

fn site_with(leak: Str) -> Site { Site(cottage, leak_in(leak)) }

fn valves_that_stop(leak: Str) -> Text {
  stopping = cottage.valves.filter(each_valve => {
    var site = site_with(leak)
    leaked = site.water.leaked
    _ = site.apply(:shut(valve(each_valve.name)))
    site.wait_until(10)
    expect site.water.leaked - leaked is 0 | 4_000
    site.water.leaked == leaked
  })

  stopping.map(each_valve => each_valve.name).join(" ")
}

test "a valve stops only the leaks that it feeds" {
  expect valves_that_stop("landing-beam-hot") == "stopcock hot-main hot-first"
  expect valves_that_stop("kitchen-beam-cold") == "stopcock cold-ground"
  expect valves_that_stop("bedroom-cavity-cold") == "stopcock"  // It's the riser.
  expect valves_that_stop("pantry-beam-heating") == "heating-main heating-ground"
  expect valves_that_stop("landing-beam-roof") == ""
}

test "water that has escaped keeps moving after its valve is shut" {
  var site = site_with("landing-beam-hot")
  (ceiling, floor) = (spot("lounge-ceiling"), spot("lounge-floor"))
  expect site.first_stain == ceiling and not site.water.patches[floor].was_reached()

  _ = site.apply(:shut(valve("stopcock")))
  site.wait_until(12)
  expect site.water.patches[floor].held > 0 and not site.water.is_running(spot("landing-beam"))
}

test "a reopened valve lets the leak go on, and is paid for while it was shut" {
  var site = site_with("landing-beam-hot")
  leaked = site.water.leaked
  for name in ["stopcock", "hot-first"] { _ = site.apply(:shut(valve(name))) }
  site.wait_until(3)
  _ = site.apply(:reopen(valve("stopcock")))
  site.wait_until(5)
  _ = site.apply(:reopen(valve("hot-first")))
  site.wait_until(9)
  expect site.water.leaked == leaked + 4 * 400 and site.loss_of_use == 3 * 6 + 5 * 1
}

fn Site.spots_read_in(edit self, name: Str) -> Text {
  @apply(:take_readings(room(name))).map(reading => cottage.spot_name(reading.spot)).join(" ")
}

test "the meter reaches a hidden spot only through a hole" {
  var site = site_with("landing-beam-hot")
  expect site.spots_read_in("hall") == "hall-ceiling hall-wall hall-floor"
  expect site.apply(:cut(spot("hall-beam")))
    is [Reading { moisture_percent: 100, is_running: true, dripping: none, .. }]

  expect site.spots_read_in("hall") == "hall-beam hall-ceiling hall-wall hall-floor"
}

test "a hole at the source shows the pipe, but only while it drips" {
  var site = site_with("landing-beam-hot")
  expect site.apply(:cut(spot("landing-beam")))[0].dripping == pipe("landing-beam-hot")
  _ = site.apply(:shut(valve("hot-first")))
  expect site.apply(:take_readings(room("landing"))).all(reading => reading.dripping is none)
}

test "a hole is needless only where water has never been" {
  var site = site_with("landing-beam-hot")
  _ = site.apply(:shut(valve("hot-first")))
  site.wait_until(400)
  expect site.apply(:cut(spot("hall-beam")))[0].moisture_percent == 0
  _ = site.apply(:cut(spot("hall-cavity")))
  expect site.holes.map(hole => hole.is_needless) == [false, true] and site.cost_of_holes() == 500
}

test "an action that would change nothing is refused" {
  var site = site_with("landing-beam-hot")
  for action in [Action.cut(spot("hall-beam")), :shut(0)] { _ = site.apply(action) }
  expect site.refusal(:cut(spot("hall-beam"))) == :already_cut
  expect site.refusal(:cut(spot("hall-floor"))) == :not_hidden
  expect site.refusal(:shut(0)) == :already_shut and site.refusal(:reopen(1)) == :already_open
}

test "only the right pipe's repair stops the leak" {
  for (named, escapes) in [("landing-beam-hot", 0), ("landing-beam-cold", 400)] {
    var site = site_with("landing-beam-hot")
    leaked = site.water.leaked
    _ = site.apply(:shut(valve("stopcock")))
    site.hand_back(pipe(named))
    site.wait_until(1)
    expect site.water.leaked == leaked + escapes and site.loss_of_use == 0
  }
}
