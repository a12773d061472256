import ./cottage { cottage, leak_in, pipe, room, spot, valve }

const start = Moment.from_seconds(1_800_000_000)

fn new_game() -> Game { Game(cottage, leak_in("landing-beam-hot"), start) }

test "a game's clock counts whole hours, and stops at the end of the week" {
  game = new_game()
  expect game.hour_at(start + 59m) == 0 and game.hour_at(start + 60m) == 1
  expect game.hour_at(start + 1_000_000h) == 168 and game.hour_at(start - 5h) == 0
}

test "setting the machine's clock back doesn't put a move in the past" {
  var game = new_game()
  _ = game.play("bo", :shut(0), start + 30h)
  expect game.play("bo", :reopen(0), start + 2h).move.hour == 30
}

test "setting the clock back reopens a week that has ended, unless it has a verdict" {
  var game = new_game()
  expect game.play("bo", :shut(0), start + 200h) fails :week_over
  expect game.play("bo", :shut(0), start + 2h).move.hour == 2
  game.finish(none, start + 200h)
  expect game.hour_at(start + 3h) == 168
}

test "stains spread between visits" {
  game = new_game()
  expect game.status(start).stains == [spot("lounge-ceiling")]
  expect game.status(start + 48h).stains == [spot("lounge-ceiling"), spot("lounge-floor")]
}

test "a shut valve dries the house out between visits" {
  var game = new_game()
  _ = game.play("bo", :shut(valve("hot-first")), start)
  ceiling = game.play("cy", :take_readings(room("lounge")), start + 100h).readings[0]
  expect 0 < ceiling.moisture_percent < 25 and not ceiling.is_running
  expect game.status(start + 100h).loss_of_use == 100
}

test "work stops at the end of the week, but the team can still answer" {
  var game = new_game()
  _ = game.play("bo", :shut(0), start + 168h - 1s)
  expect game.play("bo", :reopen(0), start + 168h) fails :week_over
  expect game.final_site() is none
  game.finish(pipe("landing-beam-hot"), start + 500h)
  expect game.verdict?.hour == 168 and game.final_site()?.loss_of_use == 6
}

test "nothing more happens after the verdict" {
  var game = new_game()
  game.finish(pipe("landing-beam-cold"), start + 5h)
  expect game.play("bo", :shut(0), start + 6h) fails :game_over
  expect game.finish(pipe("landing-beam-hot"), start + 6h) fails :game_over
  expect game.status(start + 100h) == new_game().status(start + 5h)
}

fn game_after(actions: [Action]) -> Game {
  Game { ..new_game(), moves: actions.map(action => Move { hour: 0, player: "bo", action }) }
}

// Shuts and opens each of the valves in turn.
fn turns(shuttings: Int) -> List<Action> {
  List.filled_by(2 * shuttings, at => {
    id = at / 2 % cottage.valves.size
    if at % 2 == 0 { Action.shut(id) } else { Action.reopen(id) }
  })
}

test "a team that has reached both limits can still open a valve, cut a hole and answer" {
  var game = game_after(List.filled(1_999, Action.take_readings(0)) + turns(999))
  _ = game.play("bo", :cut(spot("hall-beam")), start)
  _ = game.play("bo", :shut(0), start)
  _ = game.play("bo", :take_readings(1), start)
  expect game.play("cy", :take_readings(2), start) fails :too_many_readings
  expect game.play("cy", :shut(each(0, 1)), start) fails :too_many_shuttings
  _ = game.play("bo", :reopen(0), start)
  _ = game.play("bo", :cut(spot("hall-cavity")), start)
  expect game.play("bo", :reopen(0), start) fails :on_site(:already_open)
  game.finish(none, start)
}

test "bookings count toward neither of the other limits, and go on once both are reached" {
  var game = Game {
    ..game_after(List.filled(1_999, Action.take_readings(0)) + turns(999)),
    cutting: :booked,
  }

  beam = spot("hall-beam")
  for action in [Action.book(beam), :cancel(beam), :shut(0), :take_readings(0)] {
    _ = game.play("bo", action, start)
  }

  expect game.play("bo", :take_readings(0), start) fails :too_many_readings
  expect game.play("bo", :shut(1), start) fails :too_many_shuttings
  for action in [Action.book(beam), :cancel(beam)] { _ = game.play("bo", action, start) }
}

test "a game that was saved with over 1,000 shuttings takes no more, but its valves open" {
  var game = game_after(turns(998) + [:shut(0), :shut(1), :shut(2), :shut(3)])
  for id in 0..4 { _ = game.play("bo", :reopen(id), start) }
  expect game.play("bo", :shut(0), start) fails :too_many_shuttings
}

test "with no hole and no valve, two pipes in one spot can't be told apart" {
  var hot = new_game(), roof = Game(cottage, leak_in("landing-beam-roof"), start)
  now = start + 1h * each(0, 30, 167)
  expect hot.status(now) == roof.status(now)
  for id, _ in cottage.rooms {
    expect hot.play("bo", :take_readings(id), now) == roof.play("bo", :take_readings(id), now)
  }
}

test "a game follows only its own past" {
  first = new_game()
  var played = copy first, other = copy first
  _ = played.play("bo", :shut(0), start)
  _ = other.play("bo", :shut(1), start)
  expect played.follows(first) and not first.follows(played) and not other.follows(played)
  expect not Game { ..first, fault: leak_in("landing-beam-cold") }.follows(first)
  expect not Game { ..first, started: start + 1h }.follows(first)
  expect not Game { ..first, cutting: :booked }.follows(first)

  var finished = copy played
  finished.finish(0, start)
  expect finished.follows(played) and not played.follows(finished)
  expect not Game { ..finished, verdict: Verdict { hour: 0, named: 1 } }.follows(finished)
}

type Step = read_room(u8) | cut(u8) | shut(u8) | reopen(u8) | wait(minutes: u16)

test "the notebook has just what the players saw, and looking changes no water" (
  leak: u8,
  steps: List<Step>,
) {
  fault = Fault { pipe: leak % cottage.pipes.size, rate: 400 }
  var game = Game(cottage, fault, start), valves_only = copy game
  var now = start, seen = List<Entry>()
  for step in steps {
    action: Action = match step {
      :read_room(n) => :take_readings(n % cottage.rooms.size)
      :cut(n) => :cut(n % cottage.spots.size)
      :shut(n) => :shut(n % cottage.valves.size)
      :reopen(n) => :reopen(n % cottage.valves.size)
      :wait(minutes) => {
        now += 1m * (minutes % 2_000)
        continue
      }
    }

    entry = game.play("bo", action, now) catch _ { continue }
    seen.push(entry)
    if action is :shut(_) | :reopen(_) { _ = valves_only.play("bo", action, now) }
  }

  expect game.notebook(now) == seen
  expect game.site_at(week).water.patches == valves_only.site_at(week).water.patches
}
