// Requests that race with one of the builder's calls. A hole that anyone is shown has to be billed.
import tasks
import server/scenarios { Reply, TestClient, move_clock, power_loss, set_disk_fault, start, wait }
import ./requests {
  add_player, book, cancel, close, game_pages, join, name_source, read_room, refusal_in, remove,
}
import ./set_up {
  Session, booked_cottage, landing_leak, set_up_game, sign_up, signed_in, start_game, with_server,
}

fn after<R>(delay: Duration, step: fn() -> R) -> R {
  wait(delay)
  step()
}

// Whether the reply shows a hole in landing-beam.
fn shows_hole(reply: Reply) -> Bool {
  [`"holes":["landing-beam"]`, "|v|=#=<<<", "dripping"].any(sign => reply.body.contains(sign))
}

// The writes that change a team, stop a cut or show a hole.
type Deed = be_added | be_removed | leave | cancel | answer | close | take_readings

// Bo is on the team, and Dee isn't.
type Trainee = bo | dee

type SyncMs = Int where 1 <= it <= 40_000

// Bo has booked landing-beam for hour 24, which is 2 s away.
data Rush {
  ann: TestClient,
  bo: TestClient,
  dee: TestClient,
  bo_id: Text,
  dee_id: Text,
  game: Text,
}

fn set_up_rush() -> Rush {
  Session { ann, bo, game, .. } = set_up_game(booked_cottage, landing_leak)
  joined = join("dee")
  dee = signed_in(joined)
  bo_id = book(bo, game, "landing-beam").text_at("player.id")
  move_clock(24h - 2s)
  for client in [ann, bo, dee] { _ = client.get("/games") }
  Rush { ann, bo, dee, bo_id, dee_id: joined.text_at("id"), game }
}

fn Rush.send(self, trainee: Trainee, deed: Deed) -> Reply {
  (client, id) = if trainee is :bo { (@bo, @bo_id) } else { (@dee, @dee_id) }
  match deed {
    :be_added => add_player(@ann, @game, trainee.name)
    :be_removed => remove(@ann, @game, id)
    :leave => remove(client, @game, id)
    :cancel => cancel(client, @game, "landing-beam")
    :answer => name_source(client, @game, "hall-beam-hot")
    :close => close(@ann, @game)
    :take_readings => read_room(client, @game, "landing")
  }
}

// Sends the first three deeds before the call and any others after it, while everyone looks at
// every page. No request waits for another. Returns whether any reply showed the hole.
fn Rush.race(self, deeds: [(Trainee, Deed)]) -> Bool {
  (done, seen) = tasks.all(
    () => tasks.map_index(
      deeds.size,
      at => after(700ms * at, () => @send(deeds[at].0, deeds[at].1)),
    ),
    () => tasks.map([2_050ms, 4_500ms], delay => after(delay, () => @look())),
  )

  done.any(shows_hole) or seen.has(true)
}

// Everyone reads every page of the game.
fn Rush.look(self) -> Bool {
  paths = game_pages().map(page => "{@game}{page}")
  asked = [@bo, @dee, @ann].flat_map(client => paths.map(path => (client, path)))
  tasks.map(asked, ((client, path)) => client.get(path)).any(shows_hole)
}

fn Rush.expect_hole_billed(self) {
  _ = close(@ann, @game)
  report = @ann.get("{@game}/report")
  expect report.int_at("bill.holes") == 300 and report.text_at("holes.0.spot") == "landing-beam"
}

fn expect_no_free_hole(deeds: [(Trainee, Deed)], sync: Duration) {
  with_server(() => {
    rush = set_up_rush()
    set_disk_fault(:slow(sync), optional: true)
    is_shown = rush.race(deeds)
    set_disk_fault(:ok)
    wait(sync)  // A sync that has begun is still slow.
    if is_shown { rush.expect_hole_billed() }
  })
}

test "nobody sees a hole while the move that stopped it is still being saved" with scenarios {
  is_cancelled = each(true, false)
  with_server(() => {
    Session { bo, cy, game, .. } = set_up_game(booked_cottage, landing_leak)
    _ = book(bo, game, "landing-beam")
    paths = ["", "/sketch", "/notebook"].map(page => "{game}{page}")
    move_clock(24h - 2s)
    set_disk_fault(:slow(4s))
    (stopped, seen) = tasks.all(
      () => if is_cancelled {
        cancel(bo, game, "landing-beam")
      } else {
        name_source(bo, game, "hall-beam-hot")
      },
      () => after(3s, () => tasks.map(paths, path => cy.get(path).body)),
    )

    expect stopped.status() == if is_cancelled { 204 } else { 200 }
    expect not seen[2].contains("dripping")
    expect seen == paths.map(path => cy.get(path).body)
  })
}

test "a player who is still being added can't stop a hole that the team is shown" with scenarios {
  is_cancelled = each(true, false)
  with_server(() => {
    Rush { ann, bo, dee, game, .. } = set_up_rush()
    set_disk_fault(:slow(4s))
    (_, stopped, seen) = tasks.all(
      () => add_player(ann, game, "dee"),
      () => after(1s, () => if is_cancelled {
        cancel(dee, game, "landing-beam")
      } else {
        name_source(dee, game, "hall-beam-hot")
      }),
      () => after(
        3s,
        () => tasks.map(["", "/sketch", "/notebook"], page => bo.get("{game}{page}")),
      ),
    )

    _ = name_source(bo, game, "landing-beam-hot")
    report = ann.get("{game}/report")
    mark = (report.int_at("bill.holes"), report.int_at("score.total"))
    if stopped.status() < 400 {
      expect not seen.any(shows_hole) and mark == (0, if is_cancelled { 954 } else { 234 })
    } else {
      expect refusal_in(stopped) == "404 not_found" and seen.all(shows_hole) and mark == (300, 929)
    }
  })
}

test "a player who is still being added can answer in an at_once game" with scenarios {
  with_server(() => {
    Session { ann, game, .. } = set_up_game()
    dee = sign_up("dee")
    set_disk_fault(:slow(4s))
    (_, report) = tasks.all(
      () => add_player(ann, game, "dee"),
      () => after(1s, () => name_source(dee, game, "hall-beam-hot")),
    )

    expect report.status() == 200
  })
}

test "a cancellation or a verdict can be retried by a player who has since been removed"
    with scenarios {
  with_server(() => {
    Session { ann, bo, game, .. } = set_up_game(booked_cottage)
    bo_id = book(bo, game, "hall-beam").text_at("player.id")
    (canceller, answerer) =
      (bo.with_header("idempotency-key", "c"), bo.with_header("idempotency-key", "a"))
    expect cancel(canceller, game, "hall-beam").status() == 204
    report = name_source(answerer, game, "hall-beam-hot")
    expect report.status() == 200 and remove(ann, game, bo_id).status() == 204
    expect cancel(canceller, game, "hall-beam").status() == 204
    expect name_source(answerer, game, "hall-beam-hot").body == report.body
  })
}

test "whichever two requests are being saved at a call, a hole that's shown is billed"
    with scenarios {
  expect_no_free_hole(List.filled_by(2, _ => (each(Trainee.all), each(Deed.all))), 4s)
}

test "however busy the team and slow the disk, a hole that's shown is billed" (
  deeds: [(Trainee, Deed); 5],
  sync: SyncMs,
) with scenarios {
  expect_no_free_hole(deeds, 1ms * sync)
}

test "whatever fails, a hole that's shown is billed" with scenarios {
  stop = each(Deed.cancel, Deed.answer)
  with_server(() => {
    rush = set_up_rush()
    is_shown = simulate(() => {
      _ = rush.send(:bo, stop)
      shows_hole(after(3s, () => rush.ann.get(rush.game)))
    })

    power_loss()
    start([])
    if is_shown { rush.expect_hole_billed() }
  })
}

test "an outsider whose requests are held up by the disk doesn't hold up a team's looks"
    with scenarios {
  with_server(() => {
    rush = set_up_rush()
    set_disk_fault(:slow(20s))
    (_, refusals, seen) = tasks.all(
      () => start_game(rush.dee),
      () => after(1s, () => tasks.map([Deed.cancel, Deed.answer], deed => rush.send(:dee, deed))),
      () => after(3s, () => rush.ann.with_timeout(1s).get(rush.game)),
    )

    expect shows_hole(seen)
    for refusal in refusals {
      expect refusal.body == cancel(rush.dee, "/games/none", "landing-beam").body
    }
  })
}
