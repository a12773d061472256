// Booking the builder, cancelling, and the cuts that come of it.
import json
import tasks
import server/scenarios { TestClient, day, kill, move_clock, start, wait }
import ../games { NewGame }
import ./requests {
  book, cancel, close, cut, name_source, player_ids, read_room, refusal_in, remove, turn,
}
import ./set_up {
  Leak, Session, at_once_cottage, booked_cottage, landing_leak, set_up_game, start_game,
  with_server,
}

// Such as "24 bo cut_hole hall-beam".
fn notes_in(client: TestClient, game: Str) -> List<Text> {
  notebook = client.get("{game}/notebook")
  List.filled_by(notebook.int_at("notes.size"), at => {
    words = ["player.name", "did", "at"].map(field => notebook.text_at("notes.{at}.{field}"))
    "{notebook.int_at("notes.{at}.hour")} {words.join(" ")}"
  })
}

test "a booked game's team can't cut its own holes" with scenarios {
  with_server(() => {
    Session { bo, game, .. } = set_up_game(booked_cottage)
    for spot in ["hall-beam", "hall-floor"] {
      expect refusal_in(cut(bo, game, spot)) == "409 must_book"
    }

    expect cut(bo, game, "moat").text_at("field") == "spot"
    expect bo.get("{game}/notebook").int_at("notes.size") == 0
  })
}

test "a booked hole is cut at its hour, though nobody visits" with scenarios {
  with_server(() => {
    Session { ann, bo, cy, game } = set_up_game(booked_cottage, landing_leak)
    at_once = start_game(ann, at_once_cottage, landing_leak, ["bo"])

    booking = book(bo, game, "landing-beam")
    expect booking.status() == 201 and booking.text_at("did") == "booked_hole"
    expect booking.int_at("due_hour") == 24 and booking.json_at("readings") == "[]"

    move_clock(23h)
    waiting = ann.get(game)
    expect waiting.json_at("bookings") == `[{"spot":"landing-beam","due_hour":24}]`
    expect waiting.json_at("holes") == "[]" and waiting.int_at("bill_so_far.holes") == 0
    expect ann.get("{game}/sketch").body.contains("|v|=?=<<<")
    expect not ann.get("{at_once}/sketch").body.contains("?")
    expect read_room(bo, game, "landing").int_at("readings.size") == 3

    move_clock(1h)
    expect cut(bo, at_once, "landing-beam").int_at("hour") == 24
    kill()
    move_clock(6h)
    start([])
    notebook = ann.get("{game}/notebook")
    expect notes_in(ann, game)[2..] == ["24 bo cut_hole landing-beam"]
    expect notebook.json_at("notes.0") == booking.body
    expect notebook.json_at("notes.2.readings")
      == `[{"spot":"landing-beam","moisture_percent":100,"is_running":true,"dripping":"landing-beam-hot"}]`

    overview = ann.get(game)
    expect overview.json_at("bookings") == "[]" and overview.int_at("bill_so_far.holes") == 300
    expect ann.get("{game}/sketch").body.contains("|v|=#=<<<")
    report = name_source(cy, game, "landing-beam-hot")
    expect report.int_at("bill.water_damage") == 1_696
    expect report.int_at("bill.avoidable_damage") == 548 and report.int_at("score.total") == 920
    expect name_source(bo, at_once, "landing-beam-hot").body == report.body
  })
}

test "a cut comes before the moves of its hour" with scenarios {
  with_server(() => {
    Session { ann, bo, cy, game } = set_up_game(booked_cottage, landing_leak)
    _ = book(bo, game, "landing-beam")
    _ = turn(bo, game, "hot-main", "shut")
    move_clock(24h)
    _ = turn(cy, game, "hot-main", "open")
    expect read_room(cy, game, "landing").json_at("readings.0")
      == `{"spot":"landing-beam","moisture_percent":82,"is_running":false,"dripping":"landing-beam-hot"}`

    expect ann.get("{game}/notebook").json_at("notes.2.readings")
      == `[{"spot":"landing-beam","moisture_percent":82,"is_running":false}]`

    expect notes_in(ann, game) == [
      "0 bo booked_hole landing-beam",
      "0 bo shut_valve hot-main",
      "24 bo cut_hole landing-beam",
      "24 cy opened_valve hot-main",
      "24 cy took_readings landing",
    ]
  })
}

// Bo books the first three calls, and leaves the team.
fn set_up_three_bookings() -> Session {
  session = set_up_game(booked_cottage, landing_leak)
  Session { ann, bo, game, .. } = session
  booked = ["pantry-cavity", "kitchen-beam", "hall-beam"].map(spot => book(bo, game, spot))
  expect booked.map(reply => reply.int_at("due_hour")) == [24, 48, 72]
  expect remove(bo, game, player_ids(ann, game)[0]).status() == 204
  session
}

test "bookings stand when their player leaves, until the verdict drops them" with scenarios {
  with_server(() => {
    Session { ann, cy, game, .. } = set_up_three_bookings()
    move_clock(48h)
    report = name_source(cy, game, "landing-beam-hot")
    expect report.int_at("holes.size") == 2 and report.int_at("bill.holes") == 500
    expect [0, 1].map(at => report.json_at("holes.{at}.is_needless")) == ["true", "false"]
    expect report.int_at("score.total") == 817

    move_clock(7 * day)
    expect notes_in(ann, game)[3..]
      == ["24 bo cut_hole pantry-cavity", "48 bo cut_hole kitchen-beam"]
    overview = ann.get(game)
    expect overview.json_at("holes") == `["pantry-cavity","kitchen-beam"]`
    expect overview.json_at("bookings") == "[]" and ann.get("{game}/report").body == report.body
  })
}

test "closing a game drops its waiting bookings" with scenarios {
  with_server(() => {
    Session { ann, game, .. } = set_up_three_bookings()
    move_clock(47h)
    report = close(ann, game)
    expect report.int_at("holes.size") == 1 and report.int_at("bill.holes") == 200
    expect report.int_at("score.total") == 159 and ann.get(game).json_at("bookings") == "[]"
  })
}

test "a booking is still cut and billed once its player has deleted their account" with scenarios {
  with_server(() => {
    Session { bo, cy, game, .. } = set_up_game(booked_cottage, landing_leak)
    bo_id = book(bo, game, "landing-beam").text_at("player.id")
    expect bo.delete("/me").status() == 204
    wait(24h)
    notebook = cy.get("{game}/notebook")
    expect notebook.text_at("notes.1.did") == "cut_hole" and notebook.int_at("notes.1.hour") == 24
    expect notebook.text_at("notes.1.readings.0.dripping") == "landing-beam-hot"
    expect notebook.json_at("notes.1.player") == json.object().put("id", bo_id).finish()

    report = name_source(cy, game, "landing-beam-hot")
    expect report.int_at("bill.holes") == 300 and report.int_at("score.total") == 929
  })
}

test "a booked hole is judged needless or not when it's cut" with scenarios {
  (rate, is_needless) = each((600, "false"), (250, "true"))
  with_server(() => {
    Session { bo, game, .. } =
      set_up_game(NewGame { ..booked_cottage, number: 2 }, Leak { pipe: "bathroom-beam-hot", rate })
    _ = book(bo, game, "pantry-beam")
    move_clock(48h)
    expect name_source(bo, game, "bathroom-beam-hot").json_at("holes.0.is_needless") == is_needless
  })
}

test "setting the clock back undoes a cut only if it undoes that hour" with scenarios {
  with_server(() => {
    Session { ann, bo, game, .. } = set_up_game(booked_cottage, landing_leak)
    _ = book(bo, game, "hall-beam")
    move_clock(30h)
    expect ann.get(game).json_at("holes") == `["hall-beam"]`
    move_clock(-7h)
    expect ann.get(game).int_at("bookings.size") == 1 and notes_in(ann, game).size == 1

    move_clock(1h)
    expect read_room(bo, game, "hall").int_at("readings.size") == 4
    move_clock(-20h)
    expect ann.get(game).int_at("bill_so_far.holes") == 300
    expect notes_in(ann, game)[1..] == ["24 bo cut_hole hall-beam", "24 bo took_readings hall"]
  })
}

test "a cancellation frees its call, and other bookings keep theirs" with scenarios {
  with_server(() => {
    Session { ann, bo, cy, game } = set_up_game(booked_cottage, landing_leak)
    move_clock(18h)
    expect book(bo, game, "hall-beam").int_at("due_hour") == 24
    expect book(bo, game, "kitchen-beam").int_at("due_hour") == 48

    move_clock(1h)
    expect cancel(cy, game, "hall-beam").status() == 204
    expect ann.get(game).json_at("bookings") == `[{"spot":"kitchen-beam","due_hour":48}]`
    expect book(cy, game, "hall-beam").int_at("due_hour") == 72

    move_clock(5h)
    expect ann.get(game).json_at("holes") == "[]"
    expect notes_in(ann, game)[2..]
      == ["19 cy cancelled_hole hall-beam", "19 cy booked_hole hall-beam"]

    move_clock(24h)
    expect refusal_in(cancel(bo, game, "kitchen-beam")) == "404 not_booked"
    expect refusal_in(book(bo, game, "kitchen-beam")) == "409 already_cut"
    expect refusal_in(book(bo, game, "hall-beam")) == "409 already_booked"
    expect refusal_in(book(bo, game, "hall-floor")) == "400 not_hidden"
    expect refusal_in(cancel(bo, game, "nowhere")) == "404 not_booked"
  })
}

fn expect_ended(player: TestClient, game: Str, refusal: Str) {
  expect refusal_in(book(player, game, "hall-beam")) == refusal
  expect refusal_in(cut(player, game, "hall-beam")) == refusal
  for spot in ["hall-beam", "nowhere"] { expect refusal_in(cancel(player, game, spot)) == refusal }
}

test "the last call needs its notice, and the game's end comes before other refusals"
    with scenarios {
  with_server(() => {
    Session { bo, game, .. } = set_up_game(booked_cottage, landing_leak)
    move_clock(138h)
    expect book(bo, game, "hall-beam").int_at("due_hour") == 144
    expect refusal_in(book(bo, game, "hall-beam")) == "409 already_booked"
    expect refusal_in(book(bo, game, "kitchen-beam")) == "409 no_call_left"
    move_clock(1h)
    expect cancel(bo, game, "hall-beam").status() == 204
    expect refusal_in(book(bo, game, "hall-beam")) == "409 no_call_left"

    move_clock(29h)
    expect_ended(bo, game, "409 week_over")
    _ = name_source(bo, game, "hall-beam-hot")
    expect_ended(bo, game, "409 game_over")
  })
}

test "an at_once game has no builder" with scenarios {
  with_server(() => {
    Session { bo, game, .. } = set_up_game()
    for spot in ["hall-beam", "hall-floor"] {
      expect refusal_in(book(bo, game, spot)) == "409 no_builder"
    }

    for spot in ["hall-beam", "nowhere"] {
      expect refusal_in(cancel(bo, game, spot)) == "409 no_builder"
    }

    expect bo.get(game).json_at("bookings") == "[]" and cut(bo, game, "hall-beam").status() == 201
    move_clock(168h)
    expect_ended(bo, game, "409 week_over")
  })
}

test "players who book at once never share a call or a spot" with scenarios {
  with_server(() => {
    Session { ann, bo, cy, game } = set_up_game(booked_cottage)
    wanted = [(bo, "hall-beam"), (cy, "hall-beam"), (cy, "hall-cavity")]
    replies =
      simulate(only: [], () => tasks.map(wanted, ((player, spot)) => book(player, game, spot)))
    expect replies.map(reply => reply.status()).sorted() == [201, 201, 409]
    taken = replies.filter(reply => reply.status() == 201)
    expect taken.map(reply => reply.int_at("due_hour")).sorted() == [24, 48]

    statuses = tasks.map([bo, cy], player => cancel(player, game, "hall-beam").status())
    expect statuses.sorted() == [204, 404]
    move_clock(48h)
    expect ann.get(game).json_at("holes") == `["hall-cavity"]`
  })
}

test "whatever fails, a booking or a cancellation that's retried is made once" with scenarios {
  with_server(() => {
    Session { ann, bo, game, .. } = set_up_game(booked_cottage)
    _ = book(bo, game, "hall-beam")
    (booker, canceller) =
      (bo.with_header("idempotency-key", "b"), bo.with_header("idempotency-key", "c"))
    first = simulate(() => {
      _ = cancel(canceller, game, "hall-beam")
      book(booker, game, "hall-cavity")
    })

    expect cancel(canceller, game, "hall-beam").status() == 204
    again = book(booker, game, "hall-cavity")
    expect again.status() == 201 and (first.end is not :status(201) or again.body == first.body)
    expect notes_in(ann, game).size == 3
    move_clock(48h)
    expect ann.get(game).json_at("holes") == `["hall-cavity"]`
  })
}
