// Readings, valves and holes, and the notebook that has them.
import tasks
import server/scenarios { day, kill, move_clock, start, wait }
import ./requests { cut, name_source, read_room, refusal_in, turn }
import ./set_up { Session, booked_cottage, landing_leak, set_up_game, with_server }

test "players share a notebook and a bill, across days and a restart" with scenarios {
  with_server(() => {
    Session { ann, bo, cy, game } = set_up_game()
    stain = ann.get(game).text_at("first_stain")
    room = stain.cut('-').0
    readings = read_room(bo, game, room)
    expect readings.status() == 201 and readings.int_at("readings.size") == 3
    expect any at in 0..3 { readings.int_at("readings.{at}.moisture_percent") >= 48 }
    expect turn(bo, game, "stopcock", "shut").text_at("did") == "shut_valve"

    kill()
    wait(day)
    start([])
    hole = cut(cy, game, "hall-beam")
    expect hole.int_at("hour") == 24 and hole.text_at("readings.0.spot") == "hall-beam"
    overview = ann.get(game)
    expect overview.json_at("bill_so_far") == `{"holes":300,"loss_of_use":144}`
    expect overview.json_at("shut_valves") == `["stopcock"]`
    expect overview.json_at("holes") == `["hall-beam"]`
    expect ann.get("{game}/sketch").contains("=#=>>>=chx")

    _ = turn(cy, game, "stopcock", "open")
    expect ann.get(game).json_at("shut_valves") == "[]"
    notebook = ann.get("{game}/notebook")
    expect notebook.json_at("notes.0") == readings.body and notebook.json_at("notes.2") == hole.body
    expect notebook.text_at("notes.3.player.name") == "cy"
  })
}

test "a valve counts as shut only for an hour that ends with it shut" with scenarios {
  with_server(() => {
    Session { bo, game, .. } = set_up_game(booked_cottage, landing_leak)
    move_clock(59m)
    expect turn(bo, game, "stopcock", "shut").status() == 201
    expect refusal_in(turn(bo, game, "stopcock", "shut")) == "409 already_shut"
    move_clock(2m)
    expect turn(bo, game, "stopcock", "open").status() == 201
    expect refusal_in(turn(bo, game, "stopcock", "open")) == "409 already_open"

    move_clock(9m)
    expect turn(bo, game, "stopcock", "shut").status() == 201
    move_clock(40m)
    expect turn(bo, game, "stopcock", "open").status() == 201
    expect bo.get("{game}/notebook").int_at("notes.size") == 4

    move_clock(10m)
    report = name_source(bo, game, "landing-beam-hot")
    expect report.int_at("bill.loss_of_use") == 6 and report.int_at("water_ml.leaked") == 10_800
    expect report.int_at("score.total") == 996
  })
}

test "a move that can't be made says why, and isn't noted" with scenarios {
  with_server(() => {
    Session { ann, bo, game, .. } = set_up_game()
    expect cut(ann, game, "hall-beam").status() == 403
    expect cut(bo, game, "moat").text_at("field") == "spot"
    expect read_room(bo, game, "moat").text_at("field") == "room"
    expect turn(bo, game, "", "shut").text_at("field") == "valve"
    expect cut(bo, game, "hall-floor").text_at("error") == "not_hidden"
    wait(7 * day)
    expect cut(bo, game, "hall-beam").text_at("error") == "week_over"
    expect bo.get("{game}/notebook").int_at("notes.size") == 0
  })
}

test "when two players cut the same hole at once, it's billed once" with scenarios {
  with_server(() => {
    Session { ann, bo, cy, game } = set_up_game()
    statuses = simulate(
      only: [],
      () => tasks.map([bo, cy], player => cut(player, game, "hall-beam").status()),
    )
    expect statuses.sorted() == [201, 409] and ann.get(game).int_at("bill_so_far.holes") == 300
  })
}

test "whatever fails, an acknowledged hole is kept and a retry doesn't bill it twice"
    with scenarios {
  with_server(() => {
    Session { ann, bo, game, .. } = set_up_game()
    spots = ["hall-beam", "hall-cavity"]
    replies = simulate(
      () => tasks.map(spots, spot => cut(bo.with_header("idempotency-key", spot), game, spot))
    )
    holes = ann.get(game).json_at("holes")
    for at, reply in replies {
      if reply.end is :status(201) { expect holes.contains(spots[at]) }
    }

    for spot in spots {
      expect cut(bo.with_header("idempotency-key", spot), game, spot).status() == 201
    }

    expect ann.get(game).int_at("bill_so_far.holes") == 500
  })
}
