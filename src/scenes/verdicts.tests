// Ending a game, by a team's answer or by its coach's closing.
import tasks
import server/scenarios { day, power_loss, start, wait }
import ./requests { book, close, cut, name_source, read_room, refusal_in, turn }
import ./set_up { Session, booked_cottage, landing_leak, set_up_game, with_server }

test "nobody gets the report until a player names a pipe" with scenarios {
  with_server(() => {
    Session { ann, bo, cy, game } = set_up_game()
    wait(8 * day)
    expect name_source(ann, game, "hall-beam-hot").status() == 403
    expect name_source(bo, game, "hall-beam").text_at("field") == "source"
    for member in [ann, bo] {
      expect member.get("{game}/report").text_at("error") == "not_over"
    }

    report = name_source(bo, game, "hall-beam-hot")
    expect report.status() == 200 and report.text_at("named") == "hall-beam-hot"
    power_loss()
    start([])
    expect cy.get("{game}/report").body == report.body
    expect ann.get(game).text_at("stage") == "finished"
    expect name_source(cy, game, report.text_at("source")).text_at("error") == "game_over"
  })
}

test "a coach can close a game that has no answer" with scenarios {
  with_server(() => {
    Session { ann, bo, game, .. } = set_up_game()
    expect close(bo, game).status() == 403
    expect close(ann, game).int_at("score.lost_to_wrong_source") == 500
    expect cut(bo, game, "hall-beam").text_at("error") == "game_over"
  })
}

test "after the verdict, a name that isn't in the house gets 400 before `game_over`"
    with scenarios {
  with_server(() => {
    Session { ann, bo, game, .. } = set_up_game(booked_cottage, landing_leak)
    expect name_source(bo, game, "landing-beam-hot").status() == 200
    refusals = [book(bo, game, "moat"), read_room(bo, game, "moat"), name_source(bo, game, "moat")]
    expect refusals.all(refusal => refusal.status() == 400)
    expect refusals.map(refusal => refusal.text_at("field")) == ["spot", "room", "source"]

    expect refusal_in(book(bo, game, "hall-floor")) == "409 game_over"
    expect refusal_in(close(ann, game)) == "409 game_over"
    expect ann.get("{game}/report").int_at("score.total") == 1_000
  })
}

test "a finished game shows its valves open, and bills the hours that they were shut"
    with scenarios {
  is_answered = each(true, false)
  with_server(() => {
    Session { ann, bo, game, .. } = set_up_game()
    _ = turn(bo, game, "stopcock", "shut")
    wait(5h)
    _ = if is_answered { name_source(bo, game, "hall-beam-hot") } else { close(ann, game) }

    wait(5h)
    overview = ann.get(game)
    expect overview.text_at("stage") == "finished" and overview.json_at("shut_valves") == "[]"
    expect overview.int_at("bill_so_far.loss_of_use") == 30
  })
}

test "when players answer and cut at once, the one report has every hole" with scenarios {
  with_server(() => {
    Session { ann, bo, cy, game } = set_up_game()
    replies = simulate(only: [], () => tasks.map_index(3, at => match at {
      0 => name_source(bo, game, "hall-beam-hot")
      1 => name_source(cy, game, "hall-beam-cold")
      else => cut(cy, game, "hall-beam")
    }))

    report = ann.get("{game}/report")
    expect replies[..2].map(reply => reply.status()).sorted() == [200, 409]
    expect replies.any(reply => reply.body == report.body)
    expect report.int_at("holes.size") == if replies[2].status() == 201 { 1 } else { 0 }
  })
}
