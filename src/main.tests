// These tests run the real server on a simulated network, disk and clock.
import json { Json }
import tasks
import server/scenarios {
  Reply, TestClient, anonymous, as_user, becomes_true, day, kill, move_clock, power_loss,
  served_routes, set_disk_fault, start, wait,
}
import ./games { NewGame }
import ./scenes/requests {
  add_player, book, cancel, close, cut, game_pages, join, log_in, name_source, password_of, path_in,
  paths_in, player_ids, read_room, refusal_in, remove, service_in, services, turn,
}
import ./scenes/set_up {
  Leak, Session, at_once_cottage, booked_cottage, landing_leak, post_game, set_up_game, start_game,
  sign_up, signed_in, with_server, with_small_changes,
}

test "anyone can look at a house" with scenarios {
  with_server(() => {
    plan = anonymous().get("/houses/manor/7")
    expect plan.int_at("storeys.size") == 3 and plan.int_at("spots.size") == 90
    expect plan.text_at("valves.0.name") == "stopcock"
    expect anonymous().get("/houses/manor/7/sketch").contains("| library ")
    expect anonymous().get(each("/houses/igloo/7", "/houses/manor/0")).status() == 404
  })
}

test "a game is started once for each idempotency key, and survives a crash" with scenarios {
  with_server(() => {
    ann = sign_up("ann")
    for _ in 0..2 {
      expect post_game(ann.with_header("idempotency-key", "k")).status() == 201
    }

    kill()
    start([])
    expect ann.get("/games").int_at("games.size") == 1
  })
}

test "a game starts with a stain, and more appear through the week" with scenarios {
  with_server(() => {
    ann = sign_up("ann")
    game = start_game(ann)
    first = ann.get(game)
    expect first.text_at("stage") == "under_way" and first.int_at("hour") == 0
    expect first.json_at("stains").contains(first.json_at("first_stain"))
    expect ann.get("{game}/sketch").body.count("~") > 1  // One is in the key.

    wait(7 * day)
    last = ann.get(game)
    expect last.text_at("stage") == "week_over" and last.int_at("stains.size") > 1
  })
}

test "games in the same house have faults of their own" with scenarios {
  with_server(() => {
    ann = sign_up("ann")
    stains = List.filled_by(20, _ => ann.get(start_game(ann)).text_at("first_stain"))
    expect Set.of(stains).size > 1
  })
}

test "joining and logging in take a form, as well as JSON" with scenarios {
  with_server(() => {
    for path in ["/join", "/login"] {
      ann = signed_in(anonymous().post(path, "name=ann&password=ann+password", :form))
      expect ann.get("/games").status() == 200
    }
  })
}

// The service sends no mail, so it could never confirm an address.
test "nobody joins under an email address, which no coach could add" with scenarios {
  with_server(() => {
    refusal = join("dee@example.com")
    expect refusal.status() == 400 and refusal.text_at("field") == "name"
    expect log_in("dee@example.com", password_of("dee@example.com")).status() == 401

    ann = sign_up("ann")
    expect join("Dee Smith").text_at("name") == "Dee Smith"
    expect add_player(ann, start_game(ann), "dee smith").text_at("players.0.name") == "Dee Smith"
  })
}

const name_parts: List<Text> = [
  "a", "Z", "7", " ", "@", ".", "+", "/", "%", "'", "é", "İ", "ß", "Σ", "李", "😀",
]

test "whoever can join can be put on a team by the name that they typed" (parts: [u8; 4])
    with scenarios {
  name = parts.map(part => name_parts[part % name_parts.size]).join("")
  with_server(() => {
    ann = sign_up("ann")
    joined = join(name)
    if joined.status() == 400 { return }
    team = add_player(ann, start_game(ann), name)
    expect team.status() == 200 and team.text_at("players.0.id") == joined.text_at("id")
  })
}

test "players share a notebook and a bill, across days and a restart" with scenarios {
  with_server(() => {
    Session { ann, bo, cy, game } = set_up_game()
    stain = ann.get(game).text_at("first_stain")
    room = stain.cut('-').0
    readings = read_room(bo, game, room)
    expect readings.status() == 201 and readings.int_at("readings.size") == 3
    expect any at in 0..3 { readings.int_at("readings.{at}.moisture_percent") >= 48 }
    expect turn(bo, game, "stopcock", "shut").text_at("did") == "shut_valve"

    kill()
    wait(day)
    start([])
    hole = cut(cy, game, "hall-beam")
    expect hole.int_at("hour") == 24 and hole.text_at("readings.0.spot") == "hall-beam"
    overview = ann.get(game)
    expect overview.json_at("bill_so_far") == `{"holes":300,"loss_of_use":144}`
    expect overview.json_at("shut_valves") == `["stopcock"]`
    expect overview.json_at("holes") == `["hall-beam"]`
    expect ann.get("{game}/sketch").contains("=#=>>>=chx")

    _ = turn(cy, game, "stopcock", "open")
    expect ann.get(game).json_at("shut_valves") == "[]"
    notebook = ann.get("{game}/notebook")
    expect notebook.json_at("notes.0") == readings.body and notebook.json_at("notes.2") == hole.body
    expect notebook.text_at("notes.3.player.name") == "cy"
  })
}

test "a move that can't be made says why, and isn't noted" with scenarios {
  with_server(() => {
    Session { ann, bo, game, .. } = set_up_game()
    expect cut(ann, game, "hall-beam").status() == 403
    expect cut(bo, game, "moat").text_at("field") == "spot"
    expect read_room(bo, game, "moat").text_at("field") == "room"
    expect turn(bo, game, "", "shut").text_at("field") == "valve"
    expect cut(bo, game, "hall-floor").text_at("error") == "not_hidden"
    wait(7 * day)
    expect cut(bo, game, "hall-beam").text_at("error") == "week_over"
    expect bo.get("{game}/notebook").int_at("notes.size") == 0
  })
}

test "when two players cut the same hole at once, it's billed once" with scenarios {
  with_server(() => {
    Session { ann, bo, cy, game } = set_up_game()
    statuses = simulate(
      only: [],
      () => tasks.map([bo, cy], player => cut(player, game, "hall-beam").status()),
    )
    expect statuses.sorted() == [201, 409] and ann.get(game).int_at("bill_so_far.holes") == 300
  })
}

test "whatever fails, an acknowledged hole is kept and a retry doesn't bill it twice"
    with scenarios {
  with_server(() => {
    Session { ann, bo, game, .. } = set_up_game()
    spots = ["hall-beam", "hall-cavity"]
    replies = simulate(
      () => tasks.map(spots, spot => cut(bo.with_header("idempotency-key", spot), game, spot))
    )
    holes = ann.get(game).json_at("holes")
    for at, reply in replies {
      if reply.end is :status(201) { expect holes.contains(spots[at]) }
    }

    for spot in spots {
      expect cut(bo.with_header("idempotency-key", spot), game, spot).status() == 201
    }

    expect ann.get(game).int_at("bill_so_far.holes") == 500
  })
}

test "nobody gets the report until a player names a pipe" with scenarios {
  with_server(() => {
    Session { ann, bo, cy, game } = set_up_game()
    wait(8 * day)
    expect name_source(ann, game, "hall-beam-hot").status() == 403
    expect name_source(bo, game, "hall-beam").text_at("field") == "source"
    for member in [ann, bo] {
      expect member.get("{game}/report").text_at("error") == "not_over"
    }

    report = name_source(bo, game, "hall-beam-hot")
    expect report.status() == 200 and report.text_at("named") == "hall-beam-hot"
    power_loss()
    start([])
    expect cy.get("{game}/report").body == report.body
    expect ann.get(game).text_at("stage") == "finished"
    expect name_source(cy, game, report.text_at("source")).text_at("error") == "game_over"
  })
}

test "a coach can close a game that has no answer" with scenarios {
  with_server(() => {
    Session { ann, bo, game, .. } = set_up_game()
    expect close(bo, game).status() == 403
    expect close(ann, game).int_at("score.lost_to_wrong_source") == 500
    expect cut(bo, game, "hall-beam").text_at("error") == "game_over"
  })
}

test "a finished game shows its valves open, and bills the hours that they were shut"
    with scenarios {
  is_answered = each(true, false)
  with_server(() => {
    Session { ann, bo, game, .. } = set_up_game()
    _ = turn(bo, game, "stopcock", "shut")
    wait(5h)
    _ = if is_answered { name_source(bo, game, "hall-beam-hot") } else { close(ann, game) }

    wait(5h)
    overview = ann.get(game)
    expect overview.text_at("stage") == "finished" and overview.json_at("shut_valves") == "[]"
    expect overview.int_at("bill_so_far.loss_of_use") == 30
  })
}

test "when players answer and cut at once, the one report has every hole" with scenarios {
  with_server(() => {
    Session { ann, bo, cy, game } = set_up_game()
    replies = simulate(only: [], () => tasks.map_index(3, at => match at {
      0 => name_source(bo, game, "hall-beam-hot")
      1 => name_source(cy, game, "hall-beam-cold")
      else => cut(cy, game, "hall-beam")
    }))

    report = ann.get("{game}/report")
    expect replies[..2].map(reply => reply.status()).sorted() == [200, 409]
    expect replies.any(reply => reply.body == report.body)
    expect report.int_at("holes.size") == if replies[2].status() == 201 { 1 } else { 0 }
  })
}

test "a player who deletes their account leaves their notes, but not their name" with scenarios {
  with_server(() => {
    Session { ann, bo, game, .. } = set_up_game()
    bo_id = cut(bo, game, "hall-beam").text_at("player.id")
    expect bo.delete("/me").status() == 204
    expect becomes_true(1m, () => ann.get("{game}/team").int_at("players.size") == 1)
    expect ann.get("{game}/notebook").json_at("notes.0.player")
      == json.object().put("id", bo_id).finish()
  })
}

test "an old session needs the password to delete the account" with scenarios {
  with_server(() => {
    ann = sign_up("ann")
    wait(day)
    expect ann.delete("/me").status() == 403
    expect ann.call("DELETE", "/me", `{"password":"ann password"}`).status() == 204
  })
}

test "an account is deleted even if its games are too many to change at once" with scenarios {
  with_small_changes(() => {
    (ann, bo) = (sign_up("ann"), sign_up("bo"))
    coached = start_game(bo, players: ["ann"])
    played = List.filled_by(200, _ => start_game(ann, players: ["bo"]))

    expect bo.delete("/me").status() == 204
    kill()
    start([])
    wait(1m)
    expect ann.get(coached).status() == 404
    for game in played { expect ann.get("{game}/team").int_at("players.size") == 0 }
  })
}

// This leak fills every kind of spot, seeps through a wall, and drains out of the house.
const pinned_house = NewGame { style: :townhouse, number: 1 }
const pinned_leak = Leak { pipe: "shower-beam-hot", rate: 587 }

// Each is the hours to wait, a route and its body.
const pinned_moves: List<(Int, Text, Text)> = [
  (0, "readings", `{"room":"lounge"}`),
  (0, "holes", `{"spot":"lounge-beam"}`),
  (3, "valves", `{"valve":"heating-main","position":"shut"}`),
  (6, "holes", `{"spot":"kitchen-cavity"}`),
  (11, "valves", `{"valve":"heating-main","position":"open"}`),
  (0, "valves", `{"valve":"cold-second","position":"shut"}`),
  (24, "holes", `{"spot":"landing-cavity"}`),
  (0, "readings", `{"room":"landing"}`),
  (26, "valves", `{"valve":"hot-main","position":"shut"}`),
  (15, "readings", `{"room":"lounge"}`),
  (0, "readings", `{"room":"landing"}`),
  (0, "holes", `{"spot":"shower-beam"}`),
  (0, "valves", `{"valve":"hot-main","position":"open"}`),
  (0, "readings", `{"room":"shower"}`),
  (15, "valves", `{"valve":"stopcock","position":"shut"}`),
]

const pinned_notebook: Str = embed "pinned/notebook.json"
const pinned_right_report: Str = embed "pinned/right-report.json"
const pinned_wrong_report: Str = embed "pinned/wrong-report.json"

// A game is saved as its moves, so a new price or drying rate would rewrite every saved game. If
// this fails, don't update the files. Save the new rule with each new game, and keep the old one
// for the games that were played by it.
test "a saved game has the notebook and the report that it always had" with scenarios {
  (answer, report) =
    each(("shower-beam-hot", pinned_right_report), ("shower-beam-cold", pinned_wrong_report))
  with_server(() => {
    (ann, bo) = (sign_up("ann"), sign_up("bo"))
    game = start_game(ann, pinned_house, pinned_leak)
    bo_id = add_player(ann, game, "bo").text_at("players.0.id")
    for (hours, route, body) in pinned_moves {
      move_clock(1h * hours)
      expect bo.post("{game}/{route}", body).status() == 201
    }

    move_clock(10h)
    expect name_source(bo, game, answer).status() == 200
    kill()
    move_clock(10 * day)
    start([])
    expect ann.get("{game}/notebook").body.replace(bo_id, "bo") == pinned_notebook.replace("\n", "")
    expect ann.get("{game}/report").body == report.replace("\n", "")
  })
}

test "a coach chooses how holes are cut, and it's at once unless they say" with scenarios {
  (body, cutting) = each(
    (`{"style":"cottage","number":1,"cutting":"booked"}`, "booked"),
    (`{"style":"cottage","number":1,"cutting":"at_once"}`, "at_once"),
    (`{"style":"cottage","number":1}`, "at_once"),
  )

  with_server(() => {
    ann = sign_up("ann")
    started = ann.post("/games", body)
    expect started.text_at("cutting") == cutting
    expect started.json_at("house") == `{"style":"cottage","number":1}`
    kill()
    start([])
    expect ann.get("/games").text_at("games.0.cutting") == cutting
    expect ann.get(path_in(started)).text_at("cutting") == cutting

    refusal = ann.post("/games", `{"style":"cottage","number":1,"cutting":"later"}`)
    expect refusal.status() == 400 and refusal.text_at("field") == "cutting"
  })
}

// The last version without bookings wrote these, on 2027-01-07. Bo had made four moves in one game.
const old_journal: [u8] = embed "pinned/before-bookings.journal"
const old_notebook: Str = embed "pinned/before-bookings-notebook.json"
const old_game = "/games/066481290489d05274a2c61fe3c9d2dc"
const old_session = "Bearer [REDACTED]"

test "a game that was saved before there were bookings is at_once, and keeps its notes"
    with scenarios {
  scenarios.run(main, autostart: false, files: [("data/state.1", old_journal)], () => {
    move_clock(-52 * day)
    start([])
    bo = as_user("bo").with_header("authorization", old_session)
    overview = bo.get(old_game)
    expect overview.text_at("cutting") == "at_once" and overview.json_at("bookings") == "[]"
    expect refusal_in(book(bo, old_game, "hall-beam")) == "409 no_builder"
    expect refusal_in(cancel(bo, old_game, "hall-beam")) == "409 no_builder"

    notebook = old_notebook.replace("\n", "")
    expect bo.get("{old_game}/notebook").body == notebook
    expect cut(bo, old_game, "hall-beam").status() == 201
    expect bo.get("{old_game}/notebook").body.starts_with(notebook.trim_suffix(`]}`))

    report = name_source(bo, old_game, "hall-beam-hot")
    page = bo.get("/games?leak={service_in(report)}")
    expect paths_in(page) == [old_game] and page.text_at("games.0.players.0.name") == "bo"
    expect page.int_at("games.0.score") == report.int_at("score.total")
  })
}
