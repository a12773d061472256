// These tests run the real server on a simulated network, disk and clock.
import json { Json }
import tasks
import server/scenarios {
  Reply, TestClient, anonymous, as_user, becomes_true, day, kill, move_clock, power_loss,
  served_routes, set_disk_fault, start, wait,
}
import ./cottage { cottage }
import ./games { NewGame }
import ./scenes/requests {
  add_player, book, cancel, close, cut, game_pages, join, log_in, name_source, password_of, path_in,
  paths_in, player_ids, read_room, refusal_in, remove, service_in, services, turn,
}
import ./scenes/set_up {
  Leak, Session, at_once_cottage, booked_cottage, landing_leak, post_game, set_up_game, start_game,
  sign_up, signed_in, with_server, with_small_changes,
}

test "anyone can look at a house" with scenarios {
  with_server(() => {
    plan = anonymous().get("/houses/manor/7")
    expect plan.int_at("storeys.size") == 3 and plan.int_at("spots.size") == 90
    expect plan.text_at("valves.0.name") == "stopcock"
    expect anonymous().get("/houses/manor/7/sketch").contains("| library ")
    expect anonymous().get(each("/houses/igloo/7", "/houses/manor/0")).status() == 404
  })
}

test "a game is started once for each idempotency key, and survives a crash" with scenarios {
  with_server(() => {
    ann = sign_up("ann")
    for _ in 0..2 {
      expect post_game(ann.with_header("idempotency-key", "k")).status() == 201
    }

    kill()
    start([])
    expect ann.get("/games").int_at("games.size") == 1
  })
}

test "a game starts with a stain, and more appear through the week" with scenarios {
  with_server(() => {
    ann = sign_up("ann")
    game = start_game(ann)
    first = ann.get(game)
    expect first.text_at("stage") == "under_way" and first.int_at("hour") == 0
    expect first.json_at("stains").contains(first.json_at("first_stain"))
    expect ann.get("{game}/sketch").body.count("~") > 1  // One is in the key.

    wait(7 * day)
    last = ann.get(game)
    expect last.text_at("stage") == "week_over" and last.int_at("stains.size") > 1
  })
}

test "games in the same house have faults of their own" with scenarios {
  with_server(() => {
    ann = sign_up("ann")
    stains = List.filled_by(20, _ => ann.get(start_game(ann)).text_at("first_stain"))
    expect Set.of(stains).size > 1
  })
}

test "a coach's games are listed newest first, until they're deleted" with scenarios {
  with_server(() => {
    ann = sign_up("ann")
    (older, newer) = (start_game(ann), start_game(ann))
    page = ann.get("/games?limit=1")
    expect newer.ends_with(page.text_at("games.0.id"))
    expect older.ends_with(ann.get("/games?from={page.text_at("next")}").text_at("games.0.id"))
    expect ann.delete(older).status() == 204 and ann.get(older).status() == 404
    expect ann.get("/games").int_at("games.size") == 1
  })
}

test "a coach picks the team, and a player can only leave it" with scenarios {
  with_server(() => {
    (ann, bo, cy) = (sign_up("ann"), sign_up("bo"), sign_up("cy"))
    game = start_game(ann)
    expect bo.get(game).status() == 404 and add_player(bo, game, "bo").status() == 404
    for name in ["bo", "cy", "bo"] { expect add_player(ann, game, name).status() == 200 }
    expect add_player(ann, game, "nobody").status() == 400
    expect add_player(ann, game, "ann").text_at("error") == "is_coach"

    team = bo.get("{game}/team")
    expect team.int_at("players.size") == 2 and team.text_at("coach.name") == "ann"
    expect bo.get("/games").int_at("games.size") == 1
    (bo_path, cy_path) = (
      "{game}/players/{team.text_at("players.0.id")}",
      "{game}/players/{team.text_at("players.1.id")}",
    )
    expect add_player(bo, game, "cy").status() == 403
    expect bo.delete(each(game, cy_path)).status() == 403
    expect bo.delete(bo_path).status() == 204 and ann.delete(cy_path).status() == 204
    expect bo.get(game).status() == 404 and cy.get("/games").int_at("games.size") == 0
    expect refusal_in(ann.delete(cy_path)) == "404 not_on_team"
  })
}

test "joining and logging in take a form, as well as JSON" with scenarios {
  with_server(() => {
    for path in ["/join", "/login"] {
      ann = signed_in(anonymous().post(path, "name=ann&password=ann+password", :form))
      expect ann.get("/games").status() == 200
    }
  })
}

// The service sends no mail, so it could never confirm an address.
test "nobody joins under an email address, which no coach could add" with scenarios {
  with_server(() => {
    refusal = join("dee@example.com")
    expect refusal.status() == 400 and refusal.text_at("field") == "name"
    expect log_in("dee@example.com", password_of("dee@example.com")).status() == 401

    ann = sign_up("ann")
    expect join("Dee Smith").text_at("name") == "Dee Smith"
    expect add_player(ann, start_game(ann), "dee smith").text_at("players.0.name") == "Dee Smith"
  })
}

const name_parts: List<Text> = [
  "a", "Z", "7", " ", "@", ".", "+", "/", "%", "'", "é", "İ", "ß", "Σ", "李", "😀",
]

test "whoever can join can be put on a team by the name that they typed" (parts: [u8; 4])
    with scenarios {
  name = parts.map(part => name_parts[part % name_parts.size]).join("")
  with_server(() => {
    ann = sign_up("ann")
    joined = join(name)
    if joined.status() == 400 { return }
    team = add_player(ann, start_game(ann), name)
    expect team.status() == 200 and team.text_at("players.0.id") == joined.text_at("id")
  })
}

test "players share a notebook and a bill, across days and a restart" with scenarios {
  with_server(() => {
    Session { ann, bo, cy, game } = set_up_game()
    stain = ann.get(game).text_at("first_stain")
    room = stain.cut('-').0
    readings = read_room(bo, game, room)
    expect readings.status() == 201 and readings.int_at("readings.size") == 3
    expect any at in 0..3 { readings.int_at("readings.{at}.moisture_percent") >= 48 }
    expect turn(bo, game, "stopcock", "shut").text_at("did") == "shut_valve"

    kill()
    wait(day)
    start([])
    hole = cut(cy, game, "hall-beam")
    expect hole.int_at("hour") == 24 and hole.text_at("readings.0.spot") == "hall-beam"
    overview = ann.get(game)
    expect overview.json_at("bill_so_far") == `{"holes":300,"loss_of_use":144}`
    expect overview.json_at("shut_valves") == `["stopcock"]`
    expect overview.json_at("holes") == `["hall-beam"]`
    expect ann.get("{game}/sketch").contains("=#=>>>=chx")

    _ = turn(cy, game, "stopcock", "open")
    expect ann.get(game).json_at("shut_valves") == "[]"
    notebook = ann.get("{game}/notebook")
    expect notebook.json_at("notes.0") == readings.body and notebook.json_at("notes.2") == hole.body
    expect notebook.text_at("notes.3.player.name") == "cy"
  })
}

test "a move that can't be made says why, and isn't noted" with scenarios {
  with_server(() => {
    Session { ann, bo, game, .. } = set_up_game()
    expect cut(ann, game, "hall-beam").status() == 403
    expect cut(bo, game, "moat").text_at("field") == "spot"
    expect read_room(bo, game, "moat").text_at("field") == "room"
    expect turn(bo, game, "", "shut").text_at("field") == "valve"
    expect cut(bo, game, "hall-floor").text_at("error") == "not_hidden"
    wait(7 * day)
    expect cut(bo, game, "hall-beam").text_at("error") == "week_over"
    expect bo.get("{game}/notebook").int_at("notes.size") == 0
  })
}

test "when two players cut the same hole at once, it's billed once" with scenarios {
  with_server(() => {
    Session { ann, bo, cy, game } = set_up_game()
    statuses = simulate(
      only: [],
      () => tasks.map([bo, cy], player => cut(player, game, "hall-beam").status()),
    )
    expect statuses.sorted() == [201, 409] and ann.get(game).int_at("bill_so_far.holes") == 300
  })
}

test "whatever fails, an acknowledged hole is kept and a retry doesn't bill it twice"
    with scenarios {
  with_server(() => {
    Session { ann, bo, game, .. } = set_up_game()
    spots = ["hall-beam", "hall-cavity"]
    replies = simulate(
      () => tasks.map(spots, spot => cut(bo.with_header("idempotency-key", spot), game, spot))
    )
    holes = ann.get(game).json_at("holes")
    for at, reply in replies {
      if reply.end is :status(201) { expect holes.contains(spots[at]) }
    }

    for spot in spots {
      expect cut(bo.with_header("idempotency-key", spot), game, spot).status() == 201
    }

    expect ann.get(game).int_at("bill_so_far.holes") == 500
  })
}

test "nobody gets the report until a player names a pipe" with scenarios {
  with_server(() => {
    Session { ann, bo, cy, game } = set_up_game()
    wait(8 * day)
    expect name_source(ann, game, "hall-beam-hot").status() == 403
    expect name_source(bo, game, "hall-beam").text_at("field") == "source"
    for member in [ann, bo] {
      expect member.get("{game}/report").text_at("error") == "not_over"
    }

    report = name_source(bo, game, "hall-beam-hot")
    expect report.status() == 200 and report.text_at("named") == "hall-beam-hot"
    power_loss()
    start([])
    expect cy.get("{game}/report").body == report.body
    expect ann.get(game).text_at("stage") == "finished"
    expect name_source(cy, game, report.text_at("source")).text_at("error") == "game_over"
  })
}

test "a coach can close a game that has no answer" with scenarios {
  with_server(() => {
    Session { ann, bo, game, .. } = set_up_game()
    expect close(bo, game).status() == 403
    expect close(ann, game).int_at("score.lost_to_wrong_source") == 500
    expect cut(bo, game, "hall-beam").text_at("error") == "game_over"
  })
}

test "a finished game shows its valves open, and bills the hours that they were shut"
    with scenarios {
  is_answered = each(true, false)
  with_server(() => {
    Session { ann, bo, game, .. } = set_up_game()
    _ = turn(bo, game, "stopcock", "shut")
    wait(5h)
    _ = if is_answered { name_source(bo, game, "hall-beam-hot") } else { close(ann, game) }

    wait(5h)
    overview = ann.get(game)
    expect overview.text_at("stage") == "finished" and overview.json_at("shut_valves") == "[]"
    expect overview.int_at("bill_so_far.loss_of_use") == 30
  })
}

test "when players answer and cut at once, the one report has every hole" with scenarios {
  with_server(() => {
    Session { ann, bo, cy, game } = set_up_game()
    replies = simulate(only: [], () => tasks.map_index(3, at => match at {
      0 => name_source(bo, game, "hall-beam-hot")
      1 => name_source(cy, game, "hall-beam-cold")
      else => cut(cy, game, "hall-beam")
    }))

    report = ann.get("{game}/report")
    expect replies[..2].map(reply => reply.status()).sorted() == [200, 409]
    expect replies.any(reply => reply.body == report.body)
    expect report.int_at("holes.size") == if replies[2].status() == 201 { 1 } else { 0 }
  })
}

test "a coach is told when they remove someone who isn't on the team" with scenarios {
  with_server(() => {
    Session { ann, game, .. } = set_up_game()
    (_, other) = (sign_up("dee"), start_game(ann))
    dee_id = add_player(ann, other, "dee").text_at("players.0.id")
    team = ann.get("{game}/team")
    for player in ["bo", team.text_at("coach.id"), dee_id] {
      refusal = remove(ann, game, player)
      expect refusal.status() == 404 and refusal.text_at("error") == "not_on_team"
      expect refusal.text_at("message").contains("GET /games/:id/team")
    }

    expect ann.get("{game}/team").body == team.body and player_ids(ann, other) == [dee_id]
  })
}

test "a second removal is refused, unless it repeats the first one's key" with scenarios {
  with_server(() => {
    Session { ann, bo, game, .. } = set_up_game()
    bo_id = player_ids(ann, game)[0]
    for _ in 0..2 {
      expect remove(ann.with_header("idempotency-key", "k"), game, bo_id).status() == 204
    }

    again = remove(ann, game, bo_id)
    expect again.status() == 404 and again.text_at("error") == "not_on_team"
    expect refusal_in(bo.get(game)) == "404 not_found"
    expect refusal_in(remove(bo, game, each(bo_id, player_ids(ann, game)[0]))) == "404 not_found"
  })
}

test "only the coach is told that someone isn't on the team" with scenarios {
  with_server(() => {
    Session { ann, bo, game, .. } = set_up_game()
    (dee, ids) = (sign_up("dee"), player_ids(ann, game))
    for player in ["bo", ids[1], "m0123456789abcdef0123456789abcdef"] {
      expect refusal_in(remove(bo, game, player)) == "403 not_your_role"
    }

    for player in ["bo", ids[0]] {
      refusal = remove(dee, game, player)
      expect refusal_in(refusal) == "404 not_found"
      expect refusal.body == remove(dee, "/games/0123456789abcdef0123456789abcdef", player).body
    }

    expect remove(bo, game, ids[0]).status() == 204
  })
}

test "when a player leaves as the coach removes them, only one of the two is told it worked"
    with scenarios {
  with_server(() => {
    Session { ann, bo, game, .. } = set_up_game()
    ids = player_ids(ann, game)
    statuses = simulate(
      only: [],
      () => tasks.map([ann, bo], client => remove(client, game, ids[0]).status()),
    )
    expect statuses.sorted() == [204, 404] and player_ids(ann, game) == [ids[1]]
  })
}

test "a removal goes by id, even if that's another player's name" with scenarios {
  with_server(() => {
    Session { ann, game, .. } = set_up_game()
    ids = player_ids(ann, game)
    namesake = join(ids[0]).text_at("id")
    expect add_player(ann, game, ids[0]).status() == 200
    expect [remove(ann, game, ids[0]).status(), remove(ann, game, ids[0]).status()] == [204, 404]
    expect player_ids(ann, game) == [ids[1], namesake]
  })
}

test "another coach can't spoil a player's retry by removing them" with scenarios {
  with_server(() => {
    Session { bo, cy, game, .. } = set_up_game()
    retrying = bo.with_header("idempotency-key", "k")
    hole = cut(retrying, game, "hall-beam")
    other = start_game(cy)
    bo_id = add_player(cy, other, "bo").text_at("players.0.id")
    expect cy.delete("{other}/players/{bo_id}").status() == 204
    expect cut(retrying, game, "hall-beam").body == hole.body
  })
}

test "a retry gets its stored reply, even for a player who has since left" with scenarios {
  with_server(() => {
    Session { ann, bo, game, .. } = set_up_game()
    retrying = bo.with_header("idempotency-key", "k")
    hole = cut(retrying, game, "hall-beam")
    expect remove(ann, game, hole.text_at("player.id")).status() == 204
    expect cut(retrying, game, "hall-beam").body == hole.body and bo.get(game).status() == 404
  })
}

test "a player who deletes their account leaves their notes, but not their name" with scenarios {
  with_server(() => {
    Session { ann, bo, game, .. } = set_up_game()
    bo_id = cut(bo, game, "hall-beam").text_at("player.id")
    expect bo.delete("/me").status() == 204
    expect becomes_true(1m, () => ann.get("{game}/team").int_at("players.size") == 1)
    expect ann.get("{game}/notebook").json_at("notes.0.player")
      == json.object().put("id", bo_id).finish()
  })
}

test "an old session needs the password to delete the account" with scenarios {
  with_server(() => {
    ann = sign_up("ann")
    wait(day)
    expect ann.delete("/me").status() == 403
    expect ann.call("DELETE", "/me", `{"password":"ann password"}`).status() == 204
  })
}

test "an account is deleted even if its games are too many to change at once" with scenarios {
  with_small_changes(() => {
    (ann, bo) = (sign_up("ann"), sign_up("bo"))
    coached = start_game(bo, players: ["ann"])
    played = List.filled_by(200, _ => start_game(ann, players: ["bo"]))

    expect bo.delete("/me").status() == 204
    kill()
    start([])
    wait(1m)
    expect ann.get(coached).status() == 404
    for game in played { expect ann.get("{game}/team").int_at("players.size") == 0 }
  })
}

// This leak fills every kind of spot, seeps through a wall, and drains out of the house.
const pinned_house = NewGame { style: :townhouse, number: 1 }
const pinned_leak = Leak { pipe: "shower-beam-hot", rate: 587 }

// Each is the hours to wait, a route and its body.
const pinned_moves: List<(Int, Text, Text)> = [
  (0, "readings", `{"room":"lounge"}`),
  (0, "holes", `{"spot":"lounge-beam"}`),
  (3, "valves", `{"valve":"heating-main","position":"shut"}`),
  (6, "holes", `{"spot":"kitchen-cavity"}`),
  (11, "valves", `{"valve":"heating-main","position":"open"}`),
  (0, "valves", `{"valve":"cold-second","position":"shut"}`),
  (24, "holes", `{"spot":"landing-cavity"}`),
  (0, "readings", `{"room":"landing"}`),
  (26, "valves", `{"valve":"hot-main","position":"shut"}`),
  (15, "readings", `{"room":"lounge"}`),
  (0, "readings", `{"room":"landing"}`),
  (0, "holes", `{"spot":"shower-beam"}`),
  (0, "valves", `{"valve":"hot-main","position":"open"}`),
  (0, "readings", `{"room":"shower"}`),
  (15, "valves", `{"valve":"stopcock","position":"shut"}`),
]

const pinned_notebook: Str = embed "pinned/notebook.json"
const pinned_right_report: Str = embed "pinned/right-report.json"
const pinned_wrong_report: Str = embed "pinned/wrong-report.json"

// A game is saved as its moves, so a new price or drying rate would rewrite every saved game. If
// this fails, don't update the files. Save the new rule with each new game, and keep the old one
// for the games that were played by it.
test "a saved game has the notebook and the report that it always had" with scenarios {
  (answer, report) =
    each(("shower-beam-hot", pinned_right_report), ("shower-beam-cold", pinned_wrong_report))
  with_server(() => {
    (ann, bo) = (sign_up("ann"), sign_up("bo"))
    game = start_game(ann, pinned_house, pinned_leak)
    bo_id = add_player(ann, game, "bo").text_at("players.0.id")
    for (hours, route, body) in pinned_moves {
      move_clock(1h * hours)
      expect bo.post("{game}/{route}", body).status() == 201
    }

    move_clock(10h)
    expect name_source(bo, game, answer).status() == 200
    kill()
    move_clock(10 * day)
    start([])
    expect ann.get("{game}/notebook").body.replace(bo_id, "bo") == pinned_notebook.replace("\n", "")
    expect ann.get("{game}/report").body == report.replace("\n", "")
  })
}

test "a coach chooses how holes are cut, and it's at once unless they say" with scenarios {
  (body, cutting) = each(
    (`{"style":"cottage","number":1,"cutting":"booked"}`, "booked"),
    (`{"style":"cottage","number":1,"cutting":"at_once"}`, "at_once"),
    (`{"style":"cottage","number":1}`, "at_once"),
  )

  with_server(() => {
    ann = sign_up("ann")
    started = ann.post("/games", body)
    expect started.text_at("cutting") == cutting
    expect started.json_at("house") == `{"style":"cottage","number":1}`
    kill()
    start([])
    expect ann.get("/games").text_at("games.0.cutting") == cutting
    expect ann.get(path_in(started)).text_at("cutting") == cutting

    refusal = ann.post("/games", `{"style":"cottage","number":1,"cutting":"later"}`)
    expect refusal.status() == 400 and refusal.text_at("field") == "cutting"
  })
}

// The last version without bookings wrote these, on 2027-01-07. Bo had made four moves in one game.
const old_journal: [u8] = embed "pinned/before-bookings.journal"
const old_notebook: Str = embed "pinned/before-bookings-notebook.json"
const old_game = "/games/066481290489d05274a2c61fe3c9d2dc"
const old_session = "Bearer [REDACTED]"

test "a game that was saved before there were bookings is at_once, and keeps its notes"
    with scenarios {
  scenarios.run(main, autostart: false, files: [("data/state.1", old_journal)], () => {
    move_clock(-52 * day)
    start([])
    bo = as_user("bo").with_header("authorization", old_session)
    overview = bo.get(old_game)
    expect overview.text_at("cutting") == "at_once" and overview.json_at("bookings") == "[]"
    expect refusal_in(book(bo, old_game, "hall-beam")) == "409 no_builder"
    expect refusal_in(cancel(bo, old_game, "hall-beam")) == "409 no_builder"

    notebook = old_notebook.replace("\n", "")
    expect bo.get("{old_game}/notebook").body == notebook
    expect cut(bo, old_game, "hall-beam").status() == 201
    expect bo.get("{old_game}/notebook").body.starts_with(notebook.trim_suffix(`]}`))

    report = name_source(bo, old_game, "hall-beam-hot")
    page = bo.get("/games?leak={service_in(report)}")
    expect paths_in(page) == [old_game] and page.text_at("games.0.players.0.name") == "bo"
    expect page.int_at("games.0.score") == report.int_at("score.total")
  })
}

// The players and the score of the newest game in the list, such as "bo cy 234".
fn newest_mark(coach: TestClient) -> Text {
  page = coach.get("/games")
  names = List.filled_by(page.int_at("games.0.players.size"), at => {
    page.text_at("games.0.players.{at}.name")
  })

  (names + [page.json_at("games.0.score")]).join(" ")
}

test "only the coach can take a player off a finished game" with scenarios {
  with_server(() => {
    Session { ann, bo, game, .. } = set_up_game(booked_cottage, landing_leak)
    (ids, joined) = (player_ids(ann, game), join("dee"))
    _ = name_source(bo, game, "hall-beam-hot")
    refusal = remove(bo, game, ids[0])
    expect refusal.status() == 409 and refusal.text_at("error") == "game_over"
    expect refusal.text_at("message") == "The game is over, so only the coach can remove you now."

    kill()
    start([])
    expect refusal_in(remove(bo, game, ids[0])) == "409 game_over"
    expect newest_mark(ann) == "bo cy 234"
    expect refusal_in(remove(bo, game, ids[1])) == "403 not_your_role"
    (dee, dee_id) = (signed_in(joined), joined.text_at("id"))
    expect refusal_in(remove(dee, game, dee_id)) == "404 not_found"
    for id in [dee_id, ann.get("{game}/team").text_at("coach.id")] {
      expect refusal_in(remove(ann, game, id)) == "404 not_on_team"
    }

    expect remove(ann, game, ids[0]).status() == 204 and newest_mark(ann) == "cy 234"
    expect add_player(ann, game, "dee").status() == 200 and newest_mark(ann) == "cy dee 234"
  })
}

test "a player can leave until the game is closed, and then only by deleting their account"
    with scenarios {
  with_server(() => {
    Session { ann, bo, cy, game } = set_up_game(booked_cottage, landing_leak)
    (ids, retrying) = (player_ids(ann, game), cy.with_header("idempotency-key", "k"))
    move_clock(168h)
    expect remove(retrying, game, ids[1]).status() == 204
    expect close(ann, game).status() == 200
    expect remove(retrying, game, ids[1]).status() == 204
    expect refusal_in(remove(bo, game, ids[0])) == "409 game_over"
    expect bo.call("DELETE", "/me", `{"password":"bo password"}`).status() == 204
    expect becomes_true(1m, () => newest_mark(ann) == "234")
  })
}

test "a player who answers and leaves at once does only one of the two" with scenarios {
  with_server(() => {
    Session { ann, bo, game, .. } = set_up_game(booked_cottage, landing_leak)
    ids = player_ids(ann, game)
    statuses = simulate(
      only: [],
      () => tasks.all(
        () => name_source(bo, game, "hall-beam-hot").status(),
        () => remove(bo, game, ids[0]).status(),
      ),
    )

    outcome = (statuses, player_ids(ann, game).has(ids[0]), ann.get(game).text_at("stage"))
    expect outcome is ((200, 409), true, "finished") | ((404, 204), false, "under_way")
  })
}

// Ann coaches six finished games, which the tests call A to F.
data Class { ann: TestClient, bo: TestClient, cy: TestClient, paths: List<Text> }

fn set_up_class() -> Class {
  Session { ann, bo, cy, game: a } = set_up_game(booked_cottage, landing_leak)
  b = start_game(ann, at_once_cottage, Leak { pipe: "bathroom-beam-roof" }, ["bo"])
  c = start_game(ann, at_once_cottage, Leak { pipe: "bathroom-beam-roof" }, ["cy"])
  d = start_game(ann, at_once_cottage, Leak { pipe: "landing-beam-heating" })
  e = start_game(ann, at_once_cottage, Leak { pipe: "nursery-beam-roof" }, ["cy"])
  f = start_game(ann, at_once_cottage, landing_leak, ["bo"])

  _ = book(bo, a, "landing-beam")
  _ = cut(bo, b, "bathroom-beam")
  _ = name_source(bo, b, "bathroom-beam-roof")
  _ = name_source(cy, c, "landing-beam-hot")
  _ = close(ann, d)
  _ = name_source(cy, e, "nursery-beam-roof")
  for room in cottage.rooms {
    for part in ["beam", "cavity"] { _ = cut(bo, f, "{room.name}-{part}") }
  }

  _ = name_source(bo, f, "landing-beam-cold")
  move_clock(30h)
  _ = name_source(cy, a, "landing-beam-hot")
  Class { ann, bo, cy, paths: [a, b, c, d, e, f] }
}

// Follows `next` until it's null, and returns the paths on each page.
fn pages_of(client: TestClient, query: Str) -> List<List<Text>> {
  var pages = List<List<Text>>(), page = client.get("/games?{query}")
  loop {
    pages.push(paths_in(page))
    if page.json_at("next") == "null" { return pages }
    page = client.get("/games?{query}&from={page.text_at("next")}")
  }
}

// Such as ["EC", "B"].
fn Class.pages(self, client: TestClient, query: Str) -> List<Text> {
  pages_of(client, query).map(page => page.map(path => @letter(path)).join(""))
}

fn Class.letter(self, path: Str) -> Text {
  at = @paths.find(path) else panic("the game isn't one of the six")
  "ABCDEF"[at..at + 1]
}

test "the list has each game's players and score, and is the same after a restart" with scenarios {
  with_server(() => {
    Class { ann, paths, .. } = set_up_class()
    page = ann.get("/games")
    expect paths_in(page) == paths.reversed()
    expect List.filled_by(6, at => page.int_at("games.{at}.score"))
      == [-616, 1_000, 234, 250, 975, 920]
    expect [0, 1].map(at => page.text_at("games.5.players.{at}.name")) == ["bo", "cy"]
    expect page.json_at("games.2.players") == "[]"
    for at, game in paths_in(page) {
      expect page.json_at("games.{at}.players") == ann.get("{game}/team").json_at("players")
      expect page.int_at("games.{at}.score") == ann.get("{game}/report").int_at("score.total")
    }

    for field in ["players", "score"] { expect not ann.get(paths[0]).contains(field) }
    kill()
    start([])
    expect ann.get("/games").body == page.body
  })
}

test "a player who is removed is no longer listed, and the game keeps its score" with scenarios {
  with_server(() => {
    class = set_up_class()
    Class { ann, bo, paths, .. } = class
    expect remove(ann, paths[0], player_ids(ann, paths[0])[0]).status() == 204
    page = ann.get("/games")
    expect page.int_at("games.5.players.size") == 1
    expect page.text_at("games.5.players.0.name") == "cy" and page.int_at("games.5.score") == 920
    expect class.pages(bo, "leak=hot") == ["F"]
  })
}

test "a game is listed with no score until it has a report" with scenarios {
  with_server(() => {
    (ann, dee) = (set_up_class().ann, sign_up("dee"))
    started = post_game(ann)
    for field in ["players", "score"] { expect not started.contains(field) }
    _ = add_player(ann, path_in(started), "dee")
    for stage in ["under_way", "week_over"] {
      for client in [ann, dee] {
        page = client.get("/games")
        expect page.text_at("games.0.id") == started.text_at("id")
        expect page.text_at("games.0.stage") == stage
        expect page.text_at("games.0.players.0.name") == "dee"
        expect not page.json_at("games.0").contains("score")
      }

      move_clock(7 * day)
    }
  })
}

test "the list is narrowed by the pipe that really leaked" with scenarios {
  with_server(() => {
    class = set_up_class()
    Class { ann, bo, cy, .. } = class
    expect services.flat_map(leak => class.pages(ann, "leak={leak}")) == ["", "FA", "D", "ECB", ""]
    expect ann.get("/games?leak=hot").json_at("games.1") == ann.get("/games").json_at("games.5")

    expect class.pages(ann, "leak=roof&limit=2") == ["EC", "B"]
    expect class.pages(ann, "leak=roof&limit=3") == ["ECB"]
    expect class.pages(ann, "leak=hot&limit=1") == ["F", "A"]

    expect class.pages(bo, "leak=roof") == ["B"] and class.pages(cy, "leak=roof") == ["EC"]
    expect sign_up("dee").get("/games?leak=roof").body == `{"games":[],"next":null}`
  })
}

test "a leak that isn't a service is refused, with the five that are" with scenarios {
  with_server(() => {
    ann = sign_up("ann")
    for query in [
      "leak=gas", "leak=Roof", "leak=", "leak", "leak=null", "leak=3", "leak=roof+",
      "leak=hot,roof",
    ] {
      refusal = ann.get("/games?{query}")
      expect refusal.status() == 400 and refusal.text_at("field") == "leak"
      for service in services { expect refusal.text_at("message").contains(service) }
    }
  })
}

test "a game matches no leak until it's over, even once its week is" with scenarios {
  with_server(() => {
    Session { ann, bo, game, .. } = set_up_game(booked_cottage, landing_leak)
    for _ in 0..2 {
      for client in [ann, bo] { expect paths_in(client.get("/games?leak=hot")).is_empty() }
      move_clock(7 * day)
    }

    _ = name_source(bo, game, "landing-beam-cold")
    for client in [ann, bo] { expect paths_in(client.get("/games?leak=hot")) == [game] }
  })
}

// At every limit, the query gives these games in this order, and only its last page is short.
fn expect_pages(client: TestClient, query: Str, paths: [Text]) {
  for limit in 1..=paths.size + 1 {
    pages = pages_of(client, "limit={limit}&{query}")
    expect pages.flat_map(page => page) == paths
    expect pages.size == max(paths.size.ceil_div(limit), 1)
    expect pages[..pages.size - 1].all(page => page.size == limit)
  }
}

data DrawnGame { pipe: u8, is_over: Bool }

test "pages of any size give the same games, and only the last is short" (drawn: [DrawnGame; 8])
    with scenarios {
  with_server(() => {
    ann = sign_up("ann")
    var expected = Map.of(services, leak => ("leak={leak}", List<Text>()))
    for game in drawn {
      pipe = cottage.pipe_name(game.pipe % cottage.pipes.size)
      path = start_game(ann, booked_cottage, Leak { pipe })
      expected.get_or_insert("", []).insert(0, path)
      if not game.is_over { continue }
      leak = service_in(close(ann, path))
      expected.get_or_insert("leak={leak}", []).insert(0, path)
    }

    for query, paths in expected { expect_pages(ann, query, paths) }
  })
}

// Ann coaches A and B. Between them Eve started E, added Ann and Bo, and closed it.
data Intrusion {
  ann: TestClient,
  bo: TestClient,
  cy: TestClient,
  eve: TestClient,
  a: Text,
  e: Text,
  b: Text,
}

fn set_up_intrusion() -> Intrusion {
  Session { ann, bo, cy, game: a } = set_up_game(booked_cottage, landing_leak)
  _ = name_source(bo, a, "landing-beam-hot")
  eve = sign_up("eve")
  e = start_game(eve, booked_cottage, landing_leak, ["ann", "bo"])
  _ = close(eve, e)
  Intrusion {
    ann,
    bo,
    cy,
    eve,
    a,
    e,
    b: start_game(ann, booked_cottage, landing_leak, ["bo", "cy"]),
  }
}

test "each game in the list says who coaches it" with scenarios {
  with_server(() => {
    Intrusion { ann, a, e, b, .. } = set_up_intrusion()
    page = ann.get("/games")
    expect paths_in(page) == [b, e, a] and not page.json_at("games.0").contains("score")
    expect [1, 2].map(at => page.int_at("games.{at}.score")) == [234, 1_000]
    expect [0, 1, 2].map(at => page.text_at("games.{at}.coach.name")) == ["ann", "eve", "ann"]
    for at, game in paths_in(page) {
      expect page.json_at("games.{at}.coach") == ann.get("{game}/team").json_at("coach")
    }

    for reply in [ann.get(b), post_game(ann)] { expect not reply.contains("coach") }
  })
}

test "the list is narrowed to one coach's games" with scenarios {
  with_server(() => {
    Intrusion { ann, bo, cy, eve, a, e, b } = set_up_intrusion()
    ann_id = ann.get("{a}/team").text_at("coach.id")
    eve_id = ann.get("{e}/team").text_at("coach.id")
    expect pages_of(ann, "coach=me") == [[b, a]] and pages_of(ann, "coach={ann_id}") == [[b, a]]
    expect pages_of(ann, "coach={eve_id}") == [[e]]

    expect pages_of(ann, "coach=me&limit=1") == [[b], [a]]
    expect pages_of(ann, "leak=hot") == [[e, a]] and pages_of(ann, "coach=me&leak=hot") == [[a]]
    others: List<Text> = ["ann", "Me", "null", "+", ann_id[..9], "x".repeat(10_000)]
    for other in others {
      expect ann.get("/games?coach={other}").body == `{"games":[],"next":null}`
    }

    for query in ["coach=", "coach"] {
      refusal = ann.get("/games?{query}")
      expect refusal.status() == 400 and refusal.text_at("field") == "coach"
    }

    expect pages_of(bo, "coach={ann_id}") == [[b, a]] and pages_of(bo, "coach=me") == [[]]
    expect pages_of(eve, "coach={ann_id}") == [[]] and pages_of(cy, "coach={eve_id}") == [[]]
  })
}

type Colleague = ann | bo | eve
data SharedGame { coach: Colleague, asked: [Colleague; 2], is_hot: Bool, is_over: Bool }

test "whoever adds whom, a coach's pages have just their games from the caller's list" (
  drawn: [SharedGame; 6],
) with scenarios {
  with_server(() => {
    joined = Colleague.all.map(member => join(member.name))
    clients = joined.map(signed_in)
    var newest_first = List<(Text, SharedGame)>()
    for game in drawn {
      coach = clients[Int(game.coach)]
      players: List<Text> =
        game.asked.filter(member => member != game.coach).map(member => member.name)
      leak = Leak { pipe: if game.is_hot { "hall-beam-hot" } else { "hall-beam-cold" } }
      path = start_game(coach, booked_cottage, leak, players)
      if game.is_over { _ = close(coach, path) }
      newest_first.insert(0, (path, game))
    }

    for caller in Colleague.all {
      own = newest_first.filter(((_, game)) => game.coach == caller or game.asked.has(caller))
      for coach in Colleague.all {
        query = "coach={if coach == caller { "me" } else { joined[Int(coach)].text_at("id") }}"
        coached = own.filter(((_, game)) => game.coach == coach)
        hot = coached.filter(((_, game)) => game.is_hot and game.is_over)
        expect_pages(clients[Int(caller)], query, coached.map(((path, _)) => path))
        expect_pages(clients[Int(caller)], "{query}&leak=hot", hot.map(((path, _)) => path))
      }
    }
  })
}
