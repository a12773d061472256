// These tests run the real server on a simulated network, disk and clock.
import json { Json }
import tasks
import server/scenarios {
  Reply, TestClient, anonymous, as_user, becomes_true, day, kill, move_clock, power_loss,
  served_routes, set_disk_fault, start, wait,
}
import ./cottage { cottage }
import ./games { NewGame }
import ./scenes/requests {
  add_player, book, cancel, close, cut, game_pages, join, log_in, name_source, password_of, path_in,
  paths_in, player_ids, read_room, refusal_in, remove, service_in, services, turn,
}
import ./scenes/set_up {
  Leak, Session, at_once_cottage, booked_cottage, landing_leak, post_game, set_up_game, start_game,
  sign_up, signed_in, with_server, with_small_changes,
}

test "anyone can look at a house" with scenarios {
  with_server(() => {
    plan = anonymous().get("/houses/manor/7")
    expect plan.int_at("storeys.size") == 3 and plan.int_at("spots.size") == 90
    expect plan.text_at("valves.0.name") == "stopcock"
    expect anonymous().get("/houses/manor/7/sketch").contains("| library ")
    expect anonymous().get(each("/houses/igloo/7", "/houses/manor/0")).status() == 404
  })
}

test "a game is started once for each idempotency key, and survives a crash" with scenarios {
  with_server(() => {
    ann = sign_up("ann")
    for _ in 0..2 {
      expect post_game(ann.with_header("idempotency-key", "k")).status() == 201
    }

    kill()
    start([])
    expect ann.get("/games").int_at("games.size") == 1
  })
}

test "a game starts with a stain, and more appear through the week" with scenarios {
  with_server(() => {
    ann = sign_up("ann")
    game = start_game(ann)
    first = ann.get(game)
    expect first.text_at("stage") == "under_way" and first.int_at("hour") == 0
    expect first.json_at("stains").contains(first.json_at("first_stain"))
    expect ann.get("{game}/sketch").body.count("~") > 1  // One is in the key.

    wait(7 * day)
    last = ann.get(game)
    expect last.text_at("stage") == "week_over" and last.int_at("stains.size") > 1
  })
}

test "games in the same house have faults of their own" with scenarios {
  with_server(() => {
    ann = sign_up("ann")
    stains = List.filled_by(20, _ => ann.get(start_game(ann)).text_at("first_stain"))
    expect Set.of(stains).size > 1
  })
}

test "a coach's games are listed newest first, until they're deleted" with scenarios {
  with_server(() => {
    ann = sign_up("ann")
    (older, newer) = (start_game(ann), start_game(ann))
    page = ann.get("/games?limit=1")
    expect newer.ends_with(page.text_at("games.0.id"))
    expect older.ends_with(ann.get("/games?from={page.text_at("next")}").text_at("games.0.id"))
    expect ann.delete(older).status() == 204 and ann.get(older).status() == 404
    expect ann.get("/games").int_at("games.size") == 1
  })
}

test "a coach picks the team, and a player can only leave it" with scenarios {
  with_server(() => {
    (ann, bo, cy) = (sign_up("ann"), sign_up("bo"), sign_up("cy"))
    game = start_game(ann)
    expect bo.get(game).status() == 404 and add_player(bo, game, "bo").status() == 404
    for name in ["bo", "cy", "bo"] { expect add_player(ann, game, name).status() == 200 }
    expect add_player(ann, game, "nobody").status() == 400
    expect add_player(ann, game, "ann").text_at("error") == "is_coach"

    team = bo.get("{game}/team")
    expect team.int_at("players.size") == 2 and team.text_at("coach.name") == "ann"
    expect bo.get("/games").int_at("games.size") == 1
    (bo_path, cy_path) = (
      "{game}/players/{team.text_at("players.0.id")}",
      "{game}/players/{team.text_at("players.1.id")}",
    )
    expect add_player(bo, game, "cy").status() == 403
    expect bo.delete(each(game, cy_path)).status() == 403
    expect bo.delete(bo_path).status() == 204 and ann.delete(cy_path).status() == 204
    expect bo.get(game).status() == 404 and cy.get("/games").int_at("games.size") == 0
    expect refusal_in(ann.delete(cy_path)) == "404 not_on_team"
  })
}

test "joining and logging in take a form, as well as JSON" with scenarios {
  with_server(() => {
    for path in ["/join", "/login"] {
      ann = signed_in(anonymous().post(path, "name=ann&password=ann+password", :form))
      expect ann.get("/games").status() == 200
    }
  })
}

// The service sends no mail, so it could never confirm an address.
test "nobody joins under an email address, which no coach could add" with scenarios {
  with_server(() => {
    refusal = join("dee@example.com")
    expect refusal.status() == 400 and refusal.text_at("field") == "name"
    expect log_in("dee@example.com", password_of("dee@example.com")).status() == 401

    ann = sign_up("ann")
    expect join("Dee Smith").text_at("name") == "Dee Smith"
    expect add_player(ann, start_game(ann), "dee smith").text_at("players.0.name") == "Dee Smith"
  })
}

const name_parts: List<Text> = [
  "a", "Z", "7", " ", "@", ".", "+", "/", "%", "'", "é", "İ", "ß", "Σ", "李", "😀",
]

test "whoever can join can be put on a team by the name that they typed" (parts: [u8; 4])
    with scenarios {
  name = parts.map(part => name_parts[part % name_parts.size]).join("")
  with_server(() => {
    ann = sign_up("ann")
    joined = join(name)
    if joined.status() == 400 { return }
    team = add_player(ann, start_game(ann), name)
    expect team.status() == 200 and team.text_at("players.0.id") == joined.text_at("id")
  })
}

test "players share a notebook and a bill, across days and a restart" with scenarios {
  with_server(() => {
    Session { ann, bo, cy, game } = set_up_game()
    stain = ann.get(game).text_at("first_stain")
    room = stain.cut('-').0
    readings = read_room(bo, game, room)
    expect readings.status() == 201 and readings.int_at("readings.size") == 3
    expect any at in 0..3 { readings.int_at("readings.{at}.moisture_percent") >= 48 }
    expect turn(bo, game, "stopcock", "shut").text_at("did") == "shut_valve"

    kill()
    wait(day)
    start([])
    hole = cut(cy, game, "hall-beam")
    expect hole.int_at("hour") == 24 and hole.text_at("readings.0.spot") == "hall-beam"
    overview = ann.get(game)
    expect overview.json_at("bill_so_far") == `{"holes":300,"loss_of_use":144}`
    expect overview.json_at("shut_valves") == `["stopcock"]`
    expect overview.json_at("holes") == `["hall-beam"]`
    expect ann.get("{game}/sketch").contains("=#=>>>=chx")

    _ = turn(cy, game, "stopcock", "open")
    expect ann.get(game).json_at("shut_valves") == "[]"
    notebook = ann.get("{game}/notebook")
    expect notebook.json_at("notes.0") == readings.body and notebook.json_at("notes.2") == hole.body
    expect notebook.text_at("notes.3.player.name") == "cy"
  })
}

test "a move that can't be made says why, and isn't noted" with scenarios {
  with_server(() => {
    Session { ann, bo, game, .. } = set_up_game()
    expect cut(ann, game, "hall-beam").status() == 403
    expect cut(bo, game, "moat").text_at("field") == "spot"
    expect read_room(bo, game, "moat").text_at("field") == "room"
    expect turn(bo, game, "", "shut").text_at("field") == "valve"
    expect cut(bo, game, "hall-floor").text_at("error") == "not_hidden"
    wait(7 * day)
    expect cut(bo, game, "hall-beam").text_at("error") == "week_over"
    expect bo.get("{game}/notebook").int_at("notes.size") == 0
  })
}

test "when two players cut the same hole at once, it's billed once" with scenarios {
  with_server(() => {
    Session { ann, bo, cy, game } = set_up_game()
    statuses = simulate(
      only: [],
      () => tasks.map([bo, cy], player => cut(player, game, "hall-beam").status()),
    )
    expect statuses.sorted() == [201, 409] and ann.get(game).int_at("bill_so_far.holes") == 300
  })
}

test "whatever fails, an acknowledged hole is kept and a retry doesn't bill it twice"
    with scenarios {
  with_server(() => {
    Session { ann, bo, game, .. } = set_up_game()
    spots = ["hall-beam", "hall-cavity"]
    replies = simulate(
      () => tasks.map(spots, spot => cut(bo.with_header("idempotency-key", spot), game, spot))
    )
    holes = ann.get(game).json_at("holes")
    for at, reply in replies {
      if reply.end is :status(201) { expect holes.contains(spots[at]) }
    }

    for spot in spots {
      expect cut(bo.with_header("idempotency-key", spot), game, spot).status() == 201
    }

    expect ann.get(game).int_at("bill_so_far.holes") == 500
  })
}

test "nobody gets the report until a player names a pipe" with scenarios {
  with_server(() => {
    Session { ann, bo, cy, game } = set_up_game()
    wait(8 * day)
    expect name_source(ann, game, "hall-beam-hot").status() == 403
    expect name_source(bo, game, "hall-beam").text_at("field") == "source"
    for member in [ann, bo] {
      expect member.get("{game}/report").text_at("error") == "not_over"
    }

    report = name_source(bo, game, "hall-beam-hot")
    expect report.status() == 200 and report.text_at("named") == "hall-beam-hot"
    power_loss()
    start([])
    expect cy.get("{game}/report").body == report.body
    expect ann.get(game).text_at("stage") == "finished"
    expect name_source(cy, game, report.text_at("source")).text_at("error") == "game_over"
  })
}

test "a coach can close a game that has no answer" with scenarios {
  with_server(() => {
    Session { ann, bo, game, .. } = set_up_game()
    expect close(bo, game).status() == 403
    expect close(ann, game).int_at("score.lost_to_wrong_source") == 500
    expect cut(bo, game, "hall-beam").text_at("error") == "game_over"
  })
}

test "a finished game shows its valves open, and bills the hours that they were shut"
    with scenarios {
  is_answered = each(true, false)
  with_server(() => {
    Session { ann, bo, game, .. } = set_up_game()
    _ = turn(bo, game, "stopcock", "shut")
    wait(5h)
    _ = if is_answered { name_source(bo, game, "hall-beam-hot") } else { close(ann, game) }

    wait(5h)
    overview = ann.get(game)
    expect overview.text_at("stage") == "finished" and overview.json_at("shut_valves") == "[]"
    expect overview.int_at("bill_so_far.loss_of_use") == 30
  })
}

test "when players answer and cut at once, the one report has every hole" with scenarios {
  with_server(() => {
    Session { ann, bo, cy, game } = set_up_game()
    replies = simulate(only: [], () => tasks.map_index(3, at => match at {
      0 => name_source(bo, game, "hall-beam-hot")
      1 => name_source(cy, game, "hall-beam-cold")
      else => cut(cy, game, "hall-beam")
    }))

    report = ann.get("{game}/report")
    expect replies[..2].map(reply => reply.status()).sorted() == [200, 409]
    expect replies.any(reply => reply.body == report.body)
    expect report.int_at("holes.size") == if replies[2].status() == 201 { 1 } else { 0 }
  })
}

test "a coach is told when they remove someone who isn't on the team" with scenarios {
  with_server(() => {
    Session { ann, game, .. } = set_up_game()
    (_, other) = (sign_up("dee"), start_game(ann))
    dee_id = add_player(ann, other, "dee").text_at("players.0.id")
    team = ann.get("{game}/team")
    for player in ["bo", team.text_at("coach.id"), dee_id] {
      refusal = remove(ann, game, player)
      expect refusal.status() == 404 and refusal.text_at("error") == "not_on_team"
      expect refusal.text_at("message").contains("GET /games/:id/team")
    }

    expect ann.get("{game}/team").body == team.body and player_ids(ann, other) == [dee_id]
  })
}

test "a second removal is refused, unless it repeats the first one's key" with scenarios {
  with_server(() => {
    Session { ann, bo, game, .. } = set_up_game()
    bo_id = player_ids(ann, game)[0]
    for _ in 0..2 {
      expect remove(ann.with_header("idempotency-key", "k"), game, bo_id).status() == 204
    }

    again = remove(ann, game, bo_id)
    expect again.status() == 404 and again.text_at("error") == "not_on_team"
    expect refusal_in(bo.get(game)) == "404 not_found"
    expect refusal_in(remove(bo, game, each(bo_id, player_ids(ann, game)[0]))) == "404 not_found"
  })
}

test "only the coach is told that someone isn't on the team" with scenarios {
  with_server(() => {
    Session { ann, bo, game, .. } = set_up_game()
    (dee, ids) = (sign_up("dee"), player_ids(ann, game))
    for player in ["bo", ids[1], "m0123456789abcdef0123456789abcdef"] {
      expect refusal_in(remove(bo, game, player)) == "403 not_your_role"
    }

    for player in ["bo", ids[0]] {
      refusal = remove(dee, game, player)
      expect refusal_in(refusal) == "404 not_found"
      expect refusal.body == remove(dee, "/games/0123456789abcdef0123456789abcdef", player).body
    }

    expect remove(bo, game, ids[0]).status() == 204
  })
}

test "when a player leaves as the coach removes them, only one of the two is told it worked"
    with scenarios {
  with_server(() => {
    Session { ann, bo, game, .. } = set_up_game()
    ids = player_ids(ann, game)
    statuses = simulate(
      only: [],
      () => tasks.map([ann, bo], client => remove(client, game, ids[0]).status()),
    )
    expect statuses.sorted() == [204, 404] and player_ids(ann, game) == [ids[1]]
  })
}

test "a removal goes by id, even if that's another player's name" with scenarios {
  with_server(() => {
    Session { ann, game, .. } = set_up_game()
    ids = player_ids(ann, game)
    namesake = join(ids[0]).text_at("id")
    expect add_player(ann, game, ids[0]).status() == 200
    expect [remove(ann, game, ids[0]).status(), remove(ann, game, ids[0]).status()] == [204, 404]
    expect player_ids(ann, game) == [ids[1], namesake]
  })
}

test "another coach can't spoil a player's retry by removing them" with scenarios {
  with_server(() => {
    Session { bo, cy, game, .. } = set_up_game()
    retrying = bo.with_header("idempotency-key", "k")
    hole = cut(retrying, game, "hall-beam")
    other = start_game(cy)
    bo_id = add_player(cy, other, "bo").text_at("players.0.id")
    expect cy.delete("{other}/players/{bo_id}").status() == 204
    expect cut(retrying, game, "hall-beam").body == hole.body
  })
}

test "a retry gets its stored reply, even for a player who has since left" with scenarios {
  with_server(() => {
    Session { ann, bo, game, .. } = set_up_game()
    retrying = bo.with_header("idempotency-key", "k")
    hole = cut(retrying, game, "hall-beam")
    expect remove(ann, game, hole.text_at("player.id")).status() == 204
    expect cut(retrying, game, "hall-beam").body == hole.body and bo.get(game).status() == 404
  })
}

test "a player who deletes their account leaves their notes, but not their name" with scenarios {
  with_server(() => {
    Session { ann, bo, game, .. } = set_up_game()
    bo_id = cut(bo, game, "hall-beam").text_at("player.id")
    expect bo.delete("/me").status() == 204
    expect becomes_true(1m, () => ann.get("{game}/team").int_at("players.size") == 1)
    expect ann.get("{game}/notebook").json_at("notes.0.player")
      == json.object().put("id", bo_id).finish()
  })
}

test "an old session needs the password to delete the account" with scenarios {
  with_server(() => {
    ann = sign_up("ann")
    wait(day)
    expect ann.delete("/me").status() == 403
    expect ann.call("DELETE", "/me", `{"password":"ann password"}`).status() == 204
  })
}

test "an account is deleted even if its games are too many to change at once" with scenarios {
  with_small_changes(() => {
    (ann, bo) = (sign_up("ann"), sign_up("bo"))
    coached = start_game(bo, players: ["ann"])
    played = List.filled_by(200, _ => start_game(ann, players: ["bo"]))

    expect bo.delete("/me").status() == 204
    kill()
    start([])
    wait(1m)
    expect ann.get(coached).status() == 404
    for game in played { expect ann.get("{game}/team").int_at("players.size") == 0 }
  })
}

// This leak fills every kind of spot, seeps through a wall, and drains out of the house.
const pinned_house = NewGame { style: :townhouse, number: 1 }
const pinned_leak = Leak { pipe: "shower-beam-hot", rate: 587 }

// Each is the hours to wait, a route and its body.
const pinned_moves: List<(Int, Text, Text)> = [
  (0, "readings", `{"room":"lounge"}`),
  (0, "holes", `{"spot":"lounge-beam"}`),
  (3, "valves", `{"valve":"heating-main","position":"shut"}`),
  (6, "holes", `{"spot":"kitchen-cavity"}`),
  (11, "valves", `{"valve":"heating-main","position":"open"}`),
  (0, "valves", `{"valve":"cold-second","position":"shut"}`),
  (24, "holes", `{"spot":"landing-cavity"}`),
  (0, "readings", `{"room":"landing"}`),
  (26, "valves", `{"valve":"hot-main","position":"shut"}`),
  (15, "readings", `{"room":"lounge"}`),
  (0, "readings", `{"room":"landing"}`),
  (0, "holes", `{"spot":"shower-beam"}`),
  (0, "valves", `{"valve":"hot-main","position":"open"}`),
  (0, "readings", `{"room":"shower"}`),
  (15, "valves", `{"valve":"stopcock","position":"shut"}`),
]

const pinned_notebook: Str = embed "pinned/notebook.json"
const pinned_right_report: Str = embed "pinned/right-report.json"
const pinned_wrong_report: Str = embed "pinned/wrong-report.json"

// A game is saved as its moves, so a new price or drying rate would rewrite every saved game. If
// this fails, don't update the files. Save the new rule with each new game, and keep the old one
// for the games that were played by it.
test "a saved game has the notebook and the report that it always had" with scenarios {
  (answer, report) =
    each(("shower-beam-hot", pinned_right_report), ("shower-beam-cold", pinned_wrong_report))
  with_server(() => {
    (ann, bo) = (sign_up("ann"), sign_up("bo"))
    game = start_game(ann, pinned_house, pinned_leak)
    bo_id = add_player(ann, game, "bo").text_at("players.0.id")
    for (hours, route, body) in pinned_moves {
      move_clock(1h * hours)
      expect bo.post("{game}/{route}", body).status() == 201
    }

    move_clock(10h)
    expect name_source(bo, game, answer).status() == 200
    kill()
    move_clock(10 * day)
    start([])
    expect ann.get("{game}/notebook").body.replace(bo_id, "bo") == pinned_notebook.replace("\n", "")
    expect ann.get("{game}/report").body == report.replace("\n", "")
  })
}

test "a coach chooses how holes are cut, and it's at once unless they say" with scenarios {
  (body, cutting) = each(
    (`{"style":"cottage","number":1,"cutting":"booked"}`, "booked"),
    (`{"style":"cottage","number":1,"cutting":"at_once"}`, "at_once"),
    (`{"style":"cottage","number":1}`, "at_once"),
  )

  with_server(() => {
    ann = sign_up("ann")
    started = ann.post("/games", body)
    expect started.text_at("cutting") == cutting
    expect started.json_at("house") == `{"style":"cottage","number":1}`
    kill()
    start([])
    expect ann.get("/games").text_at("games.0.cutting") == cutting
    expect ann.get(path_in(started)).text_at("cutting") == cutting

    refusal = ann.post("/games", `{"style":"cottage","number":1,"cutting":"later"}`)
    expect refusal.status() == 400 and refusal.text_at("field") == "cutting"
  })
}

test "a booked game's team can't cut its own holes" with scenarios {
  with_server(() => {
    Session { bo, game, .. } = set_up_game(booked_cottage)
    for spot in ["hall-beam", "hall-floor"] {
      expect refusal_in(cut(bo, game, spot)) == "409 must_book"
    }

    expect cut(bo, game, "moat").text_at("field") == "spot"
    expect bo.get("{game}/notebook").int_at("notes.size") == 0
  })
}

// Such as "24 bo cut_hole hall-beam".
fn notes_in(client: TestClient, game: Str) -> List<Text> {
  notebook = client.get("{game}/notebook")
  List.filled_by(notebook.int_at("notes.size"), at => {
    words = ["player.name", "did", "at"].map(field => notebook.text_at("notes.{at}.{field}"))
    "{notebook.int_at("notes.{at}.hour")} {words.join(" ")}"
  })
}

test "a booked hole is cut at its hour, though nobody visits" with scenarios {
  with_server(() => {
    Session { ann, bo, cy, game } = set_up_game(booked_cottage, landing_leak)
    at_once = start_game(ann, at_once_cottage, landing_leak, ["bo"])

    booking = book(bo, game, "landing-beam")
    expect booking.status() == 201 and booking.text_at("did") == "booked_hole"
    expect booking.int_at("due_hour") == 24 and booking.json_at("readings") == "[]"

    move_clock(23h)
    waiting = ann.get(game)
    expect waiting.json_at("bookings") == `[{"spot":"landing-beam","due_hour":24}]`
    expect waiting.json_at("holes") == "[]" and waiting.int_at("bill_so_far.holes") == 0
    expect ann.get("{game}/sketch").body.contains("|v|=?=<<<")
    expect not ann.get("{at_once}/sketch").body.contains("?")
    expect read_room(bo, game, "landing").int_at("readings.size") == 3

    move_clock(1h)
    expect cut(bo, at_once, "landing-beam").int_at("hour") == 24
    kill()
    move_clock(6h)
    start([])
    notebook = ann.get("{game}/notebook")
    expect notes_in(ann, game)[2..] == ["24 bo cut_hole landing-beam"]
    expect notebook.json_at("notes.0") == booking.body
    expect notebook.json_at("notes.2.readings")
      == `[{"spot":"landing-beam","moisture_percent":100,"is_running":true,"dripping":"landing-beam-hot"}]`

    overview = ann.get(game)
    expect overview.json_at("bookings") == "[]" and overview.int_at("bill_so_far.holes") == 300
    expect ann.get("{game}/sketch").body.contains("|v|=#=<<<")
    report = name_source(cy, game, "landing-beam-hot")
    expect report.int_at("bill.water_damage") == 1_696
    expect report.int_at("bill.avoidable_damage") == 548 and report.int_at("score.total") == 920
    expect name_source(bo, at_once, "landing-beam-hot").body == report.body
  })
}

test "a cut comes before the moves of its hour" with scenarios {
  with_server(() => {
    Session { ann, bo, cy, game } = set_up_game(booked_cottage, landing_leak)
    _ = book(bo, game, "landing-beam")
    _ = turn(bo, game, "hot-main", "shut")
    move_clock(24h)
    _ = turn(cy, game, "hot-main", "open")
    expect read_room(cy, game, "landing").json_at("readings.0")
      == `{"spot":"landing-beam","moisture_percent":82,"is_running":false,"dripping":"landing-beam-hot"}`

    expect ann.get("{game}/notebook").json_at("notes.2.readings")
      == `[{"spot":"landing-beam","moisture_percent":82,"is_running":false}]`

    expect notes_in(ann, game) == [
      "0 bo booked_hole landing-beam",
      "0 bo shut_valve hot-main",
      "24 bo cut_hole landing-beam",
      "24 cy opened_valve hot-main",
      "24 cy took_readings landing",
    ]
  })
}

// Bo books the first three calls, and leaves the team.
fn set_up_three_bookings() -> Session {
  session = set_up_game(booked_cottage, landing_leak)
  Session { ann, bo, game, .. } = session
  booked = ["pantry-cavity", "kitchen-beam", "hall-beam"].map(spot => book(bo, game, spot))
  expect booked.map(reply => reply.int_at("due_hour")) == [24, 48, 72]
  expect remove(bo, game, player_ids(ann, game)[0]).status() == 204
  session
}

test "bookings stand when their player leaves, until the verdict drops them" with scenarios {
  with_server(() => {
    Session { ann, cy, game, .. } = set_up_three_bookings()
    move_clock(48h)
    report = name_source(cy, game, "landing-beam-hot")
    expect report.int_at("holes.size") == 2 and report.int_at("bill.holes") == 500
    expect [0, 1].map(at => report.json_at("holes.{at}.is_needless")) == ["true", "false"]
    expect report.int_at("score.total") == 817

    move_clock(7 * day)
    expect notes_in(ann, game)[3..]
      == ["24 bo cut_hole pantry-cavity", "48 bo cut_hole kitchen-beam"]
    overview = ann.get(game)
    expect overview.json_at("holes") == `["pantry-cavity","kitchen-beam"]`
    expect overview.json_at("bookings") == "[]" and ann.get("{game}/report").body == report.body
  })
}

test "closing a game drops its waiting bookings" with scenarios {
  with_server(() => {
    Session { ann, game, .. } = set_up_three_bookings()
    move_clock(47h)
    report = close(ann, game)
    expect report.int_at("holes.size") == 1 and report.int_at("bill.holes") == 200
    expect report.int_at("score.total") == 159 and ann.get(game).json_at("bookings") == "[]"
  })
}

test "a booked hole is judged needless or not when it's cut" with scenarios {
  (rate, is_needless) = each((600, "false"), (250, "true"))
  with_server(() => {
    Session { bo, game, .. } =
      set_up_game(NewGame { ..booked_cottage, number: 2 }, Leak { pipe: "bathroom-beam-hot", rate })
    _ = book(bo, game, "pantry-beam")
    move_clock(48h)
    expect name_source(bo, game, "bathroom-beam-hot").json_at("holes.0.is_needless") == is_needless
  })
}

test "setting the clock back undoes a cut only if it undoes that hour" with scenarios {
  with_server(() => {
    Session { ann, bo, game, .. } = set_up_game(booked_cottage, landing_leak)
    _ = book(bo, game, "hall-beam")
    move_clock(30h)
    expect ann.get(game).json_at("holes") == `["hall-beam"]`
    move_clock(-7h)
    expect ann.get(game).int_at("bookings.size") == 1 and notes_in(ann, game).size == 1

    move_clock(1h)
    expect read_room(bo, game, "hall").int_at("readings.size") == 4
    move_clock(-20h)
    expect ann.get(game).int_at("bill_so_far.holes") == 300
    expect notes_in(ann, game)[1..] == ["24 bo cut_hole hall-beam", "24 bo took_readings hall"]
  })
}

test "a cancellation frees its call, and other bookings keep theirs" with scenarios {
  with_server(() => {
    Session { ann, bo, cy, game } = set_up_game(booked_cottage, landing_leak)
    move_clock(18h)
    expect book(bo, game, "hall-beam").int_at("due_hour") == 24
    expect book(bo, game, "kitchen-beam").int_at("due_hour") == 48

    move_clock(1h)
    expect cancel(cy, game, "hall-beam").status() == 204
    expect ann.get(game).json_at("bookings") == `[{"spot":"kitchen-beam","due_hour":48}]`
    expect book(cy, game, "hall-beam").int_at("due_hour") == 72

    move_clock(5h)
    expect ann.get(game).json_at("holes") == "[]"
    expect notes_in(ann, game)[2..]
      == ["19 cy cancelled_hole hall-beam", "19 cy booked_hole hall-beam"]

    move_clock(24h)
    expect refusal_in(cancel(bo, game, "kitchen-beam")) == "404 not_booked"
    expect refusal_in(book(bo, game, "kitchen-beam")) == "409 already_cut"
    expect refusal_in(book(bo, game, "hall-beam")) == "409 already_booked"
    expect refusal_in(book(bo, game, "hall-floor")) == "400 not_hidden"
    expect refusal_in(cancel(bo, game, "nowhere")) == "404 not_booked"
  })
}

test "the last call needs its notice, and the game's end comes before other refusals"
    with scenarios {
  with_server(() => {
    Session { bo, game, .. } = set_up_game(booked_cottage, landing_leak)
    move_clock(138h)
    expect book(bo, game, "hall-beam").int_at("due_hour") == 144
    expect refusal_in(book(bo, game, "hall-beam")) == "409 already_booked"
    expect refusal_in(book(bo, game, "kitchen-beam")) == "409 no_call_left"
    move_clock(1h)
    expect cancel(bo, game, "hall-beam").status() == 204
    expect refusal_in(book(bo, game, "hall-beam")) == "409 no_call_left"

    move_clock(29h)
    expect_ended(bo, game, "409 week_over")
    _ = name_source(bo, game, "hall-beam-hot")
    expect_ended(bo, game, "409 game_over")
  })
}

fn expect_ended(player: TestClient, game: Str, refusal: Str) {
  expect refusal_in(book(player, game, "hall-beam")) == refusal
  expect refusal_in(cut(player, game, "hall-beam")) == refusal
  for spot in ["hall-beam", "nowhere"] { expect refusal_in(cancel(player, game, spot)) == refusal }
}

test "an at_once game has no builder" with scenarios {
  with_server(() => {
    Session { bo, game, .. } = set_up_game()
    for spot in ["hall-beam", "hall-floor"] {
      expect refusal_in(book(bo, game, spot)) == "409 no_builder"
    }

    for spot in ["hall-beam", "nowhere"] {
      expect refusal_in(cancel(bo, game, spot)) == "409 no_builder"
    }

    expect bo.get(game).json_at("bookings") == "[]" and cut(bo, game, "hall-beam").status() == 201
    move_clock(168h)
    expect_ended(bo, game, "409 week_over")
  })
}

// The last version without bookings wrote these, on 2027-01-07. Bo had made four moves in one game.
const old_journal: [u8] = embed "pinned/before-bookings.journal"
const old_notebook: Str = embed "pinned/before-bookings-notebook.json"
const old_game = "/games/066481290489d05274a2c61fe3c9d2dc"
const old_session = "Bearer [REDACTED]"

test "a game that was saved before there were bookings is at_once, and keeps its notes"
    with scenarios {
  scenarios.run(main, autostart: false, files: [("data/state.1", old_journal)], () => {
    move_clock(-52 * day)
    start([])
    bo = as_user("bo").with_header("authorization", old_session)
    overview = bo.get(old_game)
    expect overview.text_at("cutting") == "at_once" and overview.json_at("bookings") == "[]"
    expect refusal_in(book(bo, old_game, "hall-beam")) == "409 no_builder"
    expect refusal_in(cancel(bo, old_game, "hall-beam")) == "409 no_builder"

    notebook = old_notebook.replace("\n", "")
    expect bo.get("{old_game}/notebook").body == notebook
    expect cut(bo, old_game, "hall-beam").status() == 201
    expect bo.get("{old_game}/notebook").body.starts_with(notebook.trim_suffix(`]}`))

    report = name_source(bo, old_game, "hall-beam-hot")
    page = bo.get("/games?leak={service_in(report)}")
    expect paths_in(page) == [old_game] and page.text_at("games.0.players.0.name") == "bo"
    expect page.int_at("games.0.score") == report.int_at("score.total")
  })
}

test "players who book at once never share a call or a spot" with scenarios {
  with_server(() => {
    Session { ann, bo, cy, game } = set_up_game(booked_cottage)
    wanted = [(bo, "hall-beam"), (cy, "hall-beam"), (cy, "hall-cavity")]
    replies =
      simulate(only: [], () => tasks.map(wanted, ((player, spot)) => book(player, game, spot)))
    expect replies.map(reply => reply.status()).sorted() == [201, 201, 409]
    taken = replies.filter(reply => reply.status() == 201)
    expect taken.map(reply => reply.int_at("due_hour")).sorted() == [24, 48]

    statuses = tasks.map([bo, cy], player => cancel(player, game, "hall-beam").status())
    expect statuses.sorted() == [204, 404]
    move_clock(48h)
    expect ann.get(game).json_at("holes") == `["hall-cavity"]`
  })
}

test "whatever fails, a booking or a cancellation that's retried is made once" with scenarios {
  with_server(() => {
    Session { ann, bo, game, .. } = set_up_game(booked_cottage)
    _ = book(bo, game, "hall-beam")
    (booker, canceller) =
      (bo.with_header("idempotency-key", "b"), bo.with_header("idempotency-key", "c"))
    first = simulate(() => {
      _ = cancel(canceller, game, "hall-beam")
      book(booker, game, "hall-cavity")
    })

    expect cancel(canceller, game, "hall-beam").status() == 204
    again = book(booker, game, "hall-cavity")
    expect again.status() == 201 and (first.end is not :status(201) or again.body == first.body)
    expect notes_in(ann, game).size == 3
    move_clock(48h)
    expect ann.get(game).json_at("holes") == `["hall-cavity"]`
  })
}

fn after<R>(delay: Duration, step: fn() -> R) -> R {
  wait(delay)
  step()
}

// Whether the reply shows a hole in landing-beam.
fn shows_hole(reply: Reply) -> Bool {
  [`"holes":["landing-beam"]`, "|v|=#=<<<", "dripping"].any(sign => reply.body.contains(sign))
}

// The writes that change a team, stop a cut or show a hole.
type Deed = be_added | be_removed | leave | cancel | answer | close | take_readings

// Bo is on the team, and Dee isn't.
type Trainee = bo | dee

type SyncMs = Int where 1 <= it <= 40_000

// Bo has booked landing-beam for hour 24, which is 2 s away.
data Rush {
  ann: TestClient,
  bo: TestClient,
  dee: TestClient,
  bo_id: Text,
  dee_id: Text,
  game: Text,
}

fn set_up_rush() -> Rush {
  Session { ann, bo, game, .. } = set_up_game(booked_cottage, landing_leak)
  joined = join("dee")
  dee = signed_in(joined)
  bo_id = book(bo, game, "landing-beam").text_at("player.id")
  move_clock(24h - 2s)
  for client in [ann, bo, dee] { _ = client.get("/games") }
  Rush { ann, bo, dee, bo_id, dee_id: joined.text_at("id"), game }
}

fn Rush.send(self, trainee: Trainee, deed: Deed) -> Reply {
  (client, id) = if trainee is :bo { (@bo, @bo_id) } else { (@dee, @dee_id) }
  match deed {
    :be_added => add_player(@ann, @game, trainee.name)
    :be_removed => remove(@ann, @game, id)
    :leave => remove(client, @game, id)
    :cancel => cancel(client, @game, "landing-beam")
    :answer => name_source(client, @game, "hall-beam-hot")
    :close => close(@ann, @game)
    :take_readings => read_room(client, @game, "landing")
  }
}

// Sends the first three deeds before the call and any others after it, while everyone looks at
// every page. No request waits for another. Returns whether any reply showed the hole.
fn Rush.race(self, deeds: [(Trainee, Deed)]) -> Bool {
  (done, seen) = tasks.all(
    () => tasks.map_index(
      deeds.size,
      at => after(700ms * at, () => @send(deeds[at].0, deeds[at].1)),
    ),
    () => tasks.map([2_050ms, 4_500ms], delay => after(delay, () => @look())),
  )

  done.any(shows_hole) or seen.has(true)
}

// Everyone reads every page of the game.
fn Rush.look(self) -> Bool {
  paths = game_pages().map(page => "{@game}{page}")
  asked = [@bo, @dee, @ann].flat_map(client => paths.map(path => (client, path)))
  tasks.map(asked, ((client, path)) => client.get(path)).any(shows_hole)
}

fn Rush.expect_hole_billed(self) {
  _ = close(@ann, @game)
  report = @ann.get("{@game}/report")
  expect report.int_at("bill.holes") == 300 and report.text_at("holes.0.spot") == "landing-beam"
}

fn expect_no_free_hole(deeds: [(Trainee, Deed)], sync: Duration) {
  with_server(() => {
    rush = set_up_rush()
    set_disk_fault(:slow(sync), optional: true)
    is_shown = rush.race(deeds)
    set_disk_fault(:ok)
    wait(sync)  // A sync that has begun is still slow.
    if is_shown { rush.expect_hole_billed() }
  })
}

test "nobody sees a hole while the move that stopped it is still being saved" with scenarios {
  is_cancelled = each(true, false)
  with_server(() => {
    Session { bo, cy, game, .. } = set_up_game(booked_cottage, landing_leak)
    _ = book(bo, game, "landing-beam")
    paths = ["", "/sketch", "/notebook"].map(page => "{game}{page}")
    move_clock(24h - 2s)
    set_disk_fault(:slow(4s))
    (stopped, seen) = tasks.all(
      () => if is_cancelled {
        cancel(bo, game, "landing-beam")
      } else {
        name_source(bo, game, "hall-beam-hot")
      },
      () => {
        wait(3s)
        tasks.map(paths, path => cy.get(path).body)
      },
    )

    expect stopped.status() == if is_cancelled { 204 } else { 200 }
    expect not seen[2].contains("dripping")
    expect seen == paths.map(path => cy.get(path).body)
  })
}

test "a player who is still being added can't stop a hole that the team is shown" with scenarios {
  is_cancelled = each(true, false)
  with_server(() => {
    Rush { ann, bo, dee, game, .. } = set_up_rush()
    set_disk_fault(:slow(4s))
    (_, stopped, seen) = tasks.all(
      () => add_player(ann, game, "dee"),
      () => after(1s, () => if is_cancelled {
        cancel(dee, game, "landing-beam")
      } else {
        name_source(dee, game, "hall-beam-hot")
      }),
      () => after(
        3s,
        () => tasks.map(["", "/sketch", "/notebook"], page => bo.get("{game}{page}")),
      ),
    )

    _ = name_source(bo, game, "landing-beam-hot")
    report = ann.get("{game}/report")
    mark = (report.int_at("bill.holes"), report.int_at("score.total"))
    if stopped.status() < 400 {
      expect not seen.any(shows_hole) and mark == (0, if is_cancelled { 954 } else { 234 })
    } else {
      expect refusal_in(stopped) == "404 not_found" and seen.all(shows_hole) and mark == (300, 929)
    }
  })
}

test "a player who is still being added can answer in an at_once game" with scenarios {
  with_server(() => {
    Session { ann, game, .. } = set_up_game()
    dee = sign_up("dee")
    set_disk_fault(:slow(4s))
    (_, report) = tasks.all(
      () => add_player(ann, game, "dee"),
      () => after(1s, () => name_source(dee, game, "hall-beam-hot")),
    )

    expect report.status() == 200
  })
}

test "a cancellation or a verdict can be retried by a player who has since been removed"
    with scenarios {
  with_server(() => {
    Session { ann, bo, game, .. } = set_up_game(booked_cottage)
    bo_id = book(bo, game, "hall-beam").text_at("player.id")
    (canceller, answerer) =
      (bo.with_header("idempotency-key", "c"), bo.with_header("idempotency-key", "a"))
    expect cancel(canceller, game, "hall-beam").status() == 204
    report = name_source(answerer, game, "hall-beam-hot")
    expect report.status() == 200 and remove(ann, game, bo_id).status() == 204
    expect cancel(canceller, game, "hall-beam").status() == 204
    expect name_source(answerer, game, "hall-beam-hot").body == report.body
  })
}

test "whichever two requests are being saved at a call, a hole that's shown is billed"
    with scenarios {
  expect_no_free_hole(List.filled_by(2, _ => (each(Trainee.all), each(Deed.all))), 4s)
}

test "however busy the team and slow the disk, a hole that's shown is billed" (
  deeds: [(Trainee, Deed); 5],
  sync: SyncMs,
) with scenarios {
  expect_no_free_hole(deeds, 1ms * sync)
}

test "whatever fails, a hole that's shown is billed" with scenarios {
  stop = each(Deed.cancel, Deed.answer)
  with_server(() => {
    rush = set_up_rush()
    is_shown = simulate(() => {
      _ = rush.send(:bo, stop)
      shows_hole(after(3s, () => rush.ann.get(rush.game)))
    })

    power_loss()
    start([])
    if is_shown { rush.expect_hole_billed() }
  })
}

test "an outsider whose requests are held up by the disk doesn't hold up a team's looks"
    with scenarios {
  with_server(() => {
    rush = set_up_rush()
    set_disk_fault(:slow(20s))
    (_, refusals, seen) = tasks.all(
      () => start_game(rush.dee),
      () => after(1s, () => tasks.map([Deed.cancel, Deed.answer], deed => rush.send(:dee, deed))),
      () => after(3s, () => rush.ann.with_timeout(1s).get(rush.game)),
    )

    expect shows_hole(seen)
    for refusal in refusals {
      expect refusal.body == cancel(rush.dee, "/games/none", "landing-beam").body
    }
  })
}

// The players and the score of the newest game in the list, such as "bo cy 234".
fn newest_mark(coach: TestClient) -> Text {
  page = coach.get("/games")
  names = List.filled_by(page.int_at("games.0.players.size"), at => {
    page.text_at("games.0.players.{at}.name")
  })

  (names + [page.json_at("games.0.score")]).join(" ")
}

test "only the coach can take a player off a finished game" with scenarios {
  with_server(() => {
    Session { ann, bo, game, .. } = set_up_game(booked_cottage, landing_leak)
    (ids, joined) = (player_ids(ann, game), join("dee"))
    _ = name_source(bo, game, "hall-beam-hot")
    refusal = remove(bo, game, ids[0])
    expect refusal.status() == 409 and refusal.text_at("error") == "game_over"
    expect refusal.text_at("message") == "The game is over, so only the coach can remove you now."

    kill()
    start([])
    expect refusal_in(remove(bo, game, ids[0])) == "409 game_over"
    expect newest_mark(ann) == "bo cy 234"
    expect refusal_in(remove(bo, game, ids[1])) == "403 not_your_role"
    (dee, dee_id) = (signed_in(joined), joined.text_at("id"))
    expect refusal_in(remove(dee, game, dee_id)) == "404 not_found"
    for id in [dee_id, ann.get("{game}/team").text_at("coach.id")] {
      expect refusal_in(remove(ann, game, id)) == "404 not_on_team"
    }

    expect remove(ann, game, ids[0]).status() == 204 and newest_mark(ann) == "cy 234"
    expect add_player(ann, game, "dee").status() == 200 and newest_mark(ann) == "cy dee 234"
  })
}

test "a player can leave until the game is closed, and then only by deleting their account"
    with scenarios {
  with_server(() => {
    Session { ann, bo, cy, game } = set_up_game(booked_cottage, landing_leak)
    (ids, retrying) = (player_ids(ann, game), cy.with_header("idempotency-key", "k"))
    move_clock(168h)
    expect remove(retrying, game, ids[1]).status() == 204
    expect close(ann, game).status() == 200
    expect remove(retrying, game, ids[1]).status() == 204
    expect refusal_in(remove(bo, game, ids[0])) == "409 game_over"
    expect bo.call("DELETE", "/me", `{"password":"bo password"}`).status() == 204
    expect becomes_true(1m, () => newest_mark(ann) == "234")
  })
}

test "a player who answers and leaves at once does only one of the two" with scenarios {
  with_server(() => {
    Session { ann, bo, game, .. } = set_up_game(booked_cottage, landing_leak)
    ids = player_ids(ann, game)
    statuses = simulate(
      only: [],
      () => tasks.all(
        () => name_source(bo, game, "hall-beam-hot").status(),
        () => remove(bo, game, ids[0]).status(),
      ),
    )

    outcome = (statuses, player_ids(ann, game).has(ids[0]), ann.get(game).text_at("stage"))
    expect outcome is ((200, 409), true, "finished") | ((404, 204), false, "under_way")
  })
}

// Ann coaches six finished games, which the tests call A to F.
data Class { ann: TestClient, bo: TestClient, cy: TestClient, paths: List<Text> }

fn set_up_class() -> Class {
  Session { ann, bo, cy, game: a } = set_up_game(booked_cottage, landing_leak)
  b = start_game(ann, at_once_cottage, Leak { pipe: "bathroom-beam-roof" }, ["bo"])
  c = start_game(ann, at_once_cottage, Leak { pipe: "bathroom-beam-roof" }, ["cy"])
  d = start_game(ann, at_once_cottage, Leak { pipe: "landing-beam-heating" })
  e = start_game(ann, at_once_cottage, Leak { pipe: "nursery-beam-roof" }, ["cy"])
  f = start_game(ann, at_once_cottage, landing_leak, ["bo"])

  _ = book(bo, a, "landing-beam")
  _ = cut(bo, b, "bathroom-beam")
  _ = name_source(bo, b, "bathroom-beam-roof")
  _ = name_source(cy, c, "landing-beam-hot")
  _ = close(ann, d)
  _ = name_source(cy, e, "nursery-beam-roof")
  for room in cottage.rooms {
    for part in ["beam", "cavity"] { _ = cut(bo, f, "{room.name}-{part}") }
  }

  _ = name_source(bo, f, "landing-beam-cold")
  move_clock(30h)
  _ = name_source(cy, a, "landing-beam-hot")
  Class { ann, bo, cy, paths: [a, b, c, d, e, f] }
}

// Follows `next` until it's null, and returns the paths on each page.
fn pages_of(client: TestClient, query: Str) -> List<List<Text>> {
  var pages = List<List<Text>>(), page = client.get("/games?{query}")
  loop {
    pages.push(paths_in(page))
    if page.json_at("next") == "null" { return pages }
    page = client.get("/games?{query}&from={page.text_at("next")}")
  }
}

// Such as ["EC", "B"].
fn Class.pages(self, client: TestClient, query: Str) -> List<Text> {
  pages_of(client, query).map(page => page.map(path => @letter(path)).join(""))
}

fn Class.letter(self, path: Str) -> Text {
  at = @paths.find(path) else panic("the game isn't one of the six")
  "ABCDEF"[at..at + 1]
}

test "the list has each game's players and score, and is the same after a restart" with scenarios {
  with_server(() => {
    Class { ann, paths, .. } = set_up_class()
    page = ann.get("/games")
    expect paths_in(page) == paths.reversed()
    expect List.filled_by(6, at => page.int_at("games.{at}.score"))
      == [-616, 1_000, 234, 250, 975, 920]
    expect [0, 1].map(at => page.text_at("games.5.players.{at}.name")) == ["bo", "cy"]
    expect page.json_at("games.2.players") == "[]"
    for at, game in paths_in(page) {
      expect page.json_at("games.{at}.players") == ann.get("{game}/team").json_at("players")
      expect page.int_at("games.{at}.score") == ann.get("{game}/report").int_at("score.total")
    }

    for field in ["players", "score"] { expect not ann.get(paths[0]).contains(field) }
    kill()
    start([])
    expect ann.get("/games").body == page.body
  })
}

test "a player who is removed is no longer listed, and the game keeps its score" with scenarios {
  with_server(() => {
    class = set_up_class()
    Class { ann, bo, paths, .. } = class
    expect remove(ann, paths[0], player_ids(ann, paths[0])[0]).status() == 204
    page = ann.get("/games")
    expect page.int_at("games.5.players.size") == 1
    expect page.text_at("games.5.players.0.name") == "cy" and page.int_at("games.5.score") == 920
    expect class.pages(bo, "leak=hot") == ["F"]
  })
}

test "a game is listed with no score until it has a report" with scenarios {
  with_server(() => {
    (ann, dee) = (set_up_class().ann, sign_up("dee"))
    started = post_game(ann)
    for field in ["players", "score"] { expect not started.contains(field) }
    _ = add_player(ann, path_in(started), "dee")
    for stage in ["under_way", "week_over"] {
      for client in [ann, dee] {
        page = client.get("/games")
        expect page.text_at("games.0.id") == started.text_at("id")
        expect page.text_at("games.0.stage") == stage
        expect page.text_at("games.0.players.0.name") == "dee"
        expect not page.json_at("games.0").contains("score")
      }

      move_clock(7 * day)
    }
  })
}

test "the list is narrowed by the pipe that really leaked" with scenarios {
  with_server(() => {
    class = set_up_class()
    Class { ann, bo, cy, .. } = class
    expect services.flat_map(leak => class.pages(ann, "leak={leak}")) == ["", "FA", "D", "ECB", ""]
    expect ann.get("/games?leak=hot").json_at("games.1") == ann.get("/games").json_at("games.5")

    expect class.pages(ann, "leak=roof&limit=2") == ["EC", "B"]
    expect class.pages(ann, "leak=roof&limit=3") == ["ECB"]
    expect class.pages(ann, "leak=hot&limit=1") == ["F", "A"]

    expect class.pages(bo, "leak=roof") == ["B"] and class.pages(cy, "leak=roof") == ["EC"]
    expect sign_up("dee").get("/games?leak=roof").body == `{"games":[],"next":null}`
  })
}

test "a leak that isn't a service is refused, with the five that are" with scenarios {
  with_server(() => {
    ann = sign_up("ann")
    for query in [
      "leak=gas", "leak=Roof", "leak=", "leak", "leak=null", "leak=3", "leak=roof+",
      "leak=hot,roof",
    ] {
      refusal = ann.get("/games?{query}")
      expect refusal.status() == 400 and refusal.text_at("field") == "leak"
      for service in services { expect refusal.text_at("message").contains(service) }
    }
  })
}

test "a game matches no leak until it's over, even once its week is" with scenarios {
  with_server(() => {
    Session { ann, bo, game, .. } = set_up_game(booked_cottage, landing_leak)
    for _ in 0..2 {
      for client in [ann, bo] { expect paths_in(client.get("/games?leak=hot")).is_empty() }
      move_clock(7 * day)
    }

    _ = name_source(bo, game, "landing-beam-cold")
    for client in [ann, bo] { expect paths_in(client.get("/games?leak=hot")) == [game] }
  })
}

// At every limit, the query gives these games in this order, and only its last page is short.
fn expect_pages(client: TestClient, query: Str, paths: [Text]) {
  for limit in 1..=paths.size + 1 {
    pages = pages_of(client, "limit={limit}&{query}")
    expect pages.flat_map(page => page) == paths
    expect pages.size == max(paths.size.ceil_div(limit), 1)
    expect pages[..pages.size - 1].all(page => page.size == limit)
  }
}

data DrawnGame { pipe: u8, is_over: Bool }

test "pages of any size give the same games, and only the last is short" (drawn: [DrawnGame; 8])
    with scenarios {
  with_server(() => {
    ann = sign_up("ann")
    var expected = Map.of(services, leak => ("leak={leak}", List<Text>()))
    for game in drawn {
      pipe = cottage.pipe_name(game.pipe % cottage.pipes.size)
      path = start_game(ann, booked_cottage, Leak { pipe })
      expected.get_or_insert("", []).insert(0, path)
      if not game.is_over { continue }
      leak = service_in(close(ann, path))
      expected.get_or_insert("leak={leak}", []).insert(0, path)
    }

    for query, paths in expected { expect_pages(ann, query, paths) }
  })
}

// Ann coaches A and B. Between them Eve started E, added Ann and Bo, and closed it.
data Intrusion {
  ann: TestClient,
  bo: TestClient,
  cy: TestClient,
  eve: TestClient,
  a: Text,
  e: Text,
  b: Text,
}

fn set_up_intrusion() -> Intrusion {
  Session { ann, bo, cy, game: a } = set_up_game(booked_cottage, landing_leak)
  _ = name_source(bo, a, "landing-beam-hot")
  eve = sign_up("eve")
  e = start_game(eve, booked_cottage, landing_leak, ["ann", "bo"])
  _ = close(eve, e)
  Intrusion {
    ann,
    bo,
    cy,
    eve,
    a,
    e,
    b: start_game(ann, booked_cottage, landing_leak, ["bo", "cy"]),
  }
}

test "each game in the list says who coaches it" with scenarios {
  with_server(() => {
    Intrusion { ann, a, e, b, .. } = set_up_intrusion()
    page = ann.get("/games")
    expect paths_in(page) == [b, e, a] and not page.json_at("games.0").contains("score")
    expect [1, 2].map(at => page.int_at("games.{at}.score")) == [234, 1_000]
    expect [0, 1, 2].map(at => page.text_at("games.{at}.coach.name")) == ["ann", "eve", "ann"]
    for at, game in paths_in(page) {
      expect page.json_at("games.{at}.coach") == ann.get("{game}/team").json_at("coach")
    }

    for reply in [ann.get(b), post_game(ann)] { expect not reply.contains("coach") }
  })
}

test "the list is narrowed to one coach's games" with scenarios {
  with_server(() => {
    Intrusion { ann, bo, cy, eve, a, e, b } = set_up_intrusion()
    ann_id = ann.get("{a}/team").text_at("coach.id")
    eve_id = ann.get("{e}/team").text_at("coach.id")
    expect pages_of(ann, "coach=me") == [[b, a]] and pages_of(ann, "coach={ann_id}") == [[b, a]]
    expect pages_of(ann, "coach={eve_id}") == [[e]]

    expect pages_of(ann, "coach=me&limit=1") == [[b], [a]]
    expect pages_of(ann, "leak=hot") == [[e, a]] and pages_of(ann, "coach=me&leak=hot") == [[a]]
    others: List<Text> = ["ann", "Me", "null", "+", ann_id[..9], "x".repeat(10_000)]
    for other in others {
      expect ann.get("/games?coach={other}").body == `{"games":[],"next":null}`
    }

    for query in ["coach=", "coach"] {
      refusal = ann.get("/games?{query}")
      expect refusal.status() == 400 and refusal.text_at("field") == "coach"
    }

    expect pages_of(bo, "coach={ann_id}") == [[b, a]] and pages_of(bo, "coach=me") == [[]]
    expect pages_of(eve, "coach={ann_id}") == [[]] and pages_of(cy, "coach={eve_id}") == [[]]
  })
}

type Colleague = ann | bo | eve
data SharedGame { coach: Colleague, asked: [Colleague; 2], is_hot: Bool, is_over: Bool }

test "whoever adds whom, a coach's pages have just their games from the caller's list" (
  drawn: [SharedGame; 6],
) with scenarios {
  with_server(() => {
    joined = Colleague.all.map(member => join(member.name))
    clients = joined.map(signed_in)
    var newest_first = List<(Text, SharedGame)>()
    for game in drawn {
      coach = clients[Int(game.coach)]
      players: List<Text> =
        game.asked.filter(member => member != game.coach).map(member => member.name)
      leak = Leak { pipe: if game.is_hot { "hall-beam-hot" } else { "hall-beam-cold" } }
      path = start_game(coach, booked_cottage, leak, players)
      if game.is_over { _ = close(coach, path) }
      newest_first.insert(0, (path, game))
    }

    for caller in Colleague.all {
      own = newest_first.filter(((_, game)) => game.coach == caller or game.asked.has(caller))
      for coach in Colleague.all {
        query = "coach={if coach == caller { "me" } else { joined[Int(coach)].text_at("id") }}"
        coached = own.filter(((_, game)) => game.coach == coach)
        hot = coached.filter(((_, game)) => game.is_hot and game.is_over)
        expect_pages(clients[Int(caller)], query, coached.map(((path, _)) => path))
        expect_pages(clients[Int(caller)], "{query}&leak=hot", hot.map(((path, _)) => path))
      }
    }
  })
}
