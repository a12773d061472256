// Adding players to a team, removing them, and leaving.
import tasks
import server/scenarios { TestClient, becomes_true, kill, move_clock, start }
import ./requests { add_player, close, cut, join, name_source, player_ids, refusal_in, remove }
import ./set_up {
  Session, booked_cottage, landing_leak, set_up_game, sign_up, signed_in, start_game, with_server,
}

test "a coach picks the team, and a player can only leave it" with scenarios {
  with_server(() => {
    (ann, bo, cy) = (sign_up("ann"), sign_up("bo"), sign_up("cy"))
    game = start_game(ann)
    expect bo.get(game).status() == 404 and add_player(bo, game, "bo").status() == 404
    for name in ["bo", "cy", "bo"] { expect add_player(ann, game, name).status() == 200 }
    expect add_player(ann, game, "nobody").status() == 400
    expect add_player(ann, game, "ann").text_at("error") == "is_coach"

    team = bo.get("{game}/team")
    expect team.int_at("players.size") == 2 and team.text_at("coach.name") == "ann"
    expect bo.get("/games").int_at("games.size") == 1
    (bo_path, cy_path) = (
      "{game}/players/{team.text_at("players.0.id")}",
      "{game}/players/{team.text_at("players.1.id")}",
    )
    expect add_player(bo, game, "cy").status() == 403
    expect bo.delete(each(game, cy_path)).status() == 403
    expect bo.delete(bo_path).status() == 204 and ann.delete(cy_path).status() == 204
    expect bo.get(game).status() == 404 and cy.get("/games").int_at("games.size") == 0
    expect refusal_in(ann.delete(cy_path)) == "404 not_on_team"
  })
}

test "a coach is told when they remove someone who isn't on the team" with scenarios {
  with_server(() => {
    Session { ann, game, .. } = set_up_game()
    (_, other) = (sign_up("dee"), start_game(ann))
    dee_id = add_player(ann, other, "dee").text_at("players.0.id")
    team = ann.get("{game}/team")
    for player in ["bo", team.text_at("coach.id"), dee_id] {
      refusal = remove(ann, game, player)
      expect refusal.status() == 404 and refusal.text_at("error") == "not_on_team"
      expect refusal.text_at("message").contains("GET /games/:id/team")
    }

    expect ann.get("{game}/team").body == team.body and player_ids(ann, other) == [dee_id]
  })
}

test "a second removal is refused, unless it repeats the first one's key" with scenarios {
  with_server(() => {
    Session { ann, bo, game, .. } = set_up_game()
    bo_id = player_ids(ann, game)[0]
    for _ in 0..2 {
      expect remove(ann.with_header("idempotency-key", "k"), game, bo_id).status() == 204
    }

    again = remove(ann, game, bo_id)
    expect again.status() == 404 and again.text_at("error") == "not_on_team"
    expect refusal_in(bo.get(game)) == "404 not_found"
    expect refusal_in(remove(bo, game, each(bo_id, player_ids(ann, game)[0]))) == "404 not_found"
  })
}

test "only the coach is told that someone isn't on the team" with scenarios {
  with_server(() => {
    Session { ann, bo, game, .. } = set_up_game()
    (dee, ids) = (sign_up("dee"), player_ids(ann, game))
    for player in ["bo", ids[1], "m0123456789abcdef0123456789abcdef"] {
      expect refusal_in(remove(bo, game, player)) == "403 not_your_role"
    }

    for player in ["bo", ids[0]] {
      refusal = remove(dee, game, player)
      expect refusal_in(refusal) == "404 not_found"
      expect refusal.body == remove(dee, "/games/0123456789abcdef0123456789abcdef", player).body
    }

    expect remove(bo, game, ids[0]).status() == 204
  })
}

test "when a player leaves as the coach removes them, only one of the two is told it worked"
    with scenarios {
  with_server(() => {
    Session { ann, bo, game, .. } = set_up_game()
    ids = player_ids(ann, game)
    statuses = simulate(
      only: [],
      () => tasks.map([ann, bo], client => remove(client, game, ids[0]).status()),
    )
    expect statuses.sorted() == [204, 404] and player_ids(ann, game) == [ids[1]]
  })
}

test "a removal goes by id, even if that's another player's name" with scenarios {
  with_server(() => {
    Session { ann, game, .. } = set_up_game()
    ids = player_ids(ann, game)
    namesake = join(ids[0]).text_at("id")
    expect add_player(ann, game, ids[0]).status() == 200
    expect [remove(ann, game, ids[0]).status(), remove(ann, game, ids[0]).status()] == [204, 404]
    expect player_ids(ann, game) == [ids[1], namesake]
  })
}

test "another coach can't spoil a player's retry by removing them" with scenarios {
  with_server(() => {
    Session { bo, cy, game, .. } = set_up_game()
    retrying = bo.with_header("idempotency-key", "k")
    hole = cut(retrying, game, "hall-beam")
    other = start_game(cy)
    bo_id = add_player(cy, other, "bo").text_at("players.0.id")
    expect cy.delete("{other}/players/{bo_id}").status() == 204
    expect cut(retrying, game, "hall-beam").body == hole.body
  })
}

test "a retry gets its stored reply, even for a player who has since left" with scenarios {
  with_server(() => {
    Session { ann, bo, game, .. } = set_up_game()
    retrying = bo.with_header("idempotency-key", "k")
    hole = cut(retrying, game, "hall-beam")
    expect remove(ann, game, hole.text_at("player.id")).status() == 204
    expect cut(retrying, game, "hall-beam").body == hole.body and bo.get(game).status() == 404
  })
}

// The players and the score of the newest game in the list, such as "bo cy 234".
fn newest_mark(coach: TestClient) -> Text {
  page = coach.get("/games")
  names = List.filled_by(page.int_at("games.0.players.size"), at => {
    page.text_at("games.0.players.{at}.name")
  })

  (names + [page.json_at("games.0.score")]).join(" ")
}

test "only the coach can take a player off a finished game" with scenarios {
  with_server(() => {
    Session { ann, bo, game, .. } = set_up_game(booked_cottage, landing_leak)
    (ids, joined) = (player_ids(ann, game), join("dee"))
    _ = name_source(bo, game, "hall-beam-hot")
    refusal = remove(bo, game, ids[0])
    expect refusal.status() == 409 and refusal.text_at("error") == "game_over"
    expect refusal.text_at("message") == "The game is over, so only the coach can remove you now."

    kill()
    start([])
    expect refusal_in(remove(bo, game, ids[0])) == "409 game_over"
    expect newest_mark(ann) == "bo cy 234"
    expect refusal_in(remove(bo, game, ids[1])) == "403 not_your_role"
    (dee, dee_id) = (signed_in(joined), joined.text_at("id"))
    expect refusal_in(remove(dee, game, dee_id)) == "404 not_found"
    for id in [dee_id, ann.get("{game}/team").text_at("coach.id")] {
      expect refusal_in(remove(ann, game, id)) == "404 not_on_team"
    }

    expect remove(ann, game, ids[0]).status() == 204 and newest_mark(ann) == "cy 234"
    expect add_player(ann, game, "dee").status() == 200 and newest_mark(ann) == "cy dee 234"
  })
}

test "a player can leave until the game is closed, and then only by deleting their account"
    with scenarios {
  with_server(() => {
    Session { ann, bo, cy, game } = set_up_game(booked_cottage, landing_leak)
    (ids, retrying) = (player_ids(ann, game), cy.with_header("idempotency-key", "k"))
    move_clock(168h)
    expect remove(retrying, game, ids[1]).status() == 204
    expect close(ann, game).status() == 200
    expect remove(retrying, game, ids[1]).status() == 204
    expect refusal_in(remove(bo, game, ids[0])) == "409 game_over"
    expect bo.call("DELETE", "/me", `{"password":"bo password"}`).status() == 204
    expect becomes_true(1m, () => newest_mark(ann) == "234")
  })
}

test "a player who answers and leaves at once does only one of the two" with scenarios {
  with_server(() => {
    Session { ann, bo, game, .. } = set_up_game(booked_cottage, landing_leak)
    ids = player_ids(ann, game)
    statuses = simulate(
      only: [],
      () => tasks.all(
        () => name_source(bo, game, "hall-beam-hot").status(),
        () => remove(bo, game, ids[0]).status(),
      ),
    )

    outcome = (statuses, player_ids(ann, game).has(ids[0]), ann.get(game).text_at("stage"))
    expect outcome is ((200, 409), true, "finished") | ((404, 204), false, "under_way")
  })
}
