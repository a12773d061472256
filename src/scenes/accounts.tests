// Joining, logging in and out, and deleting an account.
import json
import server/scenarios { anonymous, becomes_true, day, kill, move_clock, start, wait }
import ./requests { add_player, cut, join, log_in, name_source, password_of, refusal_in }
import ./set_up {
  Session, booked_cottage, landing_leak, set_up_game, sign_up, signed_in, start_game, with_server,
  with_small_changes,
}

test "joining and logging in take a form, as well as JSON" with scenarios {
  with_server(() => {
    for path in ["/join", "/login"] {
      ann = signed_in(anonymous().post(path, "name=ann&password=ann+password", :form))
      expect ann.get("/games").status() == 200
    }
  })
}

// The service sends no mail, so it could never confirm an address.
test "nobody joins under an email address, which no coach could add" with scenarios {
  with_server(() => {
    refusal = join("dee@example.com")
    expect refusal.status() == 400 and refusal.text_at("field") == "name"
    expect log_in("dee@example.com", password_of("dee@example.com")).status() == 401

    ann = sign_up("ann")
    expect join("Dee Smith").text_at("name") == "Dee Smith"
    expect add_player(ann, start_game(ann), "dee smith").text_at("players.0.name") == "Dee Smith"
  })
}

const name_parts: List<Text> = [
  "a", "Z", "7", " ", "@", ".", "+", "/", "%", "'", "é", "İ", "ß", "Σ", "李", "😀",
]

test "whoever can join can be put on a team by the name that they typed" (parts: [u8; 4])
    with scenarios {
  name = parts.map(part => name_parts[part % name_parts.size]).join("")
  with_server(() => {
    ann = sign_up("ann")
    joined = join(name)
    if joined.status() == 400 { return }
    team = add_player(ann, start_game(ann), name)
    expect team.status() == 200 and team.text_at("players.0.id") == joined.text_at("id")
  })
}

test "logging in needs the password, and logging out ends just that session" with scenarios {
  with_server(() => {
    Session { bo, game, .. } = set_up_game(booked_cottage, landing_leak)
    expect refusal_in(log_in("bo", password_of("cy"))) == "401 bad_password"
    second = log_in("bo", password_of("bo"))
    expect second.status() == 200 and bo.post("/logout", "").status() == 204
    expect refusal_in(bo.get(game)) == "401 bad_key"
    expect signed_in(second).get(game).status() == 200
  })
}

test "a token lasts 30 days, and its player can then log in again and answer" with scenarios {
  with_server(() => {
    Session { bo, game, .. } = set_up_game(booked_cottage, landing_leak)
    move_clock(29 * day)
    expect bo.get(game).status() == 200
    move_clock(2 * day)
    expect refusal_in(bo.get(game)) == "401 bad_key"

    bo_again = signed_in(log_in("bo", password_of("bo")))
    overview = bo_again.get(game)
    expect overview.text_at("stage") == "week_over" and overview.int_at("hour") == 168
    report = name_source(bo_again, game, "landing-beam-hot")
    expect report.int_at("water_ml.leaked") == 77_600 and report.int_at("score.total") == 734
  })
}

test "a player who deletes their account leaves their notes, but not their name" with scenarios {
  with_server(() => {
    Session { ann, bo, game, .. } = set_up_game()
    bo_id = cut(bo, game, "hall-beam").text_at("player.id")
    expect bo.delete("/me").status() == 204
    expect becomes_true(1m, () => ann.get("{game}/team").int_at("players.size") == 1)
    expect ann.get("{game}/notebook").json_at("notes.0.player")
      == json.object().put("id", bo_id).finish()
  })
}

test "an old session needs the password to delete the account" with scenarios {
  with_server(() => {
    ann = sign_up("ann")
    wait(day)
    expect ann.delete("/me").status() == 403
    expect ann.call("DELETE", "/me", `{"password":"ann password"}`).status() == 204
  })
}

test "an account is deleted even if its games are too many to change at once" with scenarios {
  with_small_changes(() => {
    (ann, bo) = (sign_up("ann"), sign_up("bo"))
    coached = start_game(bo, players: ["ann"])
    played = List.filled_by(200, _ => start_game(ann, players: ["bo"]))

    expect bo.delete("/me").status() == 204
    kill()
    start([])
    wait(1m)
    expect ann.get(coached).status() == 404
    for game in played { expect ann.get("{game}/team").int_at("players.size") == 0 }
  })
}
