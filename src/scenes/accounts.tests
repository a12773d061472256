// Joining, logging in and out, and deleting an account.
import json
import server/scenarios { anonymous, becomes_true, day, kill, start, wait }
import ./requests { add_player, cut, join, log_in, password_of }
import ./set_up {
  Session, set_up_game, sign_up, signed_in, start_game, with_server, with_small_changes,
}

test "joining and logging in take a form, as well as JSON" with scenarios {
  with_server(() => {
    for path in ["/join", "/login"] {
      ann = signed_in(anonymous().post(path, "name=ann&password=ann+password", :form))
      expect ann.get("/games").status() == 200
    }
  })
}

// The service sends no mail, so it could never confirm an address.
test "nobody joins under an email address, which no coach could add" with scenarios {
  with_server(() => {
    refusal = join("dee@example.com")
    expect refusal.status() == 400 and refusal.text_at("field") == "name"
    expect log_in("dee@example.com", password_of("dee@example.com")).status() == 401

    ann = sign_up("ann")
    expect join("Dee Smith").text_at("name") == "Dee Smith"
    expect add_player(ann, start_game(ann), "dee smith").text_at("players.0.name") == "Dee Smith"
  })
}

const name_parts: List<Text> = [
  "a", "Z", "7", " ", "@", ".", "+", "/", "%", "'", "é", "İ", "ß", "Σ", "李", "😀",
]

test "whoever can join can be put on a team by the name that they typed" (parts: [u8; 4])
    with scenarios {
  name = parts.map(part => name_parts[part % name_parts.size]).join("")
  with_server(() => {
    ann = sign_up("ann")
    joined = join(name)
    if joined.status() == 400 { return }
    team = add_player(ann, start_game(ann), name)
    expect team.status() == 200 and team.text_at("players.0.id") == joined.text_at("id")
  })
}

test "a player who deletes their account leaves their notes, but not their name" with scenarios {
  with_server(() => {
    Session { ann, bo, game, .. } = set_up_game()
    bo_id = cut(bo, game, "hall-beam").text_at("player.id")
    expect bo.delete("/me").status() == 204
    expect becomes_true(1m, () => ann.get("{game}/team").int_at("players.size") == 1)
    expect ann.get("{game}/notebook").json_at("notes.0.player")
      == json.object().put("id", bo_id).finish()
  })
}

test "an old session needs the password to delete the account" with scenarios {
  with_server(() => {
    ann = sign_up("ann")
    wait(day)
    expect ann.delete("/me").status() == 403
    expect ann.call("DELETE", "/me", `{"password":"ann password"}`).status() == 204
  })
}

test "an account is deleted even if its games are too many to change at once" with scenarios {
  with_small_changes(() => {
    (ann, bo) = (sign_up("ann"), sign_up("bo"))
    coached = start_game(bo, players: ["ann"])
    played = List.filled_by(200, _ => start_game(ann, players: ["bo"]))

    expect bo.delete("/me").status() == 204
    kill()
    start([])
    wait(1m)
    expect ann.get(coached).status() == 404
    for game in played { expect ann.get("{game}/team").int_at("players.size") == 0 }
  })
}
