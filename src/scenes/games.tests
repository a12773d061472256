// Picking a house, and starting a game in it.
import server/scenarios { anonymous, day, kill, start, wait }
import ./requests { path_in }
import ./set_up { post_game, sign_up, start_game, with_server }

test "anyone can look at a house" with scenarios {
  with_server(() => {
    plan = anonymous().get("/houses/manor/7")
    expect plan.int_at("storeys.size") == 3 and plan.int_at("spots.size") == 90
    expect plan.text_at("valves.0.name") == "stopcock"
    expect anonymous().get("/houses/manor/7/sketch").contains("| library ")
    expect anonymous().get(each("/houses/igloo/7", "/houses/manor/0")).status() == 404
  })
}

test "a game is started once for each idempotency key, and survives a crash" with scenarios {
  with_server(() => {
    ann = sign_up("ann")
    for _ in 0..2 {
      expect post_game(ann.with_header("idempotency-key", "k")).status() == 201
    }

    kill()
    start([])
    expect ann.get("/games").int_at("games.size") == 1
  })
}

test "a game starts with a stain, and more appear through the week" with scenarios {
  with_server(() => {
    ann = sign_up("ann")
    game = start_game(ann)
    first = ann.get(game)
    expect first.text_at("stage") == "under_way" and first.int_at("hour") == 0
    expect first.json_at("stains").contains(first.json_at("first_stain"))
    expect ann.get("{game}/sketch").body.count("~") > 1  // One is in the key.

    wait(7 * day)
    last = ann.get(game)
    expect last.text_at("stage") == "week_over" and last.int_at("stains.size") > 1
  })
}

test "games in the same house have faults of their own" with scenarios {
  with_server(() => {
    ann = sign_up("ann")
    stains = List.filled_by(20, _ => ann.get(start_game(ann)).text_at("first_stain"))
    expect Set.of(stains).size > 1
  })
}

test "a coach chooses how holes are cut, and it's at once unless they say" with scenarios {
  (body, cutting) = each(
    (`{"style":"cottage","number":1,"cutting":"booked"}`, "booked"),
    (`{"style":"cottage","number":1,"cutting":"at_once"}`, "at_once"),
    (`{"style":"cottage","number":1}`, "at_once"),
  )

  with_server(() => {
    ann = sign_up("ann")
    started = ann.post("/games", body)
    expect started.text_at("cutting") == cutting
    expect started.json_at("house") == `{"style":"cottage","number":1}`
    kill()
    start([])
    expect ann.get("/games").text_at("games.0.cutting") == cutting
    expect ann.get(path_in(started)).text_at("cutting") == cutting

    refusal = ann.post("/games", `{"style":"cottage","number":1,"cutting":"later"}`)
    expect refusal.status() == 400 and refusal.text_at("field") == "cutting"
  })
}
