// Who may use each route, and what everyone else is told.
import server/access_test { Customer }
import server/request_search
import server/scenarios { anonymous, move_clock, served_routes }
import server/two_worlds
import ../games { NewGame }
import ./requests {
  add_player, book, cancel, close, cut, name_source, path_in, read_room, refusal_in, turn,
}
import ./set_up {
  Session, at_once_cottage, booked_cottage, post_game, set_up_game, sign_up, start_game,
  with_server,
}

test "a refusal for the wrong role says who may do it" with scenarios {
  with_server(() => {
    Session { ann, bo, game, .. } = set_up_game()
    (reading, closing) = (read_room(ann, game, "hall"), close(bo, game))
    for refusal in [reading, closing] { expect refusal_in(refusal) == "403 not_your_role" }
    expect reading.text_at("message") == "Only a player may do that."
    expect closing.text_at("message") == "Only the coach may do that."
  })
}

const bodies: List<Text> = [
  "",
  `{"name":"ann"}`,
  `{"room":"hall"}`,
  `{"spot":"hall-floor"}`,
  `{"spot":"hall-beam"}`,
  `{"valve":"stopcock","position":"open"}`,
  `{"valve":"stopcock","position":"shut"}`,
  `{"source":"hall-beam-hot"}`,
]

// Each body is sent twice, so that some are refused as repeats.
test "a game's routes all refuse in words, and a 403 names the role that the caller lacks"
    with scenarios {
  (caller, hours) = (each("coach", "player", "outsider"), each(0, 140, 168))
  house = each(at_once_cottage, booked_cottage)
  with_server(() => {
    Session { ann, bo, .. } = set_up_game()
    client = if caller == "coach" { ann } else if caller == "player" { bo } else { sign_up("dee") }
    routes = served_routes().filter(((_, path)) => path.contains(":id"))
    started = routes.map(_ => start_game(ann, house, players: ["bo"]))
    move_clock(1h * hours)
    for at, (method, route) in routes {
      path = route.replace("/games/:id", started[at]).replace(":player", "nobody")
      for body in bodies + bodies {
        reply = client.call(method, path, body)
        if reply.status() < 400 { continue }
        message = reply.text_at("message")
        expect message.contains(" ")
        if reply.status() == 403 {
          expect message.starts_with(
            if caller == "coach" { "Only a player " } else { "Only the coach " }
          )
        }
      }
    }
  })
}

test "only a game's players book and cancel" with scenarios {
  with_server(() => {
    Session { ann, bo, game, .. } = set_up_game(booked_cottage)
    _ = book(bo, game, "hall-beam")
    for (client, refusal) in [(ann, "403 not_your_role"), (sign_up("dee"), "404 not_found")] {
      expect refusal_in(book(client, game, "kitchen-beam")) == refusal
      for spot in ["hall-beam", "moat"] { expect refusal_in(cancel(client, game, spot)) == refusal }
    }

    unknown = book(bo, game, "moat")
    expect unknown.status() == 400 and unknown.text_at("field") == "spot"
  })
}

test "another team's game looks as if it didn't exist" with scenarios {
  set_time_limit(5m)

  // Bo tries Ann's own login, whose token is random.
  two_worlds.run(with_server, except: ["POST /login"], worlds => {
    (ann, bo) = (sign_up("ann"), sign_up("bo"))
    started = worlds.secretly(owner: ann, outsiders: [bo, anonymous()], () => { post_game(ann) })

    // The test can't make up the bodies of these requests.
    game = path_in(started)
    for outsider in [bo, anonymous()] {
      _ = cut(outsider, game, "hall-beam")
      _ = book(outsider, game, "hall-beam")
      _ = cancel(outsider, game, "hall-beam")
      _ = name_source(outsider, game, "hall-beam-hot")
    }
  })
}

// The tests below find each route by themselves, starting from the requests that this sends.
fn set_up_customer_in(house: NewGame, name: Str) -> Customer {
  (coach, player, spare) = (sign_up(name), sign_up("{name}-player"), sign_up("{name}-spare"))
  game = start_game(coach, house)
  spare_id = add_player(coach, game, "{name}-spare").text_at("players.0.id")
  _ = add_player(coach, game, "{name}-player")
  _ = read_room(player, game, "hall")
  _ = turn(player, game, "stopcock", "shut")
  if house.cutting is :booked {
    _ = book(player, game, "hall-beam")
  } else {
    _ = cut(player, game, "hall-beam")
  }

  finished = start_game(coach, house, players: ["{name}-player"])
  _ = name_source(player, finished, "hall-beam-hot")
  Customer {
    people: [coach, player],
    leavers: [(spare, coach.new_request("DELETE", "{game}/players/{spare_id}", ""))],
  }
}

fn set_up_customer(name: Str) -> Customer { set_up_customer_in(at_once_cottage, name) }

const open_to_all: List<access_test.Exception> = [
  :shared("/houses/*"),
  :shared_input("POST /games/:id/players", "name"),  // Any coach may ask for any member.
]

// These only work in a booked game, which has its own test below.
const booking_routes = access_test.Exception.untested("/games/:id/bookings/*")

fn set_up_without_leavers(name: Str) -> Customer {
  Customer { ..set_up_customer(name), leavers: [] }
}

test "each route keeps teams apart" with scenarios {
  set_time_limit(5m)
  access_test.run(with_server, set_up_without_leavers, open_to_all + [booking_routes])
}

// Before it removes a leaver, the test tries each write on them. So it has to leave the route that
// removes them alone, or its own removal would be a second one. The test above covers that route.
test "each route keeps a removed player out" with scenarios {
  set_time_limit(5m)
  except = open_to_all + [booking_routes, :untested("DELETE /games/:id/players/:player")]
  access_test.run(with_server, set_up_customer, except)
}

test "no sequence of requests breaks a rule" (seed: request_search.Seed) with scenarios {
  set_time_limit(120s)
  request_search.run(with_server, seed, set_up_customer)
}

// These tests start more games like the set-up's first, so booked games need a set-up of their own.
fn set_up_booked_customer(name: Str) -> Customer { set_up_customer_in(booked_cottage, name) }

test "each route of a booked game keeps other teams and a removed player out" with scenarios {
  set_time_limit(5m)
  tested_above: List<access_test.Exception> = [
    :untested("DELETE /games/:id/players/:player"),
    :untested("POST /games/:id/holes"),
  ]

  access_test.run(with_server, set_up_booked_customer, open_to_all + tested_above)
}

test "no sequence of requests breaks a booked game's rules" (seed: request_search.Seed)
    with scenarios {
  set_time_limit(120s)
  request_search.run(with_server, seed, set_up_booked_customer)
}
