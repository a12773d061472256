// The limits on a game's moves, a team's players and a coach's games.
import tasks
import server/scenarios { TestClient, kill, move_clock, start }
import ../games { NewGame }
import ./requests {
  add_player, book, cancel, close, cut, join, name_source, read_room, refusal_in, remove, turn,
}
import ./set_up {
  Session, booked_cottage, landing_leak, post_game, set_up_game, start_game, with_server,
}

// In manor 1, Bo shuts the stopcock and then reads the hall this many times.
fn set_up_readings(count: Int) -> Session {
  session = set_up_game(NewGame { style: :manor, number: 1 })
  expect turn(session.bo, session.game, "stopcock", "shut").status() == 201
  for _ in 0..count {
    expect read_room(session.bo, session.game, "hall").status() == 201
  }

  session
}

test "a saved game with 1,999 readings takes one more, and its other work goes on" with scenarios {
  set_time_limit(120s)
  with_server(() => {
    Session { bo, game, .. } = set_up_readings(1_999)
    notebook = bo.get("{game}/notebook")
    kill()
    start([])
    expect bo.get("{game}/notebook").body == notebook.body
    expect turn(bo, game, "stopcock", "open").status() == 201
    expect cut(bo, game, "hall-beam").status() == 201
    expect read_room(bo, game, "hall").status() == 201
    expect refusal_in(read_room(bo, game, "hall")) == "409 notebook_full"
  })
}

test "after 2,000 readings, only readings are refused" with scenarios {
  set_time_limit(120s)
  with_server(() => {
    Session { cy, game, .. } = set_up_readings(2_000)
    refusal = read_room(cy, game, "lounge")
    expect refusal_in(refusal) == "409 notebook_full"
    expect refusal.text_at("message") == "This game has reached its limit of 2000 readings."

    expect turn(cy, game, "stopcock", "open").status() == 201
    hole = cut(cy, game, "hall-beam")
    expect hole.status() == 201 and hole.text_at("readings.0.spot") == "hall-beam"
    expect turn(cy, game, "hot-main", "shut").status() == 201
    expect cy.get("{game}/notebook").int_at("notes.size") == 2_004
    expect cy.get(game).int_at("bill_so_far.holes") == 300
  })
}

test "after 1,000 shuttings, only shuttings are refused" with scenarios {
  set_time_limit(120s)
  with_server(() => {
    Session { bo, game, .. } = set_up_game()
    for _ in 0..999 {
      for position in ["shut", "open"] {
        expect turn(bo, game, "hot-first", position).status() == 201
      }
    }

    expect turn(bo, game, "hot-first", "shut").status() == 201
    refusal = turn(bo, game, "cold-first", "shut")
    expect refusal_in(refusal) == "409 notebook_full"
    expect refusal.text_at("message")
      == "This game has reached its limit of 1000 shuttings of a valve."

    expect turn(bo, game, "hot-first", "open").status() == 201
    expect refusal_in(turn(bo, game, "hot-first", "shut")) == "409 notebook_full"
    expect read_room(bo, game, "lounge").status() == 201
    expect cut(bo, game, "landing-beam").status() == 201
    expect bo.get("{game}/notebook").int_at("notes.size") == 2_002
  })
}

test "two players can't share the last reading, and the game's end comes before its limit"
    with scenarios {
  set_time_limit(120s)
  with_server(() => {
    Session { bo, cy, game, .. } = set_up_readings(1_999)
    statuses = tasks.map([bo, cy], player => read_room(player, game, "hall").status())
    expect statuses.sorted() == [201, 409]

    move_clock(168h)
    expect refusal_in(read_room(bo, game, "hall")) == "409 week_over"
    expect refusal_in(turn(bo, game, "stopcock", "open")) == "409 week_over"
    expect name_source(bo, game, "attic-beam-roof").status() == 200
    expect refusal_in(read_room(bo, game, "hall")) == "409 game_over"
  })
}

fn use_up_cancellations(player: TestClient, game: Str) {
  for _ in 0..100 {
    expect book(player, game, "hall-beam").status() == 201
    expect cancel(player, game, "hall-beam").status() == 204
  }
}

test "after 100 cancellations, only cancellations are refused" with scenarios {
  with_server(() => {
    Session { bo, game, .. } = set_up_game(booked_cottage, landing_leak)
    use_up_cancellations(bo, game)
    booking = book(bo, game, "hall-beam")
    expect booking.status() == 201 and booking.int_at("due_hour") == 24
    refusal = cancel(bo, game, "hall-beam")
    expect refusal_in(refusal) == "409 notebook_full"
    expect refusal.text_at("message") == "This game has reached its limit of 100 cancellations."
    expect refusal_in(cancel(bo, game, "kitchen-beam")) == "404 not_booked"

    expect book(bo, game, "kitchen-beam").status() == 201
    expect read_room(bo, game, "hall").status() == 201
    expect turn(bo, game, "stopcock", "shut").status() == 201
    expect bo.get("{game}/notebook").int_at("notes.size") == 204
    move_clock(24h)
    expect bo.get("{game}/notebook").int_at("notes.size") == 205
  })
}

test "a spot that can't be booked isn't booked, even at the limit on cancellations" with scenarios {
  with_server(() => {
    Session { bo, game, .. } = set_up_game(booked_cottage, landing_leak)
    expect refusal_in(cancel(bo, game, "hall-floor")) == "404 not_booked"
    expect refusal_in(book(bo, game, "hall-floor")) == "400 not_hidden"

    use_up_cancellations(bo, game)
    for spot in ["hall-floor", "moat"] {
      expect refusal_in(cancel(bo, game, spot)) == "404 not_booked"
    }

    expect bo.get("{game}/notebook").int_at("notes.size") == 200
  })
}

test "a team of 50 takes nobody new until a player is removed" with scenarios {
  with_server(() => {
    Session { ann, game, .. } = set_up_game(booked_cottage, landing_leak)
    for number in 3..=50 {
      name = join("player {number}").text_at("name")
      expect add_player(ann, game, name).int_at("players.size") == number
    }

    _ = join("dee")
    refusal = add_player(ann, game, "dee")
    expect refusal_in(refusal) == "409 conflict"
    expect refusal.text_at("message") == "The team is full."
    team = add_player(ann, game, "bo")
    expect team.status() == 200 and team.int_at("players.size") == 50

    expect remove(ann, game, team.text_at("players.0.id")).status() == 204
    expect add_player(ann, game, "dee").status() == 200
  })
}

test "a coach of 200 games starts no more until one is deleted, but can still play" with scenarios {
  set_time_limit(120s)
  with_server(() => {
    Session { ann, bo, game, .. } = set_up_game(booked_cottage, landing_leak)
    for _ in 0..199 { expect close(ann, start_game(ann)).status() == 200 }
    refusal = post_game(ann)
    expect refusal_in(refusal) == "409 conflict"
    expect refusal.text_at("message") == "You coach too many games. Delete one first."

    expect read_room(ann, start_game(bo, players: ["ann"]), "hall").status() == 201
    expect ann.delete(game).status() == 204 and post_game(ann).status() == 201
  })
}
