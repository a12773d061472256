// No reply gives a game's fault away, except by what can be seen in the house.
import tasks
import server/scenarios { Reply, TestClient, day, move_clock, power_loss, start }
import ../games { NewGame }
import ./requests {
  add_player, book, cancel, close, cut, game_pages, name_source, path_in, read_room, services, turn,
}
import ./set_up {
  Leak, Session, at_once_cottage, booked_cottage, landing_leak, post_game, set_up_game, sign_up,
  with_server,
}

// Two games in one house that differ only in their faults. Ann coaches Bo in both.
data Twins { ann: TestClient, bo: TestClient, paths: List<Text>, week_ends: List<Text> }

// The first game has `landing_leak`.
fn set_up_twins(new: NewGame, other_leak: Leak) -> Twins {
  (ann, bo) = (sign_up("ann"), sign_up("bo"))
  started = [landing_leak, other_leak].map(leak => post_game(ann, new, leak))
  twins = Twins {
    ann,
    bo,
    paths: started.map(reply => path_in(reply)),
    week_ends: started.map(reply => reply.text_at("week_ends")),
  }

  expect twins.masked(started[0].body) == twins.masked(started[1].body)
  expect twins.both(game => add_player(ann, game, "bo")).status() == 200
  twins
}

// The text without the two things that the games are meant to differ in.
fn Twins.masked(self, text: Str) -> Text {
  var masked = copy text
  for path in @paths { masked = masked.replace(path.trim_prefix("/games/"), "ID") }
  for time in @week_ends { masked = masked.replace(time, "TIME") }
  masked
}

// Sends the request to both games, and expects the same reply, apart from when it was sent.
fn Twins.both(self, send: fn(Str) -> Reply) -> Reply {
  replies = @paths.map(game => send(game))
  texts = replies.map(reply => {
    headers = reply.header_text.replace(reply.header("date"), "DATE")
    @masked("{reply.status()} {headers} {reply.body}")
  })

  expect texts[0] == texts[1]
  replies[0]
}

// Reads every page of the games, and the list of games.
fn Twins.look_around(self) {
  pages = game_pages()
  expect pages.size >= 5
  for client in [@ann, @bo] {
    for page in pages {
      expect @both(game => client.get("{game}{page}")).status()
        == if page == "/report" { 409 } else { 200 }
    }

    listing = client.get("/games")
    expect @masked(listing.json_at("games.0")) == @masked(listing.json_at("games.1"))
    for leak in services {
      expect client.get("/games?leak={leak}&limit=1").body == `{"games":[],"next":null}`
    }
  }
}

// Asks for things that are refused, at and near the pipe landing-beam-hot.
fn Twins.be_refused(self) {
  expect @both(game => name_source(@ann, game, "landing-beam-hot")).status() == 403
  expect @both(game => name_source(@bo, game, "landing-beam")).status() == 400
  expect @both(game => close(@bo, game)).status() == 403
  expect @both(game => cut(@ann, game, "landing-beam")).status() == 403
  expect @both(game => cut(@bo, game, "landing-beam-hot")).status() == 400
  refusal = @both(game => cut(@bo, game, "landing-ceiling"))
  expect refusal.text_at("error") is "not_hidden" | "week_over"
  expect @both(game => turn(@bo, game, "hot-first", "open")).status() == 409
}

// Ends both games, to show that they did have different faults.
fn Twins.sources(self) -> List<Text> { @paths.map(game => close(@ann, game).text_at("source")) }

test "all week, no reply tells two pipes in one beam apart unless one is seen to drip"
    with scenarios {
  with_server(() => {
    twins = set_up_twins(at_once_cottage, Leak { pipe: "landing-beam-cold" })
    bo = twins.bo
    for (valve, spot) in [("heating-main", "hall-beam"), ("cold-ground", "bathroom-cavity")] {
      twins.look_around()
      twins.be_refused()
      expect twins.both(game => turn(bo, game, valve, "shut")).status() == 201
      expect twins.both(game => cut(bo, game, spot)).status() == 201
      move_clock(2 * day)
      for room in ["landing", "bathroom", "lounge"] {
        expect twins.both(game => read_room(bo, game, room)).status() == 201
      }
    }

    // The stopcock feeds both pipes, so a hole at the source now shows only that it's wet.
    expect twins.both(game => turn(bo, game, "stopcock", "shut")).status() == 201
    expect twins.both(game => cut(bo, game, "landing-beam")).int_at("readings.0.moisture_percent")
      == 100
    expect twins.both(game => cut(bo, game, "landing-beam")).text_at("error") == "already_cut"
    twins.look_around()

    move_clock(4 * day)
    twins.be_refused()
    expect twins.both(game => read_room(bo, game, "landing")).text_at("error") == "week_over"
    twins.look_around()
    expect twins.sources() == ["landing-beam-hot", "landing-beam-cold"]
  })
}

test "no reply tells how far away a leak is, or how fast, until its damp is measured"
    with scenarios {
  other = each("lounge-beam-heating", "nursery-beam-roof")
  with_server(() => {
    twins = set_up_twins(at_once_cottage, Leak { pipe: other, rate: 250 })
    bo = twins.bo
    twins.look_around()
    twins.be_refused()

    // This valve feeds only the first leak, but it takes hours for that to show.
    expect twins.both(game => turn(bo, game, "hot-main", "shut")).status() == 201
    move_clock(2h)

    // The first leak is just above this room, and neither has reached this cavity.
    expect twins.both(game => read_room(bo, game, "landing")).status() == 201
    expect twins.both(game => cut(bo, game, "hall-cavity")).status() == 201
    twins.look_around()
    expect twins.sources() == ["landing-beam-hot", other]
  })
}

test "no reply tells a booking at the source from any other, until its hole is cut" with scenarios {
  with_server(() => {
    twins = set_up_twins(booked_cottage, Leak { pipe: "landing-beam-cold" })
    bo = twins.bo
    for spot in ["landing-beam", "hall-cavity"] {
      expect twins.both(game => book(bo, game, spot)).status() == 201
      expect twins.both(game => book(bo, game, spot)).status() == 409
    }

    move_clock(23h)
    expect twins.both(game => cancel(bo, game, "hall-cavity")).status() == 204
    expect twins.both(game => read_room(bo, game, "landing")).int_at("readings.size") == 3
    twins.look_around()

    move_clock(1h)
    notebooks = twins.paths.map(game => bo.get("{game}/notebook"))
    expect notebooks.map(notebook => notebook.text_at("notes.4.readings.0.dripping"))
      == twins.sources()
  })
}

test "whatever fails, a team that has seen the source has used up its answer" with scenarios {
  with_server(() => {
    Session { ann, bo, cy, game } = set_up_game()
    replies = simulate(() => tasks.map_index(3, at => match at {
      0 => name_source(bo, game, "hall-beam-hot")
      1 => cy.get("{game}/report")
      else => cy.get("/games")
    }))

    power_loss()
    start([])
    if replies.any(
      reply => reply.body.contains("leak_ml_per_hour") or reply.body.contains("score")
    ) {
      expect ann.get("{game}/report").text_at("named") == "hall-beam-hot"
      expect name_source(cy, game, "hall-beam-cold").text_at("error") == "game_over"
    }
  })
}
