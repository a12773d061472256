// A member's list of games, with its entries, filters and pages.
import server/scenarios { TestClient, day, kill, move_clock, start }
import ../cottage { cottage }
import ./requests {
  add_player, book, close, cut, join, name_source, path_in, paths_in, player_ids, remove,
  service_in, services,
}
import ./set_up {
  Leak, Session, at_once_cottage, booked_cottage, landing_leak, post_game, set_up_game, sign_up,
  signed_in, start_game, with_server,
}

// Follows `next` until it's null, and returns the paths on each page.
fn pages_of(client: TestClient, query: Str) -> List<List<Text>> {
  var pages = List<List<Text>>(), page = client.get("/games?{query}")
  loop {
    pages.push(paths_in(page))
    if page.json_at("next") == "null" { return pages }
    page = client.get("/games?{query}&from={page.text_at("next")}")
  }
}

// At every limit, the query gives these games in this order, and only its last page is short.
fn expect_pages(client: TestClient, query: Str, paths: [Text]) {
  for limit in 1..=paths.size + 1 {
    pages = pages_of(client, "limit={limit}&{query}")
    expect pages.flat_map(page => page) == paths
    expect pages.size == max(paths.size.ceil_div(limit), 1)
    expect pages[..pages.size - 1].all(page => page.size == limit)
  }
}

test "a coach's games are listed newest first, until they're deleted" with scenarios {
  with_server(() => {
    ann = sign_up("ann")
    (older, newer) = (start_game(ann), start_game(ann))
    page = ann.get("/games?limit=1")
    expect newer.ends_with(page.text_at("games.0.id"))
    expect older.ends_with(ann.get("/games?from={page.text_at("next")}").text_at("games.0.id"))
    expect ann.delete(older).status() == 204 and ann.get(older).status() == 404
    expect ann.get("/games").int_at("games.size") == 1
  })
}

// Ann coaches six finished games, which the tests call A to F.
data Class { ann: TestClient, bo: TestClient, cy: TestClient, paths: List<Text> }

fn set_up_class() -> Class {
  Session { ann, bo, cy, game: a } = set_up_game(booked_cottage, landing_leak)
  b = start_game(ann, at_once_cottage, Leak { pipe: "bathroom-beam-roof" }, ["bo"])
  c = start_game(ann, at_once_cottage, Leak { pipe: "bathroom-beam-roof" }, ["cy"])
  d = start_game(ann, at_once_cottage, Leak { pipe: "landing-beam-heating" })
  e = start_game(ann, at_once_cottage, Leak { pipe: "nursery-beam-roof" }, ["cy"])
  f = start_game(ann, at_once_cottage, landing_leak, ["bo"])

  _ = book(bo, a, "landing-beam")
  _ = cut(bo, b, "bathroom-beam")
  _ = name_source(bo, b, "bathroom-beam-roof")
  _ = name_source(cy, c, "landing-beam-hot")
  _ = close(ann, d)
  _ = name_source(cy, e, "nursery-beam-roof")
  for room in cottage.rooms {
    for part in ["beam", "cavity"] { _ = cut(bo, f, "{room.name}-{part}") }
  }

  _ = name_source(bo, f, "landing-beam-cold")
  move_clock(30h)
  _ = name_source(cy, a, "landing-beam-hot")
  Class { ann, bo, cy, paths: [a, b, c, d, e, f] }
}

// Such as ["EC", "B"].
fn Class.pages(self, client: TestClient, query: Str) -> List<Text> {
  pages_of(client, query).map(page => page.map(path => @letter(path)).join(""))
}

fn Class.letter(self, path: Str) -> Text {
  at = @paths.find(path) else panic("the game isn't one of the six")
  "ABCDEF"[at..at + 1]
}

test "the list has each game's players and score, and is the same after a restart" with scenarios {
  with_server(() => {
    Class { ann, paths, .. } = set_up_class()
    page = ann.get("/games")
    expect paths_in(page) == paths.reversed()
    expect List.filled_by(6, at => page.int_at("games.{at}.score"))
      == [-616, 1_000, 234, 250, 975, 920]
    expect [0, 1].map(at => page.text_at("games.5.players.{at}.name")) == ["bo", "cy"]
    expect page.json_at("games.2.players") == "[]"
    for at, game in paths_in(page) {
      expect page.json_at("games.{at}.players") == ann.get("{game}/team").json_at("players")
      expect page.int_at("games.{at}.score") == ann.get("{game}/report").int_at("score.total")
    }

    for field in ["players", "score"] { expect not ann.get(paths[0]).contains(field) }
    kill()
    start([])
    expect ann.get("/games").body == page.body
  })
}

test "a player who is removed is no longer listed, and the game keeps its score" with scenarios {
  with_server(() => {
    class = set_up_class()
    Class { ann, bo, paths, .. } = class
    expect remove(ann, paths[0], player_ids(ann, paths[0])[0]).status() == 204
    page = ann.get("/games")
    expect page.int_at("games.5.players.size") == 1
    expect page.text_at("games.5.players.0.name") == "cy" and page.int_at("games.5.score") == 920
    expect class.pages(bo, "leak=hot") == ["F"]
  })
}

test "a game is listed with no score until it has a report" with scenarios {
  with_server(() => {
    (ann, dee) = (set_up_class().ann, sign_up("dee"))
    started = post_game(ann)
    for field in ["players", "score"] { expect not started.contains(field) }
    _ = add_player(ann, path_in(started), "dee")
    for stage in ["under_way", "week_over"] {
      for client in [ann, dee] {
        page = client.get("/games")
        expect page.text_at("games.0.id") == started.text_at("id")
        expect page.text_at("games.0.stage") == stage
        expect page.text_at("games.0.players.0.name") == "dee"
        expect not page.json_at("games.0").contains("score")
      }

      move_clock(7 * day)
    }
  })
}

test "the list is narrowed by the pipe that really leaked" with scenarios {
  with_server(() => {
    class = set_up_class()
    Class { ann, bo, cy, .. } = class
    expect services.flat_map(leak => class.pages(ann, "leak={leak}")) == ["", "FA", "D", "ECB", ""]
    expect ann.get("/games?leak=hot").json_at("games.1") == ann.get("/games").json_at("games.5")

    expect class.pages(ann, "leak=roof&limit=2") == ["EC", "B"]
    expect class.pages(ann, "leak=roof&limit=3") == ["ECB"]
    expect class.pages(ann, "leak=hot&limit=1") == ["F", "A"]

    expect class.pages(bo, "leak=roof") == ["B"] and class.pages(cy, "leak=roof") == ["EC"]
    expect sign_up("dee").get("/games?leak=roof").body == `{"games":[],"next":null}`
  })
}

test "a leak that isn't a service is refused, with the five that are" with scenarios {
  with_server(() => {
    ann = sign_up("ann")
    for query in [
      "leak=gas", "leak=Roof", "leak=", "leak", "leak=null", "leak=3", "leak=roof+",
      "leak=hot,roof",
    ] {
      refusal = ann.get("/games?{query}")
      expect refusal.status() == 400 and refusal.text_at("field") == "leak"
      for service in services { expect refusal.text_at("message").contains(service) }
    }
  })
}

test "a game matches no leak until it's over, even once its week is" with scenarios {
  with_server(() => {
    Session { ann, bo, game, .. } = set_up_game(booked_cottage, landing_leak)
    for _ in 0..2 {
      for client in [ann, bo] { expect paths_in(client.get("/games?leak=hot")).is_empty() }
      move_clock(7 * day)
    }

    _ = name_source(bo, game, "landing-beam-cold")
    for client in [ann, bo] { expect paths_in(client.get("/games?leak=hot")) == [game] }
  })
}

data DrawnGame { pipe: u8, is_over: Bool }

test "pages of any size give the same games, and only the last is short" (drawn: [DrawnGame; 8])
    with scenarios {
  with_server(() => {
    ann = sign_up("ann")
    var expected = Map.of(services, leak => ("leak={leak}", List<Text>()))
    for game in drawn {
      pipe = cottage.pipe_name(game.pipe % cottage.pipes.size)
      path = start_game(ann, booked_cottage, Leak { pipe })
      expected.get_or_insert("", []).insert(0, path)
      if not game.is_over { continue }
      leak = service_in(close(ann, path))
      expected.get_or_insert("leak={leak}", []).insert(0, path)
    }

    for query, paths in expected { expect_pages(ann, query, paths) }
  })
}

// Ann coaches A and B. Between them Eve started E, added Ann and Bo, and closed it.
data Intrusion {
  ann: TestClient,
  bo: TestClient,
  cy: TestClient,
  eve: TestClient,
  a: Text,
  e: Text,
  b: Text,
}

fn set_up_intrusion() -> Intrusion {
  Session { ann, bo, cy, game: a } = set_up_game(booked_cottage, landing_leak)
  _ = name_source(bo, a, "landing-beam-hot")
  eve = sign_up("eve")
  e = start_game(eve, booked_cottage, landing_leak, ["ann", "bo"])
  _ = close(eve, e)
  Intrusion {
    ann,
    bo,
    cy,
    eve,
    a,
    e,
    b: start_game(ann, booked_cottage, landing_leak, ["bo", "cy"]),
  }
}

test "each game in the list says who coaches it" with scenarios {
  with_server(() => {
    Intrusion { ann, a, e, b, .. } = set_up_intrusion()
    page = ann.get("/games")
    expect paths_in(page) == [b, e, a] and not page.json_at("games.0").contains("score")
    expect [1, 2].map(at => page.int_at("games.{at}.score")) == [234, 1_000]
    expect [0, 1, 2].map(at => page.text_at("games.{at}.coach.name")) == ["ann", "eve", "ann"]
    for at, game in paths_in(page) {
      expect page.json_at("games.{at}.coach") == ann.get("{game}/team").json_at("coach")
    }

    for reply in [ann.get(b), post_game(ann)] { expect not reply.contains("coach") }
  })
}

test "the list is narrowed to one coach's games" with scenarios {
  with_server(() => {
    Intrusion { ann, bo, cy, eve, a, e, b } = set_up_intrusion()
    ann_id = ann.get("{a}/team").text_at("coach.id")
    eve_id = ann.get("{e}/team").text_at("coach.id")
    expect pages_of(ann, "coach=me") == [[b, a]] and pages_of(ann, "coach={ann_id}") == [[b, a]]
    expect pages_of(ann, "coach={eve_id}") == [[e]]

    expect pages_of(ann, "coach=me&limit=1") == [[b], [a]]
    expect pages_of(ann, "leak=hot") == [[e, a]] and pages_of(ann, "coach=me&leak=hot") == [[a]]
    others: List<Text> = ["ann", "Me", "null", "+", ann_id[..9], "x".repeat(10_000)]
    for other in others {
      expect ann.get("/games?coach={other}").body == `{"games":[],"next":null}`
    }

    for query in ["coach=", "coach"] {
      refusal = ann.get("/games?{query}")
      expect refusal.status() == 400 and refusal.text_at("field") == "coach"
    }

    expect pages_of(bo, "coach={ann_id}") == [[b, a]] and pages_of(bo, "coach=me") == [[]]
    expect pages_of(eve, "coach={ann_id}") == [[]] and pages_of(cy, "coach={eve_id}") == [[]]
  })
}

type Colleague = ann | bo | eve
data SharedGame { coach: Colleague, asked: [Colleague; 2], is_hot: Bool, is_over: Bool }

test "whoever adds whom, a coach's pages have just their games from the caller's list" (
  drawn: [SharedGame; 6],
) with scenarios {
  with_server(() => {
    joined = Colleague.all.map(member => join(member.name))
    clients = joined.map(signed_in)
    var newest_first = List<(Text, SharedGame)>()
    for game in drawn {
      coach = clients[Int(game.coach)]
      players: List<Text> =
        game.asked.filter(member => member != game.coach).map(member => member.name)
      leak = Leak { pipe: if game.is_hot { "hall-beam-hot" } else { "hall-beam-cold" } }
      path = start_game(coach, booked_cottage, leak, players)
      if game.is_over { _ = close(coach, path) }
      newest_first.insert(0, (path, game))
    }

    for caller in Colleague.all {
      own = newest_first.filter(((_, game)) => game.coach == caller or game.asked.has(caller))
      for coach in Colleague.all {
        query = "coach={if coach == caller { "me" } else { joined[Int(coach)].text_at("id") }}"
        coached = own.filter(((_, game)) => game.coach == coach)
        hot = coached.filter(((_, game)) => game.is_hot and game.is_over)
        expect_pages(clients[Int(caller)], query, coached.map(((path, _)) => path))
        expect_pages(clients[Int(caller)], "{query}&leak=hot", hot.map(((path, _)) => path))
      }
    }
  })
}
