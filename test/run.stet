// Plays the largest game of each kind on the built server: a manor with every move that it takes.
// Then it lists the largest class. It runs in an empty folder, with the program's path in PROGRAM,
// a free port in PORT, and its address in URL.
import exec
import json { Json }
import settings
import unix
import web

data Login is Json { name: Text, password: Text }
data Joined is Json { token: Text }
data Started is Json { id: Text }
data Spot is Json { name: Text, hole_price: Int? }
data Plan is Json { spots: List<Spot> }
data Notebook is Json { notes: List<json.RawJson> }
data Bill is Json { holes: Int }
data Ledger is Json { leaked: Int, held: Int, drained: Int, evaporated: Int }
data Score is Json { total: Int }
data Report is Json { bill: Bill, water_ml: Ledger, score: Score }
data Player is Json { name: Text }
data ListedGame is Json { id: Text, players: List<Player>, score: Int }
data Listing is Json { games: List<ListedGame>, next: Text? }

const max_readings = 2_000
const max_shuttings = 1_000
const max_cancellations = 100
const calls = 6
const max_games = 200
const max_players = 50
const max_name_bytes = 64

// Starts the server, and waits until it says that it's ready.
fn start() -> exec.Child {
  program = settings.program("PROGRAM") else panic("PROGRAM isn't set")
  options = exec.Start { output: :pipe, error: :inherit, overrides: exec.any_environment() }
  :started(server) = exec.start(program, options) else panic("the server didn't start")
  if Exec.stream(server, :output)?.next() is none { panic("the server didn't start") }
  server
}

fn join(url: Url, name: Str) -> web.Client {
  var api = web.Client { site: web.site(url) }
  token =
    api.post_json<Joined>("/join", json.encode(Login { name, password: "a long password" })).token
  api.auth = web.bearer_from_secret(copy token, url)
  api
}

fn reach_limits(player: web.Client, id: Str) {
  for _ in 0..max_readings {
    _ = player.post_json<json.RawJson>("/games/{id}/readings", `{"room":"kitchen"}`)
  }

  for _ in 0..max_shuttings {
    for position in ["shut", "open"] {
      _ = player.post_json<json.RawJson>(
        "/games/{id}/valves",
        json.object().put("valve", "stopcock").put("position", position).finish(),
      )
    }
  }
}

// Returns the game's id.
fn fill_booked_game(coach: web.Client, player: web.Client, hidden: [Spot]) -> Text {
  id = coach.post_json<Started>("/games", `{"style":"manor","number":3,"cutting":"booked"}`).id
  _ = coach.post_json<json.RawJson>("/games/{id}/players", `{"name":"bo"}`)
  reach_limits(player, id)
  for _ in 0..max_cancellations {
    _ = player.post_json<json.RawJson>("/games/{id}/bookings", `{"spot":"hall-beam"}`)
    _ = player.request("/games/{id}/bookings/hall-beam", web.Request { method: "DELETE" })
  }

  for spot in hidden[..calls] {
    _ = player.post_json<json.RawJson>(
      "/games/{id}/bookings",
      json.object().put("spot", spot.name).finish(),
    )
  }

  id
}

// These entries are too large for one of the store's default pages.
fn list_largest_class(url: Url) {
  coach = join(url, "cy")
  players = List.filled_by(max_players, number => Player { name: number.zero_pad(max_name_bytes) })
  for player in players { _ = join(url, player.name) }

  var games = List<ListedGame>()
  for _ in 0..max_games {
    id = coach.post_json<Started>("/games", `{"style":"manor","number":3}`).id
    for player in players {
      _ = coach.post_json<json.RawJson>("/games/{id}/players", json.encode(player))
    }

    report = coach.post_json<Report>("/games/{id}/close", `{}`)
    games.push(ListedGame { id, players, score: report.score.total })
  }

  whole_class = Listing { games: games.reversed(), next: none }
  if coach.get_json<Listing>("/games?limit={max_games}") != whole_class
      or coach.get_json<Listing>("/games?coach=me&limit={max_games}") != whole_class {
    panic("the largest class isn't listed on one page")
  }
}

fn main() {
  url = settings.url("URL") else panic("URL isn't set")
  var server = start()
  (coach, player) = (join(url, "ann"), join(url, "bo"))
  id = coach.post_json<Started>("/games", `{"style":"manor","number":3}`).id
  _ = coach.post_json<json.RawJson>("/games/{id}/players", `{"name":"bo"}`)

  hidden =
    player.get_json<Plan>("/houses/manor/3").spots.filter(spot => spot.hole_price is not none)
  for spot in hidden {
    _ = player.post_json<json.RawJson>(
      "/games/{id}/holes",
      json.object().put("spot", spot.name).finish(),
    )
  }

  reach_limits(player, id)
  booked_id = fill_booked_game(coach, player, hidden)

  // The moves are really on the disk.
  _ = exec.stop(server, :kill, 0s)
  server = start()
  notes = coach.get_json<Notebook>("/games/{id}/notebook").notes
  if notes.size != hidden.size + max_readings + 2 * max_shuttings { panic("moves are lost") }
  if not notes.any(note => note.text().contains("dripping")) { panic("no hole shows the leak") }

  booked_notes = coach.get_json<Notebook>("/games/{booked_id}/notebook").notes
  if booked_notes.size != max_readings + 2 * (max_shuttings + max_cancellations) + calls {
    panic("a booked game's moves are lost")
  }

  closed = coach.post_json<Report>("/games/{booked_id}/close", `{}`)
  if closed.bill.holes != 0 { panic("a waiting booking is billed") }

  report = player.post_json<Report>("/games/{id}/verdict", `{"source":"attic-beam-roof"}`)
  if report.bill.holes != 18 * (300 + 200) { panic("the holes are billed wrongly") }
  Ledger { leaked, held, drained, evaporated } = report.water_ml
  if leaked == 0 or leaked != held + drained + evaporated { panic("water is missing") }

  list_largest_class(url)

  // On Windows, :term is a kill.
  stopped = exec.stop(server, :term, 10s)
  if stopped is not :exited(0) and Process.system() is not :windows {
    panic("the server didn't stop cleanly")
  }
}
