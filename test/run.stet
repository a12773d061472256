// Plays the largest game on the built server: a manor with every reading, shutting and hole that it
// takes. It runs in an empty folder, with the program's path in PROGRAM, a free port in PORT, and
// its address in URL.
import exec
import json { Json }
import settings
import unix
import web

data Login is Json { name: Text, password: Text }
data Joined is Json { token: Text }
data Started is Json { id: Text }
data Spot is Json { name: Text, hole_price: Int? }
data Plan is Json { spots: List<Spot> }
data Notebook is Json { notes: List<json.RawJson> }
data Bill is Json { holes: Int }
data Ledger is Json { leaked: Int, held: Int, drained: Int, evaporated: Int }
data Report is Json { bill: Bill, water_ml: Ledger }

const max_readings = 2_000
const max_shuttings = 1_000

// Starts the server, and waits until it says that it's ready.
fn start() -> exec.Child {
  program = settings.program("PROGRAM") else panic("PROGRAM isn't set")
  options = exec.Start { output: :pipe, error: :inherit, overrides: exec.any_environment() }
  :started(server) = exec.start(program, options) else panic("the server didn't start")
  if Exec.stream(server, :output)?.next() is none { panic("the server didn't start") }
  server
}

fn join(url: Url, name: Str) -> web.Client {
  var api = web.Client { site: web.site(url) }
  token =
    api.post_json<Joined>("/join", json.encode(Login { name, password: "a long password" })).token
  api.auth = web.bearer_from_secret(copy token, url)
  api
}

fn main() {
  url = settings.url("URL") else panic("URL isn't set")
  var server = start()
  (coach, player) = (join(url, "ann"), join(url, "bo"))
  id = coach.post_json<Started>("/games", `{"style":"manor","number":3}`).id
  _ = coach.post_json<json.RawJson>("/games/{id}/players", `{"name":"bo"}`)

  hidden =
    player.get_json<Plan>("/houses/manor/3").spots.filter(spot => spot.hole_price is not none)
  for spot in hidden {
    _ = player.post_json<json.RawJson>(
      "/games/{id}/holes",
      json.object().put("spot", spot.name).finish(),
    )
  }

  for _ in 0..max_readings {
    _ = player.post_json<json.RawJson>("/games/{id}/readings", `{"room":"kitchen"}`)
  }

  for _ in 0..max_shuttings {
    for position in ["shut", "open"] {
      _ = player.post_json<json.RawJson>(
        "/games/{id}/valves",
        json.object().put("valve", "stopcock").put("position", position).finish(),
      )
    }
  }

  // The moves are really on the disk.
  _ = exec.stop(server, :kill, 0s)
  server = start()
  notes = coach.get_json<Notebook>("/games/{id}/notebook").notes
  if notes.size != hidden.size + max_readings + 2 * max_shuttings { panic("moves are lost") }
  if not notes.any(note => note.text().contains("dripping")) { panic("no hole shows the leak") }

  report = player.post_json<Report>("/games/{id}/verdict", `{"source":"attic-beam-roof"}`)
  if report.bill.holes != 18 * (300 + 200) { panic("the holes are billed wrongly") }
  Ledger { leaked, held, drained, evaporated } = report.water_ml
  if leaked == 0 or leaked != held + drained + evaporated { panic("water is missing") }

  // On Windows, :term is a kill.
  stopped = exec.stop(server, :term, 10s)
  if stopped is not :exited(0) and Process.system() is not :windows {
    panic("the server didn't stop cleanly")
  }
}
