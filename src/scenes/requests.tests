// The requests that scenes send, and ways to read the replies. A `game` is its path.
import json
import server/scenarios { Reply, TestClient, anonymous, served_routes }

pub fn password_of(name: Str) -> Text { "{name} password" }

fn credentials(name: Str, password: Str) -> Text {
  json.object().put("name", name).put("password", password).finish()
}

pub fn join(name: Str) -> Reply {
  anonymous().post("/join", credentials(name, password_of(name)))
}

pub fn log_in(name: Str, password: Str) -> Reply {
  anonymous().post("/login", credentials(name, password))
}

pub fn add_player(coach: TestClient, game: Str, name: Str) -> Reply {
  coach.post("{game}/players", json.object().put("name", name).finish())
}

pub fn remove(client: TestClient, game: Str, player: Str) -> Reply {
  client.delete("{game}/players/{player}")
}

pub fn read_room(player: TestClient, game: Str, room: Str) -> Reply {
  player.post("{game}/readings", json.object().put("room", room).finish())
}

pub fn turn(player: TestClient, game: Str, valve: Str, position: Str) -> Reply {
  player.post("{game}/valves", json.object().put("valve", valve).put("position", position).finish())
}

pub fn cut(player: TestClient, game: Str, spot: Str) -> Reply {
  player.post("{game}/holes", json.object().put("spot", spot).finish())
}

pub fn book(player: TestClient, game: Str, spot: Str) -> Reply {
  player.post("{game}/bookings", json.object().put("spot", spot).finish())
}

pub fn cancel(player: TestClient, game: Str, spot: Str) -> Reply {
  player.delete("{game}/bookings/{spot}")
}

pub fn name_source(player: TestClient, game: Str, pipe: Str) -> Reply {
  player.post("{game}/verdict", json.object().put("source", pipe).finish())
}

pub fn close(coach: TestClient, game: Str) -> Reply { coach.post("{game}/close", "") }

// Every page of a game, such as "/sketch", including any that are added later.
pub fn game_pages() -> List<Text> {
  served_routes()
    .filter(((method, route)) => method == "GET" and route.contains(":id"))
    .map(((_, route)) => route.replace("/games/:id", ""))
}

// Such as "409 game_over".
pub fn refusal_in(reply: Reply) -> Text { "{reply.status()} {reply.text_at("error")}" }

// The path of the game whose id is in this field.
pub fn path_in(reply: Reply, field: Str = "id") -> Text { "/games/{reply.text_at(field)}" }

pub fn paths_in(page: Reply) -> List<Text> {
  List.filled_by(page.int_at("games.size"), at => path_in(page, "games.{at}.id"))
}

pub const services: List<Text> = ["cold", "hot", "heating", "roof", "downpipe"]

pub fn service_in(report: Reply) -> Text {
  source = report.text_at("source")
  source.cut_last('-').1 else panic("a pipe's name ends with its service")
}

pub fn player_ids(coach: TestClient, game: Str) -> List<Text> {
  team = coach.get("{game}/team")
  List.filled_by(team.int_at("players.size"), at => team.text_at("players.{at}.id"))
}
