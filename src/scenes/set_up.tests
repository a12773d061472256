// How a scene begins. Each runs the real server on a simulated network, disk and clock.
import json
import server/saved_state
import server/scenarios { Reply, TestClient, as_user }
import ../fault { Fault, Faults, LeakRate }
import ../games { NewGame }
import ../generator
import ../main as program
import ./requests { add_player, join, path_in }

pub fn with_server(scene: fn()) { scenarios.run(program.main, scene) }

// The real limit on a change is 64 MiB, which takes tens of thousands of games, or hundreds of full
// notebooks.
pub fn with_small_changes(scene: fn()) { scenarios.run(main, scene) }

// Under any other name, this would keep the library's state when a scene restarts it, and its
// background tasks wouldn't start again.
fn main() {
  program.serve(saved_state.Options { max_change_bytes: 100_000 })
}

// A client who has the token from this reply to `join` or `log_in`.
pub fn signed_in(reply: Reply) -> TestClient { as_user(reply.text_at("name")).with_login(reply) }

pub fn sign_up(name: Str) -> TestClient { signed_in(join(name)) }

pub const at_once_cottage = NewGame { style: :cottage, number: 1 }
pub const booked_cottage = NewGame { ..at_once_cottage, cutting: :booked }

// A fault that a test plants, in place of one that's drawn at random.
pub data Leak { pipe: Text, rate: LeakRate = 400 }

pub const landing_leak = Leak { pipe: "landing-beam-hot" }

// Returns the reply. Most tests want `start_game` or `set_up_game` instead.
pub fn post_game(coach: TestClient, new: NewGame = at_once_cottage, leak: Leak? = none) -> Reply {
  if leak is some(planted) {
    house = generator.generate(new.style, new.number)
    pipe = house.find_pipe(planted.pipe) else panic("no such pipe")
    Faults.draw.answer_next(Fault { pipe, rate: planted.rate })
  }

  coach.post("/games", json.encode(new))
}

// Returns the new game's path.
pub fn start_game(
  coach: TestClient,
  new: NewGame = at_once_cottage,
  leak: Leak? = none,
  players: [Text] = [],
) -> Text {
  game = path_in(post_game(coach, new, leak))
  for name in players { expect add_player(coach, game, name).status() == 200 }
  game
}

pub data Session { ann: TestClient, bo: TestClient, cy: TestClient, game: Text }

// Ann coaches Bo and Cy.
pub fn set_up_game(new: NewGame = at_once_cottage, leak: Leak? = none) -> Session {
  (ann, bo, cy) = (sign_up("ann"), sign_up("bo"), sign_up("cy"))
  Session { ann, bo, cy, game: start_game(ann, new, leak, ["bo", "cy"]) }
}
