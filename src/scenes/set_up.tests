// How a scene begins. Each runs the real server on a simulated network, disk and clock.
import server/saved_state
import server/scenarios { Reply, TestClient, as_user }
import ../main as program
import ./requests { join }

pub fn with_server(scene: fn()) { scenarios.run(program.main, scene) }

// The real limit on a change is 64 MiB, which takes tens of thousands of games, or hundreds of full
// notebooks.
pub fn with_small_changes(scene: fn()) { scenarios.run(main, scene) }

// Under any other name, this would keep the library's state when a scene restarts it, and its
// background tasks wouldn't start again.
fn main() {
  program.serve(saved_state.Options { max_change_bytes: 100_000 })
}

// A client who has the token from this reply to `join` or `log_in`.
pub fn signed_in(reply: Reply) -> TestClient { as_user(reply.text_at("name")).with_login(reply) }

pub fn sign_up(name: Str) -> TestClient { signed_in(join(name)) }
