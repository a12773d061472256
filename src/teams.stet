// The routes for a game's team.
import error
import json { Json }
import server/http { Request, Response, SignedIn }
import server/members { Members }
import server/verbs { Verbs }
import ./access
import ./state { database, Exercise }

pub fn add_routes(edit router: http.Router<Text>) {
  router.read("GET /games/:id/team", show)
  router.write("POST /games/:id/players", add_player)
  router.write("DELETE /games/:id/players/:player", remove_player)
}

// Someone who has deleted their account has no name.
pub data Person is Json { id: Text, name: Text? }

pub fn person(accounts: Members, id: Str) -> Person { Person { id, name: accounts.get(id)?.name } }

pub fn players_in(exercise: Exercise, accounts: Members) -> List<Person> {
  exercise.players.map(id => person(accounts, id))
}

data Team is Json { coach: Person, players: List<Person> }

fn team_of(exercise: Exercise, accounts: Members) -> Team {
  Team { coach: person(accounts, exercise.coach), players: players_in(exercise, accounts) }
}

fn show(caller: SignedIn<Text>, id: Str) -> Team {
  exercise = access.exercise(database.state(), access.viewer_for(caller), id, :watch)
  team_of(exercise, database.members())
}

data NewPlayer is Json { name: Text }

fn add_player(caller: SignedIn<Text>, request: Request, id: Str, new: NewPlayer) -> Response {
  database.write(request, caller, (state, tx) => {
    var exercise = access.exercise(state, access.writer_for(tx), id, :coach)
    member = error.check_field("name", tx.members.by_name(new.name), "isn't anyone's name")
    if member.id == exercise.coach {
      fail error.conflict("A coach can't play in their own game.", code: "is_coach")
    }

    exercise.players.push_unique(member.id)
    state.exercises.put(id, exercise)
    http.json_of(200, team_of(exercise, tx.members))
  })
}

fn remove_player(caller: SignedIn<Text>, request: Request, id: Str, player: Str) -> Response {
  database.write(request, caller, (state, tx) => {
    // A removal only succeeds if that person was a player, and now isn't. Everyone else stays.
    claim if succeeds {
      (old state).exercises.row(id) is some(was)
        and state.exercises.row(id) is some(is_now)
        and was.players.has(player)
        and every member: Text {
          is_now.players.has(member) == (was.players.has(member) and member != player)
        }
    }

    viewer = access.writer_for(tx)
    var exercise = access.exercise(state, viewer, id, :remove(player))
    if access.is_too_late_to_leave(viewer, exercise) {
      fail error.conflict(
        "The game is over, so only the coach can remove you now.",
        code: "game_over",
      )
    }

    if not exercise.players.has(player) {
      fail error.new(
        404,
        "No player in this game has that id. The ids are at GET /games/:id/team.",
        code: "not_on_team",
      )
    }

    exercise.players.retain(other => other != player)
    state.exercises.put(id, exercise)
    http.empty(204)
  })
}
