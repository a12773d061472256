// The route that lists a member's games, which a coach marks a class from. secrecy.stet proves what
// `Filter.keeps` and `entry_for` give away, so keep logic out of the handler.
import error
import format
import json { Json }
import system
import server/http { Request, SignedIn }
import server/members { Members }
import server/verbs { Verbs }
import ./access
import ./game { Game }
import ./games { Summary }
import ./house { Service }
import ./report
import ./state { database, Exercise }
import ./teams { Person }

pub fn add_routes(edit router: http.Router<Text>) { router.read("GET /games", list) }

pub data Filter { leak: Service?, coach_id: Text? }

// A `leak` always leaves out a game that isn't over, or the list would tell which service is
// leaking.
pub fn Filter.keeps(self, exercise: Exercise, game: Game) -> Bool {
  claim result
    == ((@coach_id is none or @coach_id == exercise.coach)
      and (@leak is none
        or game.verdict is not none
          and game.house.pipes.get(game.hidden_fault().pipe)?.service == @leak))

  if @coach_id is some(wanted) and exercise.coach != wanted { return false }
  @leak is none or game.revealed_service() == @leak
}

pub data ListedGame is Json {
  summary: format.Flat<Summary>,
  coach: Person,
  players: List<Person>,
  score: Int?,
}

pub fn entry_for(
  id: Str,
  exercise: Exercise,
  game: Game,
  accounts: Members,
  now: Moment,
) -> ListedGame {
  claim result.coach.id == exercise.coach
    and result.players.map(player => player.id) == exercise.players
    and (result.score is none) == (game.verdict is none)
    and result.score == report.on(game)?.score.total

  ListedGame {
    summary: format.Flat(games.summarize(id, exercise, game, now)),
    coach: teams.person(accounts, exercise.coach),
    players: teams.players_in(exercise, accounts),
    score: report.on(game)?.score.total,
  }
}

type PageSize = Int where 1 <= it <= 200
type IdOrMe = Text where not it.is_empty(), "must be a member's id, or me"
data Wanted { from: Text = "", limit: PageSize = 50, leak: Text?, coach: IdOrMe? }
Wanted is http.Query { null_is_none = false }  // So an empty `?leak=` or `?coach=` is refused.

data Listing { games: List<ListedGame>, next: Text? }
Listing is Json { writes_null = true }

// The library's own refusal wouldn't say what the choices are.
fn service_named(name: Str) -> Service {
  error.check_field("leak", Service.from_name(name), "must be cold, hot, heating, roof or downpipe")
}

fn list(caller: SignedIn<Text>, request: Request, wanted: Wanted) -> Listing {
  leak = wanted.leak.map(name => service_named(name))
  now = Clock.now()
  accounts = database.members()
  database.read(request, state => {
    viewer = access.viewer_for(caller)
    coach_id = wanted.coach.map(coach => if coach == "me" { viewer.id } else { coach })
    filter = Filter { leak, coach_id }
    rows = state.exercises.all_with_key(it => it.member, viewer.id).reversed()

    // By default, large teams would end a page early. The largest page is only about 1.2 MB.
    page = rows.page(wanted.from, wanted.limit, max_bytes: system.no_limit, (id, exercise) => {
      game = access.game_in(viewer, exercise)
      if filter.keeps(exercise, game) { entry_for(id, exercise, game, accounts, now) } else { none }
    })

    Listing { games: page.items, next: page.next }
  })
}
