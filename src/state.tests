// These tests break each rule in `State.rules` on purpose. The routes never do, so nothing else
// would notice if a rule were weakened or removed.
import server/members
import ./cottage { cottage, leak_in }

fn new_game(leak: Str = "hall-beam-hot") -> Game { Game(cottage, leak_in(leak), Moment.epoch()) }

fn coached_by(coach: Str, game: Game = new_game()) -> Exercise {
  Exercise { coach, players: ["bo", "cy"], style: :cottage, number: 1, game: Private(coach, game) }
}

// Returns whether the rules let `user_id` make this edit, when Ann coaches Bo and Cy in "g".
fn is_allowed(user_id: Str, from: Game = new_game(), make_edit: fn(edit State)) -> Bool {
  var before = State {}
  before.exercises.insert("g", coached_by("ann", from))
  is_allowed_in(before, user_id, make_edit)
}

fn is_allowed_in(before: State, user_id: Str, make_edit: fn(edit State)) -> Bool {
  var after = copy before, tx = saved_state.fake_tx(user_id, Moment.epoch())
  make_edit(edit after)
  saved_state.run_rules(before, after, edit tx)
  tx.broken_rule is none
}

test "only its coach starts or deletes a game, and it keeps that coach" {
  expect is_allowed("ann", state => state.exercises.remove("g"))
  expect not is_allowed("bo", state => state.exercises.remove("g"))
  expect is_allowed("bo", state => state.exercises.insert("h", coached_by("bo")))
  expect not is_allowed("bo", state => state.exercises.insert("h", coached_by("ann")))
  expect not is_allowed(each("ann", "bo"), state => state.exercises.put("g", coached_by("bo")))
}

test "a game's house, fault and way of cutting are never rewritten" {
  moved = each(
    coached_by("ann", new_game("hall-beam-cold")),
    coached_by("ann", Game(cottage, leak_in("hall-beam-hot"), Moment.epoch(), :booked)),
    Exercise { ..coached_by("ann"), style: :manor },
    Exercise { ..coached_by("ann"), number: 2 },
    Exercise { ..coached_by("ann"), game: Private("bo", new_game()) },
  )

  expect not is_allowed("ann", state => state.exercises.put("g", moved))
}

test "a game's moves and verdict are never taken back" {
  var played = new_game(), finished = new_game()
  _ = played.play("bo", :shut(0), Moment.epoch())
  finished.finish(none, Moment.epoch())
  for game in [played, finished] {
    expect not is_allowed("ann", from: game, state => state.exercises.put("g", coached_by("ann")))
  }
}

fn add_move(edit state: State, player: Str) {
  var game = new_game()
  _ = game.play(player, :shut(0), Moment.epoch()) catch _ { panic("the valve is open") }
  state.exercises.put("g", coached_by("ann", game))
}

test "only its players play a game, each in their own name" {
  expect is_allowed("bo", state => add_move(edit state, "bo"))
  expect not is_allowed("bo", state => add_move(edit state, "cy"))
  outsider = each("ann", "di")
  expect not is_allowed(outsider, state => add_move(edit state, outsider))
}

fn finish(edit state: State, named: Int?) {
  var game = new_game()
  game.finish(named, Moment.epoch()) catch _ { panic("the game is new") }
  state.exercises.put("g", coached_by("ann", game))
}

test "only a player names the source, and only the coach closes a game" {
  user = each("ann", "bo", "di")
  expect is_allowed(user, state => finish(edit state, 0)) == (user == "bo")
  expect is_allowed(user, state => finish(edit state, none)) == (user == "ann")
}

fn set_team(edit state: State, players: List<Text>) {
  _ = state.exercises.update("g", exercise => exercise.players = players)
}

test "only its coach changes a team, though a player may leave" {
  expect is_allowed("ann", state => set_team(edit state, ["cy", "di"]))
  expect is_allowed("bo", state => set_team(edit state, ["cy"]))
  expect not is_allowed("bo", state => set_team(edit state, ["bo"]))
  expect not is_allowed(each("bo", "di"), state => set_team(edit state, ["bo", "cy", "di"]))
}

test "a player only leaves a finished game by deleting their account" {
  (is_over, by_coach, has_account) = (each(true, false), each(true, false), each(true, false))
  var joining = saved_state.fake_tx("", Moment.epoch())
  player = members.add_account(edit joining, "dee", members.no_password(), database).id
  var tx = saved_state.fake_tx(if by_coach { "ann" } else { player }, Moment.epoch())
  if has_account { tx.members = joining.members }

  var game = new_game(), before = State {}
  if is_over { game.finish(each(some(0), none), Moment.epoch()) }
  before.exercises.insert("g", Exercise { ..coached_by("ann", game), players: [player, "cy"] })
  var after = copy before
  set_team(edit after, ["cy"])
  saved_state.run_rules(before, after, edit tx)
  expect (tx.broken_rule is none) == (not is_over or by_coach or not has_account)
}

test "a team has at most 50 players" {
  expect is_allowed("ann", state => set_team(edit state, List.filled_by(50, n => "{n}")))
  expect not is_allowed("ann", state => set_team(edit state, List.filled_by(51, n => "{n}")))
}

fn add_games(edit state: State, count: Int) {
  exercise = coached_by("ann")
  for number in 0..count { state.exercises.insert("{number}", exercise) }
}

test "a coach has at most 200 games" {
  var before = State {}
  count = each(199, 200)
  add_games(edit before, count)
  expect is_allowed_in(before, "ann", state => state.exercises.insert("g", coached_by("ann")))
    == (count == 199)
}

test "a change touches at most 50 games" {
  expect is_allowed("ann", state => add_games(edit state, 50))
  expect not is_allowed("ann", state => add_games(edit state, 51))
}

type GameCount = Int where 0 <= it <= 200

test "the rules let a member be removed from any number of games, and nobody else is" (
  coached: GameCount,
  played: GameCount,
) {
  var state = State {}, tx = saved_state.fake_tx("bo", Moment.epoch())
  (own, joined) = (Exercise { ..coached_by("bo"), players: ["cy"] }, coached_by("ann"))
  for number in 0..coached { state.exercises.insert("coached {number}", own) }
  for number in 0..played { state.exercises.insert("played {number}", joined) }

  loop {
    before = copy state
    has_more = state.remove_member(edit tx, "bo")
    saved_state.run_rules(before, state, edit tx)
    expect tx.broken_rule is none
    if not has_more { break }
  }

  expect state.exercises.all().values()
    == List.filled(played, Exercise { ..joined, players: ["cy"] })
}

test "a removed member's games are deleted, and they leave the ones that they played in" {
  var state = State {}, tx = saved_state.fake_tx("bo", Moment.epoch())
  state.exercises.insert("played", coached_by("ann"))
  state.exercises.insert("coached", Exercise { ..coached_by("bo"), players: ["cy"] })
  while state.remove_member(edit tx, "bo") {}
  expect state.exercises.all().keys() == ["played"]
  expect state.exercises.get("played")?.players == ["cy"]
}
