// The stored data, and the rules that every change to it has to pass.
import server/private_rows { Private }
import server/saved_state { Tx }
import server/store
import ./game { Game }
import ./generator { HouseNumber, Style }

pub const max_games_coached = 200
pub const max_players = 50

// A change rewrites the whole of each game that it touches, and other writers wait for it.
const max_games_per_change = 50

// A game, and the people who take part in it, by their members' ids. The game's owner is its
// coach, and it can only be read through access.stet.
pub data Exercise {
  coach: Text,
  players: List<Text> = [],
  style: Style,
  number: HouseNumber,
  game: Private<Game>,
}

pub fn Exercise.with_game(self, take game: Game) -> Exercise {
  Exercise { ..self, game: Private(@coach, game) }
}

fn Exercise.has_same_house(self, other: Exercise) -> Bool {
  @style == other.style and @number == other.number
}

pub data ExerciseIndexes { coach: store.Index<Text>, member: store.Index<Text> }

pub ExerciseIndexes is store.Indexes<Text, Exercise> {
  fn add_keys(edit self, _id: Text, exercise: Exercise) {
    claim every key: Text {
      @coach.has(key) == ((old @coach).has(key) or key == exercise.coach)
    }

    @coach.add(exercise.coach)
    @member.add(exercise.coach)
    for player in exercise.players { @member.add(player) }
  }
}

pub type State {
  pub exercises: store.Table<Text, Exercise, store.InMemory, ExerciseIndexes> = store.Table(),
}

pub State is store.Tables

pub const database = saved_state.Database<State>.new()

// Deletes some of the games that a removed member coached, or else takes them off some teams. Their
// moves stay in the notebooks. Any coach can add anyone, so there's no limit to a member's games.
// The library calls this as that member, in one change after another, until it returns false.
pub fn State.remove_member(edit self, edit tx: Tx, _member_id: Str) -> Bool {
  // Only someone with no account may leave a finished game. The library has deleted the account by
  // now, but the proof of that rule can't know so without this test.
  if tx.members.get(tx.user_id) is not none { panic("a removed member has no account") }

  State { exercises: _ } = self  // A new table won't compile until it's listed here.
  coached = @exercises.all_with_key(it => it.coach, tx.user_id).limit(max_games_per_change).keys()
  for id in coached { @exercises.remove(id) }
  if not coached.is_empty() { return true }

  played = @exercises.all_with_key(it => it.member, tx.user_id).limit(max_games_per_change).keys()
  for id in played {
    _ = @exercises.update(id, exercise => exercise.players.retain(player => player != tx.user_id))
  }

  not played.is_empty()
}

pub State is saved_state.Stored {
  keeps_members = true

  fn rules(before: State, after: State, edit tx: Tx) {
    State { exercises } = after  // A new table won't compile until it's listed here.

    owned_by_coach = tx.keeps_rule(
      "only its coach starts or deletes a game, and it keeps that coach",
      is_owned_by_coach(before, after, tx),
    )
    proved require owned_by_coach

    past_kept = tx.keeps_rule(
      "a game's house, fault, moves and verdict are never rewritten",
      is_past_kept(before, after),
    )
    proved require past_kept

    played_by_team = tx.keeps_rule(
      "only its players play a game, and only its coach closes it",
      is_played_by_team(before, after, tx),
    )
    proved require played_by_team

    team_set_by_coach = tx.keeps_rule(
      "only its coach changes a team, though a player may leave",
      is_team_set_by_coach(before, after, tx),
    )
    proved require team_set_by_coach

    finished_team_kept = tx.keeps_rule(
      "a player only leaves a finished game by deleting their account",
      is_finished_team_kept(before, after, tx),
    )
    proved require finished_team_kept

    team_fits = exercises.all_new_values(
      before.exercises,
      row => row.players.size,
      size => size <= max_players,
    )
    tx.guard_rule("a team has at most 50 players", team_fits, message: "The team is full.")

    games_changed = count_changes(before, after)
    tx.guard_rule("a change touches at most 50 games", games_changed <= max_games_per_change)

    within_quota = exercises.count_by(it => it.coach, tx.user_id) <= max_games_coached
    tx.guard_rule(
      "a coach has at most 200 games",
      within_quota,
      message: "You coach too many games. Delete one first.",
    )
  }
}

fn is_owned_by_coach(before: State, after: State, tx: Tx) -> Bool {
  after.exercises.all_changes(before.exercises, (_, earlier, later) => {
    match (earlier?.coach, later?.coach) {
      (some(old_coach), some(new_coach)) => old_coach == new_coach
      (some(coach), none) | (none, some(coach)) => coach == tx.user_id
      (none, none) => true
    }
  })
}

fn is_past_kept(before: State, after: State) -> Bool {
  all_game_edits(before, after, (was, is_now, earlier, later) => {
    is_now.has_same_house(was) and later.follows(earlier)
  })
}

fn is_played_by_team(before: State, after: State, tx: Tx) -> Bool {
  all_game_edits(before, after, (was, _, earlier, later) => {
    may_add_moves_and_verdict(tx.user_id, was, earlier, later)
  })
}

fn may_add_moves_and_verdict(user_id: Str, exercise: Exercise, earlier: Game, later: Game) -> Bool {
  new_moves = later.moves.last_items(max(later.moves.size - earlier.moves.size, 0))
  is_player = exercise.players.has(user_id)
  may_finish = if later.verdict?.named is none { user_id == exercise.coach } else { is_player }
  new_moves.all(move => move.player == user_id and is_player)
    and (later.verdict == earlier.verdict or may_finish)
}

fn is_team_set_by_coach(before: State, after: State, tx: Tx) -> Bool {
  all_edits(before, after, (was, is_now) => {
    was.coach == tx.user_id
      or is_now.players == was.players
      or is_now.players == was.players.filter(player => player != tx.user_id)
  })
}

fn is_finished_team_kept(before: State, after: State, tx: Tx) -> Bool {
  has_account = tx.members.get(tx.user_id) is not none
  all_edits(before, after, (was, is_now) => {
    was.coach == tx.user_id
      or not has_account
      or is_now.players == was.players
      or is_now.game.read(private_rows.read_as(was.coach)) is some(game) and game.verdict is none
  })
}

// Whether the rule holds for each row that was edited. It isn't asked about one that was added or
// removed.
fn all_edits(before: State, after: State, rule: fn(Exercise, Exercise) -> Bool) -> Bool {
  after.exercises.all_changes(before.exercises, (_, earlier, later) => {
    (some(was), some(is_now)) = (earlier, later) else return true
    rule(was, is_now)
  })
}

// Whether the rule holds for each row whose house or game was edited. It's given the row before and
// after, and then the game in each. One pass covers both, since every pass copies the whole game.
fn all_game_edits(
  before: State,
  after: State,
  rule: fn(Exercise, Exercise, Game, Game) -> Bool,
) -> Bool {
  all_edits(before, after, (was, is_now) => {
    if is_now.has_same_house(was) and is_now.game == was.game { return true }
    reader = private_rows.read_as(was.coach)
    was.game.read(reader) is some(earlier)
      and is_now.game.read(reader) is some(later)
      and rule(was, is_now, earlier, later)
  })
}

fn count_changes(before: State, after: State) -> Int {
  var count = 0
  _ = after.exercises.all_changes(before.exercises, (_, _, _) => {
    count += 1
    true
  })

  count
}
