# Follow the Damp

Follow the Damp is an HTTP service that trains leak assessors with a weeklong detective game. A coach
picks a house, and the service hides a leak in it. The week starts when the first stain shows, which
is usually rooms away from the leak. A team takes readings, shuts valves and cuts holes, while the
water moves on in real time. Then it names the pipe, and gets the water's true path, the bill and a
score. In a booked game, only a builder cuts holes, and just one a day, so it pays to try the valves
first.

## Running it

    stet build
    tmp/main

It listens on 127.0.0.1:8080 and saves its data in data/. `HOST`, `PORT` and `DATA` change those,
and `HOSTS` lists the names that it answers to.

## A game

Ann coaches a booked game, and Bo plays. Start the server with no data, and paste these commands into
another shell, which needs curl and jq. **Each game's fault is drawn at random,** even in the same
house, so your stain, readings and report may differ from the ones that are shown.

### Start it

Both join, and Ann starts a game and adds Bo to its team. This prints `["bo"]`.

```sh
api=127.0.0.1:8080
join() { curl -s $api/join --json "{\"name\":\"$1\",\"password\":\"a long password\"}" | jq -r .token; }
ann="Authorization: Bearer $(join ann)"
bo="Authorization: Bearer $(join bo)"

new='{"style":"cottage","number":1,"cutting":"booked"}'
game=$api/games/$(curl -s $api/games -H "$ann" --json "$new" | jq -r .id)
curl -s $game/players -H "$ann" --json '{"name":"bo"}' | jq -c '[.players[].name]'
```

### Look at the house

```sh
curl -s $game/sketch -H "$bo"
```

    |===>>>=chxr==|v|===<<<=chxr========<<<=chxr========<<<=xr=======
    |-------------|c|-------------| |-------------|c|-------------|x|
    | bathroom    |h| landing     | | bedroom     |h| nursery     |d|
    |             |x|             | |             | |             | |
    |_____________| |_____________| |_____________| |_____________| |
    |===>>>=x===========>>>=chx=========>>>=chx=========vvv=x========
    |-------------|x|-------------|c|-------------|c|~~~~~~~~~~~~~|x|
    | pantry      | | kitchen     |h| hall        |h| lounge      |d|
    |             | |             | |             |x|             | |
    |_____________| |_____________| |_____________| |_____________| |

The sketch is a cross-section, and comes with a key. The arrows show which way water runs along each
beam, the letters are pipes, and `~` is a stain. Here the lounge's ceiling is stained, and the leak
could be in any beam of the house. The plan, at `/houses/cottage/1`, names every pipe and valve.

### Take a reading

Bo reads the room that has the first stain.

```sh
room=$(curl -s $game -H "$bo" | jq -r '.first_stain | split("-")[0]')
curl -s $game/readings -H "$bo" --json "{\"room\":\"$room\"}" | jq -c '.readings[]'
```

    {"spot":"lounge-ceiling","moisture_percent":67,"is_running":false}
    {"spot":"lounge-wall","moisture_percent":0,"is_running":false}
    {"spot":"lounge-floor","moisture_percent":0,"is_running":false}

A spot's `moisture_percent` is 0 when it's dry, and 100 when it can soak up no more. `is_running`
means that water is running on from it. A reading in a hole at the source also has `dripping`, which
names the faulty pipe, unless a valve has stopped the leak.

### Shut a valve and book a hole

Bo suspects the hot pipe above the landing. He shuts off the hot water and books a hole there.

```sh
note='{hour, did, at, due_hour}'
curl -s $game/valves -H "$bo" --json '{"valve":"hot-main","position":"shut"}' | jq -c "$note"
curl -s $game/bookings -H "$bo" --json '{"spot":"landing-beam"}' | jq -c "$note"
```

    {"hour":0,"did":"shut_valve","at":"hot-main","due_hour":null}
    {"hour":0,"did":"booked_hole","at":"landing-beam","due_hour":24}

A real team would now come back over the next days, and read the room again. If it's drying, that
valve feeds the leak. From hour 24, `$game/notebook` also has the reading from the builder's hole.

### Name the source

To see a report now, Bo guesses. The cottage has 37 pipes, so he'll usually be wrong.

```sh
curl -s $game/verdict -H "$bo" --json '{"source":"landing-beam-hot"}' |
  jq -r 'del(.wetted) | to_entries[] | "\(.key): \(.value)"'
```

    source: bedroom-beam-heating
    named: landing-beam-hot
    is_right: false
    leak_ml_per_hour: 441
    path: ["bedroom-beam","landing-beam","bathroom-beam","bathroom-cavity","pantry-beam","kitchen-beam","hall-beam","lounge-beam","lounge-ceiling"]
    water_ml: {"leaked":86877,"held":16472,"drained":29661,"evaporated":40744}
    holes: []
    bill: {"water_damage":4135,"avoidable_damage":2792,"loss_of_use":0,"holes":0,"total":4135}
    score: {"lost_to_wrong_source":500,"lost_to_damage":280,"lost_to_demolition":0,"total":220}

- `source` is the pipe that really leaked, and `path` is the water's way from there to the first
  stain. `wetted`, which is left out here, has every spot that the water reached, and when it did.
- `water_ml` says where the water is at the end of the week, however early the verdict came.
- `holes` is empty, since Bo answered before the builder called.
- The `bill` is in pounds. `avoidable_damage` is the part of the water damage that a repair at hour 0
  would have prevented, and the rest costs no points. `loss_of_use` is the charge for shut valves.
- The `score` starts at 1,000. Bo lost 500 for the wrong pipe, and 280 for the damage that the leak
  did in the rest of the week.

## Marking a class

Each game in `GET /games` has its `coach` and current `players`, as `/team` gives them. Once it has
a report, it also has a `score`, which is that report's total. Anyone can put a game in Ann's list
by adding her to its team, so she asks for just the ones that she coaches. She can then mark her
teams, and see how they cope with one kind of leak:

```sh
marks='.games[] | {players: [.players[].name], score}'
curl -s "$api/games?coach=me" -H "$ann" | jq -c "$marks"
curl -s "$api/games?coach=me&leak=roof" -H "$ann" | jq -c "$marks"
```

After the game above, the first prints `{"players":["bo"],"score":220}`. The second prints nothing,
since that leak wasn't in the roof.

`coach` is a member's id, or `me` for the caller, and keeps those of the caller's games which that
person coaches. An empty one gets 400. Anything else, such as a name, matches no game.

`leak` is `cold`, `hot`, `heating`, `roof` or `downpipe`, and anything else gets 400. It goes by the
pipe that really leaked, whichever one the team named. It only finds finished games, since it would
give the others away, even to their coach. A team can still answer once its week is over, so close
any game whose team never did.

A page has `limit` games, which is 50 by default and at most 200. Only the last page can be short,
and its `next` is null. To go on, pass `next` as `?from=`, with the same `coach` and `leak`. Players
can do all of this with their own lists.

A player can leave a game until it has its verdict or is closed, even once its week is over. After
that, only the coach can remove them. But deleting an account takes it off every team, finished or
not, so a trainee can still shed a mark that way. The game keeps its score.

## The rules

- **Spots.** Each room has a `ceiling`, a `wall` and a `floor`, and a hidden `beam` and `cavity`,
  where the pipes are. A spot is named like `hall-beam`, and a pipe like `hall-beam-hot`.
- **Water** moves once an hour. It soaks a spot, and then runs on as the plan shows. It dries
  slowly, and stains stay.
- **Readings** are free, and cover a room's surfaces and any holes in it.
- **Valves** cost £1 to £6 an hour while they're shut. The plan lists the ones that feed each pipe.
  The stopcock doesn't feed the heating, and nothing stops the rain in the roof or the downpipe.
- **A hole** costs £300 in a beam and £200 in a cavity. One at the source shows which pipe it is, as
  long as it's still dripping. A hole is needless if water had never reached that spot when it was
  cut.
- **Cutting** is the coach's choice, and never changes. In an `at_once` game, players cut their own
  holes, and booking or cancelling gets 409 `no_builder`. In a `booked` game, cutting gets 409
  `must_book`.
- **The builder** calls at hours 24, 48, 72, 96, 120 and 144, and cuts at most one hole each time. A
  booking takes the earliest free call that's at least 6 hours after the current hour, and the
  sketch marks it `?`. The hole is cut as that hour begins, whether or not anyone visits. It's then
  billed, judged and noted in the booker's name, even if they've left. Until then any player may
  cancel it, which frees its call and moves no other booking. Booking and cancelling cost nothing.
- **Limits.** A game takes 2,000 readings of a room, 1,000 shuttings over all of its valves, and 100
  cancellations. One more gets 409 `notebook_full`, isn't noted and costs nothing. Cutting or
  booking a hole and opening a valve count toward none of those. A team has at most 50 players, and a
  coach at most 200 games, finished or not. One more of either gets 409 `conflict`.
- **The verdict** replaces the pipe that's named, and opens the valves. If it's the wrong pipe, the
  leak runs for the rest of the week. After 168 hours, the verdict is the only move left. It drops
  the waiting bookings with no note or charge, and so does the coach's closing.
- **The score** starts at 1,000, and can go below 0. It loses 500 for the wrong pipe, 25 for a hole
  or 75 for a needless one, and 1 for each £10 of avoidable water damage and of shut valves.

## If the clock is wrong

The service trusts the machine's clock. Setting that forward makes the hours pass, with their damage
and the bill for shut valves, and can end a week early. Setting it back undoes those hours, and
reopens a week that had ended without a verdict. But a game never goes back past its last move or its
verdict, so one that's made while the clock is fast keeps the game at that later hour. A builder's
cut is undone only if its hour is.

A look never changes a game, so setting the clock back past a builder's call lets a team avoid
paying for a hole that it has seen. And a game that's started while the clock is fast stands still
once that's put right, so its coach should start another.

## Routes

| Route | Who | What it does |
|-|-|-|
| `POST /join`, `POST /login` | Anyone | Takes a `name`, which isn't an email address, and a `password`, and returns a bearer `token`, which lasts 30 days |
| `POST /logout`, `DELETE /me` | Members | Ends the session, or deletes the account |
| `GET /houses/:style/:number` | Anyone | The plan of a `cottage`, `townhouse` or `manor`, numbered 1 to 999,999 |
| `GET /houses/:style/:number/sketch` | Anyone | Its sketch |
| `POST /games` | Members | Starts a game in the house with this `style` and `number`, as its coach. Its `cutting` is `booked`, or by default `at_once` |
| `GET /games` | Members | Their games, newest first, with `coach`, `players` and any `score`. Takes `?coach=`, `?leak=`, `?limit=`, and a page's `next` as `?from=` |
| `GET /games/:id` | Coach, players | The hour, stains, holes, waiting `bookings`, shut valves and bill so far |
| `GET /games/:id/sketch`, `/team`, `/notebook` | Coach, players | The marked sketch, the people, and every move with its readings |
| `POST /games/:id/players` | Coach | Adds the player with this `name` |
| `DELETE /games/:id/players/:player` | Coach, that player | Removes the player with this id, from `/team`. For anything else, the coach gets 404 `not_on_team`. Once the game is finished, that player gets 409 `game_over` |
| `POST /games/:id/readings` | Players | Reads a `room` |
| `POST /games/:id/valves` | Players | Turns a `valve` to the `position` `shut` or `open` |
| `POST /games/:id/holes` | Players | Cuts into a `spot`, in an `at_once` game |
| `POST /games/:id/bookings` | Players | Books a hole in a `spot`, and returns a note with its `due_hour`. It may get 400 `not_hidden`, or 409 `already_cut`, `already_booked` or `no_call_left`, in that order |
| `DELETE /games/:id/bookings/:spot` | Players | Cancels a waiting booking. Anything else gets 404 `not_booked` |
| `POST /games/:id/verdict` | Players | Names the `source`, and returns the report |
| `POST /games/:id/close` | Coach | Ends the game with no answer, and returns the report |
| `GET /games/:id/report` | Coach, players | The report, once the game is over |
| `DELETE /games/:id` | Coach | Deletes the game |

A refusal has an `error` code and a `message`, which for 403 `not_your_role` says who may do that.
Another team's game gets 404 `not_found`, as if it didn't exist.

To retry a write safely, send an `idempotency-key`. For a day, a retry gets the reply that was stored
for it and nothing newer, even if its player has since left or it names a deleted account.

## What's proved

The proofs are about calls that return. The next section says where each one stops, under the same
name.

These are proved of the game's functions, for any house and any moves.
- **Paths.** Every spot that is or was damp has a path from the source, by steps that water can take
  in that house.
- **The total.** The water that leaked equals what's held, drained and evaporated, after every hour
  and in the report.
- **Escaped water.** Every hour, whichever valves are shut, each spot's water runs on and dries just
  as the plain model in src/seepage.stet says. No move changes that water, and the house dries out
  once the leak stops.
- **Valves and repairs.** The report's `leaked` counts every hour of the leak at its full rate, with
  two exceptions. Before the verdict, nothing leaks in an hour that ends with one of the faulty
  pipe's valves shut. After it, nothing leaks if the team named that pipe.
- **The bill.** The report's `bill` charges once for each hole, at its price, and for each hour that
  ended with a valve shut. Each hole costs at least 25 points. All else being equal, one more hole
  lowers the score, and more damage never raises it.
- **Bookings.** A booking gets the earliest free call that's at least 6 hours away, and can only be
  cancelled before that hour. If it's still waiting when the game reaches that hour, it's cut exactly
  once, in its booker's name and before that hour's moves. A booked game has no other holes, and
  never two from one call.
- **Damage.** Avoidable damage is never negative, so no team can do better than a repair at hour 0.
- **The answer.** There's no report before the verdict, a second verdict is refused, and only the
  faulty pipe is judged right.
- **The list.** A game's entry has its coach's and its players' ids. Its score is its report's
  total, and it has none without a report. `?leak=` keeps exactly the finished games whose faulty
  pipe is of that service, and `?coach=` exactly those whose coach has that id.
- **The secret.** Until a game is over, its fault makes no difference to its entry in the list, to
  which moves are refused and why, or to the hour that a booking gets. The overview and the sketch
  tell nothing of the fault but the stains, and which came first. A move returns readings only of
  surfaces and holes, and each shows just the water there and any drip from the faulty pipe. Booking
  and cancelling return no readings.
- **Moves.** Until the verdict or the end of the week, a game takes every move that its rules and
  limits allow. So a team can always open a shut valve. It can always cut a new hole in an `at_once`
  game, and book one in a booked game while a call is left for it. A refused move changes nothing,
  and the notebook has all the accepted ones in order. A move or a verdict is dated at the game's
  current hour.

These are proved of the routes, and trust sign-in and the store.
- **Reading a game.** A route can only read a game's moves and fault for its coach or a player.
- **Changing a game.** Only a game's players play it. Only its coach closes it, deletes it or changes
  its team, though a player may leave. A finished game loses a player only if its coach removes them,
  or their account is deleted. A game's house, fault, cutting, moves and verdict are never rewritten.
  These are also checked before each change is saved.
- **Removals.** A removal only succeeds if that person was a player in the game, and it takes them
  and nobody else off the team.

## What's only tested

Every proof about the game relies on three things that are only tested. The clock gives the right
hour, the published plan matches the game's house, and a route saves each move and sends just what
the game's functions return.

These are where each proof stops, and tests take over.
- **Paths.** The report's `path` and `wetted` show the water's paths.
- **The total.** The report gives `held`, `drained` and `evaporated` each its own share.
- **Escaped water.** Each spot holds as much as it should, and dries as fast.
- **Valves and repairs.** Each pipe is given the right valves.
- **The bill.** The exact score is right, and so are the overview's `bill_so_far` and the details in
  the report's `holes`, such as which are needless. A hole changes nothing else in a report.
- **Bookings.** A booked game's readings and report are those of an `at_once` game with the same
  cuts. The overview's `bookings` are the ones that are waiting.
- **Damage.** The report has the right amounts of damage.
- **The list.** It finds all of a member's games, in the right order and pages. People's names are
  right, and `me` is the caller.
- **The secret.** The notebook's readings tell no more than a move's do, and the wording of notes and
  refusals gives nothing away. A surface stains when it should.
- **Moves.** A refusal gives the right reason, and a note keeps the readings that its player saw.
- **Reading a game.** A route goes by the saved team. Nobody else sees the team or which house it's
  in, and an outsider can't tell that a game exists or hold its team up.
- **Removals.** A rightful removal is accepted, and a refusal or a retry gets the right reply.

These have tests and no proof at all.
- No request panics.
- The generated houses are sound, and following the damp in them finds the source.
- A room, spot, valve, pipe or service is found by its name.
- Players can act at once, and every hole that's shown is billed, whatever is still being saved.
- A move or a verdict survives a crash, and an older version's game still opens.
- Whoever can join can be put on a team, and a deleted account leaves all of its games.
- A team has at most 50 players, a coach has at most 200 games, and one change touches at most 50
  games. These three are also checked before each change is saved.

## What isn't hidden

How long a reply takes does hint at the fault, since a far leak has run for longer, and takes longer
to work out. On the server's own machine, 20 requests give a rough distance, and 1,000 give the
leak's age to about an hour.

For a day, a player who has left can still get an earlier reply again by its `idempotency-key`.

## Changing the rules

A game is saved as its moves, and its notebook and report are worked out again each time. Its plan
is generated again from the house's number. So a new price, drying rate or generator would rewrite
saved games. Tests pin one whole game, in src/pinned/, and the plans of 150 houses. If one fails,
keep the old rule for the games that were played by it, and don't update what's pinned. A booking is
saved with its hour, and the builder's cuts are worked out from the bookings.
