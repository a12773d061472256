# Follow the Damp

A weeklong detective game for leak assessors, as an HTTP service. A coach picks a house, and the
service hides a leak in it. The week starts when the first stain shows, which is usually rooms away
from the leak. A team takes readings, shuts valves and cuts holes, while the water moves on in real
time. Then it names the pipe, and gets the water's true path, the bill and a score.

## Running it

    stet build
    tmp/main

It listens on 127.0.0.1:8080 and saves its data in data/. `HOST`, `PORT` and `DATA` change those,
and `HOSTS` lists the names that it answers to.

## A game

Ann coaches, and Bo plays. This needs curl and jq.

```sh
api=127.0.0.1:8080
join() { curl -s $api/join --json "{\"name\":\"$1\",\"password\":\"a long password\"}" | jq -r .token; }
ann="Authorization: Bearer $(join ann)"
bo="Authorization: Bearer $(join bo)"

game=$api/games/$(curl -s $api/games -H "$ann" --json '{"style":"cottage","number":1}' | jq -r .id)
curl -s $game/players -H "$ann" --json '{"name":"bo"}'

curl -s $game/sketch -H "$bo"
curl -s $game/readings -H "$bo" --json '{"room":"lounge"}'
curl -s $game/valves -H "$bo" --json '{"valve":"hot-main","position":"shut"}'
# Come back tomorrow, and see whether the ceiling is drying.
curl -s $game/holes -H "$bo" --json '{"spot":"landing-beam"}'
curl -s $game/verdict -H "$bo" --json '{"source":"landing-beam-hot"}' | jq
```

The sketch is a cross-section, with its key below it. Here the lounge's ceiling is stained, and the
leak could be in any beam of the house:

    |===>>>=chxr==|v|===<<<=chxr========<<<=chxr========<<<=xr=======
    |-------------|c|-------------| |-------------|c|-------------|x|
    | bathroom    |h| landing     | | bedroom     |h| nursery     |d|
    |             |x|             | |             | |             | |
    |_____________| |_____________| |_____________| |_____________| |
    |===>>>=x===========>>>=chx=========>>>=chx=========vvv=x========
    |-------------|x|-------------|c|-------------|c|~~~~~~~~~~~~~|x|
    | pantry      | | kitchen     |h| hall        |h| lounge      |d|
    |             | |             | |             |x|             | |
    |_____________| |_____________| |_____________| |_____________| |

## The rules

- **Spots.** Each room has a `ceiling`, a `wall` and a `floor`, and a hidden `beam` and `cavity`,
  where the pipes are. A spot is named like `hall-beam`, and a pipe like `hall-beam-hot`.
- **Water** moves once an hour. It soaks a spot, and then runs on as the plan shows. It dries slowly,
  and stains stay.
- **Readings** are free, and cover a room's surfaces and any holes in it.
- **Valves** cost £1 to £6 an hour while they're shut. The plan lists the ones that feed each pipe.
  The stopcock doesn't feed the heating, and nothing stops the rain in the roof or the downpipe.
- **A hole** costs £300 in a beam and £200 in a cavity. One at the source shows which pipe it is, as
  long as it's still dripping. A hole is needless if water had never reached that spot.
- **The verdict** replaces the pipe that's named, and opens the valves. If it's the wrong pipe, the
  leak runs for the rest of the week. After 168 hours, the verdict is the only move left.
- **The score** starts at 1,000, and can go below 0. It loses 500 for the wrong pipe, 25 for a hole
  or 75 for a needless one, and 1 for each £10 of avoidable water damage and of shut valves.

## Routes

| Route | Who | What it does |
|-|-|-|
| `POST /join`, `POST /login` | Anyone | Takes a `name` and a `password`, and returns a bearer `token` |
| `POST /logout`, `DELETE /me` | Members | Ends the session, or deletes the account |
| `GET /houses/:style/:number` | Anyone | The plan of a `cottage`, `townhouse` or `manor`, numbered 1 to 999,999 |
| `GET /houses/:style/:number/sketch` | Anyone | Its sketch |
| `POST /games` | Members | Starts a game in the house with this `style` and `number`, as its coach |
| `GET /games` | Members | Their games, newest first. Pass a page's `next` as `?from=` |
| `GET /games/:id` | Coach, players | The hour, stains, holes, shut valves and bill so far |
| `GET /games/:id/sketch`, `/team`, `/notebook` | Coach, players | The marked sketch, the people, and every move with its readings |
| `POST /games/:id/players` | Coach | Adds the player with this `name` |
| `DELETE /games/:id/players/:player` | Coach, that player | Removes the player with this id |
| `POST /games/:id/readings` | Players | Reads a `room` |
| `POST /games/:id/valves` | Players | Turns a `valve` to the `position` `shut` or `open` |
| `POST /games/:id/holes` | Players | Cuts into a `spot` |
| `POST /games/:id/verdict` | Players | Names the `source`, and returns the report |
| `POST /games/:id/close` | Coach | Ends the game with no answer, and returns the report |
| `GET /games/:id/report` | Coach, players | The report, once the game is over |
| `DELETE /games/:id` | Coach | Deletes the game |

A refusal has an `error` code and a `message`. To retry a write safely, send an `idempotency-key`.

## What's proved, and what isn't

Proved, for any house and any moves:
- Every spot that is or was damp has a path from the source, by steps that the plan allows, and the
  report's path is one of those. Turning its spots into names is only tested.
- The water that leaked equals what's held, drained and evaporated, after every hour and in the report.
- Until it's repaired, a leak stops in just those hours when a valve that feeds it is shut, and
  otherwise runs at its full rate. No move changes the water that has escaped. That this water keeps
  moving, and that each pipe is given the right valves, are only tested.
- A hole adds to the bill, and no spot is billed twice. All else being equal, one more hole lowers
  the score, and more damage never raises it.
- There's no report before the verdict, and a second verdict is refused. A reading shows a drip only
  from the faulty pipe. That other replies don't give the pipe away is only tested.
- A route can only read a game's house, moves and fault for its coach or a player. That trusts sign-in.

Checked before every change is saved: a game's fault, moves and verdict are never rewritten, only its
players play, and only its coach picks the team, closes it or deletes it.

Only tested: the generated houses, how fast water moves and dries, the clock, replaying a game from
its saved moves, judging the answer, the amounts in the bill and the score, that following the damp
finds the source, which route each role may use, players acting at once, and that a move survives a
crash.
