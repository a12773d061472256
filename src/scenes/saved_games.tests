// Games that earlier versions played or saved, which are in src/pinned/.
import server/scenarios { as_user, day, kill, move_clock, start }
import ../games { NewGame }
import ../main
import ./requests { add_player, book, cancel, cut, name_source, paths_in, refusal_in, service_in }
import ./set_up { Leak, sign_up, start_game, with_server }

// This leak fills every kind of spot, seeps through a wall, and drains out of the house.
const pinned_house = NewGame { style: :townhouse, number: 1 }
const pinned_leak = Leak { pipe: "shower-beam-hot", rate: 587 }

// Each is the hours to wait, a route and its body.
const pinned_moves: List<(Int, Text, Text)> = [
  (0, "readings", `{"room":"lounge"}`),
  (0, "holes", `{"spot":"lounge-beam"}`),
  (3, "valves", `{"valve":"heating-main","position":"shut"}`),
  (6, "holes", `{"spot":"kitchen-cavity"}`),
  (11, "valves", `{"valve":"heating-main","position":"open"}`),
  (0, "valves", `{"valve":"cold-second","position":"shut"}`),
  (24, "holes", `{"spot":"landing-cavity"}`),
  (0, "readings", `{"room":"landing"}`),
  (26, "valves", `{"valve":"hot-main","position":"shut"}`),
  (15, "readings", `{"room":"lounge"}`),
  (0, "readings", `{"room":"landing"}`),
  (0, "holes", `{"spot":"shower-beam"}`),
  (0, "valves", `{"valve":"hot-main","position":"open"}`),
  (0, "readings", `{"room":"shower"}`),
  (15, "valves", `{"valve":"stopcock","position":"shut"}`),
]

const pinned_notebook: Str = embed "../pinned/notebook.json"
const pinned_right_report: Str = embed "../pinned/right-report.json"
const pinned_wrong_report: Str = embed "../pinned/wrong-report.json"

// A game is saved as its moves, so a new price or drying rate would rewrite every saved game. If
// this fails, don't update the files. Save the new rule with each new game, and keep the old one
// for the games that were played by it.
test "a saved game has the notebook and the report that it always had" with scenarios {
  (answer, report) =
    each(("shower-beam-hot", pinned_right_report), ("shower-beam-cold", pinned_wrong_report))
  with_server(() => {
    (ann, bo) = (sign_up("ann"), sign_up("bo"))
    game = start_game(ann, pinned_house, pinned_leak)
    bo_id = add_player(ann, game, "bo").text_at("players.0.id")
    for (hours, route, body) in pinned_moves {
      move_clock(1h * hours)
      expect bo.post("{game}/{route}", body).status() == 201
    }

    move_clock(10h)
    expect name_source(bo, game, answer).status() == 200
    kill()
    move_clock(10 * day)
    start([])
    expect ann.get("{game}/notebook").body.replace(bo_id, "bo") == pinned_notebook.replace("\n", "")
    expect ann.get("{game}/report").body == report.replace("\n", "")
  })
}

// The last version without bookings wrote these, on 2027-01-07. Bo had made four moves in one game.
const old_journal: [u8] = embed "../pinned/before-bookings.journal"
const old_notebook: Str = embed "../pinned/before-bookings-notebook.json"
const old_game = "/games/066481290489d05274a2c61fe3c9d2dc"
const old_session = "Bearer [REDACTED]"

test "a game that was saved before there were bookings is at_once, and keeps its notes"
    with scenarios {
  scenarios.run(main.main, autostart: false, files: [("data/state.1", old_journal)], () => {
    move_clock(-52 * day)
    start([])
    bo = as_user("bo").with_header("authorization", old_session)
    overview = bo.get(old_game)
    expect overview.text_at("cutting") == "at_once" and overview.json_at("bookings") == "[]"
    expect refusal_in(book(bo, old_game, "hall-beam")) == "409 no_builder"
    expect refusal_in(cancel(bo, old_game, "hall-beam")) == "409 no_builder"

    notebook = old_notebook.replace("\n", "")
    expect bo.get("{old_game}/notebook").body == notebook
    expect cut(bo, old_game, "hall-beam").status() == 201
    expect bo.get("{old_game}/notebook").body.starts_with(notebook.trim_suffix(`]}`))

    report = name_source(bo, old_game, "hall-beam-hot")
    page = bo.get("/games?leak={service_in(report)}")
    expect paths_in(page) == [old_game] and page.text_at("games.0.players.0.name") == "bo"
    expect page.int_at("games.0.score") == report.int_at("score.total")
  })
}
