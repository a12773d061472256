// What a team is told when its game is over.
import json { Json }
import ./game { Game }
import ./history
import ./house { Pounds, SpotId }
import ./score { Bill, Score }
import ./site { Site }
import ./water { Millilitres }

pub data Report is Json {
  source: Text,
  named: Text?,
  is_right: Bool,
  leak_ml_per_hour: Int,
  path: List<Text>,          // From the source to the first stain.
  wetted: List<WettedSpot>,  // Every spot that water reached in the week, in the order that it did.
  water_ml: Ledger,
  holes: List<ReportedHole>,
  bill: Bill,
  score: Score,
}

// `hour` is negative if water got here before the callout. Only the source has no `wetted_from`.
pub data WettedSpot { spot: Text, wetted_from: Text?, hour: Int, held_ml: Millilitres }

pub data Ledger {
  leaked: Millilitres,
  held: Millilitres,
  drained: Millilitres,
  evaporated: Millilitres,
}

pub data ReportedHole { spot: Text, hour: Int, price: Pounds, is_needless: Bool }

// Returns none until the game is over.
pub fn on(game: Game) -> Report? {
  claim (result is none) == (game.verdict is none)
  claim if result?.water_ml is some(ml) { ml.leaked == ml.held + ml.drained + ml.evaporated }

  // The answer is right only if it's the faulty pipe itself.
  claim if result is some(report) {
    report.is_right == (game.verdict?.named == game.hidden_fault().pipe)
      and report.source == game.house.pipe_name(game.hidden_fault().pipe)
      and report.leak_ml_per_hour == game.hidden_fault().rate
  }

  // The leak ran at its full rate whenever its own valves and its own repair didn't stop it.
  claim if result is some(report) and game.verdict is some(verdict) {
    if game.hidden_fault().run_until_noticed(game.house) returns callout {
      report.water_ml.leaked
        == report.leak_ml_per_hour
          * game.hours_leaked(game.timeline(verdict.hour), callout.water.age)
    }
  }

  // Each hole that was cut is billed once and costs points, and so does each hour of a shut valve.
  claim if result is some(report) and game.verdict is some(verdict) {
    timeline = game.timeline(verdict.hour)
    cuts = history.cuts(timeline)
    report.bill.holes == history.cost_of_holes(game.house, timeline)
      and report.bill.loss_of_use == history.loss_of_use(game.house, timeline, verdict.hour)
      and report.bill.total
        == report.bill.water_damage + report.bill.loss_of_use + report.bill.holes
      and report.holes.size == cuts.size
      and (every spot in cuts { cuts.count_of(spot) == 1 })
      and 10 * report.score.total
        <= 10 * ((if report.is_right { 1_000 } else { 500 }) - 25 * cuts.size)
          - report.bill.avoidable_damage
          - report.bill.loss_of_use
  }

  site = try game.final_site()
  (house, water, named) = (game.house, site.water, game.verdict?.named)
  is_right = named == site.fault.pipe
  bill = score.bill_for(site)
  Report {
    source: house.pipe_name(site.fault.pipe),
    named: named.map(pipe => house.pipe_name(pipe)),
    is_right,
    leak_ml_per_hour: site.fault.rate,
    path: true_path(site).map(spot => house.spot_name(spot)),
    wetted: wetted_spots(site),
    water_ml: Ledger {
      leaked: water.leaked,
      held: water.held(),
      drained: water.drained,
      evaporated: water.evaporated,
    },
    holes: site.holes.map(hole => ReportedHole {
      spot: house.spot_name(hole.spot),
      hour: hole.hour,
      price: hole.price,
      is_needless: hole.is_needless,
    }),
    bill,
    score: score.score_for(is_right, bill, site.holes),
  }
}

fn true_path(site: Site) -> [SpotId] {
  claim water.is_path(
    site.water.house,
    result,
    site.water.house.pipes[site.fault.pipe].spot,
    site.first_stain,
  )

  site.water.patches[site.first_stain].trail
}

fn wetted_spots(site: Site) -> List<WettedSpot> {
  house = site.water.house
  age_at_callout = site.water.age - site.hour
  var wetted = List<WettedSpot>()
  for id, patch in site.water.patches {
    if not patch.was_reached() { continue }
    wetted.push(WettedSpot {
      spot: house.spot_name(id),
      wetted_from: patch.trail.get(patch.trail.size - 2).map(spot => house.spot_name(spot)),
      hour: patch.reached_at - age_at_callout,
      held_ml: patch.held,
    })
  }

  wetted.sort_by(spot => spot.hour)
  wetted
}
