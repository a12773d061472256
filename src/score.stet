// The bill and the score for a finished game.
import json { Json }
import ./game { week }
import ./house { Pounds }
import ./site { Hole, Site }

pub data Bill is Json {
  water_damage: Pounds,
  avoidable_damage: Pounds,  // The part of that which a repair at the callout would have prevented.
  loss_of_use: Pounds,
  holes: Pounds,
  total: Pounds,
}

// `site` is the house at the end of the week, when the leak is stopped whatever the team said.
pub fn bill_for(site: Site) -> Bill {
  claim result.holes == site.holes.sum(hole => hole.price)
  claim result.total == result.water_damage + result.loss_of_use + result.holes

  var best = Site(site.water.house, site.fault)
  best.hand_back(site.fault.pipe)
  best.wait_until(week)

  water_damage = site.water.total_damage()
  unavoidable = best.water.total_damage()

  // By this age both houses are dry.
  spec age = max(site.water.age + site.water.leaked, best.water.age + best.water.leaked)
  spec bound_to_get = site.fault.run_until_noticed(site.water.house).water.damage_at(age) / 1_000

  // So the damage by then is all that the team is billed for.
  prove water_damage == site.water.damage_at(age) / 1_000

  // The repaired house has just the damage that it was bound to get at the callout, and the team's
  // has at least that.
  prove unavoidable == bound_to_get and bound_to_get <= water_damage

  holes = site.cost_of_holes()
  Bill {
    water_damage,
    avoidable_damage: avoidable(water_damage, unavoidable),
    loss_of_use: site.loss_of_use,
    holes,
    total: water_damage + site.loss_of_use + holes,
  }
}

fn avoidable(damage: Pounds, with_repair_at_callout: Pounds) -> Pounds {
  // No team can do better than that repair. One that did would get no report.
  proved require damage >= with_repair_at_callout

  damage - with_repair_at_callout
}

// The total has no floor, or a team that had reached it could cut holes for nothing.
pub data Score is Json {
  lost_to_wrong_source: Size,
  lost_to_damage: Size,
  lost_to_demolition: Size,
  total: Int,
}

pub fn score_for(is_right: Bool, bill: Bill, holes: [Hole]) -> Score {
  claim result.total <= if is_right { 1_000 } else { 500 }

  lost_to_wrong_source = if is_right { 0 } else { 500 }
  lost_to_damage = (bill.avoidable_damage + bill.loss_of_use).ceil_div(10)
  lost_to_demolition = 25 * holes.size + 50 * holes.count(hole => hole.is_needless)
  Score {
    lost_to_wrong_source,
    lost_to_damage,
    lost_to_demolition,
    total: 1_000 - lost_to_wrong_source - lost_to_damage - lost_to_demolition,
  }
}

pub proof fn every_hole_costs_points(
  is_right: Bool,
  bill: Bill,
  fewer: [Hole],
  more: [Hole],
  hole: Hole,
) {
  require more == fewer + [hole]

  claim score_for(is_right, bill, more).total < score_for(is_right, bill, fewer).total
}

pub proof fn damage_never_earns_points(is_right: Bool, lower: Bill, higher: Bill, holes: [Hole]) {
  require lower.avoidable_damage <= higher.avoidable_damage
  require lower.loss_of_use <= higher.loss_of_use

  claim score_for(is_right, higher, holes).total <= score_for(is_right, lower, holes).total
}
