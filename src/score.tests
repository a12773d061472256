import ./cottage { cottage, leak_in, pipe, spot, valve }
import ./site { Action }

const leak = "landing-beam-hot"

// Does the actions at the callout, and names a pipe some hours later.
fn outcome(actions: [Action], hours: Size, named: Str) -> (Bill, Score) {
  var site = Site(cottage, leak_in(leak))
  for action in actions { _ = site.apply(action) }
  site.wait_until(hours)
  site.hand_back(pipe(named))
  site.wait_until(week)
  bill = bill_for(site)
  (bill, score_for(named == leak, bill, site.holes))
}

test "the right answer at once scores 1,000, though the damage so far is still billed" {
  (bill, score) = outcome([], 0, leak)
  expect score.total == 1_000 and bill.avoidable_damage == 0 and bill.total > 0
}

test "a hole costs 25 points, or 75 if it was needless" {
  (bill, score) = outcome([:cut(spot("hall-beam")), :cut(spot("hall-cavity"))], 0, leak)
  expect bill.holes == 500 and score.lost_to_demolition == 100 and score.total == 900
}

test "the right valve holds the damage off, for a point for each 10 pounds that it costs" {
  (bill, score) = outcome([:shut(valve("hot-first"))], 41, leak)
  expect bill.avoidable_damage == 0 and bill.loss_of_use == 41 and score.total == 995
}

test "the longer the leak runs, the lower the score" {
  day = each(0..7)
  expect outcome([], 24 * day, leak).1.total > outcome([], 24 * (day + 1), leak).1.total
}

test "a wrong answer leaves the leak running for the rest of the week" {
  (bill, score) = outcome([:shut(valve("stopcock"))], 0, "landing-beam-cold")
  (unattended_bill, unattended_score) = outcome([], week, leak)
  expect bill == unattended_bill and score.total == unattended_score.total - 500
}

test "shutting the leak off at the callout does just as well as repairing it then" {
  (bill, _) = outcome([:shut(valve("stopcock"))], each(1, 100, week), leak)
  expect bill.avoidable_damage == 0 and bill.water_damage == outcome([], 0, leak).0.water_damage
}
