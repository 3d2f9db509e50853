import ./planner
import ./progress { Progress }
import ./samples { Files }

// Replaces some text in the sample files, and returns why acme's move is overtaken.
fn why(from: Str, to: Str) -> Text {
  start = Files {}
  moves = planner.draft(start.world(), ["acme"]).moves
  now = Files {
    companies: start.companies.replace(from, to),
    deals: start.deals.replace(from, to),
    rules: start.rules.replace(from, to),
    reps: start.reps.replace(from, to),
  }.world()

  forecast = recheck.forecast(moves, Progress.new(), now)
  :overtaken(obstacle) = forecast.standings[0] else return "it isn't"
  why_overtaken(moves[0], obstacle, now, forecast.capacity).join("; ")
}

test "each kind of relevant edit is named" {
  expect why("Acme,,ann", "Acme,,") == "company acme is now with nobody, not ann"
  expect why("Acme,,", "Acme,bolt,") == "company acme is now under bolt"
  expect why("acme,Acme,,ann,West,111\n", "") == "company acme is gone"
  expect why("Bolt,,", "Bolt,acme,") == "company bolt has joined the family"
  expect why("UK,acme,", "UK,,")
    == "company acme-uk is now independent; deal d2 is no longer an open deal of this family"
  expect why("won", "reopened") == "deal d3 is open, and isn't in the plan"
  expect why("d1,acme,ann", "d1,acme-uk,cy")
    == "deal d1 is now at acme-uk; deal d1 is now with cy, not ann"
  expect why("West,111", "East,111") == `region was "West", and is now "East"`
  expect why("bob,West", "cy,West") == "the rules now choose cy"
  expect why("bob,West", "team:west,West") == "the rules now choose team:west, and bob isn't on it"
  expect why("bob,West\n", "") == "the rules now choose nobody"
  expect why("bob,5", "bob,2") == "bob would have 3 of 2"
  expect why("bob,5\n", "") == "bob has no capacity in reps.csv"
}
