import ./planner
import ./progress { Progress }
import ./samples { Files, by_region }

// Replaces some text in the sample files, and returns why acme's move is overtaken.
fn why(from: Str, to: Str, start: Files = by_region) -> Text {
  moves = planner.draft(by_region.world(), ["acme"]).moves
  now = Files {
    companies: start.companies.replace(from, to),
    deals: start.deals.replace(from, to),
    rules: start.rules.replace(from, to),
    reps: start.reps.replace(from, to),
  }.world()

  forecast = recheck.forecast(moves, Progress.new(), now)
  :overtaken(obstacle) = forecast.standings[0] else return "it isn't"
  why_overtaken(moves[0], obstacle, now, forecast.capacity).join("; ")
}

test "each kind of relevant edit is named" {
  expect why("Group,,ann", "Group,,") == "company acme is now with nobody, not ann"
  expect why("Group,,", "Group,bolt,") == "company acme is now under bolt"
  expect why("acme,Acme Group,,ann,West,5200,555-0101\n", "") == "company acme is gone"
  expect why("Foods,,", "Foods,acme,") == "company bolt has joined the family"
  expect why("UK,acme,", "UK,,")
    == "company acme-uk is now independent; deal d2 is no longer an open deal of this family"
  expect why("Closed Won", "Reopened") == "deal d3 is open, and isn't in the plan"
  expect why("d1,acme,ann", "d1,acme-uk,cy")
    == "deal d1 is now at acme-uk; deal d1 is now with cy, not ann"
  expect why("West,5200", "East,5200") == `region was "West", and is now "East"`
  expect why("bob,West", "cy,West") == "the rules now choose cy"
  expect why("bob,West", "team:west,West") == "the rules now choose team:west, and bob isn't on it"
  expect why("bob,West\n", "") == "the rules now choose nobody"
  expect why("bob,5", "bob,2") == "bob would have 3 of 2"
  expect why("bob,5\n", "") == "bob has no capacity in reps.csv"
}

// The sample files, with these cells for acme, acme-uk and bolt in a column `hold`.
fn with_hold_cells(acme: Str, acme_uk: Str, bolt: Str) -> Files {
  cells = ["hold", acme, acme_uk, bolt, ""]
  var companies = ""
  for at, line in by_region.companies.lines() { companies.add("{line},{cells[at]}\n") }
  Files { ..by_region, companies }
}

test "each hold on one of the move's companies is given, in place of any other reason" {
  (from, to) = each(
    ("555-0101", "555-0199"),
    ("UK,acme,", "UK,,"),
    ("UK,acme,", "UK,gone,"),
    ("Proposal", "won"),
    ("West,5200", "East,5200"),
    ("bob,West", "cy,West"),
    ("bob,5", "bob,2"),
  )

  expect why(from, to, with_hold_cells("", "no", "")) == "company acme-uk is on hold (no)"
  expect why(from, to, with_hold_cells("audit", "0", "sale"))
    == "company acme is on hold (audit); company acme-uk is on hold (0)"
  expect why(from, to, with_hold_cells(" ", `""`, "sale")) == why(from, to)
}

test "a held company that joins the family overtakes the move as any other would" {
  expect why("Foods,,", "Foods,acme,", with_hold_cells("", "", "sale"))
    == "company bolt has joined the family"
}
