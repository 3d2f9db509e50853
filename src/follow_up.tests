import random { Rng }
import ./model { Outcome }
import ./progress { Progress }
import ./report
import ./samples { Files, Sample }

// Draws a plan whose rules test owners, a weekend's edits, and more once it has been applied.
fn draw_history(edit rng: Rng) -> (Sample, Outcome) {
  var (friday, monday) = model.draw_weekend_with_holds(edit rng)
  friday.draw_owner_cells(edit rng)
  for at, rule in friday.rules { monday.rules[at].owner = rule.owner }
  if rng.chance(0.7) { (friday.holds, monday.holds) = ([none; 2], [none; 2]) }

  var outcome = model.apply(model.full_plan(friday), friday, monday)
  outcome.end = model.draw_aftermath(edit rng, friday, outcome.end)
  (friday, outcome)
}

// Returns none if one of the plan's moves is valid again, since apply would make that first.
fn follow_up_of(friday: Sample, outcome: Outcome) -> Draft? {
  (drafted_in, world) = (friday.files().world(), outcome.end.files().world())
  moves = planner.draft(drafted_in, drafted_in.companies.ids()).moves
  var progress = Progress.new()
  for move in outcome.made { progress.add("{move.top}") }
  standings = recheck.forecast(moves, progress, world).standings
  if standings.has(:still_valid) { none } else { draft(moves, standings, world) }
}

const reason = ": the rules test its owner, which has changed"

test "under rules on owner, a follow-up moves and lists the families that a model does" {
  set_time_limit(120s)
  var rng = random.new(1), listed = 0
  for _ in 0..15_000 {
    (friday, outcome) = draw_history(edit rng)
    drafted = follow_up_of(friday, outcome) else continue
    expect model.from_plan(drafted.moves) == model.follow_up(outcome, friday)

    left = model.redirected(outcome, friday)
    expect report.left_out(drafted.left_out).filter(line => line.ends_with(reason))
      == left.map(top => "Left as it is: {top}{reason}")
    for top in left {
      expect drafted.left_out.count(entry => entry.company == "{top}") == 1
    }

    expect drafted.left_out
      .map(entry => if entry.reason is :broken_tree { "" } else { entry.company[..] })
      .is_sorted()
    listed += left.size
  }

  expect listed > 500
}

// This is about first choices, since lack of room is a reason of its own.
test "a family that has reached its approved rep only goes where the rules would send it anyway" {
  set_time_limit(120s)
  var rng = random.new(2), moved_on = 0
  for _ in 0..5000 {
    var (friday, outcome) = draw_history(edit rng)
    outcome.end.limits = [5; 3]
    drafted = follow_up_of(friday, outcome) else continue
    for move in model.from_plan(drafted.moves) {
      approved = (outcome.made + outcome.overtaken).first_where(earlier => earlier.top == move.top)
        else continue
      if outcome.end.companies[move.top].owner != approved.rep or move.rep == approved.rep {
        continue
      }

      if not move.passed_over.is_empty() { continue }

      unmoved =
        model.after_weekend(outcome.end, [:owner(move.top, friday.companies[move.top].owner)])
      expect model.rules_met(unmoved, move.top).any(rule => unmoved.reps_of(rule.to).has(move.rep))
      moved_on += 1
    }
  }

  expect moved_on > 20
}

// cy is full when a is planned for bob. Then a is given to bob by hand, without its deal, and cy
// has room. Returns a's move in the follow-up, or why it's left.
fn once_with_bob(rules: Str, region: Str = "West") -> Text {
  friday = Files {
    companies: "id,parent,owner,region\na,,ann,West\n",
    deals: "id,company,owner,stage\nd1,a,ann,new\n",
    rules: "rep,owner,region\n{rules}",
    reps: "rep,capacity\nbob,1\ncy,0\n",
  }

  moves = planner.draft(friday.world(), ["a"]).moves
  expect moves.map(move => move.to) == ["bob"]
  world = Files {
    ..friday,
    companies: "id,parent,owner,region\na,,bob,{region}\n",
    reps: "rep,capacity\nbob,1\ncy,1\n",
  }.world()

  drafted = draft(moves, recheck.forecast(moves, Progress.new(), world).standings, world)
  (drafted.moves.map(move => move.to) + report.left_out(drafted.left_out)).join("\n")
}

test "a follow-up compares first rules, leaving out only those that the move passed over" {
  left = "Left as it is: a{reason}"
  expect once_with_bob("bob,ann|bob,\n") == "bob"
  expect once_with_bob("bob,ann,\n") == left
  expect once_with_bob("bob,ann,\nbob,bob,\n") == left
  expect once_with_bob("cy,,West\nbob,ann,\n") == left
  expect once_with_bob("cy,ann,\nbob,,\n") == "bob"
  expect once_with_bob("cy,ann,\ncy,bob,\nbob,,\n") == "cy"

  // Here cy would only get the family because it has reached bob.
  expect once_with_bob("cy,,West\ncy,bob,\nbob,,\n", region: "East") == left
}
