import ./model
import ./samples { Files, Rep, Sample }

fn draft_for(files: Files) -> Draft {
  now = files.world()
  draft(now, now.companies.ids())
}

fn moves_for(files: Files) -> Text {
  draft_for(files).moves.map(move => "{move.family.top}>{move.to}").join(" ")
}

test "a family goes by its top parent, and the move records why" {
  expect moves_for(Files {}) == "acme>bob bolt>bob core>cy"
  move = draft_for(Files {}).moves[0]
  expect move.family.companies.map(company => company.id) == ["acme", "acme-uk"]
  expect move.family.open_deals.map(deal => deal.id) == ["d1", "d2"]
  expect move.facts == [Fact { column: "region", value: "West", cell: "West" }]
  expect move.background == Background { name: "Acme", rule_line: 2, load: 1, capacity: 5 }
}

test "a move waits for the one that makes room, in place of overflowing" {
  files = Files {
    rules: "rep,region\nbob,West\ncy,East\nann,\n",
    reps: "rep,capacity\nann,5\nbob,3\ncy,5\n",
  }

  expect moves_for(files) == "acme>bob core>cy bolt>bob"
}

test "a family that doesn't fit goes whole to the next rule's rep, or stays" {
  reps = "rep,capacity\nann,5\nbob,1\ncy,5\n"
  overflowed = draft_for(Files { rules: "rep,region\nbob,West\ncy,\n", reps }).moves.last()
  expect overflowed is some(move) and move.family.top == "acme" and move.passed_over == ["bob"]
  expect draft_for(Files { reps }).left_out
    == [LeftOut { company: "acme", reason: :no_room(["bob"]) }]
}

test "a rep who is over capacity sheds only as much as they have to" {
  files = Files {
    companies: "id,parent,owner\na,,ann\nb,,ann\nc,,ann\n",
    rules: "rep\nann\nbob\n",
    reps: "rep,capacity\nann,2\nbob,9\n",
  }

  expect moves_for(files) == "a>bob"
}

test "two full reps don't trade" {
  files = Files {
    companies: "id,parent,owner,region\na,,cy,West\nb,,bob,East\n",
    reps: "rep,capacity\nbob,1\ncy,1\n",
  }

  expect moves_for(files) == ""
}

test "what can't be planned is listed with its reason" {
  files = Files {
    companies: "id,parent,owner,size\na,a,ann,1\nb,gone,ann,1\nc,,ann,1\nd,,ann,big\n",
    rules: "rep,size\nbob,5..\n",
  }

  expect draft_for(files).left_out.map(left => left.reason)
    == [:broken_tree, :broken_tree, :no_rule, :unreadable("size")]
}

test "a capacity has to be a whole number" {
  expect Files {
    reps: "rep,capacity\nann,{each("-1", "1.5", "99999999999999999999")}\n",
  }.world() fails _
}

test "a rep can't be listed twice, even with no capacity" {
  expect Files { reps: "rep,capacity\nann,{each("", "1")}\nann,\n" }.world() fails _
}

test "every move follows a rule and fits, and no family is left that could be placed" (
  start: Sample,
) {
  var sample = copy start
  planned = draft_for(start.files())
  for move in planned.moves {
    (top, rep) = (samples.position(move.family.top), samples.rep_named(move.to))
    expect model.rules_met(sample, top).any(rule => rule.rep == rep)
    before = copy sample
    sample.give(top, rep)
    expect sample != before and sample.load(rep) <= sample.limits[Int(rep)]
  }

  for top in 0..6 {
    if sample.top_of(top) != top { continue }
    is_left_out = planned.left_out.any(left => left.company == "{top}")
    var is_placed = false
    for rule in model.rules_met(sample, top) {
      var given = copy sample
      given.give(top, rule.rep)
      if given == sample { is_placed = true }
      if is_left_out { expect given.load(rule.rep) > sample.limits[Int(rule.rep)] }
    }

    expect is_placed or is_left_out
  }
}

test "the plan is the one that a model drafts" (sample: Sample) {
  expect model.from_plan(draft_for(sample.files()).moves) == model.full_plan(sample)
}
