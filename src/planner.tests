import random
import ./model
import ./samples { Files, Rep, Sample, by_region }

fn draft_for(files: Files) -> Draft {
  now = files.world()
  draft(now, now.companies.ids())
}

fn moves_for(files: Files) -> Text {
  draft_for(files).moves.map(move => "{move.family.top}>{move.to}").join(" ")
}

test "a family goes by its top parent, and the move records why" {
  expect moves_for(by_region) == "acme>bob bolt>bob core>cy"
  move = draft_for(by_region).moves[0]
  expect move.family.companies.map(company => company.id) == ["acme", "acme-uk"]
  expect move.family.open_deals.map(deal => deal.id) == ["d1", "d2"]
  expect move.facts == [Fact { column: "region", value: "West", cell: "West" }]
  expect move.background == Background { name: "Acme Group", rule_line: 2, load: 1, capacity: 5 }
}

test "a move waits for the one that makes room, in place of overflowing" {
  files = Files {
    ..by_region,
    rules: "rep,region\nbob,West\ncy,East\nann,\n",
    reps: "rep,capacity\nann,5\nbob,3\ncy,5\n",
  }

  expect moves_for(files) == "acme>bob core>cy bolt>bob"
}

test "a family that doesn't fit goes whole to the next rule's rep, or stays" {
  reps = "rep,capacity\nann,5\nbob,1\ncy,5\n"
  overflowed =
    draft_for(Files { ..by_region, rules: "rep,region\nbob,West\ncy,\n", reps }).moves.last()
  expect overflowed is some(move) and move.family.top == "acme" and move.passed_over == ["bob"]
  expect draft_for(Files { ..by_region, reps }).left_out
    == [LeftOut { company: "acme", reason: :no_room(["bob"]) }]
}

test "a rep who is over capacity sheds only as much as they have to" {
  files = Files {
    ..by_region,
    companies: "id,parent,owner\na,,ann\nb,,ann\nc,,ann\n",
    rules: "rep\nann\nbob\n",
    reps: "rep,capacity\nann,2\nbob,9\n",
  }

  expect moves_for(files) == "a>bob"
}

test "two full reps don't trade" {
  files = Files {
    ..by_region,
    companies: "id,parent,owner,region\na,,cy,West\nb,,bob,East\n",
    reps: "rep,capacity\nbob,1\ncy,1\n",
  }

  expect moves_for(files) == ""
}

// One team has every family.
fn for_team(companies: Str, reps: Str) -> Files {
  Files {
    companies: "id,parent,owner\n{companies}",
    deals: "id,company,owner,stage\n",
    rules: "rep\nteam:west\n",
    reps: "rep,capacity,team\n{reps}",
  }
}

test "a team's families go to whoever would be least full, and a tie goes by name" {
  files = for_team("a,,\nb,,\nc,,\nd,,\ne,,\n", "cy,2,west\nbob,4,west\nann,0,west\ndee,99,\n")
  expect moves_for(files) == "a>bob b>bob c>cy d>bob e>bob"
}

test "a share counts the family, and the companies of it that the rep has already only once" {
  expect moves_for(for_team("a,,\nz,,bob\n", "ann,1,west\nbob,9,west\n")) == "a>bob"
  expect moves_for(for_team("a,,\na2,a,bob\n", "ann,3,west\nbob,4,west\n")) == "a>bob"
}

test "shares are compared exactly, however large the capacities" {
  reps = "ann,{Int.max_value() - 1},west\nbob,{Int.max_value()},west\n"
  expect moves_for(for_team("a,,\na2,a,\na3,a,\n", reps)) == "a>bob"
}

test "a family stays with its top parent's owner, or is brought there, if they're on the team" {
  files = for_team("a,,ann\nb,,ann\nb2,b,bob\nc,,ann\n", "ann,4,west\nbob,99,west\n")
  expect moves_for(files) == "b>ann"
  expect moves_for(Files { ..files, deals: "{files.deals}d,c,bob,new\n" }) == "b>ann c>ann"
}

test "a family waits for room with its top parent's owner before it goes to their team" {
  files = for_team("a,,ann\na2,a,bob\nb,,cy\nb2,b,ann\n", "ann,2,west\nbob,9,west\n")
  expect moves_for(files) == "b>bob a>ann"
}

test "an owner with no room is passed over for their team, ahead of a later rule" {
  files = Files {
    ..for_team("a,,ann\nb,,ann\nc,,ann\n", "ann,1,west\nbob,1,west\ncy,9,\n"),
    rules: "rep\nteam:west\ncy\n",
  }

  expect moves_for(files) == "a>bob b>cy"
  expect draft_for(files).moves.map(move => move.passed_over.join(" ")) == ["ann", "ann team:west"]
}

test "a team with nobody, or nobody with a capacity, has no room" {
  expect draft_for(for_team("a,,cy\n", each("ann,5,east\n", "ann,,west\n"))).left_out
    == [LeftOut { company: "a", reason: :no_room(["team:west"]) }]
}

test "a rep who is named like a team is on none" {
  files = for_team("a,,team:west\n", "team:west,{each(0, 9)},west\nann,1,west\n")
  expect moves_for(files) == "a>ann" and draft_for(files).moves[0].passed_over.is_empty()
}

test "what can't be planned is listed with its reason" {
  files = Files {
    ..by_region,
    companies: "id,parent,owner,size\na,a,ann,1\nb,gone,ann,1\nc,,ann,1\nd,,ann,big\n",
    rules: "rep,size\nbob,5..\n",
  }

  expect draft_for(files).left_out.map(left => left.reason)
    == [:broken_tree, :broken_tree, :no_rule, :unreadable("size")]
}

// bob takes any family, and has room for two more companies.
fn all_for_bob(companies: Str) -> Files {
  Files {
    ..by_region,
    companies: "id,parent,owner,hold\n{companies}",
    rules: "rep\nbob\n",
    reps: "rep,capacity\nbob,2\n",
  }
}

fn held(company: Str, why: Str) -> LeftOut { LeftOut { company, reason: :on_hold(why) } }

test "a hold on any company keeps its whole family, even if that one needs no new owner" {
  owner = each("ann", "bob")
  expect draft_for(all_for_bob("a,,{owner},audit\nb,a,ann,\n"))
    == Draft { left_out: [held("a", "audit")] }
  expect draft_for(all_for_bob("a,,ann,\nb,a,{owner},audit\n"))
    == Draft { left_out: [held("b", "audit")] }
}

test "each held company is listed by its own id, and its family takes no room" {
  planned = draft_for(all_for_bob("z,a,ann,sale\na,,ann,audit\nb,,ann,\nc,,ann,\nd,,ann,\n"))
  expect planned.moves.map(move => move.family.top) == ["b", "c"]
  expect planned.left_out
    == [held("a", "audit"), LeftOut { company: "d", reason: :no_room(["bob"]) }, held("z", "sale")]
}

test "a hold is listed in place of a number that can't be read, and for the whole family" {
  files = Files {
    ..by_region,
    companies: "id,parent,owner,size,hold\na,,ann,big,\nb,a,ann,1,audit\nc,,ann,big,\n",
    rules: "rep,size\nbob,5..\n",
  }

  expect draft(files.world(), ["a", "c"]).left_out
    == [held("b", "audit"), LeftOut { company: "c", reason: :unreadable("size") }]
}

test "a capacity has to be a whole number" {
  expect Files {
    ..by_region,
    reps: "rep,capacity\nann,{each("-1", "1.5", "99999999999999999999")}\n",
  }.world() fails _
}

test "a rep can't be listed twice, even with no capacity" {
  expect Files { ..by_region, reps: "rep,capacity\nann,{each("", "1")}\nann,\n" }.world() fails _
}

test "every move follows a rule and fits, and no family is left that could be placed" (
  start: Sample,
) {
  var sample = copy start
  planned = draft_for(start.files())
  for move in planned.moves {
    (top, rep) = (samples.position(move.family.top), samples.rep_named(move.to))
    expect model.rules_met(sample, top).any(rule => sample.reps_of(rule.to).has(rep))
    before = copy sample
    sample.give(top, rep)
    expect sample != before and sample.load(rep) <= sample.limits[Int(rep)]
  }

  for top in 0..6 {
    if sample.top_of(top) != top or sample.has_hold_under(top) { continue }
    is_left_out = planned.left_out.any(left => left.company == "{top}")
    var is_placed = false
    for rep in model.rules_met(start, top).flat_map(rule => sample.reps_of(rule.to)) {
      var given = copy sample
      given.give(top, rep)
      if given == sample { is_placed = true }
      if is_left_out { expect given.load(rep) > sample.limits[Int(rep)] }
    }

    expect is_placed or is_left_out
  }
}

test "no family is taken from an owner who is on its first rule's team and has room" {
  var rng = random.new(1), taken = 0
  for _ in 0..3000 {
    var sample = samples.draw(edit rng)
    for move in model.from_plan(draft_for(sample.files()).moves) {
      owner = sample.companies[move.top].owner
      first = model.rules_met(sample, move.top)[0].to
      if move.rep != owner and first is :team(_) and sample.reps_of(first).has(owner) {
        var kept = copy sample
        kept.give(move.top, owner)
        expect kept.load(owner) > sample.limits[Int(owner)]
        taken += 1
      }

      sample.give(move.top, move.rep)
    }
  }

  expect taken > 100
}

test "a held company is listed just once, and nothing else in its family is moved or listed" {
  var rng = random.new(1)
  for _ in 0..3000 {
    sample = Sample { ..samples.draw(edit rng), holds: samples.draw_holds(edit rng) }
    planned = draft_for(sample.files())
    for id in 0..6 {
      reasons = planned.left_out.filter(left => left.company == "{id}").map(left => left.reason)
      top = sample.top_of(id) else {
        expect reasons == [:broken_tree]
        continue
      }

      if sample.has_hold_under(top) {
        expect reasons == if sample.is_held(id) { [Reason.on_hold("audit {id}")] } else { [] }
        expect planned.moves.all(move => move.family.top != "{top}")
      } else {
        expect reasons.all(reason => reason is not :on_hold(_))
      }
    }

    expect planned.left_out
      .filter(left => left.reason is not :broken_tree)
      .map(left => left.company)
      .is_sorted()
  }
}

test "the plan is the one that a model drafts" (sample: Sample) {
  expect model.from_plan(draft_for(sample.files()).moves) == model.full_plan(sample)
}
