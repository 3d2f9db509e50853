// What README.md and NOTES.md say, worked out slowly and without the program's code.
import random { Rng }
import ./plan { Move }
import ./samples { Assignee, Position, Region, Rep, Sample, SampleDeal, SampleRule, Staff, Team }

pub type WeekendEdit =
  | parent(Position, Position?)
  | owner(Position, Rep)
  | region(Position, Region)
  | staff(Position, Staff)
  | deal(Position, SampleDeal)
  | rule(Position, SampleRule)
  | limit(Rep, Position)
  | team(Rep, Team?)
  | hold(Position, Position?)

pub fn after_weekend(friday: Sample, edits: [WeekendEdit]) -> Sample {
  var sample = copy friday
  for change in edits {
    match change {
      :parent(id, parent) => sample.companies[id].parent = parent
      :owner(id, rep) => sample.companies[id].owner = rep
      :region(id, region) => sample.companies[id].region = region
      :staff(id, staff) => sample.companies[id].staff = staff
      :deal(id, deal) => sample.deals[id % 4] = deal
      :rule(at, rule) => sample.rules[at % 3] = rule
      :limit(rep, limit) => sample.limits[Int(rep)] = limit
      :team(rep, team) => sample.teams[Int(rep)] = team
      :hold(at, id) => sample.holds[at % 2] = id
    }
  }

  sample
}

// Returns a Friday's files, and Monday's. A capacity always changes, since that's what makes the
// order of the moves matter.
pub fn draw_weekend(edit rng: Rng) -> (Sample, Sample) {
  friday = samples.draw(edit rng)
  other = samples.draw(edit rng)
  var edits: List<WeekendEdit> = [:limit(Rep.all[rng.below(3)], 1 + rng.below(3))]
  for _ in 0..rng.below(3) {
    id: Position = rng.below(6)
    company = other.companies[id]
    edits.push(match rng.below(7) {
      0 => :parent(id, company.parent)
      1 => :owner(id, company.owner)
      2 => :region(id, company.region)
      3 => :staff(id, company.staff)
      4 => :deal(id, other.deals[id % 4])
      5 => :team(Rep.all[id % 3], other.teams[id % 3])
      else => :rule(id, other.rules[id % 3])
    })
  }

  (friday, after_weekend(friday, edits))
}

// The same, with holds that are there all weekend, or are cleared or set during it.
pub fn draw_weekend_with_holds(edit rng: Rng) -> (Sample, Sample) {
  var (friday, monday) = draw_weekend(edit rng)
  if rng.chance(0.5) { friday.holds = samples.draw_holds(edit rng) }
  monday.holds = if rng.chance(0.3) { friday.holds } else { samples.draw_holds(edit rng) }
  (friday, monday)
}

// Returns the files once a few rows have been put back as they were on Friday, given to any rep,
// closed or moved elsewhere.
pub fn draw_aftermath(edit rng: Rng, friday: Sample, applied: Sample) -> Sample {
  other = samples.draw(edit rng)
  var edits = List<WeekendEdit>()
  for _ in 0..1 + rng.below(4) {
    id: Position = rng.below(6)
    edits.push(match rng.below(6) {
      0 => :owner(id, friday.companies[id].owner)
      1 => :owner(id, other.companies[id].owner)
      2 => :parent(id, other.companies[id].parent)
      3 => :deal(id, friday.deals[id % 4])
      4 => :deal(id, SampleDeal { ..friday.deals[id % 4], is_open: false })
      else => :deal(id, other.deals[id % 4])
    })
  }

  after_weekend(applied, edits)
}

// Returns the rules that a company meets, as far as the first that needs a number it hasn't got.
pub fn rules_met(sample: Sample, id: Position) -> List<SampleRule> {
  company = sample.companies[id]
  var met = List<SampleRule>()
  for rule in sample.rules {
    if (rule.region else company.region) != company.region { continue }
    if (rule.owner else company.owner) != company.owner { continue }
    if rule.staff is some(range) {
      match company.staff {
        :number(count) => if count < (range.low else 0) or count > (range.high else 5) { continue }
        :blank => continue
        :words => break
      }
    }

    met.push(rule)
  }

  met
}

fn fits(sample: Sample, top: Position, rep: Rep) -> Bool {
  var moved = copy sample
  moved.give(top, rep)
  moved.load(rep) <= sample.limits[Int(rep)]
}

// `tested` is the columns that the chosen rule looked at.
pub data ModelMove {
  top: Position,
  rep: Rep,
  team: Text?,
  tested: List<Text>,
  passed_over: List<Assignee>,
}

pub fn from_plan(moves: [Move]) -> List<ModelMove> {
  moves.map(move => ModelMove {
    top: samples.position(move.family.top),
    rep: samples.rep_named(move.to),
    team: move.background.team,
    tested: move.facts.map(fact => fact.column),
    passed_over: move.passed_over.map(name => samples.assignee_named(name)),
  })
}

// Returns a family's choices, best first, each with the rule that gives it.
fn choices_for(sample: Sample, top: Position) -> List<(Assignee, SampleRule)> {
  owner = sample.companies[top].owner
  var choices = List<(Assignee, SampleRule)>()
  for rule in rules_met(sample, top) {
    if rule.to is :team(team) and sample.teams[Int(owner)] == team {
      choices.push((:rep(owner), rule))
    }

    choices.push((rule.to, rule))
  }

  choices
}

// Shares are in sixtieths, which every capacity here divides. The reps come in order of name.
fn least_full(sample: Sample, top: Position, assignee: Assignee) -> Rep? {
  sample.reps_of(assignee).filter(rep => fits(sample, top, rep)).min_by(rep => {
    var moved = copy sample
    moved.give(top, rep)
    60 * moved.load(rep) / sample.limits[Int(rep)]
  })
}

// Plans for the families that these companies are in.
pub fn draft(start: Sample, ids: [Position]) -> List<ModelMove> {
  var sample = copy start, moves = List<ModelMove>(), placed = Set<Int>()
  for count in 1..=6 {
    for _ in 0..6 {
      for top in 0..6 {
        if placed.has(top) or not ids.any(id => start.top_of(id) == top) { continue }
        if start.has_hold_under(top) { continue }
        choices = choices_for(start, top)
        at = choices.first_items(count)
            .find_where(choice => least_full(sample, top, choice.0) is not none)
          else continue
        (assignee, rule) = choices[at]
        rep = least_full(sample, top, assignee) else panic("it has room")
        placed.add(top)
        before = copy sample
        sample.give(top, rep)
        if sample == before { continue }

        var tested = List<Text>()
        if rule.region is not none { tested.push("region") }
        if rule.staff is not none { tested.push("staff") }
        if rule.owner is not none { tested.push("owner") }
        passed_over = choices[..at].map(earlier => earlier.0)
        team: Text? = if rule.to is :team(_) { rule.to.written() } else { none }
        moves.push(ModelMove { top, rep, team, tested, passed_over })
      }
    }
  }

  moves
}

pub fn full_plan(sample: Sample) -> List<ModelMove> { draft(sample, [0, 1, 2, 3, 4, 5]) }

// README.md's list of what a move assumes.
fn allows(move: ModelMove, friday: Sample, now: Sample) -> Bool {
  top = move.top
  for id in 0..6 {
    if friday.top_of(id) != top and now.top_of(id) != top { continue }
    if now.is_held(id) { return false }
    (was, company) = (friday.companies[id], now.companies[id])
    if (was.parent, was.owner) != (company.parent, company.owner) { return false }
  }

  for id in 0..4 {
    (was, deal) = (friday.deals[id], now.deals[id])
    is_involved = (was.is_open and friday.top_of(was.company) == top)
      or (deal.is_open and now.top_of(deal.company) == top)
    if is_involved and was != deal { return false }
  }

  // Monday's fields still have to pass Friday's rule.
  approved = choices_for(friday, top)[move.passed_over.size].1
  if rules_met(Sample { ..now, rules: [approved; 3] }, top).is_empty() { return false }
  met = rules_met(now, top)
  chosen = met.first_where(rule => not move.passed_over.has(rule.to)) else return false
  now.reps_of(chosen.to).has(move.rep) and fits(now, top, move.rep)
}

// `made` is in the order that the moves are made, and `end` is the files afterward.
pub data Outcome { made: List<ModelMove>, overtaken: List<ModelMove>, end: Sample }

// Goes round and round the plan that was drafted on Friday, and is never interrupted.
pub fn apply(moves: [ModelMove], friday: Sample, monday: Sample) -> Outcome {
  var outcome = Outcome { made: [], overtaken: copy moves, end: monday }
  for _ in 0..6 {
    for move in moves {
      if outcome.made.has(move) or not allows(move, friday, outcome.end) { continue }
      outcome.end.give(move.top, move.rep)
      outcome.made.push(move)
      outcome.overtaken.retain(other => other != move)
    }
  }

  outcome
}

// Something that the move gave a new owner is back with Friday's, and isn't a closed deal.
fn is_undone(move: ModelMove, friday: Sample, now: Sample) -> Bool {
  var moved = copy friday
  moved.give(move.top, move.rep)
  for id, was in friday.companies {
    if moved.companies[id] != was and now.companies[id].owner == was.owner { return true }
  }

  for id, was in friday.deals {
    deal = now.deals[id]
    if moved.deals[id] != was and deal.is_open and deal.owner == was.owner { return true }
  }

  false
}

// The moves that are overtaken or undone.
pub fn outstanding(outcome: Outcome, friday: Sample) -> List<ModelMove> {
  outcome.overtaken + outcome.made.filter(move => is_undone(move, friday, outcome.end))
}

// The top parents of the families that now have a company of an outstanding move.
fn tops_to_follow_up(outcome: Outcome, friday: Sample) -> List<Position> {
  ids: List<Position> = [0, 1, 2, 3, 4, 5]
  moves = outstanding(outcome, friday)
  covered = ids.filter(id => moves.any(move => friday.top_of(id) == move.top))
  ids.filter(top => covered.any(id => outcome.end.top_of(id) == top))
}

// Those of them that have no hold, and whose change of owner alone alters their first rule.
pub fn redirected(outcome: Outcome, friday: Sample) -> List<Position> {
  tops_to_follow_up(outcome, friday).filter(top => {
    move = (outcome.made + outcome.overtaken).first_where(move => friday.top_of(top) == move.top)
      else return false
    unchanged = after_weekend(outcome.end, [:owner(top, friday.companies[top].owner)])
    var was = rules_met(unchanged, top), now = rules_met(outcome.end, top)
    for rule in rules_met(unchanged, top) {
      if not move.passed_over.has(rule.to) { continue }
      was.retain(other => other.to != rule.to)
      now.retain(other => other.to != rule.to)
    }

    was.first() != now.first() and not outcome.end.has_hold_under(top)
  })
}

pub fn follow_up(outcome: Outcome, friday: Sample) -> List<ModelMove> {
  left = redirected(outcome, friday)
  draft(outcome.end, tops_to_follow_up(outcome, friday).filter(top => not left.has(top)))
}

// What `loads` prints, if the files will be `end` once the plan has been applied.
pub fn loads(now: Sample, end: Sample) -> Text {
  var text = ""
  for rep in Rep.all {
    (after, limit) = (end.load(rep), now.limits[Int(rep)])
    text.add(rep.name)
    if now.teams[Int(rep)] is some(team) { text.add(" (team:{team.name})") }
    text.add(": {now.load(rep)} now, {after} after, capacity {limit}")
    text.add(if after > limit { ", over by {after - limit}\n" } else { "\n" })
  }

  text + "yan (team:red): 0 now, 0 after, capacity 0\nzed (team:blue): 0 now, 0 after, capacity 0\n"
}
