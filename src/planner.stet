// Works out the moves that the rules ask for.
part proofs/planner

import ./capacity { Capacity, gain }
import ./customers { Company, Family }
import ./plan { Background, Draft, Fact, LeftOut, Move, Reason }
import ./recheck
import ./roster { Roster }
import ./rules { Matches, Rule, rules_met }
import ./triage { Triage, lists_broken_tree, lists_holds }
import ./world { World }

// The move records every field that the rule tests, with its value and the rule's cell.
spec fn records_facts(move: Move, rule: Rule, world: World) -> Bool {
  move.facts.size == rule.conditions.size and every at, fact in move.facts {
    fact.column == rule.conditions[at].column
      and fact.cell == rule.conditions[at].cell
      and world.companies.value(move.family.top, fact.column) == fact.value
  }
}

// The reps and teams that these rules offer a family, best first.
spec fn choices_by(met: [Rule], family: Family, roster: Roster) -> [Text] {
  rule = met.last() else return []
  earlier = choices_by(met[..met.size - 1], family, roster)
  if family.companies.first_where(company => company.id == family.top) is some(top)
      and roster.is_on(top.owner, rule.rep) {
    earlier + [top.owner, rule.rep]
  } else {
    earlier + [rule.rep]
  }
}

// The move is by the family's first choice that has room after the earlier moves, and if that's a
// team, to its least full member. It records that choice's rule's facts, and its assumptions hold.
pub spec fn is_justified(move: Move, world: World, earlier: [Move]) -> Bool {
  met = rules_met(world.rules, world.companies, move.family.top)
  choices = choices_by(met, move.family, world.roster)
  taken = move.passed_over.size
  recheck.assumptions_hold(move, world, earlier)
    and taken < choices.size
    and world.is_least_full(move.to, choices[taken], move.family, earlier)
    and met.first_where(rule => not move.passed_over.has(rule.rep)) is some(chosen)
    and records_facts(move, chosen, world)
    and every at, name in move.passed_over {
      name == choices[at] and world.is_full(name, move.family, earlier)
    }
}

// No family moves twice, or to a rep who has all of it already.
pub spec fn are_justified(moves: [Move], world: World) -> Bool {
  plan.moves_each_once(moves) and every at, move in moves {
    is_justified(move, world, moves[..at]) and not move.family.is_with(move.to)
  }
}

// This is the top parent, and its owner is on its first rule's team and has room for the family.
spec fn is_entitled(top: Company, family: Family, world: World, made: [Move]) -> Bool {
  top.id == family.top
    and rules_met(world.rules, world.companies, top.id).first() is some(rule)
    and world.roster.is_on(top.owner, rule.rep)
    and world.has_room(top.owner, family, made)
}

// No move takes a family from such an owner.
pub spec fn respects_owners(moves: [Move], world: World) -> Bool {
  every at, move in moves {
    every top in world.companies.listed() {
      if is_entitled(top, move.family, world, moves[..at]) { move.to == top.owner }
    }
  }
}

pub spec fn has_move(moves: [Move], top: Text) -> Bool { moves.any(move => move.family.top == top) }

// The family is already with a rep whom the rules name for it, or whose team they name.
pub spec fn is_settled(family: Family, world: World) -> Bool {
  any rule in rules_met(world.rules, world.companies, family.top) {
    any rep: Text {
      world.roster.stands_for(rule.rep, rep) and family.is_with(rep)
    }
  }
}

pub spec fn fits_nowhere(family: Family, world: World, made: [Move]) -> Bool {
  every rule in rules_met(world.rules, world.companies, family.top) {
    world.is_full(rule.rep, family, made)
  }
}

// The family moves, or needs no move, or is listed and has nowhere to go.
spec fn deals_with(moves: [Move], left_out: [LeftOut], family: Family, world: World) -> Bool {
  is_listed = left_out.any(left => left.company == family.top)
  has_move(moves, family.top)
    or is_settled(family, world)
    or (is_listed and fits_nowhere(family, world, moves))
}

// The draft deals with this company's family, or lists its holds, or lists the company as having
// none.
pub spec fn covers(draft: Draft, id: Text, world: World) -> Bool {
  top = world.companies.top_parent(id) else return lists_broken_tree(draft.left_out, id)
  any family: Family {
    family.top == top
      and customers.is_family(family, world.companies, world.deals)
      and if world.companies.is_held(family) {
        lists_holds(draft.left_out, family, world)
      } else {
        deals_with(draft.moves, draft.left_out, family, world)
      }
  }
}

// It covers the company, unless its family is redirected and has no hold. It then lists that.
pub spec fn covers_unless_redirected(
  draft: Draft,
  id: Text,
  redirected: Set<Text>,
  world: World,
) -> Bool {
  if world.companies.top_parent(id) is some(top)
      and redirected.has(top)
      and not world.is_held(top) {
    draft.left_out.has(LeftOut { company: top, reason: :redirected })
  } else {
    covers(draft, id, world)
  }
}

// A rep or a team, and which of the family's rules offers it.
data Choice { name: Text, rule: Size }
data Candidate { family: Family, matches: Matches, choices: List<Choice> }

fn Candidate.new(take family: Family, world: World) -> Candidate {
  proved require customers.is_family(family, world.companies, world.deals)
  claim result.is_true(world) and result.family == old family

  owner = family.top_owner() else panic("a family has its top parent")
  team = world.roster.team_of(owner)
  matches = world.matches(family.top)
  var choices = List<Choice>()
  for at, rule in matches.rules {
    invariant choices.map(choice => choice.name)
      == choices_by(matches.rules[..at], family, world.roster)
    invariant follow_rules(choices, matches.rules[..at], world.roster)

    if team == rule.rep { choices.push(Choice { name: owner, rule: at }) }
    choices.push(Choice { name: rule.rep, rule: at })
  }

  Candidate { family, matches, choices }
}

// Returns the rep whom this rep's or team's name would give the family to, if any has room.
fn taker(name: Str, family: Family, world: World, capacity: Capacity) -> Text? {
  claim every made: [Move] {
    if world.is_counted_by(capacity, made) {
      if result is some(rep) {
        world.is_least_full(rep, name, family, made)
      } else {
        world.is_full(name, family, made)
      }
    }
  }

  prove every made: [Move] {
    if world.is_counted_by(capacity, made) {
      every rep: Text {
        capacity.count_with(rep, family) == world.load(rep, made) + gain(rep, family.companies, rep)
          and capacity.fits(rep, family) == world.has_room(rep, family, made)
      }
    }
  }

  if roster.is_team(name) {
    return capacity.least_full(world.roster.members_of(name), family)
  }

  if capacity.has_room(name, family) { name } else { none }
}

// Returns which of the candidate's allowed choices is the first with room, and its rep.
fn Candidate.first_with_room(
  self,
  choices_allowed: Size,
  world: World,
  capacity: Capacity,
) -> (Size, Text)? {
  claim every made: [Move] {
    if world.is_counted_by(capacity, made) {
      if result is some((at, rep)) {
        at < @choices.size
          and world.is_least_full(rep, @choices[at].name, @family, made)
          and every earlier in @choices[..at] { world.is_full(earlier.name, @family, made) }
      } else {
        choices_allowed < @choices.size
          or every choice in @choices { world.is_full(choice.name, @family, made) }
      }
    }
  }

  for at, choice in @choices.first_items(choices_allowed) {
    if taker(choice.name, @family, world, capacity) is some(rep) { return (at, rep) }
  }

  none
}

fn Candidate.move(self, choice: Size, rep: Str, world: World, capacity: Capacity) -> Move {
  proved require @is_true(world) and choice < @choices.size
  claim result.family == @family and result.to == rep
  claim result.passed_over == @choices[..choice].map(earlier => earlier.name)
  claim records_facts(result, @matches.rules[@choices[choice].rule], world)

  rule = @matches.rules[@choices[choice].rule]
  facts = rule.conditions.map(condition => Fact {
    column: condition.column,
    value: world.companies.field(@family.top, condition.column)
      else panic("the rule has read this field"),
    cell: condition.cell,
  })

  Move {
    to: rep,
    family: @family,
    facts,
    passed_over: @choices[..choice].map(earlier => earlier.name),
    background: Background {
      name: world.companies.field(@family.top, "name"),
      rule_line: rule.line,
      load: capacity.load(rep),
      capacity: capacity.limits.get(rep) else panic("a rep with room has a limit"),
      team: if roster.is_team(rule.rep) { rule.rep } else { none },
    },
  }
}

fn Candidate.why_not_placed(self) -> Reason {
  if @matches.unreadable is some(column) { return :unreadable(column) }
  if @choices.is_empty() { :no_rule } else { :no_room(@choices.map(choice => choice.name)) }
}

// Places the family if one of its first few choices has room, and returns whether it did.
fn Candidate.place(
  self,
  choices_allowed: Size,
  world: World,
  edit capacity: Capacity,
  edit moves: List<Move>,
) -> Bool {
  proved require @is_true(world) and not has_move(moves, @family.top)
  proved require not world.companies.is_held(@family)
  proved require are_justified(moves, world) and world.is_counted_by(capacity, moves)
  claim are_justified(moves, world) and world.is_counted_by(capacity, moves)
  claim moves == old moves
    or (result
      and moves.last() is some(move)
      and moves == old moves + [move]
      and move.family == @family)
  claim if result { has_move(moves, @family.top) or is_settled(@family, world) }
  claim if not result and choices_allowed >= @choices.size { fits_nowhere(@family, world, moves) }

  (choice, rep) = @first_with_room(choices_allowed, world, capacity) else return false
  if @family.is_all_with(rep) { return true }

  move = @move(choice, rep, world, capacity)
  prove every at in 0..choice { world.is_full(move.passed_over[at], @family, moves) }
  prove world.has_room(rep, @family, moves)
  prove @matches.rules.find_where(rule => not move.passed_over.has(rule.rep))
    == @choices[choice].rule
  prove is_justified(move, world, moves)
  proof one_more_move(moves, move, world)
  moves.push(move)
  capacity.transfer(@family, rep)
  true
}

// Returns the moves, and the positions of the candidates that couldn't be placed.
fn place_all(candidates: [Candidate], world: World) -> (List<Move>, List<Size>) {
  proved require every candidate in candidates { candidate.is_true(world) }
  proved require every candidate in candidates { not world.companies.is_held(candidate.family) }
  proved require candidates.all_distinct(candidate => candidate.family.top)
  claim are_justified(result.0, world) and accounts_for(candidates, result.1, result.0, world)
  claim every at in result.1 { fits_nowhere(candidates[at].family, world, result.0) }

  most_choices = candidates.map(candidate => candidate.choices.size).max() else 0
  var moves = List<Move>(), waiting: List<Size> = List.filled_by(candidates.size, at => at)

  // One move can make room for another, so nobody settles for a later choice until no family can be
  // placed by an earlier one.
  var capacity = world.capacity(), choices_allowed = 1
  while choices_allowed <= most_choices {
    invariant are_justified(moves, world) and world.is_counted_by(capacity, moves)
    invariant accounts_for(candidates, waiting, moves, world)

    // The last pass placed nobody, so whoever is still waiting has been tried with every choice.
    invariant if choices_allowed > most_choices {
      every at in waiting { fits_nowhere(candidates[at].family, world, moves) }
    }

    var unplaced = List<Size>()
    for done, at in waiting {
      invariant accounts_for(candidates, unplaced + waiting[done..], moves, world)
      invariant if unplaced.size == done and choices_allowed == most_choices {
        every other in unplaced { fits_nowhere(candidates[other].family, world, moves) }
      }

      if not candidates[at].place(choices_allowed, world, edit capacity, edit moves) {
        unplaced.push(at)
      }
    }

    if unplaced.size == waiting.size { choices_allowed += 1 }
    waiting = unplaced
  }

  (moves, waiting)
}

fn candidates_for(take families: List<Family>, world: World) -> List<Candidate> {
  proved require every family in families {
    customers.is_family(family, world.companies, world.deals)
  }

  claim result.size == (old families).size
  claim every at, candidate in result {
    candidate.is_true(world) and candidate.family == (old families)[at]
  }

  var candidates = List<Candidate>()
  for family in take families { candidates.push(Candidate(family, world)) }
  candidates
}

// Returns the moves, and lists the families that couldn't be placed.
fn place_families(take families: List<Family>, world: World) -> (List<Move>, List<LeftOut>) {
  proved require triage.are_families(families, world)
  proved require every family in families { not world.companies.is_held(family) }
  claim are_justified(result.0, world)
  claim every family in old families { deals_with(result.0, result.1, family, world) }
  claim every move in result.0 { (old families).has(move.family) }
  claim every left in result.1 {
    not has_move(result.0, left.company) and left.reason is not :on_hold(_)
  }

  candidates = candidates_for(families, world)
  (moves, waiting) = place_all(candidates, world)
  unplaced = waiting.map(at => LeftOut {
    company: candidates[at].family.top,
    reason: candidates[at].why_not_placed(),
  })

  (moves, unplaced)
}

// Companies that are in no family stay first, and the rest are in order of id.
fn in_order(take listed: List<LeftOut>) -> List<LeftOut> {
  claim every left: LeftOut { result.has(left) == (old listed).has(left) }

  listed.sort_by(left => if left.reason is :broken_tree { "" } else { left.company[..] })
  listed
}

// Plans for the families that these companies are in, and leaves any whose top parent is in
// `redirected`. Only a follow-up has those.
pub fn draft(world: World, company_ids: [Text], redirected: Set<Text> = Set()) -> Draft {
  claim are_justified(result.moves, world) and respects_owners(result.moves, world)
  claim every id in company_ids { covers_unless_redirected(result, id, redirected, world) }
  claim every move in result.moves { not redirected.has(move.family.top) }
  claim every left in result.left_out { not has_move(result.moves, left.company) }
  claim every left in result.left_out {
    if left.reason is :on_hold(why) { world.companies.is_held_for(left.company, why) }
  }

  claim every move in result.moves {
    any id in company_ids { world.companies.top_parent(id) == move.family.top }
  }

  sorted = triage.of(world, company_ids, redirected)
  spec triaged = sorted
  Triage { to_place, set_aside } = take sorted
  (moves, unplaced) = place_families(to_place, world)
  drafted = Draft { moves, left_out: in_order(set_aside + unplaced) }

  proof owners_come_first(drafted.moves, world)
  proof set_aside_stay(triaged, drafted.moves, redirected, world)
  proof all_are_covered(triaged, drafted, company_ids, redirected, world)
  drafted
}
