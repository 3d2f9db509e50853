// Works out the moves that the rules ask for.
part proofs/planner

import ./capacity { Capacity }
import ./customers { Family }
import ./plan { Background, Draft, Fact, LeftOut, Move, Reason }
import ./recheck
import ./rules { Matches, Rule, rules_met }
import ./world { World }

// The move records every field that the rule tests, with its value and the rule's cell.
spec fn records_facts(move: Move, rule: Rule, world: World) -> Bool {
  move.facts.size == rule.conditions.size and every at, fact in move.facts {
    fact.column == rule.conditions[at].column
      and fact.cell == rule.conditions[at].cell
      and world.companies.value(move.family.top, fact.column) == fact.value
  }
}

// The move is by the first rule that the family meets and whose rep has room after the earlier
// moves. It records that rule's facts, and its assumptions hold.
pub spec fn is_justified(move: Move, world: World, earlier: [Move]) -> Bool {
  met = rules_met(world.rules, world.companies, move.family.top)
  choice = move.passed_over.size
  recheck.assumptions_hold(move, world, earlier)
    and choice < met.size
    and met[choice].rep == move.to
    and records_facts(move, met[choice], world)
    and every at, rep in move.passed_over {
      rep == met[at].rep and not world.has_room(rep, move.family, earlier)
    }
}

// No family moves twice, or to a rep who has all of it already.
pub spec fn are_justified(moves: [Move], world: World) -> Bool {
  plan.moves_each_once(moves) and every at, move in moves {
    is_justified(move, world, moves[..at]) and not move.family.is_with(move.to)
  }
}

pub spec fn has_move(moves: [Move], top: Text) -> Bool { moves.any(move => move.family.top == top) }

// The family is already with a rep whom the rules name for it.
pub spec fn is_settled(family: Family, world: World) -> Bool {
  any rule in rules_met(world.rules, world.companies, family.top) { family.is_with(rule.rep) }
}

pub spec fn fits_nowhere(family: Family, world: World, made: [Move]) -> Bool {
  every rule in rules_met(world.rules, world.companies, family.top) {
    not world.has_room(rule.rep, family, made)
  }
}

// The family moves, or needs no move, or is listed and has nowhere to go.
spec fn deals_with(draft: Draft, family: Family, world: World) -> Bool {
  is_listed = draft.left_out.any(left => left.company == family.top)
  has_move(draft.moves, family.top)
    or is_settled(family, world)
    or (is_listed and fits_nowhere(family, world, draft.moves))
}

// The draft deals with this company's family, or lists the company as having none.
pub spec fn covers(draft: Draft, id: Text, world: World) -> Bool {
  top = world.companies.top_parent(id)
    else return draft.left_out.any(left => left.company == id and left.reason is :broken_tree)
  any family: Family {
    family.top == top
      and customers.is_family(family, world.companies, world.deals)
      and deals_with(draft, family, world)
  }
}

data Candidate { family: Family, matches: Matches }

// Returns which of the candidate's first `count` rules is the first to name a rep with room.
fn Candidate.first_with_room(self, count: Size, capacity: Capacity) -> Size? {
  @matches.rules.first_items(count).find_where(rule => capacity.has_room(rule.rep, @family))
}

fn Candidate.move(self, choice: Size, world: World, capacity: Capacity) -> Move {
  proved require @is_true(world) and choice < @matches.rules.size
  claim result.family == @family and result.to == @matches.rules[choice].rep
  claim result.passed_over == @matches.rules[..choice].map(earlier => earlier.rep)
  claim records_facts(result, @matches.rules[choice], world)

  rule = @matches.rules[choice]
  facts = rule.conditions.map(condition => Fact {
    column: condition.column,
    value: world.companies.field(@family.top, condition.column)
      else panic("the rule has read this field"),
    cell: condition.cell,
  })

  Move {
    to: rule.rep,
    family: @family,
    facts,
    passed_over: @matches.rules[..choice].map(earlier => earlier.rep),
    background: Background {
      name: world.companies.field(@family.top, "name"),
      rule_line: rule.line,
      load: capacity.load(rule.rep),
      capacity: capacity.limits.get(rule.rep) else panic("a rep with room has a limit"),
    },
  }
}

fn Candidate.why_not_placed(self) -> Reason {
  if @matches.unreadable is some(column) { return :unreadable(column) }
  if @matches.rules.is_empty() { :no_rule } else { :no_room(@matches.rules.map(rule => rule.rep)) }
}

// Places the family if one of its first few choices has room, and returns whether it did.
fn Candidate.place(
  self,
  choices: Size,
  world: World,
  edit capacity: Capacity,
  edit moves: List<Move>,
) -> Bool {
  proved require @is_true(world) and not has_move(moves, @family.top)
  proved require are_justified(moves, world) and world.is_counted_by(capacity, moves)
  claim are_justified(moves, world) and world.is_counted_by(capacity, moves)
  claim moves == old moves
    or (result
      and moves.last() is some(move)
      and moves == old moves + [move]
      and move.family == @family)
  claim if result { has_move(moves, @family.top) or is_settled(@family, world) }
  claim if not result and choices >= @matches.rules.size { fits_nowhere(@family, world, moves) }

  choice = @first_with_room(choices, capacity) else return false
  rep = @matches.rules[choice].rep
  if @family.is_all_with(rep) { return true }

  move = @move(choice, world, capacity)
  prove every at in 0..choice { not world.has_room(move.passed_over[at], @family, moves) }
  prove world.has_room(rep, @family, moves)
  prove @matches.rules.find_where(rule => not move.passed_over.has(rule.rep)) == choice
  prove is_justified(move, world, moves)
  proof one_more_move(moves, move, world)
  moves.push(move)
  capacity.transfer(@family, rep)
  true
}

// Returns the moves, and the positions of the candidates that couldn't be placed.
fn place_all(candidates: [Candidate], world: World) -> (List<Move>, List<Size>) {
  proved require every candidate in candidates { candidate.is_true(world) }
  proved require candidates.all_distinct(candidate => candidate.family.top)
  claim are_justified(result.0, world) and accounts_for(candidates, result.1, result.0, world)
  claim every at in result.1 { fits_nowhere(candidates[at].family, world, result.0) }

  most_choices = candidates.map(candidate => candidate.matches.rules.size).max() else 0
  var moves = List<Move>(), waiting: List<Size> = List.filled_by(candidates.size, at => at)

  // One move can make room for another, so nobody settles for a later rule until no family can be
  // placed by an earlier one.
  var capacity = world.capacity(), choices = 1
  while choices <= most_choices {
    invariant are_justified(moves, world) and world.is_counted_by(capacity, moves)
    invariant accounts_for(candidates, waiting, moves, world)

    // The last pass placed nobody, so whoever is still waiting has been tried with every rule.
    invariant if choices > most_choices {
      every at in waiting { fits_nowhere(candidates[at].family, world, moves) }
    }

    var unplaced = List<Size>()
    for done, at in waiting {
      invariant accounts_for(candidates, unplaced + waiting[done..], moves, world)
      invariant unplaced.size <= done
      invariant if unplaced.size == done and choices == most_choices {
        every other in unplaced { fits_nowhere(candidates[other].family, world, moves) }
      }

      if not candidates[at].place(choices, world, edit capacity, edit moves) { unplaced.push(at) }
    }

    if unplaced.size == waiting.size { choices += 1 }
    waiting = unplaced
  }

  (moves, waiting)
}

fn candidates_for(tops: Set<Text>, world: World) -> List<Candidate> {
  claim every candidate in result { candidate.is_true(world) and tops.has(candidate.family.top) }
  claim every top in tops { result.any(candidate => candidate.family.top == top) }
  claim result.all_distinct(candidate => candidate.family.top)

  tops.keys().sorted().map(top => Candidate {
    family: world.family(top) else panic("a top parent has a family"),
    matches: world.matches(top),
  })
}

// Plans for the families that these companies are in.
pub fn draft(world: World, company_ids: [Text]) -> Draft {
  claim are_justified(result.moves, world)
  claim every id in company_ids { covers(result, id, world) }
  claim every left in result.left_out { not has_move(result.moves, left.company) }
  claim every move in result.moves {
    any id in company_ids { world.companies.top_parent(id) == move.family.top }
  }

  var left_out = List<LeftOut>(), tops = Set<Text>()
  for done, id in company_ids {
    invariant every top: Text {
      tops.has(top)
        == any earlier in company_ids[..done] { world.companies.top_parent(earlier) == top }
    }

    invariant every left in left_out { world.companies.top_parent(left.company) is none }
    invariant every earlier in company_ids[..done] {
      world.companies.top_parent(earlier) is not none
        or left_out.any(left => left.company == earlier and left.reason is :broken_tree)
    }

    if world.companies.top_parent_of(id) is some(top) {
      tops.add(top)
    } else {
      left_out.push(LeftOut { company: id, reason: :broken_tree })
    }
  }

  candidates = candidates_for(tops, world)
  (moves, unplaced) = place_all(candidates, world)
  stuck = unplaced.map(at => LeftOut {
    company: candidates[at].family.top,
    reason: candidates[at].why_not_placed(),
  })

  drafted = Draft { moves, left_out: left_out + stuck }
  prove every candidate in candidates { deals_with(drafted, candidate.family, world) }
  prove every id in company_ids { covers(drafted, id, world) } by {
    if world.companies.top_parent(id) is some(top) { prove tops.has(top) }
  }

  drafted
}
