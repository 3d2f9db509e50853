// Drafts a new plan for the moves that were overtaken or undone. It needs its own approval.
import io
import ./customers { Company }
import ./journal { Journal }
import ./plan { Draft, LeftOut, Move, Plan }
import ./plan_files { Name, SavedPlan }
import ./planner
import ./profile { Profile }
import ./recheck { Standing }
import ./rules
import ./world { World }

// The company was in a move that has been overtaken or undone, and is still in the file.
spec fn needs_follow_up(id: Text, moves: [Move], standings: [Standing], world: World) -> Bool {
  world.companies.listed().any(company => company.id == id) and any at, move in moves {
    standings.get(at) is some(:overtaken(_) | :undone)
      and move.family.companies.any(company => company.id == id)
  }
}

fn companies_to_cover(moves: [Move], standings: [Standing], world: World) -> List<Text> {
  claim every id: Text {
    result.has(id) == needs_follow_up(id, moves, standings, world)
  }

  var ids = List<Text>()
  for at, move in moves {
    if standings[at] is not :overtaken(_) | :undone { continue }
    for done, company in move.family.companies {
      invariant every id: Text {
        ids.has(id)
          == (needs_follow_up(id, moves[..at], standings, world)
            or (world.companies.listed().any(each => each.id == id)
              and move.family.companies[..done].any(each => each.id == id)))
      }

      if world.companies.get(company.id) is not none { ids.push(company.id) }
    }
  }

  ids
}

// A company is redirected if it has changed hands since a move recorded it, and that alone alters
// which rule it meets first. Going by the rules again could then undo what was approved, as when
// two reps trade their books.
//
// A move records whom it passed over, so their rules are left out. But if it's only the new owner
// that brings up such a rep, that rule wasn't passed over.
spec fn is_redirected_since(move: Move, was: Company, world: World) -> Bool {
  unmoved = Profile { companies: world.companies, id: was.id, supposed_owner: was.owner }
  before = rules.met_by(world.rules, unmoved)
  now = rules.rules_met(world.rules, world.companies, was.id)
  skipped = move.passed_over.filter(name => before.any(rule => rule.rep == name))
  world.companies.value(was.id, "owner") != was.owner
    and before.first_where(rule => not skipped.has(rule.rep))
      != now.first_where(rule => not skipped.has(rule.rep))
}

fn has_been_redirected(move: Move, was: Company, world: World) -> Bool {
  claim result == is_redirected_since(move, was, world)

  if world.companies.field(was.id, "owner") == was.owner { return false }
  unmoved = Profile { companies: world.companies, id: was.id, supposed_owner: was.owner }
  before = rules.matches(world.rules, unmoved).rules
  now = world.matches(was.id).rules
  skipped = move.passed_over.filter(name => before.any(rule => rule.rep == name))
  before.first_where(rule => not skipped.has(rule.rep))
    != now.first_where(rule => not skipped.has(rule.rep))
}

// A family is redirected if its top parent is, whichever of the moves recorded that company.
spec fn is_redirected(top: Text, moves: [Move], world: World) -> Bool {
  any move in moves {
    any was in move.family.companies { was.id == top and is_redirected_since(move, was, world) }
  }
}

// Returns which of these top parents' families are redirected.
fn find_redirected(tops: Set<Text>, moves: [Move], world: World) -> Set<Text> {
  claim every top: Text {
    result.has(top) == (tops.has(top) and is_redirected(top, moves, world))
  }

  var found = Set<Text>()
  for at, move in moves {
    invariant every top: Text {
      found.has(top) == (tops.has(top) and is_redirected(top, moves[..at], world))
    }

    for done, was in move.family.companies {
      invariant every top: Text {
        is_seen = is_redirected(top, moves[..at], world)
          or move.family.companies[..done].any(
            each => each.id == top and is_redirected_since(move, each, world)
          )
        found.has(top) == (tops.has(top) and is_seen)
      }

      if tops.has(was.id) and has_been_redirected(move, was, world) { found.add(was.id) }
    }
  }

  found
}

// Plans afresh for each company of an overtaken or undone move, in whichever family it's in now,
// unless that family is redirected. The plan should have no valid moves left, since this sets no
// room aside for them.
pub fn draft(moves: [Move], standings: [Standing], world: World) -> Draft {
  claim planner.are_justified(result.moves, world) and planner.respects_owners(result.moves, world)
  claim every id: Text {
    if needs_follow_up(id, moves, standings, world) {
      if world.companies.top_parent(id) is some(top)
          and is_redirected(top, moves, world)
          and not world.is_held(top) {
        result.left_out.has(LeftOut { company: top, reason: :redirected })
      } else {
        planner.covers(result, id, world)
      }
    }
  }

  claim every move in result.moves { not is_redirected(move.family.top, moves, world) }

  // It moves no family that those moves have nothing to do with.
  claim every move in result.moves {
    any id: Text {
      needs_follow_up(id, moves, standings, world)
        and world.companies.top_parent(id) == move.family.top
    }
  }

  ids = companies_to_cover(moves, standings, world)
  tops = Set.of(ids.filter_map(id => world.companies.top_parent_of(id)))
  planner.draft(world, ids, redirected: find_redirected(tops, moves, world))
}

// The background is ignored, so that a plan which is under review isn't drafted again for it.
fn is_same_move(first: Move, second: Move) -> Bool {
  first.to == second.to
    and first.family == second.family
    and first.facts == second.facts
    and first.passed_over == second.passed_over
}

fn are_same_moves(first: [Move], second: [Move]) -> Bool {
  first.size == second.size and every at in 0..first.size { is_same_move(first[at], second[at]) }
}

// Saves the draft as ORIGINAL-followup-N, unless an earlier run has saved the same moves and none
// of them has been made. A plan never makes a move twice, even if it has been undone.
pub fn save(
  folder: io.Folder,
  journal: Journal,
  original: Name,
  take draft: Draft,
  now: Moment,
) -> SavedPlan {
  proved require plan.moves_each_once(draft.moves)

  // Whether it's new or not, the plan that's named has the moves that were drafted.
  claim if succeeds { result.plan.draft.moves.size == (old draft).moves.size }
  claim if succeeds {
    every at, move in (old draft).moves {
      Move { ..result.plan.draft.moves[at], background: move.background } == move
    }
  }

  var number = 1
  loop {
    name: Name = "{original}-followup-{number}"
    earlier = plan_files.find(folder, name)
      else return plan_files.save(folder, name, Plan { drafted: now, follows: original, draft })
    is_unused = journal.progress_of(earlier.digest).finished.is_empty()
    if is_unused and are_same_moves(earlier.plan.draft.moves, draft.moves) { return earlier }
    number += 1
  }
}
