// Drafts a new plan for the moves that were overtaken or undone. It needs its own approval.
import io
import ./journal { Journal }
import ./plan { Draft, Move, Plan }
import ./plan_files { Name, SavedPlan }
import ./planner
import ./recheck { Standing }
import ./world { World }

// The company was in a move that has been overtaken or undone, and is still in the file.
spec fn needs_follow_up(id: Text, moves: [Move], standings: [Standing], world: World) -> Bool {
  world.companies.listed().any(company => company.id == id) and any at, move in moves {
    standings.get(at) is some(:overtaken(_) | :undone)
      and move.family.companies.any(company => company.id == id)
  }
}

fn companies_to_cover(moves: [Move], standings: [Standing], world: World) -> List<Text> {
  claim every id: Text {
    result.has(id) == needs_follow_up(id, moves, standings, world)
  }

  var ids = List<Text>()
  for at, move in moves {
    if standings[at] is not :overtaken(_) | :undone { continue }
    for done, company in move.family.companies {
      invariant every id: Text {
        ids.has(id)
          == (needs_follow_up(id, moves[..at], standings, world)
            or (world.companies.listed().any(each => each.id == id)
              and move.family.companies[..done].any(each => each.id == id)))
      }

      if world.companies.get(company.id) is not none { ids.push(company.id) }
    }
  }

  ids
}

// Plans afresh for each company of an overtaken or undone move, in whichever family it's in now.
// The plan should have no valid moves left, since this sets no room aside for them.
pub fn draft(moves: [Move], standings: [Standing], world: World) -> Draft {
  claim planner.are_justified(result.moves, world) and planner.respects_owners(result.moves, world)
  claim every id: Text {
    if needs_follow_up(id, moves, standings, world) { planner.covers(result, id, world) }
  }

  // It moves no family that those moves have nothing to do with.
  claim every move in result.moves {
    any id: Text {
      needs_follow_up(id, moves, standings, world)
        and world.companies.top_parent(id) == move.family.top
    }
  }

  planner.draft(world, companies_to_cover(moves, standings, world))
}

// The background is ignored, so that a plan which is under review isn't drafted again for it.
fn is_same_move(first: Move, second: Move) -> Bool {
  first.to == second.to
    and first.family == second.family
    and first.facts == second.facts
    and first.passed_over == second.passed_over
}

fn are_same_moves(first: [Move], second: [Move]) -> Bool {
  first.size == second.size and every at in 0..first.size { is_same_move(first[at], second[at]) }
}

// Saves the draft as ORIGINAL-followup-N, unless an earlier run has saved the same moves and none
// of them has been made. A plan never makes a move twice, even if it has been undone.
pub fn save(
  folder: io.Folder,
  journal: Journal,
  original: Name,
  take draft: Draft,
  now: Moment,
) -> SavedPlan {
  proved require plan.moves_each_once(draft.moves)

  // Whether it's new or not, the plan that's named has the moves that were drafted.
  claim if succeeds { result.plan.draft.moves.size == (old draft).moves.size }
  claim if succeeds {
    every at, move in (old draft).moves {
      Move { ..result.plan.draft.moves[at], background: move.background } == move
    }
  }

  var number = 1
  loop {
    name: Name = "{original}-followup-{number}"
    earlier = plan_files.find(folder, name)
      else return plan_files.save(folder, name, Plan { drafted: now, follows: original, draft })
    is_unused = journal.progress_of(earlier.digest).finished.is_empty()
    if is_unused and are_same_moves(earlier.plan.draft.moves, draft.moves) { return earlier }
    number += 1
  }
}
