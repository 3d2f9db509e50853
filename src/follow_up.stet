// Drafts a new plan for the moves that were overtaken. It needs its own approval.
import io
import ./plan { Draft, Move, Plan }
import ./plan_files { Name, SavedPlan }
import ./planner
import ./recheck { Standing }
import ./world { World }

// Plans afresh for each company of an overtaken move, in whichever family it's in now. The plan
// should have no valid moves left, since this sets no room aside for them.
pub fn draft(moves: [Move], standings: [Standing], world: World) -> Draft {
  var ids = List<Text>()
  for at, move in moves {
    if standings[at] is not :overtaken(_) { continue }
    for company in move.family.companies {
      if world.companies.get(company.id) is not none { ids.push(company.id) }
    }
  }

  planner.draft(world, ids)
}

// The background is ignored, so that a plan which is under review isn't drafted again for it.
fn is_same_move(first: Move, second: Move) -> Bool {
  first.to == second.to
    and first.family == second.family
    and first.facts == second.facts
    and first.passed_over == second.passed_over
}

fn are_same_moves(first: [Move], second: [Move]) -> Bool {
  first.size == second.size and every at in 0..first.size { is_same_move(first[at], second[at]) }
}

// Saves the draft as ORIGINAL-followup-N, unless an earlier run has saved the same moves.
pub fn save(folder: io.Folder, original: Name, take draft: Draft, now: Moment) -> SavedPlan {
  var number = 1
  loop {
    name: Name = "{original}-followup-{number}"
    earlier = plan_files.find(folder, name)
      else return plan_files.save(folder, name, Plan { drafted: now, follows: original, draft })
    if are_same_moves(earlier.plan.draft.moves, draft.moves) { return earlier }
    number += 1
  }
}
