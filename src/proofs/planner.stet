// What stays true while families are being placed.
part of planner

spec fn Candidate.is_true(self, world: World) -> Bool {
  customers.is_family(@family, world.companies, world.deals)
    and @matches.rules == rules_met(world.rules, world.companies, @family.top)
}

// Each candidate has a move, needs none, or is still waiting, and there are no other moves.
spec fn accounts_for(
  candidates: [Candidate],
  waiting: [Size],
  moves: [Move],
  world: World,
) -> Bool {
  waiting.all_distinct(at => at)
    and (every at in waiting {
      at < candidates.size and not has_move(moves, candidates[at].family.top)
    })
    and (every move in moves { candidates.any(candidate => candidate.family == move.family) })
    and every at, candidate in candidates {
      has_move(moves, candidate.family.top)
        or is_settled(candidate.family, world)
        or waiting.any(other => other == at)
    }
}

proof fn one_more_move(moves: [Move], move: Move, world: World) {
  require are_justified(moves, world), is_justified(move, world, moves)
  require not has_move(moves, move.family.top), not move.family.is_with(move.to)
  claim are_justified(moves + [move], world)
}
