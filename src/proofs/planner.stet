// What stays true while families are being placed.
part of planner

spec fn Candidate.is_true(self, world: World) -> Bool {
  customers.is_family(@family, world.companies, world.deals)
    and @matches.rules == rules_met(world.rules, world.companies, @family.top)
    and @choices.map(choice => choice.name) == choices_by(@matches.rules, @family, world.roster)
    and follow_rules(@choices, @matches.rules, world.roster)
}

// Each choice is what its rule names or a member of that team, and follows what earlier rules name.
spec fn follow_rules(choices: [Choice], met: [Rule], roster: Roster) -> Bool {
  (every rule in met { choices.any(choice => choice.name == rule.rep) })
    and every at, choice in choices {
      choice.rule < met.size
        and (choice.name == met[choice.rule].rep or roster.is_on(choice.name, met[choice.rule].rep))
        and every rule in met[..choice.rule] {
          choices[..at].any(earlier => earlier.name == rule.rep)
        }
    }
}

// Each candidate has a move, needs none, or is still waiting, and there are no other moves.
spec fn accounts_for(
  candidates: [Candidate],
  waiting: [Size],
  moves: [Move],
  world: World,
) -> Bool {
  waiting.all_distinct(at => at)
    and (every at in waiting {
      at < candidates.size and not has_move(moves, candidates[at].family.top)
    })
    and (every move in moves { candidates.any(candidate => candidate.family == move.family) })
    and every at, candidate in candidates {
      has_move(moves, candidate.family.top)
        or is_settled(candidate.family, world)
        or waiting.any(other => other == at)
    }
}

proof fn one_more_move(moves: [Move], move: Move, world: World) {
  require are_justified(moves, world), is_justified(move, world, moves)
  require not has_move(moves, move.family.top), not move.family.is_with(move.to)
  claim are_justified(moves + [move], world)
}

proof fn owners_come_first(moves: [Move], world: World) {
  require are_justified(moves, world)
  claim respects_owners(moves, world)

  prove every at, move in moves {
    every top in world.companies.listed() {
      if is_entitled(top, move.family, world, moves[..at]) { move.to == top.owner }
    }
  } by {
    owner_comes_first(move, world, moves[..at], top)
  }
}

proof fn owner_is_first_choice(met: [Rule], family: Family, roster: Roster, top: Company) {
  require family.companies.first_where(company => company.id == family.top) == top
  require met.size > 0 and roster.is_on(top.owner, met[0].rep)
  claim choices_by(met, family, roster).first() == top.owner

  if met.size > 1 {
    owner_is_first_choice(met[..met.size - 1], family, roster, top)
  }
}

proof fn owner_comes_first(move: Move, world: World, earlier: [Move], top: Company) {
  require is_justified(move, world, earlier), world.companies.listed().has(top)
  require is_entitled(top, move.family, world, earlier)
  claim move.to == top.owner

  spec met = rules_met(world.rules, world.companies, move.family.top)
  customers.ids_are_unique(world.companies, world.deals)
  prove move.family.companies.has(top)
  owner_is_first_choice(met, move.family, world.roster, top)
}

proof fn set_aside_stay(triaged: Triage, moves: [Move], redirected: Set<Text>, world: World) {
  require triaged.is_right(redirected, world)
  require every move in moves { triaged.to_place.has(move.family) }
  claim every left in triaged.set_aside { not has_move(moves, left.company) }
}

proof fn all_are_covered(
  triaged: Triage,
  drafted: Draft,
  ids: [Text],
  redirected: Set<Text>,
  world: World,
) {
  require every id in ids { triaged.covers(id, redirected, world) }
  require every left in triaged.set_aside { drafted.left_out.has(left) }
  require every family in triaged.to_place {
    deals_with(drafted.moves, drafted.left_out, family, world)
  }

  claim every id in ids { covers_unless_redirected(drafted, id, redirected, world) }

  prove every family: Family {
    if customers.is_family(family, world.companies, world.deals) {
      world.is_held(family.top) == world.companies.is_held(family)
    }
  } by {
    if customers.is_family(family, world.companies, world.deals) { held_by_top(family, world) }
  }

  prove every id in ids { covers_unless_redirected(drafted, id, redirected, world) } by {
    prove triaged.covers(id, redirected, world)
  }
}

proof fn held_by_top(family: Family, world: World) {
  require customers.is_family(family, world.companies, world.deals)
  claim world.is_held(family.top) == world.companies.is_held(family)

  prove every other: Family {
    if other.top == family.top and customers.is_family(other, world.companies, world.deals) {
      other == family
    }
  } by {
    customers.family_is_unique(other, family, world.companies, world.deals)
  }
}
