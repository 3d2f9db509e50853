// Why making a move leaves the rest of the course as it was: it changes no other family's facts,
// and it changes each rep's load by just what was foreseen.
part of course

proof fn other_facts_stay(now: World, was: World, move: Move, other: Move) {
  require now.is_after(was, move), other.family.top != move.family.top
  claim recheck.facts_hold(other, now) == recheck.facts_hold(other, was)

  spec top = other.family.top
  customers.companies_stay(now.companies, was.companies)
  customers.deals_stay(now.deals, was.deals)
  customers.holds_stay(now.companies, was.companies)

  prove now.companies.are_below(top, other.family.companies)
    == was.companies.are_below(top, other.family.companies)
  if was.companies.top_parent(top) == top and was.companies.are_below(top, other.family.companies) {
    prove now.deals.are_open_at(other.family.companies, other.family.open_deals)
      == was.deals.are_open_at(other.family.companies, other.family.open_deals)
    customers.values_stay(now.companies, was.companies, top)
    rules.same_values_meet_the_same(
      was.rules,
      Profile { companies: now.companies, id: top },
      Profile { companies: was.companies, id: top },
    )
  }
}

proof fn same_onward(
  moves: [Move],
  waiting: [Bool],
  start: Int,
  now: World,
  was: World,
  first: Move,
  made: [Move],
) {
  require identical(now.roster.limits, was.roster.limits)
  require every rep: Text { now.companies.load(rep) == was.load(rep, [first]) }
  require every at, move in moves {
    if waiting.get(at) == true {
      recheck.facts_hold(move, now) == recheck.facts_hold(move, was)
    }
  }

  decreases waiting.count(is_waiting => is_waiting)
  claim onward(moves, waiting, start, now, made)
    == onward(moves, waiting, start, was, [first] + made)

  prove every rep: Text { now.load(rep, made) == was.load(rep, [first] + made) }
  prove ready_moves(moves, waiting, now, made) == ready_moves(moves, waiting, was, [first] + made)

  if first_from(ready_moves(moves, waiting, now, made), start) is some(at) {
    same_onward(moves, waiting.with_item_at(at, false), at + 1, now, was, first, made + [moves[at]])
  }
}

pub proof fn is_first_from(ready: [Bool], start: Int, at: Int) {
  require 0 <= at < ready.size, ready[at]
  require every other, is_ready in ready {
    if is_ready {
      if at >= start { other < start or other >= at } else { at <= other < start }
    }
  }

  claim first_from(ready, start) == at
}
