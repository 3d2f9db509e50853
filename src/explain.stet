// Says in words what has changed since a plan was drafted.
import ./capacity { Capacity }
import ./customers { Family }
import ./plan { Move }
import ./recheck { Obstacle }
import ./roster
import ./world { World }

pub fn rep_name(owner: Str) -> Str {
  if owner.is_empty() { "nobody" } else { owner }
}

fn new_owner(was: Str, now: Str) -> Text { "is now with {rep_name(now)}, not {rep_name(was)}" }

fn holds(family: Family, world: World) -> List<Text> {
  world.companies.holds_in(family).map(hold => "company {hold.company} is on hold ({hold.why})")
}

fn company_changes(was: Family, now: Family, world: World) -> List<Text> {
  var changes = List<Text>()
  members = Set.of(now.companies.map(company => company.id))
  for old_company in was.companies {
    id = old_company.id
    company = world.companies.get(id) else {
      changes.push("company {id} is gone")
      continue
    }

    if company.parent != old_company.parent {
      place = if company.parent.is_empty() { "independent" } else { "under {company.parent}" }
      changes.push("company {id} is now {place}")
    } else if members.has(id) and company.owner != old_company.owner {
      changes.push("company {id} {new_owner(old_company.owner, company.owner)}")
    }
  }

  known = Set.of(was.companies.map(company => company.id))
  for company in now.companies {
    if not known.has(company.id) { changes.push("company {company.id} has joined the family") }
  }

  changes
}

fn deal_changes(was: Family, now: Family) -> List<Text> {
  var changes = List<Text>(), unseen = Map.of(now.open_deals, deal => (deal.id, deal))
  for old_deal in was.open_deals {
    id = old_deal.id
    deal = unseen.swap_remove(id) else {
      changes.push("deal {id} is no longer an open deal of this family")
      continue
    }

    if deal.company != old_deal.company { changes.push("deal {id} is now at {deal.company}") }
    if deal.owner != old_deal.owner {
      changes.push("deal {id} {new_owner(old_deal.owner, deal.owner)}")
    }
  }

  changes + unseen.keys().sorted().map(id => "deal {id} is open, and isn't in the plan")
}

fn family_changes(was: Family, world: World) -> List<Text> {
  now = world.family(was.top)
    else return company_changes(was, Family { top: was.top, companies: [], open_deals: [] }, world)

  company_changes(was, now, world) + deal_changes(was, now)
}

fn fact_changes(move: Move, world: World) -> List<Text> {
  move.facts.filter_map(fact => {
    value = world.companies.field(move.family.top, fact.column)
      else return "the column {fact.column} is gone"
    if recheck.still_holds(fact, value) {
      none
    } else if value == fact.value and fact.cell is some(cell) {
      // A saved plan may have matched an id by ignoring its case.
      "{fact.column} is \"{value}\", which doesn't match {cell}"
    } else {
      "{fact.column} was \"{fact.value}\", and is now \"{value}\""
    }
  })
}

fn new_choice(move: Move, world: World) -> Text {
  name = recheck.choice(move, world) else "nobody"
  "the rules now choose {name}{if roster.is_team(name) { ", and {move.to} isn't on it" } else { "" }}"
}

fn lack_of_room(move: Move, capacity: Capacity) -> Text {
  limit = capacity.limits.get(move.to) else return "{move.to} has no capacity in reps.csv"
  "{move.to} would have {capacity.load(move.to) + move.family.new_to(move.to)} of {limit}"
}

pub fn why_overtaken(
  move: Move,
  obstacle: Obstacle,
  world: World,
  capacity: Capacity,
) -> List<Text> {
  match obstacle {
    :on_hold => holds(move.family, world)
    :family_changed => family_changes(move.family, world)
    :facts_changed => fact_changes(move, world)
    :rules_changed => [new_choice(move, world)]
    :no_room => [lack_of_room(move, capacity)]
  }
}

// Returns the parts of a finished move that somebody has since changed, on purpose or by saving an
// old copy of a file.
pub fn changed_since(move: Move, world: World) -> List<Text> {
  companies = move.family.companies.filter_map(company => {
    owner = (try world.companies.get(company.id)).owner
    if owner == move.to { none } else { "company {company.id} {new_owner(move.to, owner)}" }
  })

  companies + move.family.open_deals.filter_map(deal => {
    owner = try world.deals.owner_of(deal.id)
    if owner == move.to { none } else { "deal {deal.id} {new_owner(move.to, owner)}" }
  })
}
