// Finds the families that a plan is about, and sets aside those that no rule may move.
import ./customers { Family }
import ./plan { LeftOut }
import ./world { World }

// `to_place` is in order of top parent.
pub data Triage { to_place: List<Family>, set_aside: List<LeftOut> }

pub spec fn lists_broken_tree(left_out: [LeftOut], id: Text) -> Bool {
  left_out.any(left => left.company == id and left.reason is :broken_tree)
}

// Each of the family's held companies is listed, with its reason.
pub spec fn lists_holds(left_out: [LeftOut], family: Family, world: World) -> Bool {
  every company in family.companies {
    if world.companies.value(company.id, "hold") is some(why) and why != "" {
      left_out.has(LeftOut { company: company.id, reason: :on_hold(why) })
    }
  }
}

// The family is to be placed, unless it's listed with the reason why not.
pub spec fn Triage.includes(self, family: Family, redirected: Set<Text>, world: World) -> Bool {
  if world.companies.is_held(family) {
    lists_holds(@set_aside, family, world)
  } else if redirected.has(family.top) {
    @set_aside.has(LeftOut { company: family.top, reason: :redirected })
  } else {
    @to_place.has(family)
  }
}

// Sorts out the families that these companies are in. `redirected` has the top parents of those
// that a follow-up has to leave. A hold is listed in place of that reason.
pub fn of(world: World, company_ids: [Text], redirected: Set<Text>) -> Triage {
  (tops, broken_trees) = find_top_parents(company_ids, world)
  var sorted = Triage { to_place: [], set_aside: broken_trees }
  for top in tops.keys().sorted() {
    family = world.family(top) else panic("a top parent has a family")
    if world.companies.has_hold_in(family) {
      sorted.set_aside.append(list_holds(family, world))
    } else if redirected.has(top) {
      sorted.set_aside.push(LeftOut { company: top, reason: :redirected })
    } else {
      sorted.to_place.push(family)
    }
  }

  sorted
}

// Returns these companies' top parents, and lists each company that has none.
fn find_top_parents(company_ids: [Text], world: World) -> (Set<Text>, List<LeftOut>) {
  var tops = Set<Text>(), broken_trees = List<LeftOut>()
  for id in company_ids {
    if world.companies.top_parent_of(id) is some(top) {
      tops.add(top)
    } else {
      broken_trees.push(LeftOut { company: id, reason: :broken_tree })
    }
  }

  (tops, broken_trees)
}

fn list_holds(family: Family, world: World) -> List<LeftOut> {
  claim lists_holds(result, family, world)
  claim every left in result {
    left.reason is :on_hold(why) and world.companies.is_held_for(left.company, why)
  }

  holds = world.companies.holds_in(family)
  holds.map(hold => LeftOut { company: hold.company, reason: :on_hold(hold.why) })
}
