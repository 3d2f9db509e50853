// Finds the families that a plan is about, and sets aside those that no rule may move.
import ./customers { Family }
import ./plan { LeftOut }
import ./world { World }

// `to_place` is in order of top parent.
pub data Triage { to_place: List<Family>, set_aside: List<LeftOut> }

pub spec fn lists_broken_tree(left_out: [LeftOut], id: Text) -> Bool {
  left_out.any(left => left.company == id and left.reason is :broken_tree)
}

// Each of the family's held companies is listed, with its reason.
pub spec fn lists_holds(left_out: [LeftOut], family: Family, world: World) -> Bool {
  every company in family.companies {
    if world.companies.value(company.id, "hold") is some(why) and why != "" {
      left_out.has(LeftOut { company: company.id, reason: :on_hold(why) })
    }
  }
}

// The family is to be placed, unless it's listed with the reason why not.
pub spec fn Triage.includes(self, family: Family, redirected: Set<Text>, world: World) -> Bool {
  if world.companies.is_held(family) {
    lists_holds(@set_aside, family, world)
  } else if redirected.has(family.top) {
    @set_aside.has(LeftOut { company: family.top, reason: :redirected })
  } else {
    @to_place.has(family)
  }
}

pub spec fn Triage.includes_family_of(
  self,
  top: Text,
  redirected: Set<Text>,
  world: World,
) -> Bool {
  any family: Family {
    family.top == top
      and customers.is_family(family, world.companies, world.deals)
      and @includes(family, redirected, world)
  }
}

// It includes this company's family, or lists the company as having none.
pub spec fn Triage.covers(self, id: Text, redirected: Set<Text>, world: World) -> Bool {
  top = world.companies.top_parent(id) else return lists_broken_tree(@set_aside, id)
  @includes_family_of(top, redirected, world)
}

// Each is a different family, just as the files have it.
pub spec fn are_families(families: [Family], world: World) -> Bool {
  families.all_distinct(family => family.top)
    and every family in families { customers.is_family(family, world.companies, world.deals) }
}

// No family is to be placed that should have been set aside, and each reason that's given is true.
pub spec fn Triage.is_right(self, redirected: Set<Text>, world: World) -> Bool {
  are_families(@to_place, world)
    and (every family in @to_place {
      not world.companies.is_held(family) and not redirected.has(family.top)
    })
    and every left in @set_aside {
      match left.reason {
        :broken_tree => world.companies.top_parent(left.company) is none
        :on_hold(why) => world.companies.is_held_for(left.company, why)
        :redirected => redirected.has(left.company)
        :no_rule | :no_room(_) | :unreadable(_) => false
      }
    }
}

// Sorts out the families that these companies are in. `redirected` has the top parents of those
// that a follow-up has to leave.
pub fn of(world: World, company_ids: [Text], redirected: Set<Text>) -> Triage {
  claim every id in company_ids { result.covers(id, redirected, world) }
  claim result.is_right(redirected, world)
  claim every family in result.to_place {
    any id in company_ids { world.companies.top_parent(id) == family.top }
  }

  (tops, broken_trees) = find_top_parents(company_ids, world)
  var triage = sort_out(tops.keys().sorted(), redirected, world)
  triage.set_aside.append(broken_trees)

  prove every top in tops { triage.includes_family_of(top, redirected, world) }
  prove every id in company_ids { triage.covers(id, redirected, world) } by {
    if world.companies.top_parent(id) is some(top) { prove tops.has(top) }
  }

  triage
}

// Returns these companies' top parents, and lists each company that has none.
fn find_top_parents(company_ids: [Text], world: World) -> (Set<Text>, List<LeftOut>) {
  claim every top: Text {
    result.0.has(top) == any id in company_ids { world.companies.top_parent(id) == top }
  }

  claim every left in result.1 {
    left.reason is :broken_tree and world.companies.top_parent(left.company) is none
  }

  claim every id in company_ids {
    world.companies.top_parent(id) is not none or lists_broken_tree(result.1, id)
  }

  var tops = Set<Text>(), broken_trees = List<LeftOut>()
  for done, id in company_ids {
    invariant every top: Text {
      tops.has(top)
        == any earlier in company_ids[..done] { world.companies.top_parent(earlier) == top }
    }

    if world.companies.top_parent_of(id) is some(top) {
      tops.add(top)
    } else {
      broken_trees.push(LeftOut { company: id, reason: :broken_tree })
    }
  }

  (tops, broken_trees)
}

// A family that's both held and redirected is listed for its holds.
fn sort_out(tops: [Text], redirected: Set<Text>, world: World) -> Triage {
  proved require tops.all_distinct(top => top)
  claim result.is_right(redirected, world)
  claim every top in tops { result.includes_family_of(top, redirected, world) }
  claim every family in result.to_place { tops.has(family.top) }

  var triage = Triage { to_place: [], set_aside: [] }
  for done, top in tops {
    invariant triage.is_right(redirected, world)
    invariant every earlier in tops[..done] {
      triage.includes_family_of(earlier, redirected, world)
    }

    invariant every kept in triage.to_place { tops[..done].has(kept.top) }

    family = world.family(top) else panic("a top parent has a family")
    if world.companies.has_hold_in(family) {
      triage.set_aside.append(list_holds(family, world))
    } else if redirected.has(top) {
      triage.set_aside.push(LeftOut { company: top, reason: :redirected })
    } else {
      triage.to_place.push(family)
    }
  }

  triage
}

fn list_holds(family: Family, world: World) -> List<LeftOut> {
  claim lists_holds(result, family, world)
  claim every left in result {
    left.reason is :on_hold(why) and world.companies.is_held_for(left.company, why)
  }

  holds = world.companies.holds_in(family)
  holds.map(hold => LeftOut { company: hold.company, reason: :on_hold(hold.why) })
}
