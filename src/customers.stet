// companies.csv and deals.csv, seen as corporate families. This file puts a family together, and
// the parts in customers/ read and change the rows.
part customers/companies, customers/deals, customers/holds, proofs/customers

import json { Json }
import ./sheet { Row, Sheet, is_index }
import ./tree { Link, Tree }

// A top parent with all its subsidiaries, at any depth. The lists are in order of id, so sorting
// the files doesn't change a Family.
pub data Family { top: Text, companies: List<Company>, open_deals: List<Deal> }
pub Family is Json

// Returns who has the top parent. It's blank if nobody does.
pub fn Family.top_owner(self) -> Text? {
  @companies.first_where(company => company.id == @top)?.owner
}

// Returns how many more companies the rep would have with this family.
pub fn Family.new_to(self, rep: Str) -> Size { @companies.count(company => company.owner != rep) }

pub spec fn Family.is_with(self, rep: Text) -> Bool {
  (every company in @companies { company.owner == rep })
    and every deal in @open_deals { deal.owner == rep }
}

pub fn Family.is_all_with(self, rep: Str) -> Bool {
  claim result == @is_with(rep)

  @companies.all(company => company.owner == rep) and @open_deals.all(deal => deal.owner == rep)
}

// `found` has each company whose chain of parents ends at `top`, and no other.
pub spec fn Companies.are_below(self, top: Text, found: [Company]) -> Bool {
  (every company in found { @listed().has(company) and @top_parent(company.id) == top })
    and every company in @listed() {
      if @top_parent(company.id) == top { found.has(company) }
    }
}

// `found` has each open deal of these companies, and no other.
pub spec fn Deals.are_open_at(self, members: [Company], found: [Deal]) -> Bool {
  (every deal in found {
    members.any(company => company.id == deal.company)
      and any at, listed in @listed() { listed == deal and @is_open(at) }
  })
    and every at, deal in @listed() {
      if @is_open(at) and members.any(company => company.id == deal.company) { found.has(deal) }
    }
}

// The family is just as the files have it, with nothing missing, added or repeated.
pub spec fn is_family(family: Family, companies: Companies, deals: Deals) -> Bool {
  companies.top_parent(family.top) == family.top
    and companies.are_below(family.top, family.companies)
    and deals.are_open_at(family.companies, family.open_deals)
    and family.companies.strictly_sorted((a, b) => a.id < b.id)
    and family.open_deals.strictly_sorted((a, b) => a.id < b.id)
}

fn Companies.below(self, top: Str) -> List<Company>? {
  claim (result is not none) == (@top_parent(top) == top)
  claim if result is some(found) { @are_below(top, found) }
  claim if result is some(found) { found.strictly_sorted((a, b) => a.id < b.id) }

  members = (try @tree.members_of(top)).map(row => @at(row))
  prove @are_below(top, members)
  members.sorted_by(company => company.id[..])
}

fn Deals.open_at(self, members: [Company]) -> List<Deal> {
  proved require members.all_distinct(company => company.id)
  claim @are_open_at(members, result)
  claim result.strictly_sorted((a, b) => a.id < b.id)

  var rows = List<Size>()
  for done, company in members {
    invariant rows.all_distinct(row => row)
    invariant every row in rows {
      @is_open(row) and members[..done].any(member => member.id == @listed()[row].company)
    }

    invariant every row, deal in @listed() {
      if @is_open(row) and members[..done].any(member => member.id == deal.company) {
        rows.any(other => other == row)
      }
    }

    if @open.get(company.id) is some(open) { rows.extend(open) }
  }

  found = rows.map(row => @at(row))
  prove @are_open_at(members, found)
  prove found.all_distinct(deal => deal.id)
  found.sorted_by(deal => deal.id[..])
}

// Returns none unless `top` is a top parent.
pub fn family_of(top: Str, companies: Companies, deals: Deals) -> Family? {
  claim (result is not none) == (companies.top_parent(top) == top)
  claim if result is some(family) { family.top == top and is_family(family, companies, deals) }

  members = try companies.below(top)
  open_deals = deals.open_at(members)
  Family { top, companies: members, open_deals }
}
