// Facts about the two files that other modules' proofs use.
part of customers

pub proof fn ids_are_unique(companies: Companies, deals: Deals) {
  claim companies.listed().all_distinct(company => company.id)
  claim deals.listed().all_distinct(deal => deal.id)
}

// Only one Family describes a top parent's, so a recorded one is still true just if it's the same.
pub proof fn family_is_unique(one: Family, other: Family, companies: Companies, deals: Deals) {
  require one.top == other.top, is_family(one, companies, deals), is_family(other, companies, deals)
  claim one == other

  same_members_sorted(one.companies, other.companies, (a, b) => a.id < b.id)
  same_members_sorted(one.open_deals, other.open_deals, (a, b) => a.id < b.id)
}

pub proof fn deals_stay(now: Deals, was: Deals) {
  require now.differs_only_in_owners(was)
  claim now.listed().size == was.listed().size
  claim every at, deal in was.listed() {
    now.listed()[at].id == deal.id
      and now.listed()[at].company == deal.company
      and now.is_open(at) == was.is_open(at)
  }
}

pub proof fn family_has_deals(family: Family, companies: Companies, deals: Deals) {
  require is_family(family, companies, deals)
  claim every at, deal in deals.listed() {
    family.open_deals.has(deal)
      == (deals.is_open(at) and companies.top_parent(deal.company) == family.top)
  }
}

pub proof fn companies_stay(now: Companies, was: Companies) {
  require now.differs_only_in_owners(was)
  claim now.listed().size == was.listed().size
  claim every at, company in was.listed() {
    now.listed()[at].id == company.id and now.listed()[at].parent == company.parent
  }

  claim every id: Text { now.top_parent(id) == was.top_parent(id) }
}

pub proof fn values_stay(now: Companies, was: Companies, id: Text) {
  require now.differs_only_in_owners(was)
  require every at, company in was.listed() {
    if company.id == id { now.listed()[at].owner == company.owner }
  }

  claim every column: Text { now.value(id, column) == was.value(id, column) }
}

pub proof fn family_is_its_rows(companies: Companies, family: Family) {
  require companies.are_below(family.top, family.companies),
    family.companies.all_distinct(company => company.id)
  claim is_permutation(
    family.companies,
    companies.listed().filter(company => companies.top_parent(company.id) == family.top),
  )

  spec rows = companies.listed().filter(company => companies.top_parent(company.id) == family.top)
  prove companies.listed().all_distinct(company => company.id)
  prove rows.all_distinct(company => company.id)
  prove every company: Company { rows.has(company) == family.companies.has(company) }
}

pub proof fn holds_stay(now: Companies, was: Companies) {
  require now.differs_only_in_owners(was)
  claim every id: Text { now.value(id, "hold") == was.value(id, "hold") }
}

pub proof fn held_owners_stay(now: Companies, was: Companies, family: Family) {
  require now.differs_only_in_owners(was)
  require was.are_below(family.top, family.companies), not was.is_held(family)
  require every at, company in was.listed() {
    was.top_parent(company.id) == family.top or now.listed()[at].owner == company.owner
  }

  claim now.keeps_held_owners(was)
}
