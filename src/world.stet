// All that the four files say at one moment.
import ./capacity { Capacity, gain }
import ./customers { Companies, Deals, Family }
import ./plan { Move }
import ./profile { Profile }
import ./roster { Roster }
import ./rules { Matches, Rule }

pub data World { companies: Companies, deals: Deals, rules: List<Rule>, roster: Roster }

pub fn World.family(self, top: Str) -> Family? { customers.family_of(top, @companies, @deals) }

// Returns whether a family that was recorded is still just as the files have it.
pub fn World.has_family(self, recorded: Family) -> Bool {
  claim result == customers.is_family(recorded, @companies, @deals)

  family = @family(recorded.top) else return false
  prove if customers.is_family(recorded, @companies, @deals) { family == recorded } by {
    customers.family_is_unique(family, recorded, @companies, @deals)
  }

  family == recorded
}

// This top parent's family has a company that's on hold.
pub spec fn World.is_held(self, top: Text) -> Bool {
  any family: Family {
    family.top == top
      and customers.is_family(family, @companies, @deals)
      and @companies.is_held(family)
  }
}

pub fn World.matches(self, top: Str) -> Matches {
  rules.matches(@rules, Profile { companies: @companies, id: top })
}

// How many companies the rep would have after these moves.
pub spec fn World.load(self, rep: Text, made: [Move]) -> Int {
  @companies.load(rep) + made.sum(move => gain(rep, move.family.companies, move.to))
}

// Whether the rep could have the whole family after these moves.
pub spec fn World.has_room(self, rep: Text, family: Family, made: [Move]) -> Bool {
  @roster.limits.get(rep) is some(limit)
    and @load(rep, made) + gain(rep, family.companies, rep) <= limit
}

// Nobody whom this rep's or team's name stands for could have the whole family.
pub spec fn World.is_full(self, name: Text, family: Family, made: [Move]) -> Bool {
  every rep: Text {
    not (@roster.stands_for(name, rep) and @has_room(rep, family, made))
  }
}

// With the family, `rep` would have a smaller share of their capacity filled than `other` would
// with it, or the same share and an earlier name.
spec fn World.is_less_full(self, rep: Text, other: Text, family: Family, made: [Move]) -> Bool {
  ours = (@load(rep, made) + gain(rep, family.companies, rep)) * (@roster.limits.get(other) else 0)
  theirs =
    (@load(other, made) + gain(other, family.companies, other)) * (@roster.limits.get(rep) else 0)
  ours < theirs or (ours == theirs and rep < other)
}

// The name stands for this rep, who has room, and would be less full than any other such rep.
pub spec fn World.is_least_full(self, rep: Text, name: Text, family: Family, made: [Move]) -> Bool {
  @roster.stands_for(name, rep) and @has_room(rep, family, made) and every other: Text {
    if other != rep and @roster.stands_for(name, other) and @has_room(other, family, made) {
      @is_less_full(rep, other, family, made)
    }
  }
}

pub spec fn World.is_counted_by(self, capacity: Capacity, made: [Move]) -> Bool {
  identical(capacity.limits, @roster.limits)
    and every rep: Text { capacity.count(rep) == @load(rep, made) }
}

pub fn World.capacity(self) -> Capacity {
  claim @is_counted_by(result, [])

  Capacity { limits: @roster.limits, loads: @companies.count_by_owner() }
}

// The rep has this top parent and every company below it, and nothing else in the file has changed.
pub spec fn has_given_companies(now: Companies, was: Companies, top: Text, rep: Text) -> Bool {
  now.differs_only_in_owners(was) and every at, company in was.listed() {
    now.listed()[at].owner == if was.top_parent(company.id) == top { rep } else { company.owner }
  }
}

// The rep has every open deal of those companies, and nothing else in the file has changed.
pub spec fn has_given_deals(now: Deals, was: World, top: Text, rep: Text) -> Bool {
  now.differs_only_in_owners(was.deals) and every at, deal in was.deals.listed() {
    is_moved = was.deals.is_open(at) and was.companies.top_parent(deal.company) == top
    now.listed()[at].owner == if is_moved { rep } else { deal.owner }
  }
}

// All that a move does.
pub spec fn World.is_after(self, was: World, move: Move) -> Bool {
  has_given_companies(@companies, was.companies, move.family.top, move.to)
    and has_given_deals(@deals, was, move.family.top, move.to)
    and @rules == was.rules
    and identical(@roster, was.roster)
}

pub fn World.give_deals(edit self, family: Family, rep: Str) {
  proved require customers.is_family(family, @companies, @deals)
  claim has_given_deals(@deals, old self, family.top, rep)
  claim identical(self, World { ..old self, deals: @deals })

  @deals.set_owners(Map.of(family.open_deals, deal => (deal.id, "{rep}")))
}

pub fn World.give_companies(edit self, family: Family, rep: Str) {
  proved require @companies.are_below(family.top, family.companies)
  claim has_given_companies(@companies, old @companies, family.top, rep)
  claim identical(self, World { ..old self, companies: @companies })

  @companies.give(family, rep)
}

// The rows' count for each rep changes by just what the family's list of companies says it will.
pub proof fn loads_change(now: Companies, was: Companies, family: Family, to: Text) {
  require was.are_below(family.top, family.companies),
    family.companies.all_distinct(company => company.id)
  require has_given_companies(now, was, family.top, to)
  claim every rep: Text {
    now.load(rep) == was.load(rep) + gain(rep, family.companies, to)
  }

  customers.family_is_its_rows(was, family)
  spec rows = was.listed().filter(company => was.top_parent(company.id) == family.top)
  prove every rep: Text {
    now.load(rep) == was.load(rep) + gain(rep, family.companies, to)
  } by {
    prove gain(rep, rows, to) == gain(rep, family.companies, to)
  }
}
