// All that the four files say at one moment.
import ./capacity { Capacity, gain }
import ./customers { Companies, Deals, Family }
import ./plan { Move }
import ./rules { Matches, Rule }

pub data World { companies: Companies, deals: Deals, rules: List<Rule>, limits: Map<Text, Int> }

pub fn World.family(self, top: Str) -> Family? { customers.family_of(top, @companies, @deals) }

// Returns whether a family that was recorded is still just as the files have it.
pub fn World.has_family(self, recorded: Family) -> Bool {
  claim result == customers.is_family(recorded, @companies, @deals)

  family = @family(recorded.top) else return false
  prove if customers.is_family(recorded, @companies, @deals) { family == recorded } by {
    customers.family_is_unique(family, recorded, @companies, @deals)
  }

  family == recorded
}

pub fn World.matches(self, top: Str) -> Matches { rules.matches(@rules, @companies, top) }

// How many companies the rep would have after these moves.
pub spec fn World.load(self, rep: Text, made: [Move]) -> Int {
  @companies.load(rep) + made.sum(move => gain(rep, move.family.companies, move.to))
}

// Whether the rep could have the whole family after these moves.
pub spec fn World.has_room(self, rep: Text, family: Family, made: [Move]) -> Bool {
  @limits.get(rep) is some(limit) and @load(rep, made) + gain(rep, family.companies, rep) <= limit
}

pub spec fn World.is_counted_by(self, capacity: Capacity, made: [Move]) -> Bool {
  identical(capacity.limits, @limits)
    and every rep: Text { capacity.count(rep) == @load(rep, made) }
}

pub fn World.capacity(self) -> Capacity {
  claim @is_counted_by(result, [])

  Capacity { limits: @limits, loads: @companies.count_by_owner() }
}
