// How many companies each rep may have, beside how many they do have.
import ./customers { Company, Family }

pub data Capacity { limits: Map<Text, Int>, loads: Map<Text, Int> }

pub spec fn Capacity.count(self, rep: Text) -> Int { @loads.get(rep) else 0 }

pub fn Capacity.load(self, rep: Str) -> Int { @loads.get(rep) else 0 }

pub spec fn Capacity.fits(self, rep: Str, family: Family) -> Bool {
  gained = family.companies.count(company => company.owner != rep)
  @limits.get(rep) is some(limit) and (@loads.get(rep) else 0) + gained <= limit
}

// Returns whether the rep could have the whole family. One with no capacity has no room.
pub fn Capacity.has_room(self, rep: Str, family: Family) -> Bool {
  claim result == @fits(rep, family)

  @limits.get(rep) is some(limit) and @load(rep) + family.new_to(rep) <= limit
}

// How much of a rep's capacity would be filled.
data Share { rep: Str, load: Int, limit: Int } where limit > 0

// The fractions are cross-multiplied, so nothing is rounded. A tie goes by name.
fn Share.is_before(self, other: Share) -> Bool {
  (i128(@load) * other.limit, @rep) < (i128(other.load) * @limit, other.rep)
}

pub spec fn Capacity.count_with(self, rep: Text, family: Family) -> Int {
  @count(rep) + family.companies.count(company => company.owner != rep)
}

spec fn Capacity.is_first_among(self, rep: Text, reps: [Text], family: Family) -> Bool {
  reps.has(rep) and @fits(rep, family) and every other in reps {
    ours = @count_with(rep, family) * (@limits.get(other) else 0)
    theirs = @count_with(other, family) * (@limits.get(rep) else 0)
    if @fits(other, family) {
      (@limits.get(other) else 0) > 0 and (ours < theirs or (ours == theirs and rep <= other))
    }
  }
}

// Of the reps who have room for the family, returns the one who would be least full with it.
pub fn Capacity.least_full(self, reps: [Text], family: Family) -> Text? {
  claim if result is some(rep) {
    @is_first_among(rep, reps, family)
  } else {
    every rep in reps { not @fits(rep, family) }
  }

  var least: Share? = none
  for done, rep in reps {
    invariant if least is some(best) {
      @is_first_among(best.rep, reps[..done], family)
        and best.load == @count_with(best.rep, family)
        and @limits.get(best.rep) == best.limit
    } else {
      every earlier in reps[..done] { not @fits(earlier, family) }
    }

    limit = @limits.get(rep) else continue
    load = @load(rep) + family.new_to(rep)
    if load > limit { continue }

    // A family has at least one company, so a limit of 0 leaves no room.
    share = Share { rep, load, limit }
    if least is some(other) and not share.is_before(other) { continue }
    least = share
  }

  least?.rep
}

// How a rep's number of companies changes when these are given to `to`.
pub spec fn gain(rep: Text, companies: [Company], to: Text) -> Int {
  (if rep == to { companies.size } else { 0 }) - companies.count(company => company.owner == rep)
}

// Counts the family as the rep's, for a move that's only being considered.
pub fn Capacity.transfer(edit self, family: Family, rep: Str) {
  claim identical(@limits, old @limits)
  claim every other: Text {
    @count(other) == (old self).count(other) + gain(other, family.companies, rep)
  }

  for done, company in family.companies {
    invariant every other: Text {
      @count(other) == (old self).count(other) + gain(other, family.companies[..done], rep)
    }

    if company.owner == rep { continue }
    @loads[company.owner] = @load(company.owner) - 1
    @loads[rep] = @load(rep) + 1
  }
}
