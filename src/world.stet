// All that the four files say at one moment.
import ./capacity { Capacity }
import ./customers { Companies, Deals, Family }
import ./rules { Matches, Rule }

pub data World { companies: Companies, deals: Deals, rules: List<Rule>, limits: Map<Text, Int> }

pub fn World.family(self, top: Str) -> Family? { customers.family_of(top, @companies, @deals) }

pub fn World.matches(self, top: Str) -> Matches { rules.matches(@rules, @companies, top) }

pub fn World.capacity(self) -> Capacity {
  claim identical(result.limits, @limits)
  claim every rep: Text { result.count(rep) == @companies.load(rep) }

  Capacity { limits: @limits, loads: @companies.count_by_owner() }
}
