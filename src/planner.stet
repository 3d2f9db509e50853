// Works out the moves that the rules ask for.
import ./capacity { Capacity }
import ./customers { Family }
import ./plan { Background, Draft, Fact, LeftOut, Move, Reason }
import ./rules { Matches }
import ./world { World }

data Candidate { family: Family, matches: Matches }

// Returns which of the candidate's first `count` rules is the first to name a rep with room.
fn Candidate.first_with_room(self, count: Size, capacity: Capacity) -> Size? {
  @matches.rules.first_items(count).find_where(rule => capacity.has_room(rule.rep, @family))
}

fn Candidate.move(self, choice: Size, world: World, capacity: Capacity) -> Move {
  rule = @matches.rules[choice]
  facts = rule.columns().map(column => Fact {
    column,
    value: world.companies.field(@family.top, column) else panic("the rule has read this field"),
  })

  Move {
    to: rule.rep,
    family: @family,
    facts,
    passed_over: @matches.rules[..choice].map(earlier => earlier.rep),
    background: Background {
      name: world.companies.field(@family.top, "name"),
      rule_line: rule.line,
      load: capacity.load(rule.rep),
      capacity: capacity.limits.get(rule.rep) else panic("a rep with room has a limit"),
    },
  }
}

fn Candidate.why_not_placed(self) -> Reason {
  if @matches.unreadable is some(column) { return :unreadable(column) }
  if @matches.rules.is_empty() { :no_rule } else { :no_room(@matches.rules.map(rule => rule.rep)) }
}

// Plans for the families that these companies are in.
pub fn draft(world: World, company_ids: [Text]) -> Draft {
  var result = Draft {}, tops = Set<Text>()
  for id in company_ids {
    if world.companies.top_parent_of(id) is some(top) {
      tops.add(top)
    } else {
      result.left_out.push(LeftOut { company: id, reason: :broken_tree })
    }
  }

  var waiting = tops.keys().sorted().map(top => Candidate {
    family: world.family(top) else panic("a top parent has a family"),
    matches: world.matches(top),
  })

  most_choices = waiting.map(candidate => candidate.matches.rules.size).max() else 0

  // One move can make room for another, so nobody settles for a later rule until no family can be
  // placed by an earlier one.
  var capacity = world.capacity(), choices = 1
  while choices <= most_choices {
    before = waiting.size
    waiting.retain(candidate => {
      choice = candidate.first_with_room(choices, capacity) else return true
      rep = candidate.matches.rules[choice].rep
      if not candidate.family.is_all_with(rep) {
        result.moves.push(candidate.move(choice, world, capacity))
        capacity.transfer(candidate.family, rep)
      }

      false
    })

    if waiting.size == before { choices += 1 }
  }

  for candidate in waiting {
    result.left_out.push(LeftOut {
      company: candidate.family.top,
      reason: candidate.why_not_placed(),
    })
  }

  result
}
