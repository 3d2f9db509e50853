// rules.csv, which says who should have a family, going by the fields of its top parent.
import error
import system
import ./customers { Companies }
import ./profile { Profile }
import ./roster { Roster, is_team }
import ./sheet { Sheet }

type Number = Decimal(4)
type Test = one_of(List<Text>) | between(low: Number?, high: Number?)

pub type Condition { pub readonly column: Text, pub readonly cell: Text, test: Test }
  claim parse_test(@cell) == @test

pub type Rule {
  pub readonly line: Size,
  // A rep, or a team such as team:west.
  pub readonly rep: Text,
  pub readonly conditions: List<Condition>,
}

// The rules that a company meets, best first. The list stops short if a rule needs a number from a
// field that holds something else, since any rule below it would be a guess. `unreadable` is then
// that field's column.
pub data Matches { rules: List<Rule>, unreadable: Text? }

fn parse_test(cell: Str) -> Test? {
  // The third dot would pass for a decimal point.
  if cell.contains("...") { return none }

  (before, some(after)) =
    cell.cut_text("..") else return :one_of(cell.split('|').map(word => "{word.trim()}"))

  low: Number? = if before.is_blank() { none } else { try Number.read(before.trim()) }
  high: Number? = if after.is_blank() { none } else { try Number.read(after.trim()) }
  if low is some(least) and high is some(most) and least > most { return none }
  :between(low, high)
}

// It's none if the test needs a number, and the value isn't one.
spec fn Test.accepts(self, column: Text, value: Text) -> Bool? {
  match self {
    :one_of(words) => any word in words {
      word == value or (column != "id" and word.equals_no_case_ascii(value))
    }
    :between(low, high) => {
      if value == "" { return false }
      number = try Number.read(value)
      not (low is some(least) and number < least) and not (high is some(most) and number > most)
    }
  }
}

spec fn Condition.outcome(self, profile: Profile) -> Bool? {
  @test.accepts(@column, try profile.value(@column))
}

// A rule that's neither met nor ruled out depends on a number that can't be read.
pub spec fn Rule.is_met(self, profile: Profile) -> Bool {
  every condition in @conditions { condition.outcome(profile) == true }
}

pub spec fn Rule.is_ruled_out(self, profile: Profile) -> Bool {
  any condition in @conditions { condition.outcome(profile) == false }
}

// The rules that the profile meets, in order, as far as the first that can't be decided.
pub spec fn met_by(rules: [Rule], profile: Profile) -> [Rule] {
  decided = rules.find_where(rule => not rule.is_met(profile) and not rule.is_ruled_out(profile))
    else rules.size
  rules[..decided].filter(rule => rule.is_met(profile))
}

pub spec fn rules_met(rules: [Rule], companies: Companies, id: Text) -> [Rule] {
  met_by(rules, Profile { companies, id })
}

// Returns none if the test needs a number, and the value isn't one.
fn Test.passes(self, column: Str, value: Str) -> Bool? {
  claim result == @accepts(column, value)

  match self {
    // Two companies' ids may differ only in case.
    :one_of(words) if column == "id" => words.any(word => word == value)
    :one_of(words) => words.any(word => word.equals_no_case_ascii(value))
    :between(low, high) => {
      if value.is_empty() { return false }
      number = try Number.read(value)
      (low else number) <= number <= (high else number)
    }
  }
}

pub spec fn cell_accepts(column: Text, cell: Text, value: Text) -> Bool {
  parse_test(cell) is some(test) and test.accepts(column, value) == true
}

// Returns whether a value passes a cell that was copied from rules.csv. One that a range can't read
// doesn't.
pub fn passes_cell(column: Str, cell: Str, value: Str) -> Bool {
  claim result == cell_accepts(column, cell, value)

  parse_test(cell) is some(test) and test.passes(column, value) == true
}

pub fn read_rules(sheet: Sheet) -> List<Rule> {
  // Every column of this file is used, so no heading may be repeated.
  for heading in sheet.columns {
    if not heading.is_empty() { _ = sheet.column(heading) }
  }

  rep_column = sheet.column("rep")
  var rules = List<Rule>()
  for row in sheet.rows {
    rep = row.cells[rep_column]
    if rep.is_empty() { fail sheet.problem(row, "the rep is blank") }

    var conditions = List<Condition>()
    for at, cell in row.cells {
      if at == rep_column or cell.is_empty() { continue }
      test = parse_test(cell) else fail sheet.problem(row, "{cell} isn't a range such as 10..99")
      conditions.push(Condition { column: sheet.columns[at], cell, test })
    }

    rules.push(Rule { line: row.line, rep, conditions })
  }

  rules
}

pub fn name_a_team(rules: [Rule]) -> Bool { rules.any(rule => is_team(rule.rep)) }

pub fn check_columns(rules: [Rule], companies: Companies) {
  for rule in rules {
    for condition in rule.conditions {
      column = condition.column
      if column.is_empty() or not companies.sheet.columns.has(column) {
        fail error.other("rules.csv: line {rule.line}: companies.csv has no column called {column}")
      }

      _ = companies.sheet.column(column)  // This fails if there are two.
    }
  }
}

// Fails unless each rule names somebody, and everyone it names has a capacity.
pub fn check_reps(rules: [Rule], roster: Roster) {
  for rule in rules {
    reps: List<Text> = if is_team(rule.rep) {
      roster.members_of(rule.rep).sorted()
    } else {
      [rule.rep]
    }

    if reps.is_empty() {
      team = system.unquoted_line(rule.rep)
      fail error.other("rules.csv: line {rule.line}: nobody is on {team} in reps.csv")
    }

    if reps.first_where(rep => not roster.limits.has(rep)) is some(rep) {
      fail error.other("rules.csv: line {rule.line}: {rep} has no capacity in reps.csv")
    }
  }
}

type Verdict = met | not_met | unreadable(column: Text)

fn Rule.verdict(self, profile: Profile) -> Verdict {
  claim (result is :met) == @is_met(profile)
  claim (result is :not_met) == @is_ruled_out(profile)

  // A rule that lists accounts is never met by one that it doesn't list.
  claim every condition in @conditions {
    if result is :met and condition.column == "id" and condition.test is :one_of(words) {
      words.has(profile.id)
    }
  }

  var verdict = Verdict.met
  for condition in @conditions {
    value = profile.field(condition.column) else panic("the columns have been checked")
    match condition.test.passes(condition.column, value) {
      some(true) => {}
      some(false) => return :not_met
      none => verdict = :unreadable(condition.column)
    }
  }

  verdict
}

// The company has to be in the file, and the rules have to have passed `check_columns`.
pub fn matches(rules: [Rule], profile: Profile) -> Matches {
  claim result.rules == met_by(rules, profile)

  var met = List<Rule>()
  for at, rule in rules {
    invariant met == rules[..at].filter(earlier => earlier.is_met(profile))

    match rule.verdict(profile) {
      :met => met.push(rule)
      :not_met => {}
      :unreadable(column) => return Matches { rules: met, unreadable: column }
    }
  }

  Matches { rules: met, unreadable: none }
}

pub proof fn same_values_meet_the_same(rules: [Rule], one: Profile, other: Profile) {
  require every column: Text { one.value(column) == other.value(column) }
  claim met_by(rules, one) == met_by(rules, other)

  prove every rule in rules {
    rule.is_met(one) == rule.is_met(other) and rule.is_ruled_out(one) == rule.is_ruled_out(other)
  }

  // Without these steps, the proof needs a long search.
  prove rules.find_where(rule => not rule.is_met(one) and not rule.is_ruled_out(one))
    == rules.find_where(rule => not rule.is_met(other) and not rule.is_ruled_out(other))
  prove every end in 0..=rules.size {
    rules[..end].filter(rule => rule.is_met(one)) == rules[..end].filter(rule => rule.is_met(other))
  }
}
