// reps.csv, which gives each rep's capacity and team. A team goes by the name that rules use, such
// as team:west.
import ./sheet { Sheet }

const team_prefix = "team:"

pub spec fn names_team(name: Text) -> Bool { name.starts_with(team_prefix) }

pub fn is_team(name: Str) -> Bool {
  claim result == names_team(name)

  name.starts_with(team_prefix)
}

pub type Roster {
  pub readonly reps: List<Text>,
  // A rep whose capacity is blank is left out, like one who isn't listed.
  pub readonly limits: Map<Text, Int>,
  teams: Map<Text, Text>,
  members: Map<Text, List<Text>>,
}
  claim are_same_teams(@teams, @members)

spec fn are_same_teams(teams: Map<Text, Text>, members: Map<Text, List<Text>>) -> Bool {
  (every rep, team in teams {
    names_team(team) and not names_team(rep) and members.get(team) is some(reps) and reps.has(rep)
  })
    and every team, reps in members {
      every rep in reps { teams.get(rep) == team }
    }
}

pub fn Roster.of(take sheet: Sheet, is_team_named: Bool) -> Roster {
  capacity_column = sheet.column("capacity")
  rep_column = sheet.column("rep")
  sheet.ignore_blanks([rep_column])
  row_of = sheet.index_by(rep_column)
  limits = read_limits(sheet, row_of, capacity_column)
  (teams, members) = read_teams(sheet, row_of, is_team_named)
  Roster { reps: row_of.keys(), limits, teams, members }
}

fn read_limits(sheet: Sheet, row_of: Map<Text, Size>, capacity_column: Size) -> Map<Text, Int> {
  var limits = Map<Text, Int>()
  for rep, at in row_of {
    row = sheet.rows[at]
    if row.cells[capacity_column].is_empty() { continue }
    limits[rep] = row.cells[capacity_column].parse_digits(10)
      else fail sheet.problem(row, "the capacity isn't a whole number of companies")
  }

  limits
}

// Returns each rep's team, and each team's members. Unless a rule names a team, that column is an
// unrelated one, and so it may be repeated.
fn read_teams(
  sheet: Sheet,
  row_of: Map<Text, Size>,
  is_team_named: Bool,
) -> (Map<Text, Text>, Map<Text, List<Text>>) {
  claim if succeeds { are_same_teams(result.0, result.1) }

  var teams = Map<Text, Text>(), members = Map<Text, List<Text>>()
  team_column = sheet.columns.find("team") else return (teams, members)
  if is_team_named { _ = sheet.column("team") }  // This fails if there are two.

  for rep, at in row_of {
    invariant are_same_teams(teams, members)
    invariant every done, _ in teams { not _rest.has(done) }

    // A plan couldn't say whether it had passed over a rep called team:west, or that team.
    cell = sheet.rows[at].cells[team_column]
    if cell.is_empty() or is_team(rep) { continue }
    team = "{team_prefix}{cell}"
    teams[rep] = team
    members.get_or_insert(team, []).push(rep)
  }

  (teams, members)
}

pub spec fn Roster.is_on(self, rep: Text, team: Text) -> Bool { @teams.get(rep) == team }

// The name is this rep's, or their team's.
pub spec fn Roster.stands_for(self, name: Text, rep: Text) -> Bool {
  if names_team(name) { @is_on(rep, name) } else { name == rep }
}

pub fn Roster.team_of(self, rep: Str) -> Text? { @teams.get(rep) }

pub fn Roster.members_of(self, team: Str) -> [Text] {
  claim every rep: Text { result.has(rep) == @is_on(rep, team) }

  @members.get(team) else return []
}

pub fn Roster.names(self, name: Str, rep: Str) -> Bool {
  claim result == @stands_for(name, rep)

  if is_team(name) { @teams.get(rep) == name } else { name == rep }
}
