// Who is in reps.csv, and on which team. A team goes by the name that rules use, such as team:west.
import ./sheet { Sheet }

const team_prefix = "team:"

pub spec fn names_team(name: Text) -> Bool { name.starts_with(team_prefix) }

pub fn is_team(name: Str) -> Bool {
  claim result == names_team(name)

  name.starts_with(team_prefix)
}

pub type Roster {
  pub readonly reps: List<Text>,
  teams: Map<Text, Text>,
  members: Map<Text, List<Text>>,
}
  claim are_same_teams(@teams, @members)

spec fn are_same_teams(teams: Map<Text, Text>, members: Map<Text, List<Text>>) -> Bool {
  (every rep, team in teams {
    names_team(team) and not names_team(rep) and members.get(team) is some(reps) and reps.has(rep)
  })
    and every team, reps in members {
      every rep in reps { teams.get(rep) == team }
    }
}

// Unless a rule names a team, that column is an unrelated one, and so it may be repeated.
pub fn Roster.of(take sheet: Sheet, is_team_named: Bool) -> Roster {
  rep_column = sheet.column("rep")
  sheet.ignore_blanks([rep_column])
  rows = sheet.index_by(rep_column)
  reps = rows.keys()
  team_column = sheet.columns.find("team") else return Roster { reps, teams: Map(), members: Map() }
  if is_team_named { _ = sheet.column("team") }  // This fails if there are two.

  var teams = Map<Text, Text>(), members = Map<Text, List<Text>>()
  for rep, at in rows {
    invariant are_same_teams(teams, members)
    invariant every done, _ in teams { not _rest.has(done) }

    // A plan couldn't say whether it had passed over a rep called team:west, or that team.
    cell = sheet.rows[at].cells[team_column]
    if cell.is_empty() or is_team(rep) { continue }
    team = "{team_prefix}{cell}"
    teams[rep] = team
    members.get_or_insert(team, []).push(rep)
  }

  Roster { reps, teams, members }
}

pub spec fn Roster.is_on(self, rep: Text, team: Text) -> Bool { @teams.get(rep) == team }

// The name is this rep's, or their team's.
pub spec fn Roster.stands_for(self, name: Text, rep: Text) -> Bool {
  if names_team(name) { @is_on(rep, name) } else { name == rep }
}

pub fn Roster.team_of(self, rep: Str) -> Text? { @teams.get(rep) }

pub fn Roster.members_of(self, team: Str) -> [Text] {
  claim every rep: Text { result.has(rep) == @is_on(rep, team) }

  @members.get(team) else return []
}

pub fn Roster.names(self, name: Str, rep: Str) -> Bool {
  claim result == @stands_for(name, rep)

  if is_team(name) { @teams.get(rep) == name } else { name == rep }
}
