// Small worlds for the other tests.
import random { Rng }
import ./workspace
import ./world { World }

// The text of the four files.
pub data Files { companies: Text, deals: Text, rules: Text, reps: Text }

const example_companies: Str = embed "../example/companies.csv"
const example_deals: Str = embed "../example/deals.csv"
const example_rules: Str = embed "../example/rules.csv"
const example_reps: Str = embed "../example/reps.csv"

// The folder that README.md shows. Its plan gives acme to bob, bolt to dee and core to cy.
pub const example = Files {
  companies: example_companies,
  deals: example_deals,
  rules: example_rules,
  reps: example_reps,
}

// The example under plainer rules, by which acme and bolt both go to bob, with room to spare.
pub const by_region = Files {
  ..example,
  rules: "rep,region\nbob,West\ncy,East\n",
  reps: "rep,capacity\nann,5\nbob,5\ncy,5\n",
}

pub fn Files.world(self) -> World {
  workspace.parse_world([
    copy @companies.bytes,
    copy @deals.bytes,
    copy @rules.bytes,
    copy @reps.bytes,
  ])
}

pub type Rep = ann | bob | cy
pub type Team = red | blue
pub type Assignee = rep(Rep) | team(Team)
pub type Region = west | east
pub type Position = Int where 0 <= it <= 5
pub type Staff = number(Position) | blank | words
pub data Range { low: Position?, high: Position? } where (low else 0) <= (high else 5)
pub data SampleCompany { parent: Position?, owner: Rep, region: Region, staff: Staff }
pub data SampleDeal { company: Position, owner: Rep, is_open: Bool }
pub data SampleRule { to: Assignee, region: Region?, staff: Range?, owner: Rep? = none }

// A world to be generated. The ids are positions in these arrays, and parents may form loops.
pub data Sample {
  companies: [SampleCompany; 6],
  deals: [SampleDeal; 4],
  rules: [SampleRule; 3],
  limits: [Position; 3],
  teams: [Team?; 3],
  // The companies that are on hold.
  holds: [Position?; 2] = [none; 2],
}

fn draw_rep(edit rng: Rng) -> Rep { Rep.all[rng.below(3)] }

fn draw_team(edit rng: Rng) -> Team {
  if rng.chance(0.75) { :red } else { :blue }
}

fn draw_region(edit rng: Rng) -> Region { Region.all[rng.below(2)] }

fn draw_company(edit rng: Rng) -> SampleCompany {
  var staff = Staff.number(rng.below(6))
  if rng.chance(0.1) {
    staff = if rng.chance(0.5) { :blank } else { :words }
  }

  SampleCompany {
    parent: if rng.chance(0.2) { rng.below(6) } else { none },
    owner: draw_rep(edit rng),
    region: draw_region(edit rng),
    staff,
  }
}

fn draw_deal(edit rng: Rng) -> SampleDeal {
  SampleDeal { company: rng.below(6), owner: draw_rep(edit rng), is_open: rng.chance(0.7) }
}

fn draw_rule(edit rng: Rng) -> SampleRule {
  range = Range { low: rng.below(3), high: 2 + rng.below(4) }
  SampleRule {
    to: if rng.chance(0.4) { :team(draw_team(edit rng)) } else { :rep(draw_rep(edit rng)) },
    region: if rng.chance(0.6) { draw_region(edit rng) } else { none },
    staff: if rng.chance(0.4) { range } else { none },
  }
}

// Generated samples are mostly loops and reps with no room. These have several families that
// compete for it.
pub fn draw(edit rng: Rng) -> Sample {
  var sample = Sample {
    companies: [draw_company(edit rng); 6],
    deals: [draw_deal(edit rng); 4],
    rules: [draw_rule(edit rng); 3],
    limits: [0; 3],
    teams: [none; 3],
  }

  for edit company in sample.companies { company = draw_company(edit rng) }
  for edit deal in sample.deals { deal = draw_deal(edit rng) }
  for edit rule in sample.rules { rule = draw_rule(edit rng) }
  for edit limit in sample.limits { limit = 2 + rng.below(4) }
  for edit team in sample.teams {
    if rng.chance(0.8) { team = draw_team(edit rng) }
  }

  sample
}

// Makes some of the rules test the owner.
pub fn Sample.draw_owner_cells(edit self, edit rng: Rng) {
  for edit rule in @rules {
    if rng.chance(0.6) { rule.owner = draw_rep(edit rng) }
  }
}

pub fn draw_holds(edit rng: Rng) -> [Position?; 2] {
  [rng.below(6), if rng.chance(0.3) { rng.below(6) } else { none }]
}

pub fn Assignee.written(self) -> Text {
  match self {
    :rep(rep) => rep.name
    :team(team) => "team:{team.name}"
  }
}

fn cell(number: Position?) -> Text { number.map(n => "{n}") else "" }

pub fn Sample.files(self) -> Files {
  var files = Files {
    companies: "id,parent,owner,region,staff,hold\n",
    deals: "id,company,owner,stage\n",
    rules: "rep,region,staff,owner\n",
    // These two never have room. They're here since `plan` would refuse a team with nobody.
    reps: "rep,capacity,team\nyan,0,red\nzed,0,blue\n",
  }

  for id, company in @companies {
    staff = match company.staff {
      :number(count) => "{count}"
      :blank => ""
      :words => "a few"
    }

    hold = if @is_held(id) { "audit {id}" } else { "" }
    files.companies.add(
      "{id},{cell(company.parent)},{company.owner.name},{company.region.name},{staff},{hold}\n"
    )
  }

  for id, deal in @deals {
    stage = if deal.is_open { "new" } else { "won" }
    files.deals.add("{id},{deal.company},{deal.owner.name},{stage}\n")
  }

  for rule in @rules {
    staff = rule.staff.map(range => "{cell(range.low)}..{cell(range.high)}") else ""
    files.rules.add(
      "{rule.to.written()},{rule.region?.name else ""},{staff},{rule.owner?.name else ""}\n"
    )
  }

  for rep in reverse Rep.all {
    files.reps.add("{rep.name},{@limits[Int(rep)]},{@teams[Int(rep)]?.name else ""}\n")
  }

  files
}

pub fn Sample.top_of(self, id: Position) -> Position? {
  var at = id
  for _ in 0..6 { at = @companies[at].parent else return at }
  none
}

pub fn Sample.is_held(self, id: Position) -> Bool { @holds.any(held => held == id) }

pub fn Sample.has_hold_under(self, top: Position) -> Bool {
  @holds.any(held => held is some(id) and @top_of(id) == top)
}

pub fn Sample.load(self, rep: Rep) -> Int { @companies.count(company => company.owner == rep) }

pub fn Sample.reps_of(self, assignee: Assignee) -> List<Rep> {
  match assignee {
    :rep(rep) => [rep]
    :team(team) => Rep.all.filter(rep => @teams[Int(rep)] == team)
  }
}

// Gives a family and its open deals to a rep.
pub fn Sample.give(edit self, top: Position, rep: Rep) {
  for id in 0..6 {
    if @top_of(id) == top { @companies[id].owner = rep }
  }

  for id in 0..4 {
    if @deals[id].is_open and @top_of(@deals[id].company) == top { @deals[id].owner = rep }
  }
}

pub fn position(id: Str) -> Position { Position.of(id.to_int() else -1) else panic("not an id") }
pub fn rep_named(name: Str) -> Rep { Rep.from_name(name) else panic("not a rep") }

pub fn assignee_named(name: Str) -> Assignee {
  team = name.strip_prefix("team:") else return :rep(rep_named(name))
  :team(Team.from_name(team) else panic("not a team"))
}
