// Words for people to read. Each function returns lines, which aren't yet safe for a terminal.
import ./approval { Approval }
import ./customers { Family }
import ./explain { rep_name }
import ./loads { Load }
import ./plan { Fact, LeftOut, Move }
import ./plan_files { SavedPlan }
import ./recheck { Forecast }
import ./world { World }

fn size_of(family: Family) -> Text {
  companies = family.companies.size.with_noun("company", "companies")
  "{companies}, {family.open_deals.size.with_noun("open deal", "open deals")}"
}

fn title(move: Move) -> Text {
  name = move.background.name else ""
  "{move.family.top}{if name.is_empty() { "" } else { " ({name})" }} -> {move.to}"
}

fn fact_in_full(fact: Fact) -> Text {
  "{fact.column} is {fact.value}{fact.cell.map(cell => " ({cell})") else ""}"
}

// An owner who's on the team and has room comes first, so is never picked for being least full.
fn why_this_member(move: Move) -> Str {
  if move.family.top_owner() == move.to { "has the top parent" } else { "would be least full" }
}

fn move_in_full(move: Move) -> List<Text> {
  facts = move.facts.map(fact_in_full).join(", ")
  reason = if facts.is_empty() { "it takes any family" } else { facts }
  var lines: List<Text> = [
    "{title(move)}: {size_of(move.family)}",
    "  rule on line {move.background.rule_line}: {reason}",
  ]

  if move.background.team is some(team) {
    lines.push("  {team}, where {move.to} {why_this_member(move)}")
  }

  if not move.passed_over.is_empty() { lines.push("  no room with {move.passed_over.join(", ")}") }
  (load, capacity) = (move.background.load, move.background.capacity)
  lines.push("  {move.to} has {load} of {capacity}, and gains {move.family.new_to(move.to)}")

  for company in move.family.companies {
    place = if company.parent.is_empty() { "" } else { " under {company.parent}" }
    lines.push("  company {company.id}{place}, with {rep_name(company.owner)}")
  }

  for deal in move.family.open_deals {
    lines.push("  deal {deal.id} at {deal.company}, with {rep_name(deal.owner)}")
  }

  lines
}

pub fn left_out(companies: [LeftOut]) -> List<Text> {
  var lines = List<Text>()
  for left in companies {
    why = match left.reason {
      :no_rule => continue  // These are only counted, since rules may cover just one region.
      :no_room(reps) => "no room with {reps.join(", ")}"
      :unreadable(column) => "a rule needs a number in {column}"
      :broken_tree => "its chain of parents loops, or leads out of companies.csv"
      :on_hold(why) => "on hold ({why})"
      :redirected => "the rules test its owner, which has changed"
    }

    lines.push("Left as it is: {left.company}: {why}")
  }

  unmatched = companies.count(left => left.reason is :no_rule)
  if unmatched > 0 {
    lines.push("Left as it is: {unmatched.with_noun("family", "families")} that no rule matches")
  }

  lines
}

pub fn plan_in_full(saved: SavedPlan) -> List<Text> {
  moves = saved.plan.draft.moves
  follows = saved.plan.follows.map(name => ", following {name}") else ""
  var lines: List<Text> = ["Plan {saved.name}{follows}: {moves.size.with_noun("move", "moves")}"]
  for move in moves { lines.append(move_in_full(move)) }
  lines + left_out(saved.plan.draft.left_out)
}

pub fn approved(saved: SavedPlan, approval: Approval) -> Text {
  moves = saved.plan.draft.moves.size.with_noun("move", "moves")
  "Plan {saved.name}: {moves}, approved by {approval.by} at {approval.at}"
}

pub fn moved(move: Move) -> Text { "Moved {title(move)}: {size_of(move.family)}" }

fn entry(label: Str, move: Move, details: [Text]) -> List<Text> {
  var lines: List<Text> = ["{label}: {title(move)}"]
  for detail in details { lines.push("  {detail}") }
  lines
}

// These rows are in no family, so a mistyped id would otherwise leave one behind unnoticed.
fn warnings(world: World) -> List<Text> {
  companies =
    world.companies.strays().map(company => "company {company.id} is under {company.parent}")
  deals = world.deals.strays(world.companies).map(deal => "deal {deal.id} is at {deal.company}")
  (companies + deals).map(stray => "Warning: {stray}, which isn't in companies.csv")
}

// Lists the moves in their three groups. If `is_brief`, it only counts those that need no
// attention.
pub fn standings(saved: SavedPlan, forecast: Forecast, world: World, is_brief: Bool) -> List<Text> {
  var finished = List<Text>(), valid = List<Text>(), overtaken = List<Text>()
  for at, move in saved.plan.draft.moves {
    match forecast.standings[at] {
      :finished | :undone => {
        changes = explain.changed_since(move, world)
        if not changes.is_empty() {
          finished.append(entry("Finished, but changed since", move, changes))
        } else if not is_brief {
          finished.append(entry("Finished", move, []))
        }
      }
      :still_valid => if not is_brief { valid.append(entry("Still valid", move, [])) }
      :overtaken(obstacle) => {
        reasons = explain.why_overtaken(move, obstacle, world, forecast.capacity)
        overtaken.append(entry("Overtaken", move, reasons))
      }
    }
  }

  counts = [
    "{forecast.standings.count(standing => standing is :finished | :undone)} finished",
    "{forecast.standings.count(standing => standing is :still_valid)} still valid",
    "{forecast.standings.count(standing => standing is :overtaken(_))} overtaken",
  ]

  finished + valid + overtaken + warnings(world) + ["Plan {saved.name}: {counts.join(", ")}"]
}

fn beside_capacity(count: Int, capacity: Int?) -> Text {
  limit = capacity else return "no capacity"
  "capacity {limit}{if count > limit { ", over by {count - limit}" } else { "" }}"
}

pub fn balance(loads: [Load], world: World) -> List<Text> {
  loads.map(load => {
    team = world.roster.team_of(load.rep).map(name => " ({name})") else ""
    capacity = beside_capacity(load.after, world.roster.limits.get(load.rep))
    "{load.rep}{team}: {load.now} now, {load.after} after, {capacity}"
  })
}

pub fn follow_up(saved: SavedPlan) -> Text {
  moves = saved.plan.draft.moves.size.with_noun("move", "moves")
  "Follow-up plan {saved.name}: {moves}, to be approved and applied by itself"
}
