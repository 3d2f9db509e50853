import random
import ./follow_up
import ./model
import ./planner
import ./samples { Files, by_region }
import ./workspace { DataFile }

// Plans for one set of files, and returns each move's standing once they've been edited.
fn standings_after(start: Files, change: fn(edit Files)) -> List<Standing> {
  friday = start.world()
  moves = planner.draft(friday, friday.companies.ids()).moves
  var files = copy start
  change(edit files)
  forecast(moves, Progress.new(), files.world()).standings
}

// Replaces some text in whichever of the sample files has it, and returns what becomes of acme.
fn acme_after(from: Str, to: Str) -> Standing {
  standings_after(by_region, (edit files) => {
    files.companies = files.companies.replace(from, to)
    files.deals = files.deals.replace(from, to)
    files.rules = files.rules.replace(from, to)
    files.reps = files.reps.replace(from, to)
    expect files != by_region
  })[0]
}

test "unrelated edits don't block a move" {
  expect acme_after("555-0101", "555-0199") == :still_valid
  expect acme_after("Acme UK", "Acme Ltd") == :still_valid
  expect acme_after("Europe", "Asia") == :still_valid  // Only the top parent's region counts.
  expect acme_after("Proposal,120000", "Negotiation,150000") == :still_valid
  expect acme_after("d3,acme,ann,Closed Won", "d3,acme,cy,lost") == :still_valid
  expect acme_after("d4,", "d9,acme,ann,won,1\nd4,") == :still_valid
  expect acme_after("bolt,Bolt Foods,,", "bolt,Bolt Foods,bolt,") == :still_valid
  expect acme_after("bob,West", "ann,South\nbob,West|North") == :still_valid
  expect acme_after("bob,5", "bob,3") == :still_valid
}

test "sorting the rows or moving the columns doesn't block a move" {
  standings = standings_after(by_region, (edit files) => {
    files.deals = "stage,owner,id,company\nnew,bob,d4,core\nnew,cy,d2,acme-uk\nnew,ann,d1,acme\n"
    lines = files.companies.lines()
    files.companies = "{lines[0]}\n{lines[1..].reversed().join("\n")}"
  })

  expect standings == [:still_valid, :still_valid, :still_valid]
}

fn with_column(text: Str, heading: Str, is_first: Bool) -> Text {
  var widened = ""
  for at, line in text.lines() {
    cell = if at == 0 { heading } else { "" }
    widened.add(if is_first { "{cell},{line}\n" } else { "{line},{cell}\n" })
  }

  widened
}

// The files are only refused if there's no telling which of two columns to go by.
test "a new column doesn't block a move, unless it has the heading of one that's used" {
  heading = each(
    "",
    "notes",
    "id",
    "name",
    "parent",
    "owner",
    "region",
    "phone",
    "company",
    "stage",
    "amount",
    "rep",
    "capacity",
    "team",
    "hold",
  )
  (written, is_first) = (each(heading, " {heading.upper_ascii()}"), each(true, false))
  var files = by_region
  used: List<Text> = match each(DataFile.all) {
    :companies => {
      files.companies = with_column(files.companies, written, is_first)
      ["id", "parent", "owner", "region"]
    }
    :deals => {
      files.deals = with_column(files.deals, written, is_first)
      ["id", "company", "owner", "stage"]
    }
    :rules => {
      files.rules = with_column(files.rules, written, is_first)
      ["rep", "region"]
    }
    :reps => {
      files.reps = with_column(files.reps, written, is_first)
      ["rep", "capacity"]
    }
  }

  if used.has(heading) {
    expect files.world() fails _
  } else {
    expect standings_after(by_region, (edit now) => now = copy files)
      == [:still_valid, :still_valid, :still_valid]
  }
}

// Returns a row that has text in just the columns whose bits are set.
fn row_filling(columns: Size, bits: Int) -> Text {
  List.filled_by(columns, at => if (bits >> at) & 1 == 1 { "x" } else { " " }).join(",")
}

fn with_row(text: Str, at: Size, row: Str) -> Text {
  var lines: List<Text> = text.lines().map(line => "{line}")
  lines.insert(min(at, lines.size), row)
  lines.join("\n") + "\n"
}

// Returns the two customer files, once acme has been given to bob.
fn with_acme_moved(files: Files) -> (Text, Text) {
  var world = files.world()
  family = world.family("acme") else panic("acme is a top parent")
  world.give_deals(family, "bob")
  world.give_companies(family, "bob")
  (world.companies.sheet.bytes().utf8_lossy(), world.deals.sheet.bytes().utf8_lossy())
}

// This tries every mix of blank cells, at each place in the file.
test "a row without an id is kept and doesn't block a move, unless it might be somebody's" {
  var files = by_region, (companies, deals) = with_acme_moved(files), is_somebodys = false
  at = each(1..=5)
  match each(DataFile.companies, :deals, :reps) {
    :companies => {
      row = row_filling(7, 2 * each(0..64))
      files.companies = with_row(files.companies, at, row)
      companies = with_row(companies, at, row)
      is_somebodys = row.split(',').list()[2..4].has("x")
    }
    :deals => {
      row = row_filling(5, 2 * each(0..16))
      files.deals = with_row(files.deals, at, row)
      deals = with_row(deals, at, row)
      is_somebodys = row.split(',').list()[1..3].has("x")
    }
    else => files.reps = with_row(files.reps, at, each(",14", " ,many", ","))
  }

  if is_somebodys {
    expect files.world() fails _
  } else {
    expect standings_after(by_region, (edit now) => now = copy files)
      == [:still_valid, :still_valid, :still_valid]
    expect with_acme_moved(files) == (companies, deals)
  }
}

test "a change to the family or its open deals overtakes a move" {
  changed = Standing.overtaken(:family_changed)
  expect acme_after("acme,cy,Europe", "acme,ann,Europe") == changed
  expect acme_after("UK,acme,", "UK,bolt,") == changed
  expect acme_after("Foods,,", "Foods,acme-uk,") == changed
  expect acme_after("Group,,", "Group,bolt,") == changed
  expect acme_after("acme,Acme Group,,ann,West,5200,555-0101\n", "") == changed
  expect acme_after("Proposal", "won") == changed
  expect acme_after("Closed Won", "Reopened") == changed
  expect acme_after("d4,core", "d4,acme-uk") == changed
  expect acme_after("d1,acme,ann", "d1,acme,bob") == changed
}

test "a change to the facts, the rules or the room overtakes a move" {
  expect acme_after("West,5200", "East,5200") == :overtaken(:facts_changed)
  expect acme_after("bob,West", "cy,West") == :overtaken(:rules_changed)
  expect acme_after("bob,West", "ann,\nbob,West") == :overtaken(:rules_changed)
  expect acme_after("bob,5", "bob,1") == :overtaken(:no_room)
  expect acme_after("bob,5\n", "") == :overtaken(:no_room)
}

fn on_teams(ann: Str, bob: Str, cy: Str) -> Text {
  "rep,capacity,Team\nann,5,{ann}\nbob,5,{bob}\ncy,5,{cy}\n,15,west\n"
}

// Returns what becomes of acme's move to bob, once the first rule names this instead.
fn acme_by_rule(name: Str, reps: Str) -> Standing {
  standings_after(by_region, (edit files) => {
    files.rules = files.rules.replace("bob", name)
    files.reps = reps
  })[0]
}

test "the rules still choose a rep if they name exactly the team that the rep is on now" {
  (ann, cy) = (each("", "west"), each("", "west"))
  expect acme_by_rule("team:west", on_teams(ann, each("west", " west "), cy)) == :still_valid
  expect acme_by_rule("bob", on_teams(ann, "east", cy)) == :still_valid

  changed = Standing.overtaken(:rules_changed)
  expect acme_by_rule("team:west", on_teams(ann, each("", "east", "West"), cy)) == changed
  expect acme_by_rule(each("west", "Team:west", "cy"), on_teams(ann, "west", cy)) == changed
  expect acme_by_rule("team:", on_teams(ann, "", cy)) == changed
  expect acme_by_rule("team:west", by_region.reps) == changed
}

test "a second team column only matters if a rule names a team" {
  reps = with_column(on_teams("", "west", ""), "team", each(true, false))
  expect acme_by_rule("bob", reps) == :still_valid
  expect acme_by_rule("team:west", reps) fails _
}

const sizes: List<Text> = ["", "9", "10", "10.0", "99", "99.5", "100", "big", "BIG", "1 000"]

// Each cell, with the sizes above that pass it.
const size_cells: List<(Text, List<Text>)> = [
  ("10..99", ["10", "10.0", "99"]),
  ("10..", ["10", "10.0", "99", "99.5", "100"]),
  ("..10", ["9", "10", "10.0"]),
  ("10 | Big", ["10", "big", "BIG"]),
  ("9|", ["", "9"]),
]

fn with_size(size: Str, cell: Str) -> Files {
  Files {
    ..by_region,
    companies: "id,parent,owner,size\na,,ann,{size}\n",
    rules: "rep,size\nbob,{cell}\n",
  }
}

test "a move needs its field to pass the cell that was approved, and the rules to agree" {
  ((approved, passing), (cell, passing_now)) = (each(size_cells), each(size_cells))
  for was in passing {
    for size in sizes {
      expected: Standing = if not passing.has(size) {
        :overtaken(:facts_changed)
      } else if not passing_now.has(size) {
        :overtaken(:rules_changed)
      } else {
        :still_valid
      }

      expect standings_after(with_size(was, approved), (edit now) => now = with_size(size, cell))
        == [expected]
    }
  }
}

test "a field that only an earlier rule tests matters once that rule matches" {
  start = Files { ..by_region, rules: "rep,region,employees\ncy,,9000..\nbob,West,\n" }
  expect standings_after(
    start,
    (edit files) => files.companies = files.companies.replace("5200", "5201"),
  )[0] == :still_valid
  expect standings_after(
    start,
    (edit files) => files.companies = files.companies.replace("5200", "9200"),
  )[0] == :overtaken(:rules_changed)
}

test "a move that needed another's room is overtaken with it" {
  // The order is acme, core, bolt.
  start = Files { ..by_region, reps: "rep,capacity\nbob,3\ncy,5\n" }
  expect standings_after(start, (edit files) => files.deals.add("d5,core,bob,new,1\n"))
    == [:still_valid, :overtaken(:family_changed), :overtaken(:no_room)]
}

test "a move can use room that a later one makes" {
  expect standings_after(by_region, (edit files) => files.reps = "rep,capacity\nbob,3\ncy,5\n")
    == [:still_valid, :still_valid, :still_valid]
}

test "a plan that has just been drafted is all valid" (sample: samples.Sample) {
  expect standings_after(sample.files(), (edit _) => {}).all(standing => standing == :still_valid)
}

// Each step starts afresh from the files and the progress, as a run that's resumed does.
test "wherever a plan is resumed, the same moves are foretold, made and followed up" {
  set_time_limit(120s)
  var rng = random.new(1)
  has_holds = each(false, true)
  for _ in 0..3000 {
    (friday, monday) = if has_holds {
      model.draw_weekend_with_holds(edit rng)
    } else {
      model.draw_weekend(edit rng)
    }

    drafted_in = friday.files().world()
    moves = planner.draft(drafted_in, drafted_in.companies.ids()).moves
    planned = model.full_plan(friday)
    expect model.from_plan(moves) == planned

    outcome = model.apply(planned, friday, monday)
    var now = copy monday, progress = Progress.new()
    for done in 0..=outcome.made.size {
      world = now.files().world()
      standings = forecast(moves, progress, world).standings
      for at, move in planned {
        expect (standings[at] == :finished) == outcome.made[..done].has(move)
        expect (standings[at] == :still_valid) == outcome.made[done..].has(move)
      }

      expect next_move(moves, progress, world).map(at => planned[at]) == outcome.made.get(done)
      if outcome.made.get(done) is some(move) {
        now.give(move.top, move.rep)
        progress.add("{move.top}")
      } else {
        expect model.from_plan(follow_up.draft(moves, standings, world).moves)
          == model.follow_up(outcome, friday)
      }
    }
  }
}
