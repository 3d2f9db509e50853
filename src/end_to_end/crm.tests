// What the tests in this folder share. They run the real main on a simulated machine, whose folder
// crm holds the customer files.
import io
import server/scenarios { CommandResult, main_host, read_file, run_command, write_file }
import ../main
import ../samples { Files, example }

pub fn with_files(files: Files, scene: fn()) {
  scenarios.run(
    main.main,
    autostart: false,
    files: [
      ("crm/companies.csv", files.companies.bytes),
      ("crm/deals.csv", files.deals.bytes),
      ("crm/rules.csv", files.rules.bytes),
      ("crm/reps.csv", files.reps.bytes),
    ],
    scene,
  )
}

pub fn with_approved_plan(files: Files, scene: fn()) {
  with_files(files, () => {
    expect run_command("crm plan q1").exit_code == 0
    expect run_command("crm approve q1 --by dana").exit_code == 0
    scene()
  })
}

const plan_without_cells: [u8] = embed "../golden/plan_without_cells.json"

// The example's plan, as it was saved before plans had the rules' cells.
pub fn with_older_plan(scene: fn()) {
  with_files(example, () => {
    write_file("crm/plans/q1.json", plan_without_cells)
    expect run_command("crm approve q1 --by dana").exit_code == 0
    scene()
  })
}

pub fn contents(name: Str) -> Text { read_file("crm/{name}") else panic("{name} is missing") }

pub fn write_files(files: Files) {
  write_file("crm/companies.csv", files.companies)
  write_file("crm/deals.csv", files.deals)
  write_file("crm/rules.csv", files.rules)
  write_file("crm/reps.csv", files.reps)
}

pub fn edit_file(name: Str, from: Str, to: Str) {
  expect contents(name).contains(from)
  write_file("crm/{name}", contents(name).replace(from, to))
}

// Writes one company's hold, which is its last cell. It adds the column if that's missing.
pub fn set_hold(id: Str, why: Str) {
  var text = contents("companies.csv"), edited = ""
  if not text.contains(",hold\n") {
    text = text.replace("\n", ",\n")
    text.insert(text.find('\n') else panic("it has a heading"), "hold")
  }

  for line in text.lines() {
    edited.add(
      if line.starts_with("{id},") { "{line.cut_last(',').0},{why}\n" } else { "{line}\n" }
    )
  }

  write_file("crm/companies.csv", edited)
}

pub fn in_crm<T: Owned>(act: fn(io.Folder) -> T fails io.Error) -> T {
  main_host().run_function(() => act(io.Folder.open_to_edit("crm")) catch e { panic("{e}") })
}

pub fn refusal(message: Str) -> CommandResult {
  CommandResult { exit_code: 2, stderr: "reassign: {message}\n" }
}

pub fn last_line(command: Str) -> Text { run_command(command).stdout.lines().last() else "" }

pub fn finished_count() -> Size {
  status = run_command("crm status q1")
  expect status.exit_code == 0
  status.stdout.count("Finished: ")
}

// Returns each row's owner, which is its cell in this column.
pub fn owners(name: Str, column: Size) -> Text {
  contents(name).lines()[1..].map(line => line.split(',').list()[column]).join(" ")
}

// The companies' owners, and then the deals'.
pub fn all_owners() -> Text { "{owners("companies.csv", 3)} / {owners("deals.csv", 2)}" }

// The example's owners, before and after its plan is applied.
pub const owners_before = "ann cy ann bob / ann cy ann bob"
pub const owners_after = "bob bob dee cy / bob bob ann cy"

// Each family is where it began or where the plan sends it, with its deals, in the plan's order.
pub const owners_between = [
  owners_before,
  "bob bob ann bob / bob bob ann bob",
  "bob bob dee bob / bob bob ann bob",
  owners_after,
]

// A rep, and the ids of the companies and deals that they're given, with spaces between.
pub data Gift { to: Text, ids: Text }

pub const acme_to_bob = Gift { to: "bob", ids: "acme acme-uk d1 d2" }
pub const bolt_to_dee = Gift { to: "dee", ids: "bolt" }
pub const core_to_cy = Gift { to: "cy", ids: "core d4" }

fn with_new_owners(text: Str, column: Size, gifts: [Gift]) -> Text {
  text.split('\n')
    .map(line => {
      var cells: List<Text> = line.split(',').map(cell => "{cell}")
      for gift in gifts {
        if gift.ids.words().has(cells[0]) { cells[column] = gift.to }
      }

      cells.join(",")
    })
    .join("\n")
}

pub fn after_gifts(start: Files, gifts: [Gift]) -> Files {
  Files {
    ..start,
    companies: with_new_owners(start.companies, 3, gifts),
    deals: with_new_owners(start.deals, 2, gifts),
  }
}

// Expects the customer files to be as in `start`, byte for byte, apart from these rows' owners.
pub fn expect_moved(start: Files, gifts: [Gift]) {
  expected = after_gifts(start, gifts)
  expect contents("companies.csv") == expected.companies
  expect contents("deals.csv") == expected.deals
}
