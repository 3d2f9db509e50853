// These tests run the real main on a simulated machine, whose folder crm holds the sample files.
import server/scenarios { CommandResult, read_file, run_command, write_file }
import ./samples { Files }

fn with_files(files: Files, scene: fn()) {
  scenarios.run(
    main,
    autostart: false,
    files: [
      ("crm/companies.csv", files.companies.bytes),
      ("crm/deals.csv", files.deals.bytes),
      ("crm/rules.csv", files.rules.bytes),
      ("crm/reps.csv", files.reps.bytes),
    ],
    scene,
  )
}

fn contents(name: Str) -> Text { read_file("crm/{name}") else panic("{name} is missing") }

fn edit_file(name: Str, from: Str, to: Str) {
  expect contents(name).contains(from)
  write_file("crm/{name}", contents(name).replace(from, to))
}

fn refusal(message: Str) -> CommandResult {
  CommandResult { exit_code: 2, stderr: "reassign: {message}\n" }
}

test "a plan shows the facts behind each move, and changes no customer file" with scenarios {
  with_files(Files { reps: "rep,capacity\nbob,2\ncy,5\n" }, () => {
    expected = """
      Plan q1: 2 moves
      bolt (Bolt) -> bob: 1 company, 0 open deals
        rule on line 2: region is West
        bob has 1 of 2, and gains 1
        company bolt, with ann
      core (Core) -> cy: 1 company, 1 open deal
        rule on line 3: region is East
        cy has 1 of 5, and gains 1
        company core, with bob
        deal d4 at core, with bob
      Left as it is: acme: no room with bob

      """
    expect run_command("crm plan q1") == CommandResult { stdout: expected }
    expect contents("companies.csv") == Files {}.companies
      and contents("deals.csv") == Files {}.deals

    edit_file("companies.csv", "West", "East")
    expect run_command("crm plan q1") == refusal("there's already a plan called q1")
    expect run_command("crm show q1") == CommandResult { stdout: expected }
  })
}

test "a mistake is refused, with its reason" with scenarios {
  with_files(Files { rules: "rep\nanne\n" }, () => {
    expect run_command("crm plan q1") == refusal("rules.csv: line 2: anne isn't in reps.csv")
    expect run_command("crm show q1") == refusal("there's no plan called q1")
    expect run_command("crm plan ../q1").stderr.contains("can only have letters")
    expect run_command("nowhere plan q1") == refusal(`"nowhere": no such file or folder`)
    write_file("crm/plans/q2.json", "\{")
    expect run_command("crm show q2").stderr.contains("is damaged")
  })
}

test "a company's name can't send commands to the terminal" with scenarios {
  with_files(Files {}, () => {
    edit_file("companies.csv", "Bolt", "\u{1b}[2J")
    expect run_command("crm plan q1").stdout.contains("bolt (\u{fffd}[2J)")
  })
}

test "an approval names who gave it first" with scenarios {
  with_files(Files {}, () => {
    expect run_command("crm approve q1 --by dana") == refusal("there's no plan called q1")
    expect run_command("crm plan q1").exit_code == 0
    expect run_command("crm approve q1").exit_code == 2
    first = run_command("crm approve q1 --by dana")
    expect first.stdout.starts_with("Plan q1: 3 moves, approved by dana at 20")
    expect run_command("crm approve q1 --by eve") == first
  })
}
