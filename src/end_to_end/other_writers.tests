// People and programs that edit, save or open the files while a command is running.
import io
import sim
import tasks
import server/scenarios {
  HostProcess, check_concurrent, main_host, read_file, run_command, start_command, write_file,
}
import ../samples { example }
import ../workspace { DataFile }
import ./crm {
  all_owners, contents, edit_file, owners_after, owners_before, owners_between, set_hold,
  with_approved_plan,
}
import ./interference {
  Saving, acme_has_moved, apply_until_halfway, apply_while, begin_saving, half_move_warning,
  hold_open, journal_text, most_file_operations, with_one_move,
}

test "an unrelated edit at any instant is kept, and doesn't block the move" with scenarios {
  set_time_limit(120s)
  with_one_move(() => {
    (name, from) = each(("companies.csv", "555-0102"), ("deals.csv", "30000"))
    expect apply_while(_ => edit_file(name, from, "edited")) == 0
    expect contents(name).contains("edited") and all_owners() == owners_between[1]
  })
}

test "a subsidiary that's added at any instant is never left behind by the move" with scenarios {
  set_time_limit(120s)
  with_one_move(() => {
    exit_code = apply_while(_ => {
      owner = if acme_has_moved() { "bob" } else { "ann" }
      edit_file("companies.csv", "0104\n", "0104\nnew,New,acme,{owner},West,10,555-0105\n")
    })

    expect (exit_code, all_owners()) is (0, "bob bob ann bob bob / bob bob ann bob")
      | (1, "ann cy ann bob ann / ann cy ann bob")
  })
}

// The files are compared once more after each exchange is journaled. So an edit that comes before
// that line has to stop the exchange, and only a later one may count as coming after the move.
test "a relevant edit to any file stops a move that's under way" with scenarios {
  set_time_limit(120s)
  with_one_move(() => {
    (name, from, to) = each(
      ("companies.csv", "UK,acme,", "UK,,"),
      ("deals.csv", "Proposal", "won"),
      ("rules.csv", "bob", "cy"),
      ("reps.csv", "bob,5", "bob,2"),
    )

    exit_code = apply_while(_ => {
      write_file("journal-at-edit", journal_text())
      edit_file(name, from, to)
    })

    then = read_file("journal-at-edit") else panic("the edit wasn't made")
    expect contents(name).contains(to)
    expect (exit_code, all_owners()) == (1, owners_before)
      or (then.contains("family_finished") and (exit_code, all_owners()) == (0, owners_between[1]))
    if not then.contains("deals_moved") { expect not journal_text().contains("deals_returned") }
  })
}

test "a company that's put on hold at any instant keeps the owner that it has then" with scenarios {
  set_time_limit(120s)
  with_one_move(() => {
    (id, is_killed) = (each("acme", "acme-uk"), each(false, true))
    _ = apply_while(applying => {
      if is_killed { applying.signal(:kill) }
      set_hold(id, "audit")
      write_file("companies-at-hold", contents("companies.csv"))
    })

    exit_code = run_command("crm apply q1").exit_code
    expect contents("companies.csv") == read_file("companies-at-hold")
    expect (exit_code, all_owners())
      == if acme_has_moved() { (0, owners_between[1]) } else { (1, owners_before) }
  })
}

// Begins a slow save, which changes nothing, just before one of a command's file operations.
// Returns false if the command ended first.
fn save_during(running: HostProcess, operation: Int, name: Str, saving: Saving) -> Bool {
  (_, begun) = sim.pause_at_file_operation(
    operation,
    1m,
    () => running.wait_for_exit(300ms),
    _ => (contents(name), begin_saving(name, saving)),
  )

  (text, open_file) = take begun else return false
  if open_file is some(file) {
    main_host().run_function(() => file.write_at(0, text) catch e { panic("{e}") })
  } else {
    write_file("crm/{name}", text)
  }

  true
}

// Under `each`, this tries a save before every file operation. Returns what the command printed.
fn output_during_save(command: Str, most_operations: Int, name: Str, saving: Saving) -> Text {
  operation = each(1..=most_operations)
  running = start_command(command)
  was_saved = save_during(running, operation, name, saving)
  if operation == most_operations { expect not was_saved }
  expect running.wait_for_exit(5m) == 0
  running.stdout()
}

test "however and whenever a file is saved, apply waits for all of it" with scenarios {
  set_time_limit(120s)
  with_one_move(() => {
    name = each(DataFile.all).file_name
    expect output_during_save("crm apply q1", most_file_operations, name, each(Saving.all)) == """
      Moved acme (Acme Group) -> bob: 2 companies, 2 open deals
      Plan q1: 1 finished, 0 still valid, 0 overtaken

      """
    expect all_owners() == owners_between[1]
  })
}

test "however and whenever a file is saved, status and plan wait for all of it" with scenarios {
  set_time_limit(120s)
  with_one_move(() => {
    (command, expected) = each(
      ("crm status q1", run_command("crm status q1").stdout),
      ("crm plan q2", run_command("crm show q1").stdout.replace("q1", "q2")),
    )

    name = each(DataFile.all).file_name
    expect output_during_save(command, 100, name, each(Saving.all)) == expected
  })
}

test "a file isn't taken as whole because two saves were caught at the same point" with scenarios {
  set_time_limit(120s)
  with_one_move(() => {
    running = start_command("crm status q1")
    for operation in [each(1..=100), each(1..=8)] {
      _ = save_during(running, operation, "rules.csv", :heading_written)
    }

    expect running.wait_for_exit(5m) == 0 and running.stdout().starts_with("Still valid")
  })
}

test "a spreadsheet that's opened halfway through a move doesn't split the family" with scenarios {
  with_one_move(() => {
    applying = apply_until_halfway()
    _spreadsheet = hold_open("companies.csv")
    expect applying.wait_for_exit(5m) == 2 and all_owners() == owners_before
  })
}

// What somebody can do to a file that leaves it unusable for longer than apply will wait.
type Trouble = held_open | invalid | renamed_away

fn make_trouble(name: Str, trouble: Trouble) -> io.File? {
  match trouble {
    :held_open => return hold_open(name)
    :invalid => write_file("crm/{name}", contents(name) + "\"")
    :renamed_away => _ = begin_saving(name, :renamed_away)
  }

  none
}

test "whatever stops apply, it leaves no family split unless deals.csv is at fault, and then says so"
    with scenarios {
  set_time_limit(120s)
  with_one_move(() => {
    (name, trouble) = (each(DataFile.all).file_name, each(Trouble.all))
    applying = start_command("crm --wait 20ms apply q1")
    (exit_code, open_file) = sim.pause_at_file_operation(
      each(1..=most_file_operations),
      1m,
      () => applying.wait_for_exit(5m),
      _ => make_trouble(name, trouble),
    )

    _ = take open_file
    if read_file("crm/{name}~") is some(text) { write_file("crm/{name}", text) }
    write_file("crm/{name}", contents(name).trim_suffix("\""))
    is_warned = applying.stderr().contains(half_move_warning)
    expect exit_code is some(0 | 2)
    expect owners_between.has(all_owners()) or (name == "deals.csv" and is_warned)

    // A file that's opened during its exchange may yet be edited, and then it will be put back.
    is_undecided = applying.stderr().contains("spare.csv open for writing")
    if name != "deals.csv" { expect is_warned == is_undecided }

    expect run_command("crm apply q1").exit_code == 0 and all_owners() == owners_between[1]
  })
}

test "two applies at once act as if one ran after the other" with scenarios {
  set_time_limit(120s)
  with_one_move(() => {
    check_concurrent("crm apply q1", "crm apply q1", reads: ["crm status q1"], busy: [
      "another apply is running",
    ])
  })
}

fn counts_after(printed: Str) -> List<Text> {
  printed.lines().map(line => "{line.cut(',').1 else ""}")
}

test "others can look and plan during an apply, and never see half a family" with scenarios {
  set_time_limit(120s)
  with_approved_plan(example, () => {
    commands = ["crm apply q1", "crm status q1", "crm plan q2", "crm loads q1"]
    foretold = counts_after(run_command("crm loads q1").stdout)
    results =
      simulate(only: [], () => tasks.map_index(4, at => run_command("--wait 1h {commands[at]}")))
    expect results.all(result => result.exit_code == 0) and all_owners() == owners_after
    expect results[1].stdout.ends_with(" 0 overtaken\n")
      and not results[1].stdout.contains("changed")
    expect results[2].stdout.contains("company acme, with ann")
      == results[2].stdout.contains("deal d1 at acme, with ann")
    expect counts_after(results[3].stdout) == foretold
  })
}
