// These tests run the real main on a simulated machine, whose folder crm holds the sample files.
import file_details
import io
import json
import random
import sim
import tasks
import server/scenarios {
  CommandResult, HostProcess, check_concurrent, main_host, power_loss, read_file, run_command,
  start_command, write_file,
}
import ./model { ModelMove, Outcome, WeekendEdit }
import ./plan { Plan }
import ./samples { Files, Sample, example }
import ./workspace { DataFile }
import ./end_to_end/crm {
  all_owners, contents, edit_file, example_owners_after, finished_count, in_crm, last_line, owners,
  owners_after, owners_before, owners_between, set_hold, with_approved_plan, write_files,
}
import ./end_to_end/interference {
  Saving, acme_has_moved, apply_while, begin_saving, exchange_spare, half_move_warning, hold_open,
  journal_text, kill_before, most_file_operations, save_as_new, set_access, with_one_move,
}

test "a read-only customer file isn't changed" with scenarios {
  with_approved_plan(Files {}, () => {
    name = each("companies.csv", "deals.csv")
    main_host().run_function(() => file_details.chmod("crm/{name}", 0o444) catch e { panic("{e}") })
    expect run_command("crm apply q1").stderr.contains("denied")
    expect all_owners() == owners_before
  })
}

test "an unrelated edit at any instant is kept, and doesn't block the move" with scenarios {
  set_time_limit(120s)
  with_one_move(() => {
    (name, from) = each(("companies.csv", "222"), ("deals.csv", "200"))
    expect apply_while(_ => edit_file(name, from, "edited")) == 0
    expect contents(name).contains("edited") and all_owners() == owners_between[1]
  })
}

test "a subsidiary that's added at any instant is never left behind by the move" with scenarios {
  set_time_limit(120s)
  with_one_move(() => {
    exit_code = apply_while(_ => {
      owner = if acme_has_moved() { "bob" } else { "ann" }
      edit_file("companies.csv", "444\n", "444\nnew,New,acme,{owner},West,555\n")
    })

    expect (exit_code, all_owners()) is (0, "bob bob ann bob bob / bob bob ann bob")
      | (1, "ann cy ann bob ann / ann cy ann bob")
  })
}

// Begins a slow save, which changes nothing, just before one of a command's file operations.
// Returns false if the command ended first.
fn save_during(running: HostProcess, operation: Int, name: Str, saving: Saving) -> Bool {
  (_, begun) = sim.pause_at_file_operation(
    operation,
    1m,
    () => running.wait_for_exit(300ms),
    _ => (contents(name), begin_saving(name, saving)),
  )

  (text, open_file) = take begun else return false
  if open_file is some(file) {
    main_host().run_function(() => file.write_at(0, text) catch e { panic("{e}") })
  } else {
    write_file("crm/{name}", text)
  }

  true
}

// Under `each`, this tries a save before every file operation. Returns what the command printed.
fn output_during_save(command: Str, most_operations: Int, name: Str, saving: Saving) -> Text {
  operation = each(1..=most_operations)
  running = start_command(command)
  was_saved = save_during(running, operation, name, saving)
  if operation == most_operations { expect not was_saved }
  expect running.wait_for_exit(5m) == 0
  running.stdout()
}

test "however and whenever a file is saved, apply waits for all of it" with scenarios {
  set_time_limit(120s)
  with_one_move(() => {
    name = each(DataFile.all).file_name
    expect output_during_save("crm apply q1", most_file_operations, name, each(Saving.all)) == """
      Moved acme (Acme) -> bob: 2 companies, 2 open deals
      Plan q1: 1 finished, 0 still valid, 0 overtaken

      """
    expect all_owners() == owners_between[1]
  })
}

test "so do status and plan" with scenarios {
  set_time_limit(120s)
  with_one_move(() => {
    (command, expected) = each(
      ("crm status q1", run_command("crm status q1").stdout),
      ("crm plan q2", run_command("crm show q1").stdout.replace("q1", "q2")),
    )

    name = each(DataFile.all).file_name
    expect output_during_save(command, 100, name, each(Saving.all)) == expected
  })
}

test "a file isn't taken as whole because two saves were caught at the same point" with scenarios {
  set_time_limit(120s)
  with_one_move(() => {
    running = start_command("crm status q1")
    for operation in [each(1..=100), each(1..=8)] {
      _ = save_during(running, operation, "rules.csv", :heading_written)
    }

    expect running.wait_for_exit(5m) == 0 and running.stdout().starts_with("Still valid")
  })
}

fn access(name: Str) -> Text {
  file = in_crm(crm => file_details.metadata_in(crm, name)) else panic("{name} is missing")
  "{file.mode.to_radix(8, 3)} {file.user}:{file.group}"
}

// The file is missing from one of apply's operations until there's a spare, or apply has to wait.
test "a private file stays private if an editor saves it unchanged during a move" with scenarios {
  set_time_limit(120s)
  with_one_move(() => {
    for file in ["companies.csv", "deals.csv"] { set_access(file, 0o660, 1234) }
    name = each("companies.csv", "deals.csv")
    applying = start_command("crm apply q1")
    _ = sim.pause_at_file_operation(
      each(1..=most_file_operations),
      1m,
      () => {
        while read_file("crm/{name}") is not none and applying.wait_for_exit(100us) is none {}
        for _ in 0..100 {
          if read_file("crm/plans/spare.csv") is none { _ = tasks.sleep(100us) }
        }
      },
      _ => { _ = begin_saving(name, :renamed_away) },
    )

    if read_file("crm/plans/spare.csv") is not none {
      expect access("plans/spare.csv") is "660 1234:1234" | "600 0:0"
    }

    if read_file("crm/{name}~") is some(text) { save_as_new(name, text, 0o660, 1234) }
    expect applying.wait_for_exit(5m) == 0 and all_owners() == owners_between[1]
    expect access(name) == "660 1234:1234"
  })
}

// The ways to change a file that begins as 660 1234:1234, and what each leaves.
table AccessChange | leaves: Str {
  chmod            | "600 1234:1234"
  chown            | "660 77:77"
  saved_with_edit  | "640 88:88"
}

fn change_access(name: Str, change: AccessChange) {
  match change {
    :chmod => set_access(name, 0o600, none)
    :chown => set_access(name, none, 77)
    :saved_with_edit => save_as_new(name, contents(name).replace(",2", ",9"), 0o640, 88)
  }
}

test "a file keeps the mode and owner that it's given at any instant" with scenarios {
  set_time_limit(120s)
  with_one_move(() => {
    (name, change) = (each("companies.csv", "deals.csv"), each(AccessChange.all))
    set_access(name, 0o660, 1234)
    expect apply_while(_ => change_access(name, change)) == 0
    expect access(name) == change.leaves and all_owners() == owners_between[1]
  })
}

// The files are compared once more after each exchange is journaled. So an edit that comes before
// that line has to stop the exchange, and only a later one may count as coming after the move.
test "a relevant edit to any file stops a move that's under way" with scenarios {
  set_time_limit(120s)
  with_one_move(() => {
    (name, from, to) = each(
      ("companies.csv", "UK,acme,", "UK,,"),
      ("deals.csv", "proposal", "won"),
      ("rules.csv", "bob", "cy"),
      ("reps.csv", "bob,5", "bob,2"),
    )

    exit_code = apply_while(_ => {
      write_file("journal-at-edit", journal_text())
      edit_file(name, from, to)
    })

    then = read_file("journal-at-edit") else panic("the edit wasn't made")
    expect contents(name).contains(to)
    expect (exit_code, all_owners()) == (1, owners_before)
      or (then.contains("family_finished") and (exit_code, all_owners()) == (0, owners_between[1]))
    if not then.contains("deals_moved") { expect not journal_text().contains("deals_returned") }
  })
}

test "a company that's put on hold at any instant keeps the owner that it has then" with scenarios {
  set_time_limit(120s)
  with_one_move(() => {
    (id, is_killed) = (each("acme", "acme-uk"), each(false, true))
    _ = apply_while(applying => {
      if is_killed { applying.signal(:kill) }
      set_hold(id, "audit")
      write_file("companies-at-hold", contents("companies.csv"))
    })

    exit_code = run_command("crm apply q1").exit_code
    expect contents("companies.csv") == read_file("companies-at-hold")
    expect (exit_code, all_owners())
      == if acme_has_moved() { (0, owners_between[1]) } else { (1, owners_before) }
  })
}

test "a mode or an owner that's given while an edit is being put back is kept too" with scenarios {
  set_time_limit(120s)
  with_one_move(() => {
    set_access("companies.csv", 0o660, 1234)
    kill_before("crm apply q1", "family_finished")
    edit_file("companies.csv", "222", "edited")
    exchange_spare("companies.csv")

    (change, operation) = (each(AccessChange.chmod, :chown), each(1..=most_file_operations))
    running = start_command("crm status q1")
    (exit_code, changed) = sim.pause_at_file_operation(
      operation,
      1m,
      () => running.wait_for_exit(5m),
      _ => change_access("companies.csv", change),
    )

    if changed is none { return }
    expect exit_code == 0 and operation < most_file_operations
    expect access("companies.csv") == change.leaves and all_owners() == owners_before
    expect contents("companies.csv").contains("edited")
  })
}

// Replaces some text as `sed -i` does, which makes a new file whether or not it finds any.
fn sed(name: Str, from: Str, to: Str) {
  save_as_new(name, contents(name).replace(from, to), 0o644, 0)
}

test "after a kill and an edit of every CSV file, a move is finished just if it was made"
    with scenarios {
  with_approved_plan(example, () => {
    kill_before("crm apply q1", "family_finished")
    was_made = each(false, true)
    if was_made { exchange_spare("companies.csv") }
    for name in ["companies.csv", "deals.csv", "reps.csv", "rules.csv", "plans/spare.csv"] {
      sed(name, "555-0101", "555-0199")
    }

    expect run_command("crm status q1").stderr.contains("companies.conflict.csv")
    in_crm(crm => crm.remove("companies.conflict.csv"))
    label = if was_made { "Finished" } else { "Still valid" }
    expect run_command("crm status q1").stdout.starts_with("{label}: acme (Acme Group) -> bob\n")
    expect all_owners() == owners_between[if was_made { 1 } else { 0 }]

    expect run_command("crm apply q1").exit_code == 0 and all_owners() == example_owners_after
    expect contents("companies.csv").contains("555-0199")
  })
}

// Each exchange that acme's move can need.
table Exchange    | file: Str {
  deals_moved     | "deals.csv"
  family_finished | "companies.csv"
  deals_returned  | "deals.csv"
}

fn kill_around(exchange: Exchange, is_after: Bool) {
  if exchange is :deals_returned { kill_before("crm apply q1", "family_finished") }
  kill_before("crm apply q1", exchange.name)
  if is_after { exchange_spare(exchange.file) }
}

type Rewriting = left_alone | in_place | as_new

fn rewrite(name: Str, rewriting: Rewriting, text: Str) {
  match rewriting {
    :left_alone => {}
    :in_place => in_crm(crm => {
      file = crm.open_to_write(name)
      file.resize(0)
      file.add(text)
    })
    :as_new => save_as_new(name, text, 0o644, 0)
  }
}

// Recovers, and keeps the customer file's own version if there's a conflict. Returns the status.
fn status_once_merged() -> Text {
  if run_command("crm status q1").stderr.contains("has an edit") {
    in_crm(crm => for file in DataFile.all { crm.remove("{file.name}.conflict.csv") })
  }

  status = run_command("crm status q1")
  expect status.exit_code == 0
  status.stdout
}

test "however either version is rewritten after a kill, status is true and no family is split"
    with scenarios {
  set_time_limit(120s)
  with_one_move(() => {
    exchange = each(Exchange.all)
    kill_around(exchange, each(false, true))
    had_moved = acme_has_moved()
    (ours, spares, mark) = (each(Rewriting.all), each(Rewriting.all), each(",2", ",9"))
    rewrite(exchange.file, ours, contents(exchange.file).replace(",2", mark))
    rewrite("plans/spare.csv", spares, contents("plans/spare.csv").replace(",2", mark))

    status = status_once_merged()
    expect status.starts_with(if acme_has_moved() { "Finished: " } else { "Still valid: " })
    expect all_owners() == owners_between[if acme_has_moved() { 1 } else { 0 }]

    // An edit of the spare alone may be put in the file's place.
    if ours is not :left_alone { expect acme_has_moved() == had_moved }
    expect run_command("crm apply q1").exit_code == 0 and all_owners() == owners_between[1]
  })
}

// Giving both back makes the spare just like the old version.
test "no owners that are written in the spare make a move finished that didn't reach its rep"
    with scenarios {
  set_time_limit(120s)
  with_one_move(() => {
    kill_around(:family_finished, false)
    (top, subsidiary) = (each("ann", "bob", "dee"), each("cy", "bob", "dee"))
    if (top, subsidiary) == ("bob", "bob") { return }
    text =
      Files {}.companies.replace("Acme,,ann", "Acme,,{top}").replace("acme,cy", "acme,{subsidiary}")
    rewrite("plans/spare.csv", each(Rewriting.all), text)
    rewrite("companies.csv", each(Rewriting.all), each(Files {}.companies, text))

    companies = contents("companies.csv")
    expect status_once_merged().contains("Plan q1: 0 finished")
    expect contents("companies.csv") == companies
  })
}

test "nor does an edit of the spare lose a deal that somebody has given to the new rep"
    with scenarios {
  with_one_move(() => {
    is_returning = each(false, true)
    kill_around(if is_returning { :deals_returned } else { :deals_moved }, is_returning)
    edit_file("deals.csv", "d1,acme,ann", "d1,acme,bob")
    rewrite("plans/spare.csv", each(Rewriting.all), contents("plans/spare.csv").replace(",2", ",9"))
    expect status_once_merged().starts_with("Overtaken: ")
    expect all_owners() == "ann cy ann bob / bob cy ann bob"
  })
}

test "a spreadsheet that's opened halfway through a move doesn't split the family" with scenarios {
  with_one_move(() => {
    applying = start_command("crm apply q1")
    while owners("deals.csv", 2).starts_with("ann") { _ = tasks.sleep(100us) }
    _spreadsheet = hold_open("companies.csv")
    expect applying.wait_for_exit(5m) == 2 and all_owners() == owners_before
  })
}

// What somebody can do to a file that leaves it unusable for longer than apply will wait.
type Trouble = held_open | invalid | renamed_away

fn make_trouble(name: Str, trouble: Trouble) -> io.File? {
  match trouble {
    :held_open => return hold_open(name)
    :invalid => write_file("crm/{name}", contents(name) + "\"")
    :renamed_away => _ = begin_saving(name, :renamed_away)
  }

  none
}

test "whatever stops apply, it leaves no family split unless deals.csv is at fault, and then says so"
    with scenarios {
  set_time_limit(120s)
  with_one_move(() => {
    (name, trouble) = (each(DataFile.all).file_name, each(Trouble.all))
    applying = start_command("crm --wait 20ms apply q1")
    (exit_code, open_file) = sim.pause_at_file_operation(
      each(1..=most_file_operations),
      1m,
      () => applying.wait_for_exit(5m),
      _ => make_trouble(name, trouble),
    )

    _ = take open_file
    if read_file("crm/{name}~") is some(text) { write_file("crm/{name}", text) }
    write_file("crm/{name}", contents(name).trim_suffix("\""))
    is_warned = applying.stderr().contains(half_move_warning)
    expect exit_code is some(0 | 2)
    expect owners_between.has(all_owners()) or (name == "deals.csv" and is_warned)

    // A file that's opened during its exchange may yet be edited, and then it will be put back.
    is_undecided = applying.stderr().contains("spare.csv open for writing")
    if name != "deals.csv" { expect is_warned == is_undecided }

    expect run_command("crm apply q1").exit_code == 0 and all_owners() == owners_between[1]
  })
}

test "two applies at once act as if one ran after the other" with scenarios {
  set_time_limit(120s)
  with_one_move(() => {
    check_concurrent("crm apply q1", "crm apply q1", reads: ["crm status q1"], busy: [
      "another apply is running",
    ])
  })
}

fn counts_after(printed: Str) -> List<Text> {
  printed.lines().map(line => "{line.cut(',').1 else ""}")
}

test "others can look and plan during an apply, and never see half a family" with scenarios {
  set_time_limit(120s)
  with_approved_plan(Files {}, () => {
    commands = ["crm apply q1", "crm status q1", "crm plan q2", "crm loads q1"]
    foretold = counts_after(run_command("crm loads q1").stdout)
    results =
      simulate(only: [], () => tasks.map_index(4, at => run_command("--wait 1h {commands[at]}")))
    expect results.all(result => result.exit_code == 0) and all_owners() == owners_after
    expect results[1].stdout.ends_with(" 0 overtaken\n")
      and not results[1].stdout.contains("changed")
    expect results[2].stdout.contains("company acme, with ann")
      == results[2].stdout.contains("deal d1 at acme, with ann")
    expect counts_after(results[3].stdout) == foretold
  })
}

fn saved_moves(name: Str) -> List<ModelMove> {
  model.from_plan(json.decode<Plan>(contents("plans/{name}.json")).draft.moves)
}

fn expect_files(sample: Sample) {
  expect contents("companies.csv") == sample.files().companies
  expect contents("deals.csv") == sample.files().deals
}

// Expects the files to have the model's first few moves, and status and loads to foretell just the
// rest.
fn expect_on_course(monday: Sample, outcome: Outcome) {
  loads = run_command("crm loads q1")
  status = run_command("crm status q1").stdout
  finished = status.count("Finished: ")
  var now = copy monday
  for at, move in outcome.made {
    label = if at < finished { "Finished" } else { "Still valid" }
    expect status.contains("{label}: {move.top} -> {move.rep.name}\n")
    if at < finished { now.give(move.top, move.rep) }
  }

  (valid, overtaken) = (outcome.made.size - finished, outcome.overtaken.size)
  expect status.ends_with(
    "Plan q1: {finished} finished, {valid} still valid, {overtaken} overtaken\n"
  )
  expect loads == CommandResult { stdout: model.loads(now, outcome.end) }
  expect_files(now)
}

type Cause = ctrl_c | kill | power_cut
type Operation = Int where 1 <= it <= 2 * most_file_operations
data Interruption { cause: Cause, operation: Operation }

fn apply_until(interruption: Interruption) {
  applying = start_command("crm apply q1")
  _ = sim.pause_at_file_operation(
    interruption.operation,
    1m,
    () => applying.wait_for_exit(5m),
    _ => {
      match interruption.cause {
        :ctrl_c => applying.signal(:int)
        :kill => applying.signal(:kill)
        :power_cut => power_loss()
      }
    },
  )
}

fn compare_with_model(friday: Sample, monday: Sample, interruptions: [Interruption]) {
  with_approved_plan(friday.files(), () => {
    moves = model.full_plan(friday)
    expect saved_moves("q1") == moves

    write_files(monday.files())

    outcome = model.apply(moves, friday, monday)
    expect finished_count() == 0
    expect_on_course(monday, outcome)
    for interruption in interruptions {
      apply_until(interruption)
      expect_on_course(monday, outcome)
    }

    expect run_command("crm apply q1").exit_code == if outcome.overtaken.is_empty() { 0 } else { 1 }
    expect_files(outcome.end)

    // However many runs it took, there's at most one follow-up, and it waits for its approval.
    follow_up = model.follow_up(outcome, friday)
    expect (read_file("crm/plans/q1-followup-1.json") is none) == follow_up.is_empty()
    expect read_file("crm/plans/q1-followup-2.json") is none
    if follow_up.is_empty() { return }

    // Whichever plan is offered makes its moves, even once an old copy has undone an earlier one's.
    for name in ["q1-followup-1", "q1-followup-2"] {
      write_files(outcome.end.files())
      expect last_line("crm apply q1").starts_with("Follow-up plan {name}:")
      expect saved_moves(name) == follow_up
      expect run_command("crm apply {name}").exit_code == 2
      expect run_command("crm approve {name} --by dana").exit_code == 0
      expect run_command("crm apply {name}").exit_code == 0
      expect_files(model.apply(follow_up, outcome.end, outcome.end).end)
    }
  })
}

test "whatever is edited, apply does what a model says, and what status foretold" (
  friday: Sample,
  edits: [WeekendEdit?; 3],
  interruptions: [Interruption?; 2],
) with scenarios {
  set_time_limit(120s)
  monday = model.after_weekend(friday, edits.filter_map(change => change))
  compare_with_model(friday, monday, interruptions.filter_map(interruption => interruption))
}

test "so it does when a busy plan is interrupted again and again" with scenarios {
  set_time_limit(120s)
  var rng = random.new(each(0..100))
  has_holds = each(false, true)
  loop {
    (friday, monday) = if has_holds {
      model.draw_weekend_with_holds(edit rng)
    } else {
      model.draw_weekend(edit rng)
    }

    outcome = model.apply(model.full_plan(friday), friday, monday)
    if outcome.made.size < 2 or outcome.overtaken.is_empty() { continue }

    compare_with_model(friday, monday, List.filled_by(4, _ => Interruption {
      cause: Cause.all[rng.below(3)],
      operation: 1 + rng.below(most_file_operations),
    }))

    return
  }
}

test "and when the files are edited after the moves have been made" with scenarios {
  set_time_limit(120s)
  var rng = random.new(each(0..200))
  friday = samples.draw(edit rng)
  outcome = model.apply(model.full_plan(friday), friday, friday)
  var later = model.draw_aftermath(edit rng, friday, outcome.end)
  if each(false, true) { later.holds = samples.draw_holds(edit rng) }
  with_approved_plan(friday.files(), () => {
    expect run_command("crm apply q1").exit_code == 0
    write_files(later.files())

    edited = Outcome { ..outcome, end: later }
    again = run_command("crm apply q1")
    expect again.exit_code == if model.outstanding(edited, friday).is_empty() { 0 } else { 1 }
    expect again.stdout.contains(": {outcome.made.size} finished, 0 still valid, 0 overtaken\n")
    expect_files(later)

    is_drafted = read_file("crm/plans/q1-followup-1.json") is not none
    expect model.follow_up(edited, friday)
      == if is_drafted { saved_moves("q1-followup-1") } else { [] }
  })
}
