// These tests run the real main on a simulated machine, whose folder crm holds the sample files.
import json
import random
import sim
import server/scenarios { CommandResult, power_loss, read_file, run_command, start_command }
import ./model { ModelMove, Outcome, WeekendEdit }
import ./plan { Plan }
import ./samples { Files, Sample, example }
import ./workspace { DataFile }
import ./end_to_end/crm {
  all_owners, contents, edit_file, example_owners_after, finished_count, in_crm, last_line,
  owners_between, with_approved_plan, write_files,
}
import ./end_to_end/interference {
  acme_has_moved, exchange_spare, kill_before, most_file_operations, save_as_new, with_one_move,
}

// Replaces some text as `sed -i` does, which makes a new file whether or not it finds any.
fn sed(name: Str, from: Str, to: Str) {
  save_as_new(name, contents(name).replace(from, to), 0o644, 0)
}

test "after a kill and an edit of every CSV file, a move is finished just if it was made"
    with scenarios {
  with_approved_plan(example, () => {
    kill_before("crm apply q1", "family_finished")
    was_made = each(false, true)
    if was_made { exchange_spare("companies.csv") }
    for name in ["companies.csv", "deals.csv", "reps.csv", "rules.csv", "plans/spare.csv"] {
      sed(name, "555-0101", "555-0199")
    }

    expect run_command("crm status q1").stderr.contains("companies.conflict.csv")
    in_crm(crm => crm.remove("companies.conflict.csv"))
    label = if was_made { "Finished" } else { "Still valid" }
    expect run_command("crm status q1").stdout.starts_with("{label}: acme (Acme Group) -> bob\n")
    expect all_owners() == owners_between[if was_made { 1 } else { 0 }]

    expect run_command("crm apply q1").exit_code == 0 and all_owners() == example_owners_after
    expect contents("companies.csv").contains("555-0199")
  })
}

// Each exchange that acme's move can need.
table Exchange    | file: Str {
  deals_moved     | "deals.csv"
  family_finished | "companies.csv"
  deals_returned  | "deals.csv"
}

fn kill_around(exchange: Exchange, is_after: Bool) {
  if exchange is :deals_returned { kill_before("crm apply q1", "family_finished") }
  kill_before("crm apply q1", exchange.name)
  if is_after { exchange_spare(exchange.file) }
}

type Rewriting = left_alone | in_place | as_new

fn rewrite(name: Str, rewriting: Rewriting, text: Str) {
  match rewriting {
    :left_alone => {}
    :in_place => in_crm(crm => {
      file = crm.open_to_write(name)
      file.resize(0)
      file.add(text)
    })
    :as_new => save_as_new(name, text, 0o644, 0)
  }
}

// Recovers, and keeps the customer file's own version if there's a conflict. Returns the status.
fn status_once_merged() -> Text {
  if run_command("crm status q1").stderr.contains("has an edit") {
    in_crm(crm => for file in DataFile.all { crm.remove("{file.name}.conflict.csv") })
  }

  status = run_command("crm status q1")
  expect status.exit_code == 0
  status.stdout
}

test "however either version is rewritten after a kill, status is true and no family is split"
    with scenarios {
  set_time_limit(120s)
  with_one_move(() => {
    exchange = each(Exchange.all)
    kill_around(exchange, each(false, true))
    had_moved = acme_has_moved()
    (ours, spares, mark) = (each(Rewriting.all), each(Rewriting.all), each(",2", ",9"))
    rewrite(exchange.file, ours, contents(exchange.file).replace(",2", mark))
    rewrite("plans/spare.csv", spares, contents("plans/spare.csv").replace(",2", mark))

    status = status_once_merged()
    expect status.starts_with(if acme_has_moved() { "Finished: " } else { "Still valid: " })
    expect all_owners() == owners_between[if acme_has_moved() { 1 } else { 0 }]

    // An edit of the spare alone may be put in the file's place.
    if ours is not :left_alone { expect acme_has_moved() == had_moved }
    expect run_command("crm apply q1").exit_code == 0 and all_owners() == owners_between[1]
  })
}

// Giving both back makes the spare just like the old version.
test "no owners that are written in the spare make a move finished that didn't reach its rep"
    with scenarios {
  set_time_limit(120s)
  with_one_move(() => {
    kill_around(:family_finished, false)
    (top, subsidiary) = (each("ann", "bob", "dee"), each("cy", "bob", "dee"))
    if (top, subsidiary) == ("bob", "bob") { return }
    text =
      Files {}.companies.replace("Acme,,ann", "Acme,,{top}").replace("acme,cy", "acme,{subsidiary}")
    rewrite("plans/spare.csv", each(Rewriting.all), text)
    rewrite("companies.csv", each(Rewriting.all), each(Files {}.companies, text))

    companies = contents("companies.csv")
    expect status_once_merged().contains("Plan q1: 0 finished")
    expect contents("companies.csv") == companies
  })
}

test "nor does an edit of the spare lose a deal that somebody has given to the new rep"
    with scenarios {
  with_one_move(() => {
    is_returning = each(false, true)
    kill_around(if is_returning { :deals_returned } else { :deals_moved }, is_returning)
    edit_file("deals.csv", "d1,acme,ann", "d1,acme,bob")
    rewrite("plans/spare.csv", each(Rewriting.all), contents("plans/spare.csv").replace(",2", ",9"))
    expect status_once_merged().starts_with("Overtaken: ")
    expect all_owners() == "ann cy ann bob / bob cy ann bob"
  })
}

fn saved_moves(name: Str) -> List<ModelMove> {
  model.from_plan(json.decode<Plan>(contents("plans/{name}.json")).draft.moves)
}

fn expect_files(sample: Sample) {
  expect contents("companies.csv") == sample.files().companies
  expect contents("deals.csv") == sample.files().deals
}

// Expects the files to have the model's first few moves, and status and loads to foretell just the
// rest.
fn expect_on_course(monday: Sample, outcome: Outcome) {
  loads = run_command("crm loads q1")
  status = run_command("crm status q1").stdout
  finished = status.count("Finished: ")
  var now = copy monday
  for at, move in outcome.made {
    label = if at < finished { "Finished" } else { "Still valid" }
    expect status.contains("{label}: {move.top} -> {move.rep.name}\n")
    if at < finished { now.give(move.top, move.rep) }
  }

  (valid, overtaken) = (outcome.made.size - finished, outcome.overtaken.size)
  expect status.ends_with(
    "Plan q1: {finished} finished, {valid} still valid, {overtaken} overtaken\n"
  )
  expect loads == CommandResult { stdout: model.loads(now, outcome.end) }
  expect_files(now)
}

type Cause = ctrl_c | kill | power_cut
type Operation = Int where 1 <= it <= 2 * most_file_operations
data Interruption { cause: Cause, operation: Operation }

fn apply_until(interruption: Interruption) {
  applying = start_command("crm apply q1")
  _ = sim.pause_at_file_operation(
    interruption.operation,
    1m,
    () => applying.wait_for_exit(5m),
    _ => {
      match interruption.cause {
        :ctrl_c => applying.signal(:int)
        :kill => applying.signal(:kill)
        :power_cut => power_loss()
      }
    },
  )
}

fn compare_with_model(friday: Sample, monday: Sample, interruptions: [Interruption]) {
  with_approved_plan(friday.files(), () => {
    moves = model.full_plan(friday)
    expect saved_moves("q1") == moves

    write_files(monday.files())

    outcome = model.apply(moves, friday, monday)
    expect finished_count() == 0
    expect_on_course(monday, outcome)
    for interruption in interruptions {
      apply_until(interruption)
      expect_on_course(monday, outcome)
    }

    expect run_command("crm apply q1").exit_code == if outcome.overtaken.is_empty() { 0 } else { 1 }
    expect_files(outcome.end)

    // However many runs it took, there's at most one follow-up, and it waits for its approval.
    follow_up = model.follow_up(outcome, friday)
    expect (read_file("crm/plans/q1-followup-1.json") is none) == follow_up.is_empty()
    expect read_file("crm/plans/q1-followup-2.json") is none
    if follow_up.is_empty() { return }

    // Whichever plan is offered makes its moves, even once an old copy has undone an earlier one's.
    for name in ["q1-followup-1", "q1-followup-2"] {
      write_files(outcome.end.files())
      expect last_line("crm apply q1").starts_with("Follow-up plan {name}:")
      expect saved_moves(name) == follow_up
      expect run_command("crm apply {name}").exit_code == 2
      expect run_command("crm approve {name} --by dana").exit_code == 0
      expect run_command("crm apply {name}").exit_code == 0
      expect_files(model.apply(follow_up, outcome.end, outcome.end).end)
    }
  })
}

test "whatever is edited, apply does what a model says, and what status foretold" (
  friday: Sample,
  edits: [WeekendEdit?; 3],
  interruptions: [Interruption?; 2],
) with scenarios {
  set_time_limit(120s)
  monday = model.after_weekend(friday, edits.filter_map(change => change))
  compare_with_model(friday, monday, interruptions.filter_map(interruption => interruption))
}

test "so it does when a busy plan is interrupted again and again" with scenarios {
  set_time_limit(120s)
  var rng = random.new(each(0..100))
  has_holds = each(false, true)
  loop {
    (friday, monday) = if has_holds {
      model.draw_weekend_with_holds(edit rng)
    } else {
      model.draw_weekend(edit rng)
    }

    outcome = model.apply(model.full_plan(friday), friday, monday)
    if outcome.made.size < 2 or outcome.overtaken.is_empty() { continue }

    compare_with_model(friday, monday, List.filled_by(4, _ => Interruption {
      cause: Cause.all[rng.below(3)],
      operation: 1 + rng.below(most_file_operations),
    }))

    return
  }
}

test "and when the files are edited after the moves have been made" with scenarios {
  set_time_limit(120s)
  var rng = random.new(each(0..200))
  friday = samples.draw(edit rng)
  outcome = model.apply(model.full_plan(friday), friday, friday)
  var later = model.draw_aftermath(edit rng, friday, outcome.end)
  if each(false, true) { later.holds = samples.draw_holds(edit rng) }
  with_approved_plan(friday.files(), () => {
    expect run_command("crm apply q1").exit_code == 0
    write_files(later.files())

    edited = Outcome { ..outcome, end: later }
    again = run_command("crm apply q1")
    expect again.exit_code == if model.outstanding(edited, friday).is_empty() { 0 } else { 1 }
    expect again.stdout.contains(": {outcome.made.size} finished, 0 still valid, 0 overtaken\n")
    expect_files(later)

    is_drafted = read_file("crm/plans/q1-followup-1.json") is not none
    expect model.follow_up(edited, friday)
      == if is_drafted { saved_moves("q1-followup-1") } else { [] }
  })
}
