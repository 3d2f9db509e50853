// Whole runs on generated files, compared with model.tests.
import json
import random
import sim
import server/scenarios { CommandResult, power_loss, read_file, run_command, start_command }
import ../model { ModelMove, Outcome, WeekendEdit }
import ../plan { Plan }
import ../samples { Sample }
import ./crm { contents, finished_count, last_line, with_approved_plan, write_files }
import ./interference { most_file_operations }

fn saved_moves(name: Str) -> List<ModelMove> {
  model.from_plan(json.decode<Plan>(contents("plans/{name}.json")).draft.moves)
}

fn expect_files(sample: Sample) {
  expect contents("companies.csv") == sample.files().companies
  expect contents("deals.csv") == sample.files().deals
}

// Expects the files to have the model's first few moves, and status and loads to foretell just the
// rest.
fn expect_on_course(monday: Sample, outcome: Outcome) {
  loads = run_command("crm loads q1")
  status = run_command("crm status q1").stdout
  finished = status.count("Finished: ")
  var now = copy monday
  for at, move in outcome.made {
    label = if at < finished { "Finished" } else { "Still valid" }
    expect status.contains("{label}: {move.top} -> {move.rep.name}\n")
    if at < finished { now.give(move.top, move.rep) }
  }

  (valid, overtaken) = (outcome.made.size - finished, outcome.overtaken.size)
  expect status.ends_with(
    "Plan q1: {finished} finished, {valid} still valid, {overtaken} overtaken\n"
  )
  expect loads == CommandResult { stdout: model.loads(now, outcome.end) }
  expect_files(now)
}

type Cause = ctrl_c | kill | power_cut
type Operation = Int where 1 <= it <= 2 * most_file_operations
data Interruption { cause: Cause, operation: Operation }

fn apply_until(interruption: Interruption) {
  applying = start_command("crm apply q1")
  _ = sim.pause_at_file_operation(
    interruption.operation,
    1m,
    () => applying.wait_for_exit(5m),
    _ => {
      match interruption.cause {
        :ctrl_c => applying.signal(:int)
        :kill => applying.signal(:kill)
        :power_cut => power_loss()
      }
    },
  )
}

fn compare_with_model(friday: Sample, monday: Sample, interruptions: [Interruption]) {
  with_approved_plan(friday.files(), () => {
    moves = model.full_plan(friday)
    expect saved_moves("q1") == moves

    write_files(monday.files())

    outcome = model.apply(moves, friday, monday)
    expect finished_count() == 0
    expect_on_course(monday, outcome)
    for interruption in interruptions {
      apply_until(interruption)
      expect_on_course(monday, outcome)
    }

    expect run_command("crm apply q1").exit_code == if outcome.overtaken.is_empty() { 0 } else { 1 }
    expect_files(outcome.end)

    // However many runs it took, there's at most one follow-up, and it waits for its approval.
    follow_up = model.follow_up(outcome, friday)
    expect (read_file("crm/plans/q1-followup-1.json") is none) == follow_up.is_empty()
    expect read_file("crm/plans/q1-followup-2.json") is none
    if follow_up.is_empty() { return }

    // Whichever plan is offered makes its moves, even once an old copy has undone an earlier one's.
    for name in ["q1-followup-1", "q1-followup-2"] {
      write_files(outcome.end.files())
      expect last_line("crm apply q1").starts_with("Follow-up plan {name}:")
      expect saved_moves(name) == follow_up
      expect run_command("crm apply {name}").exit_code == 2
      expect run_command("crm approve {name} --by dana").exit_code == 0
      expect run_command("crm apply {name}").exit_code == 0
      expect_files(model.apply(follow_up, outcome.end, outcome.end).end)
    }
  })
}

test "whatever is edited, apply does what a model says, and what status foretold" (
  friday: Sample,
  edits: [WeekendEdit?; 3],
  interruptions: [Interruption?; 2],
) with scenarios {
  set_time_limit(120s)
  monday = model.after_weekend(friday, edits.filter_map(change => change))
  compare_with_model(friday, monday, interruptions.filter_map(interruption => interruption))
}

test "a busy plan that's interrupted again and again ends as a model says" with scenarios {
  set_time_limit(120s)
  var rng = random.new(each(0..100))
  has_holds = each(false, true)
  loop {
    (friday, monday) = if has_holds {
      model.draw_weekend_with_holds(edit rng)
    } else {
      model.draw_weekend(edit rng)
    }

    outcome = model.apply(model.full_plan(friday), friday, monday)
    if outcome.made.size < 2 or outcome.overtaken.is_empty() { continue }

    compare_with_model(friday, monday, List.filled_by(4, _ => Interruption {
      cause: Cause.all[rng.below(3)],
      operation: 1 + rng.below(most_file_operations),
    }))

    return
  }
}

test "if the files are edited after the moves, apply exits and follows up as a model says"
    with scenarios {
  set_time_limit(120s)
  var rng = random.new(each(0..200))
  friday = samples.draw(edit rng)
  outcome = model.apply(model.full_plan(friday), friday, friday)
  var later = model.draw_aftermath(edit rng, friday, outcome.end)
  if each(false, true) { later.holds = samples.draw_holds(edit rng) }
  with_approved_plan(friday.files(), () => {
    expect run_command("crm apply q1").exit_code == 0
    write_files(later.files())

    edited = Outcome { ..outcome, end: later }
    again = run_command("crm apply q1")
    expect again.exit_code == if model.outstanding(edited, friday).is_empty() { 0 } else { 1 }
    expect again.stdout.contains(": {outcome.made.size} finished, 0 still valid, 0 overtaken\n")
    expect_files(later)

    is_drafted = read_file("crm/plans/q1-followup-1.json") is not none
    expect model.follow_up(edited, friday)
      == if is_drafted { saved_moves("q1-followup-1") } else { [] }
  })
}
