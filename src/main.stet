// reassign FOLDER COMMAND PLAN
import cli
import io
import printf
import sockets
import tasks
import ./apply { Run }
import ./approval { Approver }
import ./commit
import ./follow_up
import ./journal
import ./loads
import ./plan { Plan }
import ./plan_files { Name, SavedPlan }
import ./planner
import ./progress { Progress }
import ./recheck { Standing }
import ./report
import ./rules
import ./swap
import ./workspace { Snapshot, Workspace }

// A customer file is only replaced to make an approved move, or to take back half of one.
claim never uses swap.replace except [commit.move_family, commit.return_deals]

claim never uses files except [
  files.read,
  io.Folder.open_to_edit,
  io.Folder.lock,
  io.Folder.subfolder,
  Workspace.check_writable,
  swap.replace,
  swap.recover,
  journal.open,
  journal.Journal.record,
  plan_files.save,
  approval.approve,
]

// How long a family has to finish after a signal. Being cut off is safe too.
const grace = 10s

// Plans a territory reshuffle, and carries out the approved plan one corporate family at a time.
data Options {
  folder: cli.File,      // holds companies.csv, deals.csv, rules.csv and reps.csv
  wait: Duration = 30s,  // how long to wait for a file that's locked or being written
  command: Command,
}

type Command =
  | plan(plan: Name)              // draft a plan from the rules, and save it
  | show(plan: Name)              // print a plan, with the facts behind each move
  | approve(plan: Name, Approve)  // record that a plan has been approved, exactly as it is
  | apply(plan: Name)             // carry out an approved plan, or resume it
  | status(plan: Name)            // list the moves that are finished, still valid and overtaken
  | loads(plan: Name)             // count each rep's companies, now and after the valid moves

data Approve {
  by: Approver,  // who approved it
}

Options is cli.Cli {
  folder as "FOLDER", wait as "--wait DURATION", command as "COMMAND"
}

Approve is cli.Cli { by as "--by NAME" }

fn print(lines: [Text]) {
  for line in lines { Console.print(printf.replace_control_chars(line)) }
}

fn draft_plan(space: Workspace, name: Name) -> List<Text> {
  _turn = space.take_turn()
  _ = commit.recover(space)
  snapshot = space.snapshot()
  rules.check_reps(snapshot.world.rules, snapshot.world.roster)

  draft = planner.draft(snapshot.world, snapshot.world.companies.ids())
  saved = plan_files.save(space.folder, name, Plan { drafted: Clock.now(), follows: none, draft })
  report.plan_in_full(saved)
}

fn approve(space: Workspace, name: Name, by: Approver) -> Text {
  _turn = space.take_turn()
  saved = plan_files.load(space.folder, name)
  report.approved(saved, approval.approve(space.folder, saved, by, Clock.now()))
}

// Returns a plan, how far it has got, and the files once no family is left halfway.
fn look_at(space: Workspace, name: Name) -> (SavedPlan, Progress, Snapshot) {
  _turn = space.take_turn()
  saved = plan_files.load(space.folder, name)

  // The journal knows a plan by its digest, so an edited one would seem to have no finished moves.
  _ = approval.approval_of(space.folder, saved)

  progress = commit.recover(space).progress_of(saved.digest)
  (saved, progress, space.snapshot())
}

fn status(space: Workspace, name: Name) -> List<Text> {
  (saved, progress, snapshot) = look_at(space, name)
  forecast = recheck.forecast(saved.plan.draft.moves, progress, snapshot.world)
  report.standings(saved, forecast, snapshot.world, is_brief: false)
}

fn balance(space: Workspace, name: Name) -> List<Text> {
  (saved, progress, snapshot) = look_at(space, name)
  report.balance(loads.foretell(saved.plan.draft.moves, progress, snapshot.world), snapshot.world)
}

fn draft_follow_up(space: Workspace, applied: Run, standings: [Standing]) -> List<Text> {
  saved = applied.approved.saved
  draft = follow_up.draft(saved.plan.draft.moves, standings, applied.snapshot.world)
  outcome = if draft.moves.is_empty() {
    "No follow-up plan: there's no move to propose for the overtaken families"
  } else {
    report.follow_up(follow_up.save(space.folder, applied.journal, saved.name, draft, Clock.now()))
  }

  report.left_out(draft.left_out) + [outcome]
}

// Reports on a run that has made its last move, and returns the exit code.
fn conclude(space: Workspace, applied: Run) -> u8 {
  spec progress = applied.journal.progress_of(applied.approved.saved.digest)
  claim if succeeds {
    (result == 0) == every move in applied.approved.saved.plan.draft.moves {
      progress.finished.has(move.family.top)
        and not recheck.has_gone_back(move, applied.snapshot.world)
    }
  }

  forecast = applied.forecast()
  print(report.standings(applied.approved.saved, forecast, applied.snapshot.world, is_brief: true))
  if forecast.standings.all(standing => standing is :finished) { return 0 }
  if tasks.is_canceled() {
    print(["Stopped between families. Apply the plan again to resume it"])
  } else {
    print(draft_follow_up(space, applied, forecast.standings))
  }

  1
}

fn apply_plan(space: Workspace, name: Name) -> u8 {
  claim if succeeds { last conclude returned exit_code and result == exit_code }

  approved = approval.load(space.folder, name)
  _only_run = space.claim_for_apply()
  var applying = Run.begin(space, approved)
  while applying.step(space) is some(at) {
    print([report.moved(applying.approved.saved.plan.draft.moves[at])])
  }

  conclude(space, applying)
}

fn run(options: Options) -> u8 {
  space = Workspace {
    folder: io.Folder.open_to_edit(options.folder.path()),
    patience: options.wait,
  }

  match options.command {
    :plan(name) => print(draft_plan(space, name))
    :show(name) => print(report.plan_in_full(plan_files.load(space.folder, name)))
    :approve(name, details) => print([approve(space, name, details.by)])
    :apply(name) => return apply_plan(space, name)
    :status(name) => print(status(space, name))
    :loads(name) => print(balance(space, name))
  }

  0
}

pub fn main() -> u8 {
  options = cli.read<Options>("reassign") catch e { return cli.report(e) }
  (exit_code, received) = sockets.until_signal([:int, :term, :hup], grace, () => {
    run(options) catch e { io.report(2, "reassign: {e}") }
  })

  if received is some(signal) { Signals.exit_with_signal(signal) }
  exit_code
}
