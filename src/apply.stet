// Carries out an approved plan, and rechecks each move against the files just before making it.
import tasks
import ./approval { ApprovedPlan }
import ./commit
import ./course
import ./journal { Journal }
import ./recheck { Forecast }
import ./workspace { Snapshot, Workspace }

// Only one Run at a time may use a folder, since it keeps the journal in memory between its turns.
pub type Run {
  pub readonly approved: ApprovedPlan,
  pub readonly journal: Journal,
  pub readonly snapshot: Snapshot,
}

pub fn Run.begin(space: Workspace, take approved: ApprovedPlan) -> Run {
  _turn = space.take_turn()
  recovered = commit.recover(space)
  space.check_writable(:companies)
  space.check_writable(:deals)
  Run { approved, journal: recovered, snapshot: space.snapshot() }
}

type Attempt = moved(at: Size) | nothing_left | files_changed

fn Run.attempt(edit self, space: Workspace) -> Attempt {
  // It only stops when the course has been run.
  claim if succeeds and result is :nothing_left {
    saved = @approved.saved
    course.of(saved.plan.draft.moves, @journal.progress_of(saved.digest), @snapshot.world)
      .is_empty()
  }

  _turn = space.take_turn()
  @snapshot.refresh(space)
  moves = @approved.saved.plan.draft.moves
  progress = @journal.progress_of(@approved.saved.digest)
  at = recheck.next_move(moves, progress, @snapshot.world) else return :nothing_left

  // Ctrl-C lets this family finish.
  is_moved = tasks.uncanceled(forever, () => {
    is_made = commit.move_family(space, edit @journal, edit @snapshot, @approved, at) catch e {
      commit.back_out_after_failure(space)
      fail e
    }

    if not is_made { commit.back_out(space, edit @journal) }
    is_made
  })

  if is_moved { :moved(at) } else { :files_changed }
}

// Makes one move, and returns its position in the plan. Returns none if no valid move is left, or
// if the task has been canceled.
pub fn Run.step(edit self, space: Workspace) -> Size? {
  // The pause lets in a program that's waiting for its turn.
  if tasks.sleep(1ms) is not :woke { return none }

  var outcome = Attempt.files_changed
  space.keep_trying(() => {
    outcome = @attempt(space)
    outcome is not :files_changed
  })

  if outcome is :moved(at) { at } else { none }
}

// Says where each move stands, as of the last step.
pub fn Run.forecast(self) -> Forecast {
  saved = @approved.saved
  recheck.forecast(saved.plan.draft.moves, @journal.progress_of(saved.digest), @snapshot.world)
}
