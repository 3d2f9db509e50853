// Moves one family, all or nothing. Use these functions only during a turn.
//
// The deals go first. Replacing companies.csv then moves the parent and its subsidiaries at one
// instant, and that's the point at which the move counts as made. If it doesn't happen, the deals
// are returned.
import error
import io
import ./approval { ApprovedPlan }
import ./course
import ./customers { Companies }
import ./handovers
import ./journal { Finish, Journal, Step }
import ./recheck
import ./swap { Replacement }
import ./workspace { DataFile, Snapshot, Workspace, parse_companies, parse_deals }
import ./world

fn save(
  space: Workspace,
  edit journal: Journal,
  snapshot: Snapshot,
  file: DataFile,
  was: [u8],
  step: Step,
) -> Bool {
  claim if succeeds {
    if result { journal.is_after(old journal, step) } else { journal.says_the_same(old journal) }
  }

  claim before swap.replace(_, _, written, _) {
    written.file == file and written.now == snapshot.bytes(file) and written.step == step
  }

  change = Replacement { file, was, now: snapshot.bytes(file), step }
  swap.replace(space, edit journal, change, () => snapshot.is_current_apart_from(space, file))
}

spec fn may_make(approved: ApprovedPlan, at: Size, journal: Journal, snapshot: Snapshot) -> Bool {
  moves = approved.saved.plan.draft.moves
  progress = journal.progress_of(approved.saved.digest)
  at < moves.size
    and not progress.finished.has(moves[at].family.top)
    and recheck.assumptions_hold(moves[at], snapshot.world, [])
    and course.of(moves, progress, snapshot.world).first() == moves[at]
}

// Makes the plan's move at this position. Returns false if the files have changed since the
// snapshot, and then `back_out` has to be called. If it fails, call `back_out_after_failure`.
pub fn move_family(
  space: Workspace,
  edit journal: Journal,
  edit snapshot: Snapshot,
  approved: ApprovedPlan,
  at: Size,
) -> Bool {
  proved require may_make(approved, at, journal, snapshot)

  spec planned = approved.saved.plan.draft.moves[at]
  claim before Snapshot.give_deals(_, family, rep) {
    family == planned.family and rep == planned.to
  }

  claim before Snapshot.give_companies(_, family, rep) {
    family == planned.family and rep == planned.to
  }

  // What's written is the rows as they were read, with just this family's owners changed.
  claim before save(snapshot: saved, file: file) {
    match file {
      :deals => saved.bytes(file) == saved.world.deals.sheet.bytes()
        and world.has_given_deals(
          saved.world.deals,
          (old snapshot).world,
          planned.family.top,
          planned.to,
        )
      :companies => saved.bytes(file) == saved.world.companies.sheet.bytes()
        and saved.world.is_after((old snapshot).world, planned)
      :rules | :reps => false
    }
  }

  // No company that's on hold is written with a new owner.
  claim before save(snapshot: saved) {
    saved.world.companies.keeps_held_owners((old snapshot).world.companies)
  }

  claim if succeeds and result { snapshot.world.is_after((old snapshot).world, planned) }

  // By the rows' own count, the rep ends within their capacity, and nobody else gains a company.
  claim if succeeds and result {
    snapshot.world.roster.limits.get(planned.to) is some(limit)
      and snapshot.world.companies.load(planned.to) <= limit
      and every other: Text {
        other == planned.to
          or snapshot.world.companies.load(other) <= (old snapshot).world.companies.load(other)
      }
  }

  // The move counts as finished just if it was made, and then the rest of the course is unchanged.
  spec progress = (old journal).progress_of(approved.saved.digest)
  spec moves = approved.saved.plan.draft.moves
  claim if succeeds and not result {
    identical(journal.progress_of(approved.saved.digest), progress)
  }

  claim if succeeds and result {
    now = journal.progress_of(approved.saved.digest)
    now.is_after(progress, planned.family.top)
      and course.of(moves, progress, (old snapshot).world)
        == [planned] + course.of(moves, now, snapshot.world)
  }

  // So each rep is still headed for the count that `loads` foretold.
  claim if succeeds and result {
    rest = course.of(moves, journal.progress_of(approved.saved.digest), snapshot.world)
    every rep: Text {
      snapshot.world.load(rep, rest)
        == (old snapshot).world.load(rep, course.of(moves, progress, (old snapshot).world))
    }
  }

  // The journal is told of just the deals that go ahead, and then of this family.
  claim before save(file: file, step: step) {
    match step {
      :deals_moved(listed) => file == :deals and handovers.are_for(listed, planned)
      :family_finished(done) => file == :companies
        and (done.plan_sha256, done.family) == (approved.saved.digest, planned.family.top)
      :deals_returned => false
    }
  }

  // The companies never move ahead of their deals.
  claim before save(file: file) { file == :deals or not save(file: :deals) returned false }

  // Neither file is skipped, unless no deal needs a new owner.
  claim if succeeds and result {
    save(file: :companies) returned true
      and (save(file: :deals) returned true
        or every deal in planned.family.open_deals { deal.owner == planned.to })
  }

  saved = approved.saved
  move = saved.plan.draft.moves[at]
  ahead = handovers.of(move)
  if not ahead.is_empty() {
    old_deals = snapshot.give_deals(move.family, move.to)
    if not save(space, edit journal, snapshot, :deals, old_deals, :deals_moved(ahead)) {
      return false
    }
  }

  finish = Finish {
    plan: saved.name,
    plan_sha256: saved.digest,
    family: move.family.top,
    to: move.to,
  }

  old_companies = snapshot.give_companies(move.family, move.to)
  proof customers.held_owners_stay(
    snapshot.world.companies,
    (old snapshot).world.companies,
    move.family,
  )
  if not save(space, edit journal, snapshot, :companies, old_companies, :family_finished(finish)) {
    return false
  }

  proof world.loads_change(
    snapshot.world.companies,
    (old snapshot).world.companies,
    move.family,
    move.to,
  )
  proof course.goes_on(
    moves,
    move,
    (old snapshot).world,
    progress,
    snapshot.world,
    journal.progress_of(saved.digest),
  )
  true
}

// Gives back the deals that went ahead of a family that didn't follow.
fn return_deals(
  space: Workspace,
  edit journal: Journal,
  read_companies: fn() -> Companies? fails io.Error | error.Error,
) {
  claim before handovers.take_back(_, listed, _) { listed == (old journal).in_transit }
  claim before swap.replace(_, _, change, _) {
    change.file == :deals
      and last handovers.take_back returned deals
      and change.now == deals.sheet.bytes()
  }

  if journal.in_transit.is_empty() { return }
  ahead = copy journal.in_transit
  space.keep_trying(() => {
    was = space.read(:deals)
    deals = parse_deals(was)
    now = handovers.take_back(deals, ahead, read_companies()).sheet.bytes()
    swap.replace(
      space,
      edit journal,
      Replacement { file: :deals, was, now, step: :deals_returned },
      () => true,
    )
  })
}

fn with_half_move_warning(problem: LogLine) -> error.Error {
  error.other(
    "{problem}. A family's deals may have moved ahead of its companies. Once that's dealt with, run status or apply to take them back"
  )
}

// Leaves no family halfway, or else fails and says that it may have.
fn undo_half_move(
  space: Workspace,
  edit journal: Journal,
  read_companies: fn() -> Companies? fails io.Error | error.Error,
) {
  {
    swap.recover(space, edit journal)
    return_deals(space, edit journal, read_companies)
  } catch e {
    if journal.unsettled is none and journal.in_transit.is_empty() { fail e }
    fail with_half_move_warning("{e}")
  }
}

// Undoes a move that this run has just given up. Trouble with companies.csv is often the reason, so
// this doesn't wait for that file, and does without it if it can't be read.
pub fn back_out(space: Workspace, edit journal: Journal) {
  undo_half_move(space, edit journal, () => {
    parse_companies(space.folder.read(DataFile.companies.file_name)) catch _ { return none }
  })
}

// A write that failed may still have reached the journal's file, so this reads it again.
pub fn back_out_after_failure(space: Workspace) {
  var reopened = journal.open(space.folder) catch e { fail with_half_move_warning("{e}") }
  back_out(space, edit reopened)
}

// Returns the journal, once no family is left halfway. Call it before reading the customer files.
pub fn recover(space: Workspace) -> Journal {
  var recovered = journal.open(space.folder)
  undo_half_move(space, edit recovered, () => parse_companies(space.read(:companies)))
  recovered
}
