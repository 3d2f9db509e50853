// Replaces a file that others edit without asking, and loses none of their edits.
//
// A rename would destroy an edit that came just before it. So the new version is written as a
// spare, and then exchanged with the file in one system call. The spare is then whatever was really
// replaced, and is put back if that isn't what was read. The spare also shows a later run whether
// the exchange happened, however the file has been edited since, so long as nobody writes to it.
import ./access
import ./evidence { SpareState }
import ./journal { Journal, Step, Swap }
import ./plan_files { digest_of }
import ./spare
import ./workspace { DataFile, Workspace }

pub data Replacement { file: DataFile, was: [u8], now: [u8], step: Step }

// Returns false, with the file left as others made it, if it no longer holds `was` or if
// `is_still_wanted`, which is asked at the last moment, says no. Otherwise the step is recorded.
pub fn replace<E>(
  space: Workspace,
  edit journal: Journal,
  change: Replacement,
  is_still_wanted: fn() -> Bool fails E,
) -> Bool {
  require journal.unsettled is none
  claim if succeeds {
    if result {
      journal.is_after(old journal, change.step)
    } else {
      journal.says_the_same(old journal)
    }
  }

  // The journal hears of an exchange before it's made.
  claim before spare.exchange(_, _) {
    any Journal.record(_, _, event) returned _ { event is :swapping(_) }
  }

  if change.now == change.was {
    journal.record(space.folder, :done(change.step))
    return true
  }

  name = change.file.file_name
  copied = spare.write(space, name, change.now)
  swap = Swap {
    file: change.file,
    old_sha256: digest_of(change.was),
    new_sha256: digest_of(change.now),
    old_modified: space.open(name).stat().modified,
    new_inode: spare.stat(space).inode,
    new_access: spare.access_of(space),
    step: change.step,
  }

  journal.record(space.folder, :swapping(swap))
  if is_still_wanted()
      and space.holds(name, change.was)
      and access.at(space.folder, name) == copied {
    spare.exchange(space, name)
  }

  settle(space, edit journal, swap)
}

// Finds out whether the swap was made, and records that. A crash at any point leaves it safe to run
// again.
fn settle(space: Workspace, edit journal: Journal, swap: Swap) -> Bool {
  claim if succeeds {
    if result {
      journal.is_after(old journal, swap.step)
    } else {
      journal.says_the_same(old journal)
    }
  }

  state = put_back_if_edited(space, swap)
  is_made = evidence.was_exchanged(space, journal, swap, state)
  keep_changes_to_spare(space, swap, state, is_made)

  space.folder.sync_all(["", "plans"])
  journal.record(space.folder, if is_made { :done(swap.step) } else { :abandoned })
  spare.remove(space)
  spare.refuse_conflicts(space)
  is_made
}

// An edited spare is either the old version, edited just before the exchange, or the new one,
// edited just before a power cut undid the exchange. This puts it in the file's place, unless the
// file has been edited too. Returns the spare's state afterward.
fn put_back_if_edited(space: Workspace, swap: Swap) -> SpareState {
  state = evidence.spare_state(space, swap)
  if state is not :edited { return state }
  if evidence.is_file_unedited(space, swap) {
    spare.put_back(space, swap.file.file_name, swap.new_access)
  }

  evidence.spare_state(space, swap)
}

// Keeps whatever others have done to the spare, since it's about to be removed.
fn keep_changes_to_spare(space: Workspace, swap: Swap, state: SpareState, is_made: Bool) {
  // Both versions have been edited, and only a person can merge them.
  if state is :edited { spare.keep_as_conflict(space, swap.file) }

  // The spare was the customer file, so a mode or an owner that it was given is meant for the file.
  if is_made and swap.new_access is some(start) {
    spare.pass_on_access(space, swap.file.file_name, start)
  }
}

// Deals with whatever an interrupted `replace` left.
pub fn recover(space: Workspace, edit journal: Journal) {
  if journal.unsettled is some(swap) {
    _ = settle(space, edit journal, copy swap)
  } else {
    spare.remove(space)
    spare.refuse_conflicts(space)
  }
}
