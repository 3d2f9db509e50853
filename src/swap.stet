// Replaces a file that others edit without asking, and loses none of their edits.
//
// A rename would destroy an edit that came just before it. So the new version is written as a
// spare, and then exchanged with the file in one system call. The spare is then whatever was really
// replaced, and is put back if that isn't what was read. The spare also shows a later run whether
// the exchange happened, however the file has been edited since, so long as nobody writes to it.
import error
import ./access
import ./evidence
import ./journal { Journal, Step, Swap }
import ./plan_files { digest_of }
import ./spare
import ./workspace { DataFile, Workspace }

pub data Replacement { file: DataFile, was: [u8], now: [u8], step: Step }

// Returns false, with the file left as others made it, if it no longer holds `was` or if
// `is_still_wanted`, which is asked at the last moment, says no. Otherwise the step is recorded.
pub fn replace<E>(
  space: Workspace,
  edit journal: Journal,
  change: Replacement,
  is_still_wanted: fn() -> Bool fails E,
) -> Bool {
  require journal.unsettled is none
  claim if succeeds {
    if result {
      journal.is_after(old journal, change.step)
    } else {
      journal.says_the_same(old journal)
    }
  }

  // The journal hears of an exchange before it's made.
  claim before spare.exchange(_, _) {
    any Journal.record(_, _, event) returned _ { event is :swapping(_) }
  }

  if change.now == change.was {
    journal.record(space.folder, :done(change.step))
    return true
  }

  name = change.file.file_name
  copied = spare.write(space, name, change.now)
  swap = Swap {
    file: change.file,
    old_sha256: digest_of(change.was),
    new_sha256: digest_of(change.now),
    old_modified: space.open(name).stat().modified,
    new_inode: spare.stat(space).inode,
    new_access: spare.access_of(space),
    step: change.step,
  }

  journal.record(space.folder, :swapping(swap))
  if is_still_wanted()
      and space.holds(name, change.was)
      and access.at(space.folder, name) == copied {
    spare.exchange(space, name)
  }

  settle(space, edit journal, swap)
}

fn digest_when_closed(space: Workspace, name: Str) -> Text { digest_of(space.read_saved(name)) }

// Returns whether the spare is the file that was staged, with an edit that keeps its move.
fn is_new_version(space: Workspace, swap: Swap) -> Bool {
  if spare.stat(space).inode != swap.new_inode { return false }
  :family_finished(finish) = swap.step else return true
  evidence.has_arrived(space, finish, space.read_saved(spare.path)) catch error.Error(_) { false }
}

// `held` is the spare's digest. An edit could make it match the old version, but not its time.
fn was_made(space: Workspace, journal: Journal, swap: Swap, held: Str) -> Bool {
  if held == swap.new_sha256 { return false }
  if held == swap.old_sha256
      and (swap.old_modified is none or swap.old_modified == spare.stat(space).modified) {
    return true
  }

  evidence.shows_made(space, journal, swap.step, space.read_saved(spare.path))
}

// Finds out whether the swap was made, and records that. A crash at any point leaves it safe to run
// again.
fn settle(space: Workspace, edit journal: Journal, swap: Swap) -> Bool {
  claim if succeeds {
    if result {
      journal.is_after(old journal, swap.step)
    } else {
      journal.says_the_same(old journal)
    }
  }

  name = swap.file.file_name
  known = [swap.old_sha256, swap.new_sha256]
  var held = digest_when_closed(space, spare.path)
  if not known.has(held) {
    // The spare has an edit. It's either the old version, edited just before the exchange, or the
    // new one, edited just before a power cut undid the exchange. It goes back in the file's place,
    // unless the other version has been edited too.
    other = if is_new_version(space, swap) { swap.old_sha256 } else { swap.new_sha256 }
    if digest_when_closed(space, name) == other { spare.put_back(space, name, swap.new_access) }
    held = digest_when_closed(space, spare.path)
  }

  is_made = was_made(space, journal, swap, held)
  if not known.has(held) {
    // Both versions have been edited, and only a person can merge them.
    spare.keep_as_conflict(space, swap.file)
  }

  if is_made and swap.new_access is some(start) { spare.pass_on_access(space, name, start) }
  space.folder.sync_all(["", "plans"])
  journal.record(space.folder, if is_made { :done(swap.step) } else { :abandoned })
  spare.remove(space)
  spare.refuse_conflicts(space)
  is_made
}

// Deals with whatever an interrupted `replace` left.
pub fn recover(space: Workspace, edit journal: Journal) {
  if journal.unsettled is some(swap) {
    _ = settle(space, edit journal, copy swap)
  } else {
    spare.remove(space)
    spare.refuse_conflicts(space)
  }
}
