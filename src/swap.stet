// Replaces a file that others edit without asking, and loses none of their edits.
//
// A rename would destroy an edit that came just before it. So the new version is written as a
// spare, and then exchanged with the file in one system call. The spare is then whatever was really
// replaced, and is put back if that isn't what was read. The spare also shows a later run whether
// the exchange happened, however the file has been edited since, so long as nobody writes to it.
import error
import file_details
import io
import ./access { Access }
import ./evidence
import ./journal { Journal, Step, Swap }
import ./plan_files { digest_of }
import ./workspace { DataFile, Workspace }

const spare = "plans/spare.csv"

pub data Replacement { file: DataFile, was: [u8], now: [u8], step: Step }

// Returns false, with the file left as others made it, if it no longer holds `was` or if
// `is_still_wanted`, which is asked at the last moment, says no. Otherwise the step is recorded.
pub fn replace<E>(
  space: Workspace,
  edit journal: Journal,
  change: Replacement,
  is_still_wanted: fn() -> Bool fails E,
) -> Bool {
  require journal.unsettled is none
  claim if succeeds {
    if result {
      journal.is_after(old journal, change.step)
    } else {
      journal.says_the_same(old journal)
    }
  }

  // The journal hears of an exchange before it's made.
  claim before exchange(_, _) {
    any Journal.record(_, _, event) returned _ { event is :swapping(_) }
  }

  if change.now == change.was {
    journal.record(space.folder, :done(change.step))
    return true
  }

  name = change.file.file_name
  copied = stage(space, name, change.now, at: spare)
  swap = Swap {
    file: change.file,
    old_sha256: digest_of(change.was),
    new_sha256: digest_of(change.now),
    old_modified: space.open(name).stat().modified,
    new_inode: spare_stat(space).inode,
    new_access: spare_access(space),
    step: change.step,
  }

  journal.record(space.folder, :swapping(swap))
  if is_still_wanted()
      and space.holds(name, change.was)
      and access.at(space.folder, name) == copied {
    exchange(space, name)
  }

  settle(space, edit journal, swap)
}

// Writes another version of a file, and returns the mode and owner that it copied.
fn stage(space: Workspace, name: Str, bytes: [u8], at: Str) -> Access {
  var copied: Access? = none
  space.folder.stage_with(name, at: at, mode: 0o600, fill: add => {
    // The library copies nothing from a file that's missing for a moment, and doesn't say so.
    original = space.open(name)
    copied = access.of(original)
    if access.at(space.folder, at) != copied {
      _ = file_details.copy_permissions(original, space.folder.open(at))
    }

    add(bytes)
  })

  copied else panic("the file has been filled")
}

// Does nothing if another program has the file open for writing, or has renamed it away.
fn exchange(space: Workspace, name: Str) {
  is_supported = space.folder.swap(spare, name, durable: false) catch io.Error {
    reason: :busy | :missing,
    ..,
  } {
    return
  }

  if not is_supported {
    fail error.other("this file system can't exchange two files, so use a local disk")
  }
}

fn spare_stat(space: Workspace) -> io.Stat {
  space.folder.stat(spare) else fail space.folder.error(spare, :missing)
}

fn spare_access(space: Workspace) -> Access {
  access.at(space.folder, spare) else fail space.folder.error(spare, :missing)
}

// After an exchange, passes on any mode or owner that the version which is now the spare was given
// at the last moment. `start` is what the other had when it took that one's place.
fn keep_access(space: Workspace, name: Str, start: Access) {
  replaced = spare_access(space)
  if replaced == start { return }
  file = space.open(name)
  access.give(file, access.latest(start, replaced, access.of(file)))
}

// Exchanges the two versions again, and keeps any mode or owner that either has been given.
fn put_back(space: Workspace, swap: Swap) {
  name = swap.file.file_name
  if swap.new_access is some(start) { keep_access(space, name, start) }
  current = access.of(space.open(name))
  access.give(space.folder.open(spare), current)
  exchange(space, name)
  keep_access(space, name, current)
}

fn digest_when_closed(space: Workspace, name: Str) -> Text { digest_of(space.read_saved(name)) }

fn conflict_name(file: DataFile) -> Text { "{file.name}.conflict.csv" }

// Returns whether the spare is the file that was staged, with an edit that keeps its move.
fn is_new_version(space: Workspace, swap: Swap) -> Bool {
  if spare_stat(space).inode != swap.new_inode { return false }
  :family_finished(finish) = swap.step else return true
  evidence.has_arrived(space, finish, space.read_saved(spare)) catch error.Error(_) { false }
}

// `held` is the spare's digest. An edit could make it match the old version, but not its time.
fn was_made(space: Workspace, journal: Journal, swap: Swap, held: Str) -> Bool {
  if held == swap.new_sha256 { return false }
  if held == swap.old_sha256
      and (swap.old_modified is none or swap.old_modified == spare_stat(space).modified) {
    return true
  }

  evidence.shows_made(space, journal, swap.step, space.read_saved(spare))
}

// Finds out whether the swap was made, and records that. A crash at any point leaves it safe to run
// again.
fn settle(space: Workspace, edit journal: Journal, swap: Swap) -> Bool {
  claim if succeeds {
    if result {
      journal.is_after(old journal, swap.step)
    } else {
      journal.says_the_same(old journal)
    }
  }

  name = swap.file.file_name
  known = [swap.old_sha256, swap.new_sha256]
  var held = digest_when_closed(space, spare)
  if not known.has(held) {
    // The spare has an edit. It's either the old version, edited just before the exchange, or the
    // new one, edited just before a power cut undid the exchange. It goes back in the file's place,
    // unless the other version has been edited too.
    other = if is_new_version(space, swap) { swap.old_sha256 } else { swap.new_sha256 }
    if digest_when_closed(space, name) == other { put_back(space, swap) }
    held = digest_when_closed(space, spare)
  }

  is_made = was_made(space, journal, swap, held)
  if not known.has(held) {
    // Both versions have been edited, and only a person can merge them.
    space.folder.remove(conflict_name(swap.file))
    _ = stage(space, name, space.folder.read(spare), at: conflict_name(swap.file))
  }

  if is_made and swap.new_access is some(start) { keep_access(space, name, start) }
  space.folder.sync_all(["", "plans"])
  journal.record(space.folder, if is_made { :done(swap.step) } else { :abandoned })
  space.folder.remove(spare, durable: false)
  refuse_conflicts(space)
  is_made
}

// The edit that's set aside may be a relevant one, so nothing goes on until it has been merged.
fn refuse_conflicts(space: Workspace) {
  for file in DataFile.all {
    if space.folder.exists(conflict_name(file)) {
      fail error.other(
        "{conflict_name(file)} has an edit that {file.file_name} lacks. Copy that edit over, and remove the file"
      )
    }
  }
}

// Deals with whatever an interrupted `replace` left.
pub fn recover(space: Workspace, edit journal: Journal) {
  if journal.unsettled is some(swap) {
    _ = settle(space, edit journal, copy swap)
  } else {
    space.folder.remove(spare, durable: false)
    refuse_conflicts(space)
  }
}
