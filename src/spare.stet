// plans/spare.csv, which holds a customer file's new version before the two are exchanged, and its
// old version afterward. These are the file operations, and swap.stet says when each is made.
import error
import file_details
import io
import ./access { Access }
import ./workspace { DataFile, Workspace }

pub const path = "plans/spare.csv"

pub fn stat(space: Workspace) -> io.Stat {
  space.folder.stat(path) else fail space.folder.error(path, :missing)
}

pub fn access_of(space: Workspace) -> Access {
  access.at(space.folder, path) else fail space.folder.error(path, :missing)
}

// Writes a file's new version as the spare, and returns the mode and owner that it copied.
pub fn write(space: Workspace, name: Str, bytes: [u8]) -> Access {
  write_version(space, name, bytes, at: path)
}

pub fn remove(space: Workspace) { space.folder.remove(path, durable: false) }

fn write_version(space: Workspace, name: Str, bytes: [u8], at: Str) -> Access {
  var copied: Access? = none
  space.folder.stage_with(name, at: at, mode: 0o600, fill: add => {
    // The library copies nothing from a file that's missing for a moment, and doesn't say so.
    original = space.open(name)
    copied = access.of(original)
    if access.at(space.folder, at) != copied {
      _ = file_details.copy_permissions(original, space.folder.open(at))
    }

    add(bytes)
  })

  copied else panic("the file has been filled")
}

// Does nothing if another program has the file open for writing, or has renamed it away.
pub fn exchange(space: Workspace, name: Str) {
  is_supported = space.folder.swap(path, name, durable: false) catch io.Error {
    reason: :busy | :missing,
    ..,
  } {
    return
  }

  if not is_supported {
    fail error.other("this file system can't exchange two files, so use a local disk")
  }
}

// After an exchange, passes on to the file any mode or owner that the version which is now the
// spare was given at the last moment. `start` is what the two had in common.
pub fn pass_on_access(space: Workspace, name: Str, start: Access) {
  replaced = access_of(space)
  if replaced == start { return }
  file = space.open(name)
  access.give(file, access.latest(start, replaced, access.of(file)))
}

// Puts the spare in the file's place, and keeps any mode or owner that either has been given since
// both had `start`. An older journal doesn't say what that was.
pub fn put_back(space: Workspace, name: Str, start: Access?) {
  // Somebody may have changed the mode or owner just before the first exchange. Gather that on the
  // file and copy the result to the spare, so that the spare is right from the moment it's back.
  if start is some(shared) { pass_on_access(space, name, shared) }
  current = access.of(space.open(name))
  access.give(space.folder.open(path), current)

  // This exchange can be raced in the same way, so that needs passing on too.
  exchange(space, name)
  pass_on_access(space, name, current)
}

fn conflict_name(file: DataFile) -> Text { "{file.name}.conflict.csv" }

// Keeps a copy of the spare beside the file, for a person to merge.
pub fn keep_as_conflict(space: Workspace, file: DataFile) {
  space.folder.remove(conflict_name(file))
  _ = write_version(space, file.file_name, space.folder.read(path), at: conflict_name(file))
}

// The edit that's set aside may be a relevant one, so nothing goes on until it has been merged.
pub fn refuse_conflicts(space: Workspace) {
  for file in DataFile.all {
    if space.folder.exists(conflict_name(file)) {
      fail error.other(
        "{conflict_name(file)} has an edit that {file.file_name} lacks. Copy that edit over, and remove the file"
      )
    }
  }
}
