// A file's mode and owner, which have to pass from each version of it to the next.
import file_details
import io

pub data Access { mode: Int, user: Int, group: Int }

pub fn of(file: io.File) -> Access {
  details = file_details.metadata_of(file)
  Access { mode: details.mode, user: details.user, group: details.group }
}

// Returns none if the file is missing.
pub fn at(folder: io.Folder, path: Str) -> Access? {
  details = try file_details.metadata_in(folder, path)
  Access { mode: details.mode, user: details.user, group: details.group }
}

// Two versions of a file both began with `start`. Returns what was last given to either.
pub fn latest(start: Access, earlier: Access, later: Access) -> Access {
  Access {
    mode: if later.mode == start.mode { earlier.mode } else { later.mode },
    user: if later.user == start.user { earlier.user } else { later.user },
    group: if later.group == start.group { earlier.group } else { later.group },
  }
}

// Does as much as Linux lets this user do. Only root may give a file away.
pub fn give(file: io.File, wanted: Access) {
  had = of(file)
  if had == wanted { return }

  file_details.set_metadata(file, user: wanted.user) catch io.Error { reason: :denied, .. } {}
  file_details.set_metadata(file, group: wanted.group) catch io.Error { reason: :denied, .. } {}

  // Rights that were meant for one group mustn't go to another.
  mode = if of(file).group == wanted.group { wanted.mode } else { wanted.mode & had.mode }
  file_details.set_metadata(file, mode: mode) catch io.Error { reason: :denied, .. } {}
  file.sync()
}
