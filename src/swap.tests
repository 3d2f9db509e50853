import error
import file_details
import io
import system { FakeDisk }

with Fs, Disk, FileInfo, FileControl = FakeDisk.new()

const step = Step.deals_moved([journal.Handover { deal: "d1", from: "ann", to: "bob" }])

fn space_with(text: Str) -> Workspace {
  folder = io.Folder.open_or_create("crm")
  folder.save("deals.csv", text, mode: 0o640)
  Workspace { folder, patience: 1s }
}

fn old_to_new() -> Replacement { Replacement { file: :deals, was: "old", now: "new", step } }

// Returns whether the journal says that the step was made.
fn recovered(space: Workspace) -> Bool {
  var log = journal.open(space.folder)
  recover(space, edit log)
  expect log.unsettled is none and not space.folder.exists(spare.path)
  not log.in_transit.is_empty()
}

// Leaves things as a run does that's killed just before its exchange.
fn killed_before_exchange(was: Str = "old", now: Str = "new") -> Workspace {
  space = space_with(was)
  var log = journal.open(space.folder)
  change = Replacement { file: :deals, was, now, step }
  expect replace(space, edit log, change, () => fail error.other("killed")) fails _
  space
}

test "a file is replaced only if it's unchanged, and the change is still wanted" {
  (text, is_wanted) = (each("old", "edited"), each(true, false))
  space = space_with(text)
  var log = journal.open(space.folder)
  is_made = text == "old" and is_wanted
  expect replace(space, edit log, old_to_new(), () => is_wanted) == is_made
  expect space.folder.read_text("deals.csv") == if is_made { "new" } else { text }
  expect recovered(space) == is_made
}

test "a file that's open for writing isn't replaced" {
  space = space_with("old")
  var log = journal.open(space.folder)
  writer = space.folder.open_to_write("deals.csv")
  expect not replace(space, edit log, old_to_new(), () => true)
  writer.add("er")
  expect space.folder.read_text("deals.csv") == "older"
}

test "after a crash, later edits can't disguise whether the exchange happened" {
  (was_exchanged, later) = (each(true, false), each("old", "new", "edited"))
  space = killed_before_exchange()
  if was_exchanged { spare.exchange(space, "deals.csv") }
  space.folder.save("deals.csv", later)
  expect recovered(space) == was_exchanged
  expect space.folder.read_text("deals.csv") == later
}

test "an edit that slips in just before the exchange is put back" {
  space = killed_before_exchange()
  space.folder.save("deals.csv", "old, edited")
  spare.exchange(space, "deals.csv")
  expect not recovered(space)
  expect space.folder.read_text("deals.csv") == "old, edited"
}

test "an edit of the new version is put back if a power cut undoes the exchange" {
  space = killed_before_exchange()
  space.folder.open_to_write(spare.path).add(", edited")
  expect recovered(space)
  expect space.folder.read_text("deals.csv") == "new, edited"
}

test "if both versions are edited, both are kept until a person has merged them" {
  was = "id,company,owner,stage\nd1,acme,ann,new"
  now = was.replace("ann", "bob")
  space = killed_before_exchange(was, now)
  space.folder.save("deals.csv", "{was} lead")
  spare.exchange(space, "deals.csv")
  space.folder.open_to_write("deals.csv").add(" lead")
  was_put_back = each(true, false)
  if was_put_back { spare.exchange(space, "deals.csv") }

  for _ in 0..2 { expect recovered(space) fails _ }
  expect ["deals.csv", "deals.conflict.csv"].map(name => space.folder.read_text(name)).sorted()
    == ["{was} lead", "{now} lead"]

  space.folder.remove("deals.conflict.csv")
  expect recovered(space) == not was_put_back
}

fn mode_and_owner(space: Workspace) -> (Int, Int, Int) {
  file = file_details.metadata_of(space.folder.open("deals.csv"))
  (file.mode, file.user, file.group)
}

fn set_some(space: Workspace, mode: Int?, user: Int?, group: Int?) {
  file_details.set_metadata(space.folder, "deals.csv", mode: mode, user: user, group: group)
}

test "whichever version stays after a crash has the last mode, user and group that were given" {
  space = killed_before_exchange()
  set_some(space, each(none, 0o600), each(none, 11), each(none, 12))
  if each(false, true) { space.folder.open_to_write("deals.csv").add(", edited") }
  (mode, user, group) = mode_and_owner(space)
  if each(false, true) { spare.exchange(space, "deals.csv") }

  later: (Int?, Int?, Int?) = (each(none, 0o2664), each(none, 21), each(none, 22))
  set_some(space, later.0, later.1, later.2)
  _ = recovered(space)
  expect mode_and_owner(space) == (later.0 else mode, later.1 else user, later.2 else group)
}

test "a spare that never took the file's place passes nothing on to it" {
  space = killed_before_exchange()
  file_details.set_metadata(space.folder, spare.path, mode: 0o644, user: 11, group: 12)
  expect not recovered(space) and mode_and_owner(space) == (0o640, 0, 0)
}

// If the group can't be kept, the user's own group mustn't get its rights.
test "a user who may not give files away can still replace a colleague's" {
  space = space_with("old")
  group = each(50, 60)
  file_details.set_metadata(space.folder, mode: 0o777)
  set_some(space, 0o664, 11, group)
  (Fs.user, Fs.group) = (22, 50)
  var log = journal.open(space.folder)
  expect replace(space, edit log, old_to_new(), () => true)
  expect mode_and_owner(space) == (if group == 50 { 0o664 } else { 0o644 }, 22, 50)
}

test "a disk that can't exchange files is refused" {
  space = space_with("old")
  var log = journal.open(space.folder)
  Fs.supports_swaps = false
  expect replace(space, edit log, old_to_new(), () => true) fails _
  expect not recovered(space) and space.folder.read_text("deals.csv") == "old"
}
