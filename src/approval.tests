import system { FakeDisk }
import ./plan { Draft, Plan }

test "only the file that was approved counts as approved"
    with Fs, Disk, FileInfo, FileControl = FakeDisk.new() {
  folder = io.Folder.open_or_create("crm")
  saved =
    plan_files.save(folder, "q1", Plan { drafted: Moment.epoch(), follows: none, draft: Draft {} })
  expect load(folder, "q1") fails _

  _ = approve(folder, saved, "dana", Moment.epoch())
  expect load(folder, "q1").saved.digest == saved.digest

  folder.save("plans/q1.json", folder.read_text("plans/q1.json").replace("1970", "1971"))
  expect load(folder, "q1") fails _

  _ = approve(folder, plan_files.load(folder, "q1"), "eve", Moment.epoch())
  expect load(folder, "q1").approval.by == "eve"
}
