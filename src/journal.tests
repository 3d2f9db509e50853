import system { FakeDisk }

with Fs, Disk, FileInfo, FileControl = FakeDisk.new()

fn finish(family: Str) -> Event {
  :done(:family_finished(Finish { plan: "q1", plan_sha256: "abc", family, to: "bob" }))
}

test "a later run learns what's finished, and what's halfway" {
  folder = io.Folder.open_or_create("crm")
  handover = Handover { deal: "d1", from: "ann", to: "bob" }
  step = Step.deals_returned
  swap = Swap { file: :deals, old_sha256: "1", new_sha256: "2", new_inode: 3, step }
  var journal = open(folder)
  for event in [finish("acme"), :done(:deals_moved([handover])), :swapping(swap)] {
    journal.record(folder, event)
  }

  expect open(folder) == journal
  expect journal.progress_of("abc").finished == Set.of(["acme"])
  expect journal.progress_of("xyz").finished.is_empty()
  expect journal.in_transit == [handover] and journal.unsettled == swap

  journal.record(folder, :done(step))
  expect open(folder).in_transit.is_empty() and open(folder).unsettled is none
}

test "a torn last line is dropped" {
  folder = io.Folder.open_or_create("crm")
  var journal = open(folder)
  journal.record(folder, finish("acme"))
  whole = folder.read_text(path)
  folder.save(path, whole + each("\{\"at", "\0\0\n\0", "{whole[..whole.size - 2]}"))

  journal = open(folder)
  expect folder.read_text(path) == whole
  journal.record(folder, finish("bolt"))
  expect open(folder).progress_of("abc").finished.size == 2
  expect open(folder).progress_of("abc").latest == "bolt"
}

test "a journal that's damaged above its last line is refused, and left as it is" {
  folder = io.Folder.open_or_create("crm")
  var journal = open(folder)
  journal.record(folder, finish("acme"))
  journal.record(folder, finish("bolt"))
  damaged = folder.read_text(path).replace("acme\"", "acme")
  folder.save(path, damaged)

  expect open(folder) fails _
  expect folder.read_text(path) == damaged
}

test "a journal that a newer version wrote is refused, and not emptied" {
  folder = io.Folder.open_or_create("crm")
  var journal = open(folder)
  for family in ["acme", "bolt"] { journal.record(folder, finish(family)) }
  newer = folder.read_text(path).replace(`{"at"`, `{"user":"dana","at"`)
  folder.save(path, newer)

  expect open(folder) fails _
  expect folder.read_text(path) == newer
}

// A crash can leave the last line garbled or cut short, and nothing else.
type Damage = intact | garbled | cut_short | newer_field | newer_event

fn Damage.done_to(self, line: Str) -> Text {
  match self {
    :intact => line
    :garbled => "\0\0{line[2..]}"
    :cut_short => line[..20]
    :newer_field => line.replace(`{"at"`, `{"user":"dana","at"`)
    :newer_event => line.replace("done", "undone")
  }
}

test "a journal only ever loses what a crash could have torn" {
  folder = io.Folder.open_or_create("crm")
  var journal = open(folder)
  for family in ["acme", "bolt", "core"] { journal.record(folder, finish(family)) }
  lines = folder.read_text(path).lines()
  damage = [each(Damage.all), each(Damage.all), each(Damage.all)]
  text = List.filled_by(3, at => damage[at].done_to(lines[at])).join("\n") + each("\n", "")
  folder.save(path, text)

  whole = match damage {
    [:intact, :intact, :intact] => 3
    [:intact, :intact, :garbled | :cut_short] => 2
    else => {
      expect open(folder) fails _
      expect folder.read_text(path) == text
      return
    }
  }

  expect open(folder).progress_of("abc").finished.size == whole
  expect folder.read_text(path) == lines[..whole].join("\n") + "\n"
}
