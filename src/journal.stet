// plans/journal.jsonl, which records each change to the customer files before and after it's made.
// Use it only during a turn (see Workspace.take_turn).
import error
import io
import json { Json }
import system { FileTime }
import ./access { Access }
import ./progress { Progress }
import ./workspace { DataFile }

const path = "plans/journal.jsonl"

// `company` is the deal's company, if that's to change hands too.
pub data Handover { deal: Text, from: Text, to: Text, company: Text? = none }

// A family's deals move first. Then either its companies move, which finishes it, or the deals are
// returned.
pub type Step = deals_moved(handovers: List<Handover>) | family_finished(Finish) | deals_returned

pub data Finish { plan: Text, plan_sha256: Text, family: Text, to: Text }

// What a later run needs to tell whether a file was replaced.
pub data Swap {
  file: DataFile,
  old_sha256: Text,
  new_sha256: Text,
  new_inode: Int,
  step: Step,
  // When the old version was last written, and the mode and owner that the new one began with.
  // Older journals have neither.
  old_modified: FileTime? = none,
  new_access: Access? = none,
}

pub type Event = swapping(Swap) | done(Step) | abandoned

data Line { at: Moment, event: Event }
Line is Json { is_saved = true }

pub type Journal {
  // A swap that was begun, and whose outcome isn't recorded.
  pub readonly unsettled: Swap? = none,
  // Deals that have moved ahead of their companies.
  pub readonly in_transit: List<Handover> = [],
  // Each plan's progress, by its digest.
  plans: Map<Text, Progress> = Map(),
}

pub fn Journal.progress_of(self, plan_sha256: Str) -> Progress {
  @plans.get(plan_sha256) else Progress.new()
}

pub spec fn Journal.says_the_same(self, was: Journal) -> Bool {
  identical(@plans, was.plans) and @in_transit == was.in_transit
}

// Only a family's finish adds to a plan's progress, and only to its own plan's.
pub spec fn Journal.is_after(self, was: Journal, step: Step) -> Bool {
  match step {
    :deals_moved(handovers) => identical(@plans, was.plans) and @in_transit == handovers
    :deals_returned => identical(@plans, was.plans) and @in_transit.is_empty()
    :family_finished(finish) => @in_transit.is_empty()
      and @progress_of(finish.plan_sha256)
        .is_after(was.progress_of(finish.plan_sha256), finish.family)
      and every other: Text {
        other == finish.plan_sha256 or identical(@plans.get(other), was.plans.get(other))
      }
  }
}

fn Journal.follow(edit self, event: Event) {
  claim if event is :done(step) { @is_after(old self, step) } else { @says_the_same(old self) }

  @unsettled = none
  match event {
    :swapping(swap) => @unsettled = swap
    :abandoned => {}
    :done(:deals_moved(handovers)) => @in_transit = handovers
    :done(:deals_returned) => @in_transit.clear()
    :done(:family_finished(finish)) => {
      @in_transit.clear()
      @plans.get_or_insert(finish.plan_sha256, Progress.new()).add(finish.family)
    }
  }
}

// Each line is synced before the next is written, so a crash can only tear the last one. A line
// that's good JSON wasn't torn, and may be from a newer version.
fn could_be_torn(tail: [u8]) -> Bool {
  (line, rest) = tail.cut('\n')
  if rest is some(after) and after.any(byte => byte != 0 and not byte.is_space()) { return false }
  _ = json.parse(line) catch _ { return true }
  false
}

// Returns the journal, and where its last whole line ends.
fn replay(bytes: [u8]) -> (Journal, Size) {
  var journal = Journal {}, end = 0, lines = 0
  while end < bytes.size {
    (text, _) = bytes[end..].cut('\n')
    line = json.decode_saved<Line>(text) catch _ {
      if could_be_torn(bytes[end..]) { break }
      fail error.other("{path}: line {lines + 1} is damaged, or is from a newer version")
    }

    journal.follow(line.event)
    end = min(end + text.size + 1, bytes.size)
    lines += 1
  }

  (journal, end)
}

pub fn open(folder: io.Folder) -> Journal {
  claim if succeeds { io.Appender.sync returned _ }

  folder.make_folders("plans")
  var log = folder.open_appender(path)
  bytes = log.file.read_all()
  (journal, end) = replay(bytes)
  if end < log.size { log.cut_to(end) }
  if end > 0 and bytes[end - 1] != '\n' { log.add("\n") }

  // A run that was killed may have left a line that isn't durable, and this one will act on it.
  log.sync()
  journal
}

pub fn Journal.record(edit self, folder: io.Folder, event: Event) {
  claim if succeeds and event is :done(step) {
    @is_after(old self, step)
  } else {
    @says_the_same(old self)
  }

  // Nothing is acted on until it would survive a power cut.
  claim before Journal.follow(_, _) { io.Appender.sync returned _ }

  var log = folder.open_appender(path)
  log.add(json.encode(Line { at: Clock.now(), event }) + "\n")
  log.sync()
  @follow(event)
}
