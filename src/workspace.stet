// The folder that holds the customer files, which others may be editing at any time.
import error
import io
import tasks
import ./customers { Companies, Deals, Family }
import ./roster { Roster }
import ./rules
import ./sheet { Sheet }
import ./world { World }

pub table DataFile | file_name: Literal {
  companies        | "companies.csv"
  deals            | "deals.csv"
  rules            | "rules.csv"
  reps             | "reps.csv"
}

// Some editors save by renaming the old file away, so it's missing until they've made the new one.
const longest_absence = 1s

// `patience` is how long to wait for another program to get out of the way.
pub data Workspace { folder: io.Folder, patience: Duration }

// Keeps out other runs of this tool, and any script that uses flock(1) on the folder.
pub fn Workspace.take_turn(self) -> io.Lock {
  @folder.lock(@patience) catch io.Error { reason: :busy, .. } {
    fail error.other("another program has locked {@folder.name}")
  }
}

// Keeps out a second `apply`, until the result is dropped.
pub fn Workspace.claim_for_apply(self) -> io.Lock {
  @folder.subfolder("plans").lock(0s) catch io.Error { reason: :busy, .. } {
    fail error.other("another apply is running")
  }
}

// An exchange needs no permission on the file, but one that's read-only isn't meant to change.
pub fn Workspace.check_writable(self, file: DataFile) {
  _ = @folder.open_to_write(
    file.file_name,
    create: false,
    durable: false,
  ) catch io.Error { reason: :missing, .. } {
    return  // An editor is saving it, or else reading it will fail.
  }
}

fn Workspace.wait_for_file(self, name: Str) {
  deadline = Clock.monotonic() + min(@patience, longest_absence)
  while not @folder.exists(name) {
    if Clock.monotonic() >= deadline or tasks.sleep(5ms) is not :woke {
      fail @folder.error(name, :missing)
    }
  }
}

fn Workspace.has_writer(self, name: Str) -> Bool { @folder.is_open_for_writing(name) == true }

// A file that's open for writing may be half written, and its writer wouldn't see a replacement.
fn Workspace.wait_for_writers(self, name: Str) {
  deadline = Clock.monotonic() + @patience
  while @has_writer(name) {
    if Clock.monotonic() >= deadline or tasks.sleep(5ms) is not :woke {
      fail error.other("another program has {name} open for writing")
    }
  }
}

// Calls `attempt` until it returns true. It should return false if an edit got in its way.
pub fn Workspace.keep_trying<E>(self, attempt: fn() -> Bool fails E) {
  if attempt() { return }
  deadline = Clock.monotonic() + @patience
  while not attempt() {
    // The pause varies, so that it can't fall into step with a script that writes regularly.
    if Clock.monotonic() >= deadline
        or tasks.sleep(Duration.from_ms(1 + Random.below(20))) is not :woke {
      fail error.other("the files keep changing, so try again when they're quieter")
    }
  }
}

// Returns whether the file has just these bytes, without waiting.
pub fn Workspace.holds(self, name: Str, bytes: [u8]) -> Bool {
  (@folder.read(name) catch io.Error { reason: :missing, .. } { return false }) == bytes
}

// Returns what the file holds when nobody is partway through saving it. A save can begin or end at
// any instant, so the file is read twice, and mustn't have a writer before, between or after.
pub fn Workspace.read_saved(self, name: Str) -> List<u8> {
  var bytes = List<u8>()
  @keep_trying(() => {
    @wait_for_writers(name)
    bytes = @folder.read(name) catch io.Error { reason: :missing, .. } {
      @wait_for_file(name)
      return false
    }

    not @has_writer(name) and @holds(name, bytes) and not @has_writer(name)
  })

  bytes
}

// Opens the file, and waits for it if an editor has renamed it away.
pub fn Workspace.open(self, name: Str) -> io.File {
  var file: io.File? = none
  @keep_trying(() => {
    file = @folder.open(name) catch io.Error { reason: :missing, .. } {
      @wait_for_file(name)
      return false
    }

    true
  })

  take file else panic("the last attempt opened it")
}

pub fn Workspace.read(self, file: DataFile) -> List<u8> { @read_saved(file.file_name) }

fn DataFile.parse(self, bytes: [u8]) -> Sheet { sheet.parse(@file_name, bytes) }

pub fn parse_companies(bytes: [u8]) -> Companies { Companies.of(DataFile.companies.parse(bytes)) }
pub fn parse_deals(bytes: [u8]) -> Deals { Deals.of(DataFile.deals.parse(bytes)) }

// `contents` has the four files, in DataFile's order.
pub fn parse_world(contents: [List<u8>; 4]) -> World {
  [companies_csv, deals_csv, rules_csv, reps_csv] = contents
  companies = parse_companies(companies_csv)
  deals = parse_deals(deals_csv)
  all_rules = rules.read_rules(DataFile.rules.parse(rules_csv))
  reps = Roster.of(DataFile.reps.parse(reps_csv), rules.name_a_team(all_rules))
  rules.check_columns(all_rules, companies)
  World { companies, deals, rules: all_rules, roster: reps }
}

// The four files, and what they mean. `world` is always what `contents` would parse to.
pub type Snapshot { pub readonly world: World, contents: [List<u8>; 4] }

pub fn Workspace.snapshot(self) -> Snapshot {
  contents = [@read(:companies), @read(:deals), @read(:rules), @read(:reps)]
  Snapshot { world: parse_world(contents), contents }
}

// Reads the files again. It only parses them if they've changed.
pub fn Snapshot.refresh(edit self, space: Workspace) {
  if DataFile.all.any(file => space.read(file) != @contents[Int(file)]) { self = space.snapshot() }
}

pub fn Snapshot.bytes(self, file: DataFile) -> [u8] { @contents[Int(file)] }

// Returns whether the other three files still hold what this snapshot does.
pub fn Snapshot.is_current_apart_from(self, space: Workspace, skipped: DataFile) -> Bool {
  DataFile.all.all(file => file == skipped or space.holds(file.file_name, @bytes(file)))
}

// These two change the snapshot alone, and return the bytes that it had for that file.
pub fn Snapshot.give_deals(edit self, family: Family, rep: Str) -> List<u8> {
  proved require customers.is_family(family, @world.companies, @world.deals)
  claim world.has_given_deals(@world.deals, old @world, family.top, rep)
  claim identical(@world, World { ..old @world, deals: @world.deals })
  claim @bytes(:deals) == @world.deals.sheet.bytes()

  @world.give_deals(family, rep)
  replace(edit @contents[Int(DataFile.deals)], @world.deals.sheet.bytes())
}

pub fn Snapshot.give_companies(edit self, family: Family, rep: Str) -> List<u8> {
  proved require @world.companies.are_below(family.top, family.companies)
  claim world.has_given_companies(@world.companies, old @world.companies, family.top, rep)
  claim identical(@world, World { ..old @world, companies: @world.companies })
  claim @bytes(:companies) == @world.companies.sheet.bytes()

  @world.give_companies(family, rep)
  replace(edit @contents[Int(DataFile.companies)], @world.companies.sheet.bytes())
}
