// The folder that holds the customer files, which others may be editing at any time.
import error
import io
import tasks
import ./capacity
import ./customers { Companies, Deals }
import ./rules
import ./sheet { Sheet }
import ./world { World }

pub table DataFile | file_name: Literal {
  companies        | "companies.csv"
  deals            | "deals.csv"
  rules            | "rules.csv"
  reps             | "reps.csv"
}

// `patience` is how long to wait for another program to get out of the way.
pub data Workspace { folder: io.Folder, patience: Duration }

// Keeps out other runs of this tool, and any script that uses flock(1) on the folder.
pub fn Workspace.take_turn(self) -> io.Lock {
  @folder.lock(@patience) catch io.Error { reason: :busy, .. } {
    fail error.other("another program has locked {@folder.name}")
  }
}

// A file that's open for writing may be half written, and its writer wouldn't see a replacement.
pub fn Workspace.wait_for_writers(self, name: Str) {
  deadline = Clock.monotonic() + @patience
  while @folder.is_open_for_writing(name) == true {
    if Clock.monotonic() >= deadline or tasks.sleep(5ms) is not :woke {
      fail error.other("another program has {name} open for writing")
    }
  }
}

fn Workspace.read(self, file: DataFile) -> List<u8> {
  @wait_for_writers(file.file_name)
  @folder.read(file.file_name)
}

// The four files, and what they mean. `world` is always what `contents` would parse to.
pub type Snapshot { pub readonly world: World, contents: [List<u8>; 4] }

fn parse(file: DataFile, contents: [List<u8>; 4]) -> Sheet {
  sheet.parse(file.file_name, contents[Int(file)])
}

pub fn Workspace.snapshot(self) -> Snapshot {
  contents = [@read(:companies), @read(:deals), @read(:rules), @read(:reps)]
  now = World {
    companies: Companies.of(parse(:companies, contents)),
    deals: Deals.of(parse(:deals, contents)),
    rules: rules.read_rules(parse(:rules, contents)),
    limits: capacity.read_limits(parse(:reps, contents)),
  }

  rules.check_columns(now.rules, now.companies)
  Snapshot { world: now, contents }
}
