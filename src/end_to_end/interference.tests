// Ways to get in a running command's way, for the tests in this folder.
import file_details
import io
import sim
import tasks
import server/scenarios { HostProcess, main_host, read_file, start_command, write_file }
import ../samples { Files, by_region }
import ./crm { all_owners, contents, in_crm, owners, with_approved_plan }

// A plan that moves only acme, which keeps the tests that try every file operation short.
pub fn with_one_move(scene: fn()) {
  with_approved_plan(Files { ..by_region, rules: "rep,id\nbob,acme\n" }, scene)
}

pub fn acme_has_moved() -> Bool { owners("companies.csv", 3).starts_with("bob") }

// Returns either customer file's text, with a change to a number that no move depends on.
pub fn with_unrelated_edit(text: Str) -> Text {
  expect text.contains(",300")
  text.replace(",300", ",900")
}

pub const most_file_operations = 280

// Runs apply, and does something else just before one of its file operations. Under `each`, it
// tries them all. Returns apply's exit code.
pub fn apply_while(interfere: concurrent fn(HostProcess)) -> Int {
  operation = each(1..=most_file_operations)
  applying = start_command("crm apply q1")
  (exit_code, interfered) = sim.pause_at_file_operation(
    operation,
    1m,
    () => applying.wait_for_exit(5m),
    _ => interfere(applying),
  )
  if operation == most_file_operations { expect interfered is none }
  if interfered is none { interfere(applying) }
  exit_code else panic("apply didn't end")
}

pub const half_move_warning = "deals may have moved ahead of its companies"

// How far an editor has got with saving a file.
pub type Saving = emptied | heading_written | renamed_away

// Returns the file if the editor has it open.
pub fn begin_saving(name: Str, saving: Saving) -> io.File? {
  heading = contents(name).lines()[0] + "\n"
  main_host()
    .run_function(
      () => {
        if saving is :renamed_away {
          io.rename("crm/{name}", "crm/{name}~")
          return none
        }

        file = io.open_to_write("crm/{name}")
        file.resize(if saving is :emptied { 0 } else { heading.size })
        file
      } catch e {
        panic("{e}")
      }
    )
}

pub fn hold_open(name: Str) -> io.File {
  main_host().run_function(() => io.open_to_write("crm/{name}") catch e { panic("{e}") })
}

pub fn set_access(name: Str, mode: Int?, owner: Int?) {
  in_crm(crm => file_details.set_metadata(crm, name, mode: mode, user: owner, group: owner))
}

// Saves a new file under this name in one step, as an editor that renames does.
pub fn save_as_new(name: Str, text: Str, mode: Int, owner: Int) {
  write_file("crm/draft", text)
  set_access("draft", mode, owner)
  in_crm(crm => crm.rename("draft", name, durable: false))
}

pub fn journal_text() -> Text { read_file("crm/plans/journal.jsonl") else "" }

// Starts apply, and returns it once acme's deals have moved ahead of its companies.
pub fn apply_until_halfway() -> HostProcess {
  applying = start_command("crm apply q1")
  while owners("deals.csv", 2).starts_with("ann") { _ = tasks.sleep(100us) }
  applying
}

// Leaves acme's deals with bob, and its companies where they were.
pub fn kill_halfway() {
  applying = apply_until_halfway()
  applying.signal(:kill)
  expect all_owners() == "ann cy ann bob / bob bob ann bob"
}

// Kills a command once it has journaled this step's exchange, and before it has made it.
pub fn kill_before(command: Str, step: Str) {
  running = start_command(command)
  while not journal_text().contains(step) { _ = tasks.sleep(100us) }
  running.signal(:kill)
}

// Makes the exchange that a killed command was about to.
pub fn exchange_spare(name: Str) { expect in_crm(crm => crm.swap("plans/spare.csv", name)) }
