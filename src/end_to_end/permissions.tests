// A customer file's mode and owner.
import file_details
import sim
import tasks
import server/scenarios { main_host, read_file, run_command, start_command }
import ../samples { example }
import ./crm {
  all_owners, contents, edit_file, in_crm, owners_before, owners_between, with_approved_plan,
}
import ./interference {
  apply_while, begin_saving, exchange_spare, kill_before, most_file_operations, save_as_new,
  set_access, with_one_move, with_unrelated_edit,
}

test "a read-only customer file isn't changed" with scenarios {
  with_approved_plan(example, () => {
    name = each("companies.csv", "deals.csv")
    main_host().run_function(() => file_details.chmod("crm/{name}", 0o444) catch e { panic("{e}") })
    expect run_command("crm apply q1").stderr.contains("denied")
    expect all_owners() == owners_before
  })
}

fn access(name: Str) -> Text {
  file = in_crm(crm => file_details.metadata_in(crm, name)) else panic("{name} is missing")
  "{file.mode.to_radix(8, 3)} {file.user}:{file.group}"
}

// The file is missing from one of apply's operations until there's a spare, or apply has to wait.
test "a private file stays private if an editor saves it unchanged during a move" with scenarios {
  set_time_limit(120s)
  with_one_move(() => {
    for file in ["companies.csv", "deals.csv"] { set_access(file, 0o660, 1234) }
    name = each("companies.csv", "deals.csv")
    applying = start_command("crm apply q1")
    _ = sim.pause_at_file_operation(
      each(1..=most_file_operations),
      1m,
      () => {
        while read_file("crm/{name}") is not none and applying.wait_for_exit(100us) is none {}
        for _ in 0..100 {
          if read_file("crm/plans/spare.csv") is none { _ = tasks.sleep(100us) }
        }
      },
      _ => { _ = begin_saving(name, :renamed_away) },
    )

    if read_file("crm/plans/spare.csv") is not none {
      expect access("plans/spare.csv") is "660 1234:1234" | "600 0:0"
    }

    if read_file("crm/{name}~") is some(text) { save_as_new(name, text, 0o660, 1234) }
    expect applying.wait_for_exit(5m) == 0 and all_owners() == owners_between[1]
    expect access(name) == "660 1234:1234"
  })
}

// The ways to change a file that begins as 660 1234:1234, and what each leaves.
table AccessChange | leaves: Str {
  chmod            | "600 1234:1234"
  chown            | "660 77:77"
  saved_with_edit  | "640 88:88"
}

fn change_access(name: Str, change: AccessChange) {
  match change {
    :chmod => set_access(name, 0o600, none)
    :chown => set_access(name, none, 77)
    :saved_with_edit => save_as_new(name, with_unrelated_edit(contents(name)), 0o640, 88)
  }
}

test "a file keeps the mode and owner that it's given at any instant" with scenarios {
  set_time_limit(120s)
  with_one_move(() => {
    (name, change) = (each("companies.csv", "deals.csv"), each(AccessChange.all))
    set_access(name, 0o660, 1234)
    expect apply_while(_ => change_access(name, change)) == 0
    expect access(name) == change.leaves and all_owners() == owners_between[1]
  })
}

test "a file keeps the mode or owner that it's given while an edit is being put back"
    with scenarios {
  set_time_limit(120s)
  with_one_move(() => {
    set_access("companies.csv", 0o660, 1234)
    kill_before("crm apply q1", "family_finished")
    edit_file("companies.csv", "555-0102", "edited")
    exchange_spare("companies.csv")

    (change, operation) = (each(AccessChange.chmod, :chown), each(1..=most_file_operations))
    running = start_command("crm status q1")
    (exit_code, changed) = sim.pause_at_file_operation(
      operation,
      1m,
      () => running.wait_for_exit(5m),
      _ => change_access("companies.csv", change),
    )

    if changed is none { return }
    expect exit_code == 0 and operation < most_file_operations
    expect access("companies.csv") == change.leaves and all_owners() == owners_before
    expect contents("companies.csv").contains("edited")
  })
}
