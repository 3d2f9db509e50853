// Telling whether a move was made from the plans/spare.csv that a kill leaves.
import server/scenarios { run_command }
import ../samples { example }
import ../workspace { DataFile }
import ./crm {
  all_owners, contents, edit_file, in_crm, owners_after, owners_between, with_approved_plan,
}
import ./interference {
  acme_has_moved, exchange_spare, kill_before, save_as_new, with_one_move, with_unrelated_edit,
}

// Replaces some text as `sed -i` does, which makes a new file whether or not it finds any.
fn sed(name: Str, from: Str, to: Str) {
  save_as_new(name, contents(name).replace(from, to), 0o644, 0)
}

test "after a kill and an edit of every CSV file, a move is finished just if it was made"
    with scenarios {
  with_approved_plan(example, () => {
    kill_before("crm apply q1", "family_finished")
    was_made = each(false, true)
    if was_made { exchange_spare("companies.csv") }
    for name in ["companies.csv", "deals.csv", "reps.csv", "rules.csv", "plans/spare.csv"] {
      sed(name, "555-0101", "555-0199")
    }

    expect run_command("crm status q1").stderr.contains("companies.conflict.csv")
    in_crm(crm => crm.remove("companies.conflict.csv"))
    label = if was_made { "Finished" } else { "Still valid" }
    expect run_command("crm status q1").stdout.starts_with("{label}: acme (Acme Group) -> bob\n")
    expect all_owners() == owners_between[if was_made { 1 } else { 0 }]

    expect run_command("crm apply q1").exit_code == 0 and all_owners() == owners_after
    expect contents("companies.csv").contains("555-0199")
  })
}

// Each exchange that acme's move can need.
table Exchange    | file: Str {
  deals_moved     | "deals.csv"
  family_finished | "companies.csv"
  deals_returned  | "deals.csv"
}

fn kill_around(exchange: Exchange, is_after: Bool) {
  if exchange is :deals_returned { kill_before("crm apply q1", "family_finished") }
  kill_before("crm apply q1", exchange.name)
  if is_after { exchange_spare(exchange.file) }
}

type Rewriting = left_alone | in_place | as_new

fn rewrite(name: Str, rewriting: Rewriting, text: Str) {
  match rewriting {
    :left_alone => {}
    :in_place => in_crm(crm => {
      file = crm.open_to_write(name)
      file.resize(0)
      file.add(text)
    })
    :as_new => save_as_new(name, text, 0o644, 0)
  }
}

// Recovers, and keeps the customer file's own version if there's a conflict. Returns the status.
fn status_once_merged() -> Text {
  if run_command("crm status q1").stderr.contains("has an edit") {
    in_crm(crm => for file in DataFile.all { crm.remove("{file.name}.conflict.csv") })
  }

  status = run_command("crm status q1")
  expect status.exit_code == 0
  status.stdout
}

test "however either version is rewritten after a kill, status is true and no family is split"
    with scenarios {
  set_time_limit(120s)
  with_one_move(() => {
    exchange = each(Exchange.all)
    kill_around(exchange, each(false, true))
    had_moved = acme_has_moved()
    (ours, spares, is_edited) = (each(Rewriting.all), each(Rewriting.all), each(false, true))
    for (name, rewriting) in [(exchange.file, ours), ("plans/spare.csv", spares)] {
      text = contents(name)
      rewrite(name, rewriting, if is_edited { with_unrelated_edit(text) } else { text })
    }

    status = status_once_merged()
    expect status.starts_with(if acme_has_moved() { "Finished: " } else { "Still valid: " })
    expect all_owners() == owners_between[if acme_has_moved() { 1 } else { 0 }]

    // An edit of the spare alone may be put in the file's place.
    if ours is not :left_alone { expect acme_has_moved() == had_moved }
    expect run_command("crm apply q1").exit_code == 0 and all_owners() == owners_between[1]
  })
}

// Giving both back makes the spare just like the old version.
test "no owners that are written in the spare make a move finished that didn't reach its rep"
    with scenarios {
  set_time_limit(120s)
  with_one_move(() => {
    kill_around(:family_finished, false)
    (top, subsidiary) = (each("ann", "bob", "dee"), each("cy", "bob", "dee"))
    if (top, subsidiary) == ("bob", "bob") { return }
    text = example.companies
      .replace("Group,,ann", "Group,,{top}")
      .replace("acme,cy", "acme,{subsidiary}")
    rewrite("plans/spare.csv", each(Rewriting.all), text)
    rewrite("companies.csv", each(Rewriting.all), each(example.companies, text))

    companies = contents("companies.csv")
    expect status_once_merged().contains("Plan q1: 0 finished")
    expect contents("companies.csv") == companies
  })
}

test "an edit of the spare doesn't lose a deal that somebody has given to the new rep"
    with scenarios {
  with_one_move(() => {
    is_returning = each(false, true)
    kill_around(if is_returning { :deals_returned } else { :deals_moved }, is_returning)
    edit_file("deals.csv", "d1,acme,ann", "d1,acme,bob")
    rewrite(
      "plans/spare.csv",
      each(Rewriting.all),
      with_unrelated_edit(contents("plans/spare.csv")),
    )
    expect status_once_merged().starts_with("Overtaken: ")
    expect all_owners() == "ann cy ann bob / bob cy ann bob"
  })
}
