// Moves that are overtaken or undone, and the follow-up plans for them.
import tasks
import server/scenarios { CommandResult, run_command, start_command, write_file }
import ../samples { Files, example }
import ./crm {
  all_owners, contents, edit_file, last_line, owners, owners_after, owners_before,
  with_approved_plan,
}

test "overtaken moves get a follow-up plan, which needs its own approval" with scenarios {
  with_approved_plan(example, () => {
    edit_file("companies.csv", "West,5200", "East,5200")
    edit_file("companies.csv", "0104\n", "0104\nnew,New,,ann,West,10,555-0105\n")
    expect run_command("crm apply q1") == CommandResult {
      exit_code: 1,
      stdout: """
        Moved bolt (Bolt Foods) -> dee: 1 company, 0 open deals
        Moved core (Core Health) -> cy: 1 company, 1 open deal
        Overtaken: acme (Acme Group) -> bob
          region was "West", and is now "East"
        Plan q1: 2 finished, 0 still valid, 1 overtaken
        Follow-up plan q1-followup-1: 1 move, to be approved and applied by itself

        """,
    }

    expect last_line("crm apply q1").starts_with("Follow-up plan q1-followup-1:")
    edit_file("deals.csv", "Proposal", "won")
    expect last_line("crm apply q1").starts_with("Follow-up plan q1-followup-2:")

    expect run_command("crm apply q1-followup-2").exit_code == 2
    expect run_command("crm approve q1-followup-2 --by dana").exit_code == 0
    expect run_command("crm apply q1-followup-2").exit_code == 0
    expect all_owners() == "cy cy dee cy ann / ann cy ann cy"
    expect last_line("crm apply q1").starts_with("No follow-up plan")
  })
}

test "a follow-up that has been applied isn't offered again" with scenarios {
  with_approved_plan(example, () => {
    edit_file("companies.csv", "West,80", "East,80")
    expect last_line("crm apply q1").starts_with("Follow-up plan q1-followup-1:")
    expect run_command("crm approve q1-followup-1 --by dana").exit_code == 0
    expect run_command("crm apply q1-followup-1").exit_code == 0

    edit_file("companies.csv", "Foods,,cy", "Foods,,ann")
    for _ in 0..2 {
      expect last_line("crm apply q1").starts_with("Follow-up plan q1-followup-2:")
    }
  })
}

test "a follow-up plans for the family that a company has since joined" with scenarios {
  with_approved_plan(example, () => {
    edit_file("companies.csv", "Foods,,", "Foods,core,")
    edit_file("companies.csv", "acme,Acme Group,,ann,West,5200,555-0101\n", "")
    expect run_command("crm apply q1").stdout
      .contains("Left as it is: acme-uk: its chain of parents")
    expect run_command("crm show q1-followup-1").stdout.starts_with(
      "Plan q1-followup-1, following q1: 1 move\ncore (Core Health) -> cy: 2 companies"
    )
  })
}

test "a finished move isn't made again, even if somebody has undone it" with scenarios {
  with_approved_plan(example, () => {
    expect run_command("crm apply q1").exit_code == 0 and all_owners() == owners_after
    write_file("crm/companies.csv", example.companies)
    write_file("crm/deals.csv", example.deals)
    again = run_command("crm apply q1")
    expect again.exit_code == 1 and all_owners() == owners_before
    expect again.stdout.contains(
      "Finished, but changed since: bolt (Bolt Foods) -> dee\n  company bolt is now with ann, not dee\n"
    )
  })
}

test "a move that an old copy has undone isn't a success, and gets a follow-up" with scenarios {
  with_approved_plan(example, () => {
    expect run_command("crm apply q1").exit_code == 0
    write_file("crm/deals.csv", example.deals)
    expect run_command("crm apply q1") == CommandResult {
      exit_code: 1,
      stdout: """
        Finished, but changed since: acme (Acme Group) -> bob
          deal d1 is now with ann, not bob
          deal d2 is now with cy, not bob
        Finished, but changed since: core (Core Health) -> cy
          deal d4 is now with bob, not cy
        Plan q1: 3 finished, 0 still valid, 0 overtaken
        Follow-up plan q1-followup-1: 2 moves, to be approved and applied by itself

        """,
    }

    expect contents("deals.csv") == example.deals
    expect run_command("crm approve q1-followup-1 --by dana").exit_code == 0
    expect run_command("crm apply q1-followup-1").exit_code == 0
    expect run_command("crm apply q1").exit_code == 0 and all_owners() == owners_after
  })
}

test "a move that's undone while apply is still running isn't a success" with scenarios {
  with_approved_plan(example, () => {
    applying = start_command("crm apply q1")
    while not owners("companies.csv", 3).contains("dee") { _ = tasks.sleep(100us) }
    write_file("crm/deals.csv", example.deals)
    expect applying.wait_for_exit(5m) == 1 and all_owners() == "bob bob dee cy / ann cy ann cy"
    expect applying.stdout().contains("Follow-up plan q1-followup-1: 1 move")
  })
}

test "a move isn't undone by a third rep, a closed deal, or what it didn't hand over"
    with scenarios {
  with_approved_plan(Files { ..example, deals: example.deals.replace("uk,cy", "uk,bob") }, () => {
    expect run_command("crm apply q1").exit_code == 0
    (name, from, to) = each(
      ("companies.csv", "acme,bob", "acme,ann"),
      ("deals.csv", "bob,Proposal", "cy,Proposal"),
      ("deals.csv", "bob,Proposal", "ann,Closed Won"),
      ("deals.csv", "uk,bob", "uk,cy"),
    )

    edit_file(name, from, to)
    again = run_command("crm apply q1")
    expect again.exit_code == 0 and again.stdout.starts_with("Finished, but changed since: acme")
  })
}

const trade = Files {
  ..example,
  rules: "rep,owner\nbob,ann\nann,bob\n",
  reps: "rep,capacity\nann,9\nbob,9\n",
}

test "a follow-up doesn't reverse a trade of two books" with scenarios {
  with_approved_plan(trade, () => {
    edit_file("deals.csv", "Negotiation", "Closed Won")
    deals = contents("deals.csv")
    expect run_command("crm apply q1") == CommandResult {
      exit_code: 1,
      stdout: """
        Moved acme (Acme Group) -> bob: 2 companies, 2 open deals
        Moved bolt (Bolt Foods) -> bob: 1 company, 0 open deals
        Overtaken: core (Core Health) -> ann
          deal d4 is no longer an open deal of this family
        Plan q1: 2 finished, 0 still valid, 1 overtaken
        Follow-up plan q1-followup-1: 1 move, to be approved and applied by itself

        """,
    }

    expect run_command("crm approve q1-followup-1 --by dana").exit_code == 0
    expect run_command("crm apply q1-followup-1").exit_code == 0
    expect last_line("crm apply q1").starts_with("No follow-up plan")

    write_file("crm/deals.csv", deals)
    expect run_command("crm apply q1") == CommandResult {
      exit_code: 1,
      stdout: """
        Finished, but changed since: acme (Acme Group) -> bob
          deal d1 is now with ann, not bob
          deal d2 is now with cy, not bob
        Overtaken: core (Core Health) -> ann
          company core is now with ann, not bob
          deal d4 is no longer an open deal of this family
        Plan q1: 2 finished, 0 still valid, 1 overtaken
        Left as it is: acme: the rules test its owner, which has changed
        Left as it is: core: the rules test its owner, which has changed
        No follow-up plan: there's no move to propose for the overtaken families

        """,
    }
  })
}

test "a follow-up only leaves a family if its new owner changes its first rule" with scenarios {
  rules = "rep,owner,region\nbob,ann,\ndee,,West\ncy,,East\n"
  with_approved_plan(Files { ..example, rules, reps: "rep,capacity\nbob,9\ncy,9\ndee,9\n" }, () => {
    edit_file("companies.csv", "Group,,ann", "Group,,bob")
    edit_file("companies.csv", "Health,,bob", "Health,,dee")
    expect run_command("crm apply q1") == CommandResult {
      exit_code: 1,
      stdout: """
        Moved bolt (Bolt Foods) -> bob: 1 company, 0 open deals
        Overtaken: acme (Acme Group) -> bob
          company acme is now with bob, not ann
        Overtaken: core (Core Health) -> cy
          company core is now with dee, not bob
        Plan q1: 1 finished, 0 still valid, 2 overtaken
        Left as it is: acme: the rules test its owner, which has changed
        Follow-up plan q1-followup-1: 1 move, to be approved and applied by itself

        """,
    }

    expect run_command("crm show q1-followup-1") == CommandResult {
      stdout: """
        Plan q1-followup-1, following q1: 1 move
        core (Core Health) -> cy: 1 company, 1 open deal
          rule on line 4: region is East (East)
          cy has 1 of 9, and gains 1
          company core, with dee
          deal d4 at core, with bob
        Left as it is: acme: the rules test its owner, which has changed

        """,
    }

    expect contents("plans/q1-followup-1.json").contains(`"reason": "owner_changed"`)

    // A new plan goes by today's owners.
    expect run_command("crm plan q2").stdout.contains("\nacme (Acme Group) -> dee: ")
  })
}
