// Drafting, showing and approving a plan.
import server/scenarios { CommandResult, run_command, write_file }
import ../samples { Files, by_region, example }
import ./crm {
  all_owners, contents, edit_file, owners_before, refusal, with_files, with_older_plan,
}

test "a plan shows the facts behind each move, and changes no customer file" with scenarios {
  with_files(Files { ..by_region, reps: "rep,capacity\nbob,2\ncy,5\n" }, () => {
    expected = """
      Plan q1: 2 moves
      bolt (Bolt Foods) -> bob: 1 company, 0 open deals
        rule on line 2: region is West (West)
        bob has 1 of 2, and gains 1
        company bolt, with ann
      core (Core Health) -> cy: 1 company, 1 open deal
        rule on line 3: region is East (East)
        cy has 1 of 5, and gains 1
        company core, with bob
        deal d4 at core, with bob
      Left as it is: acme: no room with bob

      """
    expect run_command("crm plan q1") == CommandResult { stdout: expected }
    expect contents("companies.csv") == example.companies and contents("deals.csv") == example.deals

    edit_file("companies.csv", "West", "East")
    expect run_command("crm plan q1") == refusal("there's already a plan called q1")
    expect run_command("crm show q1") == CommandResult { stdout: expected }
  })
}

test "a plan moves the families that it can, and says why it leaves each of the others"
    with scenarios {
  files = Files {
    companies: """
      id,name,parent,owner,region,employees,hold
      acme,Acme Group,,ann,West,5200,
      acme-uk,Acme UK,acme,cy,Europe,300,audit
      bolt,Bolt Foods,,ann,West,"1,200",
      core,Core Health,,ann,West,1000,
      dart,Dart Labs,,ann,West,999.5,
      echo,Echo Media,,ann,West,,
      loop,Loop Ltd,loop,ann,West,5,audit

      """,
    deals: "id,company,owner,stage\nd1,acme,ann,Proposal\nd2,core,cy,Discovery\nd3,core,cy,won\n",
    rules: "rep,region,employees\nbob,West,1000..\ndee,West,\n",
    reps: "rep,capacity\nbob,3\ndee,3\n",
  }

  with_files(files, () => {
    expect run_command("crm plan q1") == CommandResult {
      stdout: """
        Plan q1: 3 moves
        core (Core Health) -> bob: 1 company, 1 open deal
          rule on line 2: region is West (West), employees is 1000 (1000..)
          bob has 0 of 3, and gains 1
          company core, with ann
          deal d2 at core, with cy
        dart (Dart Labs) -> dee: 1 company, 0 open deals
          rule on line 3: region is West (West)
          dee has 0 of 3, and gains 1
          company dart, with ann
        echo (Echo Media) -> dee: 1 company, 0 open deals
          rule on line 3: region is West (West)
          dee has 1 of 3, and gains 1
          company echo, with ann
        Left as it is: loop: its chain of parents loops, or leads out of companies.csv
        Left as it is: acme-uk: on hold (audit)
        Left as it is: bolt: a rule needs a number in employees

        """,
    }

    expect run_command("crm apply q1") == refusal("plan q1 hasn't been approved")
  })
}

test "the approver sees the cells, and a rule that's widened later approves nothing"
    with scenarios {
  with_files(example, () => {
    expected = """
      Plan q1: 3 moves
      acme (Acme Group) -> bob: 2 companies, 2 open deals
        rule on line 2: region is West (West|Northwest), employees is 5200 (1000..)
        bob has 1 of 3, and gains 2
        company acme, with ann
        company acme-uk under acme, with cy
        deal d1 at acme, with ann
        deal d2 at acme-uk, with cy
      bolt (Bolt Foods) -> dee: 1 company, 0 open deals
        rule on line 3: region is West (West|Northwest)
        dee has 0 of 3, and gains 1
        company bolt, with ann
      core (Core Health) -> cy: 1 company, 1 open deal
        rule on line 4: region is East (East)
        cy has 0 of 3, and gains 1
        company core, with bob
        deal d4 at core, with bob

      """
    expect run_command("crm plan q1") == CommandResult { stdout: expected }

    edit_file("companies.csv", "West,5200", "Northwest,5205")
    edit_file("companies.csv", "West,80", "WEST,80")
    edit_file("companies.csv", "East", "South")
    edit_file("rules.csv", "East", "East|South")
    expect run_command("crm show q1") == CommandResult { stdout: expected }
    expect run_command("crm status q1") == CommandResult {
      stdout: """
        Still valid: acme (Acme Group) -> bob
        Still valid: bolt (Bolt Foods) -> dee
        Overtaken: core (Core Health) -> cy
          region was "East", and is now "South"
        Plan q1: 0 finished, 2 still valid, 1 overtaken

        """,
    }
  })
}

const similar_ids = Files {
  companies: "id,parent,owner,region\n001Gv7qJ,,ann,East\n001Gv7qj,,ann,West\n001Gv7qk,,ann,East\n",
  deals: "id,company,owner,stage\n",
  rules: "rep,ID,region\nbob,001Gv7qJ|001Gv7qK,\ncy,,west\n",
  reps: "rep,capacity\nbob,3\ncy,3\n",
}

test "a rule for one account doesn't move another whose id only differs in case" with scenarios {
  with_files(similar_ids, () => {
    expect run_command("crm plan q1") == CommandResult {
      stdout: """
        Plan q1: 2 moves
        001Gv7qJ -> bob: 1 company, 0 open deals
          rule on line 2: id is 001Gv7qJ (001Gv7qJ|001Gv7qK)
          bob has 0 of 3, and gains 1
          company 001Gv7qJ, with ann
        001Gv7qj -> cy: 1 company, 0 open deals
          rule on line 3: region is West (west)
          cy has 0 of 3, and gains 1
          company 001Gv7qj, with ann
        Left as it is: 1 family that no rule matches

        """,
    }
  })
}

// The plan is edited to be what was drafted when ids ignored case, with or without the rule's cell.
test "a saved move that only matched by ignoring an id's case is overtaken" with scenarios {
  with_files(Files { ..similar_ids, rules: "rep,id\nbob,001Gv7qj\n" }, () => {
    (cell, reason) = each(
      (`"001Gv7qJ"`, `id is "001Gv7qj", which doesn't match 001Gv7qJ`),
      ("null", "the rules now choose nobody"),
    )

    expect run_command("crm plan q1").exit_code == 0
    edit_file("plans/q1.json", `"cell": "001Gv7qj"`, "\"cell\": {cell}")
    edit_file("rules.csv", "7qj", "7qJ")
    expect run_command("crm approve q1 --by dana").exit_code == 0
    applied = run_command("crm apply q1")
    expect applied.stdout.starts_with("Overtaken: 001Gv7qj -> bob\n  {reason}\n")
    expect applied.exit_code == 1 and contents("companies.csv") == similar_ids.companies
  })
}

test "an older plan prints as it did, and still needs the exact values" with scenarios {
  with_older_plan(() => {
    expect run_command("crm show q1").stdout
      .contains("\n  rule on line 2: region is West, employees is 5200\n")

    edit_file("companies.csv", "5200", "5205")
    edit_file("reps.csv", "cy,3", "cy,")
    expect run_command("crm status q1") == CommandResult {
      stdout: """
        Still valid: bolt (Bolt Foods) -> dee
        Overtaken: acme (Acme Group) -> bob
          employees was "5200", and is now "5205"
        Overtaken: core (Core Health) -> cy
          cy has no capacity in reps.csv
        Plan q1: 0 finished, 1 still valid, 2 overtaken

        """,
    }
  })
}

test "a mistake is refused, with its reason" with scenarios {
  with_files(Files { ..example, rules: "rep\nanne\n" }, () => {
    expect run_command("crm plan q1")
      == refusal("rules.csv: line 2: anne has no capacity in reps.csv")
    expect run_command("crm show q1") == refusal("there's no plan called q1")
    expect run_command("crm plan ../q1").stderr.contains("can only have letters")
    expect run_command("nowhere plan q1") == refusal(`"nowhere": no such file or folder`)
    write_file("crm/plans/q2.json", "\{")
    expect run_command("crm show q2").stderr.contains("is damaged")
  })
}

test "a rule with three dots in a row is refused" with scenarios {
  with_files(example, () => {
    edit_file("rules.csv", "Northwest,\n", "Northwest,0...99\n")
    expect run_command("crm plan q1")
      == refusal(`rules.csv: line 3: "0...99" isn't a range such as 10..99`)
  })
}

test "a company's name can't send commands to the terminal" with scenarios {
  with_files(example, () => {
    edit_file("companies.csv", "Bolt Foods", "\u{1b}[2J")
    expect run_command("crm plan q1").stdout.contains("bolt (\u{fffd}[2J)")
  })
}

test "an approval names who gave it first" with scenarios {
  with_files(example, () => {
    expect run_command("crm approve q1 --by dana") == refusal("there's no plan called q1")
    expect run_command("crm plan q1").exit_code == 0
    expect run_command("crm approve q1").exit_code == 2
    first = run_command("crm approve q1 --by dana")
    expect first.stdout.starts_with("Plan q1: 3 moves, approved by dana at 20")
    expect run_command("crm approve q1 --by eve") == first
  })
}

test "a plan isn't applied unless it's the one that was approved" with scenarios {
  with_files(example, () => {
    expect run_command("crm plan q1").exit_code == 0
    expect run_command("crm apply q1") == refusal("plan q1 hasn't been approved")
    expect run_command("crm approve q1 --by dana").exit_code == 0
    edit_file("plans/q1.json", `"to": "cy"`, `"to": "ann"`)
    expect run_command("crm apply q1") == refusal("plan q1 has been edited since it was approved")
    expect run_command("crm status q1") == refusal("plan q1 has been edited since it was approved")
    expect all_owners() == owners_before
  })
}

test "a plan that was edited to move a family twice can't be approved" with scenarios {
  with_files(example, () => {
    expect run_command("crm plan q1").exit_code == 0
    edit_file("plans/q1.json", `"top": "core"`, `"top": "bolt"`)
    expect run_command("crm approve q1 --by dana")
      == refusal(`"plans/q1.json" is damaged: it moves a family twice`)
  })
}
