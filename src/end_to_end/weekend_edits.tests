// Which edits between approval and apply block a move, and which don't.
import server/scenarios { CommandResult, run_command, write_file }
import ../samples { Files, Sample, example }
import ./crm {
  acme_to_bob, all_owners, bolt_to_dee, contents, core_to_cy, edit_file, expect_moved, owners_after,
  refusal, with_approved_plan, with_files, with_older_plan, write_files,
}

test "apply moves families with their open deals, and keeps the weekend's edits" with scenarios {
  with_approved_plan(example, () => {
    edit_file("companies.csv", "555-0102", `"call, later"`)
    edit_file("companies.csv", "0104\n", "0104\nnew,New,,ann,West,10,555-0105\n")
    edit_file("deals.csv", "Proposal,120000", "Negotiation,150000")
    expect run_command("crm apply q1").exit_code == 0
    expect contents("companies.csv") == """
      id,name,parent,owner,region,employees,phone
      acme,Acme Group,,bob,West,5200,555-0101
      acme-uk,Acme UK,acme,bob,Europe,300,"call, later"
      bolt,Bolt Foods,,dee,West,80,555-0103
      core,Core Health,,cy,East,950,555-0104
      new,New,,ann,West,10,555-0105

      """
    expect contents("deals.csv") == """
      id,company,owner,stage,amount
      d1,acme,bob,Negotiation,150000
      d2,acme-uk,bob,Discovery,30000
      d3,acme,ann,Closed Won,75000
      d4,core,cy,Negotiation,48000

      """
  })
}

test "status sorts the moves, and apply makes just the valid ones" with scenarios {
  with_approved_plan(example, () => {
    edit_file("deals.csv", "Proposal", "won")
    expect run_command("crm status q1").stdout == """
      Still valid: bolt (Bolt Foods) -> dee
      Still valid: core (Core Health) -> cy
      Overtaken: acme (Acme Group) -> bob
        deal d1 is no longer an open deal of this family
      Plan q1: 0 finished, 2 still valid, 1 overtaken

      """

    expect run_command("crm apply q1").exit_code == 1
    expect all_owners() == "ann cy dee cy / ann cy ann cy"

    edit_file("deals.csv", "d4,core,cy", "d4,core,bob")
    expect run_command("crm status q1").stdout == """
      Finished: bolt (Bolt Foods) -> dee
      Finished, but changed since: core (Core Health) -> cy
        deal d4 is now with bob, not cy
      Overtaken: acme (Acme Group) -> bob
        deal d1 is no longer an open deal of this family
      Plan q1: 2 finished, 0 still valid, 1 overtaken

      """
  })
}

test "a stray deal joins a family that's already with the right rep" with scenarios {
  deals = "id,company,owner,stage\nd4,core,ann,new\n"
  with_approved_plan(Files { ..example, deals, rules: "rep,region\nbob,East\n" }, () => {
    expect run_command("crm apply q1").exit_code == 0 and all_owners() == "ann cy ann bob / bob"
  })
}

test "a field may change, so long as it still passes its rule's cell" with scenarios {
  with_approved_plan(example, () => {
    edit_file("companies.csv", "5200", "5205")
    edit_file("companies.csv", "West,80", "WEST,80")
    expect run_command("crm apply q1").exit_code == 0 and all_owners() == owners_after
  })
}

test "an overtaken move's reason names only the fields that fail" with scenarios {
  with_approved_plan(example, () => {
    size = each("999", "lots", "")
    edit_file("companies.csv", "West,5200", "Northwest,{size}")
    expect run_command("crm status q1").stdout
      .contains("-> bob\n  employees was \"5200\", and is now \"{size}\"\nPlan q1:")
  })
}

test "a second column with an unrelated heading doesn't block a move" with scenarios {
  with_approved_plan(example, () => {
    edit_file("companies.csv", "\n", ",Phone\n")
    expect run_command("crm apply q1").exit_code == 0 and all_owners() == owners_after
  })
}

test "a quote in a company's name doesn't block a move, and is kept" with scenarios {
  with_approved_plan(example, () => {
    edit_file("companies.csv", "Bolt Foods", `Bolt 12" Foods`)
    expect run_command("crm apply q1").exit_code == 0 and all_owners() == owners_after
    expect contents("companies.csv").contains("\nbolt,Bolt 12\" Foods,,dee,West,80,555-0103\n")
  })
}

test "a totals row doesn't block a move, and is kept" with scenarios {
  with_approved_plan(example, () => {
    (name, totals) = each(
      ("companies.csv", ",Total,,,,6530,\n"),
      ("deals.csv", ",,,,273000\n"),
      ("reps.csv", ",14\n"),
    )

    write_file("crm/{name}", contents(name) + totals)
    expect run_command("crm apply q1").exit_code == 0
    edit_file(name, totals, "")
    expect all_owners() == owners_after
  })
}

test "a new rep who has no capacity yet doesn't block a move" with scenarios {
  with_approved_plan(example, () => {
    edit_file("reps.csv", "dee,3\n", "dee,3\neve,\n")
    expect run_command("crm apply q1").exit_code == 0 and all_owners() == owners_after
  })
}

test "a line that looks empty doesn't block a move, and is kept" with scenarios {
  with_approved_plan(example, () => {
    edited = Files {
      companies: example.companies.replace("\nbolt", "\n,,\nbolt") + "\t\n",
      deals: example.deals + " \n",
      rules: example.rules + "  ",
      reps: " \n{example.reps}, , ,,\n",
    }

    write_files(edited)
    expect run_command("crm apply q1") == CommandResult {
      stdout: """
        Moved acme (Acme Group) -> bob: 2 companies, 2 open deals
        Moved bolt (Bolt Foods) -> dee: 1 company, 0 open deals
        Moved core (Core Health) -> cy: 1 company, 1 open deal
        Plan q1: 3 finished, 0 still valid, 0 overtaken

        """,
    }

    expect_moved(edited, [acme_to_bob, bolt_to_dee, core_to_cy])
  })
}

test "a short row with something in it stops the command" with scenarios {
  with_files(Files { ..example, deals: example.deals + " \n ,acme\n" }, () => {
    expect run_command("crm plan q1")
      == refusal("deals.csv: line 7: a row has a different number of cells than the header")
  })
}

test "a subsidiary with no id stops apply" with scenarios {
  with_older_plan(() => {
    edit_file("companies.csv", "0104\n", "0104\n,Acme France,acme,,Europe,40,555-0105\n")
    expect run_command("crm apply q1") == refusal("companies.csv: line 6: the id is blank")
  })
}

test "to every command, a rep with a blank capacity is one who isn't listed" with scenarios {
  with_approved_plan(example, () => {
    (rep, capacity) = each(("ann", 5), ("bob", 3), ("cy", 3), ("dee", 3))
    edit_file("reps.csv", "{rep},{capacity}\n", each("", "{rep},\n", "{rep}, \n"))
    reason = "{rep} has no capacity in reps.csv"
    planned = run_command("crm plan q2")
    if ["bob", "dee", "cy"].find(rep) is some(at) {
      expect planned == refusal("rules.csv: line {at + 2}: {reason}")
    } else {
      expect planned.exit_code == 0
    }

    overtaken = if rep == "ann" { 0 } else { 1 }
    for command in ["crm status q1", "crm apply q1"] {
      output = run_command(command).stdout
      expect output.contains(" {overtaken} overtaken\n")
      expect output.count("-> {rep}\n  {reason}\n") == overtaken
    }
  })
}

test "rows under a mistyped id are warned of, and change no move" with scenarios {
  with_approved_plan(example, () => {
    edit_file("companies.csv", "0104\n", "0104\nacme-fr,Acme France,ACME,ann,Europe,40,555-0105\n")
    edit_file("deals.csv", "48000\n", "48000\nd9,ACME,ann,Proposal,1000\n")
    warnings = """
      Warning: company acme-fr is under ACME, which isn't in companies.csv
      Warning: deal d9 is at ACME, which isn't in companies.csv
      """

    (command, counts) = each(("status", "0 finished, 3"), ("apply", "3 finished, 0"))
    result = run_command("crm {command} q1")
    expect result.exit_code == 0
    expect result.stdout.ends_with("\n{warnings}\nPlan q1: {counts} still valid, 0 overtaken\n")
  })
}

// Some of the sample's companies are taken out, and the rows are in reverse order.
test "every row that names a company which isn't in the file is warned of, and no other" (
  sample: Sample,
  is_gone: [Bool; 6],
) with scenarios {
  var expected = "", files = sample.files()
  for id, company in sample.companies {
    if not is_gone[id] and company.parent is some(parent) and is_gone[parent] {
      expected.add("Warning: company {id} is under {parent}, which isn't in companies.csv\n")
    }
  }

  for id, deal in sample.deals {
    if deal.is_open and is_gone[deal.company] {
      expected.add("Warning: deal {id} is at {deal.company}, which isn't in companies.csv\n")
    }
  }

  (companies, deals) = (files.companies.lines(), files.deals.lines())
  kept = companies[1..].filter(row => not is_gone[samples.position(row.cut(',').0)])
  files.companies = "{companies[0]}\n{kept.reversed().join("\n")}"
  files.deals = "{deals[0]}\n{deals[1..].reversed().join("\n")}\nunplaced,,ann,new\n"
  with_approved_plan(files, () => {
    for command in ["crm status q1", "crm apply q1"] {
      result = run_command(command)
      expect result.exit_code == 0 and result.stdout.contains("{expected}Plan q1: ")
      expect result.stdout.count("Warning") == expected.count("Warning")
    }
  })
}

test "an older plan gets through a weekend of stray edits, and then an old copy" with scenarios {
  with_older_plan(() => {
    companies = example.companies.replace("Bolt Foods", `Bolt 12" Foods`)
      + "acme-fr,Acme France,ACME,ann,Europe,40,555-0105\n,Total,,,,6570,\n"
    deals = example.deals
      + "d9,ACME,ann,Proposal,1000\nd8,gone,ann,Closed Lost,500\nd7,,ann,Discovery,200\n,,,,274700\n"
    edited = Files { ..example, companies, deals, reps: example.reps + "eve,\n,14\n" }
    write_files(edited)
    expect run_command("crm apply q1") == CommandResult {
      stdout: """
        Moved acme (Acme Group) -> bob: 2 companies, 2 open deals
        Moved bolt (Bolt Foods) -> dee: 1 company, 0 open deals
        Moved core (Core Health) -> cy: 1 company, 1 open deal
        Warning: company acme-fr is under ACME, which isn't in companies.csv
        Warning: deal d9 is at ACME, which isn't in companies.csv
        Plan q1: 3 finished, 0 still valid, 0 overtaken

        """,
    }

    expect_moved(edited, [acme_to_bob, bolt_to_dee, core_to_cy])

    write_file("crm/deals.csv", example.deals.replace("core,bob", "core,dee"))
    expect run_command("crm apply q1") == CommandResult {
      exit_code: 1,
      stdout: """
        Finished, but changed since: acme (Acme Group) -> bob
          deal d1 is now with ann, not bob
          deal d2 is now with cy, not bob
        Finished, but changed since: core (Core Health) -> cy
          deal d4 is now with dee, not cy
        Warning: company acme-fr is under ACME, which isn't in companies.csv
        Plan q1: 3 finished, 0 still valid, 0 overtaken
        Follow-up plan q1-followup-1: 1 move, to be approved and applied by itself

        """,
    }

    expect run_command("crm show q1-followup-1") == CommandResult {
      stdout: """
        Plan q1-followup-1, following q1: 1 move
        acme (Acme Group) -> bob: 2 companies, 2 open deals
          rule on line 2: region is West (West|Northwest), employees is 5200 (1000..)
          bob has 2 of 3, and gains 0
          company acme, with bob
          company acme-uk under acme, with bob
          deal d1 at acme, with ann
          deal d2 at acme-uk, with cy

        """,
    }
  })
}
