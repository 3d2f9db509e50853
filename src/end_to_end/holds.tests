// Companies that are on hold.
import server/scenarios { CommandResult, run_command, write_file }
import ../samples { Files, by_region, example }
import ./crm {
  Gift, all_owners, contents, edit_file, expect_moved, refusal, set_hold, with_approved_plan,
  with_files, with_older_plan,
}

const some_on_hold = Files {
  companies: """
    id,name,parent,owner,region,Hold
    acme,Acme Group,,ann,West,
    acme-uk,Acme UK,acme,ann,Europe,
    eel,Eel Energy,,ann,North,"legal, ask first"
    bolt,Bolt Foods,,cy,West, renewal in March\u{20}
    core,Core Health,,ann,East,
    dyn,Dyn Labs,,bob,West,no
    fig,Fig Farms,,ann,West,\u{20}\u{20}
    gum,Gum Works,,ann,North,
    lost,Lost Ltd,gone,ann,West,audit

    """,
  deals: "id,company,owner,stage\nd1,acme,ann,Proposal\nd2,bolt,cy,Closed Won\n",
  rules: by_region.rules,
  reps: "rep,capacity\nann,9\nbob,4\ncy,1\n",
}

test "a plan lists the companies that are on hold, and clearing one adds nothing to it"
    with scenarios {
  with_files(some_on_hold, () => {
    expected = """
      Plan q1: 2 moves
      acme (Acme Group) -> bob: 2 companies, 1 open deal
        rule on line 2: region is West (West)
        bob has 1 of 4, and gains 2
        company acme, with ann
        company acme-uk under acme, with ann
        deal d1 at acme, with ann
      fig (Fig Farms) -> bob: 1 company, 0 open deals
        rule on line 2: region is West (West)
        bob has 3 of 4, and gains 1
        company fig, with ann
      Left as it is: lost: its chain of parents loops, or leads out of companies.csv
      Left as it is: bolt: on hold (renewal in March)
      Left as it is: core: no room with cy
      Left as it is: dyn: on hold (no)
      Left as it is: eel: on hold (legal, ask first)
      Left as it is: 1 family that no rule matches

      """
    expect run_command("crm plan q1") == CommandResult { stdout: expected }

    edit_file("companies.csv", " renewal in March ", "")
    expect run_command("crm show q1") == CommandResult { stdout: expected }
    expect run_command("crm status q1") == CommandResult {
      stdout: """
        Still valid: acme (Acme Group) -> bob
        Still valid: fig (Fig Farms) -> bob
        Warning: company lost is under gone, which isn't in companies.csv
        Plan q1: 0 finished, 2 still valid, 0 overtaken

        """,
    }
  })
}

test "a held company counts toward its owner's capacity" with scenarios {
  files = Files {
    companies: """
      id,name,parent,owner,region,hold
      bolt,Bolt Foods,,ann,West,renewal in March
      core,Core Health,,ann,West,

      """,
    deals: "id,company,owner,stage\n",
    rules: "rep,region\nteam:west,West\n",
    reps: "rep,capacity,team\nann,1,west\nbob,3,west\n",
  }

  with_files(files, () => {
    expect run_command("crm plan q1") == CommandResult {
      stdout: """
        Plan q1: 1 move
        core (Core Health) -> bob: 1 company, 0 open deals
          rule on line 2: region is West (West)
          team:west, where bob would be least full
          no room with ann
          bob has 0 of 3, and gains 1
          company core, with ann
        Left as it is: bolt: on hold (renewal in March)

        """,
    }
  })
}

test "two hold columns stop the command" with scenarios {
  with_approved_plan(some_on_hold, () => {
    row = "bolt,Bolt Foods,,cy,West,,{each("audit", "")}"
    write_file("crm/companies.csv", "id,name,parent,owner,region,hold,HOLD\n{row}\n")
    for command in ["plan q2", "status q1", "loads q1", "apply q1"] {
      expect run_command("crm {command}") == refusal("companies.csv has two columns called hold")
    }
  })
}

const before_holds = Files {
  companies: """
    id,name,parent,owner,region
    acme,Acme Group,,ann,West
    acme-uk,Acme UK,acme,ann,Europe
    bolt,Bolt Foods,,cy,West
    core,Core Health,,ann,East

    """,
  deals: some_on_hold.deals,
  rules: by_region.rules,
  reps: "rep,capacity\nann,5\nbob,3\ncy,1\n",
}

test "a hold overtakes a move until it's cleared, and changes nothing once that has finished"
    with scenarios {
  with_approved_plan(before_holds, () => {
    set_hold("bolt", "renewal in March")
    edit_file("companies.csv", "cy,West", "cy,North")
    expect run_command("crm status q1") == CommandResult {
      stdout: """
        Still valid: acme (Acme Group) -> bob
        Overtaken: bolt (Bolt Foods) -> bob
          company bolt is on hold (renewal in March)
        Overtaken: core (Core Health) -> cy
          cy would have 2 of 1
        Plan q1: 0 finished, 1 still valid, 2 overtaken

        """,
    }

    edit_file("companies.csv", "cy,North", "cy,West")
    companies = contents("companies.csv")
    expect run_command("crm apply q1") == CommandResult {
      exit_code: 1,
      stdout: """
        Moved acme (Acme Group) -> bob: 2 companies, 1 open deal
        Overtaken: bolt (Bolt Foods) -> bob
          company bolt is on hold (renewal in March)
        Overtaken: core (Core Health) -> cy
          cy would have 2 of 1
        Plan q1: 1 finished, 0 still valid, 2 overtaken
        Left as it is: bolt: on hold (renewal in March)
        Left as it is: core: no room with cy
        No follow-up plan: there's no move to propose for the overtaken families

        """,
    }

    expect_moved(Files { ..before_holds, companies }, [Gift { to: "bob", ids: "acme acme-uk d1" }])

    set_hold("bolt", "")
    counts = "Plan q1: 3 finished, 0 still valid, 0 overtaken\n"
    expect run_command("crm apply q1") == CommandResult {
      stdout: """
        Moved bolt (Bolt Foods) -> bob: 1 company, 0 open deals
        Moved core (Core Health) -> cy: 1 company, 0 open deals
        {counts}
        """,
    }

    set_hold("core", "audit")
    expect run_command("crm apply q1") == CommandResult { stdout: counts }
    expect all_owners() == "bob bob bob cy / bob cy"
  })
}

test "a subsidiary's hold keeps its family and their deals, in an older plan too" with scenarios {
  with_older_plan(() => {
    set_hold("acme-uk", "audit")
    expect run_command("crm loads q1").stdout.contains("\nbob: 1 now, 0 after, capacity 3\n")
    expect run_command("crm apply q1") == CommandResult {
      exit_code: 1,
      stdout: """
        Moved bolt (Bolt Foods) -> dee: 1 company, 0 open deals
        Moved core (Core Health) -> cy: 1 company, 1 open deal
        Overtaken: acme (Acme Group) -> bob
          company acme-uk is on hold (audit)
        Plan q1: 2 finished, 0 still valid, 1 overtaken
        Left as it is: acme-uk: on hold (audit)
        No follow-up plan: there's no move to propose for the overtaken families

        """,
    }

    expect all_owners() == "ann cy dee cy / ann cy ann cy"
  })
}

test "a held company's move can still be undone, but gets no follow-up" with scenarios {
  with_approved_plan(example, () => {
    expect run_command("crm apply q1").exit_code == 0
    edit_file("companies.csv", "Foods,,dee", "Foods,,ann")
    set_hold("bolt", "audit")
    expect run_command("crm apply q1") == CommandResult {
      exit_code: 1,
      stdout: """
        Finished, but changed since: bolt (Bolt Foods) -> dee
          company bolt is now with ann, not dee
        Plan q1: 3 finished, 0 still valid, 0 overtaken
        Left as it is: bolt: on hold (audit)
        No follow-up plan: there's no move to propose for the overtaken families

        """,
    }
  })
}
