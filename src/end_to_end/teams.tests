// Rules that name a team, and the loads command.
import io
import server/scenarios { CommandResult, main_host, run_command, write_file }
import ../samples { Files, example }
import ./crm {
  acme_to_bob, all_owners, core_to_cy, edit_file, expect_moved, owners, refusal, with_approved_plan,
  with_files, with_older_plan,
}

const west_team = Files {
  companies: """
    id,name,parent,owner,region
    acme,Acme Group,,ann,West
    acme-uk,Acme UK,acme,dee,Europe
    bolt,Bolt Foods,,ann,West
    core,Core Health,,dee,West
    dart,Dart Labs,,eve,West
    echo,Echo Media,,,West
    fern,Fern Farms,,bob,East
    gale,Gale Wind,,bob,West

    """,
  deals: """
    id,company,owner,stage
    d1,acme-uk,dee,Proposal
    d2,core,dee,Discovery
    d3,core,dee,Closed Won

    """,
  rules: "rep,region\nteam:west,West\ndee,East\n",
  reps: "rep,capacity,team\ncy,4,west\nbob,8,west\nann,4,west\ndee,5,\n",
}

test "a plan says why each family goes to that member of the team" with scenarios {
  with_files(west_team, () => {
    expected = """
      Plan q1: 5 moves
      acme (Acme Group) -> ann: 2 companies, 1 open deal
        rule on line 2: region is West (West)
        team:west, where ann has the top parent
        ann has 2 of 4, and gains 1
        company acme, with ann
        company acme-uk under acme, with dee
        deal d1 at acme-uk, with dee
      core (Core Health) -> cy: 1 company, 1 open deal
        rule on line 2: region is West (West)
        team:west, where cy would be least full
        cy has 0 of 4, and gains 1
        company core, with dee
        deal d2 at core, with dee
      dart (Dart Labs) -> bob: 1 company, 0 open deals
        rule on line 2: region is West (West)
        team:west, where bob would be least full
        bob has 2 of 8, and gains 1
        company dart, with eve
      echo (Echo Media) -> bob: 1 company, 0 open deals
        rule on line 2: region is West (West)
        team:west, where bob would be least full
        bob has 3 of 8, and gains 1
        company echo, with nobody
      fern (Fern Farms) -> dee: 1 company, 0 open deals
        rule on line 3: region is East (East)
        dee has 0 of 5, and gains 1
        company fern, with bob

      """
    expect run_command("crm plan q1") == CommandResult { stdout: expected }

    edit_file("reps.csv", "west", "east")
    expect run_command("crm show q1") == CommandResult { stdout: expected }
  })
}

const full_team = Files {
  companies: """
    id,name,parent,owner,region
    acme,Acme Group,,ann,West
    bolt,Bolt Foods,,ann,West
    kite,Kite Air,,dee,West
    mega,Mega Corp,,ann,West
    mega-fr,Mega France,mega,dee,Europe
    mega-uk,Mega UK,mega,dee,Europe
    nova,Nova Bank,,dee,West
    nova-uk,Nova UK,nova,dee,Europe

    """,
  deals: "id,company,owner,stage\n",
  rules: "rep,region\nteam:west,West\ncy,\n",
  reps: "rep,capacity,team\nann,2,west\nbob,2,west\ncy,2,West\n",
}

test "a plan lists the choices that it passed over, and they aren't assumptions" with scenarios {
  with_files(full_team, () => {
    expect run_command("crm plan q1") == CommandResult {
      stdout: """
        Plan q1: 3 moves
        kite (Kite Air) -> bob: 1 company, 0 open deals
          rule on line 2: region is West (West)
          team:west, where bob would be least full
          bob has 0 of 2, and gains 1
          company kite, with dee
        acme (Acme Group) -> bob: 1 company, 0 open deals
          rule on line 2: region is West (West)
          team:west, where bob would be least full
          no room with ann
          bob has 1 of 2, and gains 1
          company acme, with ann
        nova (Nova Bank) -> cy: 2 companies, 0 open deals
          rule on line 3: it takes any family
          no room with team:west
          cy has 0 of 2, and gains 2
          company nova, with dee
          company nova-uk under nova, with dee
        Left as it is: mega: no room with ann, team:west, cy

        """,
    }

    edit_file("reps.csv", ",2,", ",9,")
    expect run_command("crm approve q1 --by dana").exit_code == 0
    expect run_command("crm apply q1").exit_code == 0
    expect owners("companies.csv", 3) == "bob ann bob ann dee dee cy cy"
  })
}

test "only plan refuses a team with nobody, or its first member with no capacity" with scenarios {
  with_approved_plan(example, () => {
    (team, problem) = each(
      ("west", "nobody is on team:west in reps.csv"),
      ("far west", "nobody is on team:far west in reps.csv"),
      ("", "nobody is on team: in reps.csv"),
      ("West", "eve has no capacity in reps.csv"),
    )

    write_file("crm/reps.csv", "rep,capacity,team\ngus,,West\neve,,West\ncy,3,\ndee,3,\n")
    edit_file("rules.csv", "bob", "team:{team}")
    expect run_command("crm plan q2") == refusal("rules.csv: line 2: {problem}")
    expect run_command("crm status q1").exit_code == 0
    expect run_command("crm apply q1").exit_code == 1
    expect run_command("crm show q1-followup-1").stdout.contains("\n  no room with team:{team}\n")
  })
}

test "plan refuses a rule for a team if reps.csv has no team column" with scenarios {
  with_files(Files { ..example, rules: "rep,region\nteam:west,West\n" }, () => {
    expect run_command("crm plan q1")
      == refusal("rules.csv: line 2: nobody is on team:west in reps.csv")
  })
}

const changed_team =
  "rep,capacity,team\ncy,4,east\nbob,8,west\nann,1,west\ndee,5,\nfay,20,west\ngus,,west\n"

test "a move needs its own rep to be on the team with room, and never goes to a teammate"
    with scenarios {
  with_approved_plan(west_team, () => {
    write_file("crm/reps.csv", changed_team)
    expect run_command("crm status q1") == CommandResult {
      stdout: """
        Still valid: dart (Dart Labs) -> bob
        Still valid: echo (Echo Media) -> bob
        Still valid: fern (Fern Farms) -> dee
        Overtaken: acme (Acme Group) -> ann
          ann would have 3 of 1
        Overtaken: core (Core Health) -> cy
          the rules now choose team:west, and cy isn't on it
        Plan q1: 0 finished, 3 still valid, 2 overtaken

        """,
    }

    expect run_command("crm plan q2")
      == refusal("rules.csv: line 2: gus has no capacity in reps.csv")
    expect run_command("crm apply q1").exit_code == 1
    expect all_owners() == "ann dee ann dee bob bob dee bob / dee dee dee"
  })
}

test "an older plan's move is made if the rules now name its rep's team" with scenarios {
  with_older_plan(() => {
    write_file("crm/reps.csv", "rep,capacity,team\nbob,3,big\ncy,3,\ndee,3,\neve,9,big\n")
    edit_file("rules.csv", "bob", "team:big")
    edit_file("rules.csv", "dee", "team:big")
    expect run_command("crm status q1") == CommandResult {
      stdout: """
        Still valid: acme (Acme Group) -> bob
        Still valid: core (Core Health) -> cy
        Overtaken: bolt (Bolt Foods) -> dee
          the rules now choose team:big, and dee isn't on it
        Plan q1: 0 finished, 2 still valid, 1 overtaken

        """,
    }
  })
}

test "a plan from before there were teams is applied under them, and followed up" with scenarios {
  with_approved_plan(example, () => {
    write_file(
      "crm/reps.csv",
      "rep,capacity,team\nann,5,\nbob,3,big\ncy,3,\ndee,3,\neve,9,big\nfay,3,small\n",
    )
    edit_file("rules.csv", "bob", "team:big")
    edit_file("rules.csv", "dee", "team:small")
    expect run_command("crm apply q1") == CommandResult {
      exit_code: 1,
      stdout: """
        Moved acme (Acme Group) -> bob: 2 companies, 2 open deals
        Moved core (Core Health) -> cy: 1 company, 1 open deal
        Overtaken: bolt (Bolt Foods) -> dee
          the rules now choose team:small, and dee isn't on it
        Plan q1: 2 finished, 0 still valid, 1 overtaken
        Follow-up plan q1-followup-1: 1 move, to be approved and applied by itself

        """,
    }

    expect_moved(example, [acme_to_bob, core_to_cy])
    expect run_command("crm show q1-followup-1").stdout
      .contains("\n  team:small, where fay would be least full\n")
  })
}

test "loads counts each rep's companies, now and after the valid moves" with scenarios {
  with_files(west_team, () => {
    expect run_command("crm plan q1").exit_code == 0
    expect run_command("crm loads q1") == CommandResult {
      stdout: """
        ann (team:west): 2 now, 3 after, capacity 4
        bob (team:west): 2 now, 3 after, capacity 8
        cy (team:west): 0 now, 1 after, capacity 4
        dee: 2 now, 1 after, capacity 5
        eve: 1 now, 0 after, no capacity

        """,
    }

    write_file("crm/reps.csv", changed_team + ",42,west\n")
    expect run_command("crm loads q1") == CommandResult {
      stdout: """
        ann (team:west): 2 now, 2 after, capacity 1, over by 1
        bob (team:west): 2 now, 3 after, capacity 8
        cy (team:east): 0 now, 0 after, capacity 4
        dee: 2 now, 3 after, capacity 5
        eve: 1 now, 0 after, no capacity
        fay (team:west): 0 now, 0 after, capacity 20
        gus (team:west): 0 now, 0 after, no capacity

        """,
    }
  })
}

test "loads fails just as status does" with scenarios {
  with_approved_plan(west_team, () => {
    match each(0..5) {
      0 => main_host().run_function(() => io.remove("crm/plans/q1.json") catch e { panic("{e}") })
      1 => edit_file("plans/q1.json", `"to": "cy"`, `"to": "ann"`)
      2 => write_file("crm/plans/journal.jsonl", "damaged\ndamaged\n")
      3 => edit_file("reps.csv", "cy,4", "cy,many")
      else => edit_file("companies.csv", "bolt,", "acme,")
    }

    refused = run_command("crm loads q1")
    expect refused.exit_code == 2 and refused == run_command("crm status q1")
  })
}
