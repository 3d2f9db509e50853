// A plan, an approval and a journal for the example, just as an earlier build saved them.
import server/scenarios { CommandResult, run_command, write_file }
import ../samples { Files, example }
import ./crm { acme_to_bob, after_gifts, edit_file, expect_moved, refusal, with_files }

const plan: [u8] = embed "../golden/q1.json"
const approval: [u8] = embed "../golden/q1.approval.json"

// It ends where apply was about to replace companies.csv for acme.
const journal: [u8] = embed "../golden/journal.jsonl"

fn with_saved_plan(files: Files, scene: fn()) {
  with_files(files, () => {
    write_file("crm/plans/q1.json", plan)
    write_file("crm/plans/q1.approval.json", approval)
    scene()
  })
}

const after_busy_weekend = Files {
  ..example,
  companies: """
    id,name,parent,owner,region,employees,phone
    acme,Acme Group,,ann,West,5200,555-0101
    acme-uk,Acme UK,,cy,Europe,300,555-0102
    acme-fr,Acme France,acme,ann,Europe,40,555-0105
    core,Core Health,,bob,East,950,555-0104

    """,
  deals: """
    id,company,owner,stage,amount
    d1,acme-fr,ann,Proposal,120000
    d2,acme-uk,cy,Discovery,30000
    d3,acme,ann,Reopened,75000
    d4,core,ann,Negotiation,48000

    """,
}

test "a saved plan whose moves are all overtaken gets one follow-up, however often it's applied"
    with scenarios {
  with_saved_plan(after_busy_weekend, () => {
    expected = """
      Overtaken: acme (Acme Group) -> bob
        company acme-uk is now independent
        company acme-fr has joined the family
        deal d1 is now at acme-fr
        deal d2 is no longer an open deal of this family
        deal d3 is open, and isn't in the plan
      Overtaken: bolt (Bolt Foods) -> dee
        company bolt is gone
      Overtaken: core (Core Health) -> cy
        deal d4 is now with ann, not bob
      Plan q1: 0 finished, 0 still valid, 3 overtaken
      Left as it is: 1 family that no rule matches
      Follow-up plan q1-followup-1: 2 moves, to be approved and applied by itself

      """
    for _ in 0..2 {
      expect run_command("crm apply q1") == CommandResult { exit_code: 1, stdout: expected }
    }

    edit_file("plans/q1.json", `"to": "cy"`, `"to": "ann"`)
    expect run_command("crm apply q1") == refusal("plan q1 has been edited since it was approved")
  })
}

// The example's files, once acme and its deals are with bob.
const acme_moved = after_gifts(example, [acme_to_bob])

// Leaves the folder as a kill does, with acme's deals moved and these two versions of
// companies.csv.
fn with_killed_apply(companies: Str, spare: Str, scene: fn()) {
  with_saved_plan(Files { ..acme_moved, companies }, () => {
    write_file("crm/plans/journal.jsonl", journal)
    write_file("crm/plans/spare.csv", spare)
    scene()
  })
}

test "a saved journal's deals are taken back if companies.csv wasn't replaced" with scenarios {
  with_killed_apply(example.companies, acme_moved.companies, () => {
    expect run_command("crm status q1") == CommandResult {
      stdout: """
        Still valid: acme (Acme Group) -> bob
        Still valid: bolt (Bolt Foods) -> dee
        Still valid: core (Core Health) -> cy
        Plan q1: 0 finished, 3 still valid, 0 overtaken

        """,
    }

    expect_moved(example, [])
  })
}

test "a saved journal's move is finished if companies.csv was replaced, and a conflict stops the rest"
    with scenarios {
  with_killed_apply(acme_moved.companies, example.companies, () => {
    expect run_command("crm status q1") == CommandResult {
      stdout: """
        Finished: acme (Acme Group) -> bob
        Still valid: bolt (Bolt Foods) -> dee
        Still valid: core (Core Health) -> cy
        Plan q1: 1 finished, 2 still valid, 0 overtaken

        """,
    }

    expect_moved(example, [acme_to_bob])

    write_file("crm/deals.conflict.csv", acme_moved.deals.replace("48000", "52000"))
    expect run_command("crm apply q1") == refusal(
      `"deals.conflict.csv" has an edit that deals.csv lacks. Copy that edit over, and remove the file`
    )
    expect_moved(example, [acme_to_bob])
  })
}
