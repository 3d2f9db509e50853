// Signals, kills, power cuts and disk errors, and what the next command makes of them.
import sim
import tasks
import server/scenarios { power_loss, read_file, run_command, start_command }
import ../samples { Files, by_region, example }
import ./crm {
  all_owners, contents, edit_file, finished_count, last_line, owners, owners_after, owners_before,
  owners_between, with_approved_plan,
}
import ./interference {
  acme_has_moved, apply_until_halfway, apply_while, half_move_warning, kill_halfway, with_one_move,
}

test "a signal stops apply between families, and it can be resumed" with scenarios {
  with_approved_plan(example, () => {
    applying = start_command("crm apply q1")
    operation = each(40..200)
    (exit_code, _) = sim.pause_at_file_operation(
      operation,
      1m,
      () => applying.wait_for_exit(1m),
      _ => { applying.signal(:term) },
    )

    expect exit_code == 143
    expect owners_between.has(all_owners())
    expect run_command("crm apply q1").exit_code == 0 and all_owners() == owners_after
  })
}

// The plan is a, b, c. Once bob's capacity is cut, b's move makes room for just one of the others.
const rivals_for_room = Files {
  companies: "id,name,parent,owner,region\na,,,ann,West\nb,,,bob,East\nc,,,ann,West\n",
  deals: "id,company,owner,stage\n",
  rules: by_region.rules,
  reps: "rep,capacity\nann,2\nbob,2\ncy,2\n",
}

test "an interruption doesn't change which of two families gets the last place" with scenarios {
  with_approved_plan(rivals_for_room, () => {
    edit_file("reps.csv", "bob,2", "bob,1")
    foretold = run_command("crm status q1").stdout
    expect foretold.starts_with("Still valid: b -> cy\nStill valid: c -> bob\nOvertaken: a -> bob")

    applying = start_command("crm apply q1")
    while owners("companies.csv", 3) == "ann bob ann" { _ = tasks.sleep(100us) }
    applying.signal(each(:int, :kill))
    _ = applying.wait_for_exit(1m)
    expect owners("companies.csv", 3) == "ann cy ann"

    expect run_command("crm status q1").stdout
      .starts_with("Finished: b -> cy\nStill valid: c -> bob\nOvertaken: a -> bob")
    expect run_command("crm apply q1").exit_code == 1
    expect owners("companies.csv", 3) == "ann cy bob"
  })
}

test "no follow-up is drafted while valid moves are left, since they need their room"
    with scenarios {
  with_approved_plan(rivals_for_room, () => {
    edit_file("companies.csv", "a,,,ann,West", "a,,,ann,East")
    applying = start_command("crm apply q1")
    while owners("companies.csv", 3) == "ann bob ann" { _ = tasks.sleep(100us) }
    applying.signal(:int)
    expect applying.wait_for_exit(1m) == 130
    expect applying.stdout()
      .ends_with("Stopped between families. Apply the plan again to resume it\n")
    expect read_file("crm/plans/q1-followup-1.json") is none
    expect last_line("crm apply q1").starts_with("Follow-up plan q1-followup-1: 1 move")
  })
}

test "after a kill, a power cut or a failing disk, status tells the truth and apply resumes"
    with scenarios {
  set_time_limit(120s)
  with_approved_plan(example, () => {
    first = simulate(() => run_command("crm apply q1"))

    if first.exit_code == 2 {
      expect owners_between.has(all_owners()) or first.stderr.contains(half_move_warning)
    }

    // A parent and its subsidiaries are together even before anything has been recovered.
    expect owners_between.any(both => both.starts_with(owners("companies.csv", 3)))

    finished = finished_count()
    expect all_owners() == owners_between[finished] and finished >= first.stdout.count("Moved ")
    second = run_command("crm apply q1")
    expect second.exit_code == 0 and second.stdout.count("Moved ") == 3 - finished

    power_loss()
    expect all_owners() == owners_after and finished_count() == 3
  })
}

test "a deal that closes after a kill at any instant keeps its family from moving" with scenarios {
  set_time_limit(120s)
  with_one_move(() => {
    _ = apply_while(applying => applying.signal(:kill))
    had_moved = acme_has_moved()
    edit_file("deals.csv", "Proposal", "won")
    expect run_command("crm apply q1").exit_code == if had_moved { 0 } else { 1 }
    expect all_owners() == owners_between[if had_moved { 1 } else { 0 }]
    expect contents("deals.csv").contains("won,120000")
  })
}

test "deals aren't taken back from a family that somebody has finished moving by hand"
    with scenarios {
  with_one_move(() => {
    kill_halfway()
    edit_file("companies.csv", "Group,,ann", "Group,,bob")
    edit_file("companies.csv", "acme,cy", "acme,bob")
    expect last_line("crm apply q1").starts_with("No follow-up plan")
    expect all_owners() == owners_between[1]
  })
}

test "the run that moved a family's deals leaves them if its companies follow by hand"
    with scenarios {
  with_one_move(() => {
    applying = apply_until_halfway()
    edit_file("companies.csv", "Group,,ann", "Group,,bob")
    edit_file("companies.csv", "acme,cy", "acme,bob")
    expect applying.wait_for_exit(5m) == 1 and all_owners() == owners_between[1]
  })
}

test "a plan that's drafted after a kill doesn't record half a move as a fact" with scenarios {
  with_one_move(() => {
    kill_halfway()
    expect run_command("crm plan q2").stdout.contains("deal d1 at acme, with ann")
    expect all_owners() == owners_before
  })
}

test "loads takes back half a move first" with scenarios {
  with_one_move(() => {
    kill_halfway()
    expect run_command("crm loads q1").stdout.contains("\nbob: 1 now, 3 after, capacity 5\n")
    expect all_owners() == owners_before
  })
}

test "a recovery can itself be interrupted, and leaves a deal that somebody has given away"
    with scenarios {
  set_time_limit(120s)
  with_one_move(() => {
    kill_halfway()
    edit_file("deals.csv", "d2,acme-uk,bob", "d2,acme-uk,dee")
    _ = simulate(() => run_command("crm status q1"))
    expect finished_count() == 0 and all_owners() == "ann cy ann bob / ann dee ann bob"
  })
}
