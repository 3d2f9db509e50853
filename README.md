# reassign

Plans a sales territory reshuffle, and later carries out the plan that was approved, one corporate
family at a time, while other people go on editing the customer files. It runs on Linux.

Build it with `stet build`, which writes tmp/main. Then:

    cp tmp/main tmp/reassign && cp -r example tmp/crm && cd tmp

    ./reassign crm plan q1                 # Friday: draft a plan, and print the facts behind it
    ./reassign crm approve q1 --by Dana

    sed -i 's/555-0101/555-0199/' crm/companies.csv      # The weekend: an unrelated edit,
    sed -i 's/Negotiation/Closed Won/' crm/deals.csv     # and a relevant one

    ./reassign crm status q1               # Monday: what's finished, still valid and overtaken
    ./reassign crm apply q1

The last command prints:

    Moved acme (Acme Group) -> bob: 2 companies, 2 open deals
    Moved bolt (Bolt Foods) -> dee: 1 company, 0 open deals
    Overtaken: core (Core Health) -> cy
      deal d4 is no longer an open deal of this family
    Plan q1: 2 finished, 0 still valid, 1 overtaken
    Follow-up plan q1-followup-1: 1 move, to be approved and applied by itself

`show PLAN` prints a saved plan again. To resume after any interruption, run `apply` again. It exits
with 0 if every move is finished, and 1 if some were overtaken or undone. Any command exits with 2 on
an error, or 101 if its output can't be written.

## The folder

| File | Columns | |
|-|-|-|
| companies.csv | id, parent, owner, optionally hold, and any others | A family is a company with no parent, and all those below it. |
| deals.csv | id, company, owner, stage, and any others | A deal is open unless its stage is `won`, `lost` or starts with `closed`. |
| reps.csv | rep, capacity, and optionally team | The most companies that the rep may have, and their one team or a blank. |
| rules.csv | rep, and any columns of companies.csv | The rep may be a team, such as `team:west`. Any other cell is blank for anything, `West\|North` for either, or a range with its ends, such as `10..99` or `1000..`. |

A word in a rule ignores case, except under `id`. A saved move that only matched by ignoring an id's
case is overtaken. In any of the files, a line whose cells are all blank is ignored, and kept.

A family goes to the first rule that its top parent matches and that has a rep with room for all of it.
Plans, approvals and a journal of every change are kept in plans/. Don't remove the journal, or the
spare.csv that an interruption may leave, since they're how it knows what has moved.

## Teams

A rule for `team:west` means the reps whose team is exactly `west`. `plan` refuses it if there are none,
or if one has no capacity. It gives a family up to two choices, ahead of any later rule's:

1. The owner of its top parent, if they're on the team. The family stays, or is brought together there.
2. The team. Of the members with room for the whole family, it goes to the one who would then have the
   smallest share of their capacity filled, counting the plan's earlier moves. A tie goes by name.

Families are placed in order of id, and every first choice is tried before any second choice. The plan
says which it was, and lists any choices that it passed over:

    team:west, where cy would be least full
    no room with ann

`loads PLAN` shows the balance, and needs no approval. It counts the companies of each rep who is in
reps.csv or owns one, now and after the moves that `status` calls still valid:

    ann (team:west): 5 now, 4 after, capacity 3, over by 1
    dee: 2 now, 3 after, capacity 5
    eve: 2 now, 0 after, no capacity

## Holds

To leave an account alone, write why in its cell under `hold` in companies.csv. Any text counts, even
`no`. A family stays together, so a hold on a subsidiary keeps the whole family and its deals. Its
companies still count toward their owners' capacity. A plan or a follow-up lists each held company:

    Left as it is: bolt: on hold (renewal in March)

A hold that's set after the plan was drafted overtakes the move, and is given in place of any other reason:

    Overtaken: bolt (Bolt Foods) -> bob
      company bolt is on hold (renewal in March)

Clear the cell and run `apply` again, and that move is judged as before. A family that was held when
the plan was drafted needs a new plan. A hold doesn't affect a move that has finished.

## What a move assumes

- None of the family's companies is on hold.
- The family has the same companies, with the same parents and owners.
- It has the same open deals, at the same companies and with the same owners.
- Each field of the top parent that its rule tested still passes that rule's cell, as the cell was when
  the plan was drafted. A value that a range can't read fails. An older plan, which shows no cells,
  needs the exact values.
- The first rule that the family meets names that rep, or the team that they're on now. This leaves
  out the rules for any rep or team that the plan passed over for lack of room.
- That rep still has room.

If one of these is false, the move is overtaken. No other edit blocks it, so long as the files can
still be read. A move never goes to a teammate instead, whoever is least full by then. Only owner cells
are ever changed, and every other byte is kept.

It doesn't guess at a mistyped id. If a subsidiary or an open deal is added under `ACME` and not
`acme`, the family moves without it. `status` and `apply` warn of such a row, but that changes no move
and no exit code. A typo that spells another company's id gets no warning.

    Warning: company acme-fr is under ACME, which isn't in companies.csv
    Warning: deal d9 is at ACME, which isn't in companies.csv

## Follow-ups under rules on `owner`

A follow-up goes by the rules again, so with `bob,ann` and `ann,bob` under `rep,owner`, it would trade a
family back. It therefore makes no move for a family whose top parent has changed hands since the plan
recorded it, if that alone alters which rule it meets first, or whether it meets any. Rules that the
move passed over don't count. This goes for undone moves too, and a hold is listed instead.

    Left as it is: core: the rules test its owner, which has changed

Such a family is left to be mended by hand, and may be split until then. A new plan goes by today's
owners, so it would trade the books again. Only the first rule is compared, so if that rule's rep has
no room now, a later rule on `owner` can still send the family back.

## Interruptions and other writers

- Ctrl-C stops `apply` between families. If it's pressed again, or the family takes more than 10
  seconds, it acts as a kill.
- After a kill or a power cut, one family's deals may have moved ahead of its companies. After an
  error, `apply` takes them back itself, or says that it couldn't, as when deals.csv is being held
  open. The next `plan`, `status`, `loads` or `apply` takes back any that are left.
- A resumed `apply` goes on from where the last one stopped. If nobody edits the files, it moves just
  the families that `status` called still valid, however often it's interrupted.
- All four files are read once more just before one is replaced. An edit to one of the other three
  in the instant after that is kept, but counts as coming after the move.
- Each file is replaced by an atomic exchange, and put back if an edit slipped in first. If edits
  land on both versions, the other is kept as companies.conflict.csv or deals.conflict.csv, and
  nothing goes on until you've merged and removed it. The move may then stand, even if the edit that
  slipped in was a hold. The folder has to be on a local disk.
- The spare.csv that a kill leaves shows whether the exchange happened. If anything has written to it,
  such as a search and replace in every CSV file, it may be kept as a conflict too, and the owners
  decide: the move is finished only if companies.csv then has all its companies with the approved rep.
  Otherwise its deals are taken back. So if the spare was written to, and one of those companies has also
  been given away or removed, a move that was made counts as never made. If they're all back with their
  old owners, it's made again. Copying the folder counts as writing, unless it keeps the files' times.
- A file that's replaced keeps the mode, user and group that it was last given, even during the move.
  One that slipped in just before the exchange is copied over just after it, or by the next command if
  `apply` is killed. So changing them on a spare.csv that's the old version counts as changing the file's.
  Only root may give a file away, so a colleague's file becomes yours. If you aren't in its group, it
  loses that too, and its mode is narrowed. If a change slips in and is changed back before it has been
  copied over, the first change stands.
- It waits for a program that has a file open for writing, for up to `--wait` (30s). Linux only
  reveals that to the file's owner and root, so other users' scripts should take turns with it, as
  in `flock crm ./sync.sh`. Otherwise what they write to a file that has been replaced is lost.
- It waits a second for a missing file, since some editors save by renaming. A half-written
  file that nobody has open looks whole to it.
- Any edit during a move makes it start again. If a script writes more often than a move takes, and
  doesn't take turns, `apply` gives up after `--wait`.
- A hard link to a customer file keeps the old version.
- It can't stop somebody from saving an old copy of a file over a finished move. `status` lists such
  a move as "Finished, but changed since". If a company or a still-open deal that it handed over is
  back with the owner whom the plan recorded, the move is *undone*. It still counts as finished and is
  never made again, but `apply` exits with 1 and covers its companies in the follow-up plan.
- Both files are rewritten for each family. With 10,000 companies and 20,000 deals, that took 14 ms a
  family, and the time grows with their size.

## What's proved, and what's only tested

The proofs are about the files' rows as they were last read, and the journal as it's held in memory.
Reading and saving them is only tested, and so is all that's printed. `stet prove --list-claims` prints
the claims, and REVIEWS.md lists the known bugs.

Proved:
- **Families, counts and rules.** A family is just the companies whose chain of parents ends at its top
  parent, and their open deals, each once. A rep's count is the number of companies that they own. A
  family's rules are those whose every cell its top parent passes, stopping at any rule that depends on
  a number which can't be read. A rule that lists words under `id` is only met by exactly those ids.
- **When a move is made.** It's only begun if its plan is the one that was approved, the journal doesn't
  have it as finished, and its assumptions hold. The search for the next move misses none of those.
- **What a move changes.** It gives its rep every company and open deal of its family, and changes no
  other cell. The rep ends within capacity, and nobody else gains a company. That family, and no other,
  is then recorded as finished.
- **Holds.** No move changes the owner of a company that was on hold when the file was last read. A plan
  has no move for a family with a hold, lists each of its held companies with the reason, and calls no
  other company held. Noticing a hold that's set while a move is under way is only tested.
- **Taking deals back.** Only the deals that moved ahead of their family are taken back. Each goes to the
  rep who had it, unless somebody has given it to a third rep or moved its company after it. If nothing
  was edited, every deal ends up as it began. That this happens whenever a move stops halfway, and that
  companies.csv is read first if it can be, are only tested.
- **Status.** A move is called finished just if the journal says so, even if it has been undone. It's
  still valid just if `apply` would make it, with no more edits. Any other is overtaken, and couldn't be
  made even after the valid ones. That the journal is right after an interruption is only tested.
- **The exit code.** At the end of a run, `apply` chooses 0 just if every move is finished and none is
  undone. That it reads the files again first, and then exits with that code, are only tested.
- **Resuming.** The next move depends only on the plan, the rows and the journal. If nobody edits the
  files, making it leaves just the rest of the moves that `status` called still valid.
- **Plans.** Each move goes to the family's first choice that has room after the earlier moves, and
  records every field that its rule tested, with its value and the rule's cell. No family moves twice.
  A family without a hold only stays if it's already with a rep whom one of its rules names, alone or by
  team, or else if none of those reps has room and the plan records it as left. Which family gets scarce
  room is only tested. So is moving a family away from a rep whom its rules name, when an earlier rule's
  rep has room or its own rep is over capacity.
- **Teams.** No move takes a family from its top parent's owner, if they're on its first rule's team and
  have room for it after the plan's earlier moves. When a team's rule doesn't give a family to that
  owner, it goes to the member with room who would be least full. A tie goes by name.
- **Loads.** `loads` has one entry for each rep who is in reps.csv or owns a company, in order of name,
  with their count now and after the still valid moves. Making those moves doesn't change the counts
  that it foretells.
- **Follow-up plans.** A follow-up is drafted by the same rules as a plan. It covers each family that now
  has a company of an overtaken or undone move, and moves no other. It has no move for a family whose
  change of owner alters its first rule, and lists it for that unless it has a hold. That this keeps a
  family from being moved just for reaching its approved rep is only tested, and only for first choices.
  If an earlier follow-up is offered again, it has the same moves, but its list of holds and other
  families left may be out of date.

Checked on every move, straight from the rows: no company changes hands without its parent and its
subsidiaries.

Only tested:
- Parsing the CSV files, the rules' cells, the capacities and who is in reps.csv on which team, and
  writing rows back byte for byte.
- That `plan` considers every company in the file, and refuses a rep with no capacity or a team with
  nobody.
- That a file with no `hold` column, or a blank one, gets the answers that it did before there were holds.
- Reading a file only when it's whole.
- Saving and loading plans, approvals and the journal, and that each command passes on the right ones.
- That a move which is begun gets through. The claims would let it give up with an error.
- Exchanging a file, keeping its mode and owner, telling afterward whether the exchange happened, and the
  rest of what's said above about kills, power cuts, errors and other writers. A user who isn't root is
  only tried on the simulated disk.
- All that's printed and its order, including the warnings, "over by", why a team's member was chosen,
  why a family without a hold was left, and why a move was overtaken. That includes giving a hold in
  place of any other reason.

The tests try kills, power cuts, disk errors, racing edits, slow saves and unusable files at each file
operation on a simulated disk. They compare whole runs with a plain model (src/model.tests), with
range rules, rules on `owner`, teams, holds, weekend edits, repeated interruptions, `loads`, undone moves
and the follow-up plan. They also run the built program against real kills, a real racing writer, `chmod`
and `sed -i`.
