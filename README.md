# reassign

`reassign` is for sales operations analysts who move customers between sales reps. It drafts a plan from
your assignment rules, and saves it for somebody to approve. Later it carries out just that plan, even
though other people have gone on editing the customer files. It runs on Linux.

It moves one *family* at a time. A family is a company with no parent, which is called the *top parent*,
and all the companies below it. A *move* gives a whole family and its open deals to one rep.

Before each move, `reassign` checks that the facts behind it are still true. If an edit has changed one
of them, the move is *overtaken*. It isn't made, and `reassign` drafts a *follow-up plan* for that family,
which needs its own approval. Any other edit is kept, and doesn't block the move.

## Try it

Run these commands from the top of the project. They build the program, and work on a copy of example/.

    stet build
    cp tmp/main tmp/reassign && cd tmp
    rm -rf crm && cp -r ../example crm

    # On Friday, draft a plan called q1 and approve it.
    ./reassign crm plan q1
    ./reassign crm approve q1 --by Dana

    # Over the weekend, a phone number changes and a deal is won.
    sed -i 's/555-0101/555-0199/' crm/companies.csv
    sed -i 's/Negotiation/Closed Won/' crm/deals.csv

    # On Monday, see where the plan stands, and carry it out.
    ./reassign crm status q1
    ./reassign crm apply q1

The phone number doesn't matter, but the deal was part of a move. So the last command prints this:

    Moved acme (Acme Group) -> bob: 2 companies, 2 open deals
    Moved bolt (Bolt Foods) -> dee: 1 company, 0 open deals
    Overtaken: core (Core Health) -> cy
      deal d4 is no longer an open deal of this family
    Plan q1: 2 finished, 0 still valid, 1 overtaken
    Follow-up plan q1-followup-1: 1 move, to be approved and applied by itself

To finish the job, read the follow-up plan, approve it and apply it.

    ./reassign crm show q1-followup-1
    ./reassign crm approve q1-followup-1 --by Dana
    ./reassign crm apply q1-followup-1

## The commands

Each command is run as `reassign FOLDER COMMAND PLAN`.

| Command | What it does |
|-|-|
| `plan` | It drafts a plan, saves it, and prints the facts behind each move. |
| `show` | It prints a saved plan again. |
| `approve` | It approves the plan's file as it is now, in the name that's given after `--by`. |
| `status` | It says which moves are finished, which are still valid and which are overtaken. |
| `loads` | It counts each rep's companies, now and after the moves that are still valid. |
| `apply` | It makes the valid moves of an approved plan. After any interruption, run it again. |

`apply` exits with 0 if every move is finished. It exits with 1 if a move was overtaken, or if somebody
has undone one by giving part of the family back. Any command exits with 2 on an error, or with 101 if
its output can't be written.

`loads` needs no approval. It lists each rep who is in reps.csv or owns a company:

    ann (team:west): 5 now, 4 after, capacity 3, over by 1
    dee: 2 now, 3 after, capacity 5
    eve: 2 now, 0 after, no capacity

## The folder

The folder has to be on a local disk, and holds four CSV files. The first two are the *customer files*.
`reassign` only ever changes their owner cells, and keeps every other byte.

| File | Columns | What it says |
|-|-|-|
| companies.csv | id, parent, owner, optionally hold, and any others | Each row is a company. A top parent's `parent` is blank. |
| deals.csv | id, company, owner, stage, and any others | A deal is open unless its stage is `won` or `lost`, or starts with `closed`. |
| reps.csv | rep, capacity, and optionally team | A capacity is the most companies that the rep may have. A rep is on at most one team. |
| rules.csv | rep, and any columns of companies.csv | Each row offers a rep or a team the families whose top parent passes all its other cells. |

A line whose cells are all blank is ignored, and kept. Spaces around a cell are ignored too, but a space
after a closing quote, as in `"1,000" `, stops the command.

`reassign` keeps its own files in plans/. They are the plans, the approvals, and a *journal* of every
change that it makes. Don't remove the journal, or the spare.csv that an interruption may leave there,
since they're how it knows what has moved.

## Writing the rules

A blank cell in a rule allows anything. `West|North` allows either word, and ignores case except under
`id`. A range such as `10..99` or `1000..` includes its ends.

A family goes to the first rule that its top parent meets and whose rep has room for all of it. Each rep
or team that the rules offer is one of the family's *choices*, and a choice that has no room is *passed
over*. Families are placed in order of id, and every first choice is tried before any second choice.

### Teams

A rule for `team:west` means the reps whose team is exactly `west`. `plan` refuses the rule if there are
none, or if one has no capacity. It gives a family up to two choices, ahead of any later rule's:

1. The first is the owner of its top parent, if they're on the team. The family stays with them, or is
   brought together there.
2. The second is the team. Of the members with room for the whole family, it goes to the one who would
   then have the smallest share of their capacity filled, counting the plan's earlier moves. A tie goes
   by name.

The plan says which it was, and lists any choices that it passed over:

    team:west, where cy would be least full
    no room with ann

### Holds

To leave a company alone, put it *on hold* by writing why in its cell under `hold` in companies.csv. Any
text counts, even `no`. A family stays together, so a hold on a subsidiary keeps the whole family and its
deals. Its companies still count toward their owners' capacity. A plan lists each held company:

    Left as it is: bolt: on hold (renewal in March)

A hold that's set after the plan was drafted overtakes the move, and is given in place of any other reason:

    Overtaken: bolt (Bolt Foods) -> bob
      company bolt is on hold (renewal in March)

If you clear the cell and run `apply` again, that move is judged as before. A family that was held when
the plan was drafted needs a new plan. A hold doesn't affect a move that has finished.

## When a move is overtaken

A move is overtaken if one of these is false:

- None of the family's companies is on hold.
- The family has the same companies, with the same parents and owners.
- It has the same open deals, at the same companies and with the same owners.
- Each field of the top parent that its rule tested still passes that rule's cell, as the cell was when
  the plan was drafted. A value that a range can't read fails, and so does an id that only matches by
  ignoring its case. An older plan, which shows no cells, needs the exact values.
- The first rule that the family meets names that rep, or the team that they're on now. This leaves out
  every rule, even a new one, for a rep or team that the plan passed over. But if such a rule needs a
  number that can't be read, such as `5,200`, the rules stop there and the move is overtaken.
- That rep still has room.

No other edit blocks a move, so long as the files can still be read. A move never goes to a teammate
instead, whoever is least full by then.

`reassign` doesn't guess at a mistyped id. If a subsidiary or an open deal is added under `ACME` and not
`acme`, the family moves without it, even if that subsidiary is on hold. `status` and `apply` warn of
such a row, but that changes no move and no exit code. A typo that spells another company's id gets no
warning.

    Warning: company acme-fr is under ACME, which isn't in companies.csv
    Warning: deal d9 is at ACME, which isn't in companies.csv

## Undone moves and follow-up plans

Somebody may change a family after its move, perhaps by saving an old copy of a file. `status` then lists
the move as "Finished, but changed since". If a company or a still-open deal that it handed over is back
with the owner whom the plan recorded, the move is *undone*. It still counts as finished, and that plan
never makes it again.

Once no valid move is left, `apply` drafts a follow-up plan for the companies of the overtaken and undone
moves, in whichever families they're in now.

A follow-up goes by the rules again, which matters if they test `owner`. With `bob,ann` and `ann,bob`
under `rep,owner`, it would trade a family back. So it leaves a family that is *redirected*. That means
that its top parent has changed hands since the plan recorded it, and that this alone alters which rule
it meets first, or whether it meets any. Rules that the move passed over don't count. If the family also
has a hold, that is listed instead of this line:

    Left as it is: core: the rules test its owner, which has changed

You have to mend such a family by hand, and it may be split until then. A new plan goes by today's
owners, so it would make the trade again. Only the first rule is compared, so if that rule's rep has no
room now, a later rule on `owner` can still send the family back.

## Interruptions

Ctrl-C stops `apply` between families. If you press it again, or the family takes more than 10 seconds,
it acts as a kill. A resumed `apply` goes on from where the last one stopped. If nobody edits the files,
it makes just the moves that `status` called still valid, however often it's interrupted.

A move changes deals.csv first, and then companies.csv. So after a kill or a power cut, one family's deals
may have moved ahead of its companies. The next `plan`, `status`, `loads` or `apply` takes them back.
After an error, `apply` takes them back itself, or says that it couldn't, as when deals.csv is being held
open.

To change a customer file, `apply` writes the new version as plans/spare.csv, which is called the *spare*.
It then has Linux swap the two files in one step, which is called the *exchange*. That leaves the old
version as the spare, so after a kill, the spare shows whether the exchange happened.

If anything has written to the spare since, such as a search and replace in every CSV file, the owners
decide. The move is then finished only if companies.csv has all its companies with the approved rep, and
otherwise its deals are taken back. So if one of those companies has also been given away or removed, a
move that was made counts as never made. If they're all back with their old owners, it's made again.
Copying the folder counts as writing to the spare, unless the copy keeps the files' times. An edited spare
may also be kept for you to merge, as the next section describes.

## Working while others edit the files

- `apply` reads all four files once more just before an exchange. Any edit during a move makes it start
  that move again. An edit to one of the other three files in the instant after that reading is kept, but
  counts as coming after the move.
- If an edit slips into the file just before its exchange, the edited version is put back. If both
  versions have been edited, the spare is kept as companies.conflict.csv or deals.conflict.csv, and
  nothing goes on until you've merged and removed it. The move may then stand, even if the edit that
  slipped in was a hold.
- `reassign` waits for a program that has one of the files open for writing, for up to `--wait`, which is
  30s by default. Linux only reveals that to the file's owner and root, so other users' scripts should take
  turns with it, as in `flock crm ./sync.sh`. Otherwise what they write to a replaced file is lost.
- If a script writes more often than a move takes, and doesn't take turns, `apply` gives up after `--wait`.
- `reassign` waits a second for a missing file, since some editors save by renaming.
- A replaced file keeps the mode, user and group that it was last given, even during the move. Only root
  may give a file away, so if anyone else runs `apply`, a colleague's file becomes theirs. If they aren't
  in its group, it loses that too, and its mode is narrowed.
- A change of mode or owner that slips in just before the exchange is copied over just after it, or by the
  next command if `apply` is killed. So changing them on a spare that's the old version counts as changing
  the file's. If a change is reversed before it has been copied over, the first change stands.
- A read-only customer file stops `apply`, unless it's run by root. Root's `apply` replaces the file.

## Known limits

Some jobs are slow:

- `apply` rewrites both customer files for each family. It moves about 70 families a second with 10,000
  companies and 20,000 deals, and about 30 with five times as many.
- With thousands of rules and a large companies.csv, `plan` and `status` can take minutes.
- Many fallback rules for the same families make `plan` slow and use gigabytes of memory. One rule for a
  team of those reps is fast.
- Each move repeats its rule's cells, so lists of thousands of words in a cell make huge plans.
- A trade of tens of thousands of companies between nearly full reps or teams can take `plan`, `status` or
  `loads` minutes.

Some mistakes pass with no warning:

- Renaming the `hold` heading lifts every hold.
- A no-break space, as pasted from a web page, counts as text. After `Won` it leaves the deal open, and
  after the heading `hold` it lifts every hold.
- If the files have different encodings, a name such as José counts as two reps, which can put that
  rep over capacity. A rule for `Zürich` may not match.
- A half-written file that nobody has open looks whole, which can also put a rep over capacity.
- Plans are usually readable by everyone, even if the customer files aren't. They hold the companies'
  names, owners and open deals, and the fields that the rules tested.
- `approve` doesn't notice that a plan was edited after somebody reviewed it.
- If the folder is replaced during `apply`, it goes on in the old one and reports success. A hard link to a
  customer file keeps the old version.
- If somebody sets a hold in an old copy of companies.csv and saves it over a finished move, the family's
  deals stay with the new rep. `apply` doesn't mention them, and no follow-up mends it while the hold lasts.

Some things can go wrong after a kill:

- A family that somebody finishes moving by hand can lose a deal. If the deal's own company was already
  with the new rep, the deal is still taken back.
- If deals.csv is cut short when the next command runs, the deals that moved ahead are never taken back.
- A journal that's cut short can stop `plan`, `status`, `loads` and `apply`. They say that spare.csv is
  missing, and running them again doesn't help.

Some plans are not what you might expect:

- One family's second choice can take the room that another's first choice was waiting for.
- A rep who is over capacity can't be given even a deal at their own company.
- A follow-up that's offered again keeps its old "Left as it is" lines, so `show` may lack a new hold.
- If you remove a plan and draft it again, remove its approval from plans/ too. Otherwise `status` and
  `loads` refuse it as edited until it's approved again.

## What's proved, and what's only tested

`stet prove` checks the proofs, and `stet test --scripts` runs the tests. The proofs are about the files'
rows as they were last read, and the journal as it's held in memory. `stet prove --list-claims` prints
exactly what they claim.

### Proved

- **Families, counts and rules.** A family is just the companies whose chain of parents ends at its top
  parent, and their open deals, each once. A rep's count is the number of companies that they own. A
  family's rules are those whose every cell its top parent passes, stopping at any rule that depends on
  a number which can't be read. A rule that lists words under `id` is only met by exactly those ids.
- **When a move is made.** A move is only begun if its plan is the one that was approved, the journal
  doesn't have it as finished, and all that's listed under "When a move is overtaken" is true. The search
  for the next move misses none of those.
- **What a move changes.** A move gives its rep every company and open deal of its family, and changes no
  other cell. The rep ends within capacity, and nobody else gains a company. That family, and no other,
  is then recorded as finished.
- **Holds.** No move changes the owner of a company that was on hold when the file was last read. A plan
  has no move for a family with a hold, lists each of its held companies with the reason, and calls no
  other company held. Noticing a hold that's set while a move is under way is only tested.
- **Taking deals back.** Only the deals that moved ahead of their family are taken back. Each goes to the
  rep who had it, unless somebody has given it to a third rep or moved its company after it. If nothing
  was edited, every deal ends up as it began. It's only tested that this happens whenever a move stops
  halfway, and that companies.csv is read first if it can be.
- **Status.** A move is called finished just if the journal says so, even if it has been undone. It's
  still valid just if `apply` would make it, with no more edits. Any other is overtaken, and couldn't be
  made even after the valid ones. It's only tested that the journal is right after an interruption.
- **The exit code.** At the end of a run, `apply` chooses 0 just if every move is finished and none is
  undone. It's only tested that it reads the files again first, and then exits with that code.
- **Resuming.** The next move depends only on the plan, the rows and the journal. If nobody edits the
  files, making it leaves just the rest of the moves that `status` called still valid.
- **Plans.** Each move goes to the family's first choice that has room after the earlier moves, and
  records every field that its rule tested, with its value and the rule's cell. No family moves twice.
  A family that is neither held nor redirected only stays if it's already with a rep whom one of its rules
  names, alone or by team, or else if none of those reps has room and the plan records it as left. Which
  family gets scarce room is only tested. So is moving a family away from a rep whom its rules name, when
  an earlier rule's rep has room or its own rep is over capacity.
- **Teams.** No move takes a family from its top parent's owner, if they're on its first rule's team and
  have room for it after the plan's earlier moves. When a team's rule doesn't give a family to that
  owner, it goes to the member with room who would be least full. A tie goes by name.
- **Loads.** `loads` has one entry for each rep who is in reps.csv or owns a company, in order of name,
  with their count now and after the still valid moves. Making those moves doesn't change the counts
  that it foretells.
- **Follow-up plans.** A follow-up is drafted by the same rules as a plan. It covers each family that now
  has a company of an overtaken or undone move, and moves no other. It has no move for a redirected
  family, and lists it as such unless it has a hold. It's only tested, and only for first choices, that
  this keeps a family from being moved just for reaching its approved rep. If an earlier follow-up is
  offered again, it has the same moves.

One more rule is checked on every move, straight from the rows: no company changes hands without its
parent and its subsidiaries.

### Only tested

- The CSV files are read correctly, including the rules' cells, the capacities and the teams, and their
  rows are written back byte for byte. A file is only read when it's whole.
- `plan` considers every company in the file, treats no family as redirected, and refuses a rep with no
  capacity or a team with nobody.
- A blank `hold` column gives the same answers as none.
- Plans, approvals and the journal are saved and loaded correctly, and each command uses the right ones.
- A move that is begun gets through. The proofs would let it give up with an error.
- Kills, power cuts, errors and other writers are handled as described above. That includes the exchange,
  telling afterward whether it happened, and keeping a file's mode and owner. A user who isn't root is
  only tried on a simulated disk.
- All that's printed is right and in order. That includes the warnings, "over by", and the reasons why a
  team's member was chosen, why a family without a hold was left, and why a move was overtaken.

The tests in src/end_to_end/ run whole commands on a simulated disk. They try kills, power cuts, disk
errors, racing edits, slow saves and unusable files at each file operation. They also compare whole runs
with a plain model, which is src/model.tests. The scripts in test/ run the built program on large files,
and against real kills, a real racing writer, `chmod` and `sed -i`.
