# Reviews

These findings below have been fixed since: the first review's bugs 1 and 2 and its rule on `id`, and the
second's bugs 1 and 2 and its follow-up that reverses the plan. The rest are still open.

## 2027-01-09, of 361ad89 (holds)

Tried on the built program:
- 888 runs of `apply` with a kill, Ctrl-C, EIO or ENOSPC at each write, sync, exchange and removal, then
  a hold, a lower capacity, an unrelated edit or nothing, and then `status` and `apply`. All were right.
- 1,500 random files with holds, odd quoting, line ends and bytes that aren't UTF-8. Each came out right,
  byte for byte.
- A hold saved just before an exchange, `status` and a second `apply` during a run, `nohup`, links, files
  cut short, odd numbers, a file's owner and ACL, and plans of up to 200,000 moves.

Not tried: real power cuts, and a writer who is another user. Three bugs were found, none in holds.

### Bugs, worst first

**1. A move that was never made is recorded as finished, and its family is left split.** In a copy of
example/ called crm, plan and approve q1. Kill `apply` just before it exchanges companies.csv, and then
make a search and replace in every CSV file under the folder:

    strace -f -o /dev/null -e inject=renameat2:signal=KILL:when=2 ./reassign crm apply q1
    sed -i 's/555-0101/555-0199/' crm/*.csv crm/plans/*.csv
    ./reassign crm status q1

- Right: acme's companies never moved, so the move isn't finished and d1 and d2 go back (rules 3 and 6).
  Only a phone number changed, so it's still valid. If the tool can't tell, it should say so.
- Seen: `status` says that companies.conflict.csv "has an edit that companies.csv lacks". The only
  difference is the tool's own move. With that file removed, it prints "Finished, but changed since:
  acme" and "1 finished". acme is with ann and acme-uk with cy, but d1 and d2 stay with bob. `apply q1`
  never makes the move or takes them back, so it needs a follow-up and a new approval.
- The edit has to reach plans/spare.csv, which README.md only says not to remove. On a large folder, 16
  of 20 kills at random times left that file.

**2. A line of spaces blocks every move.** Approve a plan, and run `printf ' \n' >> crm/deals.csv`.
companies.csv does the same, also with a tab or with `,,`.
- Right: the moves are made, as they are after an empty line. NOTES.md says that spaces around a cell
  and rows that are all blank are ignored, and an unrelated edit never blocks a move (rule 4).
- Seen: `status` and `apply` exit with 2: "deals.csv: line 6: a row has a different number of cells than
  the header". Most editors show that line as empty. If it's added to companies.csv after a kill, deals
  that went ahead aren't taken back until it's removed.

**3. `plan` takes minutes when two nearly full teams trade territories.** Teams e and w each have 50 reps,
who each own 400 companies and have a capacity of 400, except for one with 401. Team e's companies are
e000000 to e019999, in region e, and team w's likewise. None has a parent or a deal. The rules are
`team:w,e` and `team:e,w`, under `rep,region`.
- Right: 40,000 moves in about a second. With the ids written as 000000e and 000000w, it takes 0.25 s.
- Seen: 255 s, and the folder is locked meanwhile. It's 69 s with half the companies, 54 s with five
  spare places, and 6 s with 50. Two single reps who trade 100,000 companies each take 173 s.

### For the owner to decide

Each was seen, and could hurt a user. README.md or NOTES.md allows most of them.

Holds:
- **Renaming the `hold` column lifts every hold, with no warning.** bolt was held after approval, the
  heading became `hold reason`, and `apply` moved bolt and exited with 0.
- **A hold that's saved from an old copy leaves the family split.** Somebody opens companies.csv before
  `apply`, and saves a hold on bolt after it. bolt is back with ann, but its deal stays with bob. `apply`
  exits with 1, but doesn't mention the deal, and no follow-up mends it while the hold lasts.
- **A held company moves if two edits fall on either side of the exchange.** The hold ends up in
  companies.conflict.csv. The error doesn't say that a held company has changed hands.
- **A held subsidiary under a mistyped parent doesn't stop its family.** `apply` warns, and exits with 0.
- **A follow-up that's offered again keeps its old "Left as it is" lines.** `apply` listed a new hold, but
  `show q1-followup-1`, which the approver reads, didn't.

After a kill, with a family's deals ahead of its companies:
- **`status` can split a family that somebody finished by hand.** acme-uk was already with bob, and its
  deal d2 was with cy. After the kill, acme was given to bob by hand, so he had everything. `status` gave
  d2 back to cy, and didn't say so.
- **If deals.csv is cut short when `status` runs, the deals are never taken back.** Once the whole file
  was back, they stayed with bob, and the move was overtaken by the tool's own change.
- **A deal that the new rep has since won goes back to the old rep,** with no word of it.

Plans:
- **A rule on `id` ignores case, though ids don't.** A rule for `001Gv7qJ` also moved `001Gv7qj`, another
  company. Some CRMs give out such ids. NOTES.md can be read either way.
- **A new rule is ignored if it names a rep who was passed over.** cy was full on Friday. By Monday cy had
  room and a first rule just for bolt, which still went to bob.
- **`approve` takes a plan that was edited after it was reviewed.** A move's rep was changed by hand, and
  `approve` printed only the number of moves.
- **Long lists in rules make huge plans,** since each move repeats its rule's cell. With 20 reps of 2,000
  zip codes each and 100,000 companies, `plan` used 10 GB of memory, and saved and printed 1.2 GB.

Running:
- **`apply` is slow on large files.** With 50,000 companies and 100,000 deals it moves 30 families a
  second, so all of them would take half an hour.
- **Unrelated activity can stop `apply`:** a script that adds a rep every 50 ms, at that size, or a program
  that just has rules.csv open for writing. It exits with 2 after `--wait`.
- **A half-written companies.csv that nobody has open can put a rep over capacity,** since the missing
  rows aren't counted. A hard link to it silently keeps the old owners.
- **A journal whose last line is cut short after a whole run stops `plan`, `status` and `apply`.** They
  say that spare.csv is missing, and to run `status` or `apply`, which doesn't help.

## 2027-01-09, of 066c6c1 (the same code, a second review)

This looked where the review above didn't, and doesn't repeat its findings. Tried on the built program:
- 1,000 folders whose ids and reps have NULs, line breaks, quotes and bytes that aren't UTF-8. They had
  1,486 kills, several in a row and also in `status` and `loads`, with edits or a copy of the whole folder
  in between. Every row and count came out right.
- Writers who append, rewrite in place or save by renaming, about 100 times a second. No added row was lost.
- `status` and `flock` during a long `apply`, a closed or full output, odd values of `--wait`, lone CRs,
  changes of permissions, mixed encodings, rules on `owner`, and long tables of rules.

Not tried: real power cuts, and running as anyone but root. Four bugs were found. None moved a wrong family.

### Bugs, worst first

**1. `apply` can make a private customer file readable by everyone, with no warning.** In a copy of
example/ called crm, plan and approve q1, with a umask of 022. Then save companies.csv unchanged during
the move, as an editor that renames does. The delays only make the timing certain:

    chown 1234:1234 crm/companies.csv; chmod 660 crm/companies.csv
    strace -f -o /dev/null -e inject=unlinkat:delay_exit=2s:when=2 -e inject=fsync:delay_exit=200ms \
      ./reassign crm apply q1 &
    until grep -q '"done"' crm/plans/journal.jsonl && [ ! -e crm/plans/spare.csv ]; do sleep .01; done
    mv crm/companies.csv old
    until [ -e crm/plans/spare.csv ]; do sleep .01; done
    cp -p old crm/companies.csv; wait; ls -ln crm/companies.csv

- Right: mode 660 and owner 1234:1234, as both versions had. README.md allows for such editors, and says
  that only owner cells are ever changed.
- Seen: mode 644 and owner root, and `apply` finished every move. Anyone can now read the file, and those
  who kept it can't write to it. deals.csv loses its mode in the same way.
- With no delays, 50,000 companies and 100,000 deals, one save that left the file missing for 5 ms turned
  600 into 644 in 6 of 100 runs.

**2. A `chmod` during `apply` can be silently undone.** With the same folder and plan, and mode 644:

    strace -f -o /dev/null -e inject=renameat2:delay_enter=2s:when=2 ./reassign crm apply q1 &
    sleep 1; chmod 600 crm/companies.csv; wait; ls -l crm/companies.csv

- Right: 600. Nobody's edit is lost (rule 4), and a change to the file's text at that moment is kept.
- Seen: 644 again, and exit code 0. With no delay, on the large folder above, 9 of 60 single `chmod`s at
  random times were lost.

**3. `plan` and `status` take minutes when rules.csv has many rows.** There are 150,000 companies with no
parents or deals, spread evenly over 40,000 zip codes. Under `rep,zip` there's one rule for each code, as
in `r0,10000`, shared among 100 reps who all have room.
- Right: a few seconds. With 100 rules that are ranges of codes, `plan` takes 2.7 s and `status` 1.5 s.
- Seen: 185 s for `plan`, and 177 s for each `status`. With 50,000 companies it's 55 s each. A row for each
  code is the natural way around the long lists that the review above found too costly.
- Fallback rules are slow too. 250 rules `r0,West` to `r249,West`, a capacity of 200 each and 50,000
  unowned companies took `plan` 53 s and 3.9 GB. As one team, those reps take 0.7 s.

**4. `status` and `loads` take minutes after a capacity is lowered.** ann has e000000 to e019999, in region
e, and bob has w000000 to w019999, in region w. The rules are `bob,e` and `ann,w`, under `rep,region`.
Run `plan` with capacities of 40,000, which takes under a second. Then lower ann's to 20,001 and bob's to
20,000.
- Right: all 40,000 moves are still valid, and that takes about a second. It's 0.16 s before the edit.
- Seen: the right answer, after 233 s for `status` and 222 s for `loads`. Bug 3 of the review above has
  the same shape, but is in `plan`, which is fast here.

### For the owner to decide

Each was seen, and could hurt a user. README.md or NOTES.md allows most of them.

Plans:
- **With rules on `owner`, a follow-up can reverse the approved plan.** `bob,ann` and `ann,bob` trade two
  books. core was overtaken, and q1-followup-1 gave it to ann. `apply q1` then offered q1-followup-2,
  which gives it back to bob. An old copy of deals.csv also gets a follow-up that returns whole families.
- **With just `bob,ann`, nothing mends a family after an old copy of deals.csv.** acme is with bob and its
  deals aren't. No rule matches it now, so neither a follow-up nor a new plan has a move for it.
- **A rule that was passed over can still block a move.** bob was full, so acme was to go to dee, whose
  rule only tests the region. Its employees changed from `5200` to `"5,200"`, and the move was overtaken:
  "the rules now choose nobody". Any number there gives dee, and README.md says that bob's rule is left out.
- **A second choice can take the room that a first choice was waiting for.** Family a's second choice
  freed a place with xi. b took it as its second choice, though its third had room. c, whose only choice
  was xi, was left.
- **A rep who is over capacity can't be given a deal at their own company,** though deals don't count. One
  unrelated company put ann over, so that move was overtaken, and the family stayed split.
- **A plan that's removed and drafted again keeps the old approval's file.** `loads` then refuses it as
  "edited since it was approved", though it's meant to be looked at before approval.

Text:
- **A no-break space, as pasted from a web page, counts as text.** After `Won`, it made a won deal change
  hands. After the heading `hold`, it lifted every hold. Alone in a hold cell, it gives "on hold ( )".
- **Files in different encodings can put a rep over capacity.** José had two companies in a Latin-1
  companies.csv, and a capacity of 2 in a UTF-8 reps.csv. `apply` gave him a third and exited with 0. A
  rule for `Zürich` didn't match. Only `loads` shows that there are two Josés.
- **A space after a closing quote stops every move,** as in `"1,000" ` at the end of a closed deal's row,
  though NOTES.md says that spaces around a cell are ignored.

Running:
- **Root's `apply` replaces a read-only customer file.** NOTES.md says that such a file stops it.
- **Plans are readable by everyone when the customer files aren't.** With those at mode 600, q1.json was
  644. It has the companies' names, owners and open deals, and the fields that the rules tested.
- **If the folder is replaced during `apply`, it goes on in the old one.** After `mv crm crm.old` and a new
  crm, it said that every move was finished and exited with 0. Nothing had moved in crm.
