# Reviews

## 2027-01-09, of 361ad89 (holds)

Tried on the built program:
- 888 runs of `apply` with a kill, Ctrl-C, EIO or ENOSPC at each write, sync, exchange and removal, then
  a hold, a lower capacity, an unrelated edit or nothing, and then `status` and `apply`. All were right.
- 1,500 random files with holds, odd quoting, line ends and bytes that aren't UTF-8. Each came out right,
  byte for byte.
- A hold saved just before an exchange, `status` and a second `apply` during a run, `nohup`, links, files
  cut short, odd numbers, a file's owner and ACL, and plans of up to 200,000 moves.

Not tried: real power cuts, and a writer who is another user. Three bugs were found, none in holds.

### Bugs, worst first

**1. A move that was never made is recorded as finished, and its family is left split.** In a copy of
example/ called crm, plan and approve q1. Kill `apply` just before it exchanges companies.csv, and then
make a search and replace in every CSV file under the folder:

    strace -f -o /dev/null -e inject=renameat2:signal=KILL:when=2 ./reassign crm apply q1
    sed -i 's/555-0101/555-0199/' crm/*.csv crm/plans/*.csv
    ./reassign crm status q1

- Right: acme's companies never moved, so the move isn't finished and d1 and d2 go back (rules 3 and 6).
  Only a phone number changed, so it's still valid. If the tool can't tell, it should say so.
- Seen: `status` says that companies.conflict.csv "has an edit that companies.csv lacks". The only
  difference is the tool's own move. With that file removed, it prints "Finished, but changed since:
  acme" and "1 finished". acme is with ann and acme-uk with cy, but d1 and d2 stay with bob. `apply q1`
  never makes the move or takes them back, so it needs a follow-up and a new approval.
- The edit has to reach plans/spare.csv, which README.md only says not to remove. On a large folder, 16
  of 20 kills at random times left that file.

**2. A line of spaces blocks every move.** Approve a plan, and run `printf ' \n' >> crm/deals.csv`.
companies.csv does the same, also with a tab or with `,,`.
- Right: the moves are made, as they are after an empty line. NOTES.md says that spaces around a cell
  and rows that are all blank are ignored, and an unrelated edit never blocks a move (rule 4).
- Seen: `status` and `apply` exit with 2: "deals.csv: line 6: a row has a different number of cells than
  the header". Most editors show that line as empty. If it's added to companies.csv after a kill, deals
  that went ahead aren't taken back until it's removed.

**3. `plan` takes minutes when two nearly full teams trade territories.** Teams e and w each have 50 reps,
who each own 400 companies and have a capacity of 400, except for one with 401. Team e's companies are
e000000 to e019999, in region e, and team w's likewise. None has a parent or a deal. The rules are
`team:w,e` and `team:e,w`, under `rep,region`.
- Right: 40,000 moves in about a second. With the ids written as 000000e and 000000w, it takes 0.25 s.
- Seen: 255 s, and the folder is locked meanwhile. It's 69 s with half the companies, 54 s with five
  spare places, and 6 s with 50. Two single reps who trade 100,000 companies each take 173 s.

### For the owner to decide

Each was seen, and could hurt a user. README.md or NOTES.md allows most of them.

Holds:
- **Renaming the `hold` column lifts every hold, with no warning.** bolt was held after approval, the
  heading became `hold reason`, and `apply` moved bolt and exited with 0.
- **A hold that's saved from an old copy leaves the family split.** Somebody opens companies.csv before
  `apply`, and saves a hold on bolt after it. bolt is back with ann, but its deal stays with bob. `apply`
  exits with 1, but doesn't mention the deal, and no follow-up mends it while the hold lasts.
- **A held company moves if two edits fall on either side of the exchange.** The hold ends up in
  companies.conflict.csv. The error doesn't say that a held company has changed hands.
- **A held subsidiary under a mistyped parent doesn't stop its family.** `apply` warns, and exits with 0.
- **A follow-up that's offered again keeps its old "Left as it is" lines.** `apply` listed a new hold, but
  `show q1-followup-1`, which the approver reads, didn't.

After a kill, with a family's deals ahead of its companies:
- **`status` can split a family that somebody finished by hand.** acme-uk was already with bob, and its
  deal d2 was with cy. After the kill, acme was given to bob by hand, so he had everything. `status` gave
  d2 back to cy, and didn't say so.
- **If deals.csv is cut short when `status` runs, the deals are never taken back.** Once the whole file
  was back, they stayed with bob, and the move was overtaken by the tool's own change.
- **A deal that the new rep has since won goes back to the old rep,** with no word of it.

Plans:
- **A rule on `id` ignores case, though ids don't.** A rule for `001Gv7qJ` also moved `001Gv7qj`, another
  company. Some CRMs give out such ids. NOTES.md can be read either way.
- **A new rule is ignored if it names a rep who was passed over.** cy was full on Friday. By Monday cy had
  room and a first rule just for bolt, which still went to bob.
- **`approve` takes a plan that was edited after it was reviewed.** A move's rep was changed by hand, and
  `approve` printed only the number of moves.
- **Long lists in rules make huge plans,** since each move repeats its rule's cell. With 20 reps of 2,000
  zip codes each and 100,000 companies, `plan` used 10 GB of memory, and saved and printed 1.2 GB.

Running:
- **`apply` is slow on large files.** With 50,000 companies and 100,000 deals it moves 30 families a
  second, so all of them would take half an hour.
- **Unrelated activity can stop `apply`:** a script that adds a rep every 50 ms, at that size, or a program
  that just has rules.csv open for writing. It exits with 2 after `--wait`.
- **A half-written companies.csv that nobody has open can put a rep over capacity,** since the missing
  rows aren't counted. A hard link to it silently keeps the old owners.
- **A journal whose last line is cut short after a whole run stops `plan`, `status` and `apply`.** They
  say that spare.csv is missing, and to run `status` or `apply`, which doesn't help.
