# Notes

## Open questions
SPEC.md is a short brief, so these were decided without the owner.

- **What are the customer files?** They're taken to be two CSV files in a folder, companies.csv and
  deals.csv, which other people and programs go on editing.
- **Is an edit relevant if it wouldn't change the decision?** It is if the approver saw that value as
  a reason. So a parent that grows from 1,200 to 1,250 employees is overtaken if its rule tests
  `employees`, though the rule still matches. A capacity only matters when there's no longer room.
- **What does capacity count?** Companies, with each subsidiary counting as one. Deals don't count.
- **May two full reps trade families?** No. Families move one at a time, and a run may stop after
  any of them, so the first half of the trade would leave a rep over capacity.
- **Does a follow-up plan need its own approval?** Yes.
- **Is "no room with bob" an assumption?** No, though the plan prints it. If bob has room by Monday,
  the family still goes to the rep who was approved. It could be overtaken instead.
- **Should a mistake in an unrelated row stop every move?** It does, until it's mended: a stray
  quote, a totals row with no id, a new rep with no capacity, or a renamed column that any rule
  tests. Rows that can't be read could be skipped, but one might belong to the family.
- **May a family move without a row that mistypes its id?** Yes. If a subsidiary or an open deal is
  added under `ACME` and not `acme`, `apply` leaves it behind and says nothing. It could warn, or stop.
- **Is a move finished if an old copy has undone it?** Yes. It's listed as changed since, but `apply`
  exits with 0 and drafts no follow-up, even if that left its deals and companies with different reps.
- **Should a plan that's edited and approved again keep its finished moves?** It doesn't, so they're
  listed as overtaken.
- **What does an approval vouch for?** The file as it is when `approve` runs, which may not be as it
  was when it was reviewed. `show` could print a digest for `approve` to ask for.
- **Should likely typos in a rule be refused?** They're taken as written: `0...99` is 0 to 0.99,
  `10-99` is a word, and `East|` matches a blank too.

## Rules that must always hold
1. Nothing moves unless it's in the plan that was approved, exactly as it was approved.
2. Nothing moves unless the facts recorded for that move are still true.
3. A parent, its subsidiaries and their open deals move together or stay together.
4. Nobody's edit is lost, and an edit to an unrelated field never blocks a move.
5. No move puts a rep over capacity.
6. After any interruption, I'm told truly which moves are finished, and none is made twice.
7. An interruption alone doesn't change which families move.

## Other rules
- Headings, stages and the words in rules ignore ASCII case. Ids and reps don't. Spaces around a cell
  and rows that are all blank are ignored.
- A file that isn't valid CSV, lacks a needed column or has it twice, or has a blank or repeated id
  stops the command. So does a file that's a symbolic link, and for `apply`, a customer file that's
  read-only.
- A company whose chain of parents loops or leads out of the file is left as it is, and listed. A deal
  whose company isn't in the file is ignored.
- A blank field is in no range. A field that isn't a plain number of up to four decimal places stops
  the rules at the first one that depends on it, and the family is listed if no earlier rule took it.
- Families are placed in order of id, and every first choice is tried before any second choice.
- A rep who is over capacity loses families to later rules, until they're within it.
- `plan` refuses a rule whose rep isn't in reps.csv. After that, such a rep just has no room.
- A plan's name has only letters, digits, - and _, and a saved plan is never replaced.
- A plan that has been edited to move a family twice is refused.
- Anyone who can write to the folder can approve. Approving again keeps the first approver, unless
  the file has been edited, and then it counts as a new plan with no finished moves.
- `apply` looks for its next move from just after the plan's latest finished one, and then around from
  the top. That decides between two moves that want the same room.
- Being overtaken isn't final. If the edit is undone, the move is valid again.
- `apply` drafts the follow-up once no valid move is left. It covers the overtaken moves' companies,
  in whichever families they're in now. It isn't saved if it has no moves, or if it has the same ones
  as an earlier follow-up that hasn't moved anything.
- A deal that moved ahead of its family is taken back even if it has closed since. It stays if
  somebody has given it to a third rep, or has moved its company after it by hand. The run that
  moved it takes it back even if companies.csv can't be read, but a later one needs that file.
- A last line of the journal that a crash could have torn is dropped. Any other line that can't be
  read stops `plan`, `status` and `apply`, and is left as it is.
- Only one `apply` runs in a folder at a time, and a second is refused.
