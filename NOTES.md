# Notes

## Open questions
- **Should `"Bolt" Foods` in a name stop every move?** It does, since the cell begins with a quote and
  has text after the closing one. It could be read as it's written.
- **Is a cell such as ` "won"`, with a space before its quote, quoted?** No. The quotes are part of its
  value, so that stage counts as open.
- **Should a harmless change draft another follow-up?** It does. If acme grows while q1-followup-1 is
  waiting, `apply q1` offers q1-followup-2, with today's value, though the first is still valid.

## Rules that must always hold
1. Nothing moves unless it's in the plan that was approved, exactly as it was approved.
2. Nothing moves unless the facts recorded for that move are still true.
3. A parent, its subsidiaries and their open deals move together or stay together.
4. Nobody's edit is lost, and an edit to an unrelated field never blocks a move.
5. No move puts a rep over capacity.
6. After any interruption, I'm told truly which moves are finished, and none is made twice.
7. An interruption alone doesn't change which families move.
8. `apply` never exits with 0 while one of the plan's moves is undone.

## Other rules
- The customer files are two CSV files in a folder, companies.csv and deals.csv, which other people
  and programs go on editing.
- Headings, stages and the words in rules ignore ASCII case. Ids and reps don't. Spaces around a cell
  and rows that are all blank are ignored.
- A quote is an ordinary character in a cell that doesn't begin with one.
- A row is ignored, and kept as it's written, if its id, owner and parent (for a deal, company) are all
  blank, or in reps.csv if its rep is blank.
- Any other blank id stops the command. So does a repeated id, an unclosed quote, text after a closing
  quote, a wrong number of cells, or a needed column that's missing or repeated, including one that
  any rule tests. So does a file that's a symbolic link, and for `apply`, a customer file that's
  read-only.
- A company whose chain of parents loops or leads out of the file is left as it is, and listed. A deal
  whose company isn't in the file is left as it is too.
- Just before their line of counts, `status` and `apply` warn of every company whose parent, and then
  every open deal whose company, is neither blank nor in companies.csv, each in order of id.
- A rule's cell with three dots in a row is refused, like any other bad range. `10-99` is a word, and
  `East|` matches a blank too.
- A blank field is in no range. A field that isn't a plain number of up to four decimal places stops
  the rules at the first one that depends on it, and the family is listed if no earlier rule took it.
- Capacity counts companies, with each subsidiary as one. Deals don't count. A change to a capacity
  only overtakes a move if there's no longer room.
- Two full reps can't trade families, since a run may stop after the first half of the trade.
- "No room with bob" isn't an assumption, though the plan prints it. If bob has room by Monday, the
  family still goes to the rep who was approved.
- Families are placed in order of id, and every first choice is tried before any second choice.
- A rep who is over capacity loses families to later rules, until they're within it.
- A rep who isn't in reps.csv, or whose capacity is blank, has no capacity. `plan` refuses a rule that
  names one. After that, such a rep just has no room. Any other capacity that isn't a whole number
  stops the command.
- A plan's name has only letters, digits, - and _, and a saved plan is never replaced.
- A plan that has been edited to move a family twice is refused.
- An approval is for the plan's file as it is when `approve` runs, which may not be as it was when it
  was reviewed. A follow-up plan needs its own.
- Anyone who can write to the folder can approve. Approving again keeps the first approver, unless
  the file has been edited. It then counts as a new plan with no finished moves, so those that were
  made are listed as overtaken.
- `apply` looks for its next move from just after the plan's latest finished one, and then around from
  the top. That decides between two moves that want the same room.
- A plan shows each tested field beside its rule's cell, as in `employees is 5200 (1000..)`. An
  overtaken move's reason names only the fields that fail.
- Being overtaken isn't final. If the edit is undone, the move is valid again.
- Nor is being undone. It lasts while something that the move handed over is back with the recorded
  owner, even if a later plan put it there. A change to a third rep alone isn't an undoing.
- `apply` drafts the follow-up once no valid move is left. It covers the companies of the overtaken
  and undone moves, in whichever families they're in now. It isn't saved if it has no moves, or if it
  has the same ones as an earlier follow-up that hasn't moved anything, with the same values and cells.
- A deal that moved ahead of its family is taken back even if it has closed since. It stays if
  somebody has given it to a third rep, or has moved its company after it by hand. The run that
  moved it takes it back even if companies.csv can't be read, but a later one needs that file.
- A last line of the journal that a crash could have torn is dropped. Any other line that can't be
  read stops `plan`, `status` and `apply`, and is left as it is.
- Only one `apply` runs in a folder at a time, and a second is refused.
