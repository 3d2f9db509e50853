# Notes

## Rules that must always hold
1. Nothing moves unless it's in the plan that was approved, exactly as it was approved.
2. Nothing moves unless the facts recorded for that move are still true.
3. A parent, its subsidiaries and their open deals move together or stay together.
4. Nobody's edit is lost, and an edit to an unrelated field never blocks a move.
5. No move puts a rep over capacity.
6. After any interruption, I'm told truly which moves are finished, and none is made twice.
7. An interruption alone doesn't change which families move.
8. `apply` never exits with 0 while one of the plan's moves is undone.
9. A plan never takes a family from its top parent's owner while that rep is on its first rule's team
   and has room for all of it.
10. No move goes to anyone but the approved rep, not even to a teammate.
11. If nobody edits the files, `apply` leaves each rep with the count that `loads` foretold, however
    often it's interrupted.
12. A company's owner is never changed while it's on hold.
13. If nothing is on hold, a `hold` column changes no answer.
14. A customer file that `apply` replaces keeps the mode and owner that other people last gave it. The
    exception is a user who isn't root, since Linux only lets root give a file away. A colleague's file
    becomes that user's, and if they aren't in its group, it loses that too and its mode is narrowed.
    Refusing would let any colleague's save block every move, against rule 4.
15. A move is never called finished unless its companies did reach the approved rep.
16. A follow-up never moves a family just because it has reached its approved rep. The exception is a
    move by a later rule, since only the family's first rule is compared. Take `cy,`, `bob,ann` and
    `ann,bob` under `rep,owner`. If cy fills up after approval, q1-followup-1 gives ann's family to bob.
    Its first rule is still cy's, so `apply q1` then offers to give it back.

## Other rules
- The customer files are two CSV files in a folder, companies.csv and deals.csv, which other people
  and programs go on editing.
- Headings, stages and the words in rules ignore ASCII case, except for a word under `id`. Ids, reps,
  teams and the prefix `team:` don't. Spaces around a cell are ignored, but not after a closing quote.
- A line whose cells are all blank counts as empty however many it has, and even above the header.
- A quote is an ordinary character in a cell that doesn't begin with one, even if only a space comes
  before it. So the stage ` "won"` counts as open.
- A row is ignored, and kept as it's written, if its id, owner and parent (for a deal, company) are all
  blank, or in reps.csv if its rep is blank.
- Any other blank id stops the command. So does a repeated id, an unclosed quote, anything after a
  closing quote, even a space, a wrong number of cells, or a needed column that's missing or repeated,
  including one that any rule tests. So does a file that's a symbolic link. A read-only customer file
  stops `apply`, unless it's run by root, who replaces the file.
- A second `team` column in reps.csv only stops the command if a rule names a team. Otherwise `loads`
  shows the first.
- A company is on hold while its cell under `hold` isn't blank. Any text counts, even `no`, and is given
  as the reason. A second `hold` column stops any command that reads companies.csv, even if both are blank.
- A hold stops its whole family, even if the held company is a subsidiary, or is already with the new
  rep. Each held company is listed under its own id, and the rest of its family gets no line.
- A plan or a follow-up lists every held company of the families that it covers, whatever the rules say,
  in order of id among the other families that are left. Such a family isn't counted as matching no rule.
- A hold on any company that a move recorded overtakes it, in an older plan too. Each such hold is
  given, in place of any other reason. A held company that has since joined the family is only said to
  have joined.
- A hold doesn't affect a finished move, and doesn't keep one from being undone. Nor does it keep a
  deal that moved ahead of its family from being taken back.
- Clearing a hold adds no move to a saved plan, which goes on showing the hold as it was.
- A company whose chain of parents loops or leads out of the file is left as it is, and listed for that,
  even if it's on hold. A deal whose company isn't in the file is left as it is too.
- Just before their line of counts, `status` and `apply` warn of every company whose parent, and then
  every open deal whose company, is neither blank nor in companies.csv, each in order of id.
- A rule's cell with three dots in a row is refused, like any other bad range. `10-99` is a word, and
  `East|` matches a blank too.
- A blank field is in no range. A field that isn't a plain number of up to four decimal places stops
  the rules at the first one that depends on it, and the family is listed if no earlier rule took it.
- Capacity counts companies, held or not, with each subsidiary as one. Deals don't count. A change to a
  capacity only overtakes a move if there's no longer room.
- Two full reps can't trade families, since a run may stop after the first half of the trade.
- "No room with bob" isn't an assumption, though the plan prints it. If bob has room by Monday, the
  family still goes to the rep who was approved. Nor is "no room with team:west", who is least full, or
  who else is on the team.
- "No room with" lists each choice that was passed over, so two rules for one team list it twice.
- A rule that was passed over can still overtake the move, if it needs a number that can't be read.
- Passing over the top parent's owner doesn't pass over their team.
- Families are placed in order of id, and every first choice is tried before any second choice.
- A team's rule gives the top parent's owner as a choice, if they're on the team, and then the team.
- That owner has to have room when the family is placed, counting the plan's earlier moves. So a rep who
  is over capacity may lose a small family, and then a large one whose going would have left room for
  the first. The plan doesn't go back and return it.
- In a rule or after "no room with", `team:west` always means the team. So a rep whose name begins with
  `team:` can't be named by a rule, and is on no team.
- Names are put in order by their bytes, so `Zoe` comes before `ann`.
- A rep who is over capacity loses families to later choices, until they're within it.
- A rep who isn't in reps.csv, or whose capacity is blank, has no capacity. `plan` refuses a rule that
  names one, or names their team or a team that has nobody. After that, such a rep or an empty team
  just has no room, in a follow-up too. Any other capacity that isn't a whole number stops the command.
- A plan's name has only letters, digits, - and _, and a saved plan is never replaced.
- A plan that has been edited to move a family twice is refused.
- An approval is for the plan's file as it is when `approve` runs, which may not be as it was when it
  was reviewed. A follow-up plan needs its own.
- Anyone who can write to the folder can approve. Approving again keeps the first approver, unless
  the file has been edited. It then counts as a new plan with no finished moves, so those that were
  made are listed as overtaken.
- `apply` looks for its next move from just after the plan's latest finished one, and then around from
  the top. That decides between two moves that want the same room.
- A plan shows each tested field beside its rule's cell, as in `employees is 5200 (1000..)`. An
  overtaken move's reason names only the fields that fail. One that fails though it hasn't changed is
  given as `id is "001Gv7qj", which doesn't match 001Gv7qJ`.
- Being overtaken isn't final. If the edit is undone, the move is valid again.
- Nor is being undone. It lasts while something that the move handed over is back with the recorded
  owner, even if a later plan put it there. A change to a third rep alone isn't an undoing.
- `apply` drafts the follow-up once no valid move is left. It covers the companies of the overtaken
  and undone moves, in whichever families they're in now. It isn't saved if it has no moves, or if it
  has the same ones as an earlier follow-up that hasn't moved anything, with the same values and cells.
  So if acme grows while q1-followup-1 is waiting, `apply q1` offers q1-followup-2, though the first is
  still valid.
- A follow-up leaves a family for its change of owner whichever of the plan's moves recorded its top
  parent, even a finished one, or as a subsidiary. It does so even if both first rules name one rep,
  or the family is all with its approved rep. Both owners are tried with today's rules and fields.
- For that, a move passed over every rule for a rep or team in its "no room with", so long as the
  recorded owner would still meet one of them. Otherwise only the new owner brings them up, so they count.
- A deal that moved ahead of its family is taken back even if it has closed since. It stays if
  somebody has given it to a third rep, or has moved its company after it by hand. The run that
  moved it takes it back even if companies.csv can't be read, but a later one needs that file.
- If spare.csv has been written to since a kill, a move whose plan has been edited or removed isn't
  finished, and a plan or a companies.csv that can't be read stops the command. If the spare is a version
  of deals.csv, it counts as the one with the deals moved only if it has all of them with the new rep.
- A last line of the journal that a crash could have torn is dropped. Any other line that can't be
  read stops `plan`, `status`, `loads` and `apply`, and is left as it is.
- Only one `apply` runs in a folder at a time, and a second is refused.
