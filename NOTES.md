# Notes

## Rules that must always hold
1. Nothing moves unless it's in the plan that was approved, exactly as it was approved. So no move goes to
   anyone but the approved rep, not even to a teammate.
2. Nothing moves unless the facts recorded for that move are still true.
3. A parent, its subsidiaries and their open deals move together or stay together.
4. Nobody's edit is lost, and an edit to an unrelated field never blocks a move.
5. No move puts a rep over capacity.
6. After any interruption, the user is told truly which moves are finished, and none is made twice. A move
   is never called finished unless its companies did reach the approved rep.
7. An interruption alone doesn't change which families move. If nobody edits the files, `apply` leaves each
   rep with the count that `loads` foretold, however often it's interrupted.
8. `apply` never exits with 0 while one of the plan's moves is undone.
9. A plan never takes a family from its top parent's owner while that rep is on its first rule's team
   and has room for all of it.
10. A company's owner is never changed while it's on hold. If nothing is on hold, a `hold` column changes
    no answer.
11. A customer file that `apply` replaces keeps the mode and owner that other people last gave it. The
    exception is a user who isn't root, since Linux only lets root give a file away. A colleague's file
    becomes that user's, and if they aren't in its group, it loses that too and its mode is narrowed.
    Refusing would let any colleague's save block every move, against rule 4.
12. A follow-up never moves a family just because it has reached its approved rep. The exception is a
    move by a later rule, since only the family's first rule is compared. Take `cy,`, `bob,ann` and
    `ann,bob` under `rep,owner`. If cy fills up after approval, q1-followup-1 gives ann's family to bob.
    Its first rule is still cy's, so `apply q1` then offers to give it back.

## Other rules

### Reading the files
- Headings and stages ignore case, as the words in rules do, but only for ASCII letters. Ids, reps, teams
  and the prefix `team:` don't. Names are put in order by their bytes, so `Zoe` comes before `ann`.
- A line whose cells are all blank counts as empty however many it has, and even above the header.
- A row is ignored, and kept as it's written, if its id, owner and parent (for a deal, company) are all
  blank, or in reps.csv if its rep is blank.
- A quote is an ordinary character in a cell that doesn't begin with one, even if only a space comes
  before it. So the stage ` "won"` counts as open.
- A command stops at any other blank id, a repeated id, an unclosed quote, anything after a closing quote,
  a wrong number of cells, a capacity that's neither blank nor a whole number, or a file that's a symbolic
  link.
- A command stops if a needed column is missing or repeated, including one that any rule tests. A second
  `hold` column stops it even if both are blank. A second `team` column only does if a rule names a team,
  and otherwise `loads` shows the first.

### Rules and capacity
- A rule's cell with three dots in a row is refused, like any other bad range. `10-99` is a word, and
  `East|` matches a blank too.
- A blank field is in no range. A field that isn't a plain number of up to four decimal places stops
  the rules at the first one that depends on it, and the family is listed if no earlier rule took it.
- Capacity counts each subsidiary as one company, and doesn't count deals.
- A rep who isn't in reps.csv, or whose capacity is blank, has no capacity. `plan` refuses a rule that
  names one. To every other command, and in a follow-up, such a rep or an empty team just has no room.
- Room is judged when a family is placed, and the plan never goes back. So two full reps can't trade
  families, and a rep who is over capacity loses families to later choices until they're within it. They
  may lose a small family, and then a large one whose going would have left room for the first.
- "No room with" lists each choice that was passed over, so two rules for one team list it twice. Passing
  over the top parent's owner doesn't pass over their team.
- In a rule or after "no room with", `team:west` always means the team. So a rep whose name begins with
  `team:` can't be named by a rule, and is on no team.

### Holds and broken families
- A hold stops its family even if the held company is already with the new rep. Each held company is
  listed under its own id, whatever the rules say, in order of id among the other families that are left.
  The rest of its family gets no line, and isn't counted as matching no rule.
- An overtaken move gives each hold on a company that it recorded. A held company that has since joined
  the family is only said to have joined.
- A hold doesn't keep a move from being undone, or a deal that moved ahead from being taken back.
- A company whose chain of parents loops or leads out of the file is left as it is, and listed for that,
  even if it's on hold.
- Just before their line of counts, `status` and `apply` warn of every company whose parent, and then
  every open deal whose company, is neither blank nor in companies.csv, each in order of id.

### Plans and approvals
- A plan's name has only letters, digits, - and _. A saved plan is never replaced, and goes on showing the
  facts and holds as they were. One that has been edited to move a family twice is refused.
- A plan shows each tested field beside its rule's cell, as in `employees is 5200 (1000..)`. An
  overtaken move's reason names only the fields that fail. One that fails though it hasn't changed is
  given as `id is "001Gv7qj", which doesn't match 001Gv7qJ`.
- Anyone who can write to the folder can approve. Approving again keeps the first approver, unless
  the file has been edited. It then counts as a new plan with no finished moves, so those that were
  made are listed as overtaken.

### Applying and following up
- Only one `apply` runs in a folder at a time, and a second is refused.
- `apply` looks for its next move from just after the plan's latest finished one, and then around from
  the top. That decides between two moves that want the same room.
- Neither being overtaken nor being undone is final, and each lasts only as long as its cause. A move is
  undone even if it was a later plan that gave something back to the recorded owner.
- A follow-up isn't saved if it has no moves, or if it has the same ones as an earlier follow-up that
  hasn't moved anything, with the same values and cells. So if acme grows while q1-followup-1 is waiting,
  `apply q1` offers q1-followup-2, though the first is still valid.
- A family can be redirected whichever of the plan's moves recorded its top parent, even a finished one,
  or as a subsidiary. It is so even if both first rules name one rep, or the family is all with its
  approved rep. Both owners are tried with today's rules and fields. The rules for a rep or team in the
  move's "no room with" are only left out if the recorded owner would still meet one of them.

### After an interruption
- A deal that moved ahead of its family is taken back even if it has closed since. The run that moved it
  takes it back even if companies.csv can't be read, but a later one needs that file.
- If the spare has been written to since a kill, a move whose plan has been edited or removed isn't
  finished, and a plan or a companies.csv that can't be read stops the command. If the spare is a version
  of deals.csv, it counts as the one with the deals moved only if it has all of them with the new rep.
- A last line of the journal that a crash could have torn is dropped. Any other line that can't be
  read stops `plan`, `status`, `loads` and `apply`, and is left as it is.
