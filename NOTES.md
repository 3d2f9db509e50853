# Notes

## Open questions
SPEC.md is a short brief, so these were decided without the owner.

- **What are the customer files?** They're taken to be two CSV files in a folder, companies.csv and
  deals.csv, which other people and programs go on editing.
- **Is an edit relevant if it wouldn't change the decision?** It is if the approver saw that value as
  a reason. So a parent that grows from 1,200 to 1,250 employees is overtaken if its rule tests
  `employees`, though the rule still matches. A capacity only matters when there's no longer room.
- **What does capacity count?** Companies, with each subsidiary counting as one. Deals don't count.
- **May two full reps trade families?** No. Families move one at a time, and a run may stop after
  any of them, so the first half of the trade would leave a rep over capacity.
- **Does a follow-up plan need its own approval?** Yes.

## Rules that must always hold
1. Nothing moves unless it's in the plan that was approved, exactly as it was approved.
2. Nothing moves unless the facts recorded for that move are still true.
3. A parent, its subsidiaries and their open deals move together or stay together.
4. Nobody's edit is lost, and an edit to an unrelated field never blocks a move.
5. No move puts a rep over capacity.
6. After any interruption, I'm told truly which moves are finished, and none is made twice.
