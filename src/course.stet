// The moves that a plan will make if nobody edits the files. It's only for claims: `status` is
// proved to foretell this course, and `apply` to follow it.
part proofs/course

import ./customers
import ./plan { Move }
import ./profile { Profile }
import ./progress { Progress }
import ./recheck { assumptions_hold }
import ./rules
import ./world { World }

// The first position that's ready, looking from `start` and then around from the top.
pub spec fn first_from(ready: [Bool], start: Int) -> Int? {
  claim if result is some(at) { ready.get(at) == true } else { not ready.has(true) }

  range_list(0, ready.size).find_where(at => at >= start and ready[at]) else ready.find(true)
}

pub spec fn ready_moves(moves: [Move], waiting: [Bool], world: World, made: [Move]) -> [Bool] {
  range_list(0, moves.size)
    .map(at => waiting.get(at) == true and assumptions_hold(moves[at], world, made))
}

// The moves that follow those in `made`.
pub spec fn onward(
  moves: [Move],
  waiting: [Bool],
  start: Int,
  world: World,
  made: [Move],
) -> [Move] {
  decreases waiting.count(is_waiting => is_waiting)

  at = first_from(ready_moves(moves, waiting, world, made), start) else return []
  [moves[at]] + onward(moves, waiting.with_item_at(at, false), at + 1, world, made + [moves[at]])
}

pub spec fn unfinished(moves: [Move], finished: Set<Text>) -> [Bool] {
  moves.map(move => not finished.has(move.family.top))
}

pub spec fn of(moves: [Move], progress: Progress, world: World) -> [Move] {
  onward(moves, unfinished(moves, progress.finished), progress.place_in(moves), world, [])
}

// Once the course's first move has been made and recorded, what's left is the rest of that course.
// So it doesn't matter whether the same run goes on, or another starts from the files and the
// journal.
pub proof fn goes_on(
  moves: [Move],
  move: Move,
  was: World,
  before: Progress,
  now: World,
  after: Progress,
) {
  require plan.moves_each_once(moves), of(moves, before, was).first() == move
  require now.is_after(was, move), after.is_after(before, move.family.top)
  claim of(moves, before, was) == [move] + of(moves, after, now)

  spec waiting = unfinished(moves, before.finished)
  if first_from(ready_moves(moves, waiting, was, []), before.place_in(moves)) is some(at) {
    prove moves[at] == move and recheck.assumptions_hold(move, was, [])
    prove after.place_in(moves) == at + 1
    prove unfinished(moves, after.finished) == waiting.with_item_at(at, false)
    world.loads_change(now.companies, was.companies, move.family, move.to)
    prove every other in moves {
      if other.family.top != move.family.top {
        recheck.facts_hold(other, now) == recheck.facts_hold(other, was)
      }
    } by {
      other_facts_stay(now, was, move, other)
    }

    same_onward(moves, waiting.with_item_at(at, false), at + 1, now, was, move, [])
  }
}
