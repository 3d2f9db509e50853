// The moves that a plan will make if nobody edits the files. It's only for claims: `status` is
// proved to foretell this course, and `apply` to follow it.
import ./plan { Move }
import ./progress { Progress }
import ./recheck { assumptions_hold }
import ./world { World }

// The first position that's ready, looking from `start` and then around from the top.
pub spec fn first_from(ready: [Bool], start: Int) -> Int? {
  claim if result is some(at) { ready.get(at) == true } else { not ready.has(true) }

  range_list(0, ready.size).find_where(at => at >= start and ready[at]) else ready.find(true)
}

pub spec fn ready_moves(moves: [Move], waiting: [Bool], world: World, made: [Move]) -> [Bool] {
  range_list(0, moves.size)
    .map(at => waiting.get(at) == true and assumptions_hold(moves[at], world, made))
}

// The moves that follow those in `made`.
pub spec fn onward(
  moves: [Move],
  waiting: [Bool],
  start: Int,
  world: World,
  made: [Move],
) -> [Move] {
  decreases waiting.count(is_waiting => is_waiting)

  at = first_from(ready_moves(moves, waiting, world, made), start) else return []
  [moves[at]] + onward(moves, waiting.with_item_at(at, false), at + 1, world, made + [moves[at]])
}

pub spec fn unfinished(moves: [Move], finished: Set<Text>) -> [Bool] {
  moves.map(move => not finished.has(move.family.top))
}

pub spec fn of(moves: [Move], progress: Progress, world: World) -> [Move] {
  onward(moves, unfinished(moves, progress.finished), progress.place_in(moves), world, [])
}

pub proof fn is_first_from(ready: [Bool], start: Int, at: Int) {
  require 0 <= at < ready.size, ready[at]
  require every other, is_ready in ready {
    if is_ready {
      if at >= start { other < start or other >= at } else { at <= other < start }
    }
  }

  claim first_from(ready, start) == at
}
