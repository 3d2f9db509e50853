// How far a plan has got. This is all that a run knows of the moves before it, whether it made them
// itself or has been resumed, so an interruption can't change what it does next.
import ./plan { Move }

pub type Progress {
  // The top parents of the families that have moved.
  pub readonly finished: Set<Text> = Set(),
  // The one that moved last.
  pub readonly latest: Text? = none,
}

pub fn Progress.new() -> Progress { Progress {} }

pub spec fn Progress.is_after(self, was: Progress, top: Text) -> Bool {
  @latest == top and every id: Text { @finished.has(id) == (id == top or was.finished.has(id)) }
}

pub fn Progress.add(edit self, top: Str) {
  claim @is_after(old self, top)

  @finished.add(top)
  @latest = top
}

// Where to look for the next move, which is just after the latest.
pub spec fn Progress.place_in(self, moves: [Move]) -> Int {
  (moves.find_where(move => move.family.top == @latest) else -1) + 1
}

pub fn Progress.position(self, moves: [Move]) -> Size {
  claim result == @place_in(moves)

  at = moves.find_where(move => move.family.top == @latest) else return 0
  at + 1
}
