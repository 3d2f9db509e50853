// Decides whether what a move assumed is still true.
import ./capacity { Capacity }
import ./customers { Family }
import ./plan { Fact, Move }
import ./world { World }

// What's true now of the things that a move assumed. Nothing else in the files can block it.
pub data Present {
  family: Family?,
  // A fact whose column is gone is left out.
  facts: List<Fact>,
  // The first rep that the rules name, apart from those whom the plan passed over.
  choice: Text?,
}

pub type Obstacle = family_changed | facts_changed | rules_changed | no_room

pub fn observe(move: Move, world: World) -> Present {
  top = move.family.top
  family = world.family(top) else return Present { family: none, facts: [], choice: none }
  facts = move.facts.filter_map(fact => Fact {
    column: fact.column,
    value: try world.companies.field(top, fact.column),
  })

  matches = world.matches(top)
  choice = matches.rules.first_where(rule => not move.passed_over.has(rule.rep))?.rep
  Present { family, facts, choice }
}

// Returns none if the move may be made.
pub fn obstacle(move: Move, now: Present, capacity: Capacity) -> Obstacle? {
  if now.family != move.family { return :family_changed }
  if now.facts != move.facts { return :facts_changed }
  if now.choice != move.to { return :rules_changed }
  if not capacity.has_room(move.to, move.family) { return :no_room }
  none
}

// Returns the position of the next move that can be made, looking from `start` and then around from
// the top, since a later move may have made room for an earlier one.
pub fn next_valid(
  moves: [Move],
  finished: Set<Text>,
  start: Size,
  world: World,
  capacity: Capacity,
) -> Size? {
  for step in 0..moves.size {
    at = (start + step) % moves.size
    move = moves[at]
    if not finished.has(move.family.top)
        and obstacle(move, observe(move, world), capacity) is none {
      return at
    }
  }

  none
}

pub type Standing = finished | still_valid | overtaken(Obstacle)

// `capacity` is as it will be once the valid moves have been made.
pub data Forecast { standings: List<Standing>, capacity: Capacity }

// Says what would become of each move if the plan were resumed now. `finished` has the top parents
// of the families that it has already moved.
pub fn forecast(moves: [Move], finished: Set<Text>, world: World) -> Forecast {
  var capacity = world.capacity(), made = copy finished, start = 0
  while next_valid(moves, made, start, world, capacity) is some(at) {
    capacity.transfer(moves[at].family, moves[at].to)
    made.add(moves[at].family.top)
    start = at + 1
  }

  standings: List<Standing> = moves.map(move => {
    if finished.has(move.family.top) { return Standing.finished }
    if made.has(move.family.top) { return Standing.still_valid }
    :overtaken(obstacle(move, observe(move, world), capacity) else panic("no valid move is left"))
  })

  Forecast { standings, capacity }
}
