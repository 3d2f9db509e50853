// Decides whether what a move assumed is still true.
import ./capacity { Capacity }
import ./plan { Move }
import ./progress { Progress }
import ./world { World }

pub type Obstacle = family_changed | facts_changed | rules_changed | no_room

// Returns the first rep that the rules now name, apart from those whom the plan passed over. The
// move's top parent has to be a company still.
pub fn choice(move: Move, world: World) -> Text? {
  matches = world.matches(move.family.top)
  matches.rules.first_where(rule => not move.passed_over.has(rule.rep))?.rep
}

// All that a move assumes. Nothing else in the files can block it.
pub spec fn assumptions_hold(move: Move, world: World, capacity: Capacity) -> Bool {
  world.family(move.family.top) == move.family
    and (every fact in move.facts {
      world.companies.field(move.family.top, fact.column) == fact.value
    })
    and choice(move, world) == move.to
    and capacity.fits(move.to, move.family)
}

// Returns none if the move may be made.
pub fn obstacle(move: Move, world: World, capacity: Capacity) -> Obstacle? {
  claim (result is none) == assumptions_hold(move, world, capacity)

  top = move.family.top
  if world.family(top) != move.family { return :family_changed }
  if move.facts.any(fact => world.companies.field(top, fact.column) != fact.value) {
    return :facts_changed
  }

  if choice(move, world) != move.to { return :rules_changed }
  if not capacity.has_room(move.to, move.family) { return :no_room }
  none
}

fn is_ready(move: Move, finished: Set<Text>, world: World, capacity: Capacity) -> Bool {
  not finished.has(move.family.top) and obstacle(move, world, capacity) is none
}

// Returns the position of the next move that can be made, looking from `start` and then around from
// the top, since a later move may have made room for an earlier one.
fn next_valid(
  moves: [Move],
  finished: Set<Text>,
  start: Size,
  world: World,
  capacity: Capacity,
) -> Size? {
  claim if result is some(at) {
    at < moves.size
      and not finished.has(moves[at].family.top)
      and assumptions_hold(moves[at], world, capacity)
  }

  // No valid move is skipped.
  claim if result is none {
    every move in moves {
      finished.has(move.family.top) or not assumptions_hold(move, world, capacity)
    }
  }

  for at in start..moves.size {
    if is_ready(moves[at], finished, world, capacity) { return at }
  }

  moves.first_items(start).find_where(move => is_ready(move, finished, world, capacity))
}

// Returns the position of the move to make now, or none if no valid move is left.
pub fn next_move(moves: [Move], progress: Progress, world: World) -> Size? {
  next_valid(moves, progress.finished, progress.position(moves), world, world.capacity())
}

pub type Standing = finished | still_valid | overtaken(Obstacle)

// `capacity` is as it will be once the valid moves have been made.
pub data Forecast { standings: List<Standing>, capacity: Capacity }

// Says what would become of each move if the plan were resumed now.
pub fn forecast(moves: [Move], progress: Progress, world: World) -> Forecast {
  var capacity = world.capacity(), made = copy progress.finished, start = progress.position(moves)
  while next_valid(moves, made, start, world, capacity) is some(at) {
    capacity.transfer(moves[at].family, moves[at].to)
    made.add(moves[at].family.top)
    start = at + 1
  }

  standings: List<Standing> = moves.map(move => {
    if progress.finished.has(move.family.top) { return Standing.finished }
    if made.has(move.family.top) { return Standing.still_valid }
    :overtaken(obstacle(move, world, capacity) else panic("no valid move is left"))
  })

  Forecast { standings, capacity }
}
