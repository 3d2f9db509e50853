// Decides whether what a move assumed is still true.
import ./capacity { Capacity }
import ./course
import ./customers
import ./plan { Fact, Move }
import ./progress { Progress }
import ./rules
import ./world { World }

pub type Obstacle = on_hold | family_changed | facts_changed | rules_changed | no_room

// The first rep or team that the rules name, apart from those whom the plan passed over.
spec fn chosen_name(move: Move, world: World) -> Text? {
  met = rules.rules_met(world.rules, world.companies, move.family.top)
  met.first_where(rule => not move.passed_over.has(rule.rep))?.rep
}

// The move's top parent has to be a company still.
pub fn choice(move: Move, world: World) -> Text? {
  claim result == chosen_name(move, world)

  matches = world.matches(move.family.top)
  matches.rules.first_where(rule => not move.passed_over.has(rule.rep))?.rep
}

spec fn allows(fact: Fact, field: Text?) -> Bool {
  value = field else return false
  if fact.cell is some(cell) {
    rules.cell_accepts(fact.column, cell, value)
  } else {
    value == fact.value
  }
}

// `field` is the value that's in the file now, or none if its column is gone.
pub fn still_holds(fact: Fact, field: Text?) -> Bool {
  claim result == allows(fact, field)

  value = field else return false
  if fact.cell is some(cell) {
    rules.passes_cell(fact.column, cell, value)
  } else {
    value == fact.value
  }
}

// All that a move assumes, apart from room.
pub spec fn facts_hold(move: Move, world: World) -> Bool {
  customers.is_family(move.family, world.companies, world.deals)
    and not world.companies.is_held(move.family)
    and (every fact in move.facts {
      allows(fact, world.companies.value(move.family.top, fact.column))
    })
    and chosen_name(move, world) is some(name)
    and world.roster.stands_for(name, move.to)
}

// All that a move assumes, once the moves in `made` have used up room or freed it. Nothing else in
// the files can block it. This is worded in terms of the rows, and the only code of the program's
// that it calls is the parser of a rule's cell.
pub spec fn assumptions_hold(move: Move, world: World, made: [Move]) -> Bool {
  facts_hold(move, world) and world.has_room(move.to, move.family, made)
}

// Returns none if the move may be made.
pub fn obstacle(move: Move, world: World, capacity: Capacity) -> Obstacle? {
  claim (result is none) == (facts_hold(move, world) and capacity.fits(move.to, move.family))
  claim (result is :no_room)
    == (facts_hold(move, world) and not capacity.fits(move.to, move.family))
  claim (result is :on_hold) == world.companies.is_held(move.family)
  claim result is :on_hold
    or (result is :family_changed)
      == not customers.is_family(move.family, world.companies, world.deals)

  top = move.family.top
  if world.companies.has_hold_in(move.family) { return :on_hold }
  if not world.has_family(move.family) { return :family_changed }
  if move.facts.any(fact => not still_holds(fact, world.companies.field(top, fact.column))) {
    return :facts_changed
  }

  name = choice(move, world) else return :rules_changed
  if not world.roster.names(name, move.to) { return :rules_changed }
  if not capacity.has_room(move.to, move.family) { return :no_room }
  none
}

spec fn can_go(move: Move, finished: Set<Text>, world: World, capacity: Capacity) -> Bool {
  not finished.has(move.family.top)
    and facts_hold(move, world)
    and capacity.fits(move.to, move.family)
}

fn is_ready(move: Move, finished: Set<Text>, world: World, capacity: Capacity) -> Bool {
  claim result == can_go(move, finished, world, capacity)

  not finished.has(move.family.top) and obstacle(move, world, capacity) is none
}

// Returns the position of the next move that can be made, looking from `start` and then around from
// the top, since a later move may have made room for an earlier one.
fn next_valid(
  moves: [Move],
  finished: Set<Text>,
  start: Size,
  world: World,
  capacity: Capacity,
) -> Size? {
  spec ready = moves.map(move => can_go(move, finished, world, capacity))
  claim result == course.first_from(ready, start)

  prove ready.size == moves.size
    and every at, move in moves { ready[at] == can_go(move, finished, world, capacity) }
  for at in start..moves.size {
    invariant every earlier in start..at { not ready[earlier] }

    if is_ready(moves[at], finished, world, capacity) {
      proof course.is_first_from(ready, start, at)
      return at
    }
  }

  moves.first_items(start).find_where(move => is_ready(move, finished, world, capacity))
}

// Returns the position of the move to make now, or none if no valid move is left.
pub fn next_move(moves: [Move], progress: Progress, world: World) -> Size? {
  claim if result is some(at) {
    at < moves.size
      and not progress.finished.has(moves[at].family.top)
      and assumptions_hold(moves[at], world, [])
  }

  // No valid move is skipped.
  claim if result is none {
    every move in moves {
      progress.finished.has(move.family.top) or not assumptions_hold(move, world, [])
    }
  }

  claim course.of(moves, progress, world).first()
    == if result is some(at) { moves[at] } else { none }

  capacity = world.capacity()
  proof same_are_ready(moves, progress.finished, world, capacity, [])
  next_valid(moves, progress.finished, progress.position(moves), world, capacity)
}

// A company or a still-open deal that the move handed over is back with the owner whom the plan
// recorded.
pub spec fn has_gone_back(move: Move, world: World) -> Bool {
  (any was in move.family.companies {
    was.owner != move.to and any company in world.companies.listed() {
      company.id == was.id and company.owner == was.owner
    }
  })
    or any was in move.family.open_deals {
      was.owner != move.to and any at, deal in world.deals.listed() {
        deal.id == was.id and deal.owner == was.owner and world.deals.is_open(at)
      }
    }
}

fn is_undone(move: Move, world: World) -> Bool {
  claim result == has_gone_back(move, world)

  move.family.companies.any(
    was => was.owner != move.to and world.companies.get(was.id)?.owner == was.owner
  )
    or move.family.open_deals.any(
      was => was.owner != move.to and world.deals.owner_if_open(was.id) == was.owner
    )
}

// An undone move is listed and counted as finished, and is never made again.
pub type Standing = finished | undone | still_valid | overtaken(Obstacle)

// `capacity` is as it will be once the valid moves have been made.
pub data Forecast { standings: List<Standing>, capacity: Capacity }

// Says what would become of each move if the plan were resumed now.
pub fn forecast(moves: [Move], progress: Progress, world: World) -> Forecast {
  proved require plan.moves_each_once(moves)

  spec coming = course.of(moves, progress, world)
  claim result.standings.size == moves.size and world.is_counted_by(result.capacity, coming)
  claim every at, move in moves {
    is_finished = progress.finished.has(move.family.top)
    match result.standings[at] {
      :finished => is_finished and not has_gone_back(move, world)
      :undone => is_finished and has_gone_back(move, world)
      :still_valid => not is_finished and coming.has(move) and facts_hold(move, world)
      // It couldn't be made even with the room that the valid moves free.
      :overtaken(_) =>
        not is_finished and not coming.has(move) and not assumptions_hold(move, world, coming)
    }
  }

  // Nobody who's to be given a family ends up over capacity.
  claim every move in coming {
    world.roster.limits.get(move.to) is some(limit) and world.load(move.to, coming) <= limit
  }

  var capacity = world.capacity(), moved = copy progress.finished, start = progress.position(moves)
  spec var made = moves[..0]
  loop {
    invariant world.is_counted_by(capacity, made)
    invariant coming
      == made + course.onward(moves, course.unfinished(moves, moved), start, world, made)
    invariant every move in moves {
      moved.has(move.family.top) == (progress.finished.has(move.family.top) or made.has(move))
    }

    invariant every move in made {
      facts_hold(move, world)
        and world.roster.limits.get(move.to) is some(limit)
        and capacity.count(move.to) <= limit
    }

    proof same_are_ready(moves, moved, world, capacity, made)
    at = next_valid(moves, moved, start, world, capacity) else break
    spec waiting = course.unfinished(moves, moved)
    capacity.transfer(moves[at].family, moves[at].to)
    moved.add(moves[at].family.top)
    prove course.unfinished(moves, moved) == waiting.with_item_at(at, false)
    start = at + 1
    spec made = made + [moves[at]]
  }

  prove made == coming
  standings: List<Standing> = moves.map(move => {
    if progress.finished.has(move.family.top) {
      return if is_undone(move, world) { Standing.undone } else { Standing.finished }
    }

    if moved.has(move.family.top) { return Standing.still_valid }
    :overtaken(obstacle(move, world, capacity) else panic("no valid move is left"))
  })

  Forecast { standings, capacity }
}

proof fn same_are_ready(
  moves: [Move],
  finished: Set<Text>,
  world: World,
  capacity: Capacity,
  made: [Move],
) {
  require world.is_counted_by(capacity, made)
  claim moves.map(move => can_go(move, finished, world, capacity))
    == course.ready_moves(moves, course.unfinished(moves, finished), world, made)
}
