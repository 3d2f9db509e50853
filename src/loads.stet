// How many companies each rep has, before and after what's left of a plan.
import ./course
import ./plan { Move }
import ./progress { Progress }
import ./recheck
import ./world { World }

pub data Load { rep: Text, now: Int, after: Int }

// Returns one for each rep who is in reps.csv or owns a company, in order of name.
pub fn foretell(moves: [Move], progress: Progress, world: World) -> List<Load> {
  proved require plan.moves_each_once(moves)

  claim every load in result {
    load.now == world.companies.load(load.rep)
      and load.after == world.load(load.rep, course.of(moves, progress, world))
  }

  now = world.capacity()
  after = recheck.forecast(moves, progress, world).capacity
  var reps = Set.of(world.roster.reps)
  reps.extend(now.loads.keys().filter(owner => not owner.is_empty()))
  reps.keys().sorted().map(rep => Load { rep, now: now.load(rep), after: after.load(rep) })
}
