// How many companies each rep has, before and after what's left of a plan.
import ./capacity { Capacity }
import ./course
import ./plan { Move }
import ./progress { Progress }
import ./recheck
import ./world { World }

pub data Load { rep: Text, now: Int, after: Int }

fn reps_to_list(world: World, now: Capacity) -> List<Text> {
  claim every rep: Text {
    result.has(rep) == (world.roster.reps.has(rep) or (rep != "" and now.load(rep) > 0))
  }

  claim result.strictly_sorted((a, b) => a < b)

  var reps = Set.of(world.roster.reps)
  for owner, count in now.loads {
    invariant every rep: Text {
      reps.has(rep)
        == (world.roster.reps.has(rep) or (rep != "" and now.load(rep) > 0 and not _rest.has(rep)))
    }

    if not owner.is_empty() and count > 0 { reps.add(owner) }
  }

  reps.keys().sorted()
}

// Returns one for each rep who is in reps.csv or owns a company, in order of name.
pub fn foretell(moves: [Move], progress: Progress, world: World) -> List<Load> {
  proved require plan.moves_each_once(moves)

  claim every load in result {
    load.now == world.companies.load(load.rep)
      and load.after == world.load(load.rep, course.of(moves, progress, world))
  }

  claim every rep: Text {
    result.any(load => load.rep == rep)
      == (world.roster.reps.has(rep) or (rep != "" and world.companies.load(rep) > 0))
  }

  claim result.strictly_sorted((a, b) => a.rep < b.rep)

  now = world.capacity()
  after = recheck.forecast(moves, progress, world).capacity
  reps = reps_to_list(world, now)
  loads = reps.map(rep => Load { rep, now: now.load(rep), after: after.load(rep) })
  prove every rep: Text { loads.any(load => load.rep == rep) == reps.has(rep) }
  loads
}
