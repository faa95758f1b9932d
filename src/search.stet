// Looks for the fewest plates, and then the fewest dampers, that meet the limit.
//
// It's a local search, in the stages that `Search.run` lists. Those are in the parts growing,
// exploring and paring, and the part trials has the steps that they share. Each layout that's
// checked goes on a shortlist, and the answer is the best of those.
part growing, exploring, paring, trials

import parallel
import ./bridge { Bridge, Hardware }
import ./comfort
import ./layout { Layout }
import ./model { Model, no_snow }
import ./moves { Move }
import ./own
import ./probes { Probes }
import ./rig { Rig }
import ./shortlist { Shortlist }
import ./springs
import ./tuner { Trial }

type Search { model: Model, limit: F64, probes: Probes, shortlist: Shortlist }

// If it finds no layout that meets the limit, it returns the quietest one that it found.
pub fn best_layout(model: Model) -> Layout {
  claim identical(result.hardware, model.bridge.useful_hardware())

  // It's the very design that the search chose.
  claim Search.run.calls.size == 1
  claim any Search.run(_) returned chosen { result.is_hung_like(chosen) }

  // The search never sees a point that's over a support, so listing one can't change its course.
  hardware = model.bridge.useful_hardware()
  job = Model { ..model, bridge: Bridge { ..model.bridge, hardware } }
  var search = Search {
    model: job,
    limit: comfort.limit(job.bridge),
    probes: Probes(job),
    shortlist: Shortlist(job),
  }

  rebuilt(search.run(), hardware)
}

// Each stage puts the layouts that it checks on the shortlist, and the next starts from its best.
fn Search.run(edit self) -> Layout {
  claim @shortlist.is_best(result)

  // 1. Grow a design, and take off what it can then do without. The good light layouts are found
  //    from heavier ones, so on the way it may borrow more plates than are allowed.
  @grow()
  if not @shortlist.has_pass() { @lighten_failure() }

  // 2. Join its dampers and let them split again, which reaches layouts that no small move does.
  @regroup()

  // 3. Try scattered starts. Where growing ends depends on the allowance, so without these a larger
  //    one could give a worse answer.
  grown = @shortlist.best()
  @explore()

  // 4. Take off the last few plates, since the weights so far are only near the least. A failure
  //    that exploring didn't change has been lightened already.
  if @shortlist.has_pass() {
    @lighten_by_retuning()
  } else if @shortlist.best().plates != grown.plates {
    @lighten_failure()
  }

  // 5. With the plates settled, hang them in as few dampers as will do.
  @merge()

  // 6. Take off any plate that the springs and dashpots can spare. This comes last, so that a pass
  //    has none to spare, whichever stage found it.
  @lighten_on_same_springs()
  @shortlist.best()
}

// Hangs the same dampers from the real allowance, so the proof needs nothing from the search.
fn rebuilt(found: Layout, hardware: Hardware) -> Layout {
  require found.total() <= hardware.max_plates
  require found.hardware.mounting_points_m == hardware.mounting_points_m
  require found.hardware.plate_kg == hardware.plate_kg
  require found.hardware.spring_step_n_per_m == hardware.spring_step_n_per_m
  claim identical(result.hardware, hardware)
  claim result.is_hung_like(found)

  var layout = Layout(hardware)
  for point, plates in found.plates {
    layout.add_up_to(point, plates)
    layout.tune(point, found.tunings[point])
  }

  layout
}
