// Looks for the fewest plates, and then the fewest dampers, that meet the limit.
//
// It begins with a local search: add plates until the limit is met, take plates away for as long as
// some rearrangement still meets it, and then merge dampers in the same way. The good light layouts
// are found from heavier ones, so on the way it may borrow more plates than are allowed. It then
// explores from other starts, and pares down the best that it has. Each layout that it checks goes
// on a shortlist, and the answer is the best of those.
part exploring

import parallel
import ./bridge { Bridge, Hardware }
import ./comfort
import ./layout { Layout }
import ./model { Model, no_snow }
import ./moves { Move }
import ./own
import ./probes { Probes }
import ./rig { Rig }
import ./shortlist { Shortlist }
import ./springs
import ./tuner { Trial }

// The powers of the score's norm. A low one is easy to descend, and a high one is near the peak.
const broad = 16
const medium = 96
const sharp = 1024
const sharpest = 16_384

// A layout's last tuning descends one norm, and then a sharper one. A move leaves a layout far from
// its best tuning, so sharpening starts low. Honing is for a layout that's already near it, and
// ends higher, since even the sharp norm's best is a little loud, which can cost a plate.
table Finish | first_power: Int | first_steps: Size | last_power: Int | last_steps: Size {
  sharpen    | medium           | 60                | sharp           | 100
  hone       | sharp            | 100               | sharpest        | 40
}

// Moves are sifted in rounds. Each tunes them for longer, and keeps fewer.
table Round | steps: Size | kept: Size {
  glance    | 0           | 64
  rough     | 6           | 6
  careful   | 40          | 1
}

// A rearrangement has to lower the score by this much, which is about 0.2% of the acceleration.
const least_gain = 0.002

// The probes and a full check agree on a peak that both have found to within this factor.
const agreement = 1.001

// The worst acceleration that a rearrangement has to reach, and how many dampers it may use.
data Aim { worst: F64, most_dampers: Int }

type Search { model: Model, probes: Probes, shortlist: Shortlist }

// If it finds no layout that meets the limit, it returns the quietest one that it found.
pub fn best_layout(model: Model) -> Layout {
  claim identical(result.hardware, model.bridge.useful_hardware())

  // It's the very design that the search chose.
  claim Search.run.calls.size == 1
  claim any Search.run(_) returned chosen { result.is_hung_like(chosen) }

  // The search never sees a point that's over a support, so listing one can't change its course.
  hardware = model.bridge.useful_hardware()
  job = Model { ..model, bridge: Bridge { ..model.bridge, hardware } }
  var search = Search { model: job, probes: Probes(job), shortlist: Shortlist(job) }
  rebuilt(search.run(), hardware)
}

fn Search.run(edit self) -> Layout {
  claim @shortlist.is_best(result)

  limit = comfort.limit(@model.bridge)
  @grow_and_trim(limit)
  grown = @shortlist.best()
  @explore()
  if @shortlist.has_pass() {
    @lighten_by_retuning()
  } else if @shortlist.best().plates != grown.plates {
    _ = @lighten_by_rearranging(@shortlist.best(), @shortlist.target())
  }

  @merge()

  // This comes last, so that whatever found the design, it has no plate to spare.
  @lighten_on_same_springs(limit)
  @shortlist.best()
}

fn Search.grow_and_trim(edit self, limit: F64) {
  hardware = @model.bridge.hardware
  (grown, worst) = @grow(Layout(with_loan(hardware)), limit)
  layout = if worst <= limit { @lighten_by_rearranging(grown, limit) } else { grown }
  if layout.total() > hardware.max_plates { @repay_loan(layout, hardware.max_plates, limit) }

  if not @shortlist.has_pass() {
    _ = @lighten_by_rearranging(@shortlist.best(), @shortlist.target())
  }

  @regroup()
}

fn with_loan(hardware: Hardware) -> Hardware {
  Hardware { ..hardware, max_plates: min(3 * hardware.max_plates, bridge.most_plates) }
}

// Hangs the same dampers from the real allowance, so the proof needs nothing from the search.
fn rebuilt(found: Layout, hardware: Hardware) -> Layout {
  require found.total() <= hardware.max_plates
  require found.hardware.mounting_points_m == hardware.mounting_points_m
  require found.hardware.plate_kg == hardware.plate_kg
  require found.hardware.spring_step_n_per_m == hardware.spring_step_n_per_m
  claim identical(result.hardware, hardware)
  claim result.is_hung_like(found)

  var layout = Layout(hardware)
  for point, plates in found.plates {
    layout.add_up_to(point, plates)
    layout.tune(point, found.tunings[point])
  }

  layout
}

// Adds plates until the limit is met or they run out. Returns the quietest layout on the way, and
// its worst acceleration.
fn Search.grow(edit self, empty: Layout, limit: F64) -> (Layout, F64) {
  var (best, least) = @confirm(empty)
  var layout = copy empty
  while least > limit and layout.spare() > 0 {
    peak_hz = tuner.tuned(@probes, layout, broad, 0).score.peak_hz
    count = max(@first_batch(), layout.total() / 4)
    added = @best_after(layout, moves.additions(layout, count, peak_hz), broad) else break
    layout = added.layout
    (confirmed, worst) = if layout.spare() == 0 {
      @last_try(layout, limit)
    } else {
      @confirm(layout)
    }

    if worst < least { (best, least) = (confirmed, worst) }
  }

  (best, least)
}

// Enough plates to be felt, which is a quarter of a percent of the first mode's mass, and to
// hang from a spring of one step.
fn Search.first_batch(self) -> Size {
  plate_kg = @model.bridge.hardware.kg_of(1.0)
  felt = (0.0025 * @model.modal_kg(no_snow, 0) / plate_kg).to_int_clamped(1, bridge.most_plates)
  max(felt, springs.fewest_plates(@model.bridge.hardware))
}

// Takes plates off for as long as what's left can be rearranged to meet the target.
fn Search.lighten_by_rearranging(edit self, start: Layout, target: F64) -> Layout {
  var layout = copy start, count = start.total().ceil_div(8)
  while count > moves.negligible_plates(layout) {
    if @reaching(layout, moves.removals(layout, count), @aim_at(target)) is some(lighter) {
      layout = lighter
      count = min(count, layout.total().ceil_div(8))
    } else {
      count /= 2
    }
  }

  layout
}

// Takes plates away until only those allowed are left, whatever that costs, and checks the result.
// It gives up if that would leave a damper too light for a spring of one step.
fn Search.repay_loan(edit self, start: Layout, allowed: Int, limit: F64) {
  var layout = copy start
  while layout.total() > allowed {
    count = min(layout.total() - allowed, layout.total().ceil_div(8))
    lighter = @best_after(layout, moves.removals(layout, count), broad) else return
    layout = lighter.layout
  }

  _ = @last_try(layout, limit)
}

// Does what it can with the plates that a layout has. Returns the result and its worst
// acceleration.
fn Search.last_try(edit self, start: Layout, limit: F64) -> (Layout, F64) {
  var layout = copy start
  if @rearrange(edit layout, @aim_at(limit)) is some(worst) {
    (layout, worst)
  } else {
    @confirm(layout)
  }
}

// Takes plates off a pass for as long as it still passes on the same springs and dashpots.
fn Search.lighten_on_same_springs(edit self, limit: F64) {
  while @shortlist.has_pass() and @find_lighter_pass(@shortlist.best(), limit) {}
}

// Takes off as many plates as it can in one move, without tuning anything. Returns whether any such
// move passes.
fn Search.find_lighter_pass(edit self, start: Layout, limit: F64) -> Bool {
  options = moves.strippings(start).map(move => move.applied_to(start)).filter(can_be_entered)
  for lighter in options.sorted_by(each => each.total()) {
    hung = lighter.dampers().map(damper => damper.oscillator())
    if Rig(@probes, lighter.used_points()).score(hung, sharp).peak > limit * agreement { continue }
    check = @shortlist.check(@model, lighter)
    if check.passes { return true }
    _ = @probes.learn(@model, check, limit)
  }

  false
}

fn can_be_entered(layout: Layout) -> Bool {
  for damper in layout.dampers() {
    own.check_tuning(damper) catch _ { return false }
  }

  true
}

// Joins two dampers and rearranges the result, for as long as that saves a damper. The easiest way
// to meet the target is usually to split one again, which saves none but can find a quieter design.
fn Search.regroup(edit self) {
  var layout = @shortlist.best()
  aim = @aim_at(@shortlist.target())
  while @reaching(layout, moves.merges(layout), aim) is some(next) {
    if next.used_points().size >= layout.used_points().size { return }
    layout = next
  }
}

// Joins dampers while the target is met, and never splits them again.
fn Search.merge(edit self) {
  var layout = @shortlist.best()
  target = @shortlist.target()
  loop {
    aim = Aim { worst: target, most_dampers: layout.used_points().size - 1 }
    layout = @reaching(layout, moves.merges(layout), aim) else return
  }
}

// This acceleration, with a damper at every point if need be.
fn Search.aim_at(self, worst: F64) -> Aim {
  Aim { worst, most_dampers: @model.bridge.hardware.mounting_points_m.size }
}

// Makes the best of these moves, and returns the result if it can be rearranged to meet the aim.
fn Search.reaching(edit self, start: Layout, options: [Move], aim: Aim) -> Layout? {
  var layout = (try @best_after(start, options, medium)).layout
  if @rearrange(edit layout, aim) is not none { layout } else { none }
}

// Shifts plates and dampers about until the aim is met or nothing helps. If it's met, returns
// the worst acceleration, and the layout mustn't be tuned again, since rounding could undo a close
// pass. It ends because each turn lowers the score, except when the probes learn something.
fn Search.rearrange(edit self, edit layout: Layout, aim: Aim) -> F64? {
  loop {
    if finished(@probes, layout, :sharpen).score.peak <= aim.worst {
      (confirmed, worst) = @confirm(layout)
      if worst <= aim.worst {
        layout = confirmed
        return worst
      }
    }

    here = tuner.tuned(@probes, layout, medium, Round.careful.steps)
    options = moves.rearrangements(layout, here.score.peak_hz)
      .filter(move => move.applied_to(layout).used_points().size <= aim.most_dampers)
    next = try @best_after(here.layout, options, medium)
    if not next.score.value < here.score.value - least_gain { return none }
    layout = next.layout
  }
}

// The move that leads to the best score once it's tuned, or none if no move can be built.
fn Search.best_after(self, layout: Layout, options: [Move], power: Int) -> Trial? {
  var layouts = options.map(move => move.applied_to(layout)).filter(each => each.can_be_sprung())
  var trials = List<Trial>()
  for round in Round.all {
    if layouts.size <= round.kept and round is not :careful { continue }
    round_power = if round is :careful { power } else { broad }
    trials = parallel.map(layouts, each => tuner.tuned(@probes, each, round_power, round.steps))
    trials.sort_by(trial => trial.score.value)
    layouts = trials.first_items(round.kept).map(trial => trial.layout)
  }

  trials.first()
}

fn finished(probes: Probes, layout: Layout, finish: Finish) -> Trial {
  first = tuner.tuned(probes, layout, finish.first_power, finish.first_steps)
  tuner.tuned(probes, first.layout, finish.last_power, finish.last_steps)
}

// A peak that's no higher than this is one that the probes already show.
fn foreseen(trial: Trial) -> F64 { trial.score.peak * agreement }

// `worst` is from a full check, if it came to one.
data Audit { has_learned: Bool, worst: F64? }

// Teaches the probes any peak that they miss with this trial's dampers. It first follows the tops
// that they know, and only pays for a full check if that finds nothing. From that check, they learn
// each peak that's higher than `learn_above`.
fn Search.audit(edit self, trial: Trial, learn_above: F64) -> Audit {
  if @probes.follow(@model, trial.layout.dampers(), foreseen(trial)) {
    return Audit { has_learned: true, worst: none }
  }

  check = @shortlist.check(@model, trial.layout)
  Audit { has_learned: @probes.learn(@model, check, learn_above), worst: check.worst() }
}

// Tunes a layout until the probes miss nothing that a full check finds. Returns the best tuning,
// and its worst acceleration in that check. Unlike `pursue`, it goes on even if the layout is no
// gain, since its callers carry on from there.
fn Search.confirm(edit self, start: Layout) -> (Layout, F64) {
  var best = copy start, least = F64.infinity()
  var layout = copy start
  loop {
    trial = finished(@probes, layout, :sharpen)
    layout = trial.layout
    audit = @audit(trial, learn_above: foreseen(trial))
    if audit.worst is some(worst) and worst < least { (best, least) = (layout, worst) }
    if not audit.has_learned { return (best, least) }
  }
}
