// The search's second look, among designs that are nothing like the one that it grew. Where growing
// ends depends on the allowance, so without this a larger one could give a worse answer.
part of search

import ./rounding
import ./scout
import ./sketch { Brief, Sketch }

// How many times a sketch is rounded to whole plates, at most. With few starts, it's fewer too.
const most_roundings = 8

const most_retunings = 3

// In steps, two plates fewer may pass where one doesn't, so retuning tries each count up to this.
const few_plates = 4

// Checks the most promising sketches, for as long as they might beat the best design so far.
fn Search.explore(edit self) {
  var brief = @brief()
  if @probes.mounts.is_empty() or brief.most_plates < springs.fewest_plates(brief.hardware) {
    return
  }

  // Starts that are far heavier than the deck would mostly be wasted. A descent can still get
  // there.
  heaviest =
    min(2.0 * @model.modal_kg(no_snow, 0) / brief.hardware.kg_of(1.0), F64(brief.most_plates))
  var sketches = scout.sketches(brief, @shortlist.best(), heaviest)
  for _ in 0..min(most_roundings, scout.start_count(brief) / 3) {
    // The probes may have learned something, which can change the sketches' order.
    brief.probes = @probes.without_repeats()
    refined = parallel.map(sketches, each => sketch.refined(brief, each.parts, :fine))
    sketches = scout.best_of(refined).filter(each => @is_hopeful(each))
    if sketches.is_empty() { return }

    layouts = rounding.layouts(brief, sketches[0], each => @is_hopeful(each))
    var trials = parallel.map(layouts, each => finished(brief.probes, each, :hone))
    trials.retain(each => @would_gain(each))
    trials.sort_by(each => (max(each.score.peak, brief.limit), each.layout.total()))
    if trials.is_empty() or not @pursue(trials[0]) { _ = sketches.remove(0) }
  }
}

fn Search.brief(self) -> Brief {
  allowed = @model.bridge.hardware.max_plates
  most_plates = if @shortlist.has_pass() { @shortlist.best().total() } else { allowed }
  Brief(@model.bridge, @probes, most_plates)
}

// A sketch is a little heavier and louder than it need be, so it gets the benefit of the doubt.
fn Search.is_hopeful(self, rough: Sketch) -> Bool {
  plates = (0.98 * sketch.plates_of(rough.parts)).ceil().to_int() else panic("it's bounded")
  @shortlist.would_gain(plates, rough.parts.size, 0.995 * rough.peak)
}

// Whether it would be the best design so far, if the probes miss nothing.
fn Search.would_gain(self, trial: Trial) -> Bool {
  @shortlist.would_gain(trial.layout.total(), trial.layout.used_points().size, trial.score.peak)
}

// Tunes and checks a trial for as long as it might be the best design so far. It's only after that
// gain, so unlike `confirm` it spends no more full checks once there's none. Returns false if it's
// stuck: a full check has refused the layout, but the probes can't learn why.
fn Search.pursue(edit self, start: Trial) -> Bool {
  var trial = copy start
  while @would_gain(trial) {
    // A peak that costs the layout its pass is worth learning, however slight it is.
    slight = max(trial.score.peak, comfort.limit(@model.bridge))
    audit = @audit(trial, learn_above: min(foreseen(trial), slight))
    if not audit.has_learned { return not @would_gain(trial) }
    trial = finished(@probes, trial.layout, :hone)
  }

  true
}

// Rearranging stops at half a percent of the plates, and a sketch's weight is no more exact. This
// tries for the last few. If a full check refuses what the probes passed, it tries again with what
// they learned.
fn Search.lighten_by_retuning(edit self) {
  for _ in 0..most_retunings {
    lighter = @lightest_retuning(@shortlist.best()) else return
    if not @pursue(lighter) { return }
  }
}

// The same dampers with fewer plates, if the probes show that they can be tuned to pass.
fn Search.lightest_retuning(self, start: Layout) -> Trial? {
  var layout = copy start, lightest: Trial? = none, count = max(start.total() / 64, few_plates)
  while count > start.total() / 2000 {
    lighter = @best_after(layout, moves.removals(layout, count), sharp)
      .map(each => finished(@probes, each.layout, :hone))
    if lighter is some(trial) and @would_gain(trial) {
      (layout, lightest) = (trial.layout, trial)
    } else {
      count = if count > few_plates { count / 2 } else { count - 1 }
    }
  }

  lightest
}
