// The search's look among designs that are nothing like the one that it grew.
part of search

import ./rounding
import ./scout
import ./sketch { Brief, Sketch }

// How many times a sketch is rounded to whole plates, at most. With few starts, it's fewer too.
const most_roundings = 8

// Checks the most promising sketches, for as long as they might beat the best design so far.
fn Search.explore(edit self) {
  var brief = @brief()
  if @probes.mounts.is_empty() or brief.most_plates < springs.fewest_plates(brief.hardware) {
    return
  }

  // Starts that are far heavier than the deck would mostly be wasted. A descent can still get
  // there.
  heaviest =
    min(2.0 * @model.modal_kg(no_snow, 0) / brief.hardware.kg_of(1.0), F64(brief.most_plates))
  var sketches = scout.sketches(brief, @shortlist.best(), heaviest)
  for _ in 0..min(most_roundings, scout.start_count(brief) / 3) {
    // The probes may have learned something, which can change the sketches' order.
    brief.probes = @probes.without_repeats()
    refined = parallel.map(sketches, each => sketch.refined(brief, each.parts, :fine))
    sketches = scout.best_of(refined).filter(each => @is_hopeful(each))
    if sketches.is_empty() { return }

    layouts = rounding.layouts(brief, sketches[0], each => @is_hopeful(each))
    var trials = parallel.map(layouts, each => finished(brief.probes, each, :hone))
    trials.retain(each => @would_gain(each))
    trials.sort_by(each => (max(each.score.peak, brief.limit), each.layout.total()))
    if trials.is_empty() or not @pursue(trials[0]) { _ = sketches.remove(0) }
  }
}

fn Search.brief(self) -> Brief {
  allowed = @model.bridge.hardware.max_plates
  most_plates = if @shortlist.has_pass() { @shortlist.best().total() } else { allowed }
  Brief(@model.bridge, @probes, most_plates)
}

// A sketch is a little heavier and louder than it need be, so it gets the benefit of the doubt.
fn Search.is_hopeful(self, rough: Sketch) -> Bool {
  plates = (0.98 * sketch.plates_of(rough.parts)).ceil().to_int() else panic("it's bounded")
  @shortlist.would_gain(plates, rough.parts.size, 0.995 * rough.peak)
}
