// How the search takes plates and dampers off a design.
//
// There are three ways to lighten one, and each changes less than the one before. Rearranging may
// move plates between points, and stops at half a percent of them. Retuning only changes the
// springs and dashpots, and goes finer. The last keeps even those.
part of search

const most_retunings = 3

// In steps, two plates fewer may pass where one doesn't, so retuning tries each count up to this.
const few_plates = 4

// Takes plates off for as long as what's left can be rearranged to meet the target.
fn Search.lighten_by_rearranging(edit self, start: Layout, target: F64) -> Layout {
  var layout = copy start, count = start.total().ceil_div(8)
  while count > moves.negligible_plates(layout) {
    if @reaching(layout, moves.removals(layout, count), @aim_at(target)) is some(lighter) {
      layout = lighter
      count = min(count, layout.total().ceil_div(8))
    } else {
      count /= 2
    }
  }

  layout
}

// While nothing passes, this leaves off the plates that gain next to nothing.
fn Search.lighten_failure(edit self) {
  _ = @lighten_by_rearranging(@shortlist.best(), @shortlist.target())
}

// Takes the last few plates off a pass. If a full check refuses what the probes passed, it tries
// again with what they learned.
fn Search.lighten_by_retuning(edit self) {
  for _ in 0..most_retunings {
    lighter = @lightest_retuning(@shortlist.best()) else return
    if not @pursue(lighter) { return }
  }
}

// The same dampers with fewer plates, if the probes show that they can be tuned to pass.
fn Search.lightest_retuning(self, start: Layout) -> Trial? {
  var layout = copy start, lightest: Trial? = none, count = max(start.total() / 64, few_plates)
  while count > start.total() / 2000 {
    lighter = @best_after(layout, moves.removals(layout, count), sharp)
      .map(each => finished(@probes, each.layout, :hone))
    if lighter is some(trial) and @would_gain(trial) {
      (layout, lightest) = (trial.layout, trial)
    } else {
      count = if count > few_plates { count / 2 } else { count - 1 }
    }
  }

  lightest
}

// Takes plates off a pass for as long as it still passes on the same springs and dashpots.
fn Search.lighten_on_same_springs(edit self) {
  while @shortlist.has_pass() and @find_lighter_pass(@shortlist.best()) {}
}

// Takes off as many plates as it can in one move, without tuning anything. Returns whether any such
// move passes.
fn Search.find_lighter_pass(edit self, start: Layout) -> Bool {
  options = moves.strippings(start).map(move => move.applied_to(start)).filter(can_be_entered)
  for lighter in options.sorted_by(each => each.total()) {
    hung = lighter.dampers().map(damper => damper.oscillator())
    if Rig(@probes, lighter.used_points()).score(hung, sharp).peak > @limit * agreement { continue }
    check = @shortlist.check(@model, lighter)
    if check.passes { return true }
    _ = @probes.learn(@model, check, @limit)
  }

  false
}

fn can_be_entered(layout: Layout) -> Bool {
  for damper in layout.dampers() {
    own.check_tuning(damper) catch _ { return false }
  }

  true
}

// Joins two dampers and rearranges the result, for as long as that saves a damper. The easiest way
// to meet the target is usually to split one again, which saves none but can find a quieter design.
fn Search.regroup(edit self) {
  var layout = @shortlist.best()
  aim = @aim_at(@shortlist.target())
  while @reaching(layout, moves.merges(layout), aim) is some(next) {
    if next.used_points().size >= layout.used_points().size { return }
    layout = next
  }
}

// Joins dampers while the target is met, and never splits them again.
fn Search.merge(edit self) {
  var layout = @shortlist.best()
  target = @shortlist.target()
  loop {
    aim = Aim { worst: target, most_dampers: layout.used_points().size - 1 }
    layout = @reaching(layout, moves.merges(layout), aim) else return
  }
}
