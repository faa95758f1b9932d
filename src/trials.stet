// The steps that the search's stages share: choosing among moves, tuning a layout on the probes,
// and checking in full what those promise.
part of search

// The powers of the score's norm. A low one is easy to descend, and a high one is near the peak.
const broad = 16
const medium = 96
const sharp = 1024
const sharpest = 16_384

// A layout's last tuning descends one norm, and then a sharper one. A move leaves a layout far from
// its best tuning, so sharpening starts low. Honing is for a layout that's already near it, and
// ends higher, since even the sharp norm's best is a little loud, which can cost a plate.
table Finish | first_power: Int | first_steps: Size | last_power: Int | last_steps: Size {
  sharpen    | medium           | 60                | sharp           | 100
  hone       | sharp            | 100               | sharpest        | 40
}

// Moves are sifted in rounds. Each tunes them for longer, and keeps fewer.
table Round | steps: Size | kept: Size {
  glance    | 0           | 64
  rough     | 6           | 6
  careful   | 40          | 1
}

// A rearrangement has to lower the score by this much, which is about 0.2% of the acceleration.
const least_gain = 0.002

// The probes and a full check agree on a peak that both have found to within this factor.
const agreement = 1.001

// The worst acceleration that a rearrangement has to reach, and how many dampers it may use.
data Aim { worst: F64, most_dampers: Int }

// This acceleration, with a damper at every point if need be.
fn Search.aim_at(self, worst: F64) -> Aim {
  Aim { worst, most_dampers: @model.bridge.hardware.mounting_points_m.size }
}

// Makes the best of these moves, and returns the result if it can be rearranged to meet the aim.
fn Search.reaching(edit self, start: Layout, options: [Move], aim: Aim) -> Layout? {
  var layout = (try @best_after(start, options, medium)).layout
  if @rearrange(edit layout, aim) is not none { layout } else { none }
}

// Shifts plates and dampers about until the aim is met or nothing helps. If it's met, returns
// the worst acceleration, and the layout mustn't be tuned again, since rounding could undo a close
// pass. It ends because each turn lowers the score, except when the probes learn something.
fn Search.rearrange(edit self, edit layout: Layout, aim: Aim) -> F64? {
  loop {
    if finished(@probes, layout, :sharpen).score.peak <= aim.worst {
      (confirmed, worst) = @confirm(layout)
      if worst <= aim.worst {
        layout = confirmed
        return worst
      }
    }

    here = tuner.tuned(@probes, layout, medium, Round.careful.steps)
    options = moves.rearrangements(layout, here.score.peak_hz)
      .filter(move => move.applied_to(layout).used_points().size <= aim.most_dampers)
    next = try @best_after(here.layout, options, medium)
    if not next.score.value < here.score.value - least_gain { return none }
    layout = next.layout
  }
}

// The move that leads to the best score once it's tuned, or none if no move can be built.
fn Search.best_after(self, layout: Layout, options: [Move], power: Int) -> Trial? {
  var layouts = options.map(move => move.applied_to(layout)).filter(each => each.can_be_sprung())
  var trials = List<Trial>()
  for round in Round.all {
    if layouts.size <= round.kept and round is not :careful { continue }
    round_power = if round is :careful { power } else { broad }
    trials = parallel.map(layouts, each => tuner.tuned(@probes, each, round_power, round.steps))
    trials.sort_by(trial => trial.score.value)
    layouts = trials.first_items(round.kept).map(trial => trial.layout)
  }

  trials.first()
}

fn finished(probes: Probes, layout: Layout, finish: Finish) -> Trial {
  first = tuner.tuned(probes, layout, finish.first_power, finish.first_steps)
  tuner.tuned(probes, first.layout, finish.last_power, finish.last_steps)
}

// A peak that's no higher than this is one that the probes already show.
fn foreseen(trial: Trial) -> F64 { trial.score.peak * agreement }

// `worst` is from a full check, if it came to one.
data Audit { has_learned: Bool, worst: F64? }

// Teaches the probes any peak that they miss with this trial's dampers. It first follows the tops
// that they know, and only pays for a full check if that finds nothing. From that check, they learn
// each peak that's higher than `learn_above`.
fn Search.audit(edit self, trial: Trial, learn_above: F64) -> Audit {
  if @probes.follow(@model, trial.layout.dampers(), foreseen(trial)) {
    return Audit { has_learned: true, worst: none }
  }

  check = @shortlist.check(@model, trial.layout)
  Audit { has_learned: @probes.learn(@model, check, learn_above), worst: check.worst() }
}

// Tunes a layout until the probes miss nothing that a full check finds. Returns the best tuning,
// and its worst acceleration in that check. Unlike `pursue`, it goes on even if the layout is no
// gain, since its callers carry on from there.
fn Search.confirm(edit self, start: Layout) -> (Layout, F64) {
  var best = copy start, least = F64.infinity()
  var layout = copy start
  loop {
    trial = finished(@probes, layout, :sharpen)
    layout = trial.layout
    audit = @audit(trial, learn_above: foreseen(trial))
    if audit.worst is some(worst) and worst < least { (best, least) = (layout, worst) }
    if not audit.has_learned { return (best, least) }
  }
}

// Whether it would be the best design so far, if the probes miss nothing.
fn Search.would_gain(self, trial: Trial) -> Bool {
  @shortlist.would_gain(trial.layout.total(), trial.layout.used_points().size, trial.score.peak)
}

// Tunes and checks a trial for as long as it might be the best design so far. It's only after that
// gain, so unlike `confirm` it spends no more full checks once there's none. Returns false if it's
// stuck: a full check has refused the layout, but the probes can't learn why.
fn Search.pursue(edit self, start: Trial) -> Bool {
  var trial = copy start
  while @would_gain(trial) {
    // A peak that costs the layout its pass is worth learning, however slight it is.
    slight = max(trial.score.peak, @limit)
    audit = @audit(trial, learn_above: min(foreseen(trial), slight))
    if not audit.has_learned { return not @would_gain(trial) }
    trial = finished(@probes, trial.layout, :hone)
  }

  true
}
