// The search's first stage, which builds a design up from no dampers.
part of search

// Leaves at least one design on the shortlist, though it may not pass.
fn Search.grow(edit self) {
  hardware = @model.bridge.hardware
  (grown, worst) = @add_plates(Layout(with_loan(hardware)))
  layout = if worst <= @limit { @lighten_by_rearranging(grown, @limit) } else { grown }
  if layout.total() > hardware.max_plates { @repay_loan(layout, hardware.max_plates) }
}

fn with_loan(hardware: Hardware) -> Hardware {
  Hardware { ..hardware, max_plates: min(3 * hardware.max_plates, bridge.most_plates) }
}

// Adds plates until the limit is met or they run out. Returns the quietest layout on the way, and
// its worst acceleration.
fn Search.add_plates(edit self, empty: Layout) -> (Layout, F64) {
  var (best, least) = @confirm(empty)
  var layout = copy empty
  while least > @limit and layout.spare() > 0 {
    peak_hz = tuner.tuned(@probes, layout, broad, 0).score.peak_hz
    count = max(@first_batch(), layout.total() / 4)
    added = @best_after(layout, moves.additions(layout, count, peak_hz), broad) else break
    layout = added.layout
    (confirmed, worst) = if layout.spare() == 0 { @last_try(layout) } else { @confirm(layout) }
    if worst < least { (best, least) = (confirmed, worst) }
  }

  (best, least)
}

// Enough plates to be felt, which is a quarter of a percent of the first mode's mass, and to
// hang from a spring of one step.
fn Search.first_batch(self) -> Size {
  plate_kg = @model.bridge.hardware.kg_of(1.0)
  felt = (0.0025 * @model.modal_kg(no_snow, 0) / plate_kg).to_int_clamped(1, bridge.most_plates)
  max(felt, springs.fewest_plates(@model.bridge.hardware))
}

// Takes plates away until only those allowed are left, whatever that costs, and checks the result.
// It gives up if that would leave a damper too light for a spring of one step.
fn Search.repay_loan(edit self, start: Layout, allowed: Int) {
  var layout = copy start
  while layout.total() > allowed {
    count = min(layout.total() - allowed, layout.total().ceil_div(8))
    lighter = @best_after(layout, moves.removals(layout, count), broad) else return
    layout = lighter.layout
  }

  _ = @last_try(layout)
}

// Does what it can with the plates that a layout has. Returns the result and its worst
// acceleration.
fn Search.last_try(edit self, start: Layout) -> (Layout, F64) {
  var layout = copy start
  if @rearrange(edit layout, @aim_at(@limit)) is some(worst) {
    (layout, worst)
  } else {
    @confirm(layout)
  }
}
