// How the plates are shared among the mounting points. The search can only change that through this
// module, so it can't break the rules about the hardware.
import ./bridge { Hardware, Kilograms, Position }
import ./damper { Damper, Oscillator, Tuning }
import ./springs

// A point with no plates has no damper, and its tuning is ignored.
pub type Layout {
  pub readonly hardware: Hardware,
  pub readonly plates: List<Int>,
  pub readonly tunings: List<Tuning>,
}
  claim @plates.size == @hardware.mounting_points_m.size and @tunings.size == @plates.size
  claim every count in @plates { count >= 0 }
  claim @plates.sum() <= @hardware.max_plates

pub fn Layout.new(hardware: Hardware) -> Layout {
  size = hardware.mounting_points_m.size
  Layout {
    hardware,
    plates: List.filled(size, 0),
    tunings: List.filled(size, Tuning { hz: 1.0, ratio: 0.1 }),
  }
}

pub fn Layout.total(self) -> Int { @plates.sum() }

pub fn Layout.spare(self) -> Int { @hardware.max_plates - @total() }

pub fn Layout.used_points(self) -> List<Int> {
  List.filled_by(@plates.size, point => point).filter(point => @plates[point] > 0)
}

pub fn Layout.free_points(self) -> List<Int> {
  List.filled_by(@plates.size, point => point).filter(point => @plates[point] == 0)
}

// Adds this many plates, or as many as the allowance has left.
pub fn Layout.add_up_to(edit self, point: Size, count: Size) {
  @plates[point] += min(count, @spare())
}

// Removes this many plates, or as many as the point has, and returns how many that was.
pub fn Layout.remove_up_to(edit self, point: Size, count: Size) -> Size {
  removed = min(count, @plates[point])
  @plates[point] -= removed
  removed
}

// The same, but the damper keeps its spring and dashpot, so it's tuned higher and damped more.
pub fn Layout.strip_up_to(edit self, point: Size, count: Size) {
  built = @built_at(point)
  _ = @remove_up_to(point, count)
  if @plates[point] == 0 { return }
  @tune(point, Oscillator { ..built, kg: @kg_at(point) }.tuning())
}

pub fn Layout.exchange(edit self, a: Size, b: Size) {
  @plates.swap(a, b)
  @tunings.swap(a, b)
}

pub fn Layout.tune(edit self, point: Size, tuning: Tuning) { @tunings[point] = tuning }

pub fn Layout.kg_at(self, point: Size) -> F64 { @hardware.kg_of(F64(@plates[point])) }

// How many of a point's plates each step of its spring carries, if the springs come in steps.
pub fn Layout.plates_per_step(self, point: Size) -> Size? {
  step = try @hardware.spring_step_n_per_m
  share = F64(step) / @built_at(point).spring_n_per_m
  (share * F64(@plates[point])).round().to_int(0, bridge.most_plates) else panic("it's at most all")
}

pub fn Layout.can_be_sprung(self) -> Bool {
  @plates.all(count => count == 0 or count >= springs.fewest_plates(@hardware))
}

fn Layout.built_at(self, point: Size) -> Oscillator {
  springs.rounded(@tunings[point], @kg_at(point), @hardware.spring_step_n_per_m)
}

// Whether the two have the same plates and tunings at the same points, whatever their allowances.
pub spec fn Layout.is_hung_like(self, other: Layout) -> Bool {
  @hardware.mounting_points_m == other.hardware.mounting_points_m
    and @hardware.plate_kg == other.hardware.plate_kg
    and @hardware.spring_step_n_per_m == other.hardware.spring_step_n_per_m
    and @plates == other.plates
    and identical(@tunings, other.tunings)
}

pub spec fn obeys(dampers: [Damper], hardware: Hardware) -> Bool {
  are_at(dampers, hardware.mounting_points_m)
    and are_apart(dampers)
    and are_whole_plates(dampers, hardware)
    and dampers.sum(damper => damper.plates) <= hardware.max_plates
}

spec fn are_at(dampers: [Damper], points: [Position]) -> Bool {
  every damper in dampers { points.has(damper.at_m) }
}

spec fn are_apart(dampers: [Damper]) -> Bool {
  every i in 0..dampers.size {
    every j in 0..i { dampers[j].at_m != dampers[i].at_m }
  }
}

spec fn are_whole_plates(dampers: [Damper], hardware: Hardware) -> Bool {
  every damper in dampers {
    damper.plates >= 1 and damper.kg.units == damper.plates * hardware.plate_kg.units
  }
}

// Whether this is the damper that a point's plates and tuning make.
spec fn Layout.has_at(self, point: Size, damper: Damper) -> Bool {
  damper.at_m == @hardware.mounting_points_m[point]
    and damper.plates == @plates[point]
    and springs.is_rounded_from(
      damper,
      @tunings[point],
      @kg_at(point),
      @hardware.spring_step_n_per_m,
    )
}

// The dampers as they'll be printed. Their springs and dashpots are rounded here, before they're
// checked, so that the verdict is about the numbers that the designer sees.
pub fn Layout.dampers(self) -> List<Damper> {
  claim if bridge.are_distinct(@hardware.mounting_points_m) { obeys(result, @hardware) }
  claim springs.can_be_ordered(result, @hardware)
  claim result.sum(damper => damper.plates) == @total()
  claim every damper in result {
    any point in 0..@plates.size { @has_at(point, damper) }
  }

  var dampers = List<Damper>()
  for point, plates in @plates {
    invariant are_at(dampers, @hardware.mounting_points_m[..point])
    invariant if bridge.are_distinct(@hardware.mounting_points_m) { are_apart(dampers) }
    invariant dampers.sum(damper => damper.plates) == @plates[..point].sum()

    if plates == 0 { continue }
    built = @built_at(point)
    dampers.push(Damper {
      at_m: @hardware.mounting_points_m[point],
      plates,
      kg: Kilograms.units(plates * @hardware.plate_kg.units),
      spring_n_per_m: built.spring_n_per_m,
      dashpot_n_s_per_m: built.dashpot_n_s_per_m,
    })
  }

  dampers
}
