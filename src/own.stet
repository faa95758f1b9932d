// The dampers that the designer enters in place of a search, and the checks on them.
import ./bridge { Hardware, Kilograms, Position }
import ./damper { Damper }
import ./layout

const min_percent = 100.0 * damper.min_damping_ratio
const max_percent = 100.0 * damper.max_damping_ratio

// A damper is named by its position.
pub type Mistake =
  | not_at_a_point(Position)
  | shared_point(Position)
  | bad_tuning(Position)
  | bad_damping(Position, percent: F64)
  | too_many_plates(entered: Int, allowed: Int)

pub fn Mistake.message(self) -> Text {
  match self {
    :not_at_a_point(at) => "the damper at {at} m isn't at a listed mounting point"
    :shared_point(at) => "there are two dampers at the mounting point at {at} m"
    :bad_tuning(at) =>
      "the damper at {at} m isn't tuned to {damper.min_hz} to {damper.max_hz} Hz: check its spring"
    :bad_damping(at, percent) => "the damper at {at} m has {percent.to_fixed(1)}% damping, and must have {min_percent.to_fixed(1)} to {max_percent.to_fixed(1)}%: check its dashpot"
    :too_many_plates(entered, allowed) =>
      "the dampers have {entered.with_noun("plate", "plates")} in all, but max_plates is {allowed}"
  }
}

// Whether they're the entered ones, with nothing rounded, added or left out.
pub spec fn are_entered(dampers: [Damper], entries: [bridge.Entry]) -> Bool {
  dampers.size == entries.size and every entry in entries {
    any each in dampers {
      each.at_m == entry.at_m
        and each.plates == entry.plates
        and identical(each.spring_n_per_m, entry.spring_n_per_m)
        and identical(each.dashpot_n_s_per_m, entry.dashpot_n_s_per_m)
    }
  }
}

// They're in the order of the mounting points, as the search's are. A printed design that's entered
// again then goes through the same arithmetic, and gets the very same numbers.
pub fn dampers(entries: [bridge.Entry], hardware: Hardware) -> List<Damper> {
  claim if succeeds {
    are_entered(result, entries) and layout.obeys(result, hardware)
  }

  hung = entries
    .map(entry => Damper {
      at_m: entry.at_m,
      plates: entry.plates,
      kg: Kilograms.units(entry.plates * hardware.plate_kg.units),
      spring_n_per_m: entry.spring_n_per_m,
      dashpot_n_s_per_m: entry.dashpot_n_s_per_m,
    })
    .sorted_by(each => hardware.mounting_points_m.find(each.at_m) else -1)

  for each in hung {
    if not hardware.mounting_points_m.has(each.at_m) { fail Mistake.not_at_a_point(each.at_m) }
    check_tuning(each)
  }

  if bridge.first_repeat(hung.map(each => each.at_m)) is some(at) { fail Mistake.shared_point(at) }
  plates = hung.sum(each => each.plates)
  if plates > hardware.max_plates { fail Mistake.too_many_plates(plates, hardware.max_plates) }
  hung
}

pub fn check_tuning(hung: Damper) {
  if not damper.min_hz <= hung.hz() <= damper.max_hz { fail Mistake.bad_tuning(hung.at_m) }

  // The search's springs and dashpots are rounded, which can put its damping a hair out of range.
  percent = hung.damping_percent()
  prints_in_range =
    percent.to_fixed(1).to_float() is some(printed) and min_percent <= printed <= max_percent
  if not prints_in_range { fail Mistake.bad_damping(hung.at_m, percent) }
}
