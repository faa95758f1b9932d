// The whole job: check the deck as it is, and again with the designer's own dampers. If none were
// entered and it fails, search for some.
part proofs/design

import ./bridge
import ./comfort { Assessment }
import ./damper { Damper }
import ./depths
import ./layout
import ./lines
import ./model { Model, State, bare_deck, laden_deck }
import ./own
import ./rates
import ./response
import ./ridges { Sample }
import ./search
import ./springs

pub data Design { before: Assessment, after: Assessment }

pub fn design(model: Model) -> Design {
  proved require bridge.are_distinct(model.bridge.hardware.mounting_points_m)

  claim if succeeds { result.is_checked(model) }
  claim if succeeds and result.after.passes { keep_comfortable(result.after.dampers, model) } by {
    pass_is_comfortable(result.after, model)
  }

  // The verdict never contradicts the worst acceleration.
  claim if succeeds {
    if result.after.worst() returns worst {
      result.after.passes == (worst <= comfort.limit(model.bridge))
    }
  }

  // With a step, the search only gives springs that are on it.
  claim if succeeds and model.bridge.hardware.dampers is none {
    springs.can_be_ordered(result.after.dampers, model.bridge.hardware)
  }

  // The search hangs nothing over a support, where it could do no good.
  claim if succeeds and model.bridge.hardware.dampers is none {
    are_off_supports(result.after.dampers, model)
  }

  // The designer's own dampers are never changed or left off.
  claim if model.bridge.hardware.dampers is some(entries) {
    searched never called and if succeeds { own.are_entered(result.after.dampers, entries) }
  } else {
    succeeds and any searched(given) returned found {
      identical(given, model) and identical(result, found)
    }
  }

  hardware = model.bridge.hardware
  entries = hardware.dampers else return searched(model)
  damped = comfort.assess(model, own.dampers(entries, hardware))
  (before, after) = at_same_rates(model, comfort.assess(model, []), damped)
  Design { before, after }
}

fn searched(model: Model) -> Design {
  proved require bridge.are_distinct(model.bridge.hardware.mounting_points_m)

  claim result.is_checked(model)
  claim springs.can_be_ordered(result.after.dampers, model.bridge.hardware)
  claim are_off_supports(result.after.dampers, model)
  claim result.after.passes == (result.after.worst() <= comfort.limit(model.bridge))

  // The dampers are the ones that the search chose. They're only left off if they don't help.
  claim search.best_layout.calls.size <= 1
  claim result.before.passes or any search.best_layout(given) returned chosen {
    identical(given, model)
      and (identical(result.after.dampers, chosen.dampers())
        or (result.after.dampers.is_empty()
          and reaches(model, chosen.dampers(), result.before.worst())))
  }

  // Nobody is told to build dampers that the deck doesn't need, or that don't help it.
  claim if result.before.passes { result.after.passes and result.after.dampers.is_empty() }
  claim result.after.dampers.is_empty() or result.after.worst() < result.before.worst()
  claim result.after.dampers.is_empty() or is_all_quieter(result.after, model)

  undamped = comfort.assess(model, [])
  if undamped.passes { return Design { before: undamped, after: undamped } }
  damped = comfort.assess(model, search.best_layout(model).dampers())
  (before, after) = at_same_rates(model, undamped, damped)
  proof compare_worsts(before, before.worst_sample(), after, after.worst_sample(), model)
  Design { before, after: if after.worst() < before.worst() { after } else { before } }
}

// The two have different peaks, and the report compares them rate by rate.
fn at_same_rates(model: Model, first: Assessment, second: Assessment) -> (Assessment, Assessment) {
  proved require is_sound(first, model) and is_sound(second, model)
  claim is_sound(result.0, model) and identical(result.0.dampers, first.dampers)
  claim is_sound(result.1, model) and identical(result.1.dampers, second.dampers)
  claim result.0.rates() == result.1.rates()
  claim first.passes or not result.0.passes

  both = rates.merged(first.rates(), second.rates())

  // The first still fails at the rate where it did.
  prove every each in first.readings {
    any rate in both { identical(each.rate, rate) }
  }

  // Neither has lost a rate that every design gets, such as a listed one.
  prove every rate in rates.checked(model) {
    any each in both { identical(each, rate) }
  }

  (
    comfort.assess_at(model, first.dampers, both, known: first.readings, tops: first.tops),
    comfort.assess_at(model, second.dampers, both, known: second.readings, tops: second.tops),
  )
}

// What's true of any design, whoever chose its dampers.
spec fn Design.is_checked(self, model: Model) -> Bool {
  @before.dampers.is_empty()
    and is_sound(@before, model)
    and is_sound(@after, model)
    and @before.rates() == @after.rates()
    and layout.obeys(@after.dampers, model.bridge.hardware)
}

// Whether it has been checked wherever every design is, and its verdict follows from that.
spec fn is_sound(found: Assessment, model: Model) -> Bool {
  comfort.are_readings_of(found.readings, model, found.dampers)
    and ridges.are_tops_of(found.tops, model, found.dampers)
    and ridges.cover_tolerance(found.tops, model, found.dampers)
    and found.passes == found.is_within_limit(model)
    and found.goes_by_largest(model)
}

// Whether the deck is comfortable at each rate that the designer asked about: bare, snow-laden, and
// while the snow builds up. With a tolerance, it has to be on every line through that too.
spec fn keep_comfortable(dampers: [Damper], model: Model) -> Bool {
  opaque
  at_listed_rates = every rate in model.bridge.walking.rates_hz {
    comfort.is_comfortable(model, dampers, rate) and every depth in depths.coarse(model) {
      response.peak(model, dampers, State { depth }, rate).acceleration
        <= comfort.limit(model.bridge)
    }
  }

  within_tolerance = model.bridge.deck.stiffness_tolerance_percent == 0
    or every line in lines.all(model) {
      every case in line.cases(model) {
        response.peak(model, dampers, case.state, case.rate).acceleration
          <= comfort.limit(model.bridge)
      }
    }

  at_listed_rates and within_tolerance
}

spec fn are_off_supports(dampers: [Damper], model: Model) -> Bool {
  every damper in dampers {
    every support in model.bridge.deck.supports { damper.at_m != support.at_m }
  }
}

// Whether, however hard the deck shakes with its dampers, it shook harder without them, at some
// rate and in some state that counts.
spec fn is_all_quieter(after: Assessment, model: Model) -> Bool {
  opaque
  ends = every each in after.readings {
    exceeds_without_dampers(
      model,
      response.peak(model, after.dampers, bare_deck, each.rate).acceleration,
    )
      and exceeds_without_dampers(
        model,
        response.peak(model, after.dampers, laden_deck, each.rate).acceleration,
      )
  }

  between = every top in after.tops {
    exceeds_without_dampers(
      model,
      response.peak(model, after.dampers, top.state, top.rate).acceleration,
    )
  }

  ends and between
}

spec fn exceeds_without_dampers(model: Model, acceleration: F64) -> Bool {
  any rate: F64 {
    any state: State {
      model.bridge.walking.spans(rate)
        and model.bridge.deck.tolerates(state.stiffness)
        and response.peak(model, [], state, rate).acceleration > acceleration
    }
  }
}

// Whether the deck shakes at least this hard with these dampers, in some case that counts.
spec fn reaches(model: Model, dampers: [Damper], acceleration: F64) -> Bool {
  opaque
  any rate: F64 {
    any state: State {
      model.bridge.walking.spans(rate)
        and model.bridge.deck.tolerates(state.stiffness)
        and response.peak(model, dampers, state, rate).acceleration >= acceleration
    }
  }
}
