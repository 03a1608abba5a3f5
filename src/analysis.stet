// A team's estimates, and the warnings about what its plan has tangled together.
import json { Json }
import ./effects { Effect, all_effects }
import ./estimates { Estimate, estimate }
import ./trials { Measurement, Setup }
import ./warnings { Warning, WarningKind, inseparable_groups, tell_of_inseparable }

pub data Analysis is Json { estimates: List<Estimate>, warnings: List<Warning> }

// Estimates the effects in `picked`, or if that's empty, all of them.
pub fn analyze(measurements: [Measurement], picked: [Effect] = []) -> Analysis uses nothing {
  claim result.is_true_to(measurements, picked)

  effects = wanted_effects(picked)
  estimates = effects.map(effect => estimate(effect, measurements))

  // A team is told of every inseparable pair, whatever it picks. That's rule 1 in NOTES.md.
  groups = inseparable_groups(measurements.map(trial => trial.setup))
  others = estimate_warnings(estimates)
  proof filter_all(groups, warning => warning.kind is :inseparable)
  proof filter_none(others, warning => warning.kind is :inseparable)
  Analysis { estimates, warnings: groups + others }
}

// An effect that's named twice still counts once.
fn wanted_effects(picked: [Effect]) -> List<Effect> {
  claim result == all_effects.filter(effect => picked.size == 0 or picked.has(effect))

  all_effects.filter(effect => picked.is_empty() or picked.has(effect))
}

fn estimate_warnings(estimates: [Estimate]) -> List<Warning> {
  claim every warning in result { warning.kind is not :inseparable }
  claim warn_as_estimated(result, estimates)

  possible = [
    Warning {
      kind: :never_varied,
      effects: effects_where(estimates, found => found.change is none),
      message: "These weren't tried both high and low, so they have no estimate.",
    },
    Warning {
      kind: :partly_tangled,
      effects: effects_where(estimates, found => not found.partly_tangled_with.is_empty()),
      message: "The highs and lows of these partly follow those of other effects, so their "
        + "estimates take in part of those.",
    },
    Warning {
      kind: :warm_up,
      effects: effects_where(
        estimates,
        found => found.high_ran_later_by is some(slots) and slots.abs() >= 1.0,
      ),
      message: "The highs of these ran earlier or later in the night than their lows, so their "
        + "estimates take in the machine's warm-up.",
    },
  ]
  possible.filter(warning => not warning.effects.is_empty())
}

fn effects_where(estimates: [Estimate], applies: fn(Estimate) -> Bool) -> List<Effect> {
  estimates.filter(applies).map(found => found.effect)
}

// All that's claimed of an analysis. Its parts say which estimates there are, what each one says,
// what's called inseparable, and what the other warnings name.
pub spec fn Analysis.is_true_to(self, measurements: [Measurement], picked: [Effect]) -> Bool {
  @lists_in_order(picked)
    and @has_true_estimates(measurements)
    and @has_whole_groups(measurements.map(trial => trial.setup))
    and warn_as_estimated(@warnings, @estimates)
}

// Its estimates are of the picked effects, in the usual order.
spec fn Analysis.lists_in_order(self, picked: [Effect]) -> Bool {
  effects = all_effects.filter(effect => picked.size == 0 or picked.has(effect))
  @estimates.size == effects.size and every at, found in @estimates { found.effect == effects[at] }
}

// It follows that there's one estimate for each effect that was picked, and none for any other.
pub proof fn each_pick_has_one_estimate(
  analysis: Analysis,
  trials: [Measurement],
  picked: [Effect],
) {
  require analysis.is_true_to(trials, picked)
  claim analysis.estimates.all_distinct(found => found.effect)
  claim every effect: Effect {
    (any found in analysis.estimates { found.effect == effect })
      == (all_effects.has(effect) and (picked.size == 0 or picked.has(effect)))
  }

  filter_stays_distinct(all_effects, effect => picked.size == 0 or picked.has(effect))
  spec effects = all_effects.filter(effect => picked.size == 0 or picked.has(effect))
  prove every at, effect in effects { analysis.estimates[at].effect == effect }
  prove every effect in effects {
    any found in analysis.estimates { found.effect == effect }
  }
}

proof fn filter_stays_distinct(effects: [Effect], keeps: fn(Effect) -> Bool) {
  require effects.all_distinct(effect => effect)
  claim effects.filter(keeps).all_distinct(effect => effect)

  if effects.size > 0 { filter_stays_distinct(effects[..effects.size - 1], keeps) }
}

// Each estimate is right. That leaves open which way a tie is rounded, so each is also just what
// `estimate` gives, which can't depend on what else was picked.
spec fn Analysis.has_true_estimates(self, measurements: [Measurement]) -> Bool {
  every found in @estimates {
    found.is_true_to(measurements) and found == estimate(found.effect, measurements)
  }
}

// Its `inseparable` warnings are right. That leaves open their order, so they're also just what
// `inseparable_groups` gives, whatever was picked, and a fit can be proved to give the same ones.
spec fn Analysis.has_whole_groups(self, setups: [Setup]) -> Bool {
  tell_of_inseparable(@warnings, setups)
    and @warnings.filter(warning => warning.kind is :inseparable) == inseparable_groups(setups)
}

// Each of the other warnings names just the effects whose estimates show a reason for it.
spec fn warn_as_estimated(warnings: [Warning], estimates: [Estimate]) -> Bool {
  every effect: Effect {
    warns_of(warnings, :never_varied, effect)
        == (any found in estimates { found.effect == effect and found.change is none })
      and warns_of(warnings, :partly_tangled, effect) == (any found in estimates {
        found.effect == effect and found.partly_tangled_with.size > 0
      })
      and warns_of(warnings, :warm_up, effect) == (any found in estimates {
        found.effect == effect
          and found.high_ran_later_by is some(gap)
          and not (-10 < gap.units < 10)
      })
  }
}

spec fn warns_of(warnings: [Warning], kind: WarningKind, effect: Effect) -> Bool {
  any warning in warnings { warning.kind == kind and warning.effects.has(effect) }
}
