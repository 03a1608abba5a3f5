// A team's estimates, and the warnings about what its plan has tangled together.
import json { Json }
import ./effects { Effect, all_effects, identical_or_opposite }
import ./estimates { Estimate, estimate }
import ./trials { Measurement }
import ./warnings { Warning, WarningKind, calls_inseparable, has_true_signs, inseparable_groups }

pub data Analysis is Json { estimates: List<Estimate>, warnings: List<Warning> }

// Estimates the effects in `picked`, or if that's empty, all of them.
pub fn analyze(measurements: [Measurement], picked: [Effect] = []) -> Analysis uses nothing {
  claim result.is_true_to(measurements, picked)
  claim result.has_just(picked)
  claim result.ignores_picks(measurements)
  claim result.has_whole_groups(measurements)

  effects = wanted_effects(picked)
  estimates = effects.map(effect => estimate(effect, measurements))
  prove every at, effect in effects { estimates[at].effect == effect }
  prove every effect in effects {
    any found in estimates { found.effect == effect }
  }

  prove every effect in all_effects {
    if picked.size == 0 or picked.has(effect) { effects.has(effect) }
  }

  // A team is told of every inseparable pair, whatever it picks. That's rule 1 in NOTES.md.
  groups = inseparable_groups(measurements.map(trial => trial.setup))
  others = estimate_warnings(estimates)
  prove groups.filter(warning => warning.kind is :inseparable) == groups
  prove others.filter(warning => warning.kind is :inseparable).size == 0
  Analysis { estimates, warnings: groups + others }
}

// An effect that's named twice still counts once.
fn wanted_effects(picked: [Effect]) -> List<Effect> {
  claim result == all_effects.filter(effect => picked.size == 0 or picked.has(effect))
  claim result.all_distinct(effect => effect)

  proof filter_stays_distinct(all_effects, effect => picked.is_empty() or picked.has(effect))
  all_effects.filter(effect => picked.is_empty() or picked.has(effect))
}

proof fn filter_stays_distinct(effects: [Effect], keeps: fn(Effect) -> Bool) {
  require effects.all_distinct(effect => effect)
  claim effects.filter(keeps).all_distinct(effect => effect)

  if effects.size > 0 { filter_stays_distinct(effects[..effects.size - 1], keeps) }
}

// Each picked effect is estimated from these measurements, the warnings agree with the estimates,
// and just the right pairs are called inseparable, picked or not, with the right signs.
pub spec fn Analysis.is_true_to(self, measurements: [Measurement], picked: [Effect]) -> Bool {
  effects = all_effects.filter(effect => picked.size == 0 or picked.has(effect))
  setups = measurements.map(trial => trial.setup)
  @estimates.size == effects.size
    and (every at, found in @estimates {
      found.effect == effects[at] and found.is_true_to(measurements)
    })
    and warns_of_estimates(@warnings, @estimates)
    and (every a in all_effects {
      every b in all_effects {
        if a != b {
          calls_inseparable(@warnings, a, b) == identical_or_opposite(a, b, setups)
        }
      }
    })
    and (every warning in @warnings {
      if warning.kind is :inseparable { has_true_signs(warning, setups) }
    })
}

// There's one estimate for each effect that was picked, and none for any other.
pub spec fn Analysis.has_just(self, picked: [Effect]) -> Bool {
  @estimates.all_distinct(found => found.effect) and every effect: Effect {
    (any found in @estimates { found.effect == effect })
      == (all_effects.has(effect) and (picked.size == 0 or picked.has(effect)))
  }
}

// Each estimate follows from its effect and the measurements, and so not from what was picked.
pub spec fn Analysis.ignores_picks(self, measurements: [Measurement]) -> Bool {
  every found in @estimates { found == estimate(found.effect, measurements) }
}

// Its `inseparable` warnings follow from the setups alone, so a fit can give the same ones.
pub spec fn Analysis.has_whole_groups(self, measurements: [Measurement]) -> Bool {
  @warnings.filter(warning => warning.kind is :inseparable)
    == inseparable_groups(measurements.map(trial => trial.setup))
}

// Each of the other warnings names just the effects whose estimates show a reason for it.
spec fn warns_of_estimates(warnings: [Warning], estimates: [Estimate]) -> Bool {
  every effect: Effect {
    warns_of(warnings, :never_varied, effect)
        == (any found in estimates { found.effect == effect and found.change is none })
      and warns_of(warnings, :partly_tangled, effect) == (any found in estimates {
        found.effect == effect and found.partly_tangled_with.size > 0
      })
      and warns_of(warnings, :warm_up, effect) == (any found in estimates {
        found.effect == effect
          and found.high_ran_later_by is some(gap)
          and not (-10 < gap.units < 10)
      })
  }
}

spec fn warns_of(warnings: [Warning], kind: WarningKind, effect: Effect) -> Bool {
  any warning in warnings { warning.kind == kind and warning.effects.has(effect) }
}

fn estimate_warnings(estimates: [Estimate]) -> List<Warning> {
  claim every warning in result { warning.kind is not :inseparable }
  claim warns_of_estimates(result, estimates)

  possible = [
    Warning {
      kind: :never_varied,
      effects: effects_where(estimates, found => found.change is none),
      message: "These weren't tried both high and low, so they have no estimate.",
    },
    Warning {
      kind: :partly_tangled,
      effects: effects_where(estimates, found => not found.partly_tangled_with.is_empty()),
      message: "The highs and lows of these partly follow those of other effects, so their "
        + "estimates take in part of those.",
    },
    Warning {
      kind: :warm_up,
      effects: effects_where(
        estimates,
        found => found.high_ran_later_by is some(slots) and slots.abs() >= 1.0,
      ),
      message: "The highs of these ran earlier or later in the night than their lows, so their "
        + "estimates take in the machine's warm-up.",
    },
  ]
  possible.filter(warning => not warning.effects.is_empty())
}

fn effects_where(estimates: [Estimate], applies: fn(Estimate) -> Bool) -> List<Effect> {
  estimates.filter(applies).map(found => found.effect)
}
