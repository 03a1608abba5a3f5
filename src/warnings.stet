// The warnings that reports and fits carry, and the one kind that both give.
import ./effects { Effect, all_effects, are_inseparable, identical_or_opposite, sign }
import ./trials { Setup }

pub type WarningKind =
  | inseparable
  // These are about a report's estimates.
  | never_varied
  | partly_tangled
  | warm_up
  // These are about a fit's suggestion.
  | few_spare_trials
  | no_warm_up

pub data Warning { kind: WarningKind, effects: List<Effect>, message: Text }

// Gives one warning for each group of effects that these trials can't tell apart.
pub fn inseparable_groups(setups: [Setup]) -> List<Warning> {
  claim every warning in result { warning.kind is :inseparable }
  claim tell_of_inseparable(result, setups)

  var warnings = List<Warning>()
  for done, effect in all_effects {
    invariant every warning in warnings { is_one_group(warning.effects, setups) }

    invariant every a in all_effects[..done] {
      every b in all_effects {
        if a != b and identical_or_opposite(a, b, setups) { calls_inseparable(warnings, a, b) }
      }
    }

    group = group_of(effect, setups)
    if group.size > 1 {
      warnings.push_unique(Warning {
        kind: :inseparable,
        effects: group,
        message: describe(alias_chain(group, setups)),
      })
    }
  }

  warnings
}

fn group_of(effect: Effect, setups: [Setup]) -> List<Effect> {
  claim is_one_group(result, setups)
  claim if all_effects.has(effect) { result.has(effect) }
  claim every other in all_effects {
    if identical_or_opposite(effect, other, setups) { result.has(other) }
  }

  all_effects.filter(other => are_inseparable(effect, other, setups))
}

spec fn is_one_group(group: [Effect], setups: [Setup]) -> Bool {
  every a in group {
    every b in group { identical_or_opposite(a, b, setups) }
  }
}

// One side of the equation in a warning, such as -feed_rate*spark_out.
data SignedEffect { effect: Effect, has_minus: Bool }

// Gives a minus sign to each effect whose pattern is opposite to the first one's.
fn alias_chain(group: [Effect], setups: [Setup]) -> List<SignedEffect> {
  claim if is_one_group(group, setups) { is_true_chain(result, group, setups) }

  group.map(effect => SignedEffect {
    effect,
    has_minus: setups.any(setup => effect.is_high(setup) != group[0].is_high(setup)),
  })
}

fn describe(chain: [SignedEffect]) -> Text {
  sides = chain.map(signed => if signed.has_minus { "-{signed.effect}" } else { "{signed.effect}" })
  "These trials can't tell these apart: {sides.join(" = ")}."
}

// Just the right pairs are called inseparable, and each warning that says so has the right signs.
pub spec fn tell_of_inseparable(warnings: [Warning], setups: [Setup]) -> Bool {
  (every a in all_effects {
    every b in all_effects {
      if a != b {
        calls_inseparable(warnings, a, b) == identical_or_opposite(a, b, setups)
      }
    }
  })
    and every warning in warnings {
      if warning.kind is :inseparable { has_true_signs(warning, setups) }
    }
}

spec fn calls_inseparable(warnings: [Warning], a: Effect, b: Effect) -> Bool {
  any warning in warnings {
    warning.kind is :inseparable and warning.effects.has(a) and warning.effects.has(b)
  }
}

// The warning's message is an equation between its effects that held in every trial.
spec fn has_true_signs(warning: Warning, setups: [Setup]) -> Bool {
  any chain: List<SignedEffect> {
    is_true_chain(chain, warning.effects, setups) and warning.message == describe(chain)
  }
}

spec fn is_true_chain(chain: [SignedEffect], group: [Effect], setups: [Setup]) -> Bool {
  chain.size == group.size and every at, signed in chain {
    factor = if signed.has_minus { -1 } else { 1 }
    signed.effect == group[at]
      and every setup in setups { factor * sign(signed.effect, setup) == sign(group[0], setup) }
  }
}
