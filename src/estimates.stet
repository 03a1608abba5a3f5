// What a set of measurements says about one effect.
import json { Json }
import ./effects { Effect, all_effects, are_inseparable, sign }
import ./trials { Measurement }

pub type Tenths = Decimal(1)

pub data Estimate {
  effect: Effect,
  // Both of these are none unless the effect was tried both high and low.
  change: Tenths?,
  high_ran_later_by: Tenths?,
  partly_tangled_with: List<Effect>,
}

pub Estimate is Json {
  writes_null = true
  change as "change_nm"
}

pub fn estimate(effect: Effect, measurements: [Measurement]) -> Estimate {
  claim result.effect == effect and is_difference_of_means(result.change, effect, measurements)

  Estimate {
    effect,
    change: contrast(effect, measurements, trial => trial.roughness)?.rounded(),
    high_ran_later_by: contrast(effect, measurements, trial => trial.slot)?.rounded(),
    partly_tangled_with: all_effects.filter(
      other => is_partly_tangled(effect, other, measurements)
    ),
  }
}

// Whether a third or more of `other` leaks into the estimate of `effect`, though the two aren't
// inseparable.
fn is_partly_tangled(effect: Effect, other: Effect, measurements: [Measurement]) -> Bool {
  leak = contrast(effect, measurements, trial => if other.is_high(trial.setup) { 1 } else { 0 })
    else return false
  3 * leak.numerator.abs() >= leak.denominator
    and not are_inseparable(effect, other, measurements.map(trial => trial.setup))
}

data Fraction { numerator: Int, denominator: Int } where denominator > 0

fn Fraction.rounded(self) -> Tenths {
  claim is_nearest_tenth(result, @numerator, @denominator)

  Tenths.units(10 * @numerator).div(@denominator, :half_even)
}

spec fn is_nearest_tenth(tenths: Tenths, numerator: Int, denominator: Int) -> Bool {
  -denominator <= 2 * (tenths.units * denominator - 10 * numerator) <= denominator
}

// The mean of `value` where the effect was high, minus its mean where the effect was low.
fn contrast(
  effect: Effect,
  measurements: [Measurement],
  value: fn(Measurement) -> Int,
) -> Fraction? {
  high = measurements.filter(trial => effect.is_high(trial.setup))
  low = measurements.filter(trial => not effect.is_high(trial.setup))
  if high.is_empty() or low.is_empty() { return none }
  Fraction {
    numerator: high.sum(value) * low.size - low.sum(value) * high.size,
    denominator: high.size * low.size,
  }
}

// `change` is the mean roughness at high minus the mean at low, to the nearest tenth.
pub spec fn is_difference_of_means(
  change: Tenths?,
  effect: Effect,
  measurements: [Measurement],
) -> Bool {
  high = measurements.filter(trial => sign(effect, trial.setup) == 1)
  low = measurements.filter(trial => sign(effect, trial.setup) == -1)
  pairs = high.size * low.size
  tenths = change else return pairs == 0
  exact =
    high.sum(trial => trial.roughness) * low.size - low.sum(trial => trial.roughness) * high.size
  pairs > 0 and is_nearest_tenth(tenths, exact, pairs)
}
