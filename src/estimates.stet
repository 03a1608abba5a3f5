// What a set of measurements says about one effect.
import json { Json }
import ./effects { Effect, all_effects, are_inseparable, identical_or_opposite, sign }
import ./fractions { SmallFraction, Tenths, is_nearest_tenth }
import ./trials { Measurement }

pub data Estimate {
  effect: Effect,
  // Both of these are none unless the effect was tried both high and low.
  change: Tenths?,
  high_ran_later_by: Tenths?,
  partly_tangled_with: List<Effect>,
}

pub Estimate is Json {
  writes_null = true
  change as "change_nm"
}

pub fn estimate(effect: Effect, measurements: [Measurement]) -> Estimate {
  claim result.effect == effect and result.is_true_to(measurements)

  Estimate {
    effect,
    change: rounded_contrast(effect, measurements, trial => trial.roughness),
    high_ran_later_by: rounded_contrast(effect, measurements, trial => trial.slot),
    partly_tangled_with: partly_tangled_with(effect, all_effects, measurements),
  }
}

fn partly_tangled_with(
  effect: Effect,
  others: [Effect],
  measurements: [Measurement],
) -> List<Effect> {
  claim result == others.filter(other => leaks_in_part(effect, other, measurements))

  others.filter(other => is_partly_tangled(effect, other, measurements))
}

// Whether a third or more of `other` leaks into the estimate of `effect`, though the two aren't
// inseparable.
fn is_partly_tangled(effect: Effect, other: Effect, measurements: [Measurement]) -> Bool {
  claim result == leaks_in_part(effect, other, measurements)

  spec high = measurements.filter(trial => effect.is_high(trial.setup))
  spec low = measurements.filter(trial => not effect.is_high(trial.setup))
  prove high == measurements.filter(trial => sign(effect, trial.setup) == 1)
  prove low == measurements.filter(trial => sign(effect, trial.setup) == -1)
  prove high.sum(trial => if other.is_high(trial.setup) { 1 } else { 0 }) == times_high(other, high)
  prove low.sum(trial => if other.is_high(trial.setup) { 1 } else { 0 }) == times_high(other, low)
  leak = contrast(effect, measurements, trial => if other.is_high(trial.setup) { 1 } else { 0 })
    else return false
  prove leak.denominator == high.size * low.size
  prove leak.numerator == times_high(other, high) * low.size - times_high(other, low) * high.size
  3 * leak.numerator.abs() >= leak.denominator
    and not are_inseparable(effect, other, measurements.map(trial => trial.setup))
}

fn rounded_contrast(
  effect: Effect,
  measurements: [Measurement],
  value: pure fn(Measurement) -> Int,
) -> Tenths? {
  claim is_difference_of_means(result, effect, measurements, value)

  contrast(effect, measurements, value)?.rounded()
}

// The mean of `value` where the effect was high, minus its mean where the effect was low.
fn contrast(
  effect: Effect,
  measurements: [Measurement],
  value: fn(Measurement) -> Int,
) -> SmallFraction? {
  high = measurements.filter(trial => effect.is_high(trial.setup))
  low = measurements.filter(trial => not effect.is_high(trial.setup))
  if high.is_empty() or low.is_empty() { return none }
  SmallFraction {
    numerator: high.sum(value) * low.size - low.sum(value) * high.size,
    denominator: high.size * low.size,
  }
}

pub spec fn Estimate.is_true_to(self, measurements: [Measurement]) -> Bool {
  is_difference_of_means(@change, @effect, measurements, trial => trial.roughness)
    and is_difference_of_means(@high_ran_later_by, @effect, measurements, trial => trial.slot)
    and @partly_tangled_with
      == all_effects.filter(other => leaks_in_part(@effect, other, measurements))
}

// The shares of this effect's highs and of its lows in which `other` was high differ by a third or
// more, though the two patterns aren't identical or opposite.
spec fn leaks_in_part(effect: Effect, other: Effect, measurements: [Measurement]) -> Bool {
  high = measurements.filter(trial => sign(effect, trial.setup) == 1)
  low = measurements.filter(trial => sign(effect, trial.setup) == -1)
  pairs = high.size * low.size
  gap = times_high(other, high) * low.size - times_high(other, low) * high.size
  pairs > 0
    and (3 * gap >= pairs or 3 * gap <= -pairs)
    and not identical_or_opposite(effect, other, measurements.map(trial => trial.setup))
}

spec fn times_high(effect: Effect, measurements: [Measurement]) -> Int {
  measurements.count(trial => sign(effect, trial.setup) == 1)
}

// `shown` is the mean of `value` at high minus its mean at low, to the nearest tenth.
spec fn is_difference_of_means(
  shown: Tenths?,
  effect: Effect,
  measurements: [Measurement],
  value: fn(Measurement) -> Int,
) -> Bool {
  high = measurements.filter(trial => sign(effect, trial.setup) == 1)
  low = measurements.filter(trial => sign(effect, trial.setup) == -1)
  pairs = high.size * low.size
  tenths = shown else return pairs == 0
  exact = high.sum(value) * low.size - low.sum(value) * high.size
  pairs > 0 and is_nearest_tenth(tenths, exact, pairs)
}
