// The invented machine. All of its lengths are in nanometers.
import random { Rng }
import ./effects { Effect, sign }
import ./trials { Measurement, Plan, Setting, Setup, Slot }

const middle_roughness = 500

// A trial's measurement is the mean of a few rings, so it scatters less than one ring does.
const trial_spread = 8

type Swing = Int where -40 <= it <= 40
type Warming = Int where 0 <= it <= 8

// The swing is added while the effect is high, and taken away while it's low.
pub data Cause { effect: Effect, swing: Swing }

// `warming` is what each trial of the night adds to the roughness of the next.
pub data Grinder { causes: List<Cause>, warming: Warming } where causes.size <= 8

// Three settings are strong, two are mild and two do nothing by themselves. Each strong one
// interacts with another setting, often by enough to reverse which way that one should go.
pub fn invent(edit rng: Rng) -> Grinder {
  var settings = copy Setting.all, causes = List<Cause>()
  rng.shuffle(edit settings)
  for at, strong in settings[..3] {
    partner = settings[rng.between(at + 1, settings.size - 1)]
    causes.push(Cause { effect: :main(strong), swing: either_way(edit rng, 20, 40) })
    causes.push(Cause { effect: pair(strong, partner), swing: either_way(edit rng, 15, 30) })
  }

  for mild in settings[3..5] {
    causes.push(Cause { effect: :main(mild), swing: either_way(edit rng, 8, 14) })
  }

  Grinder { causes, warming: rng.between(5, 8) }
}

fn pair(a: Setting, b: Setting) -> Effect {
  if Int(a) < Int(b) { :interaction(a, b) } else { :interaction(b, a) }
}

fn either_way(edit rng: Rng, least: Swing, most: Swing) -> Swing {
  size = rng.between(least, most)
  if rng.below(2) == 0 { size } else { -size }
}

// The roughness that this setup gives on average.
pub fn Grinder.roughness(self, setup: Setup, slot: Slot) -> Int {
  claim result
    == 500 + @warming * (slot - 1) + @causes.sum(cause => sign(cause.effect, setup) * cause.swing)

  middle_roughness
    + @warming * (slot - 1)
    + @causes.sum(cause => if cause.effect.is_high(setup) { cause.swing } else { -cause.swing })
}

// Bell-shaped noise, whose standard deviation is about `spread`.
pub fn scatter(edit rng: Rng, spread: Size) -> Int {
  claim -3 * spread <= result <= 3 * spread

  rng.between(-spread, spread) + rng.between(-spread, spread) + rng.between(-spread, spread)
}

// Whether this grinder could have given these measurements, allowing for noise.
pub fn Grinder.explains(self, measurements: [Measurement]) -> Bool {
  measurements.all(trial => (trial.roughness - @roughness(trial.setup, trial.slot)).abs() <= 24)
}

// Runs one team's night, starting from a cold machine.
pub fn Grinder.run(self, plan: Plan, edit rng: Rng) -> List<Measurement> {
  claim result.size == plan.size and result.size <= 8
  claim every at, trial in result { trial.setup == plan[at] and trial.slot == at + 1 }

  // The order isn't just a label: each trial was ground as warm as its place says.
  claim @explains(result)

  // A shift that failed on some grinders would tell the teams which kind they had.
  claim never panics

  var measurements = List<Measurement>()
  for at, setup in plan {
    slot = at + 1
    roughness = @roughness(setup, slot) + scatter(edit rng, trial_spread)
    measurements.push(Measurement { slot, setup, roughness })
  }

  measurements
}
