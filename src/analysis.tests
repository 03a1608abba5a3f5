import ./designs { foldover, measured, mixed, one_at_a_time, screening, twelve_trials }
import ./fractions { Tenths }
import ./trials { Plan }

fn warnings_of(plan: Str, kind: WarningKind) -> List<Warning> {
  analyze(measured(plan, (_, _) => 400)).warnings.filter(warning => warning.kind == kind)
}

fn warned_settings(plan: Str, kind: WarningKind) -> List<Text> {
  warned = warnings_of(plan, kind).flat_map(warning => warning.effects)
  warned.filter(effect => effect is :main(_)).map(effect => "{effect}")
}

test "the screening plan tangles the 28 effects into seven groups of four" {
  expect warnings_of(screening, :inseparable).map(warning => warning.effects.size) == [4; 7]
  expect warnings_of(screening, each(WarningKind.never_varied, :partly_tangled)).is_empty()
}

test "with one trial or none, nothing varies and everything is inseparable" {
  plan = each("", "+-+-+-+", "+-+-+-+ +-+-+-+")
  expect warnings_of(plan, each(WarningKind.inseparable, :never_varied)) is [only]
    and only.effects == all_effects
}

test "one setting at a time leaves nothing inseparable, and still gets a warning" {
  expect warnings_of(one_at_a_time, :inseparable).is_empty()
  expect warned_settings(one_at_a_time, :partly_tangled).size == 7
}

test "a balanced plan can be partly tangled, and isn't called unbalanced" {
  expect warnings_of(twelve_trials, :partly_tangled) is [only]
    and only.effects == all_effects
    and not only.message.contains("unbalanced")
}

test "the standard order tangles three settings with the warm-up, and its foldover frees them" {
  expect warned_settings(screening, :warm_up) == ["wheel_speed", "work_speed", "feed_rate"]
  expect warned_settings(foldover, :warm_up) == ["wheel_speed", "work_speed", "feed_rate"]
  expect warned_settings("{screening} {foldover}", :warm_up).is_empty()
}

// Returns the gap in slots that a report on these two nights shows for the coolant, and whether it
// warns of that.
fn coolant_gap(first: Str, second: Str) -> (Text, Bool) {
  coolant = Effect.main(:coolant_flow)
  analysis = analyze(measured(first, (_, _) => 400) + measured(second, (_, _) => 400))
  gap = analysis.estimates.first_where(found => found.effect == coolant)?.high_ran_later_by
    else panic("the coolant was varied")
  is_warned =
    analysis.warnings.any(warning => warning.kind is :warm_up and warning.effects.has(coolant))
  ("{gap}", is_warned)
}

fn flipped(plan: Str) -> Text { plan.replace("+", "x").replace("-", "+").replace("x", "-") }

test "a gap of 0.95 slots either way is shown as 1.0, and warned of" {
  (first, second) = ("+++-++- +-+--+- +++-++- ---+-++", "------- ++--++- +--++-+ -+-+-++ +-++-+-")
  expect coolant_gap(first, second) == ("-1.0", true)
  expect coolant_gap(flipped(first), flipped(second)) == ("1.0", true)
}

test "a gap of 17/18 of a slot either way is shown as 0.9, and not warned of" {
  (first, second) = ("------- +++++++ +++++++ ------- +++++++ +++++++", "+++++++ ".repeat(5))
  expect coolant_gap(first, second) == ("0.9", false)
  expect coolant_gap(flipped(first), flipped(second)) == ("-0.9", false)
}

// Whether the reason that a warning gives in words is true of this effect. No claim reads those
// words, so a new reason needs a case here.
fn is_true_reason(message: Str, effect: Effect, trials: [Measurement]) -> Bool {
  high = trials.filter(trial => effect.is_high(trial.setup))
  low = trials.filter(trial => not effect.is_high(trial.setup))
  if message.contains("weren't tried both high and low") {
    high.is_empty() or low.is_empty()
  } else if message.contains("ran earlier or later") {
    high.sum(trial => trial.slot) * low.size != low.sum(trial => trial.slot) * high.size
  } else if message.contains("partly follow those of other effects") {
    all_effects.any(other => {
      at_high = high.count(trial => other.is_high(trial.setup))
      at_low = low.count(trial => other.is_high(trial.setup))
      0 < (at_high * low.size - at_low * high.size).abs() < high.size * low.size
    })
  } else {
    false
  }
}

// Reversing some settings in every trial keeps a textbook plan as balanced as it was.
test "the reason that a warning gives is true of the trials" (drawn: Plan, reversed: Setup) {
  plan = each(drawn.map(setup => "{setup}").join(" "), screening, one_at_a_time, twelve_trials)
  var trials = measured(plan, (_, _) => 400)
  for edit trial in trials {
    for at, is_reversed in reversed.highs {
      if is_reversed { trial.setup.highs[at] = not trial.setup.highs[at] }
    }
  }

  // The equation in an inseparable warning has a test of its own.
  for warning in analyze(trials).warnings.filter(found => found.kind is not :inseparable) {
    expect warning.effects.all(effect => is_true_reason(warning.message, effect, trials))
  }
}

test "no effect is in two groups" (measurements: List<Measurement>) {
  groups = analyze(measurements).warnings.filter(warning => warning.kind is :inseparable)
  expect all_effects.all(effect => groups.count(group => group.effects.has(effect)) <= 1)
}

fn effects_named(names: Str) -> List<Effect> {
  names.words().map(name => Effect.read(name) else panic("that isn't an effect"))
}

// Returns the analysis of the mixed plan, with these effects picked.
fn mixed_night(names: Str) -> Analysis {
  values = [480, 520, 470, 530, 490, 510, 540, 500]
  analyze(measured(mixed, (_, slot) => values[slot - 1]), effects_named(names))
}

fn Analysis.figures(self) -> List<(Text, Tenths?, Tenths?)> {
  @estimates.map(found => ("{found.effect}", found.change, found.high_ran_later_by))
}

fn Analysis.warned(self) -> List<Text> {
  @warnings.map(warning => "{warning.kind}: {warning.effects.map(effect => "{effect}").join(" ")}")
}

test "picked effects come in the usual order, and the warnings name only them" {
  trimmed = mixed_night("feed_rate wheel_speed")
  expect trimmed.figures() == [("wheel_speed", -40.0, -0.5), ("feed_rate", -20.0, -3.0)]
  expect trimmed.estimates[1].partly_tangled_with
    == effects_named("work_speed work_speed*feed_rate")
  expect trimmed.warned() == ["partly_tangled: wheel_speed feed_rate", "warm_up: feed_rate"]
  expect trimmed.warnings.map(warning => warning.message)
    == mixed_night("").warnings.map(warning => warning.message)
}

test "a repeated pick counts once, and a warning about no picked effect is dropped" {
  trimmed = mixed_night("spark_out spark_out")
  expect trimmed.figures() == [("spark_out", -24.0, 0.3)]
  expect trimmed.warned() == ["partly_tangled: spark_out"]
}

test "picking a pair doesn't pick its settings" {
  pair = "wheel_speed*work_speed"
  trimmed = mixed_night(pair)
  expect trimmed.figures() == [(pair, 25.0, -2.0)]
  expect trimmed.warned() == ["partly_tangled: {pair}", "warm_up: {pair}"]
}

test "picking one effect doesn't hide what it's inseparable from" {
  trimmed = analyze(measured(screening, (_, _) => 400), effects_named("wheel_speed"))
  expect trimmed.warned()[0]
    == "inseparable: wheel_speed work_speed*depth_of_cut feed_rate*coolant_flow dress_lead*spark_out"
  expect trimmed.warnings[..7] == warnings_of(screening, :inseparable)
  expect trimmed.warned()[7..] == ["warm_up: wheel_speed"]
}

// Trims a full analysis by hand, as a team would.
fn crossed_out(take full: Analysis, picked: [Effect]) -> Analysis {
  full.estimates.retain(found => picked.has(found.effect))
  for edit warning in full.warnings {
    if warning.kind is not :inseparable { warning.effects.retain(effect => picked.has(effect)) }
  }

  full.warnings.retain(warning => not warning.effects.is_empty())
  full
}

type EffectNumber = Int where 0 <= it < 28

test "a trimmed analysis is the full one, with the other effects crossed out" (
  drawn: List<Measurement>,
  first: EffectNumber,
  others: List<EffectNumber>,
) {
  plan = each("", "+-+-+-+", screening, mixed, twelve_trials)
  trials = each(drawn, measured(plan, (_, slot) => 400 + slot * slot))
  picked = [all_effects[first]] + others.map(at => all_effects[at])
  expect analyze(trials, picked) == crossed_out(analyze(trials), picked)
}
