import random { Rng }
import ./analysis { analyze }
import ./designs { foldover, measured, screening, setup }
import ./estimates { estimate }
import ./fit_model { model_fit }
import ./trials { Setting }

const settings = "wheel_speed work_speed feed_rate depth_of_cut coolant_flow dress_lead spark_out"

fn fit_of(measurements: [Measurement], names: Str) -> Fit {
  fit_to([], measurements, names.words().map(name => Term.read(name) else panic("it's a term")))
}

// Runs the plan on a machine that gives these measurements, in order.
fn reading(plan: Str, values: [Int]) -> List<Measurement> {
  measured(plan, (_, slot) => values[slot - 1])
}

const uneven = [512, 431, 587, 466, 549, 503, 478, 620]

fn given(fit: Fit) -> List<Text> {
  fit.predictions.filter(found => found.roughness is not none).map(found => "{found.setup}")
}

fn with_figures(fit: Fit) -> Text {
  fit.terms.filter(found => found.change is not none).map(found => "{found.term}").join(" ")
}

fn has_no_errors(fit: Fit) -> Bool {
  fit.scatter is none
    and fit.terms.all(found => found.standard_error is none)
    and fit.predictions.all(found => found.standard_error is none)
}

fn agrees_with_report(fit: Fit, measurements: [Measurement]) -> Bool {
  fit.terms[..7].map(found => found.change)
    == Setting.all.map(setting => estimate(:main(setting), measurements).change)
}

test "fitting the warm-up takes it out of a setting that ran late" {
  trials = reading("------- ------- +------ +------", [500, 506, 488, 490])
  expect estimate(:main(:wheel_speed), trials).change == -14.0

  fit = fit_of(trials, "warm_up wheel_speed")
  expect fit.terms is [wheel, warm_up] and "{wheel.term} {warm_up.term}" == "wheel_speed warm_up"
  expect fit.terms[0].change == -22.0 and fit.terms[0].standard_error == 4.5
  expect fit.terms[1].change == 4.0 and fit.terms[1].standard_error == 2.0
  expect fit.trials == 4 and fit.trials_short == 0 and fit.spare_trials == 1 and fit.scatter == 2.0
  expect fit.predictions.size == 128 and fit.suggested_setup == setup("+++++++")
  for at, found in fit.predictions {
    expect found.setup.is_high(:wheel_speed) == (at < 64)
    expect found.roughness == if at < 64 { 507.0 } else { 529.0 }
    expect found.standard_error == if at < 64 { 9.1 } else { 13.1 }
    expect found.times_tried == if "{found.setup}" is "+------" | "-------" { 2 } else { 0 }
  }

  alone = fit_of(trials, "wheel_speed")
  expect alone.terms is [only] and only.change == -14.0 and only.standard_error == 3.2
  expect alone.spare_trials == 2 and alone.scatter == 3.2
}

test "screening settles the seven settings, with no trial to spare" {
  trials = reading(screening, uneven)
  fit = fit_of(trials, settings)
  expect agrees_with_report(fit, trials) and has_no_errors(fit)
  expect fit.trials_short == 0 and fit.spare_trials == 0 and given(fit).size == 128
  for trial in trials {
    expect fit.predictions.first_where(found => found.setup == trial.setup)?.roughness
      == Tenths.units(10 * trial.roughness)
  }

  expect fit.terms[0].inseparable_from.map(effect => "{effect}")
    == ["work_speed*depth_of_cut", "feed_rate*coolant_flow", "dress_lead*spark_out"]
}

test "screening settles none of the 29 terms, and only the setup that ran warm" {
  fit = fit_of(reading(screening, uneven), "")
  expect fit.terms.size == 29 and with_figures(fit) == "" and fit.trials_short == 22
  expect given(fit) == ["+++++++"] and fit.predictions[0].roughness == 620.0
  expect fit.suggested_setup is none
}

test "two inseparable terms have no figures, and a third still has" {
  fit = fit_of(reading(screening, uneven), "wheel_speed feed_rate work_speed*depth_of_cut")
  expect with_figures(fit) == "feed_rate" and given(fit).size == 64
  expect fit.trials_short == 1 and fit.spare_trials == 5
}

test "a foldover settles the settings, but not the pairs or the warm-up" {
  trials = reading(screening, uneven) + reading(foldover, uneven.sorted())
  fit = fit_of(trials, "")
  expect with_figures(fit) == settings and agrees_with_report(fit, trials)
  expect fit.trials_short == 15 and fit.spare_trials == 1
}

test "three terms can be tangled although no two are inseparable" {
  trials = reading("+------ -+----- --+---- ".repeat(2), uneven)
  fit = fit_of(trials, "wheel_speed work_speed feed_rate")
  expect with_figures(fit) == "" and fit.trials_short == 1 and fit.spare_trials == 3
  for found in fit.terms {
    expect not fit.terms.any(other => found.inseparable_from.any(it => other.term == :effect(it)))
  }

  expect given(fit).size == 48 and given(fit).all(signs => signs[..3] is "+--" | "-+-" | "--+")
  expect with_figures(fit_of(trials, "wheel_speed work_speed")) == "wheel_speed work_speed"
}

test "trials that all ran cold predict nothing of a warm machine" {
  trials = reading("-------", [500]) + reading("+------", [470]) + reading("+------", [476])
  fit = fit_of(trials, "wheel_speed warm_up")
  expect with_figures(fit) == "wheel_speed" and given(fit).is_empty()
  expect fit.trials_short == 1 and fit.spare_trials == 1
}

test "with no trials, every figure is null" {
  fit = fit_of([], "")
  expect fit.trials == 0 and fit.trials_short == 30 and fit.spare_trials == 0
  expect with_figures(fit) == "" and given(fit).is_empty() and has_no_errors(fit)
  expect [0, 1, 127].map(at => "{fit.predictions[at].setup}") == ["+++++++", "++++++-", "-------"]
  expect fit.suggested_setup is none
}

test "setups that are shown as equal go by their signs, even if one is a little smoother" {
  trials = measured("------- {"+------ ".repeat(30)}", (_, _) => 500) + reading("+------", [501])
  fit = fit_of(trials, "wheel_speed")
  expect fit.predictions.all(found => found.roughness == 500.0)
  expect fit.suggested_setup == setup("+++++++")
}

// The model's floats are good to far less than the extra millionth.
fn is_rounded(shown: Tenths?, exact: F64?) -> Bool {
  value = exact else return shown is none
  shown is some(tenths) and (F64(tenths.units) / 10.0 - value).abs() <= 0.050_001
}

fn compare_with_model(trials: [Measurement], asked: [Term]) -> Fit {
  fit = fit_to([], trials, asked)
  report = analyze(trials)
  all_names = report.estimates.map(found => "{found.effect}") + ["warm_up"]
  names = all_names.filter(name => asked.is_empty() or asked.any(term => "{term}" == name))
  signs = fit.predictions.map(found => "{found.setup}")
  expect fit.terms.map(found => "{found.term}") == names
  expect signs.size == 128 and Set.of(signs).size == 128

  model = model_fit(trials, names, signs)
  expect fit.trials == trials.size and is_rounded(fit.scatter, model.scatter)
  expect fit.trials_short == names.size + 1 - model.rank
  expect fit.spare_trials == trials.size - model.rank
  for at, found in fit.terms {
    expect is_rounded(found.change, model.figures[at]?.value)
    expect is_rounded(found.standard_error, model.figures[at]?.standard_error)
    groups = report.warnings.filter(warning => {
      warning.kind is :inseparable and warning.effects.any(effect => "{effect}" == names[at])
    })

    expect found.inseparable_from
      == groups.flat_map(group => group.effects.filter(effect => "{effect}" != names[at]))
  }

  for at, found in fit.predictions {
    expect is_rounded(found.roughness, model.figures[names.size + at]?.value)
    expect is_rounded(found.standard_error, model.figures[names.size + at]?.standard_error)
    expect found.times_tried == trials.count(trial => "{trial.setup}" == signs[at])
    expect at == 0 or comes_before(fit.predictions[at - 1], found)
  }

  expect fit.suggested_setup == if given(fit).size == 128 { some(setup(signs[0])) } else { none }

  tangles = report.warnings.filter(warning => warning.kind is :inseparable)
  expect fit.warnings.first_items(tangles.size) == tangles
  var own = List<WarningKind>()
  if trials.size - model.rank <= 7 { own.push(:few_spare_trials) }
  if not names.has("warm_up") { own.push(:no_warm_up) }
  expect fit.warnings[tangles.size..].map(warning => warning.kind) == own
  expect fit.warnings[tangles.size..].all(warning => warning.effects.is_empty())
  fit
}

fn comes_before(a: Prediction, b: Prediction) -> Bool {
  if a.roughness == b.roughness {
    first = Setting.all.first_where(it => a.setup.is_high(it) != b.setup.is_high(it))
    return first is some(setting) and a.setup.is_high(setting)
  }

  a.roughness is some(smoother) and (b.roughness is none or smoother < (b.roughness else smoother))
}

fn random_night(edit rng: Rng, pool: [Setup], size: Int) -> List<Measurement> {
  List.filled_by(size, at => Measurement {
    slot: at + 1,
    setup: pool[rng.below(pool.size)],
    roughness: rng.between(150, 900),
  })
}

// Drawing from a few setups, or with some settings held, makes for tangles.
test "a fit agrees with a slow model" (seed: u32) {
  set_time_limit(120s)
  var rng = random.new(seed), pool = all_setups(), trials = List<Measurement>()
  rng.shuffle(edit pool)
  for setting in Setting.all {
    if rng.below(10) == 0 { pool.retain(found => found.is_high(setting)) }
  }

  pool.truncate([3, 8, 16, 32, 128][rng.below(5)])
  longest = [1, 3, 8, 8][rng.below(4)]
  for _ in 0..rng.below(9) {
    trials.append(random_night(edit rng, pool, rng.between(1, longest)))
  }

  var terms = copy all_terms
  rng.shuffle(edit terms)
  terms.truncate([0, 1, 3, 7, 14, 28][rng.below(6)])
  _ = compare_with_model(trials, terms + terms.first_items(1))
}

test "it agrees on all 29 terms, from too few trials to a full month" {
  set_time_limit(120s)
  var rng = random.new(1), month = List<Measurement>()
  for _ in 0..31 { month.append(random_night(edit rng, all_setups(), 8)) }
  size = each(29, 30, 31, 34, 36, 248)
  fit = compare_with_model(month[..size], [])
  if size == 248 { expect fit.trials_short == 0 and given(fit).size == 128 }
}

// A search found these. One nm more in a single trial can move a term by over 1,000.
const nearly_tangled = "+---+-+ +--+++- -+++--- ++----- +++++++ +++--++ -++-+-+ -+++-++ "
  + "--++-+- ++-++++ -+-+--- -++--+- --++--- -+-+-++ +---+++ ++-++-+ "
  + "+-++--- ++---++ -+--++- -----+- -++++-- ---+--- ++++--+ +-+-+-+ "
  + "--+++-+ -+++++- +--+-++ ---++++ ----++- ++++-+-"

test "nearly tangled is still settled" {
  var trials = measured(nearly_tangled, (_, slot) => uneven[slot - 1])
  trials.push(Measurement { ..trials[0], roughness: 0 })
  fit = compare_with_model(trials, [])
  expect fit.trials_short == 0 and given(fit).size == 128
  expect fit.terms.any(found => found.standard_error is some(nm) and nm > 100_000.0)
}
