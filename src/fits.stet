// The terms that a team picks, fitted together, and what they predict of every setup.
import json { Json }
import ./contest { Night }
import ./effects { Effect, all_effects, are_inseparable, identical_or_opposite, sign }
import ./fractions { Fraction, Tenths }
import ./least_squares { Row, Solution, is_least_squares }
import ./matrices { unit }
import ./trials { Measurement, Setup, Slot, all_setups, trials_per_night }
import ./warnings { Warning, WarningKind, inseparable_groups }

const min_spare_trials = 8

pub type Term = effect(Effect) | warm_up

pub const all_terms: List<Term> = all_effects.map(effect => Term.effect(effect)) + [Term.warm_up]

pub Term is Shown {
  fn text(self) -> Text {
    match self {
      :effect(effect) => "{effect}"
      :warm_up => "warm_up"
    }
  }
}

pub Term is FromText {
  fn read(text: Str) -> Term? { all_terms.first_where(term => "{term}" == text) }
}

pub data FittedTerm {
  term: Term,
  change: Tenths?,
  standard_error: Tenths?,
  inseparable_from: List<Effect>,
}

pub FittedTerm is Json {
  writes_null = true
  change as "change_nm"
  standard_error as "standard_error_nm"
}

pub data Prediction { setup: Setup, roughness: Tenths?, standard_error: Tenths?, times_tried: Int }

pub Prediction is Json {
  writes_null = true
  roughness as "roughness_nm"
  standard_error as "standard_error_nm"
}

pub data Fit {
  nights: List<Night>,
  trials: Int,
  terms: List<FittedTerm>,
  trials_short: Int,
  spare_trials: Int,
  scatter: Tenths?,
  predictions: List<Prediction>,
  suggested_setup: Setup?,
  warnings: List<Warning>,
}

pub Fit is Json {
  writes_null = true
  scatter as "scatter_nm"
}

// Fits the terms in `asked`, or if that's empty, all of them.
pub fn fit_to(nights: [Night], measurements: [Measurement], asked: [Term]) -> Fit uses nothing {
  claim result.nights == nights and result.is_true_to(measurements, asked)
  claim result.warns_as_due(inseparable_groups(measurements.map(trial => trial.setup)))

  terms = all_terms.filter(term => asked.is_empty() or asked.has(term))
  rows = measurements.map(trial => Row {
    inputs: inputs(terms, trial.setup, trial.slot),
    output: trial.roughness,
  })

  solution = Solution(rows, terms.size + 1)
  fitted = List.filled_by(terms.size, at => fit_term(at, terms, solution, measurements))
  predictions = predict_all(terms, solution, measurements)
  is_complete = predictions.all(prediction => prediction.roughness is not none)
  spare_trials = measurements.size - solution.rank
  fit = Fit {
    nights,
    trials: measurements.size,
    terms: fitted,
    trials_short: terms.size + 1 - solution.rank,
    spare_trials,
    scatter: solution.variance?.rounded_root(),
    predictions,
    suggested_setup: if is_complete { predictions[0].setup } else { none },
    warnings: inseparable_groups(measurements.map(trial => trial.setup))
      + suggestion_warnings(terms, spare_trials),
  }

  prove terms == all_terms.filter(term => asked.size == 0 or asked.has(term))
  prove fit.suggests_the_smoothest()
  prove every at, term in terms { fit.terms[at].term == term }
  prove fit.terms.any(found => found.term is :warm_up) == terms.has(:warm_up)
  prove every at, found in fit.terms { found.is_true_to(at, terms, solution.rows, measurements) }
  fit
}

// The reasons why a fit's suggestion may be a bad one, apart from inseparable effects.
fn suggestion_warnings(terms: [Term], spare_trials: Int) -> List<Warning> {
  var warnings = List<Warning>()
  if spare_trials < min_spare_trials {
    warnings.push(Warning {
      kind: :few_spare_trials,
      effects: [],
      message: "With so few spare trials, the suggestion may be far off. Run more trials.",
    })
  }

  if not terms.has(:warm_up) {
    warnings.push(Warning {
      kind: :no_warm_up,
      effects: [],
      message: "This fit leaves out warm_up, so its predictions aren't for the warm machine.",
    })
  }

  warnings
}

// The unknowns are half of each picked effect, the warm-up if it's picked, and last the baseline.
fn inputs(terms: [Term], setup: Setup, slot: Slot) -> List<Int> {
  claim are_inputs(result, terms, setup, slot)

  terms.map(term => match term {
    :effect(effect) => if effect.is_high(setup) { 1 } else { -1 }
    :warm_up => Int(slot)
  }) + [1]
}

fn fit_term(at: Int, terms: [Term], solution: Solution, measurements: [Measurement]) -> FittedTerm {
  claim result.term == terms[at] and result.is_true_to(at, terms, solution.rows, measurements)

  term = terms[at]
  weights =
    unit(terms.size + 1, at).map(weight => if term is :warm_up { weight } else { 2 * weight })
  FittedTerm {
    term,
    change: solution.figure(weights)?.rounded(),
    standard_error: solution.variance_of(weights)?.rounded_root(),
    inseparable_from: inseparable_from(term, measurements.map(trial => trial.setup)),
  }
}

// Leaving an effect out of the fit doesn't untangle it, so this looks at them all.
fn inseparable_from(term: Term, setups: [Setup]) -> List<Effect> {
  :effect(effect) = term else return []
  all_effects.filter(other => other != effect and are_inseparable(effect, other, setups))
}

fn predict_all(terms: [Term], solution: Solution, measurements: [Measurement]) -> List<Prediction> {
  claim result.size == 128
  claim every setup: Setup {
    any found in result { found.setup == setup }
  }

  claim every found in result { found.is_true_to(terms, solution.rows, measurements) }
  claim every found in result { is_no_rougher(result[0], found) }

  all_setups()
    .map(setup => predict(setup, terms, solution, measurements))
    .sorted_by(prediction => prediction.order())
}

spec fn is_no_rougher(a: Prediction, b: Prediction) -> Bool {
  rougher = b.roughness else return true
  a.roughness is some(smoother) and smoother.units <= rougher.units
}

fn predict(
  setup: Setup,
  terms: [Term],
  solution: Solution,
  measurements: [Measurement],
) -> Prediction {
  claim result.setup == setup and result.is_true_to(terms, solution.rows, measurements)

  weights = inputs(terms, setup, trials_per_night)
  Prediction {
    setup,
    roughness: solution.figure(weights)?.rounded(),
    standard_error: solution.variance_of(weights)?.rounded_root(),
    times_tried: measurements.count(trial => trial.setup == setup),
  }
}

// The smoothest comes first, and nulls last. As text, + comes before -.
fn Prediction.order(self) -> (Bool, Int, Text) {
  (@roughness is none, @roughness?.units else 0, "{@setup}")
}

// Each picked term and each setup has its least-squares figure, or null if that isn't settled.
pub spec fn Fit.is_true_to(self, measurements: [Measurement], asked: [Term]) -> Bool {
  terms = all_terms.filter(term => asked.size == 0 or asked.has(term))
  @trials == measurements.size
    and @terms.size == terms.size
    and @predictions.size == 128
    and (every setup: Setup {
      any found in @predictions { found.setup == setup }
    })
    and @suggests_the_smoothest()
    and any rows: List<Row> {
      are_rows(rows, terms, measurements)
        and (every at, found in @terms { found.is_true_to(at, terms, rows, measurements) })
        and every found in @predictions { found.is_true_to(terms, rows, measurements) }
    }
}

// It has the warnings in `tangles`, then each of its own that's due, and no others.
pub spec fn Fit.warns_as_due(self, tangles: [Warning]) -> Bool {
  own = (if @spare_trials < 8 { [WarningKind.few_spare_trials] } else { [] })
    + if @terms.any(found => found.term is :warm_up) { [] } else { [WarningKind.no_warm_up] }
  @warnings.size == tangles.size + own.size
    and @warnings[..tangles.size] == tangles
    and every at, warning in @warnings[tangles.size..] {
      warning.kind == own[at] and warning.effects.size == 0
    }
}

spec fn Fit.suggests_the_smoothest(self) -> Bool {
  setup = @suggested_setup else return any found in @predictions { found.roughness is none }
  @predictions.first() is some(first) and first.setup == setup and every found in @predictions {
    first.roughness is some(least) and found.roughness is some(nm) and least.units <= nm.units
  }
}

spec fn are_rows(rows: [Row], terms: [Term], measurements: [Measurement]) -> Bool {
  rows.size == measurements.size and every at, trial in measurements {
    rows[at].output == trial.roughness
      and are_inputs(rows[at].inputs, terms, trial.setup, trial.slot)
  }
}

spec fn are_inputs(found: [Int], terms: [Term], setup: Setup, slot: Int) -> Bool {
  found.size == terms.size + 1 and found[terms.size] == 1 and every at, term in terms {
    found[at] == if term is :effect(effect) { sign(effect, setup) } else { slot }
  }
}

// An effect's change, from low to high, is twice its unknown.
spec fn FittedTerm.is_true_to(
  self,
  at: Int,
  terms: [Term],
  rows: [Row],
  measurements: [Measurement],
) -> Bool {
  opaque
  setups = measurements.map(trial => trial.setup)
  terms.get(at) == @term
    and (any weights: List<Int> {
      weights.size == terms.size + 1
        and (every other, weight in weights {
          weight == if other != at { 0 } else if @term is :effect(_) { 2 } else { 1 }
        })
        and shows(@change, rows, weights)
    })
    and @inseparable_from == all_effects.filter(other => {
      @term is :effect(effect) and other != effect and identical_or_opposite(effect, other, setups)
    })
}

spec fn Prediction.is_true_to(
  self,
  terms: [Term],
  rows: [Row],
  measurements: [Measurement],
) -> Bool {
  opaque
  @times_tried == measurements.count(trial => trial.setup == @setup) and any weights: List<Int> {
    are_inputs(weights, terms, @setup, 8) and shows(@roughness, rows, weights)
  }
}

spec fn shows(shown: Tenths?, rows: [Row], weights: [Int]) -> Bool {
  tenths = shown else return is_least_squares(none, rows, weights)
  any figure: Fraction {
    is_least_squares(figure, rows, weights) and figure.rounds_to(tenths)
  }
}
