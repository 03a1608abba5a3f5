// The terms that a team picks, fitted together, and what they predict of every setup.
import json { Json }
import ./contest { Night }
import ./effects { Effect, all_effects, are_inseparable }
import ./estimates { Tenths }
import ./least_squares { Row, Solution }
import ./matrices { unit }
import ./trials { Measurement, Setup, Slot, all_setups, trials_per_night }

pub type Term = effect(Effect) | warm_up

pub const all_terms: List<Term> = all_effects.map(effect => Term.effect(effect)) + [Term.warm_up]

pub Term is Shown {
  fn text(self) -> Text {
    match self {
      :effect(effect) => "{effect}"
      :warm_up => "warm_up"
    }
  }
}

pub Term is FromText {
  fn read(text: Str) -> Term? { all_terms.first_where(term => "{term}" == text) }
}

pub data FittedTerm {
  term: Term,
  change: Tenths?,
  standard_error: Tenths?,
  inseparable_from: List<Effect>,
}

pub FittedTerm is Json {
  writes_null = true
  change as "change_nm"
  standard_error as "standard_error_nm"
}

pub data Prediction { setup: Setup, roughness: Tenths?, standard_error: Tenths?, times_tried: Int }

pub Prediction is Json {
  writes_null = true
  roughness as "roughness_nm"
  standard_error as "standard_error_nm"
}

pub data Fit {
  nights: List<Night>,
  trials: Int,
  terms: List<FittedTerm>,
  trials_short: Int,
  spare_trials: Int,
  scatter: Tenths?,
  predictions: List<Prediction>,
  suggested_setup: Setup?,
}

pub Fit is Json {
  writes_null = true
  scatter as "scatter_nm"
}

// Fits the terms in `asked`, or if that's empty, all of them.
pub fn fit_to(nights: [Night], measurements: [Measurement], asked: [Term]) -> Fit uses nothing {
  terms = all_terms.filter(term => asked.is_empty() or asked.has(term))
  rows = measurements.map(trial => Row {
    inputs: inputs(terms, trial.setup, trial.slot),
    output: trial.roughness,
  })

  solution = Solution(rows, terms.size + 1)
  predictions = all_setups()
    .map(setup => predict(setup, terms, solution, measurements))
    .sorted_by(prediction => prediction.order())
  is_complete = predictions.all(prediction => prediction.roughness is not none)
  Fit {
    nights,
    trials: measurements.size,
    terms: List.filled_by(terms.size, at => fit_term(at, terms, solution, measurements)),
    trials_short: terms.size + 1 - solution.rank,
    spare_trials: measurements.size - solution.rank,
    scatter: solution.variance?.rounded_root(),
    predictions,
    suggested_setup: if is_complete { predictions[0].setup } else { none },
  }
}

// The unknowns are half of each picked effect, the warm-up if it's picked, and last the baseline.
fn inputs(terms: [Term], setup: Setup, slot: Slot) -> List<Int> {
  terms.map(term => match term {
    :effect(effect) => if effect.is_high(setup) { 1 } else { -1 }
    :warm_up => Int(slot)
  }) + [1]
}

fn fit_term(at: Int, terms: [Term], solution: Solution, measurements: [Measurement]) -> FittedTerm {
  term = terms[at]
  weights =
    unit(terms.size + 1, at).map(weight => if term is :warm_up { weight } else { 2 * weight })
  FittedTerm {
    term,
    change: solution.figure(weights)?.rounded(),
    standard_error: solution.variance_of(weights)?.rounded_root(),
    inseparable_from: inseparable_from(term, measurements.map(trial => trial.setup)),
  }
}

// Leaving an effect out of the fit doesn't untangle it, so this looks at them all.
fn inseparable_from(term: Term, setups: [Setup]) -> List<Effect> {
  :effect(effect) = term else return []
  all_effects.filter(other => other != effect and are_inseparable(effect, other, setups))
}

fn predict(
  setup: Setup,
  terms: [Term],
  solution: Solution,
  measurements: [Measurement],
) -> Prediction {
  weights = inputs(terms, setup, trials_per_night)
  Prediction {
    setup,
    roughness: solution.figure(weights)?.rounded(),
    standard_error: solution.variance_of(weights)?.rounded_root(),
    times_tried: measurements.count(trial => trial.setup == setup),
  }
}

// The smoothest comes first, and nulls last. As text, + comes before -.
fn Prediction.order(self) -> (Bool, Int, Text) {
  (@roughness is none, @roughness?.units else 0, "{@setup}")
}
