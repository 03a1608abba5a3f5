// A slow fit to compare the real one with. It's written from the rules, and works another way: by
// Gram-Schmidt on the trials themselves, with no normal equations and no inverse.
import big { Integer }
import ./trials { Measurement, Setting }

// A term's column. `asked` has its weight in each figure that's asked for.
data Column { trials: List<Integer>, asked: List<Integer> }

pub data Figure { value: F64, standard_error: F64? }

// `figures` has one for each term, and then one for each setup.
pub data ModelFit { rank: Int, scatter: F64?, figures: List<Figure?> }

// Twice what the term adds to the roughness for each nm of its value, so that halves are whole.
fn doubled_share(term: Str, signs: Str, slot: Int) -> Int {
  if term == "baseline" { return 2 }
  if term == "warm_up" { return 2 * slot }
  var share = 1
  for name in term.split('*') {
    setting = Setting.from_name(name) else panic("that isn't a setting")
    if signs[Int(setting)] == '-' { share = -share }
  }

  share
}

fn column_of(term: Str, trials: [Measurement], terms: [Text], setups: [Text]) -> Column {
  shares = trials.map(trial => doubled_share(term, "{trial.setup}", trial.slot))
  asked = terms.map(other => if other == term { 2 } else { 0 })
    + setups.map(signs => doubled_share(term, signs, 8))
  Column { trials: shares.map(Integer.from_int), asked: asked.map(Integer.from_int) }
}

fn product(a: [Integer], b: [Integer]) -> Integer {
  var total = Integer.from_int(0)
  for at, n in a { total = total.add(n.mul(b[at])) }
  total
}

fn ratio(a: Integer, b: Integer) -> F64 { a.divide_to_float(b) else panic("b isn't zero") }

// Takes out the part of this column that `other` explains, and puts the rest in its lowest terms.
fn Column.without(self, other: Column) -> Column {
  (keep, drop) = (product(other.trials, other.trials), product(@trials, other.trials))
  (mine, theirs) = (@trials + @asked, other.trials + other.asked)
  rest = List.filled_by(mine.size, at => mine[at].mul(keep).sub(theirs[at].mul(drop)))
  var common = big.Nat.zero()
  for n in rest { common = common.gcd(n.magnitude) }
  lowest =
    rest.map(n => n.div_rounded(copy common.to_integer(), :down) else panic("it's not all zeros"))
  Column { trials: lowest[..@trials.size], asked: lowest[@trials.size..] }
}

pub fn model_fit(trials: [Measurement], terms: [Text], setups: [Text]) -> ModelFit {
  var seen = List<Column>(), unseen = List<Column>()
  for term in ["baseline"] + terms {
    var column = column_of(term, trials, terms, setups)
    for earlier in seen { column = column.without(earlier) }
    if column.trials.all(n => n.is_zero()) { unseen.push(column) } else { seen.push(column) }
  }

  outputs = trials.map(trial => Integer.from_int(trial.roughness))
  var residuals = trials.map(trial => F64(trial.roughness))
  var values = List.filled(terms.size + setups.size, 0.0)
  var leverages = List.filled(terms.size + setups.size, 0.0)
  for column in seen {
    (length, along) = (product(column.trials, column.trials), product(column.trials, outputs))
    for at, n in column.trials { residuals[at] -= ratio(n.mul(along), length) }
    for at, n in column.asked {
      values[at] += ratio(n.mul(along), length)
      leverages[at] += ratio(n.mul(n), length)
    }
  }

  spare = trials.size - seen.size
  scatter = if spare > 0 { some((residuals.sum(r => r * r) / F64(spare)).sqrt()) } else { none }
  figures = List.filled_by(values.size, at => {
    if unseen.any(column => not column.asked[at].is_zero()) { return none }
    some(Figure { value: values[at], standard_error: scatter.map(s => s * leverages[at].sqrt()) })
  })

  ModelFit { rank: seen.size, scatter, figures }
}
