// Ordinary least squares, for trials that may not settle every unknown.
import big { Integer }
import ./fractions { Fraction }
import ./matrices { Inverse, dot, invert }

// One trial. The model of its output is the sum of each input times an unknown value.
pub data Row { inputs: List<Int>, output: Int }

pub type Solution {
  inverse: Inverse,
  // Over the inverse's scale, these are one of the sets of values that fit best.
  values: List<Integer>,
  // How many independent things the rows determine.
  pub readonly rank: Int,
  // The square of the scatter. It's none unless there are more rows than the rank.
  pub readonly variance: Fraction?,
}

// Solves the normal equations, X'X values = X'y, for `width` unknowns.
pub fn Solution.new(rows: [Row], width: Size) -> Solution {
  require every row in rows { row.inputs.size == width }

  matrix = List.filled_by(width, a => {
    List.filled_by(width, b => rows.sum(row => row.inputs[a] * row.inputs[b]))
  })

  totals = List.filled_by(width, at => rows.sum(row => row.inputs[at] * row.output))
  inverse = invert(matrix)
  values = inverse.rows.map(row => dot(totals, row))
  rank = width - inverse.blind_spots.size

  // The residuals' squares add up to those of the outputs, less what the fit explains.
  squares = inverse.scale.mul_int(rows.sum(row => row.output * row.output)).sub(dot(totals, values))
  variance = if rows.size > rank {
    some(Fraction { numerator: squares, denominator: inverse.scale.mul_int(rows.size - rank) })
  } else {
    none
  }

  Solution { inverse, values, rank, variance }
}

// Returns the sum of each weight times its unknown, or none if the sets of values that fit best
// don't agree on that.
pub fn Solution.figure(self, weights: [Int]) -> Fraction? {
  if not @settles(weights) { return none }
  Fraction { numerator: dot(weights, @values), denominator: @inverse.scale }
}

// The square of that figure's standard error.
pub fn Solution.variance_of(self, weights: [Int]) -> Fraction? {
  if not @settles(weights) { return none }
  variance = try @variance
  leverage = dot(weights, @inverse.rows.map(row => dot(weights, row)))
  variance.mul(Fraction { numerator: leverage, denominator: @inverse.scale })
}

// Adding a blind spot to the values leaves the fit as good, so it mustn't move the figure.
fn Solution.settles(self, weights: [Int]) -> Bool {
  @inverse.blind_spots.all(spot => dot(weights, spot).is_zero())
}
