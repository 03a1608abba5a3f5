// Ordinary least squares, for trials that may not settle every unknown.
import big { Integer }
import ./fractions { Fraction }
import ./matrices { Inverse, dot, entry, exact, inner, invert, solves }

part proofs/least_squares

// One trial. The model of its output is the sum of each input times an unknown value.
pub data Row { inputs: List<Int>, output: Int }

pub type Solution {
  pub readonly rows: List<Row>,
  inverse: Inverse,
  // Over the inverse's scale, these are one of the sets of values that fit best.
  values: List<Integer>,
  // How many independent things the rows determine.
  pub readonly rank: Int,
  // The square of the scatter. It's none unless there are more rows than the rank.
  pub readonly variance: Fraction?,
}
  claim is_gram(@inverse.matrix, @rows)
  claim @values.size == @inverse.matrix.size
  claim is_normal(@rows, Values { numerators: exact(@values), scale: @inverse.scale.value() })

// Solves the normal equations, X'X values = X'y, for `width` unknowns.
pub fn Solution.new(rows: [Row], width: Size) -> Solution {
  require every row in rows { row.inputs.size == width }
  claim result.rows == rows

  matrix = List.filled_by(width, a => {
    List.filled_by(width, b => rows.sum(row => row.inputs[a] * row.inputs[b]))
  })

  totals = List.filled_by(width, at => rows.sum(row => row.inputs[at] * row.output))
  inverse = invert(matrix)
  values = inverse.solve(totals) else panic("the normal equations always have an answer")
  if inverse.scale.sign() != 1 { panic("the pivots of X'X are positive") }
  proof solves_normal_equations(rows, matrix, totals, Values {
    numerators: exact(values),
    scale: inverse.scale.value(),
  })

  rank = width - inverse.blind_spots.size

  // The residuals' squares add up to those of the outputs, less what the fit explains.
  left_over =
    inverse.scale.mul_int(rows.sum(row => row.output * row.output)).sub(dot(totals, values))
  variance = if rows.size > rank {
    some(Fraction { numerator: left_over, denominator: inverse.scale.mul_int(rows.size - rank) })
  } else {
    none
  }

  Solution { rows, inverse, values, rank, variance }
}

// Returns the sum of each weight times its unknown, or none if the sets of values that fit best
// don't agree on that.
pub fn Solution.figure(self, weights: [Int]) -> Fraction? {
  claim is_least_squares(result, @rows, weights)

  spec best = Values { numerators: exact(@values), scale: @inverse.scale.value() }
  proof normal_fits_best(@rows, best)
  route = @inverse.solve(weights) else {
    prove every spot in @inverse.blind_spots {
      if solves(@inverse.matrix, exact(spot), 0, weights) and inner(weights, exact(spot)) != 0 {
        not is_settled(@rows, weights)
      }
    } by {
      blind_spot_unsettles(@rows, @inverse.matrix, best, weights, exact(spot))
    }

    return none
  }

  proof solvable_settles(@rows, @inverse.matrix, best, weights, exact(route), best.scale)
  Fraction { numerator: dot(weights, @values), denominator: @inverse.scale }
}

// The square of that figure's standard error.
pub fn Solution.variance_of(self, weights: [Int]) -> Fraction? {
  variance = try @variance
  leverage = dot(weights, try @inverse.solve(weights))
  variance.mul(Fraction { numerator: leverage, denominator: @inverse.scale })
}

// Any set of values for the unknowns, as fractions over one scale.
pub spec data Values { numerators: List<Int>, scale: Int }

// There's a figure just when it's settled, and it's the one that the best fits give.
pub spec fn is_least_squares(figure: Fraction?, rows: [Row], weights: [Int]) -> Bool {
  found = figure else return not is_settled(rows, weights)
  is_settled(rows, weights) and any best: Values {
    fits_best(rows, best)
      and inner(weights, best.numerators) * found.denominator.value()
        == found.numerator.value() * best.scale
  }
}

pub spec fn is_settled(rows: [Row], weights: [Int]) -> Bool {
  opaque
  every a: Values {
    every b: Values {
      if fits_best(rows, a) and fits_best(rows, b) { agree_on(weights, a, b) }
    }
  }
}

spec fn agree_on(weights: [Int], a: Values, b: Values) -> Bool {
  inner(weights, a.numerators) * b.scale == inner(weights, b.numerators) * a.scale
}

// No other values leave a smaller sum of squared residuals.
pub spec fn fits_best(rows: [Row], values: Values) -> Bool {
  opaque
  values.scale > 0 and every other: Values {
    if other.scale > 0 { is_no_worse(rows, values, other) }
  }
}

spec fn is_no_worse(rows: [Row], a: Values, b: Values) -> Bool {
  squares(rows, a) * square(b.scale) <= squares(rows, b) * square(a.scale)
}

// The sum of the squared residuals, times the square of the scale.
spec fn squares(rows: [Row], values: Values) -> Int {
  rows.sum(row => square(values.scale * row.output - inner(row.inputs, values.numerators)))
}

spec fn square(n: Int) -> Int { n * n }
