// Why an answer to the normal equations fits best, and why Inverse.solve decides what's settled.
part of least_squares

// The matrix is X'X.
spec fn is_gram(matrix: [List<Int>], rows: [Row]) -> Bool {
  (every row in rows { row.inputs.size == matrix.size }) and every a in 0..matrix.size {
    matrix[a].size == matrix.size and every b in 0..matrix.size {
      matrix[a][b] == rows.sum(row => entry(row.inputs, b) * entry(row.inputs, a))
    }
  }
}

// u'X'Xv
spec fn cross(rows: [Row], u: [Int], v: [Int]) -> Int {
  rows.sum(row => inner(row.inputs, u) * inner(row.inputs, v))
}

// u'X'y
spec fn along(rows: [Row], u: [Int]) -> Int { rows.sum(row => inner(row.inputs, u) * row.output) }

// The residuals are at right angles to anything that the model can give.
spec fn is_normal(rows: [Row], values: Values) -> Bool {
  opaque
  values.scale > 0 and every other: Values {
    cross(rows, other.numerators, values.numerators) == values.scale * along(rows, other.numerators)
  }
}

// If `totals` is X'f, then totals'u is f'Xu.
proof fn transposes(rows: [Row], f: fn(Row) -> Int, totals: [Int], u: [Int]) {
  require every row in rows { row.inputs.size == totals.size }
  require every at in 0..totals.size {
    totals[at] == rows.sum(row => entry(row.inputs, at) * f(row))
  }

  claim inner(totals, u) == rows.sum(row => inner(row.inputs, u) * f(row))

  columns = range_list(0, totals.size)
  prove every row in rows {
    inner(row.inputs, u) * f(row)
      == columns.sum(at => entry(row.inputs, at) * f(row) * entry(u, at))
  } by {
    sum_scaled(
      columns,
      f(row),
      at => entry(row.inputs, at) * entry(u, at),
      at => entry(row.inputs, at) * f(row) * entry(u, at),
    )
  }

  prove every at in columns {
    entry(totals, at) * entry(u, at)
      == rows.sum(row => entry(row.inputs, at) * f(row) * entry(u, at))
  } by {
    sum_scaled(
      rows,
      entry(u, at),
      row => entry(row.inputs, at) * f(row),
      row => entry(row.inputs, at) * f(row) * entry(u, at),
    )
  }

  sum_by_rows_or_columns(
    rows,
    columns,
    (row, at) => entry(row.inputs, at) * f(row) * entry(u, at),
    row => inner(row.inputs, u) * f(row),
    at => entry(totals, at) * entry(u, at),
  )
}

proof fn crosses(rows: [Row], matrix: [List<Int>], v: [Int], scale: Int, target: [Int], u: [Int]) {
  require is_gram(matrix, rows), solves(matrix, v, scale, target)
  claim cross(rows, u, v) == scale * inner(target, u)

  scaled = target.map(n => scale * n)
  prove every at in 0..matrix.size {
    scaled[at] == rows.sum(row => entry(row.inputs, at) * inner(row.inputs, v))
  } by {
    transposes(rows, row => entry(row.inputs, at), matrix[at], v)
  }

  transposes(rows, row => inner(row.inputs, v), scaled, u)
  sum_scaled(
    range_list(0, target.size),
    scale,
    i => entry(target, i) * entry(u, i),
    i => entry(scaled, i) * entry(u, i),
  )
}

proof fn solves_normal_equations(rows: [Row], matrix: [List<Int>], totals: [Int], values: Values) {
  require is_gram(matrix, rows), values.scale > 0
  require solves(matrix, values.numerators, values.scale, totals)
  require every at in 0..totals.size {
    totals[at] == rows.sum(row => entry(row.inputs, at) * row.output)
  }

  claim is_normal(rows, values)

  prove every other: Values {
    cross(rows, other.numerators, values.numerators) == values.scale * along(rows, other.numerators)
  } by {
    crosses(rows, matrix, values.numerators, values.scale, totals, other.numerators)
    transposes(rows, row => row.output, totals, other.numerators)
  }
}

// How far apart two sets of values put the rows.
spec fn distance(rows: [Row], a: Values, b: Values) -> Int {
  rows.sum(row => square(gap(row, a, b)))
}

spec fn gap(row: Row, a: Values, b: Values) -> Int {
  inner(row.inputs, a.numerators) * b.scale - inner(row.inputs, b.numerators) * a.scale
}

proof fn expands(rows: [Row], a: Values, b: Values) {
  claim squares(rows, b) * square(a.scale)
    == squares(rows, a) * square(b.scale)
      + distance(rows, a, b)
      + 2 * square(b.scale) * (
        a.scale * along(rows, a.numerators) - cross(rows, a.numerators, a.numerators)
      )
      - 2 * a.scale * b.scale * (
        a.scale * along(rows, b.numerators) - cross(rows, b.numerators, a.numerators)
      )

  if rows.size > 0 { expands(rows[..rows.size - 1], a, b) }
}

proof fn pythagoras(rows: [Row], a: Values, b: Values) {
  require is_normal(rows, a)
  claim squares(rows, b) * square(a.scale)
    == squares(rows, a) * square(b.scale) + distance(rows, a, b)

  expands(rows, a, b)
}

proof fn squares_add_up(rows: [Row], f: fn(Row) -> Int) {
  claim rows.sum(row => square(f(row))) >= 0
  claim if rows.sum(row => square(f(row))) == 0 {
    every row in rows { f(row) == 0 }
  }

  if rows.size > 0 { squares_add_up(rows[..rows.size - 1], f) }
}

proof fn normal_fits_best(rows: [Row], best: Values) {
  require is_normal(rows, best)
  claim fits_best(rows, best) and best.scale > 0

  prove every other: Values { is_no_worse(rows, best, other) } by { pythagoras(rows, best, other) }
}

// All the best fits agree on every row, and so on any weights that are a mix of rows.
proof fn agrees_with_normal(
  rows: [Row],
  matrix: [List<Int>],
  best: Values,
  other: Values,
  weights: [Int],
  route: [Int],
  scale: Int,
) {
  require is_gram(matrix, rows), is_normal(rows, best), fits_best(rows, other)
  require solves(matrix, route, scale, weights), scale > 0
  claim agree_on(weights, best, other) and other.scale > 0

  pythagoras(rows, best, other)
  squares_add_up(rows, row => gap(row, best, other))

  // The other fit is no worse, so the distance between the two is zero.
  prove every row in rows { gap(row, best, other) == 0 }
  no_gap(rows, best, other, route)
  crosses(rows, matrix, route, scale, weights, best.numerators)
  crosses(rows, matrix, route, scale, weights, other.numerators)
}

proof fn no_gap(rows: [Row], a: Values, b: Values, route: [Int]) {
  require every row in rows { gap(row, a, b) == 0 }
  claim cross(rows, a.numerators, route) * b.scale == cross(rows, b.numerators, route) * a.scale

  if rows.size > 0 { no_gap(rows[..rows.size - 1], a, b, route) }
}

proof fn solvable_settles(
  rows: [Row],
  matrix: [List<Int>],
  best: Values,
  weights: [Int],
  route: [Int],
  scale: Int,
) {
  require is_gram(matrix, rows), is_normal(rows, best)
  require solves(matrix, route, scale, weights), scale > 0
  claim is_settled(rows, weights)

  prove every a: Values {
    if fits_best(rows, a) { agree_on(weights, best, a) }
  } by {
    agrees_with_normal(rows, matrix, best, a, weights, route, scale)
  }
}

spec fn plus(u: [Int], v: [Int]) -> [Int] {
  range_list(0, u.size).map(at => entry(u, at) + entry(v, at))
}

proof fn inner_of_plus(weights: [Int], u: [Int], v: [Int]) {
  require u.size == v.size
  claim inner(weights, plus(u, v)) == inner(weights, u) + inner(weights, v)

  prove every i in 0..weights.size { entry(plus(u, v), i) == entry(u, i) + entry(v, i) }
}

// Adding a blind spot to the best values gives others that fit as well, and have another figure.
proof fn blind_spot_unsettles(
  rows: [Row],
  matrix: [List<Int>],
  best: Values,
  weights: [Int],
  spot: [Int],
) {
  require is_gram(matrix, rows), fits_best(rows, best), best.numerators.size == matrix.size
  require solves(matrix, spot, 0, weights), inner(weights, spot) != 0
  claim not is_settled(rows, weights)

  crosses(rows, matrix, spot, 0, weights, spot)
  prove every row in rows { inner(row.inputs, spot) == 0 }
  moved = Values { numerators: plus(best.numerators, spot), scale: best.scale }
  prove every row in rows {
    inner(row.inputs, moved.numerators) == inner(row.inputs, best.numerators)
  } by {
    inner_of_plus(row.inputs, best.numerators, spot)
  }

  // Moving along a blind spot changes no residual, so the moved values fit just as well.
  prove squares(rows, moved) == squares(rows, best)
  prove fits_best(rows, moved)
  inner_of_plus(weights, best.numerators, spot)
  prove not agree_on(weights, best, moved)
}
