// Exact linear algebra. A float couldn't tell trials that are tangled from ones that nearly are.
import big { Integer }

// What can be undone of a matrix. If it has no blind spots, `rows` over `scale` is its inverse.
// Otherwise that's the inverse of some independent rows and columns, with zeros in the others.
pub data Inverse {
  matrix: List<List<Int>>,
  rows: List<List<Integer>>,
  scale: Integer,
  // The matrix takes these independent vectors to zero, and only their combinations besides.
  blind_spots: List<List<Integer>>,
}

// This is Gauss-Jordan elimination in Bareiss's form, in which every division is exact. The matrix
// has to be some X'X. Then a zero on its diagonal means a row of zeros, so no rows need swapping.
pub fn invert(matrix: [List<Int>]) -> Inverse {
  claim result.matrix == matrix

  size = matrix.size
  var rows = List.filled_by(size, at => (matrix[at] + unit(size, at)).map(Integer.from_int))
  var scale = Integer.from_int(1)
  for at in 0..size {
    pivot = copy rows[at]
    if pivot[at].is_zero() { continue }
    for other in 0..size {
      if other != at { rows[other] = eliminate(rows[other], pivot, at, scale) }
    }

    scale = pivot[at]
  }

  var inverse = Inverse { matrix, rows: [], scale, blind_spots: [] }
  for at, row in rows {
    if row[at].is_zero() {
      inverse.blind_spots.push(row[size..])
      inverse.rows.push(List.filled(size, Integer.from_int(0)))
    } else {
      inverse.rows.push(row[size..])
    }
  }

  inverse
}

fn eliminate(row: [Integer], pivot: [Integer], column: Int, last_pivot: Integer) -> List<Integer> {
  List.filled_by(row.size, at => {
    cross = row[at].mul(pivot[column]).sub(pivot[at].mul(row[column]))
    cross.div_rem_truncated(last_pivot)?.quotient else panic("a pivot isn't zero")
  })
}

// Returns a vector that the matrix takes to `scale` times `target`, or none if a blind spot shows
// that there isn't one. The elimination isn't proved, so either answer is checked here.
pub fn Inverse.solve(self, target: [Int]) -> List<Integer>? {
  require target.size == @matrix.size
  claim if result is some(vector) { solves(@matrix, exact(vector), @scale.value(), target) }
  claim if result is none {
    any spot in @blind_spots {
      solves(@matrix, exact(spot), 0, target) and inner(target, exact(spot)) != 0
    }
  }

  if @blind_spots.first_where(spot => not dot(target, spot).is_zero()) is some(spot) {
    check_product(@matrix, spot, Integer.from_int(0), target)
    return none
  }

  vector = @rows.map(row => dot(target, row))
  check_product(@matrix, vector, @scale, target)
  vector
}

fn check_product(matrix: [List<Int>], vector: [Integer], scale: Integer, target: [Int]) {
  require target.size == matrix.size, vector.size == matrix.size
  claim solves(matrix, exact(vector), scale.value(), target)

  for at, row in matrix {
    if dot(row, vector).compare(scale.mul_int(target[at])) != 0 { panic("the inverse is wrong") }
  }
}

pub spec fn solves(matrix: [List<Int>], vector: [Int], scale: Int, target: [Int]) -> Bool {
  vector.size == matrix.size
    and target.size == matrix.size
    and every at in 0..matrix.size { inner(matrix[at], vector) == scale * target[at] }
}

// A vector of zeros, with a one at `at`.
pub fn unit(size: Size, at: Int) -> List<Int> {
  List.filled_by(size, other => if other == at { 1 } else { 0 })
}

pub fn dot(weights: [Int], vector: [Integer]) -> Integer {
  require weights.size == vector.size
  claim result.value() == inner(weights, exact(vector))

  var total = Integer.from_int(0)
  for at, weight in weights {
    invariant total.value()
      == range_list(0, at).sum(i => entry(weights, i) * entry(exact(vector), i))

    total = total.add(vector[at].mul_int(weight))
  }

  total
}

pub spec fn inner(a: [Int], b: [Int]) -> Int {
  range_list(0, a.size).sum(i => entry(a, i) * entry(b, i))
}

pub spec fn entry(vector: [Int], at: Int) -> Int { vector.get(at) else 0 }

pub spec fn exact(vector: [Integer]) -> [Int] { vector.map(n => n.value()) }
