// Exact linear algebra. A float couldn't tell trials that are tangled from ones that nearly are.
import big { Integer }

// What can be undone of a matrix. If it has no blind spots, `rows` over `scale` is its inverse.
// Otherwise that's the inverse of some independent rows and columns, with zeros in the others.
pub data Inverse {
  rows: List<List<Integer>>,
  scale: Integer,
  // The matrix takes these independent vectors to zero, and only their combinations besides.
  blind_spots: List<List<Integer>>,
}

// This is Gauss-Jordan elimination in Bareiss's form, in which every division is exact. The matrix
// has to be some X'X. Then a zero on its diagonal means a row of zeros, so no rows need swapping.
pub fn invert(matrix: [List<Int>]) -> Inverse {
  size = matrix.size
  var rows = List.filled_by(size, at => (matrix[at] + unit(size, at)).map(Integer.from_int))
  var scale = Integer.from_int(1)
  for at in 0..size {
    pivot = copy rows[at]
    if pivot[at].is_zero() { continue }
    for other in 0..size {
      if other != at { rows[other] = eliminate(rows[other], pivot, at, scale) }
    }

    scale = pivot[at]
  }

  var inverse = Inverse { rows: [], scale, blind_spots: [] }
  for at, row in rows {
    if row[at].is_zero() {
      inverse.blind_spots.push(row[size..])
      inverse.rows.push(List.filled(size, Integer.from_int(0)))
    } else {
      inverse.rows.push(row[size..])
    }
  }

  inverse
}

fn eliminate(row: [Integer], pivot: [Integer], column: Int, last_pivot: Integer) -> List<Integer> {
  List.filled_by(row.size, at => {
    cross = row[at].mul(pivot[column]).sub(pivot[at].mul(row[column]))
    cross.div_rem_truncated(last_pivot)?.quotient else panic("a pivot isn't zero")
  })
}

// A vector of zeros, with a one at `at`.
pub fn unit(size: Size, at: Int) -> List<Int> {
  List.filled_by(size, other => if other == at { 1 } else { 0 })
}

pub fn dot(weights: [Int], vector: [Integer]) -> Integer {
  require weights.size == vector.size

  var total = Integer.from_int(0)
  for at, weight in weights { total = total.add(vector[at].mul_int(weight)) }
  total
}
