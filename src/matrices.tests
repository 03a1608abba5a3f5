fn shown(rows: [List<Integer>]) -> Text {
  rows.map(row => row.map(n => "{n}").join(" ")).join("; ")
}

test "a matrix of full rank has its textbook inverse" {
  inverse = invert([[2, -1, 0], [-1, 2, -1], [0, -1, 2]])
  expect shown(inverse.rows) == "3 2 1; 2 4 2; 1 2 3" and "{inverse.scale}" == "4"
  expect inverse.blind_spots.is_empty()
}

test "a column that repeats an earlier one is a blind spot, and the rest is still inverted" {
  inverse = invert([[2, 2, 1], [2, 2, 1], [1, 1, 3]])
  expect shown(inverse.rows) == "3 0 -1; 0 0 0; -1 0 2" and "{inverse.scale}" == "5"
  expect shown(inverse.blind_spots) == "-5 5 0"
}

test "a matrix of zeros is all blind spots" {
  expect shown(invert([[0, 0], [0, 0]]).blind_spots) == "1 0; 0 1"
}

// With so few values, columns often depend on one another.
type Entry = Int where -1 <= it <= 1

test "the inverse undoes the matrix, apart from its blind spots" (rows: List<[Entry; 5]>) {
  matrix = List.filled_by(5, a => List.filled_by(5, b => rows.sum(row => row[a] * row[b])))
  inverse = invert(matrix)
  expect inverse.blind_spots.size == inverse.rows.count(row => row.all(n => n.is_zero()))
  for column in matrix {
    expect inverse.blind_spots.all(spot => dot(column, spot).is_zero())
    undone = inverse.rows.map(row => dot(column, row))
    expect matrix.map(row => dot(row, undone)) == column.map(n => inverse.scale.mul_int(n))
  }
}

test "solving finds a vector, or else there's none" {
  inverse = invert([[2, 2, 1], [2, 2, 1], [1, 1, 3]])
  expect inverse.solve([1, 1, 0]) is some(vector) and shown([vector]) == "3 0 -1"
  expect inverse.solve([1, 0, 0]) is none
}
