fn line_through(points: [(Int, Int)]) -> Solution {
  Solution(points.map(((x, y)) => Row { inputs: [1, x], output: y }), 2)
}

test "a straight line has the textbook's intercept, slope and errors" {
  line = line_through([(1, 60), (2, 50), (3, 70), (4, 100)])
  expect line.figure([1, 0])?.rounded() == 35.0 and line.figure([0, 1])?.rounded() == 14.0
  expect line.rank == 2 and line.variance?.rounded() == 210.0
  expect line.variance_of([1, 0])?.rounded() == 315.0
  expect line.variance_of([0, 1])?.rounded() == 42.0
}

test "two points settle a line, and say nothing of its scatter" {
  line = line_through([(1, 10), (3, 20)])
  expect line.figure([1, 8])?.rounded() == 45.0
  expect line.variance is none and line.variance_of([1, 8]) is none
}

test "points at one place settle the line there, and nowhere else" {
  line = line_through([(2, 10), (2, 20)])
  expect line.rank == 1 and line.figure([1, 2])?.rounded() == 15.0
  expect line.variance_of([1, 2])?.rounded() == 25.0
  for weights in [[1, 0], [0, 1], [1, 3]] {
    expect line.figure(weights) is none and line.variance_of(weights) is none
  }
}

test "points that are nearly at one place still settle the slope" {
  line = line_through([(1_000_000_000, 10), (1_000_000_001, 13), (1_000_000_001, 15)])
  expect line.rank == 2 and line.figure([0, 1])?.rounded() == 4.0
}

test "no points settle nothing" {
  line = line_through([])
  expect line.rank == 0 and line.variance is none and line.figure([1, 0]) is none
}
