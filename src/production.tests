import ./designs { setup }
import ./grinder { Cause, invent }

// A high wheel speed gives 490 nm from cold, and a low one 510 nm.
fn short_day(take rings: List<Ring>) -> Day {
  grinder = Grinder { causes: [Cause { effect: :main(:wheel_speed), swing: -10 }], warming: 5 }
  Day { grinder, rings, best: setup("+------"), limit: 500 }
}

test "a ring at the limit passes, and scatter or warmth can take it over" {
  expect short_day([Ring { warmth: 1, scatter: 10 }]).rejects(setup("+------")) == 0
  expect short_day([Ring { warmth: 1, scatter: 11 }]).rejects(setup("+------")) == 1
  expect short_day([Ring { warmth: 2, scatter: 10 }]).rejects(setup("+------")) == 1
}

test "fewest rejects come first, and a tie shares a place" {
  day = short_day([Ring { warmth: 1, scatter: 0 }])
  standings = day.standings([
    Entry { team: "slow", setup: setup("-------") },
    Entry { team: "fast", setup: setup("+------") },
    Entry { team: "also fast", setup: setup("+++++++") },
  ])
  expect standings.map(row => "{row.place} {row.team} {row.rejects}")
    == ["1 fast 0", "1 also fast 0", "3 slow 1"]
  expect day.standings([]).is_empty()
}

test "the best setup rejects a few rings, and the worst nearly all" {
  var rng = random.new(each(0..10))
  day = Day(invent(edit rng), edit rng)
  scores = all_setups().map(tried => day.rejects(tried))
  expect scores.min() == day.rejects(day.best) and 10 <= day.rejects(day.best) <= 80
  expect scores.any(score => score > 1_900)
}
