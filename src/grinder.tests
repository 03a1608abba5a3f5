import ./designs { foldover, screening, setup, setups }
import ./effects { all_effects }
import ./estimates { estimate }

test "settings, their interaction and the warm-up add up" {
  grinder = Grinder {
    causes: [
      Cause { effect: :main(:wheel_speed), swing: -30 },
      Cause { effect: :interaction(:wheel_speed, :work_speed), swing: 20 },
    ],
    warming: 5,
  }

  cold = setups("------- +------ -+----- ++-----").map(tried => grinder.roughness(tried, 1))
  expect cold == [550, 450, 510, 490]
  expect grinder.roughness(setup("-------"), 8) == 585
}

test "every grinder drifts, and has eight different causes that reports can name" (seed: Int) {
  var rng = random.new(seed)
  grinder = invent(edit rng)
  expect grinder.warming > 0 and grinder.causes.all(cause => cause.swing != 0)
  expect grinder.causes.count(cause => cause.effect is :interaction(_, _)) == 3
  expect all_effects.count(effect => grinder.causes.any(cause => cause.effect == effect)) == 8
}

test "any grinder runs any plan, in order" (grinder: Grinder, plan: Plan, seed: Int) {
  var rng = random.new(seed)
  expect grinder.run(plan, edit rng).map(trial => trial.setup) == plan
}

test "screening and a foldover find each setting's effect, to within the noise" {
  var rng = random.new(each(0..20))
  grinder = invent(edit rng)
  measurements = grinder.run(setups(screening), edit rng) + grinder.run(setups(foldover), edit rng)
  for setting in Setting.all {
    truth =
      grinder.causes.sum(cause => if cause.effect == :main(setting) { 2 * cause.swing } else { 0 })
    change = estimate(:main(setting), measurements).change else panic("it was varied")
    expect (change.units - 10 * truth).abs() <= 170  // Four standard errors, in tenths.
  }
}

test "a measurement scatters by about 8 nm, and evenly both ways" {
  var rng = random.new(1), errors = List<Int>()
  grinder = invent(edit rng)
  for _ in 0..500 {
    for trial in grinder.run(setups(screening), edit rng) {
      errors.push(trial.roughness - grinder.roughness(trial.setup, trial.slot))
    }
  }

  expect errors.sum().abs() < errors.size / 2
  expect 8 * 8 <= errors.sum(miss => miss * miss) / errors.size < 9 * 9
}
