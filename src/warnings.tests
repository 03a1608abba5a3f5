import ./designs { foldover, setups }
import ./trials { Plan, Setting }

test "a warning marks the patterns that are opposite" {
  expect inseparable_groups(setups(foldover))[0].message
    == "These trials can't tell these apart: wheel_speed = -work_speed*depth_of_cut"
      + " = -feed_rate*coolant_flow = -dress_lead*spark_out."
}

// Reads one side of an equation, such as "-feed_rate*spark_out", as a player would, and works out
// whether it's 1 or -1 in a trial whose setup is written as `signs`.
fn value_of(side: Str, signs: Str) -> Int {
  var value = if side.starts_with("-") { -1 } else { 1 }
  for name in side.trim_prefix("-").split('*') {
    setting = Setting.from_name(name) else panic("that isn't a setting")
    if signs[Int(setting)] == '-' { value = -value }
  }

  value
}

test "the equation in a warning holds in every trial" (plan: Plan) {
  signs = plan.map(setup => "{setup}")
  for warning in inseparable_groups(plan) {
    equation = warning.message.trim_prefix("These trials can't tell these apart: ").trim_suffix(".")
    sides = equation.split_text(" = ").map(side => "{side}")
    expect sides.map(side => "{side.trim_prefix("-")}") == warning.effects.map(effect => "{effect}")
    expect not sides[0].starts_with("-")
    expect signs.all(trial => sides.all(side => value_of(side, trial) == value_of(sides[0], trial)))
  }
}

test "with no trials, nothing is marked as opposite" {
  expect not inseparable_groups([])[0].message.contains("-")
}
