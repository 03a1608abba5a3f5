import ./designs { foldover, screening, setups }

fn tangled_with(effect: Effect, plan: Str) -> List<Text> {
  tangled =
    all_effects.filter(other => other != effect and are_inseparable(effect, other, setups(plan)))
  tangled.map(other => "{other}")
}

test "each setting and each pair is listed once" {
  (a, b) = (each(Setting.all), each(Setting.all))
  expect all_effects.size == 28 and all_effects.has(:main(a))
  expect all_effects.has(:interaction(a, b)) == (Int(a) < Int(b))
}

test "the screening plan has the textbook's aliases, A = BD = CE = FG" {
  expect tangled_with(:main(:wheel_speed), screening)
    == ["work_speed*depth_of_cut", "feed_rate*coolant_flow", "dress_lead*spark_out"]
}

test "a foldover frees every setting, and leaves the pairs in threes" {
  both = "{screening} {foldover}"
  expect Setting.all.all(setting => tangled_with(:main(setting), both).is_empty())
  expect tangled_with(:interaction(:wheel_speed, :work_speed), both)
    == ["feed_rate*spark_out", "coolant_flow*dress_lead"]
}

test "opposite patterns are inseparable, until one trial breaks the pattern" {
  (a, b) = (Effect.main(:wheel_speed), Effect.main(:work_speed))
  expect are_inseparable(a, b, setups("+------ -+-----"))
  expect not are_inseparable(a, b, setups("+------ -+----- ++-----"))
}
