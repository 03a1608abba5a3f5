import ./designs { foldover, measured, one_at_a_time, screening }

const wheel = Effect.main(:wheel_speed)
const feed = Effect.main(:feed_rate)
const depth = Effect.main(:depth_of_cut)
const speeds = Effect.interaction(:wheel_speed, :work_speed)

// Measures a machine on which `cause` adds 70 nm, and nothing else matters.
fn with_cause(cause: Effect, plan: Str) -> List<Measurement> {
  measured(plan, (setup, _) => if cause.is_high(setup) { 470 } else { 400 })
}

test "an estimate compares means, even of groups that differ in size" {
  results = measured("+------ ------- ------- -------", (_, slot) => [390, 400, 401, 401][slot - 1])
  expect estimate(wheel, results).change == -10.7
}

test "an effect that never varied has no estimate" {
  expect estimate(feed, with_cause(wheel, each("", "+------ -------"))).change is none
}

test "a setting takes the blame for an interaction, until a foldover clears it" {
  expect estimate(depth, with_cause(speeds, screening)).change == 70.0
  expect estimate(depth, with_cause(speeds, "{screening} {foldover}")).change == 0.0
  expect estimate(speeds, with_cause(speeds, "{screening} {foldover}")).change == 70.0
}

test "a setting that's high late in the night takes the blame for the warm-up" {
  expect estimate(feed, measured(screening, (_, slot) => 400 + 5 * slot))
      is Estimate { change: some(change), high_ran_later_by: some(later), .. }
    and change == 20.0
    and later == 4.0
}

test "changing one setting at a time partly tangles it with its pairs, and screening doesn't" {
  expect estimate(wheel, with_cause(speeds, one_at_a_time)).change == -60.0
  expect estimate(wheel, with_cause(speeds, one_at_a_time)).partly_tangled_with
    == all_effects.filter(effect => effect is :interaction(:wheel_speed, _))
  expect estimate(wheel, with_cause(speeds, screening)).partly_tangled_with.is_empty()
}

test "a leak of a third counts as a partial tangle, and a quarter doesn't" {
  third = "------- +-+---- +------ +------"
  expect estimate(wheel, with_cause(feed, third)).partly_tangled_with.has(feed)
  expect not estimate(wheel, with_cause(feed, "{third} +------")).partly_tangled_with.has(feed)
}
