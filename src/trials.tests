import ./designs { setup }

test "a setup's signs are in the order of the settings" {
  highs = Setting.all.filter(setting => setup("+-+---+").is_high(setting))
  expect highs == [:wheel_speed, :feed_rate, :spark_out]
}

test "there are 128 setups, and each reads back as it's written" {
  expect Set.of(all_setups().map(one => "{one}")).size == 128
  expect all_setups().all(one => Setup.read("{one}") == one)
}

test "anything but seven signs is refused" {
  expect Setup.read(each("", "++++++", "++++++++", "+++0+++", "++++−", " ++++++")) is none
}
