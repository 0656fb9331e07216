test "a mean goes to the nearest unit, and a half goes up" {
  expect Rule.mean.apply(2, 3, 2, 3) == 3 and Rule.mean.apply(-2, -3, -2, -3) == -2
  expect Rule.mean.apply(2, 2, 2, 3) == 2 and Rule.mean.apply(-2, -3, -3, -3) == -3
}

test "flat ground keeps its height, at either end of the range" {
  height = each(i32.min_value(), i32.max_value())
  expect each(Rule.all).apply(height, height, height, height) == height
}
