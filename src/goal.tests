test "the heat limit allows a billionth of a dB, and never all of the power" {
  goal = Goal { heat_limit_db: each(0.0, 3.0, 100.0) }
  expect goal.is_cool(10.0.pow(-(goal.heat_limit_db + 0.9e-9) / 10.0))
  expect not goal.is_cool(each(10.0.pow(-(goal.heat_limit_db + 1.1e-9) / 10.0), 0.0, F64.nan()))
}
