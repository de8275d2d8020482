import ./fixtures { points_at }

test "each point is drawn at its frequency and its SWR" {
  lines = draw(points_at([7000, 7100, 7200]), [4, 2, 3], [2, 2, 1], 2).lines().map(row => Text(row))
  gap = " ".repeat(29)
  dashes = "-".repeat(29)
  expect lines[1] == "   4.00 |o"
  expect lines[3] == "   3.28 | {gap} {gap}o"
  expect lines[8] == "   2.00 |*{dashes}@{dashes}-"
  expect lines[15] == "   1.00 | {gap} {gap}*"
  expect lines[17] == "         7.000{" ".repeat(22)}7.100{" ".repeat(24)}7.200 MHz"
}

test "a column shows the worst of its points, even off the top" {
  expect draw(points_at([7000, 7001, 7002, 8000]), [1, 900, 1, 1], [], 2).lines()[1] == " higher |o"
}

test "one frequency makes one column" {
  text = draw(points_at([7000]), [3], [1.5], 2)
  expect text.count("|o\n") == 1 and text.count("|*\n") == 1 and text.ends_with(" 7.000 MHz\n")
}

type Hundredths = Int where 100 <= it <= 10_000

test "a mark is above the line exactly when it misses the target" (
  target: Hundredths,
  highest: Hundredths,
) {
  scale = Scale.new(Swr.units(target), Swr.units(highest))
  expect scale.row_of(Swr.units(target)) == scale.target_row
  expect scale.row_of(Swr.units(target + 1)) > scale.target_row
  expect scale.label(scale.target_row) == Swr.units(target).text()
}
