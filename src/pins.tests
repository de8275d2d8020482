test "the pins in a range are those that were added there, in order and once each" (
  added: List<u8>,
  low: u8,
  high: u8,
) {
  var pinned = Pins()
  for mark in added { pinned.add(mark) }
  expect pinned.between(low, high)
    == Set.of(added.map(mark => Int(mark))).keys().sorted().filter(mark => low <= mark <= high)
}
