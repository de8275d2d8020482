import ./fixtures { design_of }

fn coax(length: Millimeters) -> Cable {
  Cable {
    name: "coax",
    length,
    ohms: 50.0,
    velocity_factor: 0.66,
    loss_db_per_100m: 0.0,
    rated_at: 10_000_000,
  }
}

test "two pieces of one cable share its length, with room for both to run long" {
  expect design_of(600, 380).fits([coax(1000)], 10)
  expect not design_of(600, 381).fits([coax(1000)], 10)
}

test "pieces of two cables each have their own" {
  cables = [coax(1000), coax(500)]
  expect design_of(990, 490, cables: (0, 1)).fits(cables, 10)
  expect not design_of(991, 100, cables: (0, 1)).fits(cables, 10)
  expect not design_of(100, 491, cables: (0, 1)).fits(cables, 10)
  expect not design_of(100, 100, cables: (0, 2)).fits(cables, 10)
}

test "a stub at the antenna needs only one cut" {
  expect design_of(0, 990).fits([coax(1000)], 10)
  expect bare_antenna.fits([coax(0)], 10)
}

expect Piece { cable: 0, length: 100 }.miscuts(2) == [98, 99, 100, 101, 102]
expect no_piece.miscuts(2) == [0]
