fn coax(length: Millimeters) -> Cable {
  Cable {
    name: "coax",
    length,
    ohms: 50.0,
    velocity_factor: 0.66,
    loss_db_per_100m: 0.0,
    rated_at: 10_000_000,
  }
}

fn cut(line: (Size, Millimeters), stub: (Size, Millimeters)) -> Design {
  Design {
    line: Piece { cable: line.0, length: line.1 },
    stub: Piece { cable: stub.0, length: stub.1 },
    end: :open,
  }
}

test "two pieces of one cable share its length, with room for both to run long" {
  expect cut((0, 600), (0, 380)).fits([coax(1000)], 10)
  expect not cut((0, 600), (0, 381)).fits([coax(1000)], 10)
}

test "pieces of two cables each have their own" {
  cables = [coax(1000), coax(500)]
  expect cut((0, 990), (1, 490)).fits(cables, 10)
  expect not cut((0, 991), (1, 100)).fits(cables, 10)
  expect not cut((0, 100), (1, 491)).fits(cables, 10)
  expect not cut((0, 100), (2, 100)).fits(cables, 10)
}

test "a stub at the antenna needs only one cut" {
  expect cut((0, 0), (0, 990)).fits([coax(1000)], 10)
  expect bare_antenna.fits([coax(0)], 10)
}

expect Piece { cable: 0, length: 100 }.miscuts(2) == [98, 99, 100, 101, 102]
expect no_piece.miscuts(2) == [0]
