// A design, and whether it can be cut from what she owns.
//
//   antenna ====== line ======+====== her feed line to the radio
//                             |
//                            stub

import ./cable { Cable, Millimeters }
import ./goal { Tolerance }

// `cable` is a position in the job's cables. A piece with no length isn't cut at all.
pub data Piece { cable: Size, length: Millimeters }

pub const no_piece = Piece { cable: 0, length: 0 }

pub type End = open | shorted

pub data Design { line: Piece, stub: Piece, end: End }

pub const bare_antenna = Design { line: no_piece, stub: no_piece, end: :open }

// How far the piece may be from its length. What isn't cut can't be miscut.
pub fn Piece.slack(self, tolerance: Tolerance) -> Tolerance {
  if @length == 0 { 0 } else { tolerance }
}

// Whether she might end up with this length, in micrometers, when she cuts the piece.
pub spec fn may_be_cut(piece: Piece, tolerance: Int, micrometers: Int) -> Bool {
  if piece.length == 0 {
    micrometers == 0
  } else {
    (micrometers - piece.length * 1000).abs() <= tolerance * 1000
  }
}

// Every whole length that she might end up with.
pub fn Piece.miscuts(self, tolerance: Tolerance) -> List<Int> {
  claim if @length == 0 {
    result == [0]
  } else {
    result.size == 2 * tolerance + 1
      and every at, length in result { length == @length - tolerance + at }
  }

  slack = @slack(tolerance)
  List.filled_by(2 * slack + 1, at => @length - slack + at)
}

// The most that the design takes from one cable, which is when every cut runs long.
pub fn Design.most_taken(self, cable: Size, tolerance: Tolerance) -> Int {
  claim result == taken(@line, cable, tolerance) + taken(@stub, cable, tolerance)

  var total = 0
  if @line.cable == cable { total += @line.length + @line.slack(tolerance) }
  if @stub.cable == cable { total += @stub.length + @stub.slack(tolerance) }
  total
}

spec fn taken(piece: Piece, cable: Int, excess: Int) -> Int {
  if piece.cable == cable and piece.length > 0 { piece.length + excess } else { 0 }
}

// Both pieces come from her cables, and if each is cut too long by `excess`, no cable runs out.
pub spec fn has_enough(cables: [Cable], design: Design, excess: Int) -> Bool {
  design.line.cable < cables.size
    and design.stub.cable < cables.size
    and every at, owned in cables {
      taken(design.line, at, excess) + taken(design.stub, at, excess) <= owned.length
    }
}

pub fn Design.fits(self, cables: [Cable], tolerance: Tolerance) -> Bool {
  claim result == has_enough(cables, self, tolerance)

  [@line.cable, @stub.cable].all(cable => {
    cable < cables.size and @most_taken(cable, tolerance) <= cables[cable].length
  })
}
