// Ranges of lengths.

import ./bench { Bench, Role }
import ./cable { Millimeters }
import ./design { Piece }

// The lengths of one cable from `shortest` to `longest`, both included.
pub data Span { role: Role, cable: Size, shortest: Millimeters, longest: Millimeters }

pub const no_line = Span { role: :line, cable: 0, shortest: 0, longest: 0 }

pub fn Span.first_piece(self) -> Piece { Piece { cable: @cable, length: @shortest } }

pub fn Span.is_single(self) -> Bool { @shortest == @longest }

fn Span.middle(self) -> Millimeters { (@shortest + @longest) / 2 }

pub spec fn Span.has(self, role: Role, cable: Int, length: Int) -> Bool {
  @role == role and @cable == cable and @shortest <= length <= @longest
}

pub fn Span.halves(self) -> [Span; 2] {
  // No length is lost.
  claim every length in @shortest..@longest + 1 {
    any half in result { half.has(@role, @cable, length) }
  }

  [Span { ..self, longest: @middle() }, Span { ..self, shortest: @middle() + 1 }]
}

// One span for each cable that can give a piece. A piece is longer than the tolerance, so that
// something is left of it when it's cut short.
pub fn whole_spans(on: Bench, role: Role) -> List<Span> {
  // Every piece within her loss limit is tried, however long it is.
  claim every cable in 0..on.job.cables.size {
    every length in on.job.goal.tolerance + 1..on.job.longest_piece(cable) + 1 {
      any span in result { span.has(role, cable, length) }
    }
  }

  var spans = List<Span>()
  for cable, _ in on.job.cables {
    shortest = on.job.goal.tolerance + 1
    longest = on.job.longest_piece(cable)
    if shortest <= longest { spans.push(Span { role, cable, shortest, longest }) }
  }

  spans
}
