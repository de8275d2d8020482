// Reads the printed advice back, as she would.

import ./design { Design, Piece, no_piece }
import ./job { Job }

// The words that come between these two.
pub fn inside(text: Str, before: Str, after: Str) -> Str? {
  (found, _) = (try text.cut_text(before).1).cut_text(after)
  found
}

pub fn number(word: Str?) -> F64 { word?.to_float() else panic("expected a number") }

pub fn whole(word: Str?, scale: F64) -> Int {
  (number(word) * scale).round().to_int() else panic("it's too large")
}

pub fn read_piece(asked: Job, words: Str?) -> Piece {
  (length, some(name)) = (words else "none").cut_text(" m of ") else return no_piece
  cable = asked.cables.find_where(owned => owned.name == name) else panic("she has no {name}")
  Piece { cable, length: whole(length, 1e3) }
}

pub fn read_instructions(asked: Job, text: Str) -> Design {
  Design {
    line: read_piece(asked, inside(text, "1. Run ", " from the antenna")),
    stub: read_piece(asked, inside(text, "2. Cut a stub, ", ",")),
    end: if text.contains("far end SHORTED") { :shorted } else { :open },
  }
}

// The frequencies that the promise is made for.
pub fn read_span(text: Str) -> (Int, Int) {
  words = inside(text, "can be matched is ", " MHz") else inside(text, "Band:   ", " MHz")
  (low, high) = (words else panic("there's no band")).cut_text(" to ")
  (whole(low, 1e6), whole(high else low, 1e6))
}

// The rows of the table that has this heading, as a map from each column's title to its cell.
pub fn read_table(text: Str, heading: Str) -> List<Map<Text, Text>> {
  table_text = text.split_text("\n\n").first_where(part => part.starts_with(heading)) else return []
  rows = table_text.lines().map(row => {
    row.split_text("  ").map(cell => Text(cell.trim())).filter(cell => not cell.is_empty())
  })

  rows[1..].map(row => Map.of_pairs(List.filled_by(row.size, at => (rows[0][at], row[at]))))
}
