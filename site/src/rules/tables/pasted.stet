// A table that was typed, or pasted from a spreadsheet or a lens design program.
import ./headings { Headings, names_radius }
import ./lines { Line, lines_of }

pub type Table = plain(lines: List<Line>) | headed(headings: Headings, lines: List<Line>)

// The first line is the headings if it names a radius, and each of its cells `may_be_title`.
pub fn split(text: Str, may_be_title: fn(Str) -> Bool) -> Table {
  var lines = lines_of(text)
  if lines.first() is some(first)
      and names_radius(first)
      and first.cells.all(cell => may_be_title(cell)) {
    top = lines.remove(0)
    return :headed(Headings(top, lines), lines)
  }

  :plain(lines)
}
