// Reads the tables that people type, or paste from a spreadsheet or a lens design program.
import csv
import ./design { Mm }

// `number` counts every line of the text from 1, though blank ones are left out.
pub data Line { number: Int, text: Text, cells: List<Text> }

pub fn lines(text: Str) -> List<Line> {
  // Files that were joined together have a byte-order mark each, and old ones end lines with CR.
  plain = text.replace("\u{feff}", "").replace("\r\n", "\n").replace("\r", "\n")
  var found = List<Line>()
  for at, line in plain.lines() {
    cells = cells_of(line).map(cell => Text(cell.trim()))
    if cells.any(cell => not cell.is_empty()) {
      found.push(Line { number: at + 1, text: line.trim(), cells })
    }
  }

  found
}

// Tabs and semicolons come first, since the tables that use them may have decimal commas.
fn cells_of(line: Str) -> List<Text> {
  separator: csv.Separator = if line.has('\t') { '\t' } else if line.has(';') { ';' } else { ',' }
  if not line.has(separator) { return line.words().list().map(word => Text(word)) }
  rows = csv.rows(line, separator) catch _ {
    return line.split(separator).list().map(cell => Text(cell))
  }

  rows.first() else []
}

// A cell that's past the end of its line is empty.
pub fn Line.cell(self, column: Int?) -> Str { @cells.get(column else return "") else "" }

// The first cell that starts with a lower-case word, if this line is a row of headings.
pub fn Line.column(self, word: Str) -> Int? {
  @cells.find_where(cell => cell.lower_ascii().starts_with(word))
}

pub fn number(text: Str) -> F64? {
  value = try text.trim().replace(",", ".").replace("−", "-").to_float()
  if value.is_finite() { value } else { none }
}

// A length, rounded to the nearest micrometre.
pub fn length(text: Str) -> Mm? { Mm.from_float(try number(text), :half_up) }
