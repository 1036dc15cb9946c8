// Splits a table's text into lines, and each line into cells.
import csv
import ../figures
import ./units

// `number` counts every line of the text from 1, though blank ones are left out.
pub data Line { number: Int, text: Text, cells: List<Text> }

// Why a table, or one of its lines, can't be read.
pub data Problem { message: Text }

pub fn problem_at(line_number: Int, complaint: Str) -> Problem {
  Problem { message: "Line {line_number}: {complaint}" }
}

pub fn lines_of(text: Str) -> List<Line> {
  // Files that were joined together have a byte-order mark each, and old ones end lines with CR.
  plain = text.replace("\u{feff}", "").replace("\r\n", "\n").replace("\r", "\n")
  var found = List<Line>()
  for at, line in plain.lines() {
    cells = cells_of(line, separator_in(line))
    if cells.any(cell => not cell.is_empty()) {
      found.push(Line { number: at + 1, text: line, cells })
    }
  }

  found
}

// Tabs and semicolons come first, since the tables that use them may have decimal commas.
pub fn separator_in(line: Str) -> csv.Separator {
  if line.has('\t') {
    '\t'
  } else if line.has(';') {
    ';'
  } else if line.has(',') {
    ','
  } else {
    ' '
  }
}

fn cells_of(line: Str, separator: csv.Separator) -> List<Text> {
  if separator == ' ' { return words_of(line) }
  rows = csv.rows(line, separator) catch _ {
    return line.split(separator).list().map(cell => Text(cell.trim()))
  }

  (rows.first() else []).map(cell => Text(cell.trim()))
}

// A heading keeps its unit, as in "Radius (mm)".
fn words_of(line: Str) -> List<Text> {
  var cells = List<Text>()
  for word in line.words() {
    if cells.last() is some(last)
        and figures.number(last) is none
        and figures.number(word) is none
        and units.continues(last, word) {
      cells[cells.size - 1].add(" {word}")
    } else {
      cells.push(word)
    }
  }

  cells
}

// A cell that's past the end of its line is empty.
pub fn Line.cell(self, column: Int?) -> Str { @cells.get(column else return "") else "" }

// This line as a row of a table that has `width` columns, or none if it doesn't fit them. It's
// split at the table's `usual` separator, though one that was added by hand may have spaces, and a
// pasted one tabs.
pub fn Line.split_to_fit(self, usual: csv.Separator, width: Size) -> Line? {
  separator: csv.Separator = if @text.has('\t') {
    '\t'
  } else if @text.has(usual) {
    usual
  } else {
    ' '
  }

  cells = cells_of(@text, separator)
  fits = match separator {
    // Spaces can't show which cell is empty.
    ' ' => cells.size == width or cells.size == 1
    '\t' => cells[min(width, cells.size)..].all(cell => cell.is_empty())
    // "A1;19,05" has two cells whichever way it's split.
    ',' => cells.size <= width and not (@text.has(';') and @cells.size == width)
    else => cells.size <= width
  }

  if fits { Line { ..self, cells } } else { none }
}
