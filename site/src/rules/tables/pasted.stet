// Reads the tables that people type, or paste from a spreadsheet or a lens design program.
import csv
import ./units
import ../figures

const digits = ascii_set_where(c => c is '0'..='9')

// `number` counts every line of the text from 1, though blank ones are left out.
pub data Line { number: Int, text: Text, cells: List<Text> }

pub fn lines(text: Str) -> List<Line> {
  // Files that were joined together have a byte-order mark each, and old ones end lines with CR.
  plain = text.replace("\u{feff}", "").replace("\r\n", "\n").replace("\r", "\n")
  var found = List<Line>()
  for at, line in plain.lines() {
    cells = cells_of(line, separator_in(line))
    if cells.any(cell => not cell.is_empty()) {
      found.push(Line { number: at + 1, text: line, cells })
    }
  }

  found
}

// Tabs and semicolons come first, since the tables that use them may have decimal commas.
fn separator_in(line: Str) -> csv.Separator {
  if line.has('\t') {
    '\t'
  } else if line.has(';') {
    ';'
  } else if line.has(',') {
    ','
  } else {
    ' '
  }
}

fn cells_of(line: Str, separator: csv.Separator) -> List<Text> {
  if separator == ' ' { return words_of(line) }
  rows = csv.rows(line, separator) catch _ {
    return line.split(separator).list().map(cell => Text(cell.trim()))
  }

  (rows.first() else []).map(cell => Text(cell.trim()))
}

// A heading keeps its unit, as in "Radius (mm)".
fn words_of(line: Str) -> List<Text> {
  var cells = List<Text>()
  for word in line.words() {
    if cells.last() is some(last)
        and figures.number(last) is none
        and figures.number(word) is none
        and units.continues(last, word) {
      cells[cells.size - 1].add(" {word}")
    } else {
      cells.push(word)
    }
  }

  cells
}

// This line with each cell under its own heading, or none if they don't line up. It's split as the
// headings are, though one that was added by hand may have spaces, and a pasted one tabs.
pub fn Line.under(self, headings: Line) -> Line? {
  (usual, width) = (separator_in(headings.text), headings.cells.size)
  separator: csv.Separator = if @text.has('\t') {
    '\t'
  } else if @text.has(usual) {
    usual
  } else {
    ' '
  }

  cells = cells_of(@text, separator)
  lines_up = match separator {
    // Spaces can't show which cell is empty.
    ' ' => cells.size == width or cells.size == 1
    '\t' => cells[min(width, cells.size)..].all(cell => cell.is_empty())
    // "A1;19,05" has two cells whichever way it's split.
    ',' => cells.size <= width and not (@text.has(';') and @cells.size == width)
    else => cells.size <= width
  }

  if lines_up { Line { ..self, cells } } else { none }
}

pub fn Line.misalignment(self) -> Text {
  "Line {@number}: this doesn’t line up with the headings. Look for a stray comma or space."
}

// A cell that's past the end of its line is empty.
pub fn Line.cell(self, column: Int?) -> Str { @cells.get(column else return "") else "" }

// Whether this could be a row of headings. It is even if it has only a radius's tolerance, so that
// such a table isn't read by position.
pub fn Line.names_radius(self) -> Bool {
  @cells.any(cell => {
    lower = cell.lower_ascii()
    lower.starts_with("radius") or (lower.contains("radius") and is_tolerance(cell))
  })
}

// This row of headings, as it stands over these lines. One heading may have been split at its
// spaces, as in "Radius tolerance", or at the comma before its unit, as in "Radius, cm". So such
// parts go with the heading before them, if they have no cell below them.
pub fn Line.over(self, below: [Line]) -> Line {
  width = below.map(line => (line.under(self) else self).cells.size).max() else return self
  if not (0 < width < @cells.size) { return self }
  joint = match separator_in(@text) {
    ' ' => " "
    ',' if units.continues(@cells[width - 1], @cells[width]) => ", "
    else => return self
  }

  Line { ..self, cells: @cells[..width - 1] + [@cells[width - 1..].join(joint)] }
}

// The column whose heading starts with a lower-case word.
pub fn Line.column(self, word: Str) -> Int? { @plainest(@starting_with(word)) }

// The same, for a column of indices or glasses, which a tolerance never is.
pub fn Line.figure_column(self, word: Str) -> Int? { @plainest(@figure_columns(word)) }

// The same, for a column of lengths. It's in millimetres if any of them is.
pub fn Line.length_column(self, word: Str) -> Int? {
  columns = @figure_columns(word)
  @plainest(columns.filter(at => units.is_in_mm(@cells[at]))) else @plainest(columns)
}

fn Line.figure_columns(self, word: Str) -> List<Int> {
  @starting_with(word).filter(at => not is_tolerance(@cells[at]))
}

fn Line.starting_with(self, word: Str) -> List<Int> {
  List.filled_by(@cells.size, at => at).filter(at => @cells[at].lower_ascii().starts_with(word))
}

// "Radius (mm)" wins over "Radius (in)" and "Radius as measured".
fn Line.plainest(self, columns: [Int]) -> Int? {
  columns.min_by(at => (units.names_other_unit(@cells[at]), units.other_words(@cells[at])))
}

// The headings that are left when these columns have been read.
pub fn Line.headings_besides(self, columns: [Int?]) -> List<Text> {
  claim every at, heading in @cells { columns.has(at) or heading.is_empty() or result.has(heading) }

  var others = List<Text>()
  for at, heading in @cells {
    if not columns.has(at) and not heading.is_empty() { others.push(heading) }
  }

  others
}

pub fn is_tolerance(heading: Str) -> Bool {
  heading.lower_ascii().contains("tol") or heading.contains("±") or heading.contains("+/-")
}

// What's wrong, if one of these headings is of a length that isn't in millimetres.
pub fn Line.unit_problem(self, columns: [Int]) -> Text? {
  column = try columns.first_where(at => not units.is_in_mm(@cells[at]))
  "Line {@number}: lengths have to be in mm, and “{@cells[column]}” isn’t."
}

pub fn has_decimal_point(typed: Str) -> Bool {
  typed.has('.') and figures.number(typed) is not none
}

// What's wrong with a length such as "1,250", in a table where another has a decimal point.
pub fn thousands_problem(line_number: Int, typed: Str) -> Text? {
  if not typed.split(',').list()[1..].any(rest => rest.bytes.skip(0, digits) == 3) { return none }
  "Line {line_number}: the comma in “{typed}” may mark thousands, since another length has a decimal point. Leave it out, or make it a point."
}
