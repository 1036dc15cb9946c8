// Writes tables the way that people and their programs do, and reads them back.
import csv
import random { Rng }
import ../design { Mm }
import ./plate_list
import ./prescription

// A table that's `careful` is written by a program, which quotes a cell that needs it. Any other is
// just its cells with the separator between them.
pub data Style { separator: csv.Separator, has_decimal_comma: Bool, is_careful: Bool }

pub fn any_style(edit rng: Rng) -> Style {
  separators: List<csv.Separator> = ['\t', ';', ',', ' ']
  separator = separators[rng.below(separators.size)]
  Style {
    separator,
    has_decimal_comma: rng.chance(0.5),
    is_careful: separator != ' ' and rng.chance(0.5),
  }
}

pub fn Style.number(self, length: Mm) -> Text {
  if @has_decimal_comma { "{length}".replace(".", ",") } else { "{length}" }
}

// The first row is the headings. The columns come out in any order.
pub fn Style.write(self, rows: [List<Text>], edit rng: Rng) -> Text {
  var columns = List.filled_by(rows[0].size, column => column)
  rng.shuffle(edit columns)
  var out = csv.Writer.for_programs(@separator), text = ""
  for row in rows {
    cells = columns.map(column => row[column])
    out.write_row(cells)
    text.add("{cells.join("{Char(@separator)}")}\n")
  }

  if @is_careful { out.take_text() } else { text }
}

// Whether the table can only be taken one way, and so has to be read.
pub fn Style.is_clear(self, rows: [List<Text>]) -> Bool {
  @is_careful or rows.all(row => row.all(cell => {
    not cell.has(@separator) and not (@separator == ' ' and cell.is_empty())
  }))
}

pub fn pick(edit rng: Rng, words: [Text]) -> Text { words[rng.below(words.size)] }

pub fn in_any_case(edit rng: Rng, heading: Str) -> Text {
  pick(edit rng, [heading, heading.upper_ascii(), heading.lower_ascii()])
}

pub const radius_headings: List<Text> = [
  "Radius",
  "Radius of curvature",
  "Radius of the plate (mm)",
]

// The plates of a list that has no problem.
pub fn plates_in(text: Str) -> List<Text> {
  reading = plate_list.read(text)
  expect reading.problems == []
  reading.plates.map(plate => "{plate.name}={plate.radius}")
}

pub fn rows_in(text: Str) -> List<Text> {
  prescription.read(text).rows.map(row => "{row.radius}|{row.thickness}|{row.glass}|{row.diameter}")
}

// What's wrong with a prescription, or nothing if it loads.
pub fn refusal(text: Str) -> Text {
  _ = prescription.read(text) catch problem { return problem.message }
  ""
}
