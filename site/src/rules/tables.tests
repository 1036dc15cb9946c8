// Writes tables the way that people and their programs do, and reads them back.
import csv
import random { Rng }
import ./design { Mm }
import ./pasted
import ./plate_list
import ./prescription
import ./random_lenses

// A table that's `careful` is written by a program, which quotes a cell that needs it. Any other is
// just its cells with the separator between them.
data Style { separator: csv.Separator, has_decimal_comma: Bool, is_careful: Bool }

fn any_style(edit rng: Rng) -> Style {
  separators: List<csv.Separator> = ['\t', ';', ',', ' ']
  separator = separators[rng.below(separators.size)]
  Style {
    separator,
    has_decimal_comma: rng.chance(0.5),
    is_careful: separator != ' ' and rng.chance(0.5),
  }
}

fn Style.number(self, length: Mm) -> Text {
  if @has_decimal_comma { "{length}".replace(".", ",") } else { "{length}" }
}

// The first row is the headings. The columns come out in any order.
fn Style.write(self, rows: [List<Text>], edit rng: Rng) -> Text {
  var columns = List.filled_by(rows[0].size, column => column)
  rng.shuffle(edit columns)
  var out = csv.Writer.for_programs(@separator), text = ""
  for row in rows {
    cells = columns.map(column => row[column])
    out.write_row(cells)
    text.add("{cells.join("{Char(@separator)}")}\n")
  }

  if @is_careful { out.take_text() } else { text }
}

// Whether the table can only be taken one way, and so has to be read.
fn Style.is_clear(self, rows: [List<Text>]) -> Bool {
  @is_careful or rows.all(row => row.all(cell => {
    not cell.has(@separator) and not (@separator == ' ' and cell.is_empty())
  }))
}

fn pick(edit rng: Rng, words: [Str]) -> Text { words[rng.below(words.size)] }

test "a plate list is read with its true radii, or refused if it isn't clear" (seed: u32) {
  var rng = random.new(seed)
  for _ in 0..20 {
    style = any_style(edit rng)
    radius = random_lenses.length(edit rng, 5.0, 900.0)
    rows: List<List<Text>> = [
      ["Name", "Radius", "Diameter", "Notes"],
      [
        pick(edit rng, ["A1", "7", "Old 7", "Smith, 2"]),
        style.number(radius),
        style.number(random_lenses.length(edit rng, 20.0, 200.0)),
        pick(edit rng, ["good", "recoated; 2019", "bay 4, 2"]),
      ],
    ]
    reading = plate_list.read(style.write(rows, edit rng))
    if style.is_clear(rows) or reading.problems.is_empty() {
      expect reading.plates.map(plate => plate.radius) == [radius]
    }
  }
}

test "a prescription is read with its true figures, or refused if it isn't clear" (seed: u32) {
  var rng = random.new(seed)
  for _ in 0..20 {
    style = any_style(edit rng)
    lens = random_lenses.any_lens(edit rng)
    var rows: List<List<Text>> = [["Radius", "Thickness", "Glass", "Diameter", "Coating"]]
    for surface in lens {
      rows.push([
        style.number(surface.radius),
        style.number(surface.thickness),
        if surface.glass is none { pick(edit rng, ["air", ""]) } else { "F2" },
        style.number(surface.diameter),
        pick(edit rng, ["2", "AR;550"]),
      ])
    }

    found = prescription.read(style.write(rows, edit rng)) catch _ {
      expect not style.is_clear(rows)
      continue
    }

    expect found.size == lens.size
    for at, surface in lens {
      expect pasted.length(found[at].radius) == surface.radius
      expect pasted.length(found[at].thickness) == surface.thickness
      expect found[at].glass == if surface.glass is none { "air" } else { "F2" }
      expect pasted.length(found[at].diameter) == surface.diameter
    }
  }
}
