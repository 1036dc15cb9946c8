// Turns a pasted table of surfaces into a draft's rows. The draft then checks each field.
import ../design
import ../editing/lengths { read_radius }
import ../editing/rows { Row }
import ../figures
import ../glasses
import ./headings { Headings, is_tolerance }
import ./lines { Line, Problem, problem_at }
import ./pasted
import ./thousands { Commas }
import ./units

// `ignored` has the headings of the columns that gave no length, glass or index.
pub data Prescription { rows: List<Row>, ignored: List<Text> }

data Columns {
  radius: Int,
  thickness: Int,
  glass: Int?,
  index: Int? = none,
  diameter: Int,
  is_semi: Bool = false,
}

// One surface's line, and where its figures are.
data Entry { line: Line, columns: Columns }

// Fails with the first Problem.
pub fn read(text: Str) -> Prescription {
  match pasted.split(text, _ => true) {
    :plain(lines) => Prescription { rows: rows_of(lines.map(plain_entry)), ignored: [] }
    :headed(headings, lines) => read_headed(headings, lines)
  }
}

fn read_headed(headings: Headings, lines: [Line]) -> Prescription {
  columns = columns_named_in(headings)
  entries = lines.map(line => headed_entry(line, headings, columns))
  used: List<Int?> = [
    columns.radius,
    columns.thickness,
    columns.glass,
    columns.index,
    columns.diameter,
  ]
  Prescription { rows: rows_of(entries), ignored: headings.titles_besides(used) }
}

fn columns_named_in(headings: Headings) -> Columns {
  claim if succeeds {
    every at, title in headings.titles {
      is_length = at == result.radius or at == result.thickness or at == result.diameter
      (if is_length { units.is_in_mm(title) })
        and (if is_length or at == result.glass or at == result.index { not is_tolerance(title) })
    }
  }

  (glass, index) = (headings.column_of(:glass), headings.column_of(:index))
  semi = headings.column_of(:semi_diameter)
  if headings.column_of(:radius) is some(radius)
      and headings.column_of(:thickness) is some(thickness)
      and (headings.column_of(:diameter) else semi) is some(diameter)
      and (glass else index) is not none {
    headings.refuse_other_units([radius, thickness, diameter])
    return Columns { radius, thickness, glass, index, diameter, is_semi: diameter == semi }
  }

  fail Problem {
    message: "The headings need Radius, Thickness, Glass or Index, and Diameter. A tolerance doesn’t count.",
  }
}

fn headed_entry(line: Line, headings: Headings, columns: Columns) -> Entry {
  aligned = headings.line_up(line)
  for column, cell in aligned.cells {
    title = headings.titles.get(column) else break
    if marks_asphere(title.lower_ascii(), cell.lower_ascii()) {
      fail problem_at(
        line.number,
        "“{cell}” under {title} makes this an asphere, which a spherical plate can’t test.",
      )
    }
  }

  Entry { line: aligned, columns }
}

// Design programs also head a column "Surf:Type".
fn marks_asphere(title: Str, cell: Str) -> Bool {
  (title.starts_with("conic") and has_nonzero_number(cell))
    or (title.contains("type") and cell.contains("asph"))
}

// The number may have a mark beside it, as in "-1 V", or a dash for its sign.
fn has_nonzero_number(cell: Str) -> Bool {
  if figures.number(cell) is some(value) { return value != 0.0 }
  cell.bytes.any(byte => byte is '1'..='9')
}

// A line that's split at its spaces has no cell for air.
fn plain_entry(line: Line) -> Entry {
  columns = match line.cells.size {
    3 => Columns { radius: 0, thickness: 1, glass: none, diameter: 2 }
    4 => Columns { radius: 0, thickness: 1, glass: 2, diameter: 3 }
    else => fail problem_at(line.number, "give a radius, a thickness, a glass and a diameter.")
  }

  Entry { line, columns }
}

// These are as typed, before a semi-diameter is doubled or two thicknesses are added.
fn Entry.lengths(self) -> List<Str> {
  [@line.cell(@columns.radius), @line.cell(@columns.thickness), @line.cell(@columns.diameter)]
}

fn rows_of(entries: [Entry]) -> List<Row> {
  commas = Commas.among(entries.flat_map(entry => entry.lengths()))
  for entry in entries {
    for typed in entry.lengths() {
      if commas.problem(entry.line.number, typed) is some(problem) { fail problem }
    }
  }

  var rows = List<Row>()
  for entry in entries {
    row = row_of(entry.line, entry.columns, rows.size)
    if not is_bare_plane(row, rows) {
      rows.push(row)
    } else if rows.size > 0 {
      lengthen(edit rows[rows.size - 1], row.thickness, entry.line.number)
    }
  }

  if not (2 <= rows.size <= design.max_surfaces) {
    fail Problem {
      message: "A lens has from 2 to {design.max_surfaces} surfaces, and this has {rows.size}.",
    }
  }

  if not glasses.is_air(rows[rows.size - 1].glass) {
    fail Problem { message: "The last surface has glass behind it, so one seems to be missing." }
  }

  rows
}

fn row_of(line: Line, columns: Columns, id: Int) -> Row {
  width = line.cell(columns.diameter)
  diameter: Text = if columns.is_semi and figures.number(width) is some(half) {
    "{2.0 * half}"
  } else {
    width
  }

  glass = glass_text(line.cell(columns.glass), line.cell(columns.index))
  if glasses.is_air_with_other_index(glass) {
    fail problem_at(
      line.number,
      "air has an index from 0.999 to 1.001, so this can’t be “{glass}”.",
    )
  }

  Row(id, line.cell(columns.radius), line.cell(columns.thickness), glass, diameter)
}

// A given index overrides the catalogue's.
fn glass_text(name: Str, index: Str) -> Text {
  text = "{name} {index}"

  // After a name, a bare 1 would be taken as part of it.
  if glasses.is_air(text) or figures.number(index) == 1.0 { return "air" }
  if glasses.read(text) is some(glass) { glasses.write(glass) } else { text.trim() }
}

// Design programs list the object, the stop and the image as flat surfaces in air.
fn is_bare_plane(row: Row, earlier: [Row]) -> Bool {
  read_radius(row.radius) == 0
    and glasses.is_air(row.glass)
    and glasses.is_air(earlier.last()?.glass else "")
}

// Adds the `extra` thickness of a plane that was dropped from this line.
fn lengthen(edit row: Row, extra: Str, line_number: Int) {
  if extra.is_blank() or extra == "-" { return }
  if figures.number(row.thickness) is some(before) and figures.number(extra) is some(after) {
    // This rounds away only the error of adding. Finer figures are left for the editor to count.
    is_coarse = before.round_to(6) == before and after.round_to(6) == after
    row.thickness = "{if is_coarse { (before + after).round_to(6) } else { before + after }}"
  } else {
    fail problem_at(line_number, "the thicknesses on each side of this plane have to be numbers.")
  }
}
