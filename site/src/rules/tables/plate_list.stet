// The shop's plates as text, with a line for each.
import csv
import unicode
import ../design { PlateRadius }
import ./pasted { Line }
import ../rack { Plate, Rack }
import ./units
import ../figures

// `rounded` counts the radii that were given more finely than a micrometre, and `ignored` has the
// headings of the columns that weren't read.
pub data Reading {
  plates: Rack = [],
  problems: List<Text> = [],
  rounded: Int = 0,
  ignored: List<Text> = [],
}

data Columns { name: Int?, radius: Int }

// What one line says, as it was typed.
type Entry = plate(line_number: Int, name: Text, radius: Text) | unclear(problem: Text)

pub fn write(plates: [Plate]) -> Text {
  var out = csv.Writer.for_programs('\t', line_ending: :lf)
  for plate in plates { out.write_row([plate.name, "{plate.radius}"]) }
  out.take_text()
}

// The plates come out in order of radius.
pub fn read(text: Str) -> Reading {
  lines = pasted.lines(text)
  if lines.first() is some(first) and is_headings(first) {
    return read_headed(first.over(lines[1..]), lines[1..])
  }

  reading_of(lines.map(plain_entry))
}

fn is_headings(line: Line) -> Bool {
  line.names_radius() and line.cells.all(cell => figures.number(cell) is none)
}

fn read_headed(headings: Line, lines: [Line]) -> Reading {
  claim result.plates.is_empty()
    or (columns_named_in(headings) is some(found) and units.is_in_mm(headings.cells[found.radius]))

  columns = columns_named_in(headings) else return Reading {
    problems: ["Line {headings.number}: the headings need Radius. A tolerance doesn’t count."],
  }

  if headings.unit_problem([columns.radius]) is some(problem) {
    return Reading { problems: [problem] }
  }

  entries = lines.map(line => headed_entry(line, headings, columns))
  Reading {
    ..reading_of(entries),
    ignored: headings.headings_besides([columns.name, columns.radius]),
  }
}

fn headed_entry(line: Line, headings: Line, columns: Columns) -> Entry {
  aligned = line.under(headings) else return :unclear(line.misalignment())
  entry_of(aligned, columns)
}

// Without headings, it would be a guess which of several numbers is the radius.
fn plain_entry(line: Line) -> Entry {
  match line.cells.size {
    1 => entry_of(line, Columns { name: none, radius: 0 })
    2 if may_be_cut_in_number(line) => :unclear(
      "Line {line.number}: the comma in “{line.text.trim()}” may be inside a number. Put a semicolon after the name, and no comma in the radius, as in “A7;1219.2”."
    )
    2 => entry_of(line, Columns { name: 0, radius: 1 })
    else => :unclear("Line {line.number}: give a name and one radius, as in “A7 19.05”.")
  }
}

fn entry_of(line: Line, columns: Columns) -> Entry {
  :plate(line.number, line.cell(columns.name), line.cell(columns.radius))
}

fn reading_of(entries: [Entry]) -> Reading {
  has_point = entries.any(entry => entry is :plate(_, _, typed) and pasted.has_decimal_point(typed))
  var reading = Reading {}
  for entry in entries {
    match entry {
      :unclear(problem) => reading.problems.push(problem)
      :plate(line_number, name, typed) => {
        if has_point and pasted.thousands_problem(line_number, typed) is some(problem) {
          reading.problems.push(problem)
        } else {
          reading.add(line_number, name, typed)
        }
      }
    }
  }

  reading.plates.sort_by(plate => plate.radius)
  reading
}

fn columns_named_in(line: Line) -> Columns? {
  claim if result is some(columns) { not pasted.is_tolerance(line.cells[columns.radius]) }

  radius = try line.length_column("radius")
  other = if radius == 0 { 1 } else { 0 }
  Columns { name: line.column("name") else line.column("plate") else other, radius }
}

// "19,05" could be one radius, or plate 19 with a radius of 5, and "D10 1,219.2" is as unclear.
fn may_be_cut_in_number(line: Line) -> Bool {
  (name, radius) = (line.cells[0], line.cells[1])
  (whole, fraction) = radius.cut('.')
  line.text.trim() == "{name},{radius}"
    and name.bytes.last() is some('0'..='9')
    and whole.bytes.all(byte => byte.is_digit())
    and (if fraction is none { whole.size > 0 } else { whole.size == 3 })
    and not is_plain_name(name)
}

// A name such as "C1" is one word that starts with a letter, so it's not the start of a radius.
fn is_plain_name(name: Str) -> Bool {
  // Unicode doesn't count the space that has no width among its spaces.
  unicode.words(name.replace("\u{200b}", " ")) is [word] and unicode.is_letter(word.char_list()[0])
}

// A plate comes as a convex and concave pair, so the sign of its radius is dropped.
fn Reading.add(edit self, line_number: Int, name: Str, typed: Str) {
  if figures.length(typed) is some(signed)
      and signed > -1_000_000
      and PlateRadius.of(signed.abs()) is some(radius) {
    @plates.push(Plate { name: if name.is_empty() { "{radius}" } else { name }, radius })
    if figures.is_rounded(typed, signed) { @rounded += 1 }
  } else {
    @problems.push("Line {line_number}: “{typed}” isn’t a radius from 0.001 to 100000 mm.")
  }
}
