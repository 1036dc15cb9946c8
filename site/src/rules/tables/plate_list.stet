// The shop's plates as text, with a line for each.
import csv
import unicode
import ../design { PlateRadius }
import ../figures
import ../rack { Plate, Rack }
import ./headings { Headings, is_tolerance }
import ./lines { Line, Problem, problem_at }
import ./pasted
import ./thousands { Commas }
import ./units

// `rounded` counts the radii that were given more finely than a micrometre, and `ignored` has the
// headings of the columns that weren't read.
pub data PlateList {
  plates: Rack = [],
  problems: List<Text> = [],
  rounded: Int = 0,
  ignored: List<Text> = [],
}

data Columns { name: Int?, radius: Int }

// What one line says, as it was typed.
type Entry = plate(line_number: Int, name: Text, radius: Text) | unclear(Problem)

pub fn write(plates: [Plate]) -> Text {
  var out = csv.Writer.for_programs('\t', line_ending: :lf)
  for plate in plates { out.write_row([plate.name, "{plate.radius}"]) }
  out.take_text()
}

// The plates come out in order of radius.
pub fn read(text: Str) -> PlateList {
  // A plate may be called "Radius", so a line that has a number in it isn't the headings.
  match pasted.split(text, cell => figures.number(cell) is none) {
    :plain(lines) => list_of(lines.map(plain_entry))
    :headed(headings, lines) => read_headed(headings, lines)
  }
}

fn read_headed(headings: Headings, lines: [Line]) -> PlateList {
  claim result.plates.is_empty()
    or (headings.column_of(:radius) is some(radius) and units.is_in_mm(headings.titles[radius]))

  columns = columns_named_in(headings) catch problem {
    return PlateList { problems: [problem.message] }
  }

  PlateList {
    ..list_of(lines.map(line => headed_entry(line, headings, columns))),
    ignored: headings.titles_besides([columns.name, columns.radius]),
  }
}

fn columns_named_in(headings: Headings) -> Columns {
  claim if succeeds {
    units.is_in_mm(headings.titles[result.radius])
      and not is_tolerance(headings.titles[result.radius])
  }

  radius = headings.column_of(:radius) else fail problem_at(
    headings.line_number,
    "the headings need Radius. A tolerance doesn’t count.",
  )

  headings.refuse_other_units([radius])
  other = if radius == 0 { 1 } else { 0 }
  Columns { name: headings.column_of(:plate_name) else other, radius }
}

fn headed_entry(line: Line, headings: Headings, columns: Columns) -> Entry {
  entry_of(headings.line_up(line) catch problem { return :unclear(problem) }, columns)
}

// Without headings, it would be a guess which of several numbers is the radius.
fn plain_entry(line: Line) -> Entry {
  match line.cells.size {
    1 => entry_of(line, Columns { name: none, radius: 0 })
    2 if may_be_cut_in_number(line) => :unclear(
      problem_at(
        line.number,
        "the comma in “{line.text.trim()}” may be inside a number. Put a semicolon after the name, and no comma in the radius, as in “A7;1219.2”.",
      )
    )
    2 => entry_of(line, Columns { name: 0, radius: 1 })
    else => :unclear(problem_at(line.number, "give a name and one radius, as in “A7 19.05”."))
  }
}

fn entry_of(line: Line, columns: Columns) -> Entry {
  :plate(line.number, line.cell(columns.name), line.cell(columns.radius))
}

fn Entry.length(self) -> Str? {
  if self is :plate(_, _, typed) { typed } else { none }
}

fn list_of(entries: [Entry]) -> PlateList {
  commas = Commas.among(entries.filter_map(entry => entry.length()))
  var list = PlateList {}
  for entry in entries {
    match entry {
      :unclear(problem) => list.problems.push(problem.message)
      :plate(line_number, name, typed) => {
        if commas.problem(line_number, typed) is some(problem) {
          list.problems.push(problem.message)
        } else {
          list.add(line_number, name, typed)
        }
      }
    }
  }

  list.plates.sort_by(plate => plate.radius)
  list
}

// "19,05" could be one radius, or plate 19 with a radius of 5, and "D10 1,219.2" is as unclear.
fn may_be_cut_in_number(line: Line) -> Bool {
  (name, radius) = (line.cells[0], line.cells[1])
  (whole, fraction) = radius.cut('.')
  line.text.trim() == "{name},{radius}"
    and name.bytes.last() is some('0'..='9')
    and whole.bytes.all(byte => byte.is_digit())
    and (if fraction is none { whole.size > 0 } else { whole.size == 3 })
    and not is_plain_name(name)
}

// A name such as "C1" is one word that starts with a letter, so it's not the start of a radius.
fn is_plain_name(name: Str) -> Bool {
  // Unicode doesn't count the space that has no width among its spaces.
  unicode.words(name.replace("\u{200b}", " ")) is [word] and unicode.is_letter(word.char_list()[0])
}

// A plate comes as a convex and concave pair, so the sign of its radius is dropped.
fn PlateList.add(edit self, line_number: Int, name: Str, typed: Str) {
  if figures.length(typed) is some(signed)
      and signed > -1_000_000
      and PlateRadius.of(signed.abs()) is some(radius) {
    @plates.push(Plate { name: if name.is_empty() { "{radius}" } else { name }, radius })
    if figures.is_rounded(typed, signed) { @rounded += 1 }
  } else {
    problem = problem_at(line_number, "“{typed}” isn’t a radius from 0.001 to 100000 mm.")
    @problems.push(problem.message)
  }
}
