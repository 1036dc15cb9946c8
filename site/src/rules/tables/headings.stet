// A table's row of headings, which says what each column gives.
import csv
import ./lines { Line, problem_at, separator_in }
import ./units

pub data Headings { line_number: Int, separator: csv.Separator, titles: List<Text> }

// What a column may give. Its title starts with one of the `words`, and the earlier ones win.
pub table Subject | words: [Str]                  | is_length: Bool {
  plate_name      | ["name", "plate"]             | false
  glass           | ["glass", "material"]         | false
  index           | ["index", "refractive", "nd"] | false
  radius          | ["radius"]                    | true
  thickness       | ["thick"]                     | true
  diameter        | ["diam"]                      | true
  semi_diameter   | ["semi"]                      | true
}

// Whether a line could be the headings. It is even if it has only a radius's tolerance, so that
// such a table isn't read by position.
pub fn names_radius(line: Line) -> Bool {
  line.cells.any(cell => {
    lower = cell.lower_ascii()
    lower.starts_with("radius") or (lower.contains("radius") and is_tolerance(cell))
  })
}

pub fn is_tolerance(title: Str) -> Bool {
  title.lower_ascii().contains("tol") or title.contains("±") or title.contains("+/-")
}

pub fn Headings.new(line: Line, below: [Line]) -> Headings {
  separator = separator_in(line.text)
  count = line.cells.size
  width = below.map(row => row.split_to_fit(separator, count)?.cells.size else count).max()
  Headings {
    line_number: line.number,
    separator,
    titles: rejoined(line.cells, separator, width else count),
  }
}

// One title may have been split at its spaces, as in "Radius tolerance", or at the comma before its
// unit, as in "Radius, cm". So such parts go with the title before them, if they're beyond the
// `width` of the rows below.
fn rejoined(parts: [Text], separator: csv.Separator, width: Int) -> List<Text> {
  if not (0 < width < parts.size) { return parts }
  joint = match separator {
    ' ' => " "
    ',' if units.continues(parts[width - 1], parts[width]) => ", "
    else => return parts
  }

  parts[..width - 1] + [parts[width - 1..].join(joint)]
}

// The line with each cell under its own heading. Fails with a Problem.
pub fn Headings.line_up(self, line: Line) -> Line {
  line.split_to_fit(@separator, @titles.size) else fail problem_at(
    line.number,
    "this doesn’t line up with the headings. Look for a stray comma or space.",
  )
}

pub fn Headings.column_of(self, subject: Subject) -> Int? {
  claim if subject is not :plate_name and result is some(at) { not is_tolerance(@titles[at]) }

  for word in subject.words {
    columns = List.filled_by(@titles.size, at => at).filter(at => subject.fits(@titles[at], word))
    if columns.is_empty() { continue }

    // Of several semi-diameters the first is read, however plain the others are.
    if subject is :semi_diameter { return columns[0] }
    return columns.min_by(at => subject.rank(@titles[at]))
  }

  none
}

// "Semi" may come after other words, as in "Clear Semi-Dia". Only a name can be under what looks
// like a tolerance, since a glass may be given as its index.
fn Subject.fits(self, title: Str, word: Str) -> Bool {
  lower = title.lower_ascii()
  has_word = if self is :semi_diameter { lower.contains(word) } else { lower.starts_with(word) }
  has_word and (self is :plate_name or not is_tolerance(title))
}

// The plainest title comes first, so "Radius (mm)" wins over "Radius (in)" and "Radius as
// measured". A length's is in millimetres if any is.
fn Subject.rank(self, title: Str) -> (Bool, Bool, Int) {
  (
    @is_length and not units.is_in_mm(title),
    units.names_other_unit(title),
    units.other_words(title),
  )
}

// Fails with a Problem if one of these columns of lengths isn't in millimetres.
pub fn Headings.refuse_other_units(self, columns: [Int]) {
  column = columns.first_where(at => not units.is_in_mm(@titles[at])) else return
  fail problem_at(@line_number, "lengths have to be in mm, and “{@titles[column]}” isn’t.")
}

// The titles that are left when these columns have been read.
pub fn Headings.titles_besides(self, columns: [Int?]) -> List<Text> {
  claim every at, title in @titles { columns.has(at) or title.is_empty() or result.has(title) }

  var others = List<Text>()
  for at, title in @titles {
    if not columns.has(at) and not title.is_empty() { others.push(title) }
  }

  others
}
