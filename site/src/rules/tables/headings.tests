// Which columns are read and which are ignored, and tolerances, in both kinds of table. The lists
// of headings here are the tests' own, and must not be taken from headings.stet.
import random { Rng }
import ../glasses
import ./helpers { any_style, in_any_case, pick, plates_in, radius_headings, rows_in }
import ./plate_list
import ./prescription

test "headings say which columns to use" {
  expect plates_in("\u{feff}Diameter,Radius (mm),Plate no.\n80,\"25.4\",K9") == ["K9=25.400"]
}

test "the words of one heading aren't taken for several headings" {
  expect plates_in("Radius of curvature\n25.4") == ["25.400=25.400"]
  expect plates_in("Name Radius Tolerance\nA1 25.4 0.01") == ["A1=25.400"]
  expect plate_list.read(each("Radius tolerance\n0.01", "Name Radius tolerance\nA1\t0.01"))
    == plate_list.PlateList {
      problems: ["Line 1: the headings need Radius. A tolerance doesn’t count."],
    }
}

test "a name's heading may have tol in it" {
  expect plates_in("Radius,Side,Plate (Bristol)\n25.4,CX,A1") == ["A1=25.400"]
}

test "an index's heading may have anything in brackets" {
  expect rows_in("Radius,Thickness,Index (d),Index F,Diameter\n50,4,1.5,1.6,25\n-50,,,,25")[0]
    == "50|4|Glass 1.50000|25"
}

fn ignored_in(text: Str) -> List<Text> { plate_list.read(text).ignored }

test ignored_in {
  "Side,Radius,Notes,Name\nCX,25.4,,A" => ["Side", "Notes"]
  "Name,Plate no.,Radius (in),Radius (mm)\nA,1,1,25.4" => ["Plate no.", "Radius (in)"]
  "Plate,,Radius,\nA,x,25.4,y"         => []
  "ID,Radius,Diameter\nA,25.4,10"      => ["Diameter"]
  "Radius\n25.4"                       => []
  "A 25.4"                             => []
}

// A column of a made-up table is its heading and then its cells.
fn rows_of(columns: [List<Text>]) -> List<List<Text>> {
  List.filled_by(columns[0].size, at => columns.map(column => column[at]))
}

// Up to two columns that give the tolerance of a figure with one of these headings.
fn any_tolerances(edit rng: Rng, headings: [Text], lines: Int) -> List<List<Text>> {
  List.filled_by(rng.below(3), _ => {
    of = pick(edit rng, headings)
    heading = pick(edit rng, [
      "{of} tolerance",
      "{of} tol. (mm)",
      "{of}Tol",
      "{of} ±",
      "{of} (± mm)",
      "{of} +/-",
      "± {of}",
    ])
    [in_any_case(edit rng, heading)] + List.filled(lines, Text("1.25"))
  })
}

test "a plate has its true radius, whatever tolerances there are, or the list is refused" (
  seed: u32,
) {
  var rng = random.new(seed)
  for _ in 0..20 {
    has_radius = rng.chance(0.7)
    var columns = any_tolerances(edit rng, radius_headings, 1)
    if has_radius { columns.push([pick(edit rng, radius_headings), "25.4"]) }
    if columns.is_empty() or rng.chance(0.7) { columns.push(["Plate", "A1"]) }

    (style, rows) = (any_style(edit rng), rows_of(columns))
    reading = plate_list.read(style.write(rows, edit rng))
    if reading.problems.is_empty() {
      expect has_radius and reading.plates.map(plate => plate.radius) == [25.4]
    } else {
      expect not (has_radius and style.is_clear(rows))
    }
  }
}

test "a prescription has its true figures and names its other columns, or is refused" (seed: u32) {
  var rng = random.new(seed)
  lengths: List<(List<Text>, Text)> = [
    (radius_headings, "50"),
    (["Thickness", "Thickness to next"], "4"),
    (["Diameter", "Diameter of the glass"], "25"),
    (["Semi-diameter", "Clear Semi-Dia"], "12.5"),
  ]

  // The first of these that a table has gives its index, so each has a different one.
  indices: List<(List<Text>, Text)> = [
    (["Index", "Index at the d line"], "1.7"),
    (["Refractive index", "Refractive"], "1.8"),
    (["nd", "nd (587.6 nm)"], "1.9"),
    (["Glass", "Material"], "F2"),
  ]
  for _ in 0..20 {
    var columns: List<List<Text>> = [["Surf", "1", "2"]], given = List<Text>()
    for at, (headings, cell) in lengths + indices {
      columns += any_tolerances(edit rng, headings, 2)
      if rng.chance(if at < 2 { 0.9 } else { 0.6 }) {
        behind = if at < lengths.size { cell } else { Text("") }
        columns.push([in_any_case(edit rng, pick(edit rng, headings)), cell, behind])
        given.push(cell)
      }
    }

    glass = indices.map(((_, cell)) => cell).first_where(cell => given.has(cell))
    is_complete = given.has("50")
      and given.has("4")
      and (given.has("25") or given.has("12.5"))
      and glass is not none
    (style, rows) = (any_style(edit rng), rows_of(columns))
    found = prescription.read(style.write(rows, edit rng)) catch _ {
      expect not (is_complete and style.is_clear(rows))
      continue
    }

    expect is_complete
    expect found.rows.map(row => "{row.radius} {row.thickness} {row.diameter}")
      == ["50 4 25", "50 4 25"]
    expect glasses.read(found.rows[0].glass)?.index == glasses.read(glass else "")?.index

    diameter = if given.has("25") { "25" } else { "12.5" }
    used: List<Text> = ["50", "4", diameter, "F2", glass else ""]
    unused = columns.filter(column => not used.has(column[1])).map(column => column[0])
    expect found.ignored.sorted() == unused.sorted()
  }
}
