// Writes tables the way that people and their programs do, and reads them back.
import csv
import random { Rng }
import ../design { FivePlaces, Mm }
import ../editing/draft { Draft }
import ../editing/rounding { count_rounded }
import ../fitting { Fitting }
import ../glasses
import ./plate_list
import ./prescription
import ../random_lenses
import ../samples
import ../figures

// A table that's `careful` is written by a program, which quotes a cell that needs it. Any other is
// just its cells with the separator between them.
data Style { separator: csv.Separator, has_decimal_comma: Bool, is_careful: Bool }

fn any_style(edit rng: Rng) -> Style {
  separators: List<csv.Separator> = ['\t', ';', ',', ' ']
  separator = separators[rng.below(separators.size)]
  Style {
    separator,
    has_decimal_comma: rng.chance(0.5),
    is_careful: separator != ' ' and rng.chance(0.5),
  }
}

fn Style.number(self, length: Mm) -> Text {
  if @has_decimal_comma { "{length}".replace(".", ",") } else { "{length}" }
}

// The first row is the headings. The columns come out in any order.
fn Style.write(self, rows: [List<Text>], edit rng: Rng) -> Text {
  var columns = List.filled_by(rows[0].size, column => column)
  rng.shuffle(edit columns)
  var out = csv.Writer.for_programs(@separator), text = ""
  for row in rows {
    cells = columns.map(column => row[column])
    out.write_row(cells)
    text.add("{cells.join("{Char(@separator)}")}\n")
  }

  if @is_careful { out.take_text() } else { text }
}

// Whether the table can only be taken one way, and so has to be read.
fn Style.is_clear(self, rows: [List<Text>]) -> Bool {
  @is_careful or rows.all(row => row.all(cell => {
    not cell.has(@separator) and not (@separator == ' ' and cell.is_empty())
  }))
}

fn pick(edit rng: Rng, words: [Text]) -> Text { words[rng.below(words.size)] }

test "a plate list is read with its true radii, or refused if it isn't clear" (seed: u32) {
  var rng = random.new(seed)
  for _ in 0..20 {
    style = any_style(edit rng)
    radius = random_lenses.length(edit rng, 5.0, 900.0)
    rows: List<List<Text>> = [
      ["Name", "Radius", "Diameter", "Notes"],
      [
        pick(edit rng, ["A1", "7", "Old 7", "Smith, 2"]),
        style.number(radius),
        style.number(random_lenses.length(edit rng, 20.0, 200.0)),
        pick(edit rng, ["good", "recoated; 2019", "bay 4, 2"]),
      ],
    ]
    reading = plate_list.read(style.write(rows, edit rng))
    if style.is_clear(rows) or reading.problems.is_empty() {
      expect reading.plates.map(plate => plate.radius) == [radius]
    }
  }
}

const spaces: List<Text> = [" ", "  ", "\u{a0}", "\u{2009}", "\u{202f}", "\u{3000}", "\u{200b}"]

test "a radius with a comma in it is never cut there, whatever stands before it" (seed: u32) {
  var rng = random.new(seed)
  for _ in 0..20 {
    radius = random_lenses.length(edit rng, 5.0, 9000.0)
    spelled = pick(edit rng, ["{radius}", "{radius}".without_trailing_zeros()])
    typed = if radius < 1000 { spelled.replace(".", ",") } else { spelled.with_commas() }

    // With no name, "R19,05" can't be told from a plate called R19.
    name = pick(edit rng, ["", "A7", "7", "Old one", "Ø2"])
    mark = pick(edit rng, ["", "-", "+", "−", "–", if name.is_empty() { "" } else { "R" }])
    reading = plate_list.read("{name}{pick(edit rng, spaces)}{mark}{typed}")
    expect reading.plates.all(plate => plate.radius == radius)
    expect reading.plates.size + reading.problems.size == 1
  }
}

test "a comma after a name is read wherever it can't be inside a number" (seed: u32) {
  var rng = random.new(seed)
  for _ in 0..20 {
    radius = random_lenses.length(edit rng, 5.0, 9000.0)
    typed = pick(edit rng, ["{radius}", "{radius.to_int(:half_up)}"])

    var starts: List<Text> = ["C1,", "Ø2,", "k-12,", "Old one,", "A 7, ", `"A 7",`]

    // No number has both a comma and a point, unless there are three digits between them.
    if typed.has('.') and not (100 <= radius < 1000) { starts += ["7,", "Plate 7,"] }
    start = pick(edit rng, starts)
    expect plate_list.read("{start}{typed}").plates.map(plate => some(Mm(plate.radius)))
      == [figures.length(typed)]
  }
}

test "a prescription is read with its true figures, or refused if it isn't clear" (seed: u32) {
  var rng = random.new(seed)
  for _ in 0..20 {
    style = any_style(edit rng)
    lens = random_lenses.any_lens(edit rng)
    var rows: List<List<Text>> = [["Radius", "Thickness", "Glass", "Diameter", "Coating"]]
    for surface in lens {
      rows.push([
        style.number(surface.radius),
        style.number(surface.thickness),
        if surface.glass is none { pick(edit rng, ["air", ""]) } else { "F2" },
        style.number(surface.diameter),
        pick(edit rng, ["2", "AR;550"]),
      ])
    }

    found = prescription.read(style.write(rows, edit rng)).rows catch _ {
      expect not style.is_clear(rows)
      continue
    }

    expect found.size == lens.size
    for at, surface in lens {
      expect figures.length(found[at].radius) == surface.radius
      expect figures.length(found[at].thickness) == surface.thickness
      expect found[at].glass == if surface.glass is none { "air" } else { "F2" }
      expect figures.length(found[at].diameter) == surface.diameter
    }
  }
}

const millimetres: List<Text> = ["mm", "millimetre", "millimetres", "millimeter", "millimeters"]

const other_units: List<Text> = inches + centimetres + metres + microns + micrometres
const inches: List<Text> = ["in", "ins", "inch", "inches", `"`, "\u{2033}", "”", "''"]
const centimetres: List<Text> = ["cm", "centimetre", "centimetres", "centimeter", "centimeters"]
const metres: List<Text> = ["m", "metre", "metres", "meter", "meters"]
const microns: List<Text> = ["µm", "\u{3bc}m", "um", "µ", "micron", "microns"]
const micrometres: List<Text> = ["micrometre", "micrometres", "micrometer", "micrometers"]

// These end a heading with its unit.
fn in_brackets(edit rng: Rng, unit: Str) -> Text {
  pick(edit rng, [
    " ({unit})",
    "({unit})",
    " [{unit}]",
    " \{{unit}}",
    " ( {unit} )",
    " (in {unit})",
  ])
}

fn in_any_of(edit rng: Rng, units: [Text]) -> Text {
  unit = in_any_case(edit rng, pick(edit rng, units))
  pick(edit rng, [" {unit}", " in {unit}", "/{unit}", in_brackets(edit rng, unit)])
}

fn in_millimetres(edit rng: Rng) -> Text {
  if rng.chance(0.2) { "" } else { in_any_of(edit rng, millimetres) }
}

// No list has every unit, so some are made up.
fn in_other_unit(edit rng: Rng) -> Text {
  if rng.chance(0.7) { return in_any_of(edit rng, other_units) }
  letters: List<Text> = ["f", "t", "y", "d", "k", "Å", "寸", "'"]
  in_brackets(edit rng, List.filled_by(1 + rng.below(3), _ => pick(edit rng, letters)).join(""))
}

test "a length comes from its own column in millimetres, whatever is beside it" (seed: u32) {
  var rng = random.new(seed)
  style = Style { ..any_style(edit rng), has_decimal_comma: false }
  extra = if style.separator != ' ' and rng.chance(0.3) {
    pick(edit rng, [" tolerance", " error (mm)", " tol"])
  } else {
    in_other_unit(edit rng)
  }

  var rows: List<List<Text>> = [["Glass"], ["F2"], ["air"]]
  for (heading, length) in [("Radius", "50"), ("Thickness", "4"), ("Diameter", "25")] {
    rows[0] += ["{heading}{in_millimetres(edit rng)}", "{heading}{extra}"]
    for at in 1..=2 { rows[at] += [length, "1"] }
  }

  text = style.write(rows, edit rng)
  expect plate_list.read(text).plates.map(plate => plate.radius) == [50, 50]
  expect prescription.read(text).rows.map(row => "{row.radius} {row.thickness} {row.diameter}")
    == ["50 4 25", "50 4 25"]
}

test "a length that's given only in another unit is refused" (seed: u32) {
  var rng = random.new(seed)
  var rows: List<List<Text>> = [
    ["Radius", "Thickness", pick(edit rng, ["Diameter", "Semi-diameter"]), "Glass"],
    ["2", "1", "1", "F2"],
    ["2", "1", "1", "air"],
  ]
  column = rng.below(3)
  rows[0][column].add(in_other_unit(edit rng))
  text = any_style(edit rng).write(rows, edit rng)
  expect prescription.read(text) fails _
  expect plate_list.read(text).plates.is_empty() == (column == 0)
}

test "a list of radii alone is read just when its heading is in millimetres" (seed: u32) {
  var rng = random.new(seed)
  heading = pick(edit rng, radius_headings[..2])
  expect plate_list.read("{heading}{in_millimetres(edit rng)}\n25.4").plates.size == 1
  expect plate_list.read("{heading}{in_other_unit(edit rng)}\n25.4").plates == []
  expect plate_list.read("{heading}, {pick(edit rng, other_units)}\n25.4").plates == []
}

// A column of a made-up table is its heading and then its cells.
fn rows_of(columns: [List<Text>]) -> List<List<Text>> {
  List.filled_by(columns[0].size, at => columns.map(column => column[at]))
}

fn in_any_case(edit rng: Rng, heading: Str) -> Text {
  pick(edit rng, [heading, heading.upper_ascii(), heading.lower_ascii()])
}

// Up to two columns that give the tolerance of a figure with one of these headings.
fn any_tolerances(edit rng: Rng, headings: [Text], lines: Int) -> List<List<Text>> {
  List.filled_by(rng.below(3), _ => {
    of = pick(edit rng, headings)
    heading = pick(edit rng, [
      "{of} tolerance",
      "{of} tol. (mm)",
      "{of}Tol",
      "{of} ±",
      "{of} (± mm)",
      "{of} +/-",
      "± {of}",
    ])
    [in_any_case(edit rng, heading)] + List.filled(lines, Text("1.25"))
  })
}

const radius_headings: List<Text> = ["Radius", "Radius of curvature", "Radius of the plate (mm)"]

test "a plate has its true radius, whatever tolerances there are, or the list is refused" (
  seed: u32,
) {
  var rng = random.new(seed)
  for _ in 0..20 {
    has_radius = rng.chance(0.7)
    var columns = any_tolerances(edit rng, radius_headings, 1)
    if has_radius { columns.push([pick(edit rng, radius_headings), "25.4"]) }
    if columns.is_empty() or rng.chance(0.7) { columns.push(["Plate", "A1"]) }

    (style, rows) = (any_style(edit rng), rows_of(columns))
    reading = plate_list.read(style.write(rows, edit rng))
    if reading.problems.is_empty() {
      expect has_radius and reading.plates.map(plate => plate.radius) == [25.4]
    } else {
      expect not (has_radius and style.is_clear(rows))
    }
  }
}

test "a prescription has its true figures and names its other columns, or is refused" (seed: u32) {
  var rng = random.new(seed)
  lengths: List<(List<Text>, Text)> = [
    (radius_headings, "50"),
    (["Thickness", "Thickness to next"], "4"),
    (["Diameter", "Diameter of the glass"], "25"),
    (["Semi-diameter", "Clear Semi-Dia"], "12.5"),
  ]

  // The first of these that a table has gives its index, so each has a different one.
  indices: List<(List<Text>, Text)> = [
    (["Index", "Index at the d line"], "1.7"),
    (["Refractive index", "Refractive"], "1.8"),
    (["nd", "nd (587.6 nm)"], "1.9"),
    (["Glass", "Material"], "F2"),
  ]
  for _ in 0..20 {
    var columns: List<List<Text>> = [["Surf", "1", "2"]], given = List<Text>()
    for at, (headings, cell) in lengths + indices {
      columns += any_tolerances(edit rng, headings, 2)
      if rng.chance(if at < 2 { 0.9 } else { 0.6 }) {
        behind = if at < lengths.size { cell } else { Text("") }
        columns.push([in_any_case(edit rng, pick(edit rng, headings)), cell, behind])
        given.push(cell)
      }
    }

    glass = indices.map(((_, cell)) => cell).first_where(cell => given.has(cell))
    is_complete = given.has("50")
      and given.has("4")
      and (given.has("25") or given.has("12.5"))
      and glass is not none
    (style, rows) = (any_style(edit rng), rows_of(columns))
    found = prescription.read(style.write(rows, edit rng)) catch _ {
      expect not (is_complete and style.is_clear(rows))
      continue
    }

    expect is_complete
    expect found.rows.map(row => "{row.radius} {row.thickness} {row.diameter}")
      == ["50 4 25", "50 4 25"]
    expect glasses.read(found.rows[0].glass)?.index == glasses.read(glass else "")?.index

    diameter = if given.has("25") { "25" } else { "12.5" }
    used: List<Text> = ["50", "4", diameter, "F2", glass else ""]
    unused = columns.filter(column => not used.has(column[1])).map(column => column[0])
    expect found.ignored.sorted() == unused.sorted()
  }
}

// The index that's saved behind a draft's second surface, which is 1 for air, or none if it's
// refused.
fn second_index(draft: Draft) -> FivePlaces? {
  lens = draft.read() catch _ { return none }
  if lens.design.surfaces[1].glass is some(glass) { FivePlaces(glass.index) } else { 1 }
}

fn pasted_index(headings: Str, cells: Str) -> FivePlaces? {
  text = "Radius;Thickness;Diameter;{headings}\n60;2;30;1.5\n30;9;16;{cells}\n40;5;30;1.5\n0;0;30"
  rows = prescription.read(text).rows catch _ { return none }
  second_index(Draft { ..Draft.of(Fitting(samples.triplet)), rows })
}

test "a space is air just when its index is air's, however that's entered" (seed: u32) {
  var rng = random.new(seed)
  for _ in 0..10 {
    units = rng.choice([99_899, 99_900, 100_100, 100_101, 99_000 + rng.below(2000), 133_000])
    index = FivePlaces.units(units else panic("there's a choice"))
    name = pick(edit rng, ["", "air", "AIR", "Vacuum", "N-BK7", "Dry nitrogen", "1"])
    expected: FivePlaces? = if 0.999 <= index <= 1.001 {
      1
    } else if index < 1 or name.lower_ascii() == "air" {
      none
    } else {
      index
    }

    // A sixth place is dropped.
    typed = "{index}{pick(edit rng, ["", "4"])}".replace(".", pick(edit rng, [".", ","]))
    var draft = Draft.of(Fitting(samples.triplet))
    draft.rows[1].glass = "{name} {typed}"
    expect second_index(draft) == expected
    expect pasted_index("Glass;Index", "{name};{typed}") == expected
    expect pasted_index("Glass", "{name} {typed}") == expected
  }
}

// A length of up to 20 mm in picometres, which has from three to nine decimal places.
fn any_picometres(edit rng: Rng) -> Int {
  step = 10.pow(if rng.chance(0.5) { 6 } else { rng.below(6) })
  (1000 + rng.below(19_000)) * 1_000_000 + rng.below(10) * step
}

fn in_mm(picometres: Int) -> Text {
  "{picometres / 1_000_000_000}.{(picometres % 1_000_000_000).zero_pad(9)}"
}

test "a pasted length keeps its places and is counted if it's finer, even if doubled or added to" (
  seed: u32,
) {
  var rng = random.new(seed)
  for _ in 0..20 {
    [radius, gap, beyond_stop, half] =
      List.filled_by(4, _ => any_picometres(edit rng)) else panic("there are four")
    text = [
      "Radius,Thickness,Glass,Semi-diameter",
      "{in_mm(radius)},2,F2,{in_mm(half)}",
      "flat,{in_mm(gap)},air,5",
      "flat,{in_mm(beyond_stop)},air,4.0001",
      "50,2,F2,5",
      "flat,40.0001,air,5",
    ].join("\n")

    rows = prescription.read(text).rows
    found: List<Text> = [rows[0].radius, rows[1].thickness, rows[0].diameter]
    lengths = [radius, gap + beyond_stop, 2 * half]
    for at, length in lengths {
      expect (figures.number(found[at]) else 0.0).to_fixed(9) == in_mm(length)
    }

    // The stop's width and the last thickness aren't kept, so they don't count.
    expect count_rounded(rows) == lengths.count(length => length % 1_000_000 != 0)
  }
}

// A column that gives each surface's shape, with what it may say of a sphere and of an asphere.
data ShapeColumn { headings: List<Text>, spheres: List<Text>, aspheres: List<Text> }

const conic_column = ShapeColumn {
  headings: ["Conic", "CONIC", "conic(k)", "Conic_constant"],
  spheres: ["0", "-0", "0.000", "0,0", "0.00E+01", "0V", "-", ""],
  aspheres: ["-1", "2", "−0.5", "–1", "-0,75", "0.0001", "1e-9", "-1.0V"],
}

const type_column = ShapeColumn {
  headings: ["Type", "TYPE", "type", "Surf:Type"],
  spheres: ["STANDARD", "Sphere", "spherical", "2", ""],
  aspheres: ["EVENASPH", "Asphere", "asph", "Q-Asphere"],
}

test "a prescription loads just when all of it is spherical, or names the line that isn't" (
  seed: u32,
) {
  var rng = random.new(seed)
  for _ in 0..20 {
    style = any_style(edit rng)
    var rows: List<List<Text>> = [["Radius", "Thickness", "Glass", "Diameter", "Notes"]]
    for surface in random_lenses.any_lens(edit rng) {
      glass = if surface.glass is none { "air" } else { "F2" }
      rows.push([style.number(surface.radius), "4", glass, "25", pick(edit rng, ["-1", "asph"])])
    }

    shapes = List.filled_by(1 + rng.below(3), _ => if rng.chance(0.5) {
      conic_column
    } else {
      type_column
    })

    for shape in shapes {
      for at in 0..rows.size {
        rows[at].push(pick(edit rng, if at == 0 { shape.headings } else { shape.spheres }))
      }
    }

    if not style.is_clear(rows) { continue }
    expect prescription.read(style.write(rows, edit rng)).rows.size == rows.size - 1

    (row, column) = (1 + rng.below(rows.size - 1), rng.below(shapes.size))
    rows[row][5 + column] = pick(edit rng, shapes[column].aspheres)
    expect refusal(style.write(rows, edit rng)).starts_with("Line {row + 1}: ")
  }
}

// What's wrong with a prescription, or nothing if it loads.
fn refusal(text: Str) -> Text {
  _ = prescription.read(text) catch problem { return problem.message }
  ""
}

// One way to write a length, and what it comes to if its comma is a decimal one.
table Spelling | text: Str | length: Mm {
  whole        | "25"      | 25
  point        | "914.4"   | 914.4
  two_places   | "19,05"   | 19.05
  three_places | "1,250"   | 1.25
  four_places  | "7,1250"  | 7.125
}

// Most are whole, so that a single comma or point often decides.
fn any_spellings(edit rng: Rng, count: Int) -> List<Spelling> {
  List.filled_by(count, _ => Spelling.all[if rng.chance(0.5) { 0 } else { rng.below(5) }])
}

// Whether each line, given by the spellings of its lengths, could be out by a thousand times.
fn doubts(lines: [List<Spelling>]) -> List<Bool> {
  lines.map(line => line.has(:three_places) and lines.any(other => other.has(:point)))
}

// Writes the rows in any style that keeps a comma in its cell, and perhaps without the headings.
fn write_clearly(rows: [List<Text>], has_headings: Bool, edit rng: Rng) -> Text {
  if not has_headings {
    return rows[1..].map(row => "\n{row.join(pick(edit rng, [";", "\t"]))}").join("")
  }

  style = any_style(edit rng)
  Style { ..style, is_careful: style.separator != ' ' }.write(rows, edit rng)
}

test "a plate is refused just when its comma may mark thousands" (seed: u32) {
  var rng = random.new(seed)
  for _ in 0..20 {
    (radii, has_headings) = (any_spellings(edit rng, 5), rng.chance(0.5))
    var rows: List<List<Text>> = [["Name", "Radius", "Notes"]]
    for radius in radii {
      rows.push([pick(edit rng, ["A1", "1.5", "7,001"]), radius.text])
      if has_headings { rows[rows.size - 1].push(pick(edit rng, ["0.5", "2,500"])) }
    }

    reading = plate_list.read(write_clearly(rows, has_headings, edit rng))
    var refused = List<Text>(), kept = List<Mm>()
    for at, is_in_doubt in doubts(radii.map(radius => [radius])) {
      if is_in_doubt { refused.push("Line {at + 2}") } else { kept.push(radii[at].length) }
    }

    expect reading.problems.map(problem => Text(problem.cut(':').0)) == refused
    expect reading.plates.map(plate => Mm(plate.radius)) == kept.sorted()
  }
}

test "a prescription is refused just when a length's comma may mark thousands" (seed: u32) {
  var rng = random.new(seed)
  for _ in 0..20 {
    lines = List.filled_by(3, _ => any_spellings(edit rng, 3))
    (has_headings, width) = (rng.chance(0.5), pick(edit rng, ["Diameter", "Semi-diameter"]))
    var rows: List<List<Text>> = [["Radius", "Thickness", "Glass", width]]
    for at, line in lines {
      // An index isn't a length.
      glass = if at < 2 { pick(edit rng, ["1.517", "1,517"]) } else { "air" }
      rows.push([line[0].text, line[1].text, glass, line[2].text])
    }

    text = write_clearly(rows, has_headings, edit rng)
    if doubts(lines).find(true) is some(at) {
      expect refusal(text).starts_with("Line {at + 2}: ")
    } else {
      expect prescription.read(text).rows.map(row => figures.length(row.radius))
        == lines.map(line => some(line[0].length))
    }
  }
}
