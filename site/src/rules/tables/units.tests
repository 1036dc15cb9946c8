// The units of lengths, in both kinds of table. The lists of spellings here are the tests' own, and
// must not be taken from units.stet.
import random { Rng }
import ./helpers { Style, any_style, in_any_case, pick, plates_in, radius_headings }
import ./lines { Problem }
import ./plate_list { PlateList }
import ./prescription

test "the radius comes from the column that has it in millimetres" {
  expect plates_in("Name,Radius (in),Radius (mm)\nA1,1,25.4") == ["A1=25.400"]
  expect plates_in("Name,Radius tolerance,Radius\nA1,0.01,25.4") == ["A1=25.400"]
  expect plate_list.read("Name,Radius (in)\nA1,1")
    == PlateList { problems: ["Line 1: lengths have to be in mm, and “Radius (in)” isn’t."] }
}

test "a radius whose heading names millimetres is read, however they're spelled" {
  heading = each("Radius in millimetres", "Radius (millimeters)", "Radius [mm]")
  expect plates_in("Name,{heading},Weight (g)\nA,25.4,80") == ["A=25.400"]
}

test "a radius in any other unit is refused, with its heading" {
  heading = each(
    "Radius (centimetres)",
    "Radius in meters",
    "Radius microns",
    "Radius (ins)",
    "Radius (\u{2033})",
    "Radius ”",
    "Radius [ft]",
  )
  expect plate_list.read("Name,{heading}\nA,25.4")
    == PlateList { problems: ["Line 1: lengths have to be in mm, and “{heading}” isn’t."] }
}

test "a unit after a comma is the radius's, if it has no column" {
  expect plates_in("Radius, mm\n25.4") == ["25.400=25.400"]
  expect plates_in("Name,Radius,Weight (g)\nA1,25.4") == ["A1=25.400"]
  expect plate_list.read("Radius, cm\n2.54")
    == PlateList { problems: ["Line 1: lengths have to be in mm, and “Radius, cm” isn’t."] }
}

test "a table in inches is refused" {
  expect prescription.read(
    "Radius (in),Thickness (in),Glass,Diameter (in)\n2,0.2,F2,1\n-2,0,,1"
  ) fails Problem { .. }
}

test "a thickness in centimetres is refused, with its heading" {
  expect prescription.read(
    "Radius,Thickness (centimetres),Glass,Diameter\n50,0.4,F2,25\n-50,,,25"
  ) fails Problem {
    message: "Line 1: lengths have to be in mm, and “Thickness (centimetres)” isn’t.",
  }
}

const mm_spellings: List<Text> = ["mm", "millimetre", "millimetres", "millimeter", "millimeters"]

const other_spellings: List<Text> = inches + centimetres + metres + microns + micrometres
const inches: List<Text> = ["in", "ins", "inch", "inches", `"`, "\u{2033}", "”", "''"]
const centimetres: List<Text> = ["cm", "centimetre", "centimetres", "centimeter", "centimeters"]
const metres: List<Text> = ["m", "metre", "metres", "meter", "meters"]
const microns: List<Text> = ["µm", "\u{3bc}m", "um", "µ", "micron", "microns"]
const micrometres: List<Text> = ["micrometre", "micrometres", "micrometer", "micrometers"]

// These end a heading with its unit.
fn in_brackets(edit rng: Rng, unit: Str) -> Text {
  pick(edit rng, [
    " ({unit})",
    "({unit})",
    " [{unit}]",
    " \{{unit}}",
    " ( {unit} )",
    " (in {unit})",
  ])
}

fn in_any_of(edit rng: Rng, units: [Text]) -> Text {
  unit = in_any_case(edit rng, pick(edit rng, units))
  pick(edit rng, [" {unit}", " in {unit}", "/{unit}", in_brackets(edit rng, unit)])
}

fn in_millimetres(edit rng: Rng) -> Text {
  if rng.chance(0.2) { "" } else { in_any_of(edit rng, mm_spellings) }
}

// No list has every unit, so some are made up.
fn in_other_unit(edit rng: Rng) -> Text {
  if rng.chance(0.7) { return in_any_of(edit rng, other_spellings) }
  letters: List<Text> = ["f", "t", "y", "d", "k", "Å", "寸", "'"]
  in_brackets(edit rng, List.filled_by(1 + rng.below(3), _ => pick(edit rng, letters)).join(""))
}

test "a length comes from its own column in millimetres, whatever is beside it" (seed: u32) {
  var rng = random.new(seed)
  style = Style { ..any_style(edit rng), has_decimal_comma: false }
  extra = if style.separator != ' ' and rng.chance(0.3) {
    pick(edit rng, [" tolerance", " error (mm)", " tol"])
  } else {
    in_other_unit(edit rng)
  }

  var rows: List<List<Text>> = [["Glass"], ["F2"], ["air"]]
  for (heading, length) in [("Radius", "50"), ("Thickness", "4"), ("Diameter", "25")] {
    rows[0] += ["{heading}{in_millimetres(edit rng)}", "{heading}{extra}"]
    for at in 1..=2 { rows[at] += [length, "1"] }
  }

  text = style.write(rows, edit rng)
  expect plate_list.read(text).plates.map(plate => plate.radius) == [50, 50]
  expect prescription.read(text).rows.map(row => "{row.radius} {row.thickness} {row.diameter}")
    == ["50 4 25", "50 4 25"]
}

test "a length that's given only in another unit is refused" (seed: u32) {
  var rng = random.new(seed)
  var rows: List<List<Text>> = [
    ["Radius", "Thickness", pick(edit rng, ["Diameter", "Semi-diameter"]), "Glass"],
    ["2", "1", "1", "F2"],
    ["2", "1", "1", "air"],
  ]
  column = rng.below(3)
  rows[0][column].add(in_other_unit(edit rng))
  text = any_style(edit rng).write(rows, edit rng)
  expect prescription.read(text) fails _
  expect plate_list.read(text).plates.is_empty() == (column == 0)
}

test "a list of radii alone is read just when its heading is in millimetres" (seed: u32) {
  var rng = random.new(seed)
  heading = pick(edit rng, radius_headings[..2])
  expect plate_list.read("{heading}{in_millimetres(edit rng)}\n25.4").plates.size == 1
  expect plate_list.read("{heading}{in_other_unit(edit rng)}\n25.4").plates == []
  expect plate_list.read("{heading}, {pick(edit rng, other_spellings)}\n25.4").plates == []
}
