import random { Rng }
import ../design { Mm }
import ./helpers { Style, any_style, pick, plates_in, refusal }
import ./plate_list
import ./prescription

test "a plate's comma that may mark thousands is refused beside a decimal point" {
  reading = plate_list.read("Name,Radius\nA1,914.4\nA2,\"1,250\"")
  expect reading.plates.map(plate => plate.name) == ["A1"]
  expect reading.problems == [
    "Line 3: the comma in “1,250” may mark thousands, since another length has a decimal point. Leave it out, or make it a point.",
  ]
}

test "a prescription's comma that may mark thousands is refused beside a decimal point" {
  expect prescription.read("50.8;5;N-BK7;25\n-1,250;0;air;25") fails Problem {
    message: "Line 2: the comma in “-1,250” may mark thousands, since another length has a decimal point. Leave it out, or make it a point.",
  }
}

test "any other comma is a decimal one" {
  expect plates_in("Name;Radius\nA1;25,400\nA2;1,250") == ["A2=1.250", "A1=25.400"]
  expect plates_in("Name;Radius\nA1;25.4\nA2;19,05") == ["A2=19.050", "A1=25.400"]
}

// One way to write a length, and what it comes to if its comma is a decimal one.
table Spelling | text: Str | length: Mm {
  whole        | "25"      | 25
  point        | "914.4"   | 914.4
  two_places   | "19,05"   | 19.05
  three_places | "1,250"   | 1.25
  four_places  | "7,1250"  | 7.125
}

// Most are whole, so that a single comma or point often decides.
fn any_spellings(edit rng: Rng, count: Int) -> List<Spelling> {
  List.filled_by(count, _ => Spelling.all[if rng.chance(0.5) { 0 } else { rng.below(5) }])
}

// Whether each line, given by the spellings of its lengths, could be out by a thousand times.
fn doubts(lines: [List<Spelling>]) -> List<Bool> {
  lines.map(line => line.has(:three_places) and lines.any(other => other.has(:point)))
}

// Writes the rows in any style that keeps a comma in its cell, and perhaps without the headings.
fn write_clearly(rows: [List<Text>], has_headings: Bool, edit rng: Rng) -> Text {
  if not has_headings {
    return rows[1..].map(row => "\n{row.join(pick(edit rng, [";", "\t"]))}").join("")
  }

  style = any_style(edit rng)
  Style { ..style, is_careful: style.separator != ' ' }.write(rows, edit rng)
}

test "a plate is refused just when its comma may mark thousands" (seed: u32) {
  var rng = random.new(seed)
  for _ in 0..20 {
    (radii, has_headings) = (any_spellings(edit rng, 5), rng.chance(0.5))
    var rows: List<List<Text>> = [["Name", "Radius", "Notes"]]
    for radius in radii {
      rows.push([pick(edit rng, ["A1", "1.5", "7,001"]), radius.text])
      if has_headings { rows[rows.size - 1].push(pick(edit rng, ["0.5", "2,500"])) }
    }

    reading = plate_list.read(write_clearly(rows, has_headings, edit rng))
    var refused = List<Text>(), kept = List<Mm>()
    for at, is_in_doubt in doubts(radii.map(radius => [radius])) {
      if is_in_doubt { refused.push("Line {at + 2}") } else { kept.push(radii[at].length) }
    }

    expect reading.problems.map(problem => Text(problem.cut(':').0)) == refused
    expect reading.plates.map(plate => Mm(plate.radius)) == kept.sorted()
  }
}

test "a prescription is refused just when a length's comma may mark thousands" (seed: u32) {
  var rng = random.new(seed)
  for _ in 0..20 {
    lines = List.filled_by(3, _ => any_spellings(edit rng, 3))
    (has_headings, width) = (rng.chance(0.5), pick(edit rng, ["Diameter", "Semi-diameter"]))
    var rows: List<List<Text>> = [["Radius", "Thickness", "Glass", width]]
    for at, line in lines {
      // An index isn't a length.
      glass = if at < 2 { pick(edit rng, ["1.517", "1,517"]) } else { "air" }
      rows.push([line[0].text, line[1].text, glass, line[2].text])
    }

    text = write_clearly(rows, has_headings, edit rng)
    if doubts(lines).find(true) is some(at) {
      expect refusal(text).starts_with("Line {at + 2}: ")
    } else {
      expect prescription.read(text).rows.map(row => figures.length(row.radius))
        == lines.map(line => some(line[0].length))
    }
  }
}
