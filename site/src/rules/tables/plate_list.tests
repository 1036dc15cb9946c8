import random
import ../design { Mm }
import ../random_lenses
import ../samples
import ./helpers { pick, plates_in }

test "a finer radius is rounded, and counted" {
  reading = read("A 25.4004\nB 25.4005\nC 30.1000")
  expect reading.plates.map(plate => plate.radius) == [25.4, 25.401, 30.1]
  expect reading.rounded == 2
}

test "a line that could be misread is refused" {
  line = each("A1 25.4 80", "19,05", "A1 19,05", "A1", "A1 0", "A1 1e9", "A1 nan", "A1 -9e15")
  reading = read("B1 30\n\n{line}")
  expect reading.plates.size == 1
  expect reading.problems is [problem] and problem.starts_with("Line 3: ")
}

test "a line whose name would end inside a number is refused" {
  line = each("D10 1,219.2", "1,219.2", "A7 R19,05", "A7 −19,05", "A7\u{a0}19,05", "41,127.0")
  reading = read("A1 12.7\n{line}")
  expect reading.plates.map(plate => plate.name) == ["A1"]
  expect reading.problems is [problem] and problem.starts_with("Line 2: ")
}

test plates_in {
  "A7,19.05"              => ["A7=19.050"]
  "C1,127"                => ["C1=127.000"]
  "D1,127.0"              => ["D1=127.000"]
  "7,60.5"                => ["7=60.500"]
  "Plate 7,20.32"         => ["Plate 7=20.320"]
  "B;20,5"                => ["B=20.500"]
  "Name,Radius\n41,127.0" => ["41=127.000"]
}

const spaces: List<Text> = [" ", "  ", "\u{a0}", "\u{2009}", "\u{202f}", "\u{3000}", "\u{200b}"]

test "a radius with a comma in it is never cut there, whatever stands before it" (seed: u32) {
  var rng = random.new(seed)
  for _ in 0..20 {
    radius = random_lenses.length(edit rng, 5.0, 9000.0)
    spelled = pick(edit rng, ["{radius}", "{radius}".without_trailing_zeros()])
    typed = if radius < 1000 { spelled.replace(".", ",") } else { spelled.with_commas() }

    // With no name, "R19,05" can't be told from a plate called R19.
    name = pick(edit rng, ["", "A7", "7", "Old one", "Ø2"])
    mark = pick(edit rng, ["", "-", "+", "−", "–", if name.is_empty() { "" } else { "R" }])
    reading = read("{name}{pick(edit rng, spaces)}{mark}{typed}")
    expect reading.plates.all(plate => plate.radius == radius)
    expect reading.plates.size + reading.problems.size == 1
  }
}

test "a comma after a name is read wherever it can't be inside a number" (seed: u32) {
  var rng = random.new(seed)
  for _ in 0..20 {
    radius = random_lenses.length(edit rng, 5.0, 9000.0)
    typed = pick(edit rng, ["{radius}", "{radius.to_int(:half_up)}"])

    var starts: List<Text> = ["C1,", "Ø2,", "k-12,", "Old one,", "A 7, ", `"A 7",`]

    // No number has both a comma and a point, unless there are three digits between them.
    if typed.has('.') and not (100 <= radius < 1000) { starts += ["7,", "Plate 7,"] }
    start = pick(edit rng, starts)
    expect read("{start}{typed}").plates.map(plate => some(Mm(plate.radius)))
      == [figures.length(typed)]
  }
}

test "the list that's written reads back the same" {
  expect read(write(samples.plates)) == PlateList { plates: samples.plates }
}

test "whatever was read survives being written and read again" (
  names: List<Text>,
  radius: PlateRadius,
) {
  plates = read(names.map(name => "{name};{radius}\n").join("")).plates
  expect read(write(plates)) == PlateList { plates }
}

test "a name can have quotes in it" {
  plates = read("2\" flat,50\n\"\"\"Big\"\" one\",60").plates
  expect plates.map(plate => plate.name) == ["2\" flat", "\"Big\" one"]
  expect read(write(plates)).plates == plates
}

test "a name that's all in quotes keeps them" {
  plates = [Plate { name: `"Big"`, radius: 60 }]
  expect read(write(plates)).plates == plates
}
