import ../samples

fn plates_in(text: Str) -> List<Text> {
  reading = read(text)
  expect reading.problems == []
  reading.plates.map(plate => "{plate.name}={plate.radius}")
}

test "a line can be a radius, or a name and a radius with any usual separator" {
  expect plates_in("50.8\n\nA1 12.7\r\nOld one, 30\nB;20,5\nC, D\t-40\n7,60.5")
    == ["A1=12.700", "B=20.500", "Old one=30.000", "C, D=40.000", "50.800=50.800", "7=60.500"]
}

test "headings say which columns to use" {
  expect plates_in("\u{feff}Diameter,Radius (mm),Plate no.\n80,\"25.4\",K9") == ["K9=25.400"]
}

test "a finer radius is rounded, and counted" {
  reading = read("A 25.4004\nB 25.4005\nC 30.1000")
  expect reading.plates.map(plate => plate.radius) == [25.4, 25.401, 30.1]
  expect reading.rounded == 2
}

test "a line that could be misread is refused" {
  line = each("A1 25.4 80", "19,05", "A1 19,05", "A1", "A1 0", "A1 1e9", "A1 nan", "A1 -9e15")
  reading = read("B1 30\n\n{line}")
  expect reading.plates.size == 1
  expect reading.problems is [problem] and problem.starts_with("Line 3: ")
}

test "a line whose name would end inside a number is refused" {
  line = each("D10 1,219.2", "1,219.2", "A7 R19,05", "A7 −19,05", "A7\u{a0}19,05", "41,127.0")
  reading = read("A1 12.7\n{line}")
  expect reading.plates.map(plate => plate.name) == ["A1"]
  expect reading.problems is [problem] and problem.starts_with("Line 2: ")
}

test plates_in {
  "A7,19.05"              => ["A7=19.050"]
  "C1,127"                => ["C1=127.000"]
  "D1,127.0"              => ["D1=127.000"]
  "7,60.5"                => ["7=60.500"]
  "Plate 7,20.32"         => ["Plate 7=20.320"]
  "B;20,5"                => ["B=20.500"]
  "Name,Radius\n41,127.0" => ["41=127.000"]
}

test "the list that's written reads back the same" {
  expect read(write(samples.plates)) == PlateList { plates: samples.plates }
}

test "whatever was read survives being written and read again" (
  names: List<Text>,
  radius: PlateRadius,
) {
  plates = read(names.map(name => "{name};{radius}\n").join("")).plates
  expect read(write(plates)) == PlateList { plates }
}

test "a name can have quotes in it" {
  plates = read("2\" flat,50\n\"\"\"Big\"\" one\",60").plates
  expect plates.map(plate => plate.name) == ["2\" flat", "\"Big\" one"]
  expect read(write(plates)).plates == plates
}

test "a name that's all in quotes keeps them" {
  plates = [Plate { name: `"Big"`, radius: 60 }]
  expect read(write(plates)).plates == plates
}

test "byte-order marks are dropped wherever they are, and a line may end in CR" {
  expect plates_in("\u{feff}\u{feff}\u{feff}\u{feff};0.001\r\u{feff}B;2")
    == ["0.001=0.001", "B=2.000"]
}

test "a line that doesn't line up with its headings is refused" {
  reading = read(
    each(
      "Name,Radius\nA1,19,05",
      "Name,Radius,Notes\nA1,19,05,",
      "Name,Radius\nA1;19,05",
      "Name Radius Diameter\nOld 7 25.4 80",
      "Plate no. Radius Diameter\nA1 25.4 80",
    )
  )
  expect reading.plates == []
  expect reading.problems is [problem] and problem.starts_with("Line 2: ")
}

test "a line is split as its headings are" {
  expect plates_in("Name,Radius,Notes\nA1,25.4,recoated; 2019") == ["A1=25.400"]
  expect plates_in("Name Radius\nA1 19,05") == ["A1=19.050"]
  expect plates_in("Radius,Name\n20,A1\n30") == ["A1=20.000", "30.000=30.000"]
  expect plates_in("Radius\n19,05") == ["19.050=19.050"]
}

test "a line can be typed with spaces, under a table that was pasted" {
  expect plates_in("Name\tRadius\nA1\t20\t\nA2 30") == ["A1=20.000", "A2=30.000"]
  expect plates_in("Name Radius (mm)\nA1 20\nOld one\t30") == ["A1=20.000", "Old one=30.000"]
}

test "the radius comes from the column that has it in millimetres" {
  expect plates_in("Name,Radius (in),Radius (mm)\nA1,1,25.4") == ["A1=25.400"]
  expect plates_in("Name,Radius tolerance,Radius\nA1,0.01,25.4") == ["A1=25.400"]
  expect read("Name,Radius (in)\nA1,1")
    == PlateList { problems: ["Line 1: lengths have to be in mm, and “Radius (in)” isn’t."] }
}

test "a radius whose heading names millimetres is read, however they're spelled" {
  heading = each("Radius in millimetres", "Radius (millimeters)", "Radius [mm]")
  expect plates_in("Name,{heading},Weight (g)\nA,25.4,80") == ["A=25.400"]
}

test "a radius in any other unit is refused, with its heading" {
  heading = each(
    "Radius (centimetres)",
    "Radius in meters",
    "Radius microns",
    "Radius (ins)",
    "Radius (\u{2033})",
    "Radius ”",
    "Radius [ft]",
  )
  expect read("Name,{heading}\nA,25.4")
    == PlateList { problems: ["Line 1: lengths have to be in mm, and “{heading}” isn’t."] }
}

test "the words of one heading aren't taken for several headings" {
  expect plates_in("Radius of curvature\n25.4") == ["25.400=25.400"]
  expect plates_in("Name Radius Tolerance\nA1 25.4 0.01") == ["A1=25.400"]
  expect read(each("Radius tolerance\n0.01", "Name Radius tolerance\nA1\t0.01"))
    == PlateList { problems: ["Line 1: the headings need Radius. A tolerance doesn’t count."] }
}

test "a unit after a comma is the radius's, if it has no column" {
  expect plates_in("Radius, mm\n25.4") == ["25.400=25.400"]
  expect plates_in("Name,Radius,Weight (g)\nA1,25.4") == ["A1=25.400"]
  expect read("Radius, cm\n2.54")
    == PlateList { problems: ["Line 1: lengths have to be in mm, and “Radius, cm” isn’t."] }
}

test "a name's heading may have tol in it" {
  expect plates_in("Radius,Side,Plate (Bristol)\n25.4,CX,A1") == ["A1=25.400"]
}

test "a comma that may mark thousands is refused beside a decimal point" {
  reading = read("Name,Radius\nA1,914.4\nA2,\"1,250\"")
  expect reading.plates.map(plate => plate.name) == ["A1"]
  expect reading.problems == [
    "Line 3: the comma in “1,250” may mark thousands, since another length has a decimal point. Leave it out, or make it a point.",
  ]
}

test "any other comma is a decimal one" {
  expect plates_in("Name;Radius\nA1;25,400\nA2;1,250") == ["A2=1.250", "A1=25.400"]
  expect plates_in("Name;Radius\nA1;25.4\nA2;19,05") == ["A2=19.050", "A1=25.400"]
}

fn ignored_in(text: Str) -> List<Text> { read(text).ignored }

test ignored_in {
  "Side,Radius,Notes,Name\nCX,25.4,,A" => ["Side", "Notes"]
  "Name,Plate no.,Radius (in),Radius (mm)\nA,1,1,25.4" => ["Plate no.", "Radius (in)"]
  "Plate,,Radius,\nA,x,25.4,y"         => []
  "ID,Radius,Diameter\nA,25.4,10"      => ["Diameter"]
  "Radius\n25.4"                       => []
  "A 25.4"                             => []
}
