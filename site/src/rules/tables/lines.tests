// Separators, and lining rows up under their headings, in both kinds of table.
import random
import ../random_lenses
import ./helpers { any_style, pick, plates_in }
import ./plate_list
import ./prescription

test "a line can be a radius, or a name and a radius with any usual separator" {
  expect plates_in("50.8\n\nA1 12.7\r\nOld one, 30\nB;20,5\nC, D\t-40\n7,60.5")
    == ["A1=12.700", "B=20.500", "Old one=30.000", "C, D=40.000", "50.800=50.800", "7=60.500"]
}

test "byte-order marks are dropped wherever they are, and a line may end in CR" {
  expect plates_in("\u{feff}\u{feff}\u{feff}\u{feff};0.001\r\u{feff}B;2")
    == ["0.001=0.001", "B=2.000"]
}

test "a line is split as its headings are" {
  expect plates_in("Name,Radius,Notes\nA1,25.4,recoated; 2019") == ["A1=25.400"]
  expect plates_in("Name Radius\nA1 19,05") == ["A1=19.050"]
  expect plates_in("Radius,Name\n20,A1\n30") == ["A1=20.000", "30.000=30.000"]
  expect plates_in("Radius\n19,05") == ["19.050=19.050"]
}

test "a line can be typed with spaces, under a table that was pasted" {
  expect plates_in("Name\tRadius\nA1\t20\t\nA2 30") == ["A1=20.000", "A2=30.000"]
  expect plates_in("Name Radius (mm)\nA1 20\nOld one\t30") == ["A1=20.000", "Old one=30.000"]
}

test "a plate's line that doesn't line up with its headings is refused" {
  reading = plate_list.read(
    each(
      "Name,Radius\nA1,19,05",
      "Name,Radius,Notes\nA1,19,05,",
      "Name,Radius\nA1;19,05",
      "Name Radius Diameter\nOld 7 25.4 80",
      "Plate no. Radius Diameter\nA1 25.4 80",
    )
  )
  expect reading.plates == []
  expect reading.problems is [problem] and problem.starts_with("Line 2: ")
}

test "a surface's line that doesn't line up with its headings is refused" {
  text = each(
    "Radius,Thickness,Glass,Diameter\n50,4,F2,25,4\n-50,0,,25,4",
    "Radius Thickness Glass Diameter Edge\n9 2 F2 4 3\n-9 2 4 3\n9 2 F2 4 3\n-9 0 air 4 3",
  )
  expect prescription.read(text) fails Problem { .. }
}

test "a plate list is read with its true radii, or refused if it isn't clear" (seed: u32) {
  var rng = random.new(seed)
  for _ in 0..20 {
    style = any_style(edit rng)
    radius = random_lenses.length(edit rng, 5.0, 900.0)
    rows: List<List<Text>> = [
      ["Name", "Radius", "Diameter", "Notes"],
      [
        pick(edit rng, ["A1", "7", "Old 7", "Smith, 2"]),
        style.number(radius),
        style.number(random_lenses.length(edit rng, 20.0, 200.0)),
        pick(edit rng, ["good", "recoated; 2019", "bay 4, 2"]),
      ],
    ]
    reading = plate_list.read(style.write(rows, edit rng))
    if style.is_clear(rows) or reading.problems.is_empty() {
      expect reading.plates.map(plate => plate.radius) == [radius]
    }
  }
}

test "a prescription is read with its true figures, or refused if it isn't clear" (seed: u32) {
  var rng = random.new(seed)
  for _ in 0..20 {
    style = any_style(edit rng)
    lens = random_lenses.any_lens(edit rng)
    var rows: List<List<Text>> = [["Radius", "Thickness", "Glass", "Diameter", "Coating"]]
    for surface in lens {
      rows.push([
        style.number(surface.radius),
        style.number(surface.thickness),
        if surface.glass is none { pick(edit rng, ["air", ""]) } else { "F2" },
        style.number(surface.diameter),
        pick(edit rng, ["2", "AR;550"]),
      ])
    }

    found = prescription.read(style.write(rows, edit rng)).rows catch _ {
      expect not style.is_clear(rows)
      continue
    }

    expect found.size == lens.size
    for at, surface in lens {
      expect figures.length(found[at].radius) == surface.radius
      expect figures.length(found[at].thickness) == surface.thickness
      expect found[at].glass == if surface.glass is none { "air" } else { "F2" }
      expect figures.length(found[at].diameter) == surface.diameter
    }
  }
}
