import ../editing/draft { Draft }
import ../fitting { Fitting }
import ../samples
import ../sheet
import ./helpers { rows_in }

test "without headings, a line is a radius, a thickness, a glass and a diameter" {
  expect rows_in("50 4 n-bk7 25\n-40 2 1.7 25\n-120 95 25")
    == ["50|4|N-BK7|25", "-40|2|Glass 1.70000|25", "-120|95|air|25"]
  expect rows_in("50,4,1.5,25\n-40,2,1,25") == ["50|4|Glass 1.50000|25", "-40|2|air|25"]
}

test "a design program's table loses its object, stop and image, and keeps its spacing" {
  table = [
    "Surf\tRadius\tThickness\tMaterial\tClear Semi-Dia",
    "OBJ\tInfinity\tInfinity\t\t0",
    "1\t50\t4\tF2\t12.5",
    "2\tInfinity\t3.1\t\t12.5",
    "STO\tInfinity\t2.2\t\t8",
    "4\t-60\t3\tF5\t10",
    "5\t-40\t70\t\t10",
    "IMA\tInfinity\t-\t\t1",
  ]
  expect rows_in(table.join("\n"))
    == ["50|4|F2|25", "Infinity|5.3|air|25", "-60|3|F5|20", "-40|70|air|20"]
}

test "a tiny curve in air isn't dropped as if it were a stop" {
  expect rows_in("0.0004 1 air 9\n50 4 F2 25\n-50 0 air 25").size == 3
}

test "a downloaded design can be read back in" {
  warning = each(none, some(Text("OUT OF LIMITS. Edge 1–2 is 1.2 mm, under the 1.450 mm limit.")))
  for sample in samples.designs {
    rows = read(sheet.to_csv(sample.surfaces, samples.plates, warning)).rows
    expect Draft { ..Draft.of(Fitting(sample)), rows }.read().design == sample
  }
}

test "a table that can't be a lens is refused" {
  text =
    each("", "50 4 F2 25", "50 4\n-50 0", "50 4 F2 25\n-50 2 F5 25", "Radius,Glass\n50,F2\n-50,")
  expect read(text) fails Problem { .. }
}
