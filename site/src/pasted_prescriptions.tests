// The page fits the lens that was pasted, or says why it can't.
import test_tabs { BrowserTab, css, open_tab }
import ./testing/buttons
import ./testing/screen { accepted_plates, focal_length, problems, radii, revised_rows, verdict }
import ./testing/steps { accept, paste_prescription, retry_prescription }
import ./testing/tabs { lens_tab, pasted_tab }

with test_tabs

test "a pasted prescription replaces the surfaces and their plates" {
  tab = open_tab("/")
  accept(tab, "Surface 2 to plate D8")
  tab.click(buttons.edit_design)
  paste_prescription(tab, ["62.8 4"])
  expect tab.is_visible("Line 1: give a radius, a thickness, a glass and a diameter.")
  retry_prescription(tab, ["62.8 4 N-BK7 20", "-45.7 2.5 SF5 20", "-128.2 97 air 20"])
  expect verdict(tab) == "Focal length 100.130 mm."
  tab.click(buttons.save_design)
  expect radii(tab) == ["62.800", "-45.700", "-128.200"]
  expect accepted_plates(tab) == []
}

test "a paste keeps the beam, field angle, pupil and limits, and the editor then says so" {
  tab = pasted_tab(["-51.68 2"])
  expect tab.count(css(".reminder")) == 0

  retry_prescription(tab, ["-51.68 2 N-BK7 20", "flat 0 air 20"])
  expect tab.texts(css(".reminder")) == [
    "The beam, field angle, pupil and limits are still the earlier design’s, unless you’ve changed them. Check them for this lens.",
  ]

  tab.click(buttons.save_design)
  tab.click(buttons.edit_design)
  kept: List<Text> = [
    "Beam, mm", "Field angle, °", "Entrance pupil, mm", "Focal length ± %", "Thinnest edge",
  ]
  expect kept.map(label => tab.value(label)) == ["10", "20", "11.5", "0.5", "1.45"]
  expect tab.count(css(".reminder")) == 0
}

const cemented_triplet: List<Text> = [
  "Radius,Thickness,Glass,Refractive index,Diameter",
  "40,6,N-BK7,1.5168,20",
  "-30,2,,1.7,20",
  "30,6,N-BK7,1.5168,20",
  "-40,,,,20",
]

const with_tolerances: List<Text> = [
  "Radius of curvature,Radius tolerance,Thickness,Glass,Semi-diameter,Diameter tolerance",
  "62.8,0.05,4,N-BK7,12.7,0.1",
  "-45.7,0.05,2.5,SF5,12.7,0.1",
  "-128.2,0.05,,air,12.7,0.1",
]

test "a glass that has only an index, under Refractive index, isn't taken for air" {
  tab = lens_tab(cemented_triplet)
  expect focal_length(tab) == "74.279 mm"
  expect revised_rows(tab)[1].starts_with("2 -30.000 2.000 Glass 1.70000 20.000")
}

test "the indices under nd override the catalogue's" {
  tab = lens_tab([
    "Radius,Thickness,Glass,nd,Diameter",
    "62.8,5,N-BK7,1.50663,25.4",
    "-45.7,2.5,SF5,1.65104,25.4",
    "-128.2,,air,,25.4",
  ])
  expect focal_length(tab) == "101.051 mm"
}

test "a prescription's tolerances aren't its lengths, so a thin edge still stops the offers" {
  tab = lens_tab(with_tolerances)
  expect focal_length(tab) == "100.130 mm"
  expect revised_rows(tab).count(row => row.contains(" 25.400 ")) == 3
  expect tab.is_visible(
    "This lens is out of limits. Edge 1–2 is 0.902 mm, under the 1.450 mm limit."
  )
  expect tab.count(css(".choice")) == 3 and tab.count(css(".choice button")) == 0
}

test "a prescription that has only a tolerance for its diameters is refused" {
  tab = pasted_tab([
    "Radius of curvature,Radius tolerance,Thickness,Glass,Diameter tolerance",
    "62.8,0.05,4,N-BK7,0.1",
    "-45.7,0.05,2.5,SF5,0.1",
    "-128.2,0.05,,air,0.1",
  ])
  expect problems(tab) == [
    "The headings need Radius, Thickness, Glass or Index, and Diameter. A tolerance doesn’t count.",
  ]
}

test "the editor names the columns that a prescription didn't use, until it's closed" {
  tab = pasted_tab(with_tolerances)
  tab.type("Name", "Achromat")
  expect tab.texts(css(".ignored"))
    == ["The columns Radius tolerance and Diameter tolerance are ignored."]
  tab.click(buttons.save_design)
  tab.click(buttons.edit_design)
  expect tab.count(css(".ignored")) == 0
}

const two_diameters: List<Text> = [
  "Surf,Radius,Thickness,Glass,Clear Semi-Dia,Mech Semi-Dia",
  "1,62.8,4,N-BK7,11,14",
  "2,-45.7,2.5,SF5,11,14",
  "3,-128.2,,air,11,14",
]

test "of two semi-diameters the first is read, and the other is named" {
  tab = pasted_tab(two_diameters)
  expect tab.texts(css(".ignored")) == ["The columns Surf and Mech Semi-Dia are ignored."]
  tab.click(buttons.save_design)
  expect revised_rows(tab)[0] == "1 62.800 4.000 N-BK7 1.51680 22.000 1.686 to make"
}

test "a diameter is read before a semi-diameter, and the first semi-diameter before a plainer one" {
  (headings, widths, ignored) = each(
    ("Semi-diameter,Diameter", "10,25", "Semi-diameter"),
    ("Mech Semi-Dia,Semi-Dia", "12.5,10", "Semi-Dia"),
  )

  tab = pasted_tab([
    "Radius,Thickness,Material,{headings}",
    "50,5,N-BK7,{widths}",
    "-200,,air,{widths}",
  ])
  expect tab.texts(css(".ignored")) == ["The column {ignored} is ignored."]
  tab.click(buttons.save_design)
  expect revised_rows(tab)
    == ["1 50.000 5.000 N-BK7 1.51680 25.000 3.021 to make", "2 -200.000 air 25.000 to make"]
  expect focal_length(tab) == "77.930 mm"
}

test "Refractive index is read before nd" {
  tab = pasted_tab([
    "Radius,Thickness,nd,Refractive index,Diameter",
    "50,5,1.6,1.5,25",
    "-200,,,,25",
  ])
  expect tab.texts(css(".ignored")) == ["The column nd is ignored."]
  tab.click(buttons.save_design)
  expect revised_rows(tab)[0].starts_with("1 50.000 5.000 Glass 1.50000 ")
  expect focal_length(tab) == "80.537 mm"
}

test "the columns that are named are those of the last prescription" {
  tab = pasted_tab(two_diameters)
  paste_prescription(tab, cemented_triplet)
  expect tab.count(css(".ignored")) == 0
}

fn spaced_pair(gap: Str) -> BrowserTab {
  pasted_tab([
    "Radius,Thickness,Glass,Index,Diameter",
    "60,2,N-BK7,,30",
    "30,10,{gap},16",
    "40,5,N-BK7,,30",
    "flat,,air,,30",
  ])
}

test "air that's given its index is still air, so it can't hide a thin edge" {
  tab = spaced_pair(each("air,1.00027", ",1.00027"))
  tab.click(buttons.save_design)
  expect focal_length(tab) == "183.717 mm"
  expect revised_rows(tab)[..2]
    == ["1 60.000 2.000 N-BK7 1.51680 30.000 1.181 to make", "2 30.000 10.000 air 16.000 to make"]
  expect tab.count(css(".choice")) > 0 and tab.count(css(".choice button")) == 0
  expect tab.texts(css("#to-make li")).has("R 30.000 Surface 2, Ø 16 mm or more")
}

test "air with another index is refused" {
  expect problems(spaced_pair("air,1.33"))
    == ["Line 3: air has an index from 0.999 to 1.001, so this can’t be “air 1.33”."]
}

test "the editor says how many pasted lengths will be rounded, and saves them" {
  tab = pasted_tab(["0.54425 0.08791 1.60738 0.563", "-1.53288 0 air 0.563"])
  expect tab.texts(css(".rounded")) == ["3 lengths will be rounded to 0.001 mm."]
  tab.click(buttons.save_design)
  expect revised_rows(tab)[0].starts_with("1 0.544 0.088 ")
    and revised_rows(tab)[1].starts_with("2 -1.533 ")
}

test "a pasted asphere is refused, so no spherical plate is ordered for it" {
  (heading, asphere, sphere, back) =
    each(("Conic", "-1", "0", ""), ("Type", "EVENASPH", "STANDARD", "STANDARD"))
  start = "Radius,Thickness,Glass,Diameter,{heading}\n50,5,N-BK7,25,"
  tab = pasted_tab(["{start}{asphere}", "-200,0,air,25,{back}"])
  expect problems(tab) == [
    "Line 2: “{asphere}” under {heading} makes this an asphere, which a spherical plate can’t test.",
  ]

  retry_prescription(tab, ["{start}{sphere}", "-200,0,air,25,{back}"])
  expect verdict(tab) == "Focal length 77.930 mm."
}

// Two elements, with these thicknesses in front of a stop and behind it.
fn stopped_pair(before: Str, behind: Str) -> BrowserTab {
  pasted_tab([
    "Radius,Thickness,Glass,Diameter",
    "50,5,N-BK7,25",
    "-200,{before},air,25",
    "flat,{behind},air,10",
    "80,4,F2,25",
    "flat,,air,25",
  ])
}

test "a stop is dropped, and a dash for its thickness adds nothing to the space" {
  tab = stopped_pair("3", "-")
  tab.click(buttons.save_design)
  expect radii(tab) == ["50.000", "-200.000", "80.000", "flat"] and focal_length(tab) == "49.950 mm"
  expect revised_rows(tab)[1] == "2 -200.000 3.000 air 25.000 to make"
}

test "the thicknesses on each side of a stop are added, with nothing to round" {
  tab = stopped_pair("1.1", "2.2")
  expect tab.count(css(".rounded")) == 0
  tab.click(buttons.save_design)
  expect revised_rows(tab)[1] == "2 -200.000 3.300 air 25.000 to make"
}

test "a stop whose thickness isn't a number is refused, with its line" {
  expect problems(stopped_pair("3", "x"))
    == ["Line 4: the thicknesses on each side of this plane have to be numbers."]
}

test "a lens that ends in glass, or has too many surfaces, is refused" {
  tab = pasted_tab(["50 5 N-BK7 25", "-200 3 F2 25"])
  expect problems(tab) == ["The last surface has glass behind it, so one seems to be missing."]
  retry_prescription(tab, List.filled(40, Text("50 5 F2 25")) + ["-200 0 air 25"])
  expect problems(tab) == ["A lens has from 2 to 40 surfaces, and this has 41."]
}
