// The rack gets the plates that were listed, or the page says why it can't.
import test_tabs { css, open_tab }
import ./testing/buttons
import ./testing/screen { problems, rack_plates }
import ./testing/steps { type_plates, type_table }

with test_tabs

test "a list with a mistake can't be saved, and cancelling forgets it" {
  tab = open_tab("/")
  type_plates(tab, ["A 20", "B 2o"])
  expect tab.is_visible("Line 2: “2o” isn’t a radius from 0.001 to 100000 mm.")
  expect tab.is_disabled(buttons.save_plates(1))
  tab.click(buttons.cancel)
  tab.click(buttons.edit_plates)
  expect tab.is_enabled(buttons.save_plates(50))
}

test "the list's editor names the columns that it ignores, and still saves" {
  pair = "Every plate is taken as a convex and concave pair that’s wide enough for any surface."
  tab = open_tab("/")
  type_plates(tab, ["Plate,Radius", "A,25.4"])
  expect tab.count(css("dialog .alert")) == 0
  type_table(tab, ["Plate,Radius,Side", "A,25.4,CX"])
  expect tab.texts(css("dialog .alert")) == ["The column Side is ignored. {pair}"]
  type_table(tab, ["Plate,Radius,Diameter,Side", "A,25.4,10,CX"])
  expect tab.texts(css("dialog .alert")) == ["The columns Diameter and Side are ignored. {pair}"]
  tab.click(buttons.save_plates(1))
  expect rack_plates(tab) == ["A 25.400"]
}

test "a plate's tolerance isn't its radius" {
  tab = open_tab("/")
  type_plates(tab, ["Plate,Radius tolerance (mm)", "A1,0.01"])
  expect problems(tab) == ["Line 1: the headings need Radius. A tolerance doesn’t count."]
  expect tab.is_disabled(buttons.save_plates(0))
  type_table(tab, ["Plate,Radius of curvature (mm),Radius tolerance (mm)", "A1,25.4,0.01"])
  expect tab.has_text(css(".ignored"), "The column Radius tolerance (mm) is ignored.")
  tab.click(buttons.save_plates(1))
  expect rack_plates(tab) == ["A1 25.400"]
}

test "a plate's radius isn't cut at its comma, and the editor says how to write it" {
  tab = open_tab("/")
  type_plates(tab, ["A1 12.7", "D10 1,219.2"])
  expect problems(tab) == [
    "Line 2: the comma in “D10 1,219.2” may be inside a number. Put a semicolon after the name, and no comma in the radius, as in “A7;1219.2”.",
  ]
  expect tab.is_disabled(buttons.save_plates(1))
  type_table(tab, ["A1 12.7", "D10;1219.2"])
  tab.click(buttons.save_plates(2))
  expect rack_plates(tab) == ["A1 12.700", "D10 1219.200"]
}

test "four mistakes are given, and any more are counted" {
  bad: List<Text> = ["B1 x", "B2 x", "B3 x", "B4 x", "B5 x", "B6 x"]
  first_four = [2, 3, 4, 5].map(line => "Line {line}: “x” isn’t a radius from 0.001 to 100000 mm.")
  tab = open_tab("/")
  type_plates(tab, ["A 20"] + bad)
  expect problems(tab) == first_four + ["There are 2 more."]
  expect tab.is_disabled(buttons.save_plates(1))
  type_table(tab, ["A 20"] + bad[..4])
  expect problems(tab) == first_four
}
