import test_tabs { css, open_tab }
import ../testing/buttons
import ../testing/screen { accepted_plates, rack_plates, radii_to_make }
import ../testing/steps { accept, replace_rack, type_plates, type_table }

with test_tabs

test "the rack shows which plates the lens uses" {
  tab = open_tab("/")
  expect rack_plates(tab).size == 50
  accept(tab, "Surface 2 to plate D8")
  expect tab.texts(css(".in-use")) == ["D8 457.200"]
}

test "a new list changes the choices, and can be undone" {
  tab = open_tab("/")
  type_plates(tab, ["Exact 79.684", "Fine 18.4001"])
  expect tab.is_visible("1 radius will be rounded to 0.001 mm.")
  tab.click(buttons.save_plates(2))
  expect rack_plates(tab) == ["Fine 18.400", "Exact 79.684"]
  expect tab.texts(css(".choice .summary")).first()
    == "Surface 5 to plate Exact R 79.684 · effect 0.000 mm"
  expect tab.texts(css("#plate-gauge .figure")) == ["5"]
  tab.click(buttons.undo)
  expect rack_plates(tab).size == 50
}

test "a surface keeps its radius when its plate leaves the rack, and the plate has to be made" {
  tab = open_tab("/")
  accept(tab, "Surface 4 to plate A8")
  replace_rack(tab, [])
  expect accepted_plates(tab) == ["New plate"]
  expect radii_to_make(tab).has("R 20.320")
}

test "a list with a mistake can't be saved, and cancelling forgets it" {
  tab = open_tab("/")
  type_plates(tab, ["A 20", "B 2o"])
  expect tab.is_visible("Line 2: “2o” isn’t a radius from 0.001 to 100000 mm.")
  expect tab.is_disabled(buttons.save_plates(1))
  tab.click(buttons.cancel)
  tab.click(buttons.edit_plates)
  expect tab.is_enabled(buttons.save_plates(50))
}

test "a list can come from a file, unless that isn't text" {
  tab = open_tab("/")
  tab.add_file("plates.csv", "text/csv", "Name,Radius\nK1,22\nK2,80\n".bytes)
  tab.add_file("photo.png", "image/png", [0x89, 0xff, 0xfe])
  tab.click(buttons.edit_plates)
  tab.drop_files(css(".drop-zone"), ["photo.png"])
  expect tab.is_visible("That isn’t a text or CSV file of up to 1 MB.")
  tab.drop_files(css(".drop-zone"), ["plates.csv"])
  tab.click(buttons.save_plates(2))
  expect rack_plates(tab) == ["K1 22.000", "K2 80.000"]
}

test "the list's editor warns if another tab changes the rack meanwhile" {
  (tab, other) = (open_tab("/"), open_tab("/"))
  tab.click(buttons.edit_plates)
  replace_rack(other, ["K1 22"])
  expect tab.is_visible("Another tab has changed the plates. Saving will replace its changes.")
}

test "the list's editor names the columns that it ignores, and still saves" {
  pair = "Every plate is taken as a convex and concave pair that’s wide enough for any surface."
  tab = open_tab("/")
  type_plates(tab, ["Plate,Radius", "A,25.4"])
  expect tab.count(css("dialog .alert")) == 0
  type_table(tab, ["Plate,Radius,Side", "A,25.4,CX"])
  expect tab.texts(css("dialog .alert")) == ["The column Side is ignored. {pair}"]
  type_table(tab, ["Plate,Radius,Diameter,Side", "A,25.4,10,CX"])
  expect tab.texts(css("dialog .alert")) == ["The columns Diameter and Side are ignored. {pair}"]
  tab.click(buttons.save_plates(1))
  expect rack_plates(tab) == ["A 25.400"]
}
