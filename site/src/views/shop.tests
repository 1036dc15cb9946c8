import test_tabs { css, open_tab }
import ../testing/buttons
import ../testing/screen { accepted_plates, rack_plates, radii_to_make, search_status }
import ../testing/steps { accept, choose_example, find_sets, replace_rack, type_plates }

with test_tabs

test "the rack shows which plates the lens uses" {
  tab = open_tab("/")
  expect rack_plates(tab).size == 50
  accept(tab, "Surface 2 to plate D8")
  expect tab.texts(css(".in-use")) == ["D8 457.200"]
}

test "a new list changes the choices, and can be undone" {
  tab = open_tab("/")
  type_plates(tab, ["Exact 79.684", "Fine 18.4001"])
  expect tab.is_visible("1 radius will be rounded to 0.001 mm.")
  tab.click(buttons.save_plates(2))
  expect rack_plates(tab) == ["Fine 18.400", "Exact 79.684"]
  expect tab.texts(css(".choice .summary")).first()
    == "Surface 5 to plate Exact R 79.684 · effect 0.000 mm"
  expect tab.texts(css("#plate-gauge .figure")) == ["5"]
  tab.click(buttons.undo)
  expect rack_plates(tab).size == 50
}

test "a surface keeps its radius when its plate leaves the rack, and the plate has to be made" {
  tab = open_tab("/")
  accept(tab, "Surface 4 to plate A8")
  replace_rack(tab, [])
  expect accepted_plates(tab) == ["New plate"]
  expect radii_to_make(tab).has("R 20.320")
}

test "the list's editor warns if another tab changes the rack meanwhile" {
  (tab, other) = (open_tab("/"), open_tab("/"))
  tab.click(buttons.edit_plates)
  replace_rack(other, ["K1 22"])
  expect tab.is_visible("Another tab has changed the plates. Saving will replace its changes.")
}

test "with an empty rack, distant curves have no offer and no set" {
  tab = open_tab("/")
  choose_example(tab, "Cemented achromat")
  replace_rack(tab, [])
  expect tab.count(css(".choice")) == 0
  expect tab.is_visible("There are no plates to try. Add the shop’s plates below.")
  expect radii_to_make(tab) == ["R 62.800", "R 45.700", "R 128.200"]
  find_sets(tab)
  expect search_status(tab)
    == "The search has finished. There’s no set of nearby plates within the limits."
}

test "with an empty rack, close curves can still share a new plate" {
  tab = open_tab("/")
  replace_rack(tab, [])
  expect tab.texts(css(".choice .summary"))
    == ["Surfaces 1 and 3 to a new plate R 22.113 · effect 0.415 mm"]
}

test "of two plates of one radius, the rack shows both and the first is used" {
  tab = open_tab("/")
  replace_rack(tab, ["New 20.32", "Bay -20.320", "7,-5"])
  expect rack_plates(tab) == ["7 5.000", "New 20.320", "Bay 20.320"]
  tab.click(buttons.plates_for(4))
  expect tab.texts(css(".choice h3")) == ["Surface 4 to plate New", "Surface 4 to plate 7"]
  accept(tab, "Surface 4 to plate New")
  expect tab.texts(css("#in-stock li")) == ["R 20.320 Surface 4, plate New"]
  expect radii_to_make(tab).size == 5 and tab.texts(css("#plate-gauge .figure")) == ["5"]
}
