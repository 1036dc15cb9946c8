import test_tabs { css, open_tab }
import ../testing/buttons
import ../testing/steps { accept, set_figures }
import ../testing/tabs { all_on_rack_tab }

with test_tabs

test "the gauges start at the drawn design's figures" {
  tab = open_tab("/")
  expect tab.texts(css(".figure"))
    == ["6", "50.022 mm", "42.436 mm", "1.469 mm", "4.1 µm", "11.8 µm"]
  expect tab.texts(css(".gauges .note")) == [
    "6 as drawn",
    "50.022 ± 0.250 mm",
    "42.436 mm as drawn",
    "At least 1.450 mm",
    "4.1 µm RMS as drawn",
    "11.8 µm RMS as drawn",
  ]
  expect tab.attribute(css("#focal-gauge .band"), "style") == "left: 25%; right: 25%;"
  expect tab.count(css("#edge-gauge .needle")) == 3

  // The edges' scale ends 15% past the thickest one, which is 2.451 mm.
  expect tab.attribute(css("#edge-gauge .band"), "style") == "left: 51.4%; right: 0%;"
}

test "the gauges follow the revised lens" {
  tab = open_tab("/")
  accept(tab, "Surface 1 to plate A10")
  expect tab.texts(css(".figure"))
    == ["5", "50.021 mm", "43.249 mm", "1.479 mm", "6.7 µm", "12.9 µm"]
  expect tab.texts(css("#plate-gauge .note, #blur-gauge .note"))
    == ["6 as drawn", "4.1 µm RMS as drawn"]
  expect tab.count(css(".discs .saved")) == 1
  expect tab.attribute(css("#focal-gauge .needle"), "style") == "left: 49.9%;"
}

test "two surfaces on one new plate count once" {
  tab = open_tab("/")
  accept(tab, "Surfaces 1 and 3 to a new plate")
  expect tab.texts(css("#plate-gauge .figure")) == ["5"]
}

test "the focal gauge warns when a tighter tolerance leaves the fitted lens outside it" {
  tab = all_on_rack_tab()
  expect tab.count(css(".breached")) == 0
  set_figures(tab, [("Focal length ± %", "0.4")])
  expect tab.texts(css(".breached .figure")) == ["49.775 mm"]
}

test "the field blur follows the pupil, and isn't shown without an angle" {
  tab = open_tab("/")
  tab.click(buttons.edit_design)
  expect (tab.value("Field angle, °"), tab.value("Entrance pupil, mm")) == ("20", "11.5")
  tab.type("Entrance pupil, mm", "")
  tab.click(buttons.save_design)
  expect tab.texts(css("#field-gauge :is(dt, .figure)")) == ["Field blur at 20°", "159.6 µm"]

  set_figures(tab, [("Field angle, °", "")])
  expect not tab.screen().contains("Field blur")
}
