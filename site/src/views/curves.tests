import test_tabs { css, open_tab }
import ../testing/buttons
import ../testing/screen { accepted_plates, radii }
import ../testing/steps { accept }

with test_tabs

test "an accepted surface takes its plate's radius, and the free curves move" {
  tab = open_tab("/")
  accept(tab, "Surface 1 to plate A10")
  expect tab.texts(css(".curves .drawn"))
    == ["22.014", "-435.760", "-22.213", "20.292", "79.684", "-18.395"]
  expect radii(tab) == ["22.860", "-435.525", "-22.404", "20.485", "79.419", "-18.110"]
  expect tab.texts(css(".plate-status")) == ["A10 Release", "Free", "Free", "Free", "Free", "Free"]
}

test "accepted surfaces stay put while later plates are accepted and released" {
  tab = open_tab("/")
  accept(tab, "Surfaces 1 and 3 to a new plate")
  accept(tab, "Surface 4 to plate A8")
  accept(tab, "Surface 6 to plate A6")
  accept(tab, "Surface 2 to plate D8")
  tab.click(buttons.release(6))
  expect radii(tab) == ["22.113", "-457.200", "-22.113", "20.320", "79.578", "-18.280"]
  expect accepted_plates(tab) == ["New plate", "D8", "New plate", "A8"]
  expect tab.texts(css(".face[data-standing=new]")) == ["1", "3"]
  expect tab.texts(css(".face[data-standing=rack]")) == ["2", "4"]
}

test "a surface's dot moves along its ruler to its plate" {
  tab = open_tab("/")
  ruler = "tr:has([data-surface='1']) .ruler"
  expect tab.texts(css(".curves th")).has("Plates ± 8%")
  expect tab.texts(css("{ruler} .tick")) == ["A8", "A9", "A10"]
  expect tab.attribute(css("{ruler} .dot"), "style") == "left: 50%;"
  tab.hover(buttons.accept("Surface 1 to plate A10"))
  expect tab.attribute(css("{ruler} .ghost-dot"), "style") == "left: 74%;"
  accept(tab, "Surface 1 to plate A10")

  // 22.860 is 3.84% more than 22.014, and the ruler is 16% wide.
  expect tab.attribute(css("{ruler} .dot"), "style") == "left: 74%;"
  expect tab.attribute(css("{ruler} .tick", text: "A10"), "style") == "left: 74%;"
}
