// Holding the radii, so that a plate that has been ordered is still the one that's needed.
import test_tabs { css, open_tab }
import ./testing/buttons
import ./testing/screen { accepted_plates, radii, radii_to_make }
import ./testing/steps { accept, choose_example, copied_order, overtake }
import ./testing/tabs { doublet_tab, propped_tab, two_free_tab }

with test_tabs

const why_not = "The radii can’t be held, because the lens is out of limits."

test "held radii stay put through a reload and a release" {
  set_time_limit(120s)
  tab = two_free_tab()
  caution = "Surfaces 1 and 3 are free, so their radii may still move."
  expect radii_to_make(tab) == ["R 22.031", "R 22.200"]
  expect tab.is_visible(caution) and copied_order(tab).contains(caution)

  before = radii(tab)
  tab.click(buttons.hold_radii)
  expect radii(tab) == before and radii_to_make(tab) == ["R 22.031", "R 22.200"]
  expect not tab.screen().contains("may still move")
  expect not copied_order(tab).contains("may still move")

  tab.reload()
  tab.click(buttons.release(5))
  expect radii(tab) == ["22.031", "-457.200", "-22.200", "20.320", "81.274", "-18.288"]
  expect tab.texts(css("#may-move")) == ["Surface 5 is free, so its radius may still move."]
  expect radii_to_make(tab) == ["R 22.031", "R 22.200", "R 81.274"]
  expect tab.texts(css(".choice h3, .cost")) == ["Surface 5 to plate C6", "2 plates left to make"]
}

test "a curve is held to the rack's plate if there is one, all in one step to undo" {
  set_time_limit(120s)
  tab = doublet_tab()
  tab.click(buttons.hold_radii)
  expect accepted_plates(tab) == ["C1", "B4", "B5", "New plate"]
    and radii_to_make(tab) == ["R 150.000"]
  expect tab.is_disabled(buttons.hold_radii) and not tab.is_visible(why_not)
  tab.click(buttons.undo)
  expect tab.texts(css(".plate-status")) == ["Free", "Free", "Free", "Free"]

  tab.click(buttons.redo)
  tab.click(buttons.release(4))
  tab.click(buttons.plates_for(4))
  expect tab.texts(css(".refused h3")).first() == "Surface 4 to plate D2"
  expect tab.texts(css(".reason")).first() == "Focal length 97.198 mm, outside 96.137 to 97.103 mm."
}

test "surfaces that share a radius share a plate, whether they're held or free" {
  tab = open_tab("/")
  choose_example(tab, "Symmetrical eyepiece")
  tab.click(buttons.hold_radii)
  order: List<Text> = [
    "R 112.600 Surfaces 1 and 6, Ø 24 mm or more",
    "R 27.350 Surfaces 2 and 5, Ø 24 mm or more",
    "R 38.900 Surfaces 3 and 4, Ø 24 mm or more",
  ]
  expect accepted_plates(tab).size == 6 and tab.texts(css("#to-make li")) == order

  tab.click(buttons.release(6))
  expect accepted_plates(tab).size == 5 and tab.texts(css("#to-make li")) == order
  expect tab.texts(css(".choice .summary"))
    == ["Surface 6 to a new plate R 112.600 · effect 0.000 mm"]
}

test "a lens that's out of limits can't be held, and the page says why" {
  tab = propped_tab()
  expect tab.is_enabled(buttons.hold_radii) and not tab.is_visible(why_not)
  tab.click(buttons.release(2))
  expect tab.is_visible(
    "This lens is out of limits. Edge 1–2 is 1.447 mm, under the 1.450 mm limit."
  )
  expect tab.is_disabled(buttons.hold_radii) and tab.is_visible(why_not)
}

test "radii that another tab has just moved aren't held unseen" {
  (tab, other) = (open_tab("/"), open_tab("/", browser: "other"))
  accept(other, "Surface 4 to plate A8")
  overtake(tab, other)
  tab.click(buttons.hold_radii)
  expect accepted_plates(tab) == ["A8"] and radii(tab) == radii(other)
  expect tab.is_visible("Another tab has changed the job. Check the radii again.")
}

test "the keyboard can hold the radii, and undo that" {
  tab = open_tab("/")
  tab.press_in(buttons.hold_radii, "enter")
  expect accepted_plates(tab).size == 6
  tab.press("ctrl+z")
  expect accepted_plates(tab) == []
}
