// The limits on the glass, the back focus and the blurs, as a designer meets them.
import test_tabs { css, open_tab }
import ./testing/buttons
import ./testing/steps { accept, copied_order, set_figures }
import ./testing/tabs { lens_tab, pasted_tab }

with test_tabs

test "a tighter limit refuses plates that were acceptable" {
  tab = open_tab("/")
  set_figures(tab, [("Thinnest edge", "1.468"), ("Thickest edge", "2.453")])
  expect tab.texts(css(".reason")).has("Edge 3–4 is 2.455 mm, over the 2.453 mm limit.")
  tab.click(buttons.plates_for(5))
  expect tab.texts(css(".reason")).has("Edge 1–2 is 1.466 mm, under the 1.468 mm limit.")
}

test "a design that's out of its own limits can be saved, and the page and the order say so" {
  tab = open_tab("/")
  set_figures(tab, [("Thickness 1", "3")])
  complaint = "Edge 1–2 is 1.210 mm, under the 1.450 mm limit."
  expect tab.is_visible("This lens is out of limits. {complaint}")
  expect tab.count(css("#edge-gauge.breached")) == 1
    and tab.count(css("#focal-gauge.breached")) == 0
  expect tab.count(css(".choice button")) == 0
  expect tab.has_text(css(".dead-end"), "Edit the design, or release a surface.")
  expect copied_order(tab).contains("OUT OF LIMITS. {complaint}")
}

test "a lens that's too steep to make can be saved, and the page says so" {
  tab = lens_tab(["9 20 N-BK7 20", "flat 0 air 20"])
  expect tab.is_visible("This lens is out of limits. Surface 1 is too steep to span its diameter.")
}

test "a plate that would make two elements meet around a third is refused" {
  // As drawn, the two hollow faces are 0.01 mm apart at their rims.
  tab = pasted_tab([
    "flat 3 1.5 48", "26 13 48", "flat 6 1.5 8", "flat 13.01 8", "-26 3 1.5 48", "flat 0 48",
  ])
  tab.type("Focal length ± %", "10")
  tab.click(buttons.save_design)
  tab.click(buttons.plates_for(2))
  expect tab.is_visible(buttons.accept("Surfaces 2 and 5 to plate A13"))
  expect tab.texts(css(".refused h3")).first() == "Surfaces 2 and 5 to plate A12"
  expect tab.texts(css(".reason")).first() == "Surfaces 2 and 5 run into each other."
}

test "an offer is refused for its field blur, or for its back focus after a reload" {
  tab = open_tab("/")
  tab.click(buttons.plates_for(4))
  expect tab.is_visible(buttons.accept("Surface 4 to plate A9"))
  set_figures(tab, [("Greatest field blur, µm", "19")])
  tab.click(buttons.plates_for(4))
  expect tab.is_visible(buttons.accept("Surface 4 to plate A8"))
  expect not tab.is_visible(buttons.accept("Surface 4 to plate A9"))
  expect tab.has_text(
    css(".refused", showing: "plate A9"),
    "Field blur is 27.1 µm, over the 19 µm limit.",
  )

  set_figures(tab, [("Back focus ± mm", "0.5")])
  tab.reload()
  expect tab.texts(css("#back-focus-gauge .note, #field-gauge .note"))
    == ["42.436 ± 0.500 mm", "At most 19 µm RMS"]
  tab.click(buttons.plates_for(1))
  expect tab.has_text(
    css(".refused", showing: "plate A10"),
    "Back focus 43.249 mm, outside 41.936 to 42.936 mm.",
  )
}

test "a lens whose blur is over its limit, or unknown, is out of limits and can't be held" {
  (beam, limit, complaint) = each(
    ("10", "3.5", "Blur is 4.1 µm, over the 3.5 µm limit."),
    ("16", "1000", "Blur is unknown, which breaks the 1000 µm limit."),
  )

  tab = open_tab("/")
  set_figures(tab, [("Beam, mm", beam), ("Greatest blur, µm", limit)])
  expect tab.is_visible("This lens is out of limits. {complaint}")
  expect tab.texts(css(".breached dt")) == ["Blur on the axis"]
  expect tab.is_disabled(buttons.hold_radii)
}

test "a back focus that a new limit leaves outside it is warned of, and can't be held" {
  tab = open_tab("/")
  accept(tab, "Surface 1 to plate A10")
  set_figures(tab, [("Back focus ± mm", "0.5")])
  expect tab.is_visible(
    "This lens is out of limits. Back focus 43.249 mm, outside 41.936 to 42.936 mm."
  )
  expect tab.texts(css(".breached dt")) == ["Back focus"]
  expect tab.is_disabled(buttons.hold_radii)
}
