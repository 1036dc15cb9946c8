// The limits on the back focus and the blurs, as a designer meets them.
import test_tabs { css, open_tab }
import ./testing/buttons
import ./testing/steps { accept, set_figures }

with test_tabs

test "an offer is refused for its field blur, or for its back focus after a reload" {
  tab = open_tab("/")
  tab.click(buttons.plates_for(4))
  expect tab.is_visible(buttons.accept("Surface 4 to plate A9"))
  set_figures(tab, [("Greatest field blur, µm", "19")])
  tab.click(buttons.plates_for(4))
  expect tab.is_visible(buttons.accept("Surface 4 to plate A8"))
  expect not tab.is_visible(buttons.accept("Surface 4 to plate A9"))
  expect tab.has_text(
    css(".refused", showing: "plate A9"),
    "Field blur is 27.1 µm, over the 19 µm limit.",
  )

  set_figures(tab, [("Back focus ± mm", "0.5")])
  tab.reload()
  expect tab.texts(css("#back-focus-gauge .note, #field-gauge .note"))
    == ["42.436 ± 0.500 mm", "At most 19 µm RMS"]
  tab.click(buttons.plates_for(1))
  expect tab.has_text(
    css(".refused", showing: "plate A10"),
    "Back focus 43.249 mm, outside 41.936 to 42.936 mm.",
  )
}

test "the editor refuses an angle or a limit that makes no sense, and marks its field" {
  tab = open_tab("/")
  tab.click(buttons.edit_design)
  for (label, bad) in [
    ("Field angle, °", "0"), ("Field angle, °", "61"), ("Back focus ± mm", "0"),
    ("Greatest blur, µm", "0"), ("Greatest field blur, µm", "0"),
  ] {
    tab.type(label, bad)
    expect tab.is_disabled(buttons.save_design) and tab.attribute(label, "aria-invalid") == "true"
    tab.type(label, "19")
    expect tab.is_enabled(buttons.save_design)
  }

  tab.type("Field angle, °", "")
  expect tab.is_disabled(buttons.save_design)
  expect tab.is_visible("A greatest field blur needs a field angle.")
}

test "a lens whose blur is over its limit, or unknown, is out of limits and can't be held" {
  (beam, limit, complaint) = each(
    ("10", "3.5", "Blur is 4.1 µm, over the 3.5 µm limit."),
    ("16", "1000", "Blur is unknown, which breaks the 1000 µm limit."),
  )

  tab = open_tab("/")
  set_figures(tab, [("Beam, mm", beam), ("Greatest blur, µm", limit)])
  expect tab.is_visible("This lens is out of limits. {complaint}")
  expect tab.texts(css(".breached dt")) == ["Blur on the axis"]
  expect tab.is_disabled(buttons.hold_radii)
}

test "a back focus that a new limit leaves outside it is warned of, and can't be held" {
  tab = open_tab("/")
  accept(tab, "Surface 1 to plate A10")
  set_figures(tab, [("Back focus ± mm", "0.5")])
  expect tab.is_visible(
    "This lens is out of limits. Back focus 43.249 mm, outside 41.936 to 42.936 mm."
  )
  expect tab.texts(css(".breached dt")) == ["Back focus"]
  expect tab.is_disabled(buttons.hold_radii)
}
