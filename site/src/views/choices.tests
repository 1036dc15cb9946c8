// The figures in the page's tests were worked out by a separate program, with ray-transfer matrices
// for the focal length and Newton's method to refocus.
import test_tabs { BrowserTab, css, open_tab, role, wait }
import ../testing/buttons
import ../testing/screen { radii }
import ../testing/steps { accept }
import ../testing/tabs { all_on_rack_tab, doublet_tab, shared_plate_tab, two_free_tab }

with test_tabs

test "the best plate for each surface is listed, with the least effect first" {
  tab = open_tab("/")
  expect tab.texts(css(".choice .summary")) == [
    "Surface 4 to plate A8 R 20.320 · effect 0.060 mm",
    "Surface 2 to plate D8 R 457.200 · effect 0.118 mm",
    "Surface 5 to plate C6 R 81.280 · effect 0.301 mm",
    "Surface 6 to plate A6 R 18.288 · effect 0.415 mm",
    "Surfaces 1 and 3 to a new plate R 22.113 · effect 0.415 mm",
    "Surface 3 to plate A10 R 22.860 · effect 1.085 mm",
    // Plate A9 has less effect on this surface, but it leaves too thin an edge.
    "Surface 1 to plate A10 R 22.860 · effect 2.029 mm",
  ]
  expect tab.texts(css(".choice:last-child .outcome"))
    == ["Focal 50.021 Back focus 43.249 Edge 1.479 Blur 6.7 µm Field blur 12.9 µm"]
}

test "accepting a plate changes the choices that remain" {
  tab = open_tab("/")
  accept(tab, "Surface 1 to plate A10")
  expect tab.texts(css(".choice .summary")) == [
    "Surface 2 to plate D8 R 457.200 · effect 0.118 mm",
    "Surface 4 to plate A8 R 20.320 · effect 0.353 mm",
    "Surface 5 to plate C6 R 81.280 · effect 0.358 mm",
    "Surface 6 to plate A6 R 18.288 · effect 0.732 mm",
    "Surface 3 to plate A10 R 22.860 · effect 0.767 mm",
  ]
  expect tab.is_visible("Back focus 43.249 mm")
}

test "a substitution that loses the focal length says so, and can't be accepted" {
  tab = two_free_tab()
  expect tab.texts(css(".refused h3")) == ["Surfaces 1 and 3 to a new plate"]
  expect tab.texts(css(".reason")) == ["Focal length 50.376 mm, outside 49.772 to 50.272 mm."]
  expect tab.count(css(".refused button")) == 0
}

test "a double click accepts only one plate" {
  tab = open_tab("/")
  pressed = tab.bounding_box(buttons.accept("Surface 4 to plate A8"))
  tab.double_click(buttons.accept("Surface 4 to plate A8"))
  expect tab.bounding_box(buttons.accept("Surface 2 to plate D8")).overlaps(pressed)
  expect tab.count(css(".choice")) == 6
}

test "picking a surface lists all its plates, and says why one is refused" {
  tab = open_tab("/")
  tab.click(buttons.plates_for(1))
  expect tab.count(css(".choice")) == 7
  expect tab.texts(css(".choice h3"))
    .all(title => title.starts_with("Surface 1 to") or title.starts_with("Surfaces 1 and"))
  expect tab.texts(css(".refused h3")).first() == "Surface 1 to plate A9"
  expect tab.texts(css(".reason")).first() == "Edge 1–2 is 1.418 mm, under the 1.450 mm limit."
  expect tab.count(css(".refused button")) == 0
  tab.click(buttons.show_all)
  expect tab.is_visible("Best substitution for each surface")
}

test "a surface can be picked in the drawing, and is let go once it has a plate" {
  tab = open_tab("/")
  tab.click(css(".face text", text: "4"))
  expect tab.texts(css("#choices-title")) == ["Plates for surface 4"]
  accept(tab, "Surface 4 to plate A8")
  expect tab.is_disabled(buttons.plates_for(4))
  tab.click(buttons.release(4))
  expect tab.texts(css("#choices-title")) == ["Best substitution for each surface"]
}

test "pointing at a substitution shows where the free curves would go, and changes nothing" {
  tab = open_tab("/")
  accept(tab, "Surface 4 to plate A8")
  tab.hover(buttons.accept("Surface 2 to plate D8"))
  expect tab.texts(css(".plate-status"))
    == ["→ 22.007", "→ -457.200", "→ -22.218", "A8 Release", "→ 79.677", "→ -18.387"]
  expect tab.texts(css(".face.highlighted")) == ["2"]
  expect radii(tab).first() == "22.021"
  tab.hover(css("h1"))
  expect tab.count(css(".foreseen, .ghost-dot, .highlighted")) == 0
}

test "when every curve has a plate, the list says so" {
  tab = all_on_rack_tab()
  expect tab.has_text(css(".choices .empty"), "Every curve has its plate.")
}

test "each plate shows the rings that it would make on its surface" {
  tab = open_tab("/")

  // The sags of 79.684 and 81.28 differ by 5.23 µm at a height of 6.5 mm.
  expect tab.attribute(css(".choice:nth-child(3) figure"), "data-tip")
    == "The plate would show 19 fringes on the surface as it is now"
  expect tab.count(css(".choice:nth-child(3) circle")) == 3

  // That surface then moves to 79.419, and the gap grows to 6.12 µm.
  accept(tab, "Surface 1 to plate A10")
  expect tab.attribute(css(".choice:nth-child(3) figure"), "data-tip")
    == "The plate would show 22 fringes on the surface as it is now"
}

test "a plate that spoils the sharpness is pointed out" {
  tab = open_tab("/")
  expect tab.texts(css(".soft")) == ["Field blur 18.0 µm", "Blur 6.7 µm"]
}

// The blurs that are marked on an acceptable offer.
fn marked_blurs(tab: BrowserTab, offer: Str) -> List<Text> {
  tab.texts(css(".choice:has([aria-label='{buttons.accept(offer)}']) .soft"))
}

test "so is one that spoils it only in the field" {
  tab = open_tab("/")
  tab.click(buttons.plates_for(4))
  expect marked_blurs(tab, "Surface 4 to plate A9").has("Field blur 27.1 µm")
  expect marked_blurs(tab, "Surface 4 to plate A8") == []
}

test "when no plate that's left is acceptable, the list says what to do" {
  tab = shared_plate_tab()
  expect tab.count(css(".dead-end")) == 0
  accept(tab, "Surface 5 to plate C6")
  expect tab.has_text(css(".dead-end"), "Order what remains, or release a surface")
  expect tab.texts(css(".reason")) == ["Focal length 50.375 mm, outside 49.772 to 50.272 mm."]
}

test "the keyboard finds a plate's fringes, and where a refused one would take the curves" {
  tab = open_tab("/")
  tab.focus(buttons.accept("Surface 2 to plate D8"))
  tab.press("tab")
  wait(1s)
  expect tab.texts(role(:tooltip))
    == ["The plate would show 19 fringes on the surface as it is now"]

  tab.click(buttons.plates_for(1))
  tab.focus(css(".choice:not(.refused):has(+ .refused) button"))

  // Both of that offer's blurs are marked, so the focus stops at each on the way.
  for _ in 0..3 { tab.press("tab") }
  expect tab.texts(css(".foreseen")).first() == "→ 21.430"
}

test "an offer that saves a plate shows the lower count, unmarked" {
  tab = open_tab("/")
  expect tab.texts(css(".cost")) == List.filled(7, Text("5 plates left to make"))
  expect tab.count(css(".dearer")) == 0
}

test "an offer that would move free curves off their plates is marked, and keeps its place" {
  tab = doublet_tab()
  expect tab.texts(css("#plate-gauge .figure")) == ["1"]
  expect tab.texts(css(".choice h3, .cost")) == [
    "Surface 1 to plate C1", "1 plate left to make",
    "Surface 2 to plate B4", "1 plate left to make",
    "Surface 3 to plate B5", "1 plate left to make",
    "Surface 4 to plate D2", "3 plates left to make, 2 more than now",
  ]
  expect tab.texts(css(".choice:has(.dearer) h3")) == ["Surface 4 to plate D2"]
  accept(tab, "Surface 4 to plate D2")
  expect tab.texts(css("#plate-gauge .figure")) == ["3"]
}
