import test_tabs { css, open_tab, role, wait }
import ../testing/buttons
import ../testing/screen { accepted_plates, problems, radii, revised_rows, verdict }
import ../testing/steps {
  accept, copied_order, paste_prescription, retry_prescription, set_figures, type_figures,
}
import ../testing/tabs { pasted_tab }

with test_tabs

test "a designer can turn the example into a lens of her own" {
  tab = open_tab("/")
  tab.click(buttons.edit_design)
  for number in reverse 3..=6 { tab.click(buttons.remove(number)) }
  expect tab.is_disabled(buttons.remove(1))
  tab.type("Name", "Magnifier")
  tab.type("Radius 1", "51")
  tab.type("Radius 2", "flat")
  tab.type("Glass 1", "1.5")
  expect verdict(tab) == "Focal length 102.000 mm."
  tab.click(buttons.save_design)
  expect revised_rows(tab)
    == ["1 51.000 3.259 Glass 1.50000 17.000 2.546 to make", "2 flat air 17.000 flat"]
  expect tab.texts(css(".choice .summary")) == ["Surface 1 to plate B12 R 50.800 · effect 0.400 mm"]
  expect tab.texts(css(".hold")).last() == "None needed"
  tab.click(buttons.undo)
  expect tab.is_visible("Cooke triplet")
}

test "an accepted surface keeps its plate's radius through a change to the design" {
  tab = open_tab("/")
  accept(tab, "Surface 4 to plate A8")
  tab.click(buttons.edit_design)
  expect tab.is_disabled("Radius 4") and tab.is_enabled("Radius 3")
  tab.type("Thickness 2", "7")
  tab.click(buttons.insert_after(1))
  tab.type("Glass 2", "N-BK")
  tab.click(css("[role=option]", text: "N-BK7 1.51680"))
  tab.click(buttons.save_design)
  expect radii(tab)[4] == "20.320"
  expect tab.texts(css(".face[data-standing=rack]")) == ["5"]
}

test "the keyboard finds why a radius is locked" {
  tab = open_tab("/")
  accept(tab, "Surface 4 to plate A8")
  tab.click(buttons.edit_design)
  tab.press_in(buttons.remove(3), "tab")
  wait(1s)
  expect tab.texts(role(:tooltip))
    == ["Held to a plate of 20.320. Release it to change its radius."]
}

test "the first and the last surface keep their plates as rows come and go around them" {
  tab = open_tab("/")
  accept(tab, "Surface 6 to plate A6")
  accept(tab, "Surface 1 to plate A10")
  tab.click(buttons.edit_design)
  tab.click(buttons.add_element)
  tab.click(buttons.insert_after(1))
  tab.type("Glass 2", "1.5")
  tab.click(buttons.remove(5))
  tab.click(buttons.remove(4))
  expect [1, 2, 3, 4, 5, 6, 7].filter(number => tab.is_disabled("Radius {number}")) == [1, 5]
  tab.click(buttons.save_design)
  tab.reload()
  expect tab.texts(css(".face[data-standing=rack]")) == ["1", "5"]
  now = radii(tab)
  expect (now[0], now[4]) == ("22.860", "-18.288")
}

test "a tighter limit refuses plates that were acceptable" {
  tab = open_tab("/")
  set_figures(tab, [("Thinnest edge", "1.468"), ("Thickest edge", "2.453")])
  expect tab.texts(css(".reason")).has("Edge 3–4 is 2.455 mm, over the 2.453 mm limit.")
  tab.click(buttons.plates_for(5))
  expect tab.texts(css(".reason")).has("Edge 1–2 is 1.466 mm, under the 1.468 mm limit.")
}

test "a design that's out of its own limits can be saved, and the page and the order say so" {
  tab = open_tab("/")
  set_figures(tab, [("Thickness 1", "3")])
  complaint = "Edge 1–2 is 1.210 mm, under the 1.450 mm limit."
  expect tab.is_visible("This lens is out of limits. {complaint}")
  expect tab.count(css("#edge-gauge.breached")) == 1
    and tab.count(css("#focal-gauge.breached")) == 0
  expect tab.count(css(".choice button")) == 0
  expect tab.has_text(css(".dead-end"), "Edit the design, or release a surface.")
  expect copied_order(tab).contains("OUT OF LIMITS. {complaint}")
}

test "a plate that would make two elements meet around a third is refused" {
  // As drawn, the two hollow faces are 0.01 mm apart at their rims.
  tab = pasted_tab([
    "flat 3 1.5 48", "26 13 48", "flat 6 1.5 8", "flat 13.01 8", "-26 3 1.5 48", "flat 0 48",
  ])
  tab.type("Focal length ± %", "10")
  tab.click(buttons.save_design)
  tab.click(buttons.plates_for(2))
  expect tab.is_visible(buttons.accept("Surfaces 2 and 5 to plate A13"))
  expect tab.texts(css(".refused h3")).first() == "Surfaces 2 and 5 to plate A12"
  expect tab.texts(css(".reason")).first() == "Surfaces 2 and 5 run into each other."
}

test "a half-filled design can't be saved, and Escape leaves the job alone" {
  tab = open_tab("/")
  tab.click(buttons.edit_design)
  tab.click(buttons.add_element)
  tab.type("Diameter 8", "")
  expect verdict(tab) == "Surface 8 needs a diameter from 0.001 to 10000 mm."
  expect tab.attribute("Diameter 8", "aria-invalid") == "true"
  tab.press_in("Diameter 8", "enter")
  expect tab.is_disabled(buttons.save_design)
  tab.press("escape")
  tab.click(buttons.discard)
  expect tab.count(css("dialog")) == 0 and tab.is_disabled(buttons.undo)
}

test "the editor warns if another tab changes the job meanwhile" {
  (tab, other) = (open_tab("/"), open_tab("/"))
  warning = "Another tab has changed this job. Saving will replace its changes."
  tab.click(buttons.edit_design)
  expect not tab.is_visible(warning)
  accept(other, "Surface 4 to plate A8")
  expect tab.is_visible(warning)
}

test "a pasted prescription replaces the surfaces and their plates" {
  tab = open_tab("/")
  accept(tab, "Surface 2 to plate D8")
  tab.click(buttons.edit_design)
  paste_prescription(tab, ["62.8 4"])
  expect tab.is_visible("Line 1: give a radius, a thickness, a glass and a diameter.")
  retry_prescription(tab, ["62.8 4 N-BK7 20", "-45.7 2.5 SF5 20", "-128.2 97 air 20"])
  expect verdict(tab) == "Focal length 100.130 mm."
  tab.click(buttons.save_design)
  expect radii(tab) == ["62.800", "-45.700", "-128.200"]
  expect accepted_plates(tab) == []
}

test "a paste keeps the beam, field angle, pupil and limits, and the editor then says so" {
  tab = pasted_tab(["-51.68 2"])
  expect tab.count(css(".reminder")) == 0

  retry_prescription(tab, ["-51.68 2 N-BK7 20", "flat 0 air 20"])
  expect tab.texts(css(".reminder")) == [
    "The beam, field angle, pupil and limits are still the earlier design’s, unless you’ve changed them. Check them for this lens.",
  ]

  tab.click(buttons.save_design)
  tab.click(buttons.edit_design)
  kept: List<Text> = [
    "Beam, mm", "Field angle, °", "Entrance pupil, mm", "Focal length ± %", "Thinnest edge",
  ]
  expect kept.map(label => tab.value(label)) == ["10", "20", "11.5", "0.5", "1.45"]
  expect tab.count(css(".reminder")) == 0
}

test "a second Escape at the list of glasses doesn't throw the design away" {
  tab = open_tab("/")
  type_figures(tab, [("Radius 1", "25"), ("Glass 1", "F2")])
  tab.press("escape")
  tab.press("escape")
  expect tab.is_visible("Discard your changes?")
  tab.click(buttons.keep_editing)
  expect tab.value("Radius 1") == "25"
}

test "a pasted asphere is refused, so no spherical plate is ordered for it" {
  (heading, asphere, sphere, back) =
    each(("Conic", "-1", "0", ""), ("Type", "EVENASPH", "STANDARD", "STANDARD"))
  start = "Radius,Thickness,Glass,Diameter,{heading}\n50,5,N-BK7,25,"
  tab = pasted_tab(["{start}{asphere}", "-200,0,air,25,{back}"])
  expect problems(tab) == [
    "Line 2: “{asphere}” under {heading} makes this an asphere, which a spherical plate can’t test.",
  ]

  retry_prescription(tab, ["{start}{sphere}", "-200,0,air,25,{back}"])
  expect verdict(tab) == "Focal length 77.930 mm."
}
