import test_tabs { BrowserTab, css, open_tab, role, wait }
import ../testing/buttons
import ../testing/screen { focal_length, radii, revised_rows, verdict }
import ../testing/steps { accept, type_figures }

with test_tabs

test "a designer can turn the example into a lens of her own" {
  tab = open_tab("/")
  tab.click(buttons.edit_design)
  for number in reverse 3..=6 { tab.click(buttons.remove(number)) }
  expect tab.is_disabled(buttons.remove(1))
  tab.type("Name", "Magnifier")
  tab.type("Radius 1", "51")
  tab.type("Radius 2", "flat")
  tab.type("Glass 1", "1.5")
  expect verdict(tab) == "Focal length 102.000 mm."
  tab.click(buttons.save_design)
  expect revised_rows(tab)
    == ["1 51.000 3.259 Glass 1.50000 17.000 2.546 to make", "2 flat air 17.000 flat"]
  expect tab.texts(css(".choice .summary")) == ["Surface 1 to plate B12 R 50.800 · effect 0.400 mm"]
  expect tab.texts(css(".plate-status")).last() == "None needed"
  tab.click(buttons.undo)
  expect tab.is_visible("Cooke triplet")
}

test "an accepted surface keeps its plate's radius through a change to the design" {
  tab = open_tab("/")
  accept(tab, "Surface 4 to plate A8")
  tab.click(buttons.edit_design)
  expect tab.is_disabled("Radius 4") and tab.is_enabled("Radius 3")
  tab.type("Thickness 2", "7")
  tab.click(buttons.insert_after(1))
  tab.type("Glass 2", "N-BK")
  tab.click(css("[role=option]", text: "N-BK7 1.51680"))
  tab.click(buttons.save_design)
  expect radii(tab)[4] == "20.320"
  expect tab.texts(css(".face[data-standing=rack]")) == ["5"]
}

test "the keyboard finds why a radius is locked" {
  tab = open_tab("/")
  accept(tab, "Surface 4 to plate A8")
  tab.click(buttons.edit_design)
  tab.press_in(buttons.remove(3), "tab")
  wait(1s)
  expect tab.texts(role(:tooltip))
    == ["Held to a plate of 20.320. Release it to change its radius."]
}

test "the first and the last surface keep their plates as rows come and go around them" {
  tab = open_tab("/")
  accept(tab, "Surface 6 to plate A6")
  accept(tab, "Surface 1 to plate A10")
  tab.click(buttons.edit_design)
  tab.click(buttons.add_element)
  tab.click(buttons.insert_after(1))
  tab.type("Glass 2", "1.5")
  tab.click(buttons.remove(5))
  tab.click(buttons.remove(4))
  expect [1, 2, 3, 4, 5, 6, 7].filter(number => tab.is_disabled("Radius {number}")) == [1, 5]
  tab.click(buttons.save_design)
  tab.reload()
  expect tab.texts(css(".face[data-standing=rack]")) == ["1", "5"]
  now = radii(tab)
  expect (now[0], now[4]) == ("22.860", "-18.288")
}

test "a half-filled design can't be saved, and Escape leaves the job alone" {
  tab = open_tab("/")
  tab.click(buttons.edit_design)
  tab.click(buttons.add_element)
  tab.type("Diameter 8", "")
  expect verdict(tab) == "Surface 8 needs a diameter from 0.001 to 10000 mm."
  expect tab.attribute("Diameter 8", "aria-invalid") == "true"
  tab.press_in("Diameter 8", "enter")
  expect tab.is_disabled(buttons.save_design)
  tab.press("escape")
  tab.click(buttons.discard)
  expect tab.count(css("dialog")) == 0 and tab.is_disabled(buttons.undo)
}

test "the editor warns if another tab changes the job meanwhile" {
  (tab, other) = (open_tab("/"), open_tab("/"))
  warning = "Another tab has changed this job. Saving will replace its changes."
  tab.click(buttons.edit_design)
  expect not tab.is_visible(warning)
  accept(other, "Surface 4 to plate A8")
  expect tab.is_visible(warning)
}

test "a second Escape at the list of glasses doesn't throw the design away" {
  tab = open_tab("/")
  type_figures(tab, [("Radius 1", "25"), ("Glass 1", "F2")])
  tab.press("escape")
  tab.press("escape")
  expect tab.is_visible("Discard your changes?")
  tab.click(buttons.keep_editing)
  expect tab.value("Radius 1") == "25"
}

fn expect_only_mistake_in(tab: BrowserTab, label: Str) {
  expect tab.attribute(label, "aria-invalid") == "true"
  expect tab.count(css("[aria-invalid=true]")) == 1 and tab.is_disabled(buttons.save_design)
}

test "a mistake marks its own field, and no other" {
  set_time_limit(120s)
  (label, entry, complaint) = each(
    ("Name", "", "Give the design a name."),
    ("Beam, mm", "0", "The beam has to be from 0.001 to 10000 mm."),
    (
      "Entrance pupil, mm",
      "near",
      "The entrance pupil has to be blank, or its distance in mm behind the first surface.",
    ),
    ("Focal length ± %", "0.005", "The tolerance has to be from 0.01 to 50%, to two places."),
    ("Thinnest edge", "-1", "The thinnest edge has to be from 0 to 10000 mm."),
    (
      "Thickest edge",
      "1.4",
      "The thickest edge has to be blank, or from the thinnest to 10000 mm.",
    ),
    ("Radius 2", "x", "Surface 2 needs a radius of up to 100000 mm, or “flat”."),
    ("Thickness 3", "-1", "Surface 3 needs a thickness from 0 to 10000 mm."),
    ("Glass 5", "cheese", "Surface 5 needs a known glass, or an index such as 1.5168."),
  )

  tab = open_tab("/")
  type_figures(tab, [(label, entry)])
  expect_only_mistake_in(tab, label)
  expect verdict(tab) == complaint
}

test "a surface's mistake is given before the beam's" {
  tab = open_tab("/")
  type_figures(tab, [("Beam, mm", "0"), ("Diameter 6", "0")])
  expect_only_mistake_in(tab, "Diameter 6")
  expect verdict(tab) == "Surface 6 needs a diameter from 0.001 to 10000 mm."
}

test "the editor refuses an angle or a limit that makes no sense, and marks its field" {
  tab = open_tab("/")
  tab.click(buttons.edit_design)
  for (label, bad) in [
    ("Field angle, °", "0"), ("Field angle, °", "61"), ("Back focus ± mm", "0"),
    ("Greatest blur, µm", "0"), ("Greatest field blur, µm", "0"),
  ] {
    tab.type(label, bad)
    expect tab.is_disabled(buttons.save_design) and tab.attribute(label, "aria-invalid") == "true"
    tab.type(label, "19")
    expect tab.is_enabled(buttons.save_design)
  }

  tab.type("Field angle, °", "")
  expect tab.is_disabled(buttons.save_design)
  expect tab.is_visible("A greatest field blur needs a field angle.")
}

test "a typed index of air leaves the lens as it was, and air with another can't be saved" {
  tab = open_tab("/")
  before = revised_rows(tab)
  type_figures(tab, [("Glass 2", "air 1.33")])
  expect tab.is_visible("Surface 2 has air with an index that isn’t from 0.999 to 1.001.")
  expect tab.is_disabled(buttons.save_design)
  tab.type("Glass 2", "1.00027")
  tab.click(buttons.save_design)
  expect focal_length(tab) == "50.022 mm" and revised_rows(tab) == before
}

test "the editor says that a typed length will be rounded, unless it would lose only zeros" {
  tab = open_tab("/")
  type_figures(tab, [("Radius 1", "22.0144")])
  expect tab.texts(css(".rounded")) == ["1 length will be rounded to 0.001 mm."]
  tab.type("Radius 1", "22.0140")
  expect tab.count(css(".rounded")) == 0
}

test "a curve isn't rounded to a flat, though a radius of 0 is one" {
  tab = open_tab("/")
  type_figures(tab, [("Radius 1", "0.0004")])
  expect tab.is_visible("Surface 1 has a radius that would round to zero, which is a flat.")
  expect tab.is_disabled(buttons.save_design) and tab.count(css(".rounded")) == 0
  tab.type("Radius 1", "0")
  tab.click(buttons.save_design)
  expect revised_rows(tab)[0].starts_with("1 flat ")
}
