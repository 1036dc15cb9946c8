import test_tabs { BrowserTab, css, open_tab }
import ./testing/buttons
import ./testing/screen { accepted_plates, radii }
import ./testing/steps { accept, find_sets, paste_prescription, paste_table }

with test_tabs

test "each step can be undone and redone, by button or by key" {
  tab = open_tab("/")
  expect tab.is_disabled(buttons.undo) and tab.is_disabled(buttons.release_all)
  accept(tab, "Surface 4 to plate A8")
  accept(tab, "Surface 2 to plate D8")
  tab.click(buttons.release_all)
  expect accepted_plates(tab) == []
  tab.click(buttons.undo)
  expect accepted_plates(tab) == ["D8", "A8"]
  tab.press("ctrl+z")
  expect accepted_plates(tab) == ["A8"]
  tab.press("ctrl+shift+z")
  expect accepted_plates(tab) == ["D8", "A8"]
  tab.click(buttons.redo)
  expect accepted_plates(tab) == [] and tab.is_disabled(buttons.redo)
}

test "Escape goes back to all the surfaces" {
  tab = open_tab("/")
  tab.click(buttons.plates_for(2))
  tab.press("escape")
  expect tab.is_visible("Best substitution for each surface")
}

test "all that answers to the pointer can also take the keyboard's focus" {
  tab = open_tab("/")
  accept(tab, "Surface 4 to plate A8")
  tab.click(buttons.plates_for(1))
  tab.click(buttons.edit_design)
  expect tab.count(css(".refused")) > 0 and tab.count(css(".soft")) > 0

  // The browser shows a title only to the pointer.
  out_of_reach = [
    css("[data-tip]:not(button, [tabindex='0'])"),
    css("[title]"),
    css(".choice:not(:has(button, [tabindex='0']))"),
  ]
  expect out_of_reach.map(target => tab.count(target)) == [0, 0, 0]
}

test "the page fits a phone, with no column of the surfaces cut off" {
  tab = open_tab("/")
  tab.resize(375, 800)
  accept(tab, "Surfaces 1 and 3 to a new plate")
  find_sets(tab)
  expect tab.count(css(".set")) > 0
  expect not tab.overflows_horizontally(css("html"))
  expect not tab.overflows_horizontally(css(".curves"))
}

test "clicking and typing at random breaks nothing" {
  set_time_limit(120s)
  open_tab("/").run_random_steps(80)
}

fn largest_job_tab() -> BrowserTab {
  tab = open_tab("/")
  tab.click(buttons.edit_plates)
  paste_table(tab, List.filled_by(2000, n => "P{n} {100 + n}.5"))
  tab.click(buttons.save_plates(2000))
  tab.click(buttons.edit_design)
  paste_prescription(
    tab,
    List.filled_by(20, n => "{900 + 17 * n} 3 F2 30\n{-700 - 23 * n} 1 air 30"),
  )
  expect tab.is_disabled(buttons.add_element)
  tab.click(buttons.save_design)
  expect radii(tab).size == 40
  tab
}

test "the largest lens can be fitted to a large rack" {
  set_time_limit(120s)
  tab = largest_job_tab()
  tab.click(css(".choice:first-child button"))
  expect accepted_plates(tab).size >= 1
  find_sets(tab)
  expect tab.count(css(".set .plates li")) == 5 * 40
  before = radii(tab)
  tab.click(buttons.hold_radii)
  expect accepted_plates(tab).size == 40 and radii(tab) == before
}

test "the largest lens can be scaled" {
  set_time_limit(120s)
  tab = largest_job_tab()
  tab.click(buttons.scale)
  tab.type("Focal length, mm", "100")
  tab.click(buttons.scale_design)
  scaled = radii(tab)
  expect (scaled.size, scaled[0], scaled[39]) == (40, "1783.712", "-2253.422")
}
