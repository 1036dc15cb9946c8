import test_tabs { BrowserTab, css, open_tab }
import ./testing/buttons
import ./testing/screen { accepted_plates, radii, revised_rows }
import ./testing/steps {
  accept, find_sets, overtake, paste_prescription, paste_table, replace_rack, set_figures,
}

with test_tabs

test "the job is still there after a reload" {
  tab = open_tab("/")
  accept(tab, "Surface 1 to plate A10")
  before = radii(tab)
  tab.reload()
  expect accepted_plates(tab) == ["A10"]
  expect radii(tab) == before
}

// A designer may have ordered plates for these free radii, so they shouldn't drift.
test "a job that the first version saved opens with the same radii" {
  saved = [
    `{"fitting":{"design":{"name":"Cemented achromat","surfaces":[`,
    `{"radius":62.800,"thickness":4.000,"glass":{"name":"N-BK7","index":1.51680},"diameter":25.400},`,
    `{"radius":-45.700,"thickness":2.500,"glass":{"name":"SF5","index":1.67270},"diameter":25.400},`,
    `{"radius":-128.200,"thickness":0.000,"diameter":25.400}],`,
    `"beam":22.000,"limits":{"focal_tolerance":1.00,"min_edge":0.850}},`,
    `"accepted":[63.500,null,null]},"plates":[{"name":"C2","radius":63.500}]}`,
  ]
  tab = open_tab("/")
  tab.store(:local, "job", saved.join(""))
  tab.reload()
  expect accepted_plates(tab) == ["C2"]
  expect radii(tab) == ["63.500", "-46.070", "-126.635"]
  tab.click(buttons.edit_design)
  for field in [
    "Field angle, °",
    "Entrance pupil, mm",
    "Back focus ± mm",
    "Greatest blur, µm",
    "Greatest field blur, µm",
  ] {
    expect tab.value(field) == ""
  }
}

test "a job that was saved with air as a glass opens as it was, and the editor makes that air" {
  saved = [
    `{"fitting":{"design":{"name":"Spaced pair","surfaces":[`,
    `{"radius":60.000,"thickness":2.000,"glass":{"name":"N-BK7","index":1.51680},"diameter":30.000},`,
    `{"radius":30.000,"thickness":10.000,"glass":{"name":"air","index":1.00027},"diameter":16.000},`,
    `{"radius":40.000,"thickness":5.000,"glass":{"name":"N-BK7","index":1.51680},"diameter":30.000},`,
    `{"radius":0.000,"thickness":0.000,"diameter":30.000}],`,
    `"beam":10.000,"limits":{"focal_tolerance":0.50,"min_edge":1.450}},`,
    `"accepted":[60.000,null,null,null]},"plates":[{"name":"K1","radius":60.000}]}`,
  ]
  tab = open_tab("/")
  tab.store(:local, "job", saved.join(""))
  tab.reload()
  expect accepted_plates(tab) == ["K1"]
  expect revised_rows(tab)[1] == "2 30.000 10.000 air 1.00027 16.000 8.900 to make"
  tab.click(buttons.edit_design)
  tab.click(buttons.save_design)
  expect accepted_plates(tab) == ["K1"]
  expect revised_rows(tab)[1] == "2 30.000 10.000 air 16.000 to make"
}

test "each step can be undone and redone, by button or by key" {
  tab = open_tab("/")
  expect tab.is_disabled(buttons.undo) and tab.is_disabled(buttons.release_all)
  accept(tab, "Surface 4 to plate A8")
  accept(tab, "Surface 2 to plate D8")
  tab.click(buttons.release_all)
  expect accepted_plates(tab) == []
  tab.click(buttons.undo)
  expect accepted_plates(tab) == ["D8", "A8"]
  tab.press("ctrl+z")
  expect accepted_plates(tab) == ["A8"]
  tab.press("ctrl+shift+z")
  expect accepted_plates(tab) == ["D8", "A8"]
  tab.click(buttons.redo)
  expect accepted_plates(tab) == [] and tab.is_disabled(buttons.redo)
}

test "two tabs work on one job, and neither can undo the other's plates" {
  (first, second) = (open_tab("/"), open_tab("/"))
  accept(first, "Surface 4 to plate A8")
  accept(second, "Surface 2 to plate D8")
  expect accepted_plates(first) == ["D8", "A8"] and accepted_plates(second) == ["D8", "A8"]
  expect first.is_disabled(buttons.undo) and second.is_enabled(buttons.undo)
}

test "a plate can't replace one that another tab has just accepted" {
  (tab, other) = (open_tab("/"), open_tab("/", browser: "other"))
  accept(other, "Surfaces 1 and 3 to a new plate")
  overtake(tab, other)
  accept(tab, "Surface 1 to plate A10")
  expect accepted_plates(tab) == ["New plate", "New plate"]
  expect tab.is_visible("The design has changed, and that plate no longer fits.")
}

test "a plate is judged by the limits that another tab has just tightened" {
  (tab, other) = (open_tab("/"), open_tab("/", browser: "other"))
  set_figures(other, [("Thinnest edge", "1.5")])
  overtake(tab, other)
  accept(tab, "Surface 4 to plate A8")
  expect accepted_plates(tab) == []
  expect tab.is_visible("The design has changed, and that plate no longer fits.")
}

test "a plate that another tab has just taken off the rack isn't accepted at its old count" {
  (tab, other) = (open_tab("/"), open_tab("/", browser: "other"))
  replace_rack(other, ["K1 20.3"])
  overtake(tab, other)
  expect tab.texts(css(".cost")).first() == "5 plates left to make"
  accept(tab, "Surface 4 to plate A8")
  expect accepted_plates(tab) == []
}

test "a count that another tab has just changed is shown before it's accepted" {
  (tab, other) = (open_tab("/"), open_tab("/", browser: "other"))
  accept(other, "Surface 2 to plate D8")
  overtake(tab, other)
  accept(tab, "Surface 4 to plate A8")
  expect accepted_plates(tab) == ["D8"]
  expect tab.is_visible(
    "Another tab has changed the job, and that offer’s count of plates. Check it again."
  )
  expect tab.texts(css(".cost")).first() == "4 plates left to make"
  accept(tab, "Surface 4 to plate A8")
  expect tab.texts(css("#plate-gauge .figure")) == ["4"]
}

test "a damaged job gives way to the example, and the page says so" {
  tab = open_tab("/")
  accept(tab, "Surface 4 to plate A8")
  saved = tab.stored(:local, "job") else panic("nothing was saved")
  tab.store(:local, "job", saved.replace("[null,null,null,20.320", "[20.320"))
  tab.reload()
  expect accepted_plates(tab) == []
  expect tab.is_visible("The saved job couldn’t be read, so this is the example.")
}

test "Escape goes back to all the surfaces" {
  tab = open_tab("/")
  tab.click(buttons.plates_for(2))
  tab.press("escape")
  expect tab.is_visible("Best substitution for each surface")
}

test "all that answers to the pointer can also take the keyboard's focus" {
  tab = open_tab("/")
  accept(tab, "Surface 4 to plate A8")
  tab.click(buttons.plates_for(1))
  tab.click(buttons.edit_design)
  expect tab.count(css(".refused")) > 0 and tab.count(css(".soft")) > 0

  // The browser shows a title only to the pointer.
  out_of_reach = [
    css("[data-tip]:not(button, [tabindex='0'])"),
    css("[title]"),
    css(".choice:not(:has(button, [tabindex='0']))"),
  ]
  expect out_of_reach.map(target => tab.count(target)) == [0, 0, 0]
}

test "the page fits a phone, with no column of the surfaces cut off" {
  tab = open_tab("/")
  tab.resize(375, 800)
  accept(tab, "Surfaces 1 and 3 to a new plate")
  find_sets(tab)
  expect tab.count(css(".set")) > 0
  expect not tab.overflows_horizontally(css("html"))
  expect not tab.overflows_horizontally(css(".curves"))
}

test "clicking and typing at random breaks nothing" {
  set_time_limit(120s)
  open_tab("/").run_random_steps(80)
}

fn largest_job_tab() -> BrowserTab {
  tab = open_tab("/")
  tab.click(buttons.edit_plates)
  paste_table(tab, List.filled_by(2000, n => "P{n} {100 + n}.5"))
  tab.click(buttons.save_plates(2000))
  tab.click(buttons.edit_design)
  paste_prescription(
    tab,
    List.filled_by(20, n => "{900 + 17 * n} 3 F2 30\n{-700 - 23 * n} 1 air 30"),
  )
  expect tab.is_disabled(buttons.add_element)
  tab.click(buttons.save_design)
  expect radii(tab).size == 40
  tab
}

test "the largest lens can be fitted to a large rack" {
  set_time_limit(120s)
  tab = largest_job_tab()
  tab.click(css(".choice:first-child button"))
  expect accepted_plates(tab).size >= 1
  find_sets(tab)
  expect tab.count(css(".set .plates li")) == 5 * 40
  before = radii(tab)
  tab.click(buttons.hold_radii)
  expect accepted_plates(tab).size == 40 and radii(tab) == before
}

test "the largest lens can be scaled" {
  set_time_limit(120s)
  tab = largest_job_tab()
  tab.click(buttons.scale)
  tab.type("Focal length, mm", "100")
  tab.click(buttons.scale_design)
  scaled = radii(tab)
  expect (scaled.size, scaled[0], scaled[39]) == (40, "1783.712", "-2253.422")
}
