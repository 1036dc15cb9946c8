import test_tabs { BrowserTab, css, open_tab }
import ../testing/buttons
import ../testing/screen { accepted_plates }
import ../testing/steps { accept, choose_example, replace_lens, set_figures }

with test_tabs

test "an example starts with no plates, and its flats need none" {
  tab = open_tab("/")
  accept(tab, "Surface 4 to plate A8")
  choose_example(tab, "Double Gauss")
  expect tab.texts(css(".figure"))[..4] == ["8", "99.501 mm", "57.498 mm", "2.143 mm"]
  expect tab.texts(css("#field-gauge .figure")) == ["7.6 µm"]
  expect tab.count(css(".plate-status", text: "None needed")) == 2
  expect accepted_plates(tab) == []
}

test "a symmetrical lens stays symmetrical, and its twin surfaces share plates" {
  tab = open_tab("/")
  choose_example(tab, "Symmetrical eyepiece")
  expect tab.texts(css("#plate-gauge .figure")) == ["3"]
  accept(tab, "Surfaces 3 and 4 to plate B7")
  expect tab.texts(css("#to-make span"))
    == ["Surfaces 1 and 6, Ø 24 mm or more", "Surfaces 2 and 5, Ø 24 mm or more"]
}

test "an example replaces a designer's own lens only if she agrees" {
  tab = open_tab("/")
  set_figures(tab, [("Name", "My triplet")])
  choose_example(tab, "Cemented achromat")
  tab.click(buttons.cancel)
  expect tab.texts(css(".toolbar strong")) == ["My triplet"]
  choose_example(tab, "Cemented achromat")
  tab.click(buttons.replace_design)
  expect tab.texts(css(".toolbar strong")) == ["Cemented achromat"]
}

test "an example that was saved with no field angle is replaced without a question" {
  tab = open_tab("/")
  accept(tab, "Surface 4 to plate A8")
  saved = tab.stored(:local, "job") else panic("nothing was saved")
  expect saved.contains(`"field_angle":20.000,"pupil":11.500,`)
  tab.store(:local, "job", saved.replace(`"field_angle":20.000,"pupil":11.500,`, ""))
  choose_example(tab, "Cemented achromat")
  expect tab.texts(css(".toolbar strong")) == ["Cemented achromat"]
}

test "the question doesn't promise that a download keeps the design" {
  tab = open_tab("/")
  set_figures(tab, [("Name", "My triplet")])
  choose_example(tab, "Cemented achromat")
  expect tab.has_text(css("dialog"), "A download has only the revised surfaces")
}

// The parts of a job that a designer would miss, each by the question's name for it.
fn parts_of_job(tab: BrowserTab) -> List<(Text, List<Text>)> {
  [
    ("drawn radii", tab.texts(css(".curves .drawn"))),
    ("limits", tab.texts(css("#edge-gauge .note"))),
    ("accepted plates", accepted_plates(tab)),
    ("glasses", tab.texts(css("#revised td:nth-child(4)"))),
    ("thicknesses", tab.texts(css("#revised td:nth-child(3)"))),
  ]
}

test "the question names just what a download wouldn't bring back" {
  tab = open_tab("/")
  accept(tab, "Surface 4 to plate A8")
  set_figures(tab, [("Thinnest edge", "1.2")])
  before = parts_of_job(tab)
  tab.click(buttons.download)
  choose_example(tab, "Cemented achromat")
  question = tab.texts(css("dialog")).join("")
  tab.click(buttons.replace_design)

  replace_lens(tab, [tab.downloads()[0].text()])
  after = parts_of_job(tab)
  named = before.filter(part => question.contains(part.0))
  expect named.map(part => part.0) == before.filter(part => not after.has(part)).map(part => part.0)
}

test "the toolbar keeps to one line on a phone" {
  tab = open_tab("/")
  tab.resize(375, 800)
  expect tab.bounding_box(buttons.edit_design).y == tab.bounding_box(buttons.release_all).y
}
