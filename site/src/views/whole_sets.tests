import test_tabs { BrowserTab, becomes_true, css, open_tab, wait }
import ../testing/buttons
import ../testing/screen { accepted_plates, focal_length, radii, radii_to_make, search_status }
import ../testing/steps { accept, choose_example, find_sets, overtake, set_figures, type_plates }
import ../testing/tabs { lens_tab, two_free_tab }

with test_tabs

// Each listed set's plates, given how many curved surfaces the lens has.
fn listed(tab: BrowserTab, curves: Size = 6) -> List<Text> {
  tab.texts(css(".set .plates b")).chunks(curves).map(names => names.join(" "))
}

test "the triplet's best set gives the figures that it showed, as one step to undo" {
  set_time_limit(120s)
  tab = open_tab("/")
  find_sets(tab)
  expect listed(tab) == [
    "A10 D8 A10 A8 C5 A6",
    "A10 D8 A9 A9 C5 A6",
    "A11 D8 A10 A9 C5 A6",
    "A10 D8 A10 A8 C7 A5",
    "A10 D8 A10 A9 C7 A6",
  ]
  expect tab.texts(css(".set .change b")) == ["8.06%", "9.92%", "12.50%", "12.77%", "13.41%"]
  expect tab.texts(css(".set .cost")) == List.filled(5, Text("0 plates left to make"))
  expect tab.texts(css(".set:first-child .outcome"))
    == ["Focal 49.775 Back focus 42.968 Edge 1.480 Blur 7.0 µm Field blur 21.2 µm"]
  expect tab.stored(:local, "job") is none and tab.is_disabled(buttons.undo)

  promised = tab.texts(css(".set:first-child .radius"))
  tab.click(buttons.accept_set(1))
  expect radii(tab) == promised and accepted_plates(tab).join(" ") == "A10 D8 A10 A8 C5 A6"
  expect tab.texts(css(".figure"))
    == ["0", "49.775 mm", "42.968 mm", "1.480 mm", "7.0 µm", "21.2 µm"]
  expect listed(tab) == [] and tab.is_disabled(buttons.find_sets)

  tab.click(buttons.undo)
  expect accepted_plates(tab) == [] and tab.is_disabled(buttons.undo)
  expect listed(tab) == [] and tab.is_enabled(buttons.find_sets)
}

test "the list keeps to the limits on the image, also after a reload" {
  set_time_limit(120s)
  tab = open_tab("/")
  set_figures(tab, [("Greatest field blur, µm", "19")])
  find_sets(tab)
  expect listed(tab) == ["A10 D8 A10 A9 C7 A6", "A10 D6 A9 A8 C6 A5"]
  expect tab.texts(css(".set .outcome > :last-child"))
    == ["Field blur 16.9 µm", "Field blur 14.1 µm"]

  set_figures(tab, [("Back focus ± mm", "0.5")])
  expect listed(tab) == []
  tab.reload()
  find_sets(tab)
  expect listed(tab) == ["A10 D8 A10 A9 C7 A6"]
}

test "a set keeps the accepted plates and may leave a curve free, or there may be no set" {
  set_time_limit(120s)
  tab = two_free_tab()
  find_sets(tab)
  expect tab.texts(css(".set .cost")) == List.filled(4, Text("1 plate left to make"))
  expect listed(tab)[..2] == ["Free D8 A10 A8 C6 A6", "A10 D8 Free A8 C6 A6"]
  expect tab.texts(css(".set [data-standing=free] .radius"))[..2] == ["22.518", "-23.323"]
  expect tab.texts(css(".set .change b")).first() == "3.61%"
  expect tab.has_text(css(".set:first-child"), "Blur 6.5 µm")

  tab.click(buttons.accept_set(2))
  expect tab.texts(css(".plate-status"))[2] == "Free" and radii_to_make(tab) == ["R 23.323"]
  tab.click(buttons.undo)

  set_figures(tab, [("Greatest blur, µm", "6")])
  expect tab.texts(css("#blur-gauge:not(.breached) .figure")) == ["4.6 µm"]
  find_sets(tab)
  expect search_status(tab).contains("There’s no set") and listed(tab) == []
}

test "a set can bring a lens back within its limits" {
  set_time_limit(120s)
  tab = open_tab("/")
  set_figures(tab, [("Greatest blur, µm", "3.5")])
  expect tab.screen().contains("This lens is out of limits.")
  find_sets(tab)
  expect listed(tab).size == 2 and listed(tab)[0] == "A10 D6 A10 A8 C4 A7"
  expect tab.has_text(css(".set:first-child"), "Blur 3.1 µm")
  tab.click(buttons.accept_set(1))
  expect not tab.screen().contains("out of limits")
}

test "the other examples' sets name a plate for each curved surface" {
  set_time_limit(120s)
  tab = open_tab("/")
  choose_example(tab, "Cemented achromat")
  find_sets(tab)
  expect listed(tab, curves: 3) == ["C2 B10 C12", "C3 B10 C11", "C1 B11 D1"]
  expect not tab.screen().contains("Field blur")

  choose_example(tab, "Symmetrical eyepiece")
  find_sets(tab)
  expect listed(tab)[0] == "C10 A14 B7 B7 A14 C10"

  choose_example(tab, "Double Gauss")
  find_sets(tab)
  expect listed(tab, curves: 8)[0] == "B13 D2 B4 A10 A12 B6 D4 C3"
  expect tab.has_text(css(".set:first-child"), "Back focus 53.245")
  set_figures(tab, [
    ("Back focus ± mm", "1"),
    ("Greatest blur, µm", "10"),
    ("Greatest field blur, µm", "19"),
  ])
  find_sets(tab)
  expect listed(tab, curves: 8) == ["B14 D2 B4 A10 A13 B6 D2 C5", "C1 D4 B3 A9 A13 B5 D5 C3"]
  expect tab.texts(css(".set:first-child .outcome b"))[1] == "58.184"
  expect tab.texts(css(".set:first-child .outcome b"))[3..] == ["4.3 µm", "16.9 µm"]
}

test "pointing at a set, or giving it the focus, shows where the curves would go" {
  set_time_limit(120s)
  tab = open_tab("/")
  accept(tab, "Surface 4 to plate A8")
  before = radii(tab)
  find_sets(tab)
  tab.hover(buttons.accept_set(1))
  expect tab.texts(css(".plate-status"))
    == ["→ 22.860", "→ -457.200", "→ -22.860", "A8 Release", "→ 76.200", "→ -18.288"]
  expect tab.texts(css(".face.highlighted")) == ["1", "2", "3", "5", "6"]
  tab.hover(css("h1"))
  expect tab.count(css(".foreseen, .ghost-dot, .highlighted")) == 0

  tab.focus(buttons.accept_set(2))
  expect tab.texts(css(".foreseen")).last() == "→ -17.780"
  expect radii(tab) == before
}

test "a set may use a new plate that's been accepted, and a release in another tab clears the list" {
  set_time_limit(120s)
  (tab, other) = (open_tab("/"), open_tab("/"))
  tab.click(buttons.hold_radii)
  for number in 2..=6 { tab.click(buttons.release(number)) }

  find_sets(tab)
  expect listed(tab)[0] == "New plate D8 New plate A9 C5 A7"
  expect tab.texts(css(".set:first-child [data-standing=new] .radius")) == ["22.014", "-22.014"]
  expect tab.texts(css(".set:first-child :is(.change, .cost)"))
    == ["Change 9.15%", "1 plate left to make"]

  other.click(buttons.release(1))
  expect listed(tab) == [] and not search_status(tab).contains("finished")
}

test "a set isn't accepted if another tab has just changed the job" {
  set_time_limit(120s)
  (tab, other) = (open_tab("/"), open_tab("/", browser: "other"))
  find_sets(tab)

  // The set has this very plate, but the list was for a job with six curves free.
  accept(other, "Surface 4 to plate A8")
  overtake(tab, other)
  tab.click(buttons.accept_set(1))
  expect accepted_plates(tab) == ["A8"] and listed(tab) == []
  expect tab.is_visible("Another tab has changed the job. Find whole sets again.")
}

// Ten elements, which have far too many sets to try.
fn long_lens_tab() -> BrowserTab {
  tab = lens_tab(List.filled_by(10, n => "{110 + 10 * n} 3 N-BK7 20\n{-315 - 10 * n} 1 air 20"))
  expect focal_length(tab) == "26.365 mm"
  tab
}

test "twenty curves have five full sets" {
  set_time_limit(120s)
  tab = long_lens_tab()
  find_sets(tab)
  expect tab.texts(css(".set .cost")) == List.filled(5, Text("0 plates left to make"))
  expect tab.texts(css(".set .change b")).first() == "21.50%"
}

test "a search that can't finish leaves the page usable, and stops itself without saying there's no set" {
  set_time_limit(10m)
  tab = long_lens_tab()
  set_figures(tab, [("Greatest blur, µm", "0.1")])
  tab.click(buttons.find_sets)
  wait(1s)
  tab.click(buttons.plates_for(3))
  expect tab.texts(css("#choices-title")) == ["Plates for surface 3"]
  expect search_status(tab).starts_with("Searching")

  wait(28s)
  expect search_status(tab).starts_with("The search is unfinished.")
    and not tab.screen().contains("no set")
  expect listed(tab) == []
    and tab.is_enabled(buttons.find_sets)
    and not tab.is_visible(buttons.stop)
}

test "a search that's stopped lists the best so far, which can be accepted" {
  set_time_limit(120s)
  tab = long_lens_tab()

  // Few sets are this sharp. By the test's clock, the first takes 3 s to find and the search 18 s.
  set_figures(tab, [("Greatest blur, µm", "10.95")])
  tab.click(buttons.find_sets)
  wait(5s)
  expect tab.count(css(".set")) == 0
  tab.click(buttons.stop)
  expect search_status(tab)
    == "The search is unfinished. These are the best so far, and there may be better."

  shown = tab.texts(css(".set"))
  wait(1s)
  expect tab.texts(css(".set")) == shown
    and search_status(tab).starts_with("The search is unfinished.")
  promised = tab.texts(css(".set:first-child .radius"))
  tab.click(buttons.accept_set(1))
  expect radii(tab) == promised
}

test "a change to the rack in another tab ends the search" {
  set_time_limit(120s)
  (tab, other) = (long_lens_tab(), open_tab("/"))
  set_figures(tab, [("Greatest blur, µm", "0.1")])
  type_plates(other, ["K1 20.3"])
  tab.click(buttons.find_sets)
  wait(100ms)
  expect tab.is_visible(buttons.stop)
  other.click(buttons.save_plates(1))
  expect not tab.is_visible(buttons.stop)
  wait(30s)
  expect search_status(tab) == "Try the nearby plates on all the free curves at once."
}

test "the keyboard can find the sets, and goes on from the button to the first of them" {
  set_time_limit(120s)
  tab = open_tab("/")
  tab.press_in(buttons.find_sets, "enter")
  expect becomes_true(5s, () => tab.count(css(".set")) == 5)
  expect tab.is_focused(buttons.find_sets)
  tab.press("tab")
  tab.press("enter")
  expect accepted_plates(tab).join(" ") == "A10 D8 A10 A8 C5 A6"
}

test "a set's six plates fit on one line in a window 1280 pixels wide" {
  set_time_limit(120s)
  tab = open_tab("/")

  // A scroll bar may take 17 pixels of the window.
  tab.resize(each(1280, 1263), 800)
  find_sets(tab)
  line = tab.bounding_box(css(".set:first-child .plates"))
  first = tab.bounding_box(css(".set:first-child .plates li:first-child"))
  last = tab.bounding_box(css(".set:first-child .plates li:last-child .radius"))
  expect line.height == first.height and last.y < first.y + first.height / 2.0
}
