// Accepting plates while another tab works on the same job. What another tab does to a dialog, a
// search or Hold these radii is tested with each of those.
import test_tabs { css, open_tab }
import ./testing/buttons
import ./testing/screen { accepted_plates }
import ./testing/steps { accept, overtake, replace_rack, set_figures }

with test_tabs

test "two tabs work on one job, and neither can undo the other's plates" {
  (first, second) = (open_tab("/"), open_tab("/"))
  accept(first, "Surface 4 to plate A8")
  accept(second, "Surface 2 to plate D8")
  expect accepted_plates(first) == ["D8", "A8"] and accepted_plates(second) == ["D8", "A8"]
  expect first.is_disabled(buttons.undo) and second.is_enabled(buttons.undo)
}

test "a plate can't replace one that another tab has just accepted" {
  (tab, other) = (open_tab("/"), open_tab("/", browser: "other"))
  accept(other, "Surfaces 1 and 3 to a new plate")
  overtake(tab, other)
  accept(tab, "Surface 1 to plate A10")
  expect accepted_plates(tab) == ["New plate", "New plate"]
  expect tab.is_visible("The design has changed, and that plate no longer fits.")
}

test "a plate is judged by the limits that another tab has just tightened" {
  (tab, other) = (open_tab("/"), open_tab("/", browser: "other"))
  set_figures(other, [("Thinnest edge", "1.5")])
  overtake(tab, other)
  accept(tab, "Surface 4 to plate A8")
  expect accepted_plates(tab) == []
  expect tab.is_visible("The design has changed, and that plate no longer fits.")
}

test "a plate that another tab has just taken off the rack isn't accepted at its old count" {
  (tab, other) = (open_tab("/"), open_tab("/", browser: "other"))
  replace_rack(other, ["K1 20.3"])
  overtake(tab, other)
  expect tab.texts(css(".cost")).first() == "5 plates left to make"
  accept(tab, "Surface 4 to plate A8")
  expect accepted_plates(tab) == []
}

test "a count that another tab has just changed is shown before it's accepted" {
  (tab, other) = (open_tab("/"), open_tab("/", browser: "other"))
  accept(other, "Surface 2 to plate D8")
  overtake(tab, other)
  accept(tab, "Surface 4 to plate A8")
  expect accepted_plates(tab) == ["D8"]
  expect tab.is_visible(
    "Another tab has changed the job, and that offer’s count of plates. Check it again."
  )
  expect tab.texts(css(".cost")).first() == "4 plates left to make"
  accept(tab, "Surface 4 to plate A8")
  expect tab.texts(css("#plate-gauge .figure")) == ["4"]
}
