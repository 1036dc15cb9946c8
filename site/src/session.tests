// Plays generated sessions on the page, and checks README.md's rules against what it shows.
import random
import test_tabs { BrowserTab, css, open_tab, wait }
import ./rules/samples
import ./testing/buttons
import ./testing/screen { accepted_plates, radii, radii_to_make }
import ./testing/steps { accept }

with test_tabs

type Step = accept | hold | release | widen_air_space | add_element | undo

// A page is slow to drive, so every session has each kind of step, and only the order is drawn.
const kinds: List<Step> = [
  :accept, :accept, :accept, :accept, :accept, :accept, :release, :release, :widen_air_space,
  :add_element, :undo, :undo,
]

// Holding comes late, since it leaves nothing to accept.
const ending: List<Step> = [:hold, :widen_air_space, :release, :accept]

// The plate's radius, as it was offered, for each surface's number.
type Accepted = Map<Int, Text>

fn accept_one(tab: BrowserTab, choice: Int, edit accepted: Accepted) {
  titles = tab.texts(css(".choice:not(.refused) h3"))
  if titles.is_empty() { return }
  at = choice % titles.size
  radius = tab.texts(css(".choice:not(.refused) .change"))[at].words().list()[1]
  for word in titles[at].words() { accepted[word.to_int() else continue] = radius }
  count = Text(tab.texts(css(".cost"))[at].cut(' ').0)
  accept(tab, titles[at])
  expect tab.texts(css("#plate-gauge .figure")) == [count]

  // No lens that it offers as acceptable is outside the limits that its gauges give.
  [focal_length, target, allowance] =
    figures(tab, "#focal-gauge .figure, #focal-gauge .note") else panic("the gauge has changed")
  expect (focal_length - target).abs() <= allowance + 0.0015
  expect figures(tab, "#revised td:nth-child(7)").all(edge => edge >= 1.45)
}

fn hold(tab: BrowserTab, edit accepted: Accepted) {
  if tab.is_disabled(buttons.hold_radii) { return }
  for at, radius in radii(tab) {
    if radius != "flat" { accepted[at + 1] = radius.replace("-", "") }
  }

  tab.click(buttons.hold_radii)
}

fn figures(tab: BrowserTab, selector: Literal) -> List<F64> {
  tab.texts(css(selector)).join(" ").words().list().filter_map(word => word.to_float())
}

fn expect_plates(tab: BrowserTab, accepted: Accepted) {
  sizes = tab.texts(css("#revised td:nth-child(2)")).map(radius => radius.replace("-", ""))
  for number, radius in accepted { expect sizes[number - 1] == radius }
  expect accepted_plates(tab).size == accepted.size

  on_rack = samples.plates.map(plate => "{plate.radius}")
  new_radii = Set.of(sizes.filter(radius => radius != "flat" and not on_rack.has(radius)))
  expect radii_to_make(tab) == new_radii.keys().map(radius => "R {radius}")
  expect tab.texts(css("#plate-gauge .figure")) == ["{new_radii.size}"]
}

test "all through a session, plates are kept, limits hold and each new radius is one plate" {
  set_time_limit(120s)
  var rng = random.new(each(0..4)), steps = copy kinds
  rng.shuffle(edit steps)
  tab = open_tab("/")
  var accepted = Accepted(), history = List<Accepted>(), air_space = 6008
  for step in [Step.accept] + steps + ending {
    choice = rng.below(1000)
    before = copy accepted
    var is_edited = false
    match step {
      :accept => accept_one(tab, choice, edit accepted)
      :hold => hold(tab, edit accepted)
      :release => if accepted.size > 0 {
        number = accepted.keys()[choice % accepted.size]
        tab.click(buttons.release(number))
        _ = accepted.swap_remove(number)
      }
      :widen_air_space | :add_element => {
        tab.click(buttons.edit_design)
        air_space += 50
        if step is :add_element {
          tab.click(buttons.add_element)
        } else {
          tab.type("Thickness 2", "{F64(air_space) / 1000.0}")
        }

        tab.click(buttons.save_design)
        is_edited = true
      }
      :undo => if history.pop() is some(earlier) {
        tab.click(buttons.undo)
        accepted = earlier
      }
    }

    if step is not :undo and (is_edited or accepted != before) { history.push(before) }
    expect_plates(tab, accepted)

    // A second press in the same place would be ignored as a double click.
    wait(1s)
  }
}
