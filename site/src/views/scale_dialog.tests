import test_tabs { BrowserTab, css, open_tab }
import ../testing/buttons
import ../testing/screen { focal_length, rack_plates, radii }
import ../testing/steps { accept, choose_example, find_sets, overtake, replace_rack }
import ../testing/tabs { lens_tab }

with test_tabs

const field = "Focal length, mm"

fn preview(tab: BrowserTab) -> List<Text> { tab.texts(css("dialog .preview p")) }

// Opens the dialog, types the figure and returns what the dialog then says.
fn ask(tab: BrowserTab, figure: Str) -> List<Text> {
  tab.click(buttons.scale)
  tab.type(field, figure)
  preview(tab)
}

fn scale_to(tab: BrowserTab, figure: Str) {
  _ = ask(tab, figure)
  tab.click(buttons.scale_design)
}

// What the editor has in these fields.
fn in_editor(tab: BrowserTab, labels: [Text]) -> Text {
  tab.click(buttons.edit_design)
  values = labels.map(label => tab.value(label))
  tab.click(buttons.cancel)
  values.join(" ")
}

fn column(name: Str, rows: Size) -> List<Text> { List.filled_by(rows, at => "{name} {at + 1}") }

const beam_and_pupil: List<Text> = ["Beam, mm", "Entrance pupil, mm"]

test "the scaled triplet is the new drawn design, also after a reload" {
  set_time_limit(120s)
  tab = open_tab("/")
  expect ask(tab, "75") == ["A factor of 1.4993 gives a focal length of 74.996 mm."]
  tab.click(buttons.scale_design)
  expect tab.texts(css(".figure"))
    == ["6", "74.996 mm", "63.623 mm", "2.202 mm", "6.1 µm", "17.7 µm"]
  expect tab.texts(css("#focal-gauge .note")) == ["74.996 ± 0.375 mm"]
  expect tab.texts(css(".choice h3")).first() == "Surface 5 to plate C11"
  find_sets(tab)
  expect tab.texts(css(".set:first-child .plates b")).join(" ") == "B2 D9 B3 B1 C11 A15"
  expect tab.texts(css(".set:first-child .change b")) == ["8.79%"]

  tab.reload()
  expect in_editor(tab, column("Radius", 6)) == "33.006 -653.352 -33.305 30.425 119.473 -27.58"
  expect in_editor(tab, column("Thickness", 5)) == "4.886 9.008 1.499 7.122 4.426"
  expect in_editor(tab, column("Diameter", 6)) == "25.489 25.489 16.493 16.493 19.491 19.491"
  expect in_editor(tab, beam_and_pupil) == "14.993 17.242"
  expect in_editor(tab, ["Name", "Field angle, °", "Focal length ± %", "Thinnest edge"])
    == "Cooke triplet 20 0.5 1.45"
}

test "a cancelled scale changes nothing, and a confirmed one is one step to undo" {
  set_time_limit(120s)
  tab = open_tab("/")
  find_sets(tab)
  _ = ask(tab, "50")
  tab.click(buttons.cancel)
  expect tab.count(css(".set")) == 5 and tab.is_disabled(buttons.undo)
  expect tab.stored(:local, "job") is none

  expect ask(tab, "50") == ["A factor of 0.9996 gives a focal length of 50.000 mm."]
  tab.press_in(field, "enter")
  expect radii(tab)[0] == "22.004" and focal_length(tab) == "50.000 mm"
  expect tab.count(css(".set")) == 0
  tab.click(buttons.undo)
  expect radii(tab)[0] == "22.014"
    and focal_length(tab) == "50.022 mm"
    and tab.is_disabled(buttons.undo)
  expect in_editor(tab, beam_and_pupil) == "10 11.5"
  tab.click(buttons.redo)
  expect radii(tab)[0] == "22.004"
}

test "one Undo gives back the very job that was saved, however much rounding lost" {
  tab = open_tab("/")
  replace_rack(tab, ["K1 20.3"])
  before = tab.stored(:local, "job")
  scale_to(tab, "0.05")
  expect radii(tab)[0] == "0.022" and rack_plates(tab) == ["K1 20.300"]
  tab.click(buttons.undo)
  expect tab.stored(:local, "job") == before
}

test "a scale that breaks a limit says so, and may go ahead" {
  tab = open_tab("/")
  edges = "Edge 1–2 is 1.175 mm, under the 1.450 mm limit. Edge 5–6 is 1.200 mm, under the 1.450 mm limit."
  expect ask(tab, "40") == [
    "A factor of 0.7996 gives a focal length of 40.001 mm.",
    "The lens would be out of limits. {edges}",
  ]
  tab.click(buttons.scale_design)
  expect tab.is_visible("This lens is out of limits. {edges}")
  expect tab.is_disabled(buttons.hold_radii)
}

test "a scaled symmetrical lens still shares its plates" {
  tab = open_tab("/")
  choose_example(tab, "Symmetrical eyepiece")
  scale_to(tab, "40")
  expect radii(tab) == ["120.027", "29.154", "-41.466", "41.466", "-29.154", "-120.027"]
  expect tab.texts(css("#plate-gauge .figure")) == ["3"]
  expect tab.texts(css("#revised td:nth-child(7)")) == ["4.404", "2.484", "", "2.484", "4.404", ""]
  expect tab.texts(css("#edge-gauge:not(.breached) .note")) == ["Every edge 2.200 to 4.500 mm"]
}

test "a design with no field angle or pupil gains neither" {
  tab = open_tab("/")
  choose_example(tab, "Cemented achromat")
  scale_to(tab, "150,5")
  expect radii(tab) == ["94.391", "-68.689", "-192.690"] and focal_length(tab) == "150.500 mm"
  expect in_editor(tab, ["Field angle, °", "Entrance pupil, mm"]).is_blank()
}

test "flats stay flat" {
  tab = open_tab("/")
  choose_example(tab, "Double Gauss")
  expect ask(tab, "135") == ["A factor of 1.3568 gives a focal length of 135.001 mm."]
  tab.click(buttons.scale_design)
  expect in_editor(tab, ["Radius 4", "Radius 7", "Radius 5", "Thickness 5", "Entrance pupil, mm"])
    == "flat flat 30.215 36.2 79.914"
  expect tab.texts(css("#back-focus-gauge .figure")) == ["78.012 mm"]
}

test "a refused figure says why, and changes nothing" {
  tab = open_tab("/")
  tab.click(buttons.scale)
  for (figure, reason) in [
    ("", "Give the focal length as a number of millimetres."),
    ("abc", "Give the focal length as a number of millimetres."),
    ("0", "The focal length can’t be zero, or round to zero."),
    ("-75", "The focal length has to be positive, as it is now."),
    ("12000", "Surface 2’s radius would pass 100000 mm."),
    ("0.001", "Surface 1’s radius would round to zero."),
  ] {
    tab.type(field, figure)
    tab.press_in(field, "enter")
    expect preview(tab) == [Text(reason)] and tab.is_disabled(buttons.scale_design)
  }

  tab.click(buttons.cancel)
  expect tab.is_disabled(buttons.undo) and tab.stored(:local, "job") is none
  scale_to(tab, "11000")
  expect focal_length(tab) == "11000.002 mm"
}

fn negative_lens_tab() -> BrowserTab {
  tab = lens_tab(["-51.68 2 N-BK7 20", "flat 0 air 20"])
  expect focal_length(tab) == "-100.000 mm"
  tab
}

test "a negative lens is scaled to a negative focal length" {
  tab = negative_lens_tab()
  expect ask(tab, "150") == ["The focal length has to be negative, as it is now."]
  tab.type(field, "-150")
  tab.click(buttons.scale_design)
  expect in_editor(tab, ["Radius 1", "Thickness 1", "Diameter 1", "Diameter 2"]) == "-77.52 3 30 30"
  expect in_editor(tab, beam_and_pupil) == "15 17.25"
}

test "scaling to the focal length that the design has adds no step to undo" {
  tab = negative_lens_tab()
  scale_to(tab, "-100")
  expect tab.count(css("dialog")) == 0
  tab.click(buttons.undo)
  expect focal_length(tab) == "50.022 mm"
}

const has_plates =
  "An accepted or held surface has to keep its plate’s radius. Choose Release all before you scale."

test "a lens with an accepted or a held surface is scaled only once that's released" {
  tab = open_tab("/")
  tab.click(each(buttons.accept("Surface 4 to plate A8"), buttons.hold_radii))
  before = tab.stored(:local, "job")
  tab.click(buttons.scale)
  expect preview(tab) == [has_plates]
  tab.type(field, "75")
  tab.press_in(field, "enter")
  expect preview(tab) == [has_plates] and tab.is_disabled(buttons.scale_design)
  tab.click(buttons.cancel)
  expect tab.stored(:local, "job") == before

  tab.click(buttons.release_all)
  scale_to(tab, "75")
  expect radii(tab)[3] == "30.425"
}

test "the dialog follows what another tab does meanwhile" {
  (tab, other) = (open_tab("/"), open_tab("/"))
  _ = ask(tab, "135")
  choose_example(other, "Double Gauss")
  expect preview(tab) == ["A factor of 1.3568 gives a focal length of 135.001 mm."]
  other.click(buttons.hold_radii)
  expect preview(tab) == [has_plates]
}

test "a scale can't replace what another tab has just done" {
  (tab, other) = (open_tab("/"), open_tab("/", browser: "other"))
  if each(true, false) {
    accept(other, "Surface 4 to plate A8")
  } else {
    choose_example(other, "Double Gauss")
  }

  _ = ask(tab, "135")
  overtake(tab, other)
  tab.click(buttons.scale_design)
  expect tab.is_visible("Another tab has changed the job, so nothing was scaled. Check it again.")
  expect tab.stored(:local, "job") == other.stored(:local, "job")
  expect preview(tab) == ask(other, "135")
}
