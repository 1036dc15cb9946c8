import csv
import test_tabs { BrowserTab, css, open_tab }
import ../testing/buttons
import ../testing/screen { revised_rows }
import ../testing/steps { accept, choose_example, copied_order, set_figures }
import ../testing/tabs { all_on_rack_tab, lens_tab, propped_tab, shared_plate_tab }

with test_tabs

test "the revised design gives every surface, with its edge and its plate" {
  tab = shared_plate_tab()
  expect revised_rows(tab) == [
    "1 22.113 3.259 N-SK16 1.62041 17.000 1.481 to make",
    "2 -457.200 6.008 air 17.000 D8",
    "3 -22.113 1.000 F2 1.62004 11.000 2.453 to make",
    "4 20.320 4.750 air 11.000 A8",
    "5 79.578 2.952 N-SK16 1.62041 13.000 1.491 to make",
    "6 -18.280 air 13.000 to make",
  ]
}

test "the order lists a shared plate once, large enough for its wider surface" {
  tab = shared_plate_tab()
  expect tab.texts(css("#to-make li")) == [
    "R 22.113 Surfaces 1 and 3, Ø 17 mm or more",
    "R 79.578 Surface 5, Ø 13 mm or more",
    "R 18.280 Surface 6, Ø 13 mm or more",
  ]
  expect tab.texts(css("#in-stock li"))
    == ["R 457.200 Surface 2, plate D8", "R 20.320 Surface 4, plate A8"]
}

test "the order can be copied" {
  tab = shared_plate_tab()
  expect copied_order(tab) == """
    Cooke triplet
    Focal length 50.020 mm, back focus 42.623 mm
    Surfaces 5 and 6 are free, so their radii may still move.

    Plates to make: 3
    R 22.113: Surfaces 1 and 3, Ø 17 mm or more
    R 79.578: Surface 5, Ø 13 mm or more
    R 18.280: Surface 6, Ø 13 mm or more

    Plates from the rack: 2
    R 457.200: Surface 2, plate D8
    R 20.320: Surface 4, plate A8

    """
}

test "the revised design can be downloaded" {
  tab = shared_plate_tab()
  tab.click(buttons.download)
  [file] = tab.downloads() else panic("there should be one file")
  expect file.name == "Cooke triplet, revised.csv"
  expect csv.rows(file.text(), ',')[..3].map(row => row.join("|")) == [
    "Surface|Radius|Thickness|Glass|Index|Diameter|Edge|Plate",
    "1|22.113|3.259|N-SK16|1.62041|17.000|1.481|to make",
    "2|-457.200|6.008|air||17.000||D8",
  ]
}

test "with every surface on the rack, there's nothing to make" {
  tab = all_on_rack_tab()
  expect tab.is_visible("None. The shop has every plate that this lens needs.")
  expect tab.texts(css("#in-stock li")).first() == "R 22.860 Surfaces 1 and 3, plate A10"
  expect tab.texts(css(".figure"))[..2] == ["0", "49.775 mm"]
}

test "a plate's diameter is rounded up" {
  tab = open_tab("/")
  choose_example(tab, "Cemented achromat")
  expect tab.texts(css("#to-make span")).first() == "Surface 1, Ø 26 mm or more"
}

test "a plate's diameter isn't rounded up past its sphere" {
  tab = lens_tab(["1.6 3 N-BK7 3.1", "flat 0 air 3.1"])
  expect tab.texts(css("#to-make li")) == ["R 1.600 Surface 1, Ø 3.1 mm or more"]
}

test "the download says that a release has left the lens out of limits" {
  tab = propped_tab()
  tab.click(buttons.release(2))
  tab.click(buttons.download)
  expect tab.downloads()[0]
    .text()
    .contains("OUT OF LIMITS. Edge 1–2 is 1.447 mm, under the 1.450 mm limit.")
}

type Outlet = copied | downloaded | printed

fn taken_away(tab: BrowserTab, outlet: Outlet) -> Text {
  match outlet {
    :copied => copied_order(tab)
    :downloaded => {
      tab.click(buttons.download)
      tab.downloads().last()?.text() else panic("nothing was downloaded")
    }
    :printed => {
      tab.set_printing(true)
      paper = tab.screen()
      tab.set_printing(false)
      paper
    }
  }
}

test "all that leaves the page names each breach of the limits, and none if there's none" {
  set_time_limit(120s)
  (field, figure, complaints) = each(
    ("Beam, mm", "9", List<Text>()),
    ("Thickest edge", "2", ["Edge 3–4 is 2.451 mm, over the 2.000 mm limit."]),
    ("Thickness 4", "0.1", ["Surfaces 4 and 5 run into each other."]),
    ("Greatest blur, µm", "3.5", ["Blur is 4.1 µm, over the 3.5 µm limit."]),
    ("Greatest field blur, µm", "10", ["Field blur is 11.8 µm, over the 10 µm limit."]),
    ("Thinnest edge", "2", ["Edge 1–2 is 1.469 mm, under", "Edge 5–6 is 1.500 mm, under"]),
  )

  tab = open_tab("/")
  set_figures(tab, [(field, figure)])

  // A new way to take the lens away needs an Outlet.
  expect tab.count(css("#revised header button, .order header button")) == Outlet.all.size
  for outlet in Outlet.all {
    text = taken_away(tab, outlet)
    expect (outlet, complaints.filter(complaint => text.contains(complaint)))
      == (outlet, complaints)
    expect text.lower_ascii().contains("out of limits.") == not complaints.is_empty()
  }
}

test "the order names the free curves in print and when copied, and taking it away holds none" {
  tab = open_tab("/")
  choose_example(tab, "Double Gauss")
  tab.click(css("[aria-label^='{buttons.accept("Surface 2")} ']"))
  saved = tab.stored(:local, "job")

  // Surfaces 4 and 7 are flat.
  caution = "Surfaces 1, 3, 5, 6, 8, 9 and 10 are free, so their radii may still move."
  tab.click(buttons.print)
  expect Outlet.all.filter(outlet => taken_away(tab, outlet).contains(caution))
    == [:copied, :printed]
  expect tab.texts(css("#may-move")) == [caution]
  expect tab.stored(:local, "job") == saved
}

test "a free curve is named even if it matches a plate, and there's nothing to make" {
  tab = lens_tab(["50.8 5 N-BK7 25", "flat 0 air 25"])
  expect tab.texts(css(".order .alert")) == [
    "Surface 1 is free, so its radius may still move.",
    "None. The shop has every plate that this lens needs.",
  ]
  accept(tab, "Surface 1 to plate B12")
  expect tab.count(css("#may-move")) == 0
}
