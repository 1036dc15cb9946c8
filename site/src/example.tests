// Follows the example in README.md, and reads back each figure that it gives.
import test_tabs { css, wait }
import ./testing/buttons
import ./testing/screen { focal_length, radii, verdict }
import ./testing/steps { accept, copied_order }
import ./testing/tabs { pasted_tab }

with test_tabs

test "README.md's example goes from a pasted prescription to its order" {
  set_time_limit(120s)
  tab = pasted_tab([
    "Radius,Thickness,Glass,Diameter",
    "62.8,4,N-BK7,25.4",
    "-45.7,2.5,SF5,25.4",
    "-128.2,,air,25.4",
  ])
  expect verdict(tab).starts_with("Focal length 100.130 mm.") and tab.count(css(".reminder")) == 1
  tab.type("Name", "Achromat")
  tab.type("Beam, mm", "22")
  tab.type("Thinnest edge", "0.85")
  tab.type("Field angle, °", "")
  tab.type("Entrance pupil, mm", "")
  tab.click(buttons.save_design)
  expect tab.texts(css("#plate-gauge .figure")) == ["3"]

  expect tab.texts(css(".choice .summary")).first()
    == "Surface 2 to plate B10 R 46.230 · effect 0.379 mm"
  accept(tab, "Surface 2 to plate B10")
  expect radii(tab) == ["63.011", "-46.230", "-128.470"] and focal_length(tab) == "100.130 mm"

  // A second press in the same place would be ignored as a double click.
  wait(1s)
  expect tab.texts(css(".choice h3")).first() == "Surface 3 to plate C12"
  accept(tab, "Surface 3 to plate C12")
  expect radii(tab)[0] == "63.473" and tab.texts(css("#plate-gauge .figure")) == ["1"]
  expect tab.texts(css(".cost, .outcome > :first-child"))
    == ["0 plates left to make", "Focal 100.165"]

  tab.click(buttons.hold_radii)
  expect copied_order(tab) == """
    Achromat
    Focal length 100.130 mm, back focus 97.256 mm

    Plates to make: 1
    R 63.473: Surface 1, Ø 26 mm or more

    Plates from the rack: 2
    R 46.230: Surface 2, plate B10
    R 127.000: Surface 3, plate C12

    """
}
