// The figures in the page's tests were worked out by a separate program, with ray-transfer matrices
// for the focal length and Newton's method to refocus.
import test_tabs { css, open_tab }

with test_tabs

test "the best plate for each surface is listed, with the least effect first" {
  tab = open_tab("/")
  expect tab.texts(css(".choice .summary")) == [
    "Surface 4 to plate A8 R 20.320 · effect 0.060 mm",
    "Surface 2 to plate D8 R 457.200 · effect 0.118 mm",
    "Surface 5 to plate C6 R 81.280 · effect 0.301 mm",
    "Surface 6 to plate A6 R 18.288 · effect 0.415 mm",
    "Surfaces 1 and 3 to a new plate R 22.113 · effect 0.415 mm",
    "Surface 3 to plate A10 R 22.860 · effect 1.085 mm",
    // Plate A9 has less effect on this surface, but it leaves too thin an edge.
    "Surface 1 to plate A10 R 22.860 · effect 2.029 mm",
  ]
  expect tab.texts(css(".choice:last-child .outcome")) == ["Focal 50.021 Edge 1.479 Blur 6.7 µm"]
}

test "accepting a plate changes the choices that remain" {
  tab = open_tab("/")
  tab.click("Accept Surface 1 to plate A10")
  expect tab.texts(css(".choice .summary")) == [
    "Surface 2 to plate D8 R 457.200 · effect 0.118 mm",
    "Surface 4 to plate A8 R 20.320 · effect 0.353 mm",
    "Surface 5 to plate C6 R 81.280 · effect 0.358 mm",
    "Surface 6 to plate A6 R 18.288 · effect 0.732 mm",
    "Surface 3 to plate A10 R 22.860 · effect 0.767 mm",
  ]
  expect tab.is_visible("Back focus 43.249 mm")
}

test "a substitution that loses the focal length says so, and can't be accepted" {
  tab = open_tab("/")
  for choice in ["4 to plate A8", "2 to plate D8", "5 to plate C6", "6 to plate A6"] {
    tab.click("Accept Surface {choice}")
  }

  expect tab.texts(css(".refused h3")) == ["Surfaces 1 and 3 to a new plate"]
  expect tab.texts(css(".reason")) == ["Focal length 50.376 mm, outside 49.772 to 50.272 mm."]
  expect tab.count(css(".refused button")) == 0
}

test "a double click accepts only one plate" {
  tab = open_tab("/")
  pressed = tab.bounding_box("Accept Surface 4 to plate A8")
  tab.double_click("Accept Surface 4 to plate A8")
  expect tab.bounding_box("Accept Surface 2 to plate D8").overlaps(pressed)
  expect tab.count(css(".choice")) == 6
}
