import test_tabs { css, open_tab }
import ../testing/buttons
import ../testing/screen { rack_plates, verdict }

with test_tabs

test "a list can come from a file, unless that isn't text" {
  tab = open_tab("/")
  tab.add_file("plates.csv", "text/csv", "Name,Radius\nK1,22\nK2,80\n".bytes)
  tab.add_file("photo.png", "image/png", [0x89, 0xff, 0xfe])
  tab.click(buttons.edit_plates)
  tab.drop_files(css(".drop-zone"), ["photo.png"])
  expect tab.is_visible("That isn’t a text or CSV file of up to 1 MB.")
  tab.drop_files(css(".drop-zone"), ["plates.csv"])
  tab.click(buttons.save_plates(2))
  expect rack_plates(tab) == ["K1 22.000", "K2 80.000"]
}

test "a prescription can come from a file whose lines end in CR LF" {
  contents = "Radius,Thickness,Glass,Diameter\r\n50,5,N-BK7,25\r\n-200,,air,25\r\n"
  tab = open_tab("/")
  tab.add_file("lens.csv", "text/csv", contents.bytes)
  tab.click(buttons.edit_design)
  tab.click(buttons.paste_prescription)
  tab.drop_files(css(".drop-zone"), ["lens.csv"])
  tab.click(buttons.use_surfaces)
  expect verdict(tab) == "Focal length 77.930 mm."
}

test "a file of over 1 MB is refused, and the list stays as it was" {
  contents = "A1 25.4\n".repeat(125_001)
  expect contents.size == 1_000_008
  tab = open_tab("/")
  tab.add_file("plates.txt", "text/plain", contents.bytes)
  tab.click(buttons.edit_plates)
  tab.drop_files(css(".drop-zone"), ["plates.txt"])
  expect tab.is_visible("That isn’t a text or CSV file of up to 1 MB.")
  expect tab.is_enabled(buttons.save_plates(50))
}
