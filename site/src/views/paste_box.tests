import test_tabs { css, open_tab }
import ../testing/buttons
import ../testing/screen { rack_plates }

with test_tabs

test "a list can come from a file, unless that isn't text" {
  tab = open_tab("/")
  tab.add_file("plates.csv", "text/csv", "Name,Radius\nK1,22\nK2,80\n".bytes)
  tab.add_file("photo.png", "image/png", [0x89, 0xff, 0xfe])
  tab.click(buttons.edit_plates)
  tab.drop_files(css(".drop-zone"), ["photo.png"])
  expect tab.is_visible("That isn’t a text or CSV file of up to 1 MB.")
  tab.drop_files(css(".drop-zone"), ["plates.csv"])
  tab.click(buttons.save_plates(2))
  expect rack_plates(tab) == ["K1 22.000", "K2 80.000"]
}
