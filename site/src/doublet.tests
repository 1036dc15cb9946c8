import test_tabs { BrowserTab, css, open_tab }

// Opens the page on a doublet whose first three radii are on the example's rack.
pub fn doublet_tab() -> BrowserTab {
  tab = open_tab("/")
  tab.click("Edit design")
  tab.click("Paste a prescription")
  tab.type(css("textarea"), "60.96 6 N-BK7 25\n-35.56 0.5 air 25\n-36.83 2.5 F2 25\n-150 0 air 25")
  tab.click("Use these surfaces")
  tab.click("Save design")
  expect tab.texts(css("#focal-gauge .figure")) == ["96.620 mm"]
  tab
}
