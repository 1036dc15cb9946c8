// Fresh pages that have been taken to where several tests begin.
import test_tabs { BrowserTab, css, open_tab }
import ./steps { paste_prescription, replace_lens }

// The editor has been given this prescription, and is still open.
pub fn pasted_tab(lines: [Text]) -> BrowserTab {
  tab = open_tab("/")
  tab.click("Edit design")
  paste_prescription(tab, lines)
  tab
}

// This prescription has been saved as the design.
pub fn lens_tab(lines: [Text]) -> BrowserTab {
  tab = open_tab("/")
  replace_lens(tab, lines)
  tab
}

// A doublet whose first three radii are on the example's rack.
pub fn doublet_tab() -> BrowserTab {
  tab = lens_tab(["60.96 6 N-BK7 25", "-35.56 0.5 air 25", "-36.83 2.5 F2 25", "-150 0 air 25"])
  expect tab.texts(css("#focal-gauge .figure")) == ["96.620 mm"]
  tab
}
