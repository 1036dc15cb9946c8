import test_tabs { BrowserTab }

// Saves the design with these figures typed in its settings, which are given by their labels.
pub fn set_figures(tab: BrowserTab, figures: [(Str, Str)]) {
  tab.click("Edit design")
  for (label, figure) in figures { tab.type(label, figure) }

  tab.click("Save design")
}
