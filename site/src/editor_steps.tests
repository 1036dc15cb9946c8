import test_tabs { BrowserTab, css }

// Saves the design with these figures typed in its settings, which are given by their labels.
pub fn set_figures(tab: BrowserTab, figures: [(Str, Str)]) {
  tab.click("Edit design")
  for (label, figure) in figures { tab.type(label, figure) }

  tab.click("Save design")
}

pub fn choose_example(tab: BrowserTab, name: Str) {
  tab.click("Examples")
  tab.click(css("[role=menuitem]", text: name))
}
