// Fresh pages that have been taken to where several tests begin.
import test_tabs { BrowserTab, open_tab }
import ./buttons
import ./screen { focal_length }
import ./steps { accept, paste_prescription, replace_lens }

// The editor has been given this prescription, and is still open.
pub fn pasted_tab(lines: [Text]) -> BrowserTab {
  tab = open_tab("/")
  tab.click(buttons.edit_design)
  paste_prescription(tab, lines)
  tab
}

// This prescription has been saved as the design.
pub fn lens_tab(lines: [Text]) -> BrowserTab {
  tab = open_tab("/")
  replace_lens(tab, lines)
  tab
}

// A doublet whose first three radii are on the example's rack.
pub fn doublet_tab() -> BrowserTab {
  tab = lens_tab(["60.96 6 N-BK7 25", "-35.56 0.5 air 25", "-36.83 2.5 F2 25", "-150 0 air 25"])
  expect focal_length(tab) == "96.620 mm"
  tab
}

fn triplet_after(offers: [Text]) -> BrowserTab {
  tab = open_tab("/")
  for offer in offers { accept(tab, offer) }

  tab
}

// The triplet after its first four offers, which leave surfaces 1 and 3 free.
pub fn two_free_tab() -> BrowserTab {
  triplet_after([
    "Surface 4 to plate A8",
    "Surface 2 to plate D8",
    "Surface 5 to plate C6",
    "Surface 6 to plate A6",
  ])
}

// The triplet with a new plate for two surfaces, plates from the rack for two, and two free.
pub fn shared_plate_tab() -> BrowserTab {
  triplet_after([
    "Surfaces 1 and 3 to a new plate",
    "Surface 4 to plate A8",
    "Surface 2 to plate D8",
  ])
}

// The triplet with no plate left to make.
pub fn all_on_rack_tab() -> BrowserTab {
  triplet_after([
    "Surface 4 to plate A8",
    "Surface 2 to plate D8",
    "Surface 6 to plate A6",
    "Surface 3 to plate A10",
    "Surface 1 to plate A10",
    "Surface 5 to plate C5",
  ])
}

// The triplet with a plate on surface 5 that's within the limits only while surface 2 has its own.
pub fn propped_tab() -> BrowserTab {
  tab = triplet_after(["Surface 2 to plate D8"])
  tab.click(buttons.plates_for(5))
  accept(tab, "Surface 5 to plate C8")
  tab
}
