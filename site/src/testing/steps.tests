// What a designer does on the page, for the page's tests to share.
import test_tabs { BrowserTab, becomes_true, css }
import ./buttons
import ./screen { search_status }

// The box in which a prescription or a plate list is entered.
pub const table_box = css("textarea")

// The offer is given by its title, such as "Surface 4 to plate A8".
pub fn accept(tab: BrowserTab, offer: Str) { tab.click(buttons.accept(offer)) }

pub fn choose_example(tab: BrowserTab, name: Str) {
  tab.click(buttons.examples)
  tab.click(css("[role=menuitem]", text: name))
}

// Opens the editor, and types these figures in the fields that have these labels.
pub fn type_figures(tab: BrowserTab, figures: [(Str, Str)]) {
  tab.click(buttons.edit_design)
  for (label, figure) in figures { tab.type(label, figure) }
}

pub fn set_figures(tab: BrowserTab, figures: [(Str, Str)]) {
  type_figures(tab, figures)
  tab.click(buttons.save_design)
}

// Starts from the editor, and ends there unless the prescription is refused.
pub fn paste_prescription(tab: BrowserTab, lines: [Text]) {
  tab.click(buttons.paste_prescription)
  retry_prescription(tab, lines)
}

// Starts from the dialog that a refused prescription has left open.
pub fn retry_prescription(tab: BrowserTab, lines: [Text]) {
  paste_table(tab, lines)
  tab.click(buttons.use_surfaces)
}

pub fn replace_lens(tab: BrowserTab, lines: [Text]) {
  tab.click(buttons.edit_design)
  paste_prescription(tab, lines)
  tab.click(buttons.save_design)
}

// Opens the plates' editor, and types these lines in place of its list.
pub fn type_plates(tab: BrowserTab, lines: [Text]) {
  tab.click(buttons.edit_plates)
  type_table(tab, lines)
}

// Each line has to be a plate.
pub fn replace_rack(tab: BrowserTab, lines: [Text]) {
  type_plates(tab, lines)
  tab.click(buttons.save_plates(lines.size))
}

// This goes a key at a time, so a plate list is also read at each stage of being half typed.
pub fn type_table(tab: BrowserTab, lines: [Text]) { tab.type(table_box, lines.join("\n")) }

pub fn paste_table(tab: BrowserTab, lines: [Text]) {
  type_table(tab, [])
  tab.paste(table_box, lines.join("\n"))
}

pub fn find_sets(tab: BrowserTab) {
  tab.click(buttons.find_sets)
  expect becomes_true(5s, () => search_status(tab).starts_with("The search has finished."))
}

pub fn copied_order(tab: BrowserTab) -> Text {
  tab.click(buttons.copy_order)
  tab.copied() else panic("nothing was copied")
}

// The job of `other`, which is in another browser, is saved under `tab` before it can hear of that.
pub fn overtake(tab: BrowserTab, other: BrowserTab) {
  tab.store(:local, "job", other.stored(:local, "job"), is_heard: false)
}
