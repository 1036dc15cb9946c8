// What holds for every dialog that a designer types in: nothing that she has made is lost unasked.
import test_tabs { BrowserTab, css, open_tab }
import ../testing/buttons
import ../testing/steps { paste_prescription, table_box }
import ../testing/tabs { lens_tab }

with test_tabs

type Editor = design | plates | prescription | scale

fn Editor.open(self, tab: BrowserTab) {
  tab.click(match self {
    :design | :prescription => buttons.edit_design
    :plates => buttons.edit_plates
    :scale => buttons.scale
  })

  if self is :prescription { tab.click(buttons.paste_prescription) }
}

// A field, and something new to type in it.
fn Editor.entry(self) -> (Text, Text) {
  match self {
    :design => ("Thickness 2", "6.5")
    :plates => (table_box, "K1 22")
    :prescription => (table_box, "50 4 F2 25")
    :scale => ("Focal length, mm", "75")
  }
}

fn save(tab: BrowserTab) { tab.click(css("dialog .primary")) }

fn shown(tab: BrowserTab, editor: Editor) -> List<Text> {
  tab.texts(css(if editor is :design { "#revised td:nth-child(3)" } else { ".rack li" }))
}

test "an editor warns just when saving would replace another tab's work" {
  set_time_limit(120s)
  (mine, theirs) = (each(Editor.design, :plates), each(Editor.design, :plates))
  (tab, other) = (open_tab("/"), open_tab("/"))
  mine.open(tab)
  theirs.open(other)
  (field, text) = theirs.entry()
  other.type(field, text)
  save(other)
  their_work = shown(other, theirs)

  has_warned = tab.has_text(css("dialog"), "Saving will replace its changes.")
  save(tab)
  expect has_warned == (shown(other, theirs) != their_work)
}

test "Escape asks before it discards any typing, however often it's pressed" {
  set_time_limit(120s)
  editor = each(Editor.design, :plates, :prescription, :scale)
  (field, text) = editor.entry()
  tab = open_tab("/")
  editor.open(tab)
  tab.type(field, text)
  for _ in 0..4 { tab.press("escape") }
  expect tab.is_visible(field) and tab.value(field) == text

  tab.press("escape")
  tab.click(buttons.discard)
  expect not tab.is_visible(field)
}

test "Escape asks after a paste, even of the surfaces that the editor already had" {
  lens: List<Text> = ["50 5 N-BK7 25", "flat 0 air 25"]
  tab = lens_tab(lens)
  tab.click(buttons.edit_design)
  paste_prescription(tab, lens)
  tab.press("escape")
  expect tab.is_visible("Discard your changes?")
}

test "the browser asks before a reload just when there's typing to lose" {
  set_time_limit(120s)
  editor = each(Editor.design, :plates, :prescription, :scale)
  (field, text) = editor.entry()
  tab = open_tab("/")
  editor.open(tab)
  tab.reload()
  expect tab.browser_messages() == []

  editor.open(tab)
  tab.type(field, text)
  tab.reload()
  expect tab.browser_messages() == ["Leave site?"]
}

test "an editor that's untouched or saved goes without a question" {
  set_time_limit(120s)
  editor = each(Editor.design, :plates, :scale)
  (field, text) = editor.entry()
  tab = open_tab("/")
  editor.open(tab)
  tab.press("escape")
  expect tab.count(css("dialog")) == 0

  editor.open(tab)
  tab.type(field, text)
  save(tab)
  tab.reload()
  expect tab.browser_messages() == []
}
