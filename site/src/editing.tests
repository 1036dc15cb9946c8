// What holds for every dialog that a designer types in: nothing that she has made is lost unasked.
import test_tabs { BrowserTab, css, open_tab }

with test_tabs

type Editor = design | plates

fn Editor.open(self, tab: BrowserTab) {
  tab.click(if self is :design { "Edit design" } else { "Edit plates" })
}

fn Editor.change(self, tab: BrowserTab) {
  match self {
    :design => tab.type("Thickness 2", "6.5")
    :plates => tab.type(css("textarea"), "K1 22")
  }
}

fn save(tab: BrowserTab) { tab.click(css("dialog .primary")) }

fn shown(tab: BrowserTab, editor: Editor) -> List<Text> {
  tab.texts(css(if editor is :design { "#revised td:nth-child(3)" } else { ".rack li" }))
}

test "an editor warns just when saving would replace another tab's work" {
  set_time_limit(120s)
  (mine, theirs) = (each(Editor.design, :plates), each(Editor.design, :plates))
  (tab, other) = (open_tab("/"), open_tab("/"))
  mine.open(tab)
  theirs.open(other)
  theirs.change(other)
  save(other)
  their_work = shown(other, theirs)

  has_warned = tab.has_text(css("dialog"), "Saving will replace its changes.")
  save(tab)
  expect has_warned == (shown(other, theirs) != their_work)
}
