import test_tabs { BrowserTab, css, open_tab }

with test_tabs

fn choose_example(tab: BrowserTab, name: Str) {
  tab.click("Examples")
  tab.click(css("[role=menuitem]", text: name))
}

test "an example starts with no plates, and its flats need none" {
  tab = open_tab("/")
  tab.click("Accept Surface 4 to plate A8")
  choose_example(tab, "Double Gauss")
  expect tab.texts(css(".figure"))[..3] == ["8", "99.501 mm", "2.143 mm"]
  expect tab.count(css(".hold", text: "None needed")) == 2
  expect tab.texts(css(".hold b")) == []
}

test "a symmetrical lens stays symmetrical, and its twin surfaces share plates" {
  tab = open_tab("/")
  choose_example(tab, "Symmetrical eyepiece")
  expect tab.texts(css("#plate-gauge .figure")) == ["3"]
  tab.click("Accept Surfaces 3 and 4 to plate B7")
  expect tab.texts(css("#to-make span"))
    == ["Surfaces 1 and 6, Ø 24 mm or more", "Surfaces 2 and 5, Ø 24 mm or more"]
}

test "an example replaces a designer's own lens only if she agrees" {
  tab = open_tab("/")
  tab.click("Edit design")
  tab.type("Name", "My triplet")
  tab.click("Save design")
  choose_example(tab, "Cemented achromat")
  tab.click("Cancel")
  expect tab.texts(css(".toolbar strong")) == ["My triplet"]
  choose_example(tab, "Cemented achromat")
  tab.click("Replace")
  expect tab.texts(css(".toolbar strong")) == ["Cemented achromat"]
}

test "the question doesn't promise that a download keeps the design" {
  tab = open_tab("/")
  tab.click("Edit design")
  tab.type("Name", "My triplet")
  tab.click("Save design")
  choose_example(tab, "Cemented achromat")
  expect tab.has_text(css("dialog"), "A download has only the revised surfaces")
}
