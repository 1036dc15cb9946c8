// The browser's copy of the job, also as earlier versions of the page wrote it.
import test_tabs { open_tab }
import ./testing/buttons
import ./testing/screen { accepted_plates, radii, revised_rows }
import ./testing/steps { accept }

with test_tabs

test "the job is still there after a reload" {
  tab = open_tab("/")
  accept(tab, "Surface 1 to plate A10")
  before = radii(tab)
  tab.reload()
  expect accepted_plates(tab) == ["A10"]
  expect radii(tab) == before
}

// A designer may have ordered plates for these free radii, so they shouldn't drift.
test "a job that the first version saved opens with the same radii" {
  saved = [
    `{"fitting":{"design":{"name":"Cemented achromat","surfaces":[`,
    `{"radius":62.800,"thickness":4.000,"glass":{"name":"N-BK7","index":1.51680},"diameter":25.400},`,
    `{"radius":-45.700,"thickness":2.500,"glass":{"name":"SF5","index":1.67270},"diameter":25.400},`,
    `{"radius":-128.200,"thickness":0.000,"diameter":25.400}],`,
    `"beam":22.000,"limits":{"focal_tolerance":1.00,"min_edge":0.850}},`,
    `"accepted":[63.500,null,null]},"plates":[{"name":"C2","radius":63.500}]}`,
  ]
  tab = open_tab("/")
  tab.store(:local, "job", saved.join(""))
  tab.reload()
  expect accepted_plates(tab) == ["C2"]
  expect radii(tab) == ["63.500", "-46.070", "-126.635"]
  tab.click(buttons.edit_design)
  for field in [
    "Field angle, °",
    "Entrance pupil, mm",
    "Back focus ± mm",
    "Greatest blur, µm",
    "Greatest field blur, µm",
  ] {
    expect tab.value(field) == ""
  }
}

test "a job that was saved with air as a glass opens as it was, and the editor makes that air" {
  saved = [
    `{"fitting":{"design":{"name":"Spaced pair","surfaces":[`,
    `{"radius":60.000,"thickness":2.000,"glass":{"name":"N-BK7","index":1.51680},"diameter":30.000},`,
    `{"radius":30.000,"thickness":10.000,"glass":{"name":"air","index":1.00027},"diameter":16.000},`,
    `{"radius":40.000,"thickness":5.000,"glass":{"name":"N-BK7","index":1.51680},"diameter":30.000},`,
    `{"radius":0.000,"thickness":0.000,"diameter":30.000}],`,
    `"beam":10.000,"limits":{"focal_tolerance":0.50,"min_edge":1.450}},`,
    `"accepted":[60.000,null,null,null]},"plates":[{"name":"K1","radius":60.000}]}`,
  ]
  tab = open_tab("/")
  tab.store(:local, "job", saved.join(""))
  tab.reload()
  expect accepted_plates(tab) == ["K1"]
  expect revised_rows(tab)[1] == "2 30.000 10.000 air 1.00027 16.000 8.900 to make"
  tab.click(buttons.edit_design)
  tab.click(buttons.save_design)
  expect accepted_plates(tab) == ["K1"]
  expect revised_rows(tab)[1] == "2 30.000 10.000 air 16.000 to make"
}

test "a damaged job gives way to the example, and the page says so" {
  tab = open_tab("/")
  accept(tab, "Surface 4 to plate A8")
  saved = tab.stored(:local, "job") else panic("nothing was saved")
  tab.store(:local, "job", saved.replace("[null,null,null,20.320", "[20.320"))
  tab.reload()
  expect accepted_plates(tab) == []
  expect tab.is_visible("The saved job couldn’t be read, so this is the example.")
}
