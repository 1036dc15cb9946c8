import test_tabs { BrowserTab, css, open_tab }
import ../testing/steps { accept }

with test_tabs

// The corners of one of the drawing's shapes.
fn points_of(tab: BrowserTab, selector: Str) -> List<(F64, F64)> {
  text = tab.attribute(css(selector), "points") else panic("the shape has no points")
  text.split(' ').list().map(pair => {
    (x, y) = pair.cut(',')
    (x.to_float() else F64.nan(), (y else "").to_float() else F64.nan())
  })
}

test "the drawing shows the triplet to scale, with its rays meeting at the focus" {
  tab = open_tab("/")
  expect tab.count(css(".glass")) == 3
  expect tab.texts(css(".face text")) == ["1", "2", "3", "4", "5", "6"]
  expect tab.is_visible("Back focus 42.436 mm")

  // The first element is 17 mm across and 3.259 mm thick, with an edge of 1.469 mm.
  glass = points_of(tab, "polygon:nth-of-type(1)")
  scale = (glass[0].1 - glass[34].1) / 17.0
  expect ((glass[52].0 - glass[17].0) / scale - 3.259).abs() < 0.02
  expect ((glass[35].0 - glass[34].0) / scale - 1.469).abs() < 0.02

  // The outermost ray enters 5 mm from the axis, and crosses it 60.405 mm from the first vertex.
  ray = points_of(tab, "svg > polyline:nth-of-type(1)")
  (axis, (x1, y1), (x2, y2)) = (glass[17].1, ray[6], ray[7])
  expect ((ray[0].1 - axis) / scale - 5.0).abs() < 0.02
  crossing = x1 + (x2 - x1) * (axis - y1) / (y2 - y1)
  expect ((crossing - glass[17].0) / scale - 60.405).abs() < 0.3
}

test "the glass, its faces and the focus are drawn from the revised lens" {
  tab = open_tab("/")
  accept(tab, "Surface 1 to plate A10")

  // The first element's edge is now 1.537 mm, and the focus is 61.218 mm from its vertex.
  glass = points_of(tab, "polygon:nth-of-type(1)")
  scale = (glass[0].1 - glass[34].1) / 17.0
  expect ((glass[35].0 - glass[34].0) / scale - 1.537).abs() < 0.02
  expect points_of(tab, "g:nth-of-type(1) .curve") == glass[..35]
  focus = (tab.attribute(css(".focus"), "cx") else "").to_float() else F64.nan()
  expect ((focus - glass[17].0) / scale - 61.218).abs() < 0.05
}
