// Lays out a side view of a lens, to scale, in the coordinates of its picture.
import ./design { Surface }
import ./paraxial
import ./rays { Point }
import ./shape

pub const width = 800.0
pub const height = 280.0
pub const axis_y = 118.0
pub const marker_y = 256.0

const margin = 56.0
const max_radius = 98.0

// The picture has `scale` units to a millimetre, and the first surface's vertex is at `origin`.
pub data Frame { scale: F64, origin: F64 }

// The frame takes in the focus, unless that would make the glass less than half as large.
pub fn frame_for(surfaces: [Surface]) -> Frame {
  last = surfaces.size - 1
  start = min(0.0, shape.depth(surfaces, 0, shape.outer_height(surfaces, 0)))
  end = shape.vertex(surfaces, last)
    + max(0.0, shape.depth(surfaces, last, shape.outer_height(surfaces, last)))
  tallest = surfaces.map(surface => surface.semi_diameter()).max() else 1.0
  room = width - 2.0 * margin
  for_glass = min(max_radius / tallest, 0.8 * room / (end - start))
  for_focus = room / (max(end, focus_of(surfaces)) - start)
  scale = if for_focus >= for_glass / 2.0 { min(for_glass, for_focus) } else { for_glass }
  Frame { scale, origin: margin - start * scale }
}

// Where the rays near the axis meet it, measured from the first surface.
pub fn focus_of(surfaces: [Surface]) -> F64 {
  shape.vertex(surfaces, surfaces.size - 1) + paraxial.back_focus(surfaces)
}

pub fn Frame.x(self, z: F64) -> F64 { @origin + z * @scale }

pub fn Frame.y(self, y: F64) -> F64 { axis_y - y * @scale }

// The text for the `points` of an SVG polyline or polygon.
pub fn Frame.plot(self, points: [Point]) -> Text {
  points.map(point => "{@x(point.z).to_fixed(1)},{@y(point.y).to_fixed(1)}").join(" ")
}

// A surface's curve from its bottom to its top, with its flat ring as far as `extent`.
pub fn profile(surfaces: [Surface], at: Int, extent: F64) -> List<Point> {
  reach = min(extent, shape.reach(surfaces, at))
  heights = [-extent] + List.filled_by(33, step => reach * F64(step - 16) / 16.0) + [extent]
  heights.map(y => Point { z: shape.vertex(surfaces, at) + shape.depth(surfaces, at, y), y })
}

pub fn outline(surfaces: [Surface], element: Int) -> List<Point> {
  rim = shape.rim(surfaces, element)
  profile(surfaces, element, rim) + profile(surfaces, element + 1, rim).reversed()
}

// A real ray from the left of the picture to a little past the focus, or to where it's lost.
pub fn Frame.ray(self, surfaces: [Surface], entry_height: F64) -> List<Point> {
  path = rays.follow(surfaces, entry_height)
  points = [Point { z: -@origin / @scale, y: entry_height }] + path.hits
  exit = path.exit else return points
  right_edge = (width - @origin) / @scale
  focus = focus_of(surfaces)
  z = if focus > exit.from.z { min(right_edge, focus + 30.0 / @scale) } else { right_edge }
  points + [Point { z, y: exit.height_at(z) }]
}

// Surfaces can be too close for their numbers, so those are spread evenly under the lens.
pub fn Frame.marker_x(self, surfaces: [Surface], at: Int) -> F64 {
  gaps = F64(surfaces.size - 1)
  length = shape.vertex(surfaces, surfaces.size - 1) * @scale
  span = min(max(length, 46.0 * gaps), width - margin)
  left = (@origin + (length - span) / 2.0).clamp(
    margin / 2.0,
    max(margin / 2.0, width - margin / 2.0 - span),
  )
  left + span * F64(at) / gaps
}

test "any lens can be laid out" (drawn: design.Design) {
  lens = drawn.surfaces
  frame = frame_for(lens)
  expect frame.scale > 0.0 and frame.origin.is_finite()
  for at in 0..lens.size { expect 0.0 < frame.marker_x(lens, at) < width }
  expect not frame.plot(frame.ray(lens, F64(drawn.beam) / 2.0)).contains("NaN")
}
