// A slow model of a lens, written from README.md. It shares no optics with the page, and must not:
// it multiplies ray-transfer matrices for the focal length, and uses Pythagoras for the glass.
import ./design { Design, Surface }

// The power of a lens whose curvatures have each grown by a share.
pub fn power(lens: [Surface], shares: [F64]) -> F64 {
  var a = 1.0, b = 0.0, c = 0.0, d = 1.0, before = 1.0
  for at, surface in lens {
    after = if surface.glass is some(glass) { F64(glass.index) } else { 1.0 }
    bend = if surface.radius == 0 {
      0.0
    } else {
      (after - before) * (1.0 + shares[at]) / F64(surface.radius)
    }

    (c, d) = (c - bend * a, d - bend * b)
    (a, b) = (a + c * F64(surface.thickness) / after, b + d * F64(surface.thickness) / after)
    before = after
  }

  -c
}

pub fn focal_length(lens: [Surface]) -> F64 { 1.0 / power(lens, List.filled(lens.size, 0.0)) }

// Where a ray that came in parallel to the axis would cross it, measured from the last surface.
// This finds each surface's image in turn, by the lensmaker's equation.
pub fn back_focus(lens: [Surface]) -> F64 {
  var vergence = 0.0, before = 1.0, distance = 0.0
  for surface in lens {
    after = if surface.glass is some(glass) { F64(glass.index) } else { 1.0 }
    vergence /= 1.0 - distance * vergence / before
    if surface.radius != 0 { vergence += (after - before) / F64(surface.radius) }
    (before, distance) = (after, F64(surface.thickness))
  }

  before / vergence
}

// One side of an element. It's a sphere out to the height `end`, and flat from there.
pub data Face { vertex: F64, radius: F64, end: F64 }

// Where the face is along the axis, at a height.
pub fn Face.position(self, height: F64) -> F64 {
  if @radius == 0.0 { return @vertex }
  on_curve = min(height, @end)
  @vertex + @radius - @radius.sign() * (@radius * @radius - on_curve * on_curve).sqrt()
}

pub fn Face.is_too_steep(self) -> Bool { @radius != 0.0 and @end > @radius.abs() }

// `at` is the position of its front surface.
pub data Element { at: Int, front: Face, back: Face, rim: F64 }

pub fn Element.edge(self) -> F64 { @back.position(@rim) - @front.position(@rim) }

pub fn elements(lens: [Surface]) -> List<Element> {
  var found = List<Element>(), vertex = 0.0
  for at in 0..lens.size - 1 {
    (first, second) = (lens[at], lens[at + 1])
    var front = Face { vertex, radius: F64(first.radius), end: F64(first.diameter) / 2.0 }
    vertex += F64(first.thickness)
    var back = Face { vertex, radius: F64(second.radius), end: F64(second.diameter) / 2.0 }
    if first.glass is none { continue }

    rim = max(front.end, back.end)
    if first.radius > 0 { front.end = rim }
    if second.radius < 0 { back.end = rim }
    found.push(Element { at, front, back, rim })
  }

  // A hollow face that's cemented has to take all of its neighbour's bulge.
  for next in 1..found.size {
    if found[next].at != found[next - 1].at + 1 { continue }
    end = max(found[next - 1].back.end, found[next].front.end)
    (found[next - 1].back.end, found[next].front.end) = (end, end)
  }

  found
}

pub fn is_too_steep(lens: [Surface]) -> Bool {
  elements(lens).any(element => element.front.is_too_steep() or element.back.is_too_steep())
}

// The least distance between two elements. It tries every quarter of a millimetre from the axis,
// which takes in the end of each curve if the diameters are whole millimetres.
pub fn gap(earlier: Element, later: Element) -> F64 {
  steps = (4.0 * min(earlier.rim, later.rim)).to_int_clamped(0, 20_000)
  heights = List.filled_by(steps + 1, step => F64(step) / 4.0)
  heights.map(height => later.front.position(height) - earlier.back.position(height)).min() else 0.0
}

pub fn has_collision(lens: [Surface]) -> Bool {
  all = elements(lens)
  for later in 1..all.size {
    if all[..later].any(earlier => gap(earlier, all[later]) < 0.0) { return true }
  }

  false
}

// This leaves out the blurs, which slow_rays.tests gives only to 2%.
pub fn is_within(drawn: Design, lens: [Surface]) -> Bool {
  limits = drawn.limits
  percent_off = 100.0 * (focal_length(lens) / focal_length(drawn.surfaces) - 1.0).abs()
  most = if limits.max_edge is some(limit) { F64(limit) } else { F64.infinity() }
  shift = (back_focus(lens) - back_focus(drawn.surfaces)).abs()
  percent_off <= F64(limits.focal_tolerance)
    and (if limits.back_focus_tolerance is some(limit) { shift <= F64(limit) } else { true })
    and not is_too_steep(lens)
    and elements(lens).all(element => F64(limits.min_edge) <= element.edge() <= most)
    and not has_collision(lens)
}
