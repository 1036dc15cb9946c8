// Where the glass is. An element is known by the position of its front surface.
import ./design { Surface }

// How far a sphere lies to the right of its vertex, at a height from the axis. A sphere that's too
// small to reach the height is taken at its equator.
pub fn sag(curvature: F64, height: F64) -> F64 {
  // The point is on the sphere, and on the half of it that has the vertex.
  claim if curvature.abs() <= 1000.0
      and height.abs() <= 5000.0
      and (curvature * height).abs() < 1.0 {
    (curvature * (result * result + height * height) - 2.0 * result).abs() <= 1e-6
      and result.abs() <= height.abs() + 1e-9
  }

  sine = curvature * height
  if sine.abs() >= 1.0 { return 1.0 / curvature }
  sine * height / (1.0 + (1.0 - sine * sine).sqrt())
}

pub fn is_element(surfaces: [Surface], at: Int) -> Bool {
  0 <= at < surfaces.size - 1 and surfaces[at].glass is not none
}

// An element is as wide as its wider face.
pub fn rim(surfaces: [Surface], element: Int) -> F64 {
  spec front = F64(surfaces[element].diameter) / 2.0
  spec back = F64(surfaces[element + 1].diameter) / 2.0
  claim result >= front and result >= back and (result == front or result == back)

  max(surfaces[element].semi_diameter(), surfaces[element + 1].semi_diameter())
}

// The surface at `at` is a convex face of this element, whether or not it's cemented to another.
spec fn bulges_from(surfaces: [Surface], at: Int, element: Int) -> Bool {
  0 <= element < surfaces.size - 1
    and surfaces[element].glass is not none
    and ((at == element and surfaces[at].radius > 0)
      or (at == element + 1 and surfaces[at].radius < 0))
}

// The height at which a surface's curve ends. A hollow face can stop short, inside a flat ring, but
// a bulging one has to be polished right out to the rim.
pub fn reach(surfaces: [Surface], at: Int) -> F64 {
  claim every element in 0..surfaces.size {
    if bulges_from(surfaces, at, element) { result == rim(surfaces, element) }
  }

  claim if surfaces[at].radius != 0
      and not bulges_from(surfaces, at, at)
      and not bulges_from(surfaces, at, at - 1) {
    result == F64(surfaces[at].diameter) / 2.0
  }

  // No curve stops short of the diameter that it was drawn with.
  claim result >= F64(surfaces[at].diameter) / 2.0

  bulging_element = if surfaces[at].radius > 0 { at } else { at - 1 }
  if is_element(surfaces, bulging_element) {
    rim(surfaces, bulging_element)
  } else {
    surfaces[at].semi_diameter()
  }
}

pub fn is_too_steep(surfaces: [Surface], at: Int) -> Bool {
  surfaces[at].curvature().abs() * reach(surfaces, at) > 1.0
}

// How far a surface lies to the right of its vertex, allowing for its flat ring.
pub fn depth(surfaces: [Surface], at: Int, height: F64) -> F64 {
  sag(surfaces[at].curvature(), min(height.abs(), reach(surfaces, at)))
}

// The distance from a surface to a later one, at a height from the axis.
fn spacing(surfaces: [Surface], front: Int, back: Int, height: F64) -> F64 {
  on_axis = surfaces[front..back].sum(surface => surface.thickness)
  F64(on_axis) - depth(surfaces, front, height) + depth(surfaces, back, height)
}

// A curve that ends before the element's rim goes on from there as a flat ring.
spec fn sag_at_rim(surfaces: [Surface], at: Int, element: Int) -> F64 {
  sag(surfaces[at].curvature(), min(rim(surfaces, element), reach(surfaces, at)))
}

pub fn edge_thickness(surfaces: [Surface], element: Int) -> F64 {
  claim identical(
    result,
    F64(surfaces[element].thickness)
      - sag_at_rim(surfaces, element, element)
      + sag_at_rim(surfaces, element + 1, element),
  )

  prove identical(rim(surfaces, element).abs(), rim(surfaces, element))
  spacing(surfaces, element, element + 1, rim(surfaces, element))
}

// Whether two surfaces could touch. They have air between them, and any glass that's there too is
// narrower than both.
pub fn face_each_other(surfaces: [Surface], front: Int, back: Int) -> Bool {
  require 0 <= front < back < surfaces.size
  claim if back == front + 1 { result == (surfaces[front].glass is none) }

  var has_air = false
  for at in front..back {
    if surfaces[at].glass is none {
      has_air = true
    } else if rim(surfaces, at) >= overlap(surfaces, front, back) {
      return false
    }
  }

  has_air
}

// The least distance between two surfaces, which is negative if their elements run into each other.
// It can only be on the axis, or where a curve or an element ends.
pub fn clearance(surfaces: [Surface], front: Int, back: Int) -> F64 {
  outermost = overlap(surfaces, front, back)
  front_end = spacing(surfaces, front, back, min(reach(surfaces, front), outermost))
  back_end = spacing(surfaces, front, back, min(reach(surfaces, back), outermost))
  min(
    min(front_end, back_end),
    min(spacing(surfaces, front, back, outermost), spacing(surfaces, front, back, 0.0)),
  )
}

// The height up to which both surfaces have glass.
pub fn overlap(surfaces: [Surface], front: Int, back: Int) -> F64 {
  min(outer_height(surfaces, front), outer_height(surfaces, back))
}

// How far the glass on either side of a surface stands from the axis.
pub fn outer_height(surfaces: [Surface], at: Int) -> F64 {
  var height = surfaces[at].semi_diameter()
  if is_element(surfaces, at - 1) { height = max(height, rim(surfaces, at - 1)) }
  if is_element(surfaces, at) { height = max(height, rim(surfaces, at)) }
  height
}

pub fn elements(surfaces: [Surface]) -> List<Int> {
  var found = List<Int>()
  for at in 0..surfaces.size {
    if is_element(surfaces, at) { found.push(at) }
  }

  found
}

// Where a surface crosses the axis, measured from the first one.
pub fn vertex(surfaces: [Surface], at: Int) -> F64 {
  surfaces[..at].sum(surface => F64(surface.thickness))
}

pub fn edges(surfaces: [Surface]) -> List<F64> {
  elements(surfaces).map(element => edge_thickness(surfaces, element))
}
