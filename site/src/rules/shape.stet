// Where the glass is. An element is known by the position of its front surface.
import ./design { Surface }

// How far a sphere lies to the right of its vertex, at a height from the axis. A sphere that's too
// small to reach the height is taken at its equator.
pub fn sag(curvature: F64, height: F64) -> F64 {
  sine = curvature * height
  if sine.abs() >= 1.0 { return 1.0 / curvature }
  sine * height / (1.0 + (1.0 - sine * sine).sqrt())
}

pub fn is_element(surfaces: [Surface], at: Int) -> Bool {
  0 <= at < surfaces.size - 1 and surfaces[at].glass is not none
}

pub fn is_air_space(surfaces: [Surface], at: Int) -> Bool {
  0 <= at < surfaces.size - 1 and surfaces[at].glass is none
}

// An element is as wide as its wider face.
pub fn rim(surfaces: [Surface], element: Int) -> F64 {
  max(surfaces[element].semi_diameter(), surfaces[element + 1].semi_diameter())
}

// The height at which a surface's curve ends. A hollow face can stop short, inside a flat ring, but
// a bulging one has to be polished right out to the rim.
pub fn reach(surfaces: [Surface], at: Int) -> F64 {
  bulging_element = if surfaces[at].radius > 0 { at } else { at - 1 }
  if is_element(surfaces, bulging_element) {
    rim(surfaces, bulging_element)
  } else {
    surfaces[at].semi_diameter()
  }
}

pub fn is_too_steep(surfaces: [Surface], at: Int) -> Bool {
  surfaces[at].curvature().abs() * reach(surfaces, at) > 1.0
}

// How far a surface lies to the right of its vertex, allowing for its flat ring.
pub fn depth(surfaces: [Surface], at: Int, height: F64) -> F64 {
  sag(surfaces[at].curvature(), min(height.abs(), reach(surfaces, at)))
}

// The distance from a surface to the next, at a height from the axis.
fn spacing(surfaces: [Surface], at: Int, height: F64) -> F64 {
  F64(surfaces[at].thickness) - depth(surfaces, at, height) + depth(surfaces, at + 1, height)
}

pub fn edge_thickness(surfaces: [Surface], element: Int) -> F64 {
  spacing(surfaces, element, rim(surfaces, element))
}

// The least distance across an air space, which is negative if its two elements overlap. Away from
// the axis, that can only be where a curve or an element ends.
pub fn clearance(surfaces: [Surface], at: Int) -> F64 {
  overlap = min(outer_height(surfaces, at), outer_height(surfaces, at + 1))
  front_end = spacing(surfaces, at, min(reach(surfaces, at), overlap))
  back_end = spacing(surfaces, at, min(reach(surfaces, at + 1), overlap))
  min(min(front_end, back_end), min(spacing(surfaces, at, overlap), F64(surfaces[at].thickness)))
}

// How far the glass on either side of a surface stands from the axis.
pub fn outer_height(surfaces: [Surface], at: Int) -> F64 {
  var height = surfaces[at].semi_diameter()
  if is_element(surfaces, at - 1) { height = max(height, rim(surfaces, at - 1)) }
  if is_element(surfaces, at) { height = max(height, rim(surfaces, at)) }
  height
}

pub fn elements(surfaces: [Surface]) -> List<Int> {
  var found = List<Int>()
  for at in 0..surfaces.size {
    if is_element(surfaces, at) { found.push(at) }
  }

  found
}

// Where a surface crosses the axis, measured from the first one.
pub fn vertex(surfaces: [Surface], at: Int) -> F64 {
  surfaces[..at].sum(surface => F64(surface.thickness))
}

pub fn edges(surfaces: [Surface]) -> List<F64> {
  elements(surfaces).map(element => edge_thickness(surfaces, element))
}
