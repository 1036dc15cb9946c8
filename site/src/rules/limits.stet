// Judges a revised lens against the limits of the design that it came from.
import ./design { Design, Surface }
import ./paraxial
import ./rays
import ./shape

// Surfaces are given by their positions, and an element by that of its first surface.
pub type Breach =
  | focal_length(F64)
  | too_steep(surface: Int)
  | thin_edge(element: Int, thickness: F64)
  | thick_edge(element: Int, thickness: F64)
  | collision(front: Int, back: Int)
  | back_focus(F64)
  | blur(F64?)
  | field_blur(F64?)

// The focal length to restore is that of the lens as it was drawn.
pub fn target(design: Design) -> F64 { paraxial.focal_length(design.surfaces) }

// How many millimetres the focal length may be from its target, either way.
pub fn allowance(design: Design) -> F64 {
  target(design).abs() * F64(design.limits.focal_tolerance) / 100.0
}

pub spec fn is_focal_length_within(design: Design, surfaces: [Surface]) -> Bool {
  drawn = paraxial.focal_length(design.surfaces)
  (paraxial.focal_length(surfaces) - drawn).abs()
    <= drawn.abs() * F64(design.limits.focal_tolerance) / 100.0
}

pub spec fn is_edge_within(design: Design, surfaces: [Surface], at: Int) -> Bool {
  if at < surfaces.size - 1 and surfaces[at].glass is not none {
    edge = shape.edge_thickness(surfaces, at)
    edge >= F64(design.limits.min_edge)
      and if design.limits.max_edge is some(most) { edge <= F64(most) }
  } else {
    true
  }
}

pub spec fn can_be_built(surfaces: [Surface], at: Int) -> Bool {
  not shape.is_too_steep(surfaces, at) and every later in at + 1..surfaces.size {
    if shape.face_each_other(surfaces, at, later) { shape.clearance(surfaces, at, later) >= 0.0 }
  }
}

// A blur that's unknown is outside any limit.
pub spec fn is_image_within(design: Design, surfaces: [Surface]) -> Bool {
  (if design.limits.back_focus_tolerance is some(most) {
    (paraxial.back_focus(surfaces) - paraxial.back_focus(design.surfaces)).abs() <= F64(most)
  })
    and (if design.limits.max_blur is some(most) {
      rays.blur(surfaces, F64(design.beam)) is some(size) and size <= F64(most)
    })
    and if design.limits.max_field_blur is some(most) {
      rays.field_blur(design, surfaces) is some(size) and size <= F64(most)
    }
}

pub spec fn is_within(design: Design, surfaces: [Surface]) -> Bool {
  is_focal_length_within(design, surfaces)
    and is_image_within(design, surfaces)
    and every at in 0..surfaces.size {
      is_edge_within(design, surfaces, at) and can_be_built(surfaces, at)
    }
}

// Each test asks whether a figure is good, so one that isn't a number counts as a breach.
pub fn breaches(design: Design, surfaces: [Surface]) -> List<Breach> {
  claim result.is_empty() == is_within(design, surfaces)

  var found = List<Breach>()
  focal_length = paraxial.focal_length(surfaces)
  if not ((focal_length - target(design)).abs() <= allowance(design)) {
    found.push(:focal_length(focal_length))
  }

  for at in 0..surfaces.size {
    invariant found.is_empty()
      == (is_focal_length_within(design, surfaces) and every done in 0..at {
        is_edge_within(design, surfaces, done) and can_be_built(surfaces, done)
      })

    if breach_at(design, surfaces, at) is some(breach) { found.push(breach) }
  }

  found + image_breaches(design, surfaces)
}

fn image_breaches(design: Design, surfaces: [Surface]) -> List<Breach> {
  claim result.is_empty() == is_image_within(design, surfaces)

  var found = List<Breach>()
  if design.limits.back_focus_tolerance is some(most) {
    back_focus = paraxial.back_focus(surfaces)
    shift = back_focus - paraxial.back_focus(design.surfaces)
    if not (shift.abs() <= F64(most)) { found.push(:back_focus(back_focus)) }
  }

  if design.limits.max_blur is some(most) {
    blur = rays.blur(surfaces, F64(design.beam))
    if not (blur is some(size) and size <= F64(most)) { found.push(:blur(blur)) }
  }

  if design.limits.max_field_blur is some(most) {
    blur = rays.field_blur(design, surfaces)
    if not (blur is some(size) and size <= F64(most)) { found.push(:field_blur(blur)) }
  }

  found
}

fn breach_at(design: Design, surfaces: [Surface], at: Int) -> Breach? {
  require 0 <= at < surfaces.size
  claim (result is none) == (is_edge_within(design, surfaces, at) and can_be_built(surfaces, at))

  if shape.is_too_steep(surfaces, at) { return :too_steep(at) }
  if shape.is_element(surfaces, at) {
    edge = shape.edge_thickness(surfaces, at)
    if not (edge >= F64(design.limits.min_edge)) { return :thin_edge(at, edge) }
    if design.limits.max_edge is some(most) and not (edge <= F64(most)) {
      return :thick_edge(at, edge)
    }
  }

  for later in at + 1..surfaces.size {
    if shape.face_each_other(surfaces, at, later)
        and not (shape.clearance(surfaces, at, later) >= 0.0) {
      return :collision(at, later)
    }
  }

  none
}
