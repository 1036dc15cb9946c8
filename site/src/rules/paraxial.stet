// Traces a ray that stays near the axis, where a lens is linear.
import ./design { Surface }

// A lens whose focal length is more than this many millimetres is taken not to bend the light.
pub const max_focal_length = 1_000_000

// A ray as it leaves the last surface, having entered parallel to the axis at a height of 1.
data Ray { height: F64, slope: F64 }

// The curvatures are given apart from the surfaces, so that refocusing can try unrounded ones.
fn trace_ray(surfaces: [Surface], curvatures: [F64]) -> Ray {
  require curvatures.size == surfaces.size

  var height = 1.0, slope = 0.0, index = 1.0, distance = 0.0
  for at, surface in surfaces {
    height += slope * distance
    next_index = surface.index_after()
    slope = (index * slope - height * curvatures[at] * (next_index - index)) / next_index
    (index, distance) = (next_index, F64(surface.thickness))
  }

  Ray { height, slope }
}

pub fn curvatures_of(surfaces: [Surface]) -> List<F64> {
  surfaces.map(surface => surface.curvature())
}

// The power is one over the focal length. Unlike that, it passes smoothly through zero.
pub fn power_with(surfaces: [Surface], curvatures: [F64]) -> F64 {
  require curvatures.size == surfaces.size

  -trace_ray(surfaces, curvatures).slope
}

// How fast the power grows with each surface's curvature. That's the step in the index there, times
// the heights of two rays that come in parallel to the axis, one from each end of the lens.
pub fn power_slopes(surfaces: [Surface], curvatures: [F64]) -> List<F64> {
  require curvatures.size == surfaces.size

  // A ray's `lean` is its slope times the index that it's in.
  indices = [1.0] + surfaces.map(surface => surface.index_after())
  var slopes = List<F64>(), height = 1.0, lean = 0.0
  for at, surface in surfaces {
    step = indices[at + 1] - indices[at]
    slopes.push(step * height / indices[surfaces.size])
    lean -= height * curvatures[at] * step
    height += lean * F64(surface.thickness) / indices[at + 1]
  }

  (height, lean) = (1.0, 0.0)
  for at, surface in reverse surfaces {
    height += lean * F64(surface.thickness) / indices[at + 1]
    slopes[at] *= height
    lean -= height * curvatures[at] * (indices[at + 1] - indices[at])
  }

  slopes
}

pub fn power(surfaces: [Surface]) -> F64 { power_with(surfaces, curvatures_of(surfaces)) }

// This is infinite for a lens that has no power.
pub fn focal_length(surfaces: [Surface]) -> F64 { 1.0 / power(surfaces) }

pub fn has_focal_length(surfaces: [Surface]) -> Bool {
  focal_length(surfaces).abs() <= F64(max_focal_length)
}

// The distance from the last surface to the focus.
pub fn back_focus(surfaces: [Surface]) -> F64 {
  ray = trace_ray(surfaces, curvatures_of(surfaces))
  -ray.height / ray.slope
}
