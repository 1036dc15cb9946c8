import ./helpers { is_close, singlet }
import ./paraxial
import ./samples

test "a real ray near the axis agrees with the paraxial one" {
  for sample in samples.designs {
    ray = follow(sample.surfaces, 0.001).exit else panic("the ray was lost")
    expect is_close(-0.001 / ray.up, paraxial.focal_length(sample.surfaces), tolerance: 1e-5)
  }
}

test "a ray far from the axis bends as Snell's law says" {
  // It meets the back at 30 degrees, and leaves at the angle whose sine is 0.75.
  ray = follow(singlet(0, -16), 8.0).exit else panic("the ray was lost")
  expect is_close(ray.up.asin(), F64(0.5).asin() - F64(0.75).asin())
  expect is_close(ray.from.z, 6.0 - 16.0 + F64(192).sqrt())
}

test "a ray is lost if it misses the glass or is reflected inside it" {
  expect follow(singlet(50, 0), 10.5) == Trace { hits: [], exit: none }
  expect follow(singlet(0, -12), 9.0) is Trace { hits: [_], exit: none }
  expect blur(singlet(50, 0), 20.1) is none
}

test "the blur agrees with third-order theory" {
  // A thin plano-convex lens throws its edge ray 7/6 h³/f² off the axis, which is 14.58 µm here.
  // The best spot's radius is a sixth of that.
  found = blur(singlet(50, 0, thickness: 0.3), 10.0) else panic("the beam was lost")
  expect is_close(found, 14.58 / 6.0, tolerance: 0.02)
}
