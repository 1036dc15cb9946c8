import random
import ./design { ThreePlaces }
import ./helpers { design_of, is_close, singlet }
import ./paraxial
import ./random_lenses
import ./samples
import ./slow_rays

test "a real ray near the axis agrees with the paraxial one" {
  for sample in samples.designs {
    ray = follow(sample.surfaces, 0.001).exit else panic("the ray was lost")
    expect is_close(-0.001 / ray.up, paraxial.focal_length(sample.surfaces), tolerance: 1e-5)
  }
}

test "a ray far from the axis bends as Snell's law says" {
  // It meets the back at 30 degrees, and leaves at the angle whose sine is 0.75.
  ray = follow(singlet(0, -16), 8.0).exit else panic("the ray was lost")
  expect is_close(ray.up.asin(), F64(0.5).asin() - F64(0.75).asin())
  expect is_close(ray.from.z, 6.0 - 16.0 + F64(192).sqrt())
}

test "a ray is lost if it misses the glass or is reflected inside it" {
  expect follow(singlet(50, 0), 10.5) == Trace { hits: [], exit: none }
  expect follow(singlet(0, -12), 9.0) is Trace { hits: [_], exit: none }
  expect blur(singlet(50, 0), 20.1) is none
}

test "the blur agrees with third-order theory" {
  // A thin plano-convex lens throws its edge ray 7/6 h³/f² off the axis, which is 14.58 µm here.
  // The best spot's radius is a sixth of that.
  found = blur(singlet(50, 0, thickness: 0.3), 10.0) else panic("the beam was lost")
  expect is_close(found, 14.58 / 6.0, tolerance: 0.02)
}

fn as_drawn(drawn: Design) -> Text { field_blur(drawn, drawn.surfaces)?.to_fixed(1) else "none" }

test "the examples have the field blurs that their designer gives" {
  expect samples.designs.map(as_drawn) == ["11.8", "none", "none", "7.6"]
  expect as_drawn(Design { ..samples.triplet, pupil: 0 }) == "159.6"
}

test "a rim doesn't cut the field's rays, but makes its blur unknown if it cuts the axial ones" {
  // The pupil is so far in front that every ray passes above this lens's rim.
  drawn = Design { ..design_of(singlet(200, 0)), field_angle: 10, pupil: -100 }
  expect field_blur(drawn, drawn.surfaces) is not none
  expect field_blur(Design { ..drawn, beam: 20.1 }, drawn.surfaces) is none
}

test "the field blur is unknown if just the edge of the pupil misses a sphere, or is reflected" {
  // The top ray passes the sphere's centre at (20 - pupil) sin 30° + 5 cos 30°, which is 20
  // at -11.34.
  convex = Design { ..design_of(singlet(20, 0)), field_angle: 30 }
  expect field_blur(Design { ..convex, pupil: -11.3 }, convex.surfaces) is not none
  expect field_blur(Design { ..convex, pupil: -11.4 }, convex.surfaces) is none

  // In the glass the top ray's sine is 1/3, and it has to pass within 20 / 1.5 of the centre.
  // It passes at (5 - pupil tan 30°) √8 / 3 - 14 / 3, which gets there at -24.41.
  hollow = Design { ..design_of(singlet(0, -20)), field_angle: 30 }
  expect field_blur(Design { ..hollow, pupil: -24.35 }, hollow.surfaces) is not none
  expect field_blur(Design { ..hollow, pupil: -24.45 }, hollow.surfaces) is none
}

fn expect_the_model_agrees(seed: u32) {
  var rng = random.new(seed)
  drawn = Design {
    ..random_lenses.sound_design(edit rng),
    beam: random_lenses.length(edit rng, 3.0, 12.0),
    field_angle: ThreePlaces.units(1 + rng.below(60_000)),
    pupil: random_lenses.micrometres(60.0 * rng.float() - 20.0),
  }

  lens = drawn.surfaces
  for (found, expected) in [
    (blur(lens, F64(drawn.beam)), slow_rays.blur(drawn, lens)),
    (field_blur(drawn, lens), slow_rays.field_blur(drawn, lens)),
  ] {
    expect (found is none) == (expected is none)
    if (found, expected) is (some(size), some(truth)) {
      expect is_close(size, truth, tolerance: 0.02 * truth)
    }
  }
}

test "both blurs are within 2% of the model's, and unknown when its are" (seed: u32) {
  expect_the_model_agrees(seed)
}

test "so they are when some rays leave almost at right angles to the axis" {
  expect_the_model_agrees(each(2392672840, 14080, 16581))
}
