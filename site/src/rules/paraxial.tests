import random
import ./design
import ./helpers { is_close, singlet }
import ./random_lenses
import ./samples
import ./slow_optics

test "a plano-convex lens has a focal length of its radius over n - 1" {
  expect is_close(focal_length(singlet(50, 0)), 100.0)
  expect is_close(back_focus(singlet(50, 0)), 96.0)
  expect is_close(back_focus(singlet(0, -50)), 100.0)
  expect is_close(focal_length(singlet(-50, 0)), -100.0)
}

test "a window has no focus" { expect not focal_length(singlet(0, 0)).is_finite() }

// These figures come from multiplying ray-transfer matrices in another program.
test "the classic lenses have their known focal lengths" {
  expect is_close(focal_length(samples.triplet.surfaces), 50.0220248)
  expect is_close(back_focus(samples.triplet.surfaces), 42.4362529)
  expect is_close(focal_length(samples.achromat.surfaces), 100.1303352)
  expect is_close(focal_length(samples.double_gauss.surfaces), 99.5005675)
  expect is_close(back_focus(samples.double_gauss.surfaces), 57.4981675)
}

test "a thick lens obeys the lensmaker's equation" (
  front: design.Radius,
  back: design.Radius,
  thickness: design.Length,
) {
  surfaces = singlet(front, back, thickness: thickness)
  (c1, c2) = (surfaces[0].curvature(), surfaces[1].curvature())
  terms = [0.5 * c1, -0.5 * c2, 0.25 * F64(thickness) * c1 * c2 / 1.5]
  expect is_close(power(surfaces), terms.sum(), tolerance: 1e-12 * terms.sum(term => term.abs()))
}

test "any lens has the model's power, which grows with each curvature as its slope says" (
  seed: u32,
) {
  var rng = random.new(seed)
  lens = random_lenses.any_lens(edit rng)
  drawn = slow_optics.power(lens, List.filled(lens.size, 0.0))
  expect is_close(power(lens), drawn, tolerance: 1e-12)

  curvatures = curvatures_of(lens)
  for at, slope in power_slopes(lens, curvatures) {
    doubled = slow_optics.power(lens, List.filled_by(lens.size, other => if other == at {
      1.0
    } else {
      0.0
    }))

    expect is_close(slope * curvatures[at], doubled - drawn, tolerance: 1e-12)
  }
}
