import random
import ./design
import ./design { ImageLimit, Limits }
import ./helpers { design_of, singlet }
import ./random_lenses
import ./samples
import ./slow_optics
import ./slow_rays

test "each sample is within its own limits" {
  for sample in samples.designs { expect breaches(sample, sample.surfaces) == [] }
}

test "the focal length may be off by its tolerance either way, and no more" {
  sign = each(1, -1)
  drawn = design_of(singlet(design.Mm(50) * sign, 0))
  expect breaches(drawn, singlet(design.Mm(50.499) * sign, 0)) == []
  expect breaches(drawn, singlet(design.Mm(49.501) * sign, 0)) == []
  expect breaches(drawn, singlet(design.Mm(50.501) * sign, 0)) is [:focal_length(_)]
  expect breaches(drawn, singlet(design.Mm(49.499) * sign, 0)) is [:focal_length(_)]
}

test "a lens with no focus, or the opposite one, is out of limits" {
  expect breaches(design_of(singlet(50, 0)), singlet(0, 0)) is [:focal_length(_)]
  expect breaches(design_of(singlet(50, 0)), singlet(-50, 0)) is [:focal_length(_)]
  expect breaches(design_of(singlet(0, 0)), singlet(0, 0)) is [:focal_length(_)]
}

test "an edge may be neither too thin nor too thick" {
  drawn =
    design_of(singlet(26, 0), limits: Limits { focal_tolerance: 50, min_edge: 3.9, max_edge: 4.1 })
  expect breaches(drawn, singlet(26, 0)) == []
  expect breaches(drawn, singlet(24, 0)) is [:thin_edge(0, _)]
  expect breaches(drawn, singlet(28, 0)) is [:thick_edge(0, _)]
}

test "elements may not run into each other" {
  var lens = singlet(40, 26) + singlet(-26, -20)
  lens[1].thickness = 4.001
  expect breaches(design_of(lens), lens) == []
  lens[1].thickness = 3.999
  expect breaches(design_of(lens), lens) == [:collision(1, 2)]
}

test "two wide elements may not meet around a narrow one" {
  // At a height of 24, each hollow face's lip stands 16 mm proud.
  var lens =
    singlet(0, 26, diameter: 48) + singlet(50, -50, diameter: 8) + singlet(-26, 0, diameter: 48)
  (lens[1].thickness, lens[3].thickness) = (13, 13.001)
  expect breaches(design_of(lens), lens) == []
  lens[3].thickness = 12.999
  expect breaches(design_of(lens), lens) == [:collision(1, 4)]
}

test "a hollow face may not reach past a narrow element to the one that's cemented behind it" {
  var lens =
    singlet(0, 26, diameter: 48) + singlet(0, 0, diameter: 8) + singlet(0, 0, diameter: 48)[1..]
  (lens[3].thickness, lens[3].glass) = (6, helpers.crown)
  lens[1].thickness = 10.001
  expect breaches(design_of(lens), lens) == []
  lens[1].thickness = 9.999
  expect breaches(design_of(lens), lens) == [:collision(1, 3)]
}

test "a lens is refused as impossible to build just when the model says so" (seed: u32) {
  // Few lenses collide anywhere but across one air space, so each run tries many.
  var rng = random.new(seed)
  for _ in 0..50 {
    lens = random_lenses.any_lens(edit rng)
    if not slow_optics.focal_length(lens).is_finite() { continue }
    drawn = design_of(lens, limits: Limits { focal_tolerance: 1, min_edge: 0 })
    expect breaches(drawn, lens).is_empty() == slow_optics.is_within(drawn, lens)
  }
}

test "a curve has to span its surface" {
  lens = singlet(9, 0, thickness: 20)
  expect breaches(design_of(lens), lens) == [:too_steep(0)]
}

test "the back focus may be off by its tolerance either way, and no more" {
  // This lens's back focus is twice its radius, less 4 mm.
  limits = Limits { focal_tolerance: 50, min_edge: 0, back_focus_tolerance: 1 }
  drawn = design_of(singlet(50, 0), limits: limits)
  expect breaches(drawn, singlet(each(design.Mm(50.499), 49.501), 0)) == []
  expect breaches(drawn, singlet(each(design.Mm(50.501), 49.499), 0)) is [:back_focus(_)]
}

test "a blur breaks its limit just when the model's is over it or unknown" (seed: u32) {
  var rng = random.new(seed)
  var drawn = Design { ..random_lenses.sound_design(edit rng), field_angle: 25, pupil: 3 }
  drawn.beam = random_lenses.length(edit rng, 3.0, 12.0)
  lens = copy drawn.surfaces
  (axial, field) = (slow_rays.blur(drawn, lens), slow_rays.field_blur(drawn, lens))
  (blur_limit, field_limit) = (limit_near(edit rng, axial), limit_near(edit rng, field))
  (drawn.limits.max_blur, drawn.limits.max_field_blur) = (blur_limit, field_limit)

  found = breaches(drawn, lens)
  expect found.any(breach => breach is :blur(_)) == ((axial else 1e9) > F64(blur_limit))
  expect found.any(breach => breach is :field_blur(_)) == ((field else 1e9) > F64(field_limit))
}

// A limit that's just above a blur or just below it. If the blur is unknown, it's huge.
fn limit_near(edit rng: random.Rng, blur: F64?) -> ImageLimit {
  size = blur else return 1_000_000
  below = (980.0 * size).floor().to_int_clamped()
  above = (1020.0 * size).ceil().to_int_clamped()
  design.ThreePlaces.units(if below > 0 and rng.chance(0.5) { below } else { above })
}
