import random
import ./design
import ./design { Limits }
import ./helpers { design_of, singlet }
import ./random_lenses
import ./samples
import ./slow_optics

test "each sample is within its own limits" {
  for sample in samples.designs { expect breaches(sample, sample.surfaces) == [] }
}

test "the focal length may be off by its tolerance either way, and no more" {
  sign = each(1, -1)
  drawn = design_of(singlet(design.Mm(50) * sign, 0))
  expect breaches(drawn, singlet(design.Mm(50.499) * sign, 0)) == []
  expect breaches(drawn, singlet(design.Mm(49.501) * sign, 0)) == []
  expect breaches(drawn, singlet(design.Mm(50.501) * sign, 0)) is [:focal_length(_)]
  expect breaches(drawn, singlet(design.Mm(49.499) * sign, 0)) is [:focal_length(_)]
}

test "a lens with no focus, or the opposite one, is out of limits" {
  expect breaches(design_of(singlet(50, 0)), singlet(0, 0)) is [:focal_length(_)]
  expect breaches(design_of(singlet(50, 0)), singlet(-50, 0)) is [:focal_length(_)]
  expect breaches(design_of(singlet(0, 0)), singlet(0, 0)) is [:focal_length(_)]
}

test "an edge may be neither too thin nor too thick" {
  drawn =
    design_of(singlet(26, 0), limits: Limits { focal_tolerance: 50, min_edge: 3.9, max_edge: 4.1 })
  expect breaches(drawn, singlet(26, 0)) == []
  expect breaches(drawn, singlet(24, 0)) is [:thin_edge(0, _)]
  expect breaches(drawn, singlet(28, 0)) is [:thick_edge(0, _)]
}

test "elements may not run into each other" {
  var lens = singlet(40, 26) + singlet(-26, -20)
  lens[1].thickness = 4.001
  expect breaches(design_of(lens), lens) == []
  lens[1].thickness = 3.999
  expect breaches(design_of(lens), lens) == [:collision(1, 2)]
}

test "two wide elements may not meet around a narrow one" {
  // At a height of 24, each hollow face's lip stands 16 mm proud.
  var lens =
    singlet(0, 26, diameter: 48) + singlet(50, -50, diameter: 8) + singlet(-26, 0, diameter: 48)
  (lens[1].thickness, lens[3].thickness) = (13, 13.001)
  expect breaches(design_of(lens), lens) == []
  lens[3].thickness = 12.999
  expect breaches(design_of(lens), lens) == [:collision(1, 4)]
}

test "a hollow face may not reach past a narrow element to the one that's cemented behind it" {
  var lens =
    singlet(0, 26, diameter: 48) + singlet(0, 0, diameter: 8) + singlet(0, 0, diameter: 48)[1..]
  (lens[3].thickness, lens[3].glass) = (6, helpers.crown)
  lens[1].thickness = 10.001
  expect breaches(design_of(lens), lens) == []
  lens[1].thickness = 9.999
  expect breaches(design_of(lens), lens) == [:collision(1, 3)]
}

test "a lens is refused as impossible to build just when the model says so" (seed: u32) {
  // Few lenses collide anywhere but across one air space, so each run tries many.
  var rng = random.new(seed)
  for _ in 0..50 {
    lens = random_lenses.any_lens(edit rng)
    if not slow_optics.focal_length(lens).is_finite() { continue }
    drawn = design_of(lens, limits: Limits { focal_tolerance: 1, min_edge: 0 })
    expect breaches(drawn, lens).is_empty() == slow_optics.is_within(drawn, lens)
  }
}

test "a curve has to span its surface" {
  lens = singlet(9, 0, thickness: 20)
  expect breaches(design_of(lens), lens) == [:too_steep(0)]
}
