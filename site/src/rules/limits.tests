import ./design
import ./design { Limits }
import ./helpers { design_of, singlet }
import ./samples

test "each sample is within its own limits" {
  for sample in samples.designs { expect breaches(sample, sample.surfaces) == [] }
}

test "the focal length may be off by its tolerance either way, and no more" {
  sign = each(1, -1)
  drawn = design_of(singlet(design.Mm(50) * sign, 0))
  expect breaches(drawn, singlet(design.Mm(50.499) * sign, 0)) == []
  expect breaches(drawn, singlet(design.Mm(49.501) * sign, 0)) == []
  expect breaches(drawn, singlet(design.Mm(50.501) * sign, 0)) is [:focal_length(_)]
  expect breaches(drawn, singlet(design.Mm(49.499) * sign, 0)) is [:focal_length(_)]
}

test "a lens with no focus, or the opposite one, is out of limits" {
  expect breaches(design_of(singlet(50, 0)), singlet(0, 0)) is [:focal_length(_)]
  expect breaches(design_of(singlet(50, 0)), singlet(-50, 0)) is [:focal_length(_)]
  expect breaches(design_of(singlet(0, 0)), singlet(0, 0)) is [:focal_length(_)]
}

test "an edge may be neither too thin nor too thick" {
  drawn =
    design_of(singlet(26, 0), limits: Limits { focal_tolerance: 50, min_edge: 3.9, max_edge: 4.1 })
  expect breaches(drawn, singlet(26, 0)) == []
  expect breaches(drawn, singlet(24, 0)) is [:thin_edge(0, _)]
  expect breaches(drawn, singlet(28, 0)) is [:thick_edge(0, _)]
}

test "elements may not run into each other" {
  var lens = singlet(40, 26) + singlet(-26, -20)
  lens[1].thickness = 4.001
  expect breaches(design_of(lens), lens) == []
  lens[1].thickness = 3.999
  expect breaches(design_of(lens), lens) == [:collision(1)]
}

test "a curve has to span its surface" {
  lens = singlet(9, 0, thickness: 20)
  expect breaches(design_of(lens), lens) == [:too_steep(0)]
}
