import ./design { Limits }
import ./fitting { Substitution }
import ./helpers { design_of, rack_of, singlet }
import ./samples

fn set_of(pairs: [(PlateRadius, PlateRadius)]) -> PlateSet { Map.of(pairs, pair => pair) }

test "a curve may take two plates from each side, where an exact match is larger, or stay free" {
  drawn = Fitting(design_of(singlet(50, 0)))
  expect slots_of(drawn, rack_of([53, 47, 49, 49, 50, 51.5, 48])).map(slot => slot.options)
    == [[50, 49, 51.5, 48, none]]
  expect slots_of(drawn, []).map(slot => slot.options) == [[none]]
}

test "free surfaces of one radius go together, and may take a new plate that's been accepted" {
  var lens = Fitting(samples.symmetric)
  expect lens.accept(Substitution { surfaces: [0], radius: 112 })
  expect slots_of(lens, []).map(slot => (slot.curve.surfaces, slot.options))
    == [([5], [112, none]), ([1, 4], [112, none]), ([2, 3], [112, none])]
}

test "a set's change takes in the curves that stay free, and it has to be within the limits" {
  var lens = Fitting(samples.triplet)
  expect lens.accept_set(set_of([
    (20.292, 20.32), (435.76, 457.2), (79.684, 81.28), (18.395, 18.288),
  ]))
  slots = slots_of(lens, samples.plates)
  set = try_out(lens, slots, [4, 0]) else panic("surface 3 can take A10")
  expect set.radii == [22.518, 457.2, 22.86, 20.32, 81.28, 18.288]
  expect set.score.left_free == 1 and F64(set.score.change).to_fixed(4) == "0.0361"
  expect try_out(lens, slots, [0, 0]) is none
  expect try_out(lens, slots, [4, 4]) is none
}

test "only the final lens has to be within the limits" {
  // Either plate alone moves the other curve by more than refocusing may.
  drawn = design_of(singlet(100, -400), limits: Limits { focal_tolerance: 1, min_edge: 1 })
  var lens = Fitting(drawn)
  expect not lens.accept(Substitution { surfaces: [0], radius: 160 })
  expect not lens.accept(Substitution { surfaces: [1], radius: 160 })
  expect not lens.accept_set(set_of([(100, 160)]))
  expect lens.accept_set(set_of([(100, 160), (400, 160)]))
  expect lens.revised == singlet(160, -160)
}

test "the list keeps the best five with the fewest curves free, and a tie goes to the smaller radius" {
  // Each plate is 10% from its curve's curvature, so every full set has the same change.
  var surfaces = singlet(-99, 198) + singlet(-297, 0)
  surfaces[1].thickness = 10
  lens = Fitting(design_of(surfaces, limits: Limits { focal_tolerance: 50, min_edge: 1 }))
  slots = slots_of(lens, rack_of([90, 110, 180, 220, 270, 330]))
  var best = Shortlist()
  for picks in [
    [0, 4, 0],
    [1, 1, 1],
    [1, 0, 0],
    [0, 1, 1],
    [0, 4, 1],
    [1, 0, 1],
    [0, 0, 1],
    [0, 1, 0],
    [0, 0, 0],
  ] {
    best.consider(try_out(lens, slots, picks) else panic("each of these is within the limits"))
  }

  expect best.sets.map(set => set.radii[..3].map(radius => "{F64(radius)}").join(" "))
    == ["90 180 270", "90 180 330", "90 220 270", "90 220 330", "110 180 270"]
}
