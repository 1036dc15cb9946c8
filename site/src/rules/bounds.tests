import random
import ./design { Limits }
import ./helpers { design_of, rack_of, singlet }
import ./random_lenses

test "no range of options is ruled out if it has a set that's within the limits" (seed: u32) {
  var rng = random.new(seed)
  start = random_lenses.any_job(edit rng)
  slots = sets.slots_of(start, random_lenses.any_rack(edit rng, start.design))
  bounds = Bounds(start, slots)
  for _ in 0..100 {
    picks = slots.map(slot => rng.below(slot.options.size))
    if sets.try_out(start, slots, picks) is none { continue }
    first = picks.map(pick => rng.below(pick + 1))
    last = List.filled_by(picks.size, n => picks[n] + rng.below(slots[n].options.size - picks[n]))
    expect not bounds.rule_out(picks, picks) and not bounds.rule_out(first, last)
  }
}

test "the bounds rule out a full set for each limit but the blurs, and for that limit alone" {
  // The plate of 26 gives a focal length of 52, a back focus of 48 and an edge of 4.
  loose = Limits { focal_tolerance: 4.1, min_edge: 3.99, max_edge: 4.01, back_focus_tolerance: 2.1 }
  (limits, is_ruled_out) = each(
    (loose, false),
    (Limits { ..loose, focal_tolerance: 3.9 }, true),
    (Limits { ..loose, min_edge: 4.001 }, true),
    (Limits { ..loose, max_edge: 3.999 }, true),
    (Limits { ..loose, back_focus_tolerance: 1.9 }, true),
  )

  start = Fitting(design_of(singlet(25, 0), limits: limits))
  slots = sets.slots_of(start, rack_of([26]))
  expect Bounds(start, slots).rule_out([0], [0]) == is_ruled_out
}
