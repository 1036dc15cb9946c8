import random
import ./design { Mm, Surface }
import ./glasses
import ./fitting { Accepted }
import ./helpers { is_close }
import ./order
import ./random_lenses
import ./samples
import ./sets { WholeSet }
import ./slow_optics
import ./slow_sets

fn best_sets(lens: Fitting, plates: [Plate] = samples.plates) -> List<WholeSet> {
  var search = Search(lens, plates)
  search.advance(5_000_000)
  expect search.is_finished()
  search.best.sets
}

// The plates in the order of the curved surfaces, with the radius for one that has none on the
// rack.
fn names(set: WholeSet) -> Text {
  set.outcome.revised
    .filter_map(surface => surface.plate_radius())
    .map(radius => rack.find(samples.plates, radius)?.name else "{radius}")
    .join(" ")
}

fn summary(set: WholeSet) -> Text {
  "{names(set)}, {(100.0 * F64(set.score.change)).to_fixed(2)}%"
}

test "the triplet has five full sets, least change first" {
  expect best_sets(Fitting(samples.triplet)).map(summary) == [
    "A10 D8 A10 A8 C5 A6, 8.06%",
    "A10 D8 A9 A9 C5 A6, 9.92%",
    "A11 D8 A10 A9 C5 A6, 12.50%",
    "A10 D8 A10 A8 C7 A5, 12.77%",
    "A10 D8 A10 A9 C7 A6, 13.41%",
  ]
}

test "limits on the image leave the triplet fewer sets" {
  var drawn = samples.triplet
  drawn.limits.max_field_blur = 19
  expect best_sets(Fitting(drawn)).map(names) == ["A10 D8 A10 A9 C7 A6", "A10 D6 A9 A8 C6 A5"]
  drawn.limits.back_focus_tolerance = 0.5
  expect best_sets(Fitting(drawn)).map(names) == ["A10 D8 A10 A9 C7 A6"]
}

test "with four plates accepted, a curve has to stay free, and a tight blur leaves no set" {
  var drawn = samples.triplet
  accepted: Accepted = [none, 457.2, none, 20.32, 81.28, 18.288]
  found = best_sets(Fitting.of(drawn, accepted))
  expect found.size == 4 and summary(found[0]) == "22.518 D8 A10 A8 C6 A6, 3.61%"
  expect names(found[1]) == "A10 D8 23.323 A8 C6 A6"
  expect found.all(set => order.to_make(set.outcome.revised, samples.plates).size == 1)

  drawn.limits.max_blur = 6
  expect Fitting.of(drawn, accepted).breaches() == []
  expect best_sets(Fitting.of(drawn, accepted)) == []
}

test "the other examples have their sets" {
  set_time_limit(120s)
  expect best_sets(Fitting(samples.achromat)).map(names)
    == ["C2 B10 C12", "C3 B10 C11", "C1 B11 D1"]
  expect summary(best_sets(Fitting(samples.symmetric))[0]) == "C10 A14 B7 B7 A14 C10, 2.34%"

  var gauss = samples.double_gauss
  expect names(best_sets(Fitting(gauss))[0]) == "B13 D2 B4 A10 A12 B6 D4 C3"
  (gauss.limits.back_focus_tolerance, gauss.limits.max_blur, gauss.limits.max_field_blur) =
    (1, 10, 19)
  expect best_sets(Fitting(gauss)).map(names)
    == ["B14 D2 B4 A10 A13 B6 D2 C5", "C1 D4 B3 A9 A13 B5 D5 C3"]
}

test "there's no set without a plate, or without a free curve" {
  expect best_sets(Fitting(samples.triplet), plates: []) == []
  expect best_sets(Fitting.of(samples.achromat, [63.5, 46.23, 127])) == []
}

test "a finished search lists just what trying every set does, however little it may queue" (
  seed: u32,
) {
  set_time_limit(120s)
  var rng = random.new(seed)
  start = random_lenses.any_job(edit rng)
  plates = random_lenses.any_rack(edit rng, start.design)
  var search = Search(start, plates, max_queued: rng.choice([0, 3, 50_000]) else 0)
  while not search.is_finished() {
    search.advance(1 + rng.below(500))

    // It could be stopped here.
    expect search.best.sets.all(set => slow_optics.is_within(start.design, set.outcome.revised))
  }

  expected = slow_sets.best(start, plates)
  expect search.best.sets.map(set => set.outcome) == expected.map(entry => entry.lens)
  for at, set in search.best.sets {
    expect is_close(F64(set.score.change), expected[at].change)
    var lens = copy start
    expect lens.accept_set(set.plates) and lens.plan().open() == set.outcome
  }
}

// Ten elements, which have a million million full sets.
fn long_lens() -> design.Design {
  surfaces = List.filled_by(20, at => {
    step = Mm(10 * (at / 2))
    if at % 2 == 0 {
      Surface { radius: 110 + step, thickness: 3, glass: glasses.n_bk7, diameter: 20 }
    } else {
      Surface { radius: -315 - step, thickness: if at < 19 { 1 } else { 0 }, diameter: 20 }
    }
  })

  design.Design { ..samples.triplet, surfaces }
}

test "the search finishes on twenty curves" {
  found = best_sets(Fitting(long_lens()))
  expect found.size == 5 and found.all(set => set.score.left_free == 0)
  expect summary(found[0]).ends_with(", 21.50%")
}

test "it finishes too if no plate suits the last of twenty curves, or no set can mend an edge" {
  // On the longest plate, 609.6, that curve would leave an edge of 1.42 mm.
  var drawn = long_lens()
  drawn.surfaces[18] = Surface { ..drawn.surfaces[18], radius: 0, thickness: 1.5 }
  drawn.surfaces[19].radius = -5000
  found = best_sets(Fitting(drawn))
  expect found.size == 5 and found.all(set => set.outcome.free_surfaces() == [19])

  drawn.surfaces[18].thickness = 1.4
  expect best_sets(Fitting(drawn)) == []
}

test "no set scores better than the estimate for a branch that has it" (seed: u32) {
  var rng = random.new(seed)
  start = random_lenses.any_job(edit rng)
  slots = sets.slots_of(start, random_lenses.any_rack(edit rng, start.design))
  for _ in 0..100 {
    picks = slots.map(slot => rng.below(slot.options.size))
    set = sets.try_out(start, slots, picks) else continue
    expect least_score(slots, picks) <= set.score
    expect least_score(slots, picks.map(pick => rng.below(pick + 1))) <= set.score
  }
}

test "the search copes with the longest curves and the shortest plate, and the other way round" {
  (radius, plate) = each((Mm(100_000), Mm(0.001)), (Mm(0.04), Mm(100_000)))
  surfaces = List.filled_by(40, at => Surface {
    radius: (radius - Mm.units(at)) * if at % 2 == 0 { 1 } else { -1 },
    thickness: 3,
    glass: if at % 2 == 0 { some(glasses.n_bk7) } else { none },
    diameter: 20,
  })

  var search = Search(Fitting(design.Design { ..samples.triplet, surfaces }), [
    Plate { name: "P", radius: plate },
  ])
  search.advance(2000)
  expect search.best.sets == []
}
