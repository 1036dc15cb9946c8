// Compares refocusing with other ways of restoring the focal length, which a blind search finds on
// the model's optics.
import random { Rng }
import ./design { Design, FivePlaces, Glass, Index, Length }
import ./fitting { Accepted, Fitting }
import ./helpers { design_of, singlet }
import ./random_lenses
import ./slow_optics

// `lens` has its accepted plates, and is otherwise as drawn. Each of the `curves` is the free
// surfaces of one radius, and a way of refocusing is the share by which each curve is deepened.
data Problem { lens: List<Surface>, curves: List<List<Int>>, target: F64 }

fn problem_of(drawn: Design, accepted: Accepted) -> Problem {
  var lens = copy drawn.surfaces, curves = Map<Mm, List<Int>>()
  for at, surface in drawn.surfaces {
    if accepted[at] is some(plate) {
      lens[at].radius = if surface.radius < 0 { -plate } else { plate }
    } else if surface.radius != 0 {
      curves.get_or_insert(surface.radius.abs(), []).push(at)
    }
  }

  Problem { lens, curves: curves.values(), target: 1.0 / slow_optics.focal_length(drawn.surfaces) }
}

fn Problem.error(self, way: [F64]) -> F64 {
  var shares = List.filled(@lens.size, 0.0)
  for number, curve in @curves {
    for at in curve { shares[at] = way[number] }
  }

  slow_optics.power(@lens, shares) - @target
}

// This is README.md's measure of a change.
fn size_of(way: [F64]) -> F64 { way.sum(share => share * share).sqrt() }

fn scaled(way: [F64], factor: F64) -> List<F64> {
  way.map(share => (share * factor).clamp(-0.25, 0.25))
}

// The way that restores the focal length by going some of the distance to `end`, if that's past it.
fn Problem.toward(self, end: [F64]) -> List<F64>? {
  at_rest = @error(scaled(end, 0.0))
  if @error(scaled(end, 1.0)) * at_rest > 0.0 { return none }
  var short = 0.0, long = 1.0
  for _ in 0..24 {
    middle = (short + long) / 2.0
    if @error(scaled(end, middle)) * at_rest > 0.0 { short = middle } else { long = middle }
  }

  scaled(end, long)
}

// Tries each curve by itself, and all of them at random, and then ever smaller changes to the best.
fn Problem.best_rival(self, edit rng: Rng) -> List<F64>? {
  count = @curves.size
  alone = List.filled_by(2 * count, n => List.filled_by(count, curve => if curve != n / 2 {
    0.0
  } else if n % 2 == 0 {
    0.25
  } else {
    -0.25
  }))

  together =
    List.filled_by(40, _ => List.filled_by(count, _ => if rng.chance(0.5) { 0.25 } else { -0.25 }))
  var best = try (alone + together).filter_map(end => @toward(end)).min_by(way => size_of(way))
  for step in 0..300 {
    spread = size_of(best) * (0.985).powi(step)
    way = @toward(best.map(share => 1.5 * share + spread * rng.normal())) else continue
    if size_of(way) < size_of(best) { best = way }
  }

  best
}

// If the search finds any way to restore the focal length, the page has to restore it too, with a
// change that's at most 0.1% larger. Beyond that, each radius is only allowed its rounding.
fn expect_no_better_way(drawn: Design, accepted: Accepted, edit rng: Rng) {
  if not fitting.suits(drawn, accepted) { panic("a flat has a plate") }
  revised = Fitting.of(drawn, accepted).revised
  problem = problem_of(drawn, accepted)
  rival = problem.best_rival(edit rng) else return

  firsts = problem.curves.map(curve => curve[0])
  way = firsts.map(at => F64(drawn.surfaces[at].radius) / F64(revised[at].radius) - 1.0)
  rounding = firsts.map(at => 0.00125 / F64(revised[at].radius).abs())
  var power_rounding = 1e-12
  for curve, share in rounding {
    var nudged = copy way
    nudged[curve] += share
    power_rounding += (problem.error(nudged) - problem.error(way)).abs()
  }

  expect (1.0 / slow_optics.focal_length(revised) - problem.target).abs() <= power_rounding
  expect size_of(way) <= 1.001 * size_of(rival) + size_of(rounding)
}

test "no other way restores the focal length with less change, or where refocusing can't" (
  seed: u32,
) {
  var rng = random.new(seed)
  drawn = random_lenses.sound_design(edit rng)

  // Each plate is up to 2%, 10% or 40% from its surface's radius.
  furthest = each(1.02, 1.1, 1.4)
  accepted: Accepted = drawn.surfaces.map(surface => {
    radius = F64(surface.radius).abs()
    if radius == 0.0 or rng.chance(0.6) { return none }
    PlateRadius.of(random_lenses.length(edit rng, radius / furthest, radius * furthest))
  })

  expect_no_better_way(drawn, accepted, edit rng)
}

// Each row is a radius, a thickness, an index that's 1 for air, and any plate.
fn expect_no_better_way_for(rows: [(Radius, Length, FivePlaces, PlateRadius?)]) {
  surfaces = rows.map(((radius, thickness, number, _)) => {
    glass = Index.of(number).map(index => Glass { name: "Glass", index })
    Surface { radius, thickness, glass, diameter: 8 }
  })

  for seed in 0..8 {
    var rng = random.new(seed)
    expect_no_better_way(design_of(surfaces), rows.map(row => row.3), edit rng)
  }
}

test "the focal length is restored even if a curve has to move against its first pull" {
  expect_no_better_way_for([
    (0, 1.95, 1.81981, none),
    (66.064, 3.168, 1.83016, none),
    (-37.812, 0.431, 1, none),
    (-361.252, 1.106, 1.52709, 286.537),
    (-142.268, 29.857, 1, 187.623),
    (57.13, 7.089, 1.68615, 72.97),
    (-27.423, 1.627, 1.62907, 25.357),
    (-40.963, 0, 1, none),
  ])
}

test "of two far apart ways to restore it, the smaller is taken" {
  expect_no_better_way_for([
    (72.309, 5.081, 1.82828, none),
    (0, 9.367, 1.57243, none),
    (-216.455, 3.752, 1.50707, none),
    (0, 54.288, 1, none),
    (43.634, 8.823, 1.71809, 44.928),
    (-216.455, 9.006, 1.48438, none),
    (214.06, 0, 1, none),
  ])
  expect_no_better_way_for([
    (-29.122, 4.017, 1.5087, none),
    (-197.676, 7.503, 1, 187.549),
    (-29.122, 1.45, 1.72052, none),
    (0, 10.566, 1.58821, none),
    (126.037, 2.338, 1.79015, none),
    (58.25, 11.088, 1, 46.435),
    (29.122, 6.237, 1.55565, none),
    (81.368, 0, 1, none),
  ])
}

test "the focal length is restored even if following the pulls leads to a dead end" {
  expect_no_better_way_for([
    (352.117, 3.365, 1.45596, none),
    (32.323, 6.885, 1.65436, none),
    (-32.323, 8.275, 1.49486, 23.292),
    (106.489, 121.997, 1, 103.408),
    (352.117, 10.912, 1.84971, none),
    (-353.629, 0, 1, none),
  ])
}

test "the solver doesn't zigzag across the least change" {
  expect_no_better_way_for([
    (-70.772, 2.918, 1.7449, 51.253),
    (-28.607, 71.046, 1, none),
    (-61.404, 3.367, 1.73022, 70.729),
    (0, 8.148, 1, none),
    (10.441, 9.409, 1.56721, none),
    (18.319, 0, 1, 13.928),
  ])
}

test "the solver doesn't step over a short stretch in which the focal length is restored" {
  expect_no_better_way_for([
    (15.951, 11.937, 1.45315, none),
    (19.206, 23.608, 1, 15.648),
    (-26.987, 2.672, 1.84625, none),
    (-62.508, 140.276, 1, 80.197),
    (-100.829, 1.343, 1.81612, 89.386),
    (-62.508, 0, 1, none),
  ])
}

test "with no plates, no curve of any design moves" (drawn: Design) {
  expect Fitting(drawn).revised == drawn.surfaces
}

test "each curve gives way in proportion to its share of the power" {
  // These are thin, so the powers just add up: 1/50 + 1/100 + 1/200 = 1/50.633 + 1/98.039 +
  // 1/198.020
  lens = singlet(50, -100, thickness: 0) + singlet(200, 0, thickness: 0)
  revised =
    Fitting(design_of(lens)).after(fitting.Substitution { surfaces: [0], radius: 50.633 }).revised
  expect revised.map(surface => surface.radius) == [50.633, -98.039, 198.02, 0]
}
