// Finds new radii for the free curves, which restore a lens's focal length.
//
// A change is measured by the root of the sum of the squares of the shares by which the curvatures
// move. That's least when each curve gives way in proportion to its pull on the lens's power. This
// only proposes radii. The lens that they make is judged by limits.stet.
import ./curve { Curve, curves_among }
import ./design { Mm, PlateRadius, Radius, Surface }
import ./paraxial

// No free curvature strays further than this from its drawing. Past that it's another design.
const max_percent = 25
const max_change = F64(max_percent) / 100.0

// The revised curvature is from 75% to 125% of the drawn one. A curvature is one over a radius.
pub spec fn is_near(drawn: Radius, revised: Radius) -> Bool {
  75 * revised.units.abs() <= 100 * drawn.units.abs() <= 125 * revised.units.abs()
}

// The solver keeps to the limit in floats, but rounding its answer can step over it.
pub fn kept_near(drawn: PlateRadius, proposed: PlateRadius) -> PlateRadius {
  claim is_near(drawn, result)
  claim if is_near(drawn, proposed) { result == proposed }

  shortest = (100 * drawn.units).ceil_div(100 + max_percent)
  longest = 100 * drawn.units / (100 - max_percent)
  Mm.units(proposed.units.clamp(shortest, longest))
}

// The shortest and the longest radius that refocusing can give a curve.
pub fn extremes(drawn: PlateRadius) -> (PlateRadius, PlateRadius) {
  (kept_near(drawn, 0.001), kept_near(drawn, 100_000))
}

// `sign` is 1 if the lens has to gain power, and -1 if it has to lose some.
data Solver {
  surfaces: [Surface],
  curvatures: List<F64>,
  curves: List<Curve>,
  target_power: F64,
  sign: F64,
}

// `aim` is the proportion in which the curves give way, and `shares` is how much each is deepened.
// `miss` is how far the power falls short of its target, which is 0 once it's restored.
data Attempt { aim: List<F64>, shares: List<F64>, miss: F64 }

// Maps each drawn radius of the `free` surfaces to the radius that should replace it. Those of
// one radius move together, so that they go on sharing a plate.
pub fn new_radii(
  surfaces: [Surface],
  free: [Int],
  target_power: F64,
) -> Map<PlateRadius, PlateRadius> {
  solver = Solver {
    surfaces,
    curvatures: paraxial.curvatures_of(surfaces),
    curves: curves_among(surfaces, free),
    target_power,
    sign: if paraxial.power(surfaces) < target_power { 1.0 } else { -1.0 },
  }

  shares = solver.least_change()
  var radii = Map<PlateRadius, PlateRadius>()
  for number, curve in solver.curves {
    radii[curve.radius] = rounded(F64(curve.radius) / (1.0 + shares[number]))
  }

  radii
}

// If a curve has run into its limit, or the power isn't restored, there may be a better way that
// starts off in another direction.
fn Solver.least_change(self) -> List<F64> {
  first = @refine(@pulls_at(List.filled(@curves.size, 0.0)))
  if first.miss == 0.0 and first.shares.all(share => share.abs() < max_change) {
    return first.shares
  }

  second = @refine(@furthest_corner(first.shares))
  if second.beats(first) { second.shares } else { first.shares }
}

// The pulls change as the curves move, and across a long air space they can even reverse. So the
// solver turns its aim toward the pulls that it ended on, but only partway, or it would zigzag.
fn Solver.refine(self, aim: [F64]) -> Attempt {
  var best = @follow(aim), turn = 0.5
  for _ in 0..32 {
    pulls = @pulls_at(best.shares)
    next = @follow(List.filled_by(pulls.size, n => (1.0 - turn) * best.aim[n] + turn * pulls[n]))
    if next.beats(best) { best = next } else if best.beats(next) { turn /= 2.0 } else { break }
  }

  best
}

// A gain of under a ten-thousandth doesn't count.
fn Attempt.beats(self, other: Attempt) -> Bool {
  if @miss > 0.0 or other.miss > 0.0 { return @miss < 0.9999 * other.miss }
  @change() < 0.9999 * other.change()
}

fn Attempt.change(self) -> F64 { @shares.sum(share => share * share).sqrt() }

fn Solver.curvatures_at(self, shares: [F64]) -> List<F64> {
  var curvatures = copy @curvatures
  for number, curve in @curves {
    for at in curve.surfaces { curvatures[at] *= 1.0 + shares[number] }
  }

  curvatures
}

// How much power is still to be made up, with each curve deepened by its share.
fn Solver.shortfall(self, shares: [F64]) -> F64 {
  @sign * (@target_power - paraxial.power_with(@surfaces, @curvatures_at(shares)))
}

// How much it helps to deepen each curve a little further, as a share of the strongest pull.
fn Solver.pulls_at(self, shares: [F64]) -> List<F64> {
  slopes = paraxial.power_slopes(@surfaces, @curvatures_at(shares))
  pulls = @curves.map(curve => @sign * curve.surfaces.sum(at => slopes[at] * @curvatures[at]))
  strongest = pulls.map(pull => pull.abs()).max() else 0.0
  if strongest > 0.0 { pulls.map(pull => pull / strongest) } else { pulls }
}

// The power is linear in each surface's curvature, so it goes furthest with each at one of its
// limits. This tries every such corner for the first eight curves, and leaves the rest as they are.
fn Solver.furthest_corner(self, shares: [F64]) -> List<F64> {
  tried = min(shares.size, 8)
  var corner: List<F64> = copy shares
  var best = copy corner, least = F64.infinity()
  for bits in 0..1 << tried {
    for n in 0..tried {
      corner[n] = if (bits >> n) & 1 == 1 { max_change } else { -max_change }
    }

    found = @shortfall(corner)
    if found < least { (best, least) = (corner, found) }
  }

  best.map(share => share / max_change)
}

fn shares_at(aim: [F64], effort: F64) -> List<F64> {
  aim.map(part => (effort * part).clamp(-max_change, max_change))
}

// Raises the effort until the power is restored, in steps that are small because it may only just
// get there before it falls back. If it never does, this is the attempt that came nearest.
fn Solver.follow(self, aim: [F64]) -> Attempt {
  var best = Attempt { aim, shares: shares_at(aim, 0.0), miss: @shortfall(shares_at(aim, 0.0)) }
  if best.miss == 0.0 { return best }

  var near = 0.0, far = 1.0 / 64.0
  for _ in 0..64 {
    shares = shares_at(aim, far)
    miss = @shortfall(shares)
    if miss <= 0.0 {
      effort = find_zero(near, far, between => @shortfall(shares_at(aim, between)))
      return Attempt { aim, shares: shares_at(aim, effort), miss: 0.0 }
    }

    if miss < best.miss { (best.shares, best.miss) = (shares, miss) }
    if shares.all(share => share.abs() == max_change) { break }
    (near, far) = (far, far * 1.25)
  }

  best
}

// False position, in its Illinois form. `error` has to change sign between the two ends.
fn find_zero(from: F64, to: F64, error: fn(F64) -> F64) -> F64 {
  var other = from, other_error = error(from), last = to, last_error = error(to)
  close_enough = 1e-10 * other_error.abs()
  for _ in 0..40 {
    if last_error.abs() <= close_enough { break }
    next = last - last_error * (last - other) / (last_error - other_error)
    next_error = error(next)
    if next_error.sign() == last_error.sign() {
      other_error /= 2.0
    } else {
      (other, other_error) = (last, last_error)
    }

    (last, last_error) = (next, next_error)
  }

  last
}

// The nearest radius that a plate can have.
fn rounded(radius: F64) -> PlateRadius {
  Mm.units((radius * 1000.0).round().to_int_clamped(1, 100_000_000))
}
