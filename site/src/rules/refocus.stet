// Finds new radii for the free curves, which restore a lens's focal length.
//
// Each curve gives way in proportion to its pull on the lens's power, which is the direction of
// least change. This only proposes radii. The lens that they make is judged by limits.stet.
import ./design { Mm, PlateRadius, Radius, Surface }
import ./paraxial

// No free curvature strays further than this from its drawing. Past that it's another design.
const max_percent = 25
const max_change = F64(max_percent) / 100.0

// The revised curvature is from 75% to 125% of the drawn one. A curvature is one over a radius.
pub spec fn is_near(drawn: Radius, revised: Radius) -> Bool {
  75 * revised.units.abs() <= 100 * drawn.units.abs() <= 125 * revised.units.abs()
}

// The search keeps to the limit in floats, but rounding its answer can step over it.
pub fn kept_near(drawn: PlateRadius, proposed: PlateRadius) -> PlateRadius {
  claim is_near(drawn, result)
  claim if is_near(drawn, proposed) { result == proposed }

  shortest = (100 * drawn.units).ceil_div(100 + max_percent)
  longest = 100 * drawn.units / (100 - max_percent)
  Mm.units(proposed.units.clamp(shortest, longest))
}

// A curve is all the free surfaces that were drawn with one radius. They move together, so that
// they go on sharing a plate. `pull` is how the power changes as the curve is deepened.
data Curve { radius: PlateRadius, surfaces: List<Int>, pull: F64 = 0.0 }

// Maps each drawn radius of the `free` surfaces to the radius that should replace it.
pub fn new_radii(
  surfaces: [Surface],
  free: [Int],
  target_power: F64,
) -> Map<PlateRadius, PlateRadius> {
  curves = curves_of(surfaces, free)
  effort = find_effort(curves, effort => power_at(surfaces, curves, effort) - target_power)
  Map.of(curves, curve => (curve.radius, rounded(F64(curve.radius) / curve.scale(effort))))
}

fn curves_of(surfaces: [Surface], free: [Int]) -> List<Curve> {
  var curves = Map<PlateRadius, Curve>()
  for at in free {
    radius = surfaces[at].plate_radius() else continue
    curves.get_or_insert(radius, Curve { radius, surfaces: [] }).surfaces.push(at)
  }

  curves.values().map(curve => Curve { ..curve, pull: pull_of(surfaces, curve) })
}

fn pull_of(surfaces: [Surface], curve: Curve) -> F64 {
  nudge = 1e-6
  var curvatures = paraxial.curvatures_of(surfaces)
  for at in curve.surfaces { curvatures[at] *= 1.0 + nudge }
  (paraxial.power_with(surfaces, curvatures) - paraxial.power(surfaces)) / nudge
}

// What the curve's curvature is multiplied by. More effort gives the lens more power.
fn Curve.scale(self, effort: F64) -> F64 { 1.0 + (effort * @pull).clamp(-max_change, max_change) }

fn power_at(surfaces: [Surface], curves: [Curve], effort: F64) -> F64 {
  var curvatures = paraxial.curvatures_of(surfaces)
  for curve in curves {
    for at in curve.surfaces { curvatures[at] *= curve.scale(effort) }
  }

  paraxial.power_with(surfaces, curvatures)
}

// Returns the least effort that makes `error` zero, or else the one that came nearest. It doubles
// the effort until the error changes sign, starting from a millionth of the strongest curve.
fn find_effort(curves: [Curve], error: fn(F64) -> F64) -> F64 {
  strongest = curves.map(curve => curve.pull.abs()).max() else 0.0
  at_rest = error(0.0)
  if strongest == 0.0 or at_rest == 0.0 { return 0.0 }

  var near = 0.0, far = -at_rest.sign() * 1e-6 / strongest
  var best = 0.0, least_error = at_rest.abs()
  for _ in 0..32 {
    found = error(far)
    if found.sign() != at_rest.sign() { return bisect(near, far, error) }
    if found.abs() < least_error { (best, least_error) = (far, found.abs()) }
    (near, far) = (far, far * 2.0)
  }

  best
}

fn bisect(from: F64, to: F64, error: fn(F64) -> F64) -> F64 {
  var near = from, far = to
  near_sign = error(near).sign()
  for _ in 0..32 {
    middle = (near + far) / 2.0
    if error(middle).sign() == near_sign { near = middle } else { far = middle }
  }

  far
}

// The nearest radius that a plate can have.
fn rounded(radius: F64) -> PlateRadius {
  Mm.units((radius * 1000.0).round().to_int_clamped(1, 100_000_000))
}
