// Whole sets of plates: what each free curve may take, and which sets are the best.
import ./design { Mm, PlateRadius }
import ./fitting { Fitting, PlateSet }
import ./limits
import ./offers
import ./rack { Plate }

// How many plates on each side of a drawn radius are tried.
const neighbours = 2

const max_listed = 5

// The free surfaces that were drawn with one radius. The `options` are its plates, least change
// first, and then none, for staying free.
pub data Curve { radius: PlateRadius, surfaces: List<Int>, options: List<PlateRadius?> }

pub fn curves_of(fitting: Fitting, plates: [Plate]) -> List<Curve> {
  radii = offers.available_radii(fitting, plates).keys().sorted()
  offers.free_curves(fitting, fitting.design.surfaces).map(curve => {
    var near = offers.nearest(radii, curve.radius, neighbours)
    near.sort_with((a, b) => squared_share(curve.radius, a) < squared_share(curve.radius, b))
    options = near.map(plate => some(plate)) + [none]
    Curve { radius: curve.radius, surfaces: curve.surfaces, options }
  })
}

// A share of the drawn curvatures. It's rounded so that the last bit of a float can't break a tie.
pub type Change = Decimal(10)

// Refocusing's measure is the root of the sum of these.
pub fn squared_share(drawn: PlateRadius, revised: Mm) -> F64 {
  share = F64(drawn.units - revised.units) / F64(revised.units)
  share * share
}

pub fn change_of(squared_shares: F64) -> Change {
  Change.units(
    (squared_shares.sqrt() * 1e10).round().to_int() else panic("a radius is out of range")
  )
}

// A set is better if it leaves fewer curves free, or as many with less change.
pub data Score { left_free: Int, change: Change }

pub Score is Ordered

// `outcome` is the refocused lens, and `radii` are its radii without their signs.
pub type WholeSet {
  pub readonly plates: PlateSet,
  pub readonly outcome: Fitting,
  pub readonly score: Score,
  pub readonly radii: List<Mm>,
}
  claim limits.is_within(@outcome.design, @outcome.revised)

// The set in which each curve takes the option at its place in `picks`. It's none if that's outside
// the limits, or if no curve takes a plate.
pub fn try_out(fitting: Fitting, curves: [Curve], picks: [Int]) -> WholeSet? {
  var plates = PlateSet()
  for number, curve in curves {
    if curve.options[picks[number]] is some(plate) { plates[curve.radius] = plate }
  }

  if plates.is_empty() { return none }
  outcome = fitting.after_set(plates)
  if not outcome.breaches().is_empty() { return none }

  radii = outcome.revised.map(surface => surface.radius.abs())
  change = change_of(curves.sum(curve => squared_share(curve.radius, radii[curve.surfaces[0]])))
  WholeSet { score: Score { left_free: curves.size - plates.size, change }, plates, outcome, radii }
}

fn WholeSet.beats(self, other: WholeSet) -> Bool {
  @score < other.score or (@score == other.score and @radii < other.radii)
}

// The best of the sets that it has been shown.
pub type Shortlist { pub readonly sets: List<WholeSet> = [] }

pub fn Shortlist.new() -> Shortlist { Shortlist {} }

// Whether it's too late for any set with this score, or a worse one.
pub fn Shortlist.shuts_out(self, score: Score) -> Bool {
  last = @sets.last() else return false
  last.score.left_free < score.left_free or (@sets.size == max_listed and last.score < score)
}

pub fn Shortlist.consider(edit self, take set: WholeSet) {
  if @shuts_out(set.score) { return }
  if @sets.last() is some(last) and set.score.left_free < last.score.left_free { @sets.clear() }
  @sets.insert(@sets.count(other => not set.beats(other)), set)
  @sets.truncate(max_listed)
}
