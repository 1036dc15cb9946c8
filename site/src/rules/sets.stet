// Whole sets of plates: what each free curve may take, and which sets are the best.
import ./curve { Curve }
import ./design { Mm, PlateRadius }
import ./fitting { Fitting, PlateSet }
import ./limits
import ./rack { Plate }

// How many plates on each side of a drawn radius are tried.
const neighbours = 2

const max_listed = 5

// A set has a slot for each free curve, as that was drawn. The `options` are its plates, least
// change first, and then none, for staying free.
pub data Slot { curve: Curve, options: List<PlateRadius?> }

pub fn slots_of(fitting: Fitting, plates: [Plate]) -> List<Slot> {
  radii = rack.available_radii(plates, fitting.accepted).keys().sorted()
  fitting.free_curves(fitting.design.surfaces).map(curve => {
    var near = rack.nearest(radii, curve.radius, neighbours)
    near.sort_with((a, b) => squared_share(curve.radius, a) < squared_share(curve.radius, b))
    Slot { curve, options: near.map(plate => some(plate)) + [none] }
  })
}

// A share of the drawn curvatures. It's rounded so that the last bit of a float can't break a tie.
pub type Change = Decimal(10)

// Refocusing's measure is the root of the sum of these.
pub fn squared_share(drawn: PlateRadius, revised: Mm) -> F64 {
  share = F64(drawn.units - revised.units) / F64(revised.units)
  share * share
}

pub fn change_of(squared_shares: F64) -> Change {
  Change.units(
    (squared_shares.sqrt() * 1e10).round().to_int() else panic("a radius is out of range")
  )
}

// A set is better if it leaves fewer curves free, or as many with less change.
pub data Score { left_free: Int, change: Change }

pub Score is Ordered

// `outcome` is the refocused lens, and `radii` are its radii without their signs.
pub type WholeSet {
  pub readonly plates: PlateSet,
  pub readonly outcome: Fitting,
  pub readonly score: Score,
  pub readonly radii: List<Mm>,
}
  claim limits.is_within(@outcome.design, @outcome.revised)

// The plates that the curves take, when each has the option at its place in `picks`.
pub fn plates_of(slots: [Slot], picks: [Int]) -> PlateSet {
  var plates = PlateSet()
  for number, slot in slots {
    if slot.options[picks[number]] is some(plate) { plates[slot.curve.radius] = plate }
  }

  plates
}

// The set shows just what accepting it would do to this fitting, and has a plate.
pub spec fn is_true_of(set: WholeSet, fitting: Fitting) -> Bool {
  not set.plates.is_empty() and identical(set.outcome, fitting.after_set(set.plates))
}

// Accepting a set gives the radii that it shows, also once the job is saved and opened again.
// `Fitting.accept_set` claims that it gives just what `after_set` does.
pub proof fn radii_are_kept(fitting: Fitting, set: WholeSet) {
  require is_true_of(set, fitting)
  claim if fitting.after_set(set.plates).plan().open() returns reopened {
    reopened.revised == set.outcome.revised
  }
}

// It's none if the lens would be outside its limits, or if no curve takes a plate.
pub fn try_out(fitting: Fitting, slots: [Slot], picks: [Int]) -> WholeSet? {
  claim (result is not none)
    == (not plates_of(slots, picks).is_empty()
      and limits.is_within(fitting.design, fitting.after_set(plates_of(slots, picks)).revised))
  claim if result is some(set) {
    is_true_of(set, fitting) and identical(set.plates, plates_of(slots, picks))
  }

  plates = plates_of(slots, picks)
  if plates.is_empty() { return none }
  outcome = fitting.after_set(plates)
  if not outcome.breaches().is_empty() { return none }

  radii = outcome.revised.map(surface => surface.radius.abs())
  change =
    change_of(slots.sum(slot => squared_share(slot.curve.radius, radii[slot.curve.surfaces[0]])))
  WholeSet { score: Score { left_free: slots.size - plates.size, change }, plates, outcome, radii }
}

fn WholeSet.beats(self, other: WholeSet) -> Bool {
  @score < other.score or (@score == other.score and @radii < other.radii)
}

// `beats` is a strict order, so a list that's kept in that order stays in it.
proof fn beats_is_an_order(a: WholeSet, b: WholeSet, c: WholeSet) {
  claim not a.beats(a) and not (a.beats(b) and b.beats(a))
  claim if a.beats(c) { a.beats(b) or b.beats(c) }
}

// The best of the sets that it has been shown.
pub type Shortlist { pub readonly sets: List<WholeSet> = [] }
  claim @sets.size <= 5
  claim every later in 0..@sets.size {
    every earlier in 0..later {
      @sets[earlier].score.left_free == @sets[later].score.left_free
        and not @sets[later].beats(@sets[earlier])
    }
  }

pub fn Shortlist.new() -> Shortlist { Shortlist {} }

pub spec fn Shortlist.lists(self, set: WholeSet) -> Bool {
  any at in 0..@sets.size { identical(@sets[at], set) }
}

// The set is listed, or those that are leave fewer curves free, or it beats none of five.
pub spec fn Shortlist.accounts_for(self, set: WholeSet) -> Bool {
  @lists(set)
    or (@sets.size > 0 and @sets[0].score.left_free < set.score.left_free)
    or (@sets.size == 5 and every listed in @sets { not set.beats(listed) })
}

// Whether it's too late for any set with this score, or a worse one.
pub fn Shortlist.shuts_out(self, score: Score) -> Bool {
  claim if result {
    every set: WholeSet {
      if score <= set.score { @accounts_for(set) }
    }
  }

  last = @sets.last() else return false
  last.score.left_free < score.left_free or (@sets.size == max_listed and last.score < score)
}

pub fn Shortlist.consider(edit self, take set: WholeSet) {
  claim @accounts_for(set)
  claim every other: WholeSet {
    if old @accounts_for(other) { @accounts_for(other) }
  }

  claim every listed in @sets { identical(listed, set) or old @lists(listed) }

  if @shuts_out(set.score) { return }
  if @sets.last() is some(last) and set.score.left_free < last.score.left_free { @sets.clear() }
  place = @sets.find_where(other => set.beats(other)) else @sets.size

  // The list stays in order, and a set that beat none of it doesn't beat the newcomer either.
  prove every at in place..@sets.size { set.beats(@sets[at]) and not @sets[at].beats(set) } by {
    beats_is_an_order(set, @sets[at], @sets[place])
  }

  if place < @sets.size {
    prove every other: WholeSet {
      if other.beats(set) { other.beats(@sets[place]) }
    }
  }

  @sets.insert(place, set)
  @sets.truncate(max_listed)
}
