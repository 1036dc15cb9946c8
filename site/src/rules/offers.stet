// The substitutions that a designer can choose from, ranked by their effect.
import ./curve { Curve }
import ./design { Mm }
import ./fitting { Fitting, Substitution }
import ./limits
import ./order
import ./paraxial
import ./rack { Plate }

// How many plates on each side of a radius are tried.
const neighbours = 3

// Two curves may share a new plate if their radii are within this many percent.
const sharing_percent = 6

// `outcome` is the refocused lens, and `effect` is how far the focal length is pulled before that.
pub type Offer {
  pub readonly substitution: Substitution,
  pub readonly effect: Mm,
  pub readonly outcome: Fitting,
  pub readonly breaches: List<limits.Breach>,
}
  claim @breaches.is_empty() == limits.is_within(@outcome.design, @outcome.revised)

pub fn Offer.is_acceptable(self) -> Bool {
  claim result == limits.is_within(@outcome.design, @outcome.revised)

  @breaches.is_empty()
}

// How many plates would be left to make after it.
pub fn Offer.count_to_make(self, plates: [Plate]) -> Int {
  order.to_make(@outcome.revised, plates).size
}

// The count on an offer is that of the order once it's been accepted, saved and opened again.
// `Fitting.accept` claims that it gives just what `after` does.
pub proof fn count_is_kept(fitting: Fitting, plates: [Plate], offer: Offer) {
  require is_true_of(offer, fitting)
  claim if fitting.after(offer.substitution).plan().open() returns reopened {
    order.to_make(reopened.revised, plates).size == offer.count_to_make(plates)
  }
}

// The offer shows just what accepting it would do to this fitting.
spec fn is_true_of(offer: Offer, fitting: Fitting) -> Bool {
  fitting.can_take(offer.substitution)
    and identical(offer.outcome, fitting.after(offer.substitution))
}

// How far a plate is from the curves that it would replace.
fn distance(fitting: Fitting, substitution: Substitution) -> Mm {
  substitution.surfaces.sum(at => (fitting.revised[at].radius.abs() - substitution.radius).abs())
}

// Acceptable offers come first, then those with the least effect, and then the nearest plates.
spec fn is_ranked(offers: [Offer], fitting: Fitting) -> Bool {
  every at in 1..offers.size {
    (earlier, later) = (offers[at - 1], offers[at])
    if earlier.is_acceptable() != later.is_acceptable() {
      earlier.is_acceptable()
    } else if earlier.effect != later.effect {
      earlier.effect < later.effect
    } else {
      distance(fitting, earlier.substitution) <= distance(fitting, later.substitution)
    }
  }
}

pub fn ranked(fitting: Fitting, plates: [Plate]) -> List<Offer> {
  claim every offer in result { is_true_of(offer, fitting) }
  claim is_ranked(result, fitting)

  var offers = List<Offer>()
  for substitution in substitutions(fitting, plates) { offers.push(try_out(fitting, substitution)) }

  offers.sort_by(
    offer => (not offer.is_acceptable(), offer.effect, distance(fitting, offer.substitution))
  )
  offers
}

spec fn is_first_for_its_surfaces(offers: [Offer], at: Int) -> Bool {
  0 <= at < offers.size and every earlier in 0..at {
    offers[earlier].substitution.surfaces != offers[at].substitution.surfaces
  }
}

// The first offer for each set of surfaces among the first `count`, in the order that they came.
spec fn firsts(offers: [Offer], count: Int) -> [Offer] {
  require 0 <= count <= offers.size

  range_list(0, count)
    .filter(at => is_first_for_its_surfaces(offers, at))
    .filter_map(at => offers.get(at))
}

// The page lists these, unless a surface has been picked.
pub fn best_of_each(offers: [Offer]) -> List<Offer> {
  claim identical(result, firsts(offers, offers.size))

  var seen = Set<List<Int>>(), best = List<Offer>()
  for at, offer in offers {
    invariant identical(best, firsts(offers, at))
    invariant every surfaces: List<Int> {
      seen.has(surfaces) == any done in 0..at { offers[done].substitution.surfaces == surfaces }
    }

    if seen.has(offer.substitution.surfaces) { continue }
    seen.add(offer.substitution.surfaces)
    best.push(offer)
  }

  best
}

fn try_out(fitting: Fitting, substitution: Substitution) -> Offer {
  require fitting.can_take(substitution)

  outcome = fitting.after(substitution)
  Offer {
    substitution,
    effect: effect_of(fitting, substitution),
    breaches: outcome.breaches(),
    outcome,
  }
}

// Each surface is traced by itself, so that two large changes can't hide by cancelling.
fn effect_of(fitting: Fitting, substitution: Substitution) -> Mm {
  before = paraxial.focal_length(fitting.revised)
  shift = substitution.surfaces.sum(at => {
    var lens = copy fitting.revised
    lens[at] = lens[at].ground_to(substitution.radius)
    (paraxial.focal_length(lens) - before).abs()
  })

  Mm.from_float(shift, :half_up) else Mm.units(Int.max_value())
}

// Free surfaces that share a radius take a plate together, since moving just one would save none.
fn substitutions(fitting: Fitting, plates: [Plate]) -> List<Substitution> {
  curves = fitting.free_curves(fitting.revised)
  available = rack.available_radii(plates, fitting.accepted)
  radii = available.keys().sorted()
  var found = List<Substitution>()
  for curve in curves {
    for radius in rack.nearest(radii, curve.radius, neighbours) {
      found.push(Substitution { surfaces: curve.surfaces, radius })
    }
  }

  found + sharings(curves.filter(curve => not available.has(curve.radius)))
}

// Two curves that are close can meet halfway, on one new plate in place of two.
fn sharings(curves: [Curve]) -> List<Substitution> {
  by_radius = curves.sorted_by(curve => curve.radius)
  var found = List<Substitution>()
  for at in 1..by_radius.size {
    (short, long) = (by_radius[at - 1], by_radius[at])
    if long.radius * 100 > short.radius * (100 + sharing_percent) { continue }
    halfway = Mm.units((short.radius.units + long.radius.units) / 2)
    found.push(Substitution {
      surfaces: (short.surfaces + long.surfaces).sorted(),
      radius: halfway,
    })
  }

  found
}
