// A slow model of the search, written from README.md. It tries every set, and shares only
// refocusing and the limits with the page.
import ./design { Mm, PlateRadius }
import ./fitting { Accepted, Fitting }
import ./rack { Plate }

pub data Entry { left_free: Int, change: F64, lens: Fitting }

// The plate that each surface might have, in every way that the rules allow.
fn every_set(start: Fitting, plates: [Plate], curves: [Mm]) -> List<Accepted> {
  available =
    Set.of(plates.map(plate => plate.radius) + start.accepted.filter_map(plate => plate)).keys()
  var found: List<Accepted> = [start.accepted]
  for radius in curves {
    for earlier in copy found {
      for plate in available {
        if available.count(other => plate < other < radius or radius <= other < plate) >= 2 {
          continue
        }

        var accepted = copy earlier
        for at, surface in start.design.surfaces {
          if accepted[at] is none and surface.radius.abs() == radius { accepted[at] = plate }
        }

        found.push(accepted)
      }
    }
  }

  found[1..]
}

pub fn best(start: Fitting, plates: [Plate]) -> List<Entry> {
  // A free surface of each drawn radius.
  var curves = Map<Mm, Int>()
  for at, surface in start.design.surfaces {
    if surface.radius != 0 and start.accepted[at] is none { curves[surface.radius.abs()] = at }
  }

  var entries = List<Entry>()
  for accepted in every_set(start, plates, curves.keys()) {
    lens = Fitting.of(start.design, accepted)
    if not lens.breaches().is_empty() { continue }
    shares = curves.map((radius, at) => F64(radius) / F64(lens.revised[at].radius).abs() - 1.0)
    entries.push(Entry {
      left_free: curves.count((_, at) => accepted[at] is none),
      change: shares.sum(share => share * share).sqrt(),
      lens,
    })
  }

  fewest = entries.map(entry => entry.left_free).min() else return []
  entries.retain(entry => entry.left_free == fewest)
  entries.sort_with(goes_before)
  entries[..min(5, entries.size)]
}

fn goes_before(one: Entry, other: Entry) -> Bool {
  if (one.change - other.change).abs() > 1e-12 { return one.change < other.change }
  for at, surface in one.lens.revised {
    rival = other.lens.revised[at]
    if surface.radius != rival.radius { return surface.radius.abs() < rival.radius.abs() }
  }

  false
}
