// A short ruler of radii, centred on a surface's drawn radius.
import ./design { PlateRadius }
import ./rack { Plate }

// The ruler runs this far to each side of the radius.
pub const half_width_percent = 8
const half_width = F64(half_width_percent) / 100.0

// Labels closer than this many percent of the ruler would overlap.
const label_spacing = 13.0

pub data Tick { radius: PlateRadius, percent: F64, label: Text? }

fn offset(centre: PlateRadius, radius: PlateRadius) -> F64 {
  50.0 + 50.0 * (F64(radius) / F64(centre) - 1.0) / half_width
}

// How far along the ruler a radius is. One that's off the ruler rests at its end.
pub fn percent(centre: PlateRadius, radius: PlateRadius) -> F64 {
  offset(centre, radius).clamp(0.0, 100.0)
}

// The plates that are on the ruler, from left to right.
pub fn ticks(centre: PlateRadius, plates: [Plate]) -> List<Tick> {
  near = plates.filter(plate => 0.0 <= offset(centre, plate.radius) <= 100.0)
  var found = List<Tick>(), last_label = -label_spacing
  for plate in near.sorted_by(plate => plate.radius) {
    if found.last()?.radius == plate.radius { continue }
    place = offset(centre, plate.radius)
    has_room = place - last_label >= label_spacing
    if has_room { last_label = place }
    found.push(Tick {
      radius: plate.radius,
      percent: place,
      label: if has_room { some(plate.name) } else { none },
    })
  }

  found
}

test "a crowded ruler shows each plate once, and labels those that have room" {
  plates = [
    Plate { name: "far", radius: 108.1 },
    Plate { name: "C", radius: 104 },
    Plate { name: "A", radius: 96 },
    Plate { name: "twin", radius: 96 },
    Plate { name: "B", radius: 97 },
  ]
  expect ticks(100, plates).map(tick => "{tick.percent.to_fixed(2)} {tick.label else "-"}")
    == ["25.00 A", "31.25 -", "75.00 C"]
  expect percent(100, 50) == 0.0
}
