// Lenses for generated tests. A generated `Design` is nearly always far out of its limits, so these
// are drawn from a seed, at the sizes that a shop sees.
import random { Rng }
import ./design {
  Design, Diameter, FivePlaces, Glass, Limits, Mm, Radius, Surface, ThreePlaces, TwoPlaces,
}
import ./fitting { Accepted, Fitting }
import ./rack { Plate }
import ./rays
import ./slow_optics

// Up to three groups, each a singlet or two or three cemented elements. The faces differ in width,
// some are flat, and some share a radius. It may be impossible to build.
pub fn any_lens(edit rng: Rng) -> List<Surface> {
  diameters: List<Diameter> = [8, 13, 20, 27]
  var lens = List<Surface>()
  for _ in 0..1 + rng.below(3) {
    pieces = rng.choice([1, 1, 2, 2, 3]) else 1
    for face in 0..=pieces {
      glass = Glass { name: "Glass", index: FivePlaces.units(145_000 + rng.below(40_000)) }
      lens.push(Surface {
        radius: any_radius(edit rng, lens),
        thickness: if face < pieces {
          length(edit rng, 1.0, 12.0)
        } else {
          length(edit rng, 0.1, 150.0)
        },
        glass: if face < pieces { some(glass) } else { none },
        diameter: diameters[rng.below(diameters.size)],
      })
    }
  }

  lens[lens.size - 1].thickness = 0
  lens
}

fn any_radius(edit rng: Rng, earlier: [Surface]) -> Radius {
  sign = if rng.chance(0.5) { 1 } else { -1 }
  if rng.chance(0.15) { return 0 }
  if rng.chance(0.15) and rng.choice(earlier) is some(twin) { return twin.radius * sign }
  length(edit rng, 10.0, 400.0) * sign
}

// Each doubling between the two ends is as likely as any other.
pub fn length(edit rng: Rng, least: F64, most: F64) -> Mm {
  micrometres(least * (most / least).pow(rng.float()))
}

pub fn micrometres(length: F64) -> Mm { Mm.from_float(length, :half_up) else panic("not a length") }

// A lens that can be built, with limits so close to its own edges that some plates break them.
pub fn sound_design(edit rng: Rng) -> Design {
  loop {
    surfaces = any_lens(edit rng)
    if slow_optics.is_too_steep(surfaces) or slow_optics.has_collision(surfaces) { continue }
    edges = slow_optics.elements(surfaces).map(element => element.edge()).sorted()
    if edges[0] < 0.5 or not (slow_optics.focal_length(surfaces).abs() < 2000.0) { continue }

    max_edge = micrometres(edges[edges.size - 1]) + length(edit rng, 0.01, 0.5)
    limits = Limits {
      focal_tolerance: TwoPlaces.units(10 + rng.below(200)),
      min_edge: micrometres(edges[0]) - length(edit rng, 0.01, 0.5),
      max_edge: if rng.chance(0.7) { some(max_edge) } else { none },
      back_focus_tolerance: if rng.chance(0.3) {
        some(ThreePlaces.units(100 + rng.below(5000)))
      } else {
        none
      },
    }

    return Design { name: "Random lens", surfaces, beam: 5, limits }
  }
}

// A lens with a few curves free and the rest accepted as drawn. Some are out of limits to begin
// with.
pub fn any_job(edit rng: Rng) -> Fitting {
  var drawn = sound_design(edit rng)
  if rng.chance(0.3) and rays.blur(drawn.surfaces, F64(drawn.beam)) is some(blur) {
    drawn.limits.max_blur =
      ThreePlaces.units(1 + (blur * (900.0 + 400.0 * rng.float())).to_int_clamped())
  }

  if rng.chance(0.2) { drawn.limits.min_edge += 0.1 }
  var accepted: Accepted = drawn.surfaces.map(surface => surface.plate_radius())
  for _ in 0..5 { accepted[rng.below(accepted.size)] = none }

  Fitting.of(drawn, accepted)
}

// Plates around each of a lens's curves, near or far, of which some match exactly.
pub fn any_rack(edit rng: Rng, drawn: Design) -> List<Plate> {
  spread = rng.choice([1.01, 1.05, 1.4]) else 1.05
  var plates = List<Plate>()
  for radius in drawn.surfaces.filter_map(surface => surface.plate_radius()) {
    if rng.chance(0.1) { plates.push(Plate { name: "Exact", radius }) }
    for _ in 0..rng.below(5) {
      near = length(edit rng, F64(radius) / spread, F64(radius) * spread)
      plates.push(Plate { name: "Near", radius: near })
    }
  }

  plates
}
