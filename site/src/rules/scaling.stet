// Scales a design to another focal length.
import ./design { Design, Diameter, Length, Mm, PlateRadius, Surface }
import ./fitting { Fitting }
import ./paraxial
import ./figures

pub data Scaled { factor: F64, lens: Fitting }

pub data Refusal { message: Text }

spec fn is_product(before: Mm, factor: F64, after: Mm) -> Bool {
  Mm.from_float(F64(before) * factor, :half_up) == some(after)
}

// A curve still bulges the same way, so it can't become a flat, and a flat can't become a curve.
spec fn is_scaled_surface(before: Surface, factor: F64, after: Surface) -> Bool {
  (after.radius > 0) == (before.radius > 0)
    and (after.radius < 0) == (before.radius < 0)
    and (if before.radius != 0 { is_product(before.radius.abs(), factor, after.radius.abs()) })
    and is_product(before.thickness, factor, after.thickness)
    and is_product(before.diameter, factor, after.diameter)
    and after.glass == before.glass
}

spec fn is_scaled(before: Design, factor: F64, after: Design) -> Bool {
  after == Design { ..before, surfaces: after.surfaces, beam: after.beam, pupil: after.pupil }
    and is_product(before.beam, factor, after.beam)
    and is_product(before.pupil, factor, after.pupil)
    and after.surfaces.size == before.surfaces.size
    and every at, surface in before.surfaces {
      is_scaled_surface(surface, factor, after.surfaces[at])
    }
}

// `typed` is the focal length that's wanted. Fails with a Refusal, but doesn't ask the limits.
pub fn scale(lens: Fitting, typed: Str) -> Scaled {
  claim if succeeds { is_scaled(lens.design, result.factor, result.lens.design) }
  claim if succeeds {
    figures.length(typed) is some(wanted)
      and identical(result.factor, F64(wanted) / paraxial.focal_length(lens.design.surfaces))
  }

  // The harms are a plate that's lost, and one plate to make that has turned into two.
  claim if lens.accepted.any(plate => plate is not none) { fails }
  claim if succeeds {
    every a, first in lens.design.surfaces {
      every b, second in lens.design.surfaces {
        if first.plate_radius() == second.plate_radius() {
          result.lens.revised[a].plate_radius() == result.lens.revised[b].plate_radius()
        }
      }
    }
  }

  // Multiplying every radius would take a surface off its plate.
  if lens.accepted.any(plate => plate is not none) {
    fail Refusal {
      message: "An accepted or held surface has to keep its plate’s radius. Choose Release all before you scale.",
    }
  }

  factor = read_factor(lens.design, typed)
  Scaled { factor, lens: Fitting(scale_design(lens.design, factor)) }
}

fn read_factor(drawn: Design, typed: Str) -> F64 {
  if figures.number(typed) is none {
    fail Refusal { message: "Give the focal length as a number of millimetres." }
  }

  wanted = figures.length(typed) else fail too_long()
  if wanted == 0 {
    fail Refusal { message: "The focal length can’t be zero, or round to zero." }
  }

  present = paraxial.focal_length(drawn.surfaces)
  if (wanted > 0) != (present > 0.0) {
    sign = if present > 0.0 { "positive" } else { "negative" }
    fail Refusal { message: "The focal length has to be {sign}, as it is now." }
  }

  F64(wanted) / present
}

fn scale_design(drawn: Design, factor: F64) -> Design {
  claim if succeeds { is_scaled(drawn, factor, result) }

  surfaces =
    List.filled_by(drawn.surfaces.size, at => scale_surface(drawn.surfaces[at], at + 1, factor))
  if not paraxial.has_focal_length(surfaces) { fail too_long() }
  beam = scale_diameter(drawn.beam, factor) else fail out_of_range("The beam", factor, 10_000)
  pupil = times(drawn.pupil, factor)
    else fail Refusal { message: "The entrance pupil would be too far away." }
  Design { ..drawn, surfaces, beam, pupil }
}

fn scale_surface(drawn: Surface, number: Int, factor: F64) -> Surface {
  claim if succeeds { is_scaled_surface(drawn, factor, result) }

  var surface = copy drawn

  // The sign is left out, so that a convex and a concave surface of one radius round alike.
  if drawn.plate_radius() is some(radius) {
    surface = drawn.ground_to(
      scale_radius(radius, factor)
        else fail out_of_range("Surface {number}’s radius", factor, 100_000)
    )
  }

  surface.thickness = scale_thickness(drawn.thickness, factor)
    else fail out_of_range("Surface {number}’s thickness", factor, 10_000)
  surface.diameter = scale_diameter(drawn.diameter, factor)
    else fail out_of_range("Surface {number}’s diameter", factor, 10_000)
  surface
}

fn times(length: Mm, factor: F64) -> Mm? { Mm.from_float(F64(length) * factor, :half_up) }

fn scale_radius(radius: PlateRadius, factor: F64) -> PlateRadius? {
  PlateRadius.of(try times(radius, factor))
}

fn scale_thickness(thickness: Length, factor: F64) -> Length? {
  Length.of(try times(thickness, factor))
}

fn scale_diameter(diameter: Diameter, factor: F64) -> Diameter? {
  Diameter.of(try times(diameter, factor))
}

// A length that was in its range can leave it only on the side that the factor moves it to.
fn out_of_range(name: Str, factor: F64, most: Int) -> Refusal {
  fate = if factor < 1.0 { "round to zero" } else { "pass {most} mm" }
  Refusal { message: "{name} would {fate}." }
}

fn too_long() -> Refusal {
  Refusal { message: "The focal length would pass {paraxial.max_focal_length} mm." }
}
