// Reads a row of the editor as a surface.
import ../design { Length, Surface }
import ../figures
import ../glasses
import ./lengths { read_diameter, read_radius, read_thickness, rounds_to_zero, says_flat }
import ./mistakes { Column, Mistake }
import ./rounding { rounded_in }
import ./rows { Row }

pub spec fn is_as_typed(surface: Surface, row: Row, is_last: Bool) -> Bool {
  (says_flat(row.radius) or figures.number(row.radius) == F64(surface.radius))
    and (is_last or figures.number(row.thickness) == F64(surface.thickness))
    and figures.number(row.diameter) == F64(surface.diameter)
}

// Air lies behind the last surface, whatever its row says. Fails with the first Mistake.
pub fn read_surface(rows: [Row], at: Int) -> Surface {
  claim if succeeds and result.glass is some(glass) { glass.index > 1.001 }
  claim if succeeds and rounded_in(rows[at], at == rows.size - 1) == 0 {
    is_as_typed(result, rows[at], at == rows.size - 1)
  }

  (row, is_last) = (rows[at], at == rows.size - 1)
  if rounds_to_zero(row.radius) {
    fail mistake(at, :radius, "has a radius that would round to zero, which is a flat")
  }

  radius = read_radius(row.radius)
    else fail mistake(at, :radius, "needs a radius of up to 100000 mm, or “flat”")
  thickness = (if is_last { some(Length(0)) } else { read_thickness(row.thickness) })
    else fail mistake(at, :thickness, "needs a thickness from 0 to 10000 mm")
  has_glass = not is_last and not glasses.is_air(row.glass)
  glass = if has_glass { glasses.read(row.glass) } else { none }
  if has_glass and glasses.is_air_with_other_index(row.glass) {
    fail mistake(at, :glass, "has air with an index that isn’t from 0.999 to 1.001")
  }

  if has_glass and glass is none {
    fail mistake(at, :glass, "needs a known glass, or an index such as 1.5168")
  }

  if not has_glass and (at == 0 or glasses.is_air(rows[at - 1].glass)) {
    fail mistake(at, :glass, "has air on both sides")
  }

  diameter = read_diameter(row.diameter)
    else fail mistake(at, :diameter, "needs a diameter from 0.001 to 10000 mm")
  Surface { radius, thickness, glass, diameter }
}

fn mistake(at: Int, column: Column, complaint: Str) -> Mistake {
  Mistake { message: "Surface {at + 1} {complaint}.", field: :cell(at, column) }
}
