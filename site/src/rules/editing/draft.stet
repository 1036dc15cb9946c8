// A design while it's being edited. It's all text, since a half-typed number isn't a number yet.
import ../design { Length, PlateRadius, Surface }
import ../figures { short }
import ../fitting { Accepted, Fitting }
import ../glasses
import ../paraxial
import ./lengths { read_diameter, read_radius, read_thickness, rounds_to_zero, says_flat }
import ./mistakes { Column, Mistake }
import ./settings { Settings }

// A row carries its accepted plate with it, whatever is added or removed around it. Other files can
// type in a row, but can't change its plate.
pub type Row {
  pub readonly key id: Int,
  pub radius: Text,
  pub thickness: Text,
  pub glass: Text,
  pub diameter: Text,
  pub readonly plate: PlateRadius? = none,
}

pub fn Row.new(id: Int, radius: Str, thickness: Str, glass: Str, diameter: Str) -> Row {
  claim result.plate is none

  Row { id, radius, thickness, glass, diameter }
}

pub data Draft { rows: List<Row>, settings: Settings }

pub fn Draft.of(fitting: Fitting) -> Draft {
  claim result.rows.size == fitting.accepted.size
  claim every at, row in result.rows { row.plate == fitting.accepted[at] }

  drawn = fitting.design
  Draft {
    rows: List.filled_by(
      drawn.surfaces.size,
      at => row_of(at, drawn.surfaces[at], fitting.accepted[at]),
    ),
    settings: Settings.of(drawn),
  }
}

fn row_of(id: Int, surface: Surface, plate: PlateRadius?) -> Row {
  Row {
    id,
    radius: if surface.is_flat() { "flat" } else { short(surface.radius) },
    thickness: short(surface.thickness),
    glass: if surface.glass is some(glass) { glasses.write(glass) } else { "air" },
    diameter: short(surface.diameter),
    plate,
  }
}

// Adds a flat surface behind the one at `at`, as wide as that one.
pub fn Draft.insert_after(edit self, at: Int, glass: Str = "air") {
  require 0 <= at < @rows.size
  claim @rows.size == old @rows.size + 1
  claim every other, row in old @rows {
    @rows[if other <= at { other } else { other + 1 }] == row
  }

  // The new row has no plate, and the table can't mistake it for a row that has.
  claim @rows[at + 1].plate is none
  claim every row in old @rows { row.id != @rows[at + 1].id }

  id = (@rows.map(row => row.id).max() else 0) + 1
  @rows.insert(at + 1, Row {
    id,
    radius: "flat",
    thickness: "2",
    glass,
    diameter: @rows[at].diameter,
  })
}

// Adds a plain window behind the lens, to be given its curves.
pub fn Draft.add_element(edit self) {
  require @rows.size > 0
  claim @rows.size == old @rows.size + 2
  claim every at, row in old @rows {
    @rows[at].plate == row.plate and @rows[at].radius == row.radius
  }

  claim every at in old @rows.size..@rows.size { @rows[at].plate is none }

  last = @rows.size - 1
  (@rows[last].thickness, @rows[last].glass) = ("5", "air")
  @insert_after(last, glass: glasses.n_bk7.name)
  @insert_after(last + 1)
}

// The surface's plate goes with it.
pub fn Draft.remove(edit self, at: Int) {
  require 0 <= at < @rows.size
  claim @rows == old @rows[..at] + old @rows[at + 1..]

  _ = @rows.remove(at)
}

// How many radii, thicknesses and diameters will lose places when they're saved.
pub fn Draft.rounded(self) -> Int {
  claim if result == 0 {
    every at, row in @rows { rounded_in(row, at == @rows.size - 1) == 0 }
  }

  var count = 0
  for at, row in @rows {
    invariant count >= 0

    count += rounded_in(row, at == @rows.size - 1)
  }

  count
}

// The last row's thickness is neither shown nor kept.
fn rounded_in(row: Row, is_last: Bool) -> Int {
  [
    read_radius(row.radius) is some(kept) and figures.is_rounded(row.radius, kept),
    not is_last
      and read_thickness(row.thickness) is some(kept)
      and figures.is_rounded(row.thickness, kept),
    read_diameter(row.diameter) is some(kept) and figures.is_rounded(row.diameter, kept),
  ].count(is_rounded => is_rounded)
}

spec fn is_as_typed(surface: Surface, row: Row, is_last: Bool) -> Bool {
  (says_flat(row.radius) or figures.number(row.radius) == F64(surface.radius))
    and (is_last or figures.number(row.thickness) == F64(surface.thickness))
    and figures.number(row.diameter) == F64(surface.diameter)
}

// Fails with the first Mistake.
pub fn Draft.read(self) -> Fitting {
  // No edit changes the plate of a surface that's still there.
  claim if succeeds { result.accepted == @rows.map(row => row.plate) }

  // An air space that became an element would hide the true edges beside it.
  claim if succeeds {
    every surface in result.design.surfaces {
      if surface.glass is some(glass) { glass.index > 1.001 }
    }
  }

  // If the editor counts nothing as rounded, each length is saved as the number that was typed.
  claim if succeeds and @rounded() == 0 {
    every at, surface in result.design.surfaces {
      is_as_typed(surface, @rows[at], at == @rows.size - 1)
    }
  }

  name = @settings.read_name()
  if not (2 <= @rows.size <= design.max_surfaces) {
    fail Mistake { message: "A lens has from 2 to {design.max_surfaces} surfaces." }
  }

  surfaces = List.filled_by(@rows.size, at => read_surface(@rows, at))
  if not paraxial.has_focal_length(surfaces) {
    fail Mistake {
      message: "This lens has no focal length to restore, since it doesn’t bend the light.",
    }
  }

  drawn = @settings.read_design(name, surfaces)
  accepted: Accepted = @rows.map(row => row.plate)
  if not fitting.suits(drawn, accepted) {
    fail Mistake { message: "A surface that has a plate can’t be flat." }
  }

  Fitting.of(drawn, accepted)
}

// Air lies behind the last surface, whatever its row says.
fn read_surface(rows: [Row], at: Int) -> Surface {
  claim if succeeds and result.glass is some(glass) { glass.index > 1.001 }
  claim if succeeds and rounded_in(rows[at], at == rows.size - 1) == 0 {
    is_as_typed(result, rows[at], at == rows.size - 1)
  }

  (row, is_last) = (rows[at], at == rows.size - 1)
  if rounds_to_zero(row.radius) {
    fail mistake(at, :radius, "has a radius that would round to zero, which is a flat")
  }

  radius = read_radius(row.radius)
    else fail mistake(at, :radius, "needs a radius of up to 100000 mm, or “flat”")
  thickness = (if is_last { some(Length(0)) } else { read_thickness(row.thickness) })
    else fail mistake(at, :thickness, "needs a thickness from 0 to 10000 mm")
  has_glass = not is_last and not glasses.is_air(row.glass)
  glass = if has_glass { glasses.read(row.glass) } else { none }
  if has_glass and glasses.is_air_with_other_index(row.glass) {
    fail mistake(at, :glass, "has air with an index that isn’t from 0.999 to 1.001")
  }

  if has_glass and glass is none {
    fail mistake(at, :glass, "needs a known glass, or an index such as 1.5168")
  }

  if not has_glass and (at == 0 or glasses.is_air(rows[at - 1].glass)) {
    fail mistake(at, :glass, "has air on both sides")
  }

  diameter = read_diameter(row.diameter)
    else fail mistake(at, :diameter, "needs a diameter from 0.001 to 10000 mm")
  Surface { radius, thickness, glass, diameter }
}

fn mistake(at: Int, column: Column, complaint: Str) -> Mistake {
  Mistake { message: "Surface {at + 1} {complaint}.", field: :cell(at, column) }
}
