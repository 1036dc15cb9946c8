// The editor's rows, one for each surface, and how they're added and removed.
import ../design { PlateRadius, Surface }
import ../figures { short }
import ../fitting { Fitting }
import ../glasses

// A row carries its accepted plate with it, whatever is added or removed around it. Other files can
// type in a row, but can't change its plate.
pub type Row {
  pub readonly key id: Int,
  pub radius: Text,
  pub thickness: Text,
  pub glass: Text,
  pub diameter: Text,
  pub readonly plate: PlateRadius? = none,
}

pub fn Row.new(id: Int, radius: Str, thickness: Str, glass: Str, diameter: Str) -> Row {
  claim result.plate is none

  Row { id, radius, thickness, glass, diameter }
}

pub fn rows_of(fitting: Fitting) -> List<Row> {
  claim result.size == fitting.accepted.size
  claim every at, row in result { row.plate == fitting.accepted[at] }

  surfaces = fitting.design.surfaces
  List.filled_by(surfaces.size, at => row_of(at, surfaces[at], fitting.accepted[at]))
}

fn row_of(id: Int, surface: Surface, plate: PlateRadius?) -> Row {
  Row {
    id,
    radius: if surface.is_flat() { "flat" } else { short(surface.radius) },
    thickness: short(surface.thickness),
    glass: if surface.glass is some(glass) { glasses.write(glass) } else { "air" },
    diameter: short(surface.diameter),
    plate,
  }
}

// Adds a flat surface behind the one at `at`, as wide as that one.
pub fn insert_after(edit rows: List<Row>, at: Int, glass: Str = "air") {
  require 0 <= at < rows.size
  claim rows.size == old rows.size + 1
  claim every other, row in old rows {
    rows[if other <= at { other } else { other + 1 }] == row
  }

  // The new row has no plate, and the table can't mistake it for a row that has.
  claim rows[at + 1].plate is none
  claim every row in old rows { row.id != rows[at + 1].id }

  id = (rows.map(row => row.id).max() else 0) + 1
  rows.insert(at + 1, Row {
    id,
    radius: "flat",
    thickness: "2",
    glass,
    diameter: rows[at].diameter,
  })
}

// Adds a plain window behind the lens, to be given its curves.
pub fn add_element(edit rows: List<Row>) {
  require rows.size > 0
  claim rows.size == old rows.size + 2
  claim every at, row in old rows {
    rows[at].plate == row.plate and rows[at].radius == row.radius
  }

  claim every at in old rows.size..rows.size { rows[at].plate is none }

  last = rows.size - 1
  (rows[last].thickness, rows[last].glass) = ("5", "air")
  insert_after(edit rows, last, glass: glasses.n_bk7.name)
  insert_after(edit rows, last + 1)
}

// The surface's plate goes with it.
pub fn remove_row(edit rows: List<Row>, at: Int) {
  require 0 <= at < rows.size
  claim rows == old rows[..at] + old rows[at + 1..]

  _ = rows.remove(at)
}
