// Lengths are kept to 0.001 mm, so the editor warns of those that were typed more finely.
import ../figures
import ./lengths { read_diameter, read_radius, read_thickness }
import ./rows { Row }

// How many radii, thicknesses and diameters will lose places when they're saved.
pub fn count_rounded(rows: [Row]) -> Int {
  claim if result == 0 {
    every at, row in rows { rounded_in(row, at == rows.size - 1) == 0 }
  }

  var count = 0
  for at, row in rows {
    invariant count >= 0

    count += rounded_in(row, at == rows.size - 1)
  }

  count
}

// The last row's thickness is neither shown nor kept.
pub fn rounded_in(row: Row, is_last: Bool) -> Int {
  [
    read_radius(row.radius) is some(kept) and figures.is_rounded(row.radius, kept),
    not is_last
      and read_thickness(row.thickness) is some(kept)
      and figures.is_rounded(row.thickness, kept),
    read_diameter(row.diameter) is some(kept) and figures.is_rounded(row.diameter, kept),
  ].count(is_rounded => is_rounded)
}
