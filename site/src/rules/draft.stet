// A design while it's being edited. It's all text, since a half-typed number isn't a number yet.
import ./design {
  Degrees, Design, Diameter, ImageLimit, Length, Limits, Mm, Percent, PlateRadius, Radius, Surface,
  ThreePlaces,
}
import ./fitting { Accepted, Fitting }
import ./glasses
import ./paraxial
import ./figures

// A row carries its accepted plate with it, whatever is added or removed around it. Other files can
// type in a row, but can't change its plate.
pub type Row {
  pub readonly key id: Int,
  pub radius: Text,
  pub thickness: Text,
  pub glass: Text,
  pub diameter: Text,
  pub readonly plate: PlateRadius? = none,
}

pub fn Row.new(id: Int, radius: Str, thickness: Str, glass: Str, diameter: Str) -> Row {
  claim result.plate is none

  Row { id, radius, thickness, glass, diameter }
}

pub data Draft {
  name: Text,
  rows: List<Row>,
  beam: Text,
  field_angle: Text,
  pupil: Text,
  tolerance: Text,
  min_edge: Text,
  max_edge: Text,
  back_focus: Text,
  max_blur: Text,
  max_field_blur: Text,
}

// A mistake in a `row`'s field has that row's position.
pub data Mistake { message: Text, field: Text = "", row: Int? = none }

pub fn Draft.of(fitting: Fitting) -> Draft {
  claim result.rows.size == fitting.accepted.size
  claim every at, row in result.rows { row.plate == fitting.accepted[at] }

  (drawn, limits) = (fitting.design, fitting.design.limits)
  Draft {
    name: drawn.name,
    rows: List.filled_by(
      drawn.surfaces.size,
      at => row_of(at, drawn.surfaces[at], fitting.accepted[at]),
    ),
    beam: short(drawn.beam),
    field_angle: short_or_blank(drawn.field_angle),
    pupil: if drawn.pupil == 0 { "" } else { short(drawn.pupil) },
    tolerance: short(limits.focal_tolerance),
    min_edge: short(limits.min_edge),
    max_edge: if limits.max_edge is some(most) { short(most) } else { "" },
    back_focus: short_or_blank(limits.back_focus_tolerance),
    max_blur: short_or_blank(limits.max_blur),
    max_field_blur: short_or_blank(limits.max_field_blur),
  }
}

fn row_of(id: Int, surface: Surface, plate: PlateRadius?) -> Row {
  Row {
    id,
    radius: if surface.is_flat() { "flat" } else { short(surface.radius) },
    thickness: short(surface.thickness),
    glass: if surface.glass is some(glass) { glasses.write(glass) } else { "air" },
    diameter: short(surface.diameter),
    plate,
  }
}

// A number without its trailing zeros.
fn short<D: Decimal>(number: D) -> Text { "{F64(number.units) / F64(10).powi(D.places)}" }

fn short_or_blank(number: ThreePlaces?) -> Text {
  if number is some(given) { short(given) } else { "" }
}

// Adds a flat surface behind the one at `at`, as wide as that one.
pub fn Draft.insert_after(edit self, at: Int, glass: Str = "air") {
  require 0 <= at < @rows.size
  claim @rows.size == old @rows.size + 1
  claim every other, row in old @rows {
    @rows[if other <= at { other } else { other + 1 }] == row
  }

  // The new row has no plate, and the table can't mistake it for a row that has.
  claim @rows[at + 1].plate is none
  claim every row in old @rows { row.id != @rows[at + 1].id }

  id = (@rows.map(row => row.id).max() else 0) + 1
  @rows.insert(at + 1, Row {
    id,
    radius: "flat",
    thickness: "2",
    glass,
    diameter: @rows[at].diameter,
  })
}

// Adds a plain window behind the lens, to be given its curves.
pub fn Draft.add_element(edit self) {
  require @rows.size > 0
  claim @rows.size == old @rows.size + 2
  claim every at, row in old @rows {
    @rows[at].plate == row.plate and @rows[at].radius == row.radius
  }

  claim every at in old @rows.size..@rows.size { @rows[at].plate is none }

  last = @rows.size - 1
  (@rows[last].thickness, @rows[last].glass) = ("5", "air")
  @insert_after(last, glass: glasses.n_bk7.name)
  @insert_after(last + 1)
}

// The surface's plate goes with it.
pub fn Draft.remove(edit self, at: Int) {
  require 0 <= at < @rows.size
  claim @rows == old @rows[..at] + old @rows[at + 1..]

  _ = @rows.remove(at)
}

// How many radii, thicknesses and diameters will lose places when they're saved.
pub fn Draft.rounded(self) -> Int {
  claim if result == 0 {
    every at, row in @rows { rounded_in(row, at == @rows.size - 1) == 0 }
  }

  var count = 0
  for at, row in @rows {
    invariant count >= 0

    count += rounded_in(row, at == @rows.size - 1)
  }

  count
}

// The last row's thickness is neither shown nor kept.
fn rounded_in(row: Row, is_last: Bool) -> Int {
  [
    read_radius(row.radius) is some(kept) and figures.is_rounded(row.radius, kept),
    not is_last
      and read_length(row.thickness) is some(kept)
      and figures.is_rounded(row.thickness, kept),
    read_diameter(row.diameter) is some(kept) and figures.is_rounded(row.diameter, kept),
  ].count(is_rounded => is_rounded)
}

spec fn is_as_typed(surface: Surface, row: Row, is_last: Bool) -> Bool {
  (says_flat(row.radius) or figures.number(row.radius) == F64(surface.radius))
    and (is_last or figures.number(row.thickness) == F64(surface.thickness))
    and figures.number(row.diameter) == F64(surface.diameter)
}

// Fails with the first Mistake.
pub fn Draft.read(self) -> Fitting {
  // No edit changes the plate of a surface that's still there.
  claim if succeeds { result.accepted == @rows.map(row => row.plate) }

  // An air space that became an element would hide the true edges beside it.
  claim if succeeds {
    every surface in result.design.surfaces {
      if surface.glass is some(glass) { glass.index > 1.001 }
    }
  }

  // If the editor counts nothing as rounded, each length is saved as the number that was typed.
  claim if succeeds and @rounded() == 0 {
    every at, surface in result.design.surfaces {
      is_as_typed(surface, @rows[at], at == @rows.size - 1)
    }
  }

  if @name.is_blank() {
    fail Mistake { message: "Give the design a name.", field: "name" }
  }

  if not (2 <= @rows.size <= design.max_surfaces) {
    fail Mistake { message: "A lens has from 2 to {design.max_surfaces} surfaces." }
  }

  surfaces = List.filled_by(@rows.size, at => read_surface(@rows, at))
  if not paraxial.has_focal_length(surfaces) {
    fail Mistake {
      message: "This lens has no focal length to restore, since it doesn’t bend the light.",
    }
  }

  beam = read_diameter(@beam)
    else fail Mistake { message: "The beam has to be from 0.001 to 10000 mm.", field: "beam" }
  drawn = Design {
    name: @name.trim(),
    surfaces,
    beam,
    field_angle: @read_field_angle(),
    pupil: @read_pupil(),
    limits: @read_limits(),
  }

  accepted: Accepted = @rows.map(row => row.plate)
  if not fitting.suits(drawn, accepted) {
    fail Mistake { message: "A surface that has a plate can’t be flat." }
  }

  Fitting.of(drawn, accepted)
}

fn Draft.read_field_angle(self) -> Degrees? {
  if @field_angle.is_blank() { return none }
  if read_three_places(@field_angle) is some(number) and Degrees.of(number) is some(angle) {
    return angle
  }

  fail Mistake {
    message: "The field angle has to be blank, or from 0.001 to 60 degrees.",
    field: "field_angle",
  }
}

fn Draft.read_pupil(self) -> Mm {
  if @pupil.is_blank() { return 0 }
  figures.length(@pupil) else fail Mistake {
    message: "The entrance pupil has to be blank, or its distance in mm behind the first surface.",
    field: "pupil",
  }
}

fn Draft.read_limits(self) -> Limits {
  focal_tolerance = read_percent(@tolerance) else fail Mistake {
    message: "The tolerance has to be from 0.01 to 50%, to two places.",
    field: "tolerance",
  }

  min_edge = read_length(@min_edge) else fail Mistake {
    message: "The thinnest edge has to be from 0 to 10000 mm.",
    field: "min_edge",
  }

  if @field_angle.is_blank() and not @max_field_blur.is_blank() {
    fail Mistake { message: "A greatest field blur needs a field angle.", field: "max_field_blur" }
  }

  Limits {
    focal_tolerance,
    min_edge,
    max_edge: @read_max_edge(min_edge),
    back_focus_tolerance: read_image_limit(@back_focus, "back_focus", "back focus’s limit", "mm"),
    max_blur: read_image_limit(@max_blur, "max_blur", "greatest blur", "µm"),
    max_field_blur: read_image_limit(
      @max_field_blur,
      "max_field_blur",
      "greatest field blur",
      "µm",
    ),
  }
}

fn Draft.read_max_edge(self, min_edge: Length) -> Length? {
  if @max_edge.is_blank() { return none }
  if read_length(@max_edge) is some(max_edge) and max_edge >= min_edge { return max_edge }
  fail Mistake {
    message: "The thickest edge has to be blank, or from the thinnest to 10000 mm.",
    field: "max_edge",
  }
}

fn read_image_limit(text: Str, field: Str, name: Str, unit: Str) -> ImageLimit? {
  if text.is_blank() { return none }
  if read_three_places(text) is some(number) and ImageLimit.of(number) is some(limit) {
    return limit
  }

  fail Mistake { message: "The {name} has to be blank, or at least 0.001 {unit}.", field }
}

// Air lies behind the last surface, whatever its row says.
fn read_surface(rows: [Row], at: Int) -> Surface {
  claim if succeeds and result.glass is some(glass) { glass.index > 1.001 }
  claim if succeeds and rounded_in(rows[at], at == rows.size - 1) == 0 {
    is_as_typed(result, rows[at], at == rows.size - 1)
  }

  (row, is_last) = (rows[at], at == rows.size - 1)
  if rounds_to_zero(row.radius) {
    fail mistake(at, "radius", "has a radius that would round to zero, which is a flat")
  }

  radius = read_radius(row.radius)
    else fail mistake(at, "radius", "needs a radius of up to 100000 mm, or “flat”")
  thickness = (if is_last { some(Length(0)) } else { read_length(row.thickness) })
    else fail mistake(at, "thickness", "needs a thickness from 0 to 10000 mm")
  has_glass = not is_last and not glasses.is_air(row.glass)
  glass = if has_glass { glasses.read(row.glass) } else { none }
  if has_glass and glasses.is_air_with_other_index(row.glass) {
    fail mistake(at, "glass", "has air with an index that isn’t from 0.999 to 1.001")
  }

  if has_glass and glass is none {
    fail mistake(at, "glass", "needs a known glass, or an index such as 1.5168")
  }

  if not has_glass and (at == 0 or glasses.is_air(rows[at - 1].glass)) {
    fail mistake(at, "glass", "has air on both sides")
  }

  diameter = read_diameter(row.diameter)
    else fail mistake(at, "diameter", "needs a diameter from 0.001 to 10000 mm")
  Surface { radius, thickness, glass, diameter }
}

fn mistake(at: Int, field: Str, complaint: Str) -> Mistake {
  Mistake { message: "Surface {at + 1} {complaint}.", field, row: at }
}

pub fn read_radius(text: Str) -> Radius? {
  // A curve is never taken for a flat.
  claim if result == 0 and not says_flat(text) { figures.number(text) == 0.0 }

  if says_flat(text) { return 0 }
  if rounds_to_zero(text) { return none }
  Radius.of(try figures.length(text))
}

fn says_flat(text: Str) -> Bool {
  text.trim().lower_ascii() is "flat" | "plano" | "inf" | "infinity" | "∞"
}

fn rounds_to_zero(text: Str) -> Bool { figures.length(text) == 0 and figures.number(text) != 0.0 }

fn read_length(text: Str) -> Length? { Length.of(try figures.length(text)) }

fn read_diameter(text: Str) -> Diameter? { Diameter.of(try figures.length(text)) }

fn read_percent(text: Str) -> Percent? {
  Percent.of(try design.TwoPlaces.read(text.trim().replace(",", ".")))
}

fn read_three_places(text: Str) -> ThreePlaces? {
  ThreePlaces.from_float(try figures.number(text), :half_up)
}
