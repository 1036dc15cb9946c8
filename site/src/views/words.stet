// How the page names surfaces, plates and breaches. People count surfaces from 1.
import ../rules/design { Design, ImageLimit, Length, PlateRadius }
import ../rules/limits { Breach }
import ../rules/paraxial
import ../rules/rack { Plate }

// For example "1, 3 and 4".
pub fn numbers(surfaces: [Int]) -> Text { series(surfaces.map(at => "{at + 1}")) }

pub fn series(names: [Text]) -> Text {
  if names.size < 2 { return names.join("") }
  "{names[..names.size - 1].join(", ")} and {names[names.size - 1]}"
}

pub fn ignored_columns(headings: [Text]) -> Text {
  names = series(headings)
  if headings.size == 1 {
    "The column {names} is ignored."
  } else {
    "The columns {names} are ignored."
  }
}

pub fn surfaces(positions: [Int]) -> Text {
  if positions.size == 1 { "Surface {numbers(positions)}" } else { "Surfaces {numbers(positions)}" }
}

pub fn plate(plates: [Plate], radius: PlateRadius) -> Text {
  if rack.find(plates, radius) is some(found) { "plate {found.name}" } else { "a new plate" }
}

pub fn mm(length: F64) -> Text {
  if length.is_finite() { "{length.to_fixed(3)} mm" } else { "infinite" }
}

pub fn blur(size: F64?) -> Text {
  if size is some(microns) { "{microns.to_fixed(1)} µm" } else { "unknown" }
}

pub fn breaches(design: Design, found: [Breach]) -> Text {
  found.map(one => breach(design, one)).join(" ")
}

fn breach(design: Design, found: Breach) -> Text {
  match found {
    :focal_length(length) => focal_breach(design, length)
    :too_steep(at) => "Surface {at + 1} is too steep to span its diameter."
    :thin_edge(at, edge) => edge_breach(at, edge, "under", design.limits.min_edge)
    :thick_edge(at, edge) => edge_breach(at, edge, "over", design.limits.max_edge else 0)
    :collision(front, back) => "Surfaces {front + 1} and {back + 1} run into each other."
    :back_focus(length) => back_focus_breach(design, length)
    :blur(size) => blur_breach("Blur", size, design.limits.max_blur)
    :field_blur(size) => blur_breach("Field blur", size, design.limits.max_field_blur)
  }
}

fn focal_breach(design: Design, length: F64) -> Text {
  if not length.is_finite() { return "The lens has no focus." }
  "Focal length {outside(length, limits.target(design), limits.allowance(design))}."
}

fn back_focus_breach(design: Design, length: F64) -> Text {
  if not length.is_finite() { return "The back focus is infinite." }
  allowance = design.limits.back_focus_tolerance else panic("only a limit can be breached")
  "Back focus {outside(length, paraxial.back_focus(design.surfaces), F64(allowance))}."
}

fn outside(length: F64, target: F64, allowance: F64) -> Text {
  (low, high) = (target - allowance, target + allowance)
  places = places_to_part(length, if length < low { low } else { high })
  "{length.to_fixed(places)} mm, outside {low.to_fixed(places)} to {high.to_fixed(places)} mm"
}

fn blur_breach(name: Str, size: F64?, limit: ImageLimit?) -> Text {
  most = F64(limit else panic("only a limit can be breached"))
  microns = size else return "{name} is unknown, which breaks the {most} µm limit."
  places = if microns.round_to(1) > most { 1 } else { places_to_part(microns, most) }
  "{name} is {microns.to_fixed(places)} µm, over the {most} µm limit."
}

fn edge_breach(at: Int, edge: F64, side: Str, limit: Length) -> Text {
  "Edge {at + 1}–{at + 2} is {edge.to_fixed(places_to_part(edge, F64(limit)))} mm, {side} the {limit} mm limit."
}

// A figure that misses its limit by a hair gets more decimal places, so that they look different.
fn places_to_part(figure: F64, limit: F64) -> Int {
  if figure.to_fixed(3) == limit.to_fixed(3) { 6 } else { 3 }
}

test "a near miss doesn't read as equal to its limit" {
  expect edge_breach(0, 1.4498, "under", 1.45)
    == "Edge 1–2 is 1.449800 mm, under the 1.450 mm limit."
  expect blur_breach("Blur", 4.14, 4.12) == "Blur is 4.140 µm, over the 4.12 µm limit."
}
