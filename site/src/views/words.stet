// How the page names surfaces, plates and breaches. People count surfaces from 1.
import ../rules/design { Design, PlateRadius }
import ../rules/limits { Breach }
import ../rules/rack { Plate }

// For example "1, 3 and 4".
pub fn numbers(surfaces: [Int]) -> Text {
  names = surfaces.map(at => "{at + 1}")
  if names.size < 2 { return names.join("") }
  "{names[..names.size - 1].join(", ")} and {names[names.size - 1]}"
}

pub fn surfaces(positions: [Int]) -> Text {
  if positions.size == 1 { "Surface {numbers(positions)}" } else { "Surfaces {numbers(positions)}" }
}

pub fn plate(plates: [Plate], radius: PlateRadius) -> Text {
  if rack.find(plates, radius) is some(found) { "plate {found.name}" } else { "a new plate" }
}

pub fn mm(length: F64) -> Text {
  if length.is_finite() { "{length.to_fixed(3)} mm" } else { "infinite" }
}

pub fn blur(size: F64?) -> Text {
  if size is some(microns) { "{microns.to_fixed(1)} µm" } else { "unknown" }
}

pub fn breaches(design: Design, found: [Breach]) -> Text {
  found.map(one => breach(design, one)).join(" ")
}

fn breach(design: Design, found: Breach) -> Text {
  match found {
    :focal_length(length) => {
      (target, allowance) = (limits.target(design), limits.allowance(design))
      "Focal length {mm(length)}, outside {(target - allowance).to_fixed(3)} to {mm(target + allowance)}."
    }
    :too_steep(at) => "Surface {at + 1} is too steep to span its diameter."
    :thin_edge(at, edge) =>
      "Edge {at + 1}–{at + 2} is {mm(edge)}, under the {design.limits.min_edge} mm limit."
    :thick_edge(at, edge) =>
      "Edge {at + 1}–{at + 2} is {mm(edge)}, over the {design.limits.max_edge else 0} mm limit."
    :collision(at) => "Surfaces {at + 1} and {at + 2} run into each other."
  }
}
