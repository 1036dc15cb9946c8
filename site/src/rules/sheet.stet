// What the designer takes away: the revised design, line by line.
import csv
import fields
import ./design { Surface }
import ./rack { Plate }
import ./shape

// One surface. The last has no thickness, and only an element's front surface has an edge.
pub data Line is fields.Fields {
  number: Int,
  radius: Text,
  thickness: Text,
  glass: Text,
  index: Text,
  diameter: Text,
  edge: Text,
  plate: Text,
}

pub fn lines(surfaces: [Surface], plates: [Plate]) -> List<Line> {
  // Each surface has a line, which gives its radius exactly, with its sign.
  claim result.size == surfaces.size
  claim every at, surface in surfaces {
    result[at].number == at + 1
      and result[at].radius == if surface.radius == 0 { "flat" } else { "{surface.radius}" }
  }

  List.filled_by(surfaces.size, at => {
    surface = surfaces[at]
    Line {
      number: at + 1,
      radius: design.radius_text(surface.radius),
      thickness: if at < surfaces.size - 1 { "{surface.thickness}" } else { "" },
      glass: surface.glass?.name else "air",
      index: if surface.glass is some(glass) { "{glass.index}" } else { "" },
      diameter: "{surface.diameter}",
      edge: if shape.is_element(surfaces, at) {
        shape.edge_thickness(surfaces, at).to_fixed(3)
      } else {
        ""
      },
      plate: plate_name(surface, plates),
    }
  })
}

fn plate_name(surface: Surface, plates: [Plate]) -> Text {
  radius = surface.plate_radius() else return "flat"
  rack.find(plates, radius)?.name else "to make"
}

// A warning goes in a column of its own, so that the file can still be read back as a prescription.
pub fn to_csv(surfaces: [Surface], plates: [Plate], warning: Text?) -> Text {
  var rows: List<List<Text>> = [
    ["Surface", "Radius", "Thickness", "Glass", "Index", "Diameter", "Edge", "Plate"],
  ]
  for line in lines(surfaces, plates) {
    rows.push([
      "{line.number}",
      line.radius,
      line.thickness,
      line.glass,
      line.index,
      line.diameter,
      line.edge,
      line.plate,
    ])
  }

  if warning is some(text) {
    rows[0].push("Warning")
    for at in 1..rows.size {
      rows[at].push(if at == 1 { text } else { "" })
    }
  }

  var out = csv.Writer.for_people(',')
  for row in rows { out.write_row(row) }

  // Without a byte-order mark, Excel garbles accented names.
  "\u{feff}{out.take_text()}"
}
