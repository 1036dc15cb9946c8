// A prescription is refused if it marks a surface as an asphere.
import random
import ../random_lenses
import ./helpers { any_style, pick, refusal }
import ./prescription

// A column that gives each surface's shape, with what it may say of a sphere and of an asphere.
data ShapeColumn { headings: List<Text>, spheres: List<Text>, aspheres: List<Text> }

const conic_column = ShapeColumn {
  headings: ["Conic", "CONIC", "conic(k)", "Conic_constant"],
  spheres: ["0", "-0", "0.000", "0,0", "0.00E+01", "0V", "-", ""],
  aspheres: ["-1", "2", "−0.5", "–1", "-0,75", "0.0001", "1e-9", "-1.0V"],
}

const type_column = ShapeColumn {
  headings: ["Type", "TYPE", "type", "Surf:Type"],
  spheres: ["STANDARD", "Sphere", "spherical", "2", ""],
  aspheres: ["EVENASPH", "Asphere", "asph", "Q-Asphere"],
}

test "a prescription loads just when all of it is spherical, or names the line that isn't" (
  seed: u32,
) {
  var rng = random.new(seed)
  for _ in 0..20 {
    style = any_style(edit rng)
    var rows: List<List<Text>> = [["Radius", "Thickness", "Glass", "Diameter", "Notes"]]
    for surface in random_lenses.any_lens(edit rng) {
      glass = if surface.glass is none { "air" } else { "F2" }
      rows.push([style.number(surface.radius), "4", glass, "25", pick(edit rng, ["-1", "asph"])])
    }

    shapes = List.filled_by(1 + rng.below(3), _ => if rng.chance(0.5) {
      conic_column
    } else {
      type_column
    })

    for shape in shapes {
      for at in 0..rows.size {
        rows[at].push(pick(edit rng, if at == 0 { shape.headings } else { shape.spheres }))
      }
    }

    if not style.is_clear(rows) { continue }
    expect prescription.read(style.write(rows, edit rng)).rows.size == rows.size - 1

    (row, column) = (1 + rng.below(rows.size - 1), rng.below(shapes.size))
    rows[row][5 + column] = pick(edit rng, shapes[column].aspheres)
    expect refusal(style.write(rows, edit rng)).starts_with("Line {row + 1}: ")
  }
}
