// A design while it's being edited. It's all text, since a half-typed number isn't a number yet.
import ../design
import ../fitting { Accepted, Fitting }
import ../paraxial
import ./mistakes { Mistake }
import ./rounding { count_rounded }
import ./rows { Row, rows_of }
import ./settings { Settings }
import ./surfaces { is_as_typed, read_surface }

pub data Draft { rows: List<Row>, settings: Settings }

pub fn Draft.of(fitting: Fitting) -> Draft {
  claim result.rows.size == fitting.accepted.size
  claim every at, row in result.rows { row.plate == fitting.accepted[at] }

  Draft { rows: rows_of(fitting), settings: Settings.of(fitting.design) }
}

// Fails with the first Mistake.
pub fn Draft.read(self) -> Fitting {
  // No edit changes the plate of a surface that's still there.
  claim if succeeds { result.accepted == @rows.map(row => row.plate) }

  // An air space that became an element would hide the true edges beside it.
  claim if succeeds {
    every surface in result.design.surfaces {
      if surface.glass is some(glass) { glass.index > 1.001 }
    }
  }

  // If the editor counts nothing as rounded, each length is saved as the number that was typed.
  claim if succeeds and count_rounded(@rows) == 0 {
    every at, surface in result.design.surfaces {
      is_as_typed(surface, @rows[at], at == @rows.size - 1)
    }
  }

  name = @settings.read_name()
  if not (2 <= @rows.size <= design.max_surfaces) {
    fail Mistake { message: "A lens has from 2 to {design.max_surfaces} surfaces." }
  }

  surfaces = List.filled_by(@rows.size, at => read_surface(@rows, at))
  if not paraxial.has_focal_length(surfaces) {
    fail Mistake {
      message: "This lens has no focal length to restore, since it doesn’t bend the light.",
    }
  }

  drawn = @settings.read_design(name, surfaces)
  accepted: Accepted = @rows.map(row => row.plate)
  if not fitting.suits(drawn, accepted) {
    fail Mistake { message: "A surface that has a plate can’t be flat." }
  }

  Fitting.of(drawn, accepted)
}
