// The editor's fields, and what can be wrong with a draft.

// The fields above the table of surfaces, in the order that they're shown.
pub type Setting =
  | design_name
  | beam
  | field_angle
  | pupil
  | tolerance
  | min_edge
  | max_edge
  | back_focus
  | max_blur
  | max_field_blur

// The fields of each surface, likewise.
pub type Column = radius | thickness | glass | diameter

// A cell's `row` is its position.
pub type Field = setting(Setting) | cell(row: Int, column: Column)

// It has no `field` if the lens as a whole is at fault.
pub data Mistake { message: Text, field: Field? = none }
