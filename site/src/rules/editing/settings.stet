// All of a design but its surfaces, as it's typed in the editor.
import ../design {
  Degrees, Design, ImageLimit, Length, Limits, Mm, Percent, Surface, ThreePlaces, TwoPlaces,
}
import ../figures { short }
import ./lengths { read_diameter, read_thickness }
import ./mistakes { Mistake, Setting }

pub type Settings { texts: List<Text> }
  claim @texts.size == Setting.all.size

pub fn Settings.text(self, setting: Setting) -> edit Text { @texts[Int(setting)] }

pub fn Settings.of(drawn: Design) -> Settings {
  limits = drawn.limits
  texts: List<Text> = Setting.all.map(setting => match setting {
    :design_name => drawn.name
    :beam => short(drawn.beam)
    :field_angle => short_or_blank(drawn.field_angle)
    :pupil => if drawn.pupil == 0 { "" } else { short(drawn.pupil) }
    :tolerance => short(limits.focal_tolerance)
    :min_edge => short(limits.min_edge)
    :max_edge => short_or_blank(limits.max_edge)
    :back_focus => short_or_blank(limits.back_focus_tolerance)
    :max_blur => short_or_blank(limits.max_blur)
    :max_field_blur => short_or_blank(limits.max_field_blur)
  })

  Settings { texts }
}

fn short_or_blank<D: Decimal>(number: D?) -> Text {
  if number is some(given) { short(given) } else { "" }
}

fn mistake(setting: Setting, message: Str) -> Mistake {
  Mistake { message, field: :setting(setting) }
}

// Fails with a Mistake.
pub fn Settings.read_name(self) -> Text {
  if @text(:design_name).is_blank() { fail mistake(:design_name, "Give the design a name.") }
  @text(:design_name).trim()
}

// Fails with the first Mistake.
pub fn Settings.read_design(self, take name: Text, take surfaces: List<Surface>) -> Design {
  require 2 <= surfaces.size <= design.max_surfaces
  claim if succeeds { result.surfaces == surfaces }

  beam = read_diameter(@text(:beam))
    else fail mistake(:beam, "The beam has to be from 0.001 to 10000 mm.")
  Design {
    name,
    surfaces,
    beam,
    field_angle: @read_field_angle(),
    pupil: @read_pupil(),
    limits: @read_limits(),
  }
}

fn Settings.read_field_angle(self) -> Degrees? {
  text = @text(:field_angle)
  if text.is_blank() { return none }
  if read_three_places(text) is some(number) and Degrees.of(number) is some(angle) { return angle }
  fail mistake(:field_angle, "The field angle has to be blank, or from 0.001 to 60 degrees.")
}

fn Settings.read_pupil(self) -> Mm {
  if @text(:pupil).is_blank() { return 0 }
  figures.length(@text(:pupil)) else fail mistake(
    :pupil,
    "The entrance pupil has to be blank, or its distance in mm behind the first surface.",
  )
}

fn Settings.read_limits(self) -> Limits {
  focal_tolerance = read_percent(@text(:tolerance))
    else fail mistake(:tolerance, "The tolerance has to be from 0.01 to 50%, to two places.")
  min_edge = read_thickness(@text(:min_edge))
    else fail mistake(:min_edge, "The thinnest edge has to be from 0 to 10000 mm.")
  if @text(:field_angle).is_blank() and not @text(:max_field_blur).is_blank() {
    fail mistake(:max_field_blur, "A greatest field blur needs a field angle.")
  }

  Limits {
    focal_tolerance,
    min_edge,
    max_edge: @read_max_edge(min_edge),
    back_focus_tolerance: @read_image_limit(:back_focus, "back focus’s limit", "mm"),
    max_blur: @read_image_limit(:max_blur, "greatest blur", "µm"),
    max_field_blur: @read_image_limit(:max_field_blur, "greatest field blur", "µm"),
  }
}

fn Settings.read_max_edge(self, min_edge: Length) -> Length? {
  text = @text(:max_edge)
  if text.is_blank() { return none }
  if read_thickness(text) is some(max_edge) and max_edge >= min_edge { return max_edge }
  fail mistake(:max_edge, "The thickest edge has to be blank, or from the thinnest to 10000 mm.")
}

fn Settings.read_image_limit(self, setting: Setting, name: Str, unit: Str) -> ImageLimit? {
  text = @text(setting)
  if text.is_blank() { return none }
  if read_three_places(text) is some(number) and ImageLimit.of(number) is some(limit) {
    return limit
  }

  fail mistake(setting, "The {name} has to be blank, or at least 0.001 {unit}.")
}

fn read_percent(text: Str) -> Percent? {
  Percent.of(try TwoPlaces.read(text.trim().replace(",", ".")))
}

fn read_three_places(text: Str) -> ThreePlaces? {
  ThreePlaces.from_float(try figures.number(text), :half_up)
}
