// Rules out many sets at once, by working on the whole range of curvatures that each surface might
// have. It errs toward letting a set through, since limits.stet judges each one that's left.
import ./design { Design, PlateRadius, Surface }
import ./fitting { Fitting }
import ./limits
import ./paraxial
import ./refocus
import ./sets { Slot }
import ./shape

// Each limit is eased by this share, and each thickness by this many mm, to allow for rounding.
const slack = 1e-6

// All the numbers from `low` to `high`.
data Span { low: F64, high: F64 }

fn between(a: F64, b: F64) -> Span { Span { low: min(a, b), high: max(a, b) } }

fn Span.joined(self, other: Span) -> Span {
  Span { low: min(@low, other.low), high: max(@high, other.high) }
}

fn Span.plus(self, other: Span) -> Span { Span { low: @low + other.low, high: @high + other.high } }

fn Span.scaled(self, factor: F64) -> Span { between(@low * factor, @high * factor) }

fn Span.times(self, other: Span) -> Span { @scaled(other.low).joined(@scaled(other.high)) }

fn Span.misses(self, other: Span) -> Bool { @high < other.low or other.high < @low }

fn around(target: F64, allowance: F64) -> Span {
  eased = allowance + slack * (target.abs() + allowance)
  between(target - eased, target + eased)
}

// A surface's curvatures under each of its slot's options. If it isn't free it has no `slot`, and
// one option.
data Face { slot: Int?, options: List<Span>, reach: F64, thickness: F64, index: F64 }

// The edge of an element, or the air between the rims of two.
data Gap { front: Int, back: Int, on_axis: F64, height: F64, allowed: Span }

pub type Bounds { faces: List<Face>, gaps: List<Gap>, power: Span, back_focus: Span? }

pub fn Bounds.new(fitting: Fitting, slots: [Slot]) -> Bounds {
  (drawn, lens) = (fitting.design, fitting.revised)
  faces = List.filled_by(lens.size, at => {
    slot = slots.find_where(it => it.curve.surfaces.has(at))
    options: List<Span> = if slot is some(number) {
      slots[number].options.map(option => curvatures(lens[at], slots[number].curve.radius, option))
    } else {
      [between(lens[at].curvature(), lens[at].curvature())]
    }

    Face {
      slot,
      options,
      reach: shape.reach(lens, at),
      thickness: F64(lens[at].thickness),
      index: lens[at].index_after(),
    }
  })

  focal_length = around(limits.target(drawn), limits.allowance(drawn))
  Bounds {
    faces,
    gaps: gaps_of(drawn),
    power: between(1.0 / focal_length.low, 1.0 / focal_length.high),
    back_focus: drawn.limits.back_focus_tolerance.map(
      most => around(paraxial.back_focus(drawn.surfaces), F64(most))
    ),
  }
}

fn curvatures(surface: Surface, drawn: PlateRadius, option: PlateRadius?) -> Span {
  (shortest, longest) = if option is some(plate) { (plate, plate) } else { refocus.extremes(drawn) }
  between(surface.ground_to(shortest).curvature(), surface.ground_to(longest).curvature())
}

fn gaps_of(drawn: Design) -> List<Gap> {
  lens = drawn.surfaces
  thickest = if drawn.limits.max_edge is some(most) { F64(most) } else { F64.infinity() }
  var gaps = List<Gap>()
  for front in 0..lens.size {
    for back in front + 1..lens.size {
      (height, least, most) = if back == front + 1 and shape.is_element(lens, front) {
        (shape.rim(lens, front), F64(drawn.limits.min_edge), thickest)
      } else if shape.face_each_other(lens, front, back) {
        (shape.overlap(lens, front, back), 0.0, F64.infinity())
      } else {
        continue
      }

      on_axis = shape.vertex(lens, back) - shape.vertex(lens, front)
      gaps.push(Gap { front, back, on_axis, height, allowed: between(least - slack, most + slack) })
    }
  }

  gaps
}

// Whether every lens is out of limits in which each slot has an option from its `first` to its
// `last`. This knows nothing of the blurs.
pub fn Bounds.rule_out(self, first: [Int], last: [Int]) -> Bool {
  spans = @faces.map(face => {
    slot = face.slot else return face.options[0]
    var span = face.options[first[slot]]
    for option in first[slot] + 1..=last[slot] { span = span.joined(face.options[option]) }

    span
  })

  @rule_out_focus(spans) or @rule_out_shape(spans)
}

// This takes the steps of paraxial.stet in the same order, so its spans hold every rounded figure.
fn Bounds.rule_out_focus(self, spans: [Span]) -> Bool {
  var height = between(1.0, 1.0), slope = between(0.0, 0.0), index = 1.0, distance = 0.0
  for at, face in @faces {
    height = height.plus(slope.scaled(distance))
    lean = slope.scaled(index).plus(height.times(spans[at]).scaled(index - face.index))
    slope = between(lean.low / face.index, lean.high / face.index)
    (index, distance) = (face.index, face.thickness)
  }

  // The ray's last height is the back focus times the power.
  power = slope.scaled(-1.0)
  power.misses(@power) or (@back_focus is some(allowed) and height.misses(allowed.times(power)))
}

fn Bounds.rule_out_shape(self, spans: [Span]) -> Bool {
  for at, face in @faces {
    if spans[at].scaled(face.reach).misses(between(-1.0, 1.0)) { return true }
  }

  @gaps.any(gap => {
    front = depths(spans[gap.front], min(gap.height, @faces[gap.front].reach))
    back = depths(spans[gap.back], min(gap.height, @faces[gap.back].reach))
    between(gap.on_axis, gap.on_axis).plus(front.scaled(-1.0)).plus(back).misses(gap.allowed)
  })
}

// A sag grows with its curvature, up to a hemisphere. Anything steeper is out of limits anyway.
fn depths(span: Span, height: F64) -> Span {
  between(depth(span.low, height), depth(span.high, height))
}

fn depth(curvature: F64, height: F64) -> F64 {
  if (curvature * height).abs() < 1.0 {
    shape.sag(curvature, height)
  } else {
    height.copysign(curvature)
  }
}
