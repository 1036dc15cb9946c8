// The lens from the side, with light passing through it.
import ../rules/fitting { Fitting }
import ../rules/paraxial
import ../rules/rack { Plate }
import ../rules/shape
import ../rules/sketch { Frame }
import ./standing { Standing }

const ray_count = 9

pub view Drawing(fitting: Fitting, plates: [Plate], highlighted: [Int] = [], on.pick: Int) {
  // The frame follows the drawn design, so that it holds still while the curves move.
  live frame = sketch.frame_for(fitting.design.surfaces)
  live lens = fitting.revised

  <svg
    class="drawing"
    viewBox="0 0 {sketch.width} {sketch.height}"
    role="img"
    aria-label="{fitting.design.name}, seen from the side"
  >
    <line class="axis" x1="0" x2={sketch.width} y1={sketch.axis_y} y2={sketch.axis_y}/>
    for element in shape.elements(@lens) {
      <polygon class="glass" points={@frame.plot(sketch.outline(@lens, element))}/>
    }
    for ray in 0..ray_count {
      height = F64(fitting.design.beam) * (F64(ray) / F64(ray_count - 1) - 0.5)
      <polyline class="ray" points={@frame.plot(@frame.ray(@lens, height))}/>
    }
    for at in 0..@lens.size {
      <Face
        fitting={fitting}
        frame={@frame}
        at={at}
        standing={standing.of(fitting, plates, at)}
        is_highlighted={highlighted.has(at)}
        on.pick={on.pick(at)}
      />
    }
    <Focus fitting={fitting} frame={@frame}/>
  </svg>
}

// A click here is only a short cut. The table of surfaces has a button that does the same.
view Face(
  fitting: Fitting,
  frame: Frame,
  at: Int,
  standing: Standing,
  is_highlighted: Bool,
  on.pick,
) {
  lens = fitting.revised

  if at >= lens.size { return }

  curve = sketch.profile(lens, at, shape.reach(lens, at))
  foot_x = frame.x(curve[0].z)
  marker_x = frame.marker_x(fitting.design.surfaces, at)

  <g
    class="face"
    role="presentation"
    class.highlighted={is_highlighted}
    data-standing={standing}
    on.click={on.pick()}
  >
    <polyline
      class="leader"
      points="{foot_x},{frame.y(curve[0].y) + 4.0} {foot_x},{sketch.marker_y - 34.0} {marker_x},{sketch.marker_y - 14.0}"
    />
    <polyline class="curve" points={frame.plot(curve)}/>
    <circle class="marker" cx={marker_x} cy={sketch.marker_y} r="12"/>
    <text x={marker_x} y={sketch.marker_y}>"{at + 1}"</text>
  </g>
}

view Focus(fitting: Fitting, frame: Frame) {
  back_focus = paraxial.back_focus(fitting.revised)
  x = frame.x(sketch.focus_of(fitting.revised))

  if back_focus > 0.0 and x < sketch.width {
    <line class="focal-plane" x1={x} x2={x} y1={sketch.axis_y - 44.0} y2={sketch.axis_y + 44.0}/>
    <circle class="focus" cx={x} cy={sketch.axis_y} r="3"/>
  }
  <text class="caption" x={sketch.width - 16.0} y="26">
    "Back focus {back_focus.to_fixed(3)} mm"
  </text>
}
