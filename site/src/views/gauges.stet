// The figures that the designer watches as she works.
import ../rules/fitting { Fitting }
import ../rules/limits
import ../rules/order
import ../rules/paraxial
import ../rules/rack { Plate }
import ../rules/rays
import ../rules/shape
import ./words

pub view Gauges(fitting: Fitting, plates: [Plate]) {
  <dl class="gauges">
    <PlateGauge fitting={fitting} plates={plates}/>
    <FocalGauge fitting={fitting}/>
    <BackFocusGauge fitting={fitting}/>
    <EdgeGauge fitting={fitting}/>
    <BlurGauges fitting={fitting}/>
  </dl>
}

view PlateGauge(fitting: Fitting, plates: [Plate]) {
  count = order.to_make(fitting.revised, plates).size
  at_first = order.to_make(fitting.design.surfaces, plates).size

  <div id="plate-gauge">
    <dt>"Plates to make"</dt>
    <dd class="figure">{count}</dd>
    <dd class="discs" aria-hidden="true">
      for disc in 0..max(count, at_first) { <span class.saved={disc >= count}></span> }
    </dd>
    <dd class="note">"{at_first} as drawn"</dd>
  </div>
}

view FocalGauge(fitting: Fitting) {
  focal_length = paraxial.focal_length(fitting.revised)
  (target, allowance) = (limits.target(fitting.design), limits.allowance(fitting.design))

  <div
    id="focal-gauge"
    class.breached={fitting.breaches().any(breach => breach is :focal_length(_))}
  >
    <dt>"Focal length"</dt>
    <dd class="figure">{words.mm(focal_length)}</dd>
    <Tolerance value={focal_length} target={target} allowance={allowance}/>
  </div>
}

view BackFocusGauge(fitting: Fitting) {
  now = paraxial.back_focus(fitting.revised)
  target = paraxial.back_focus(fitting.design.surfaces)

  <div
    id="back-focus-gauge"
    class.breached={fitting.breaches().any(breach => breach is :back_focus(_))}
  >
    <dt>"Back focus"</dt>
    <dd class="figure">{words.mm(now)}</dd>
    if fitting.design.limits.back_focus_tolerance is some(allowance) {
      <Tolerance value={now} target={target} allowance={F64(allowance)}/>
    } else {
      <dd class="note">"{words.mm(target)} as drawn"</dd>
    }
  </div>
}

view Tolerance(value: F64, target: F64, allowance: F64) {
  <Meter
    from={target - 2.0 * allowance}
    to={target + 2.0 * allowance}
    low={target - allowance}
    high={target + allowance}
    needles={[value]}
  />
  <dd class="note">"{target.to_fixed(3)} ± {words.mm(allowance)}"</dd>
}

// The meter has a needle for each element.
view EdgeGauge(fitting: Fitting) {
  edges = shape.edges(fitting.revised)
  (least, most) = (fitting.design.limits.min_edge, fitting.design.limits.max_edge)
  high = if most is some(limit) { F64(limit) } else { F64.infinity() }
  to = 1.15 * max(edges.max() else 1.0, F64(most else least))

  <div
    id="edge-gauge"
    class.breached={fitting.breaches()
      .any(breach => breach is :thin_edge(_, _) | :thick_edge(_, _))}
  >
    <dt>"Thinnest edge"</dt>
    <dd class="figure">
      if edges.min() is some(edge) { {words.mm(edge)} } else { "none" }
    </dd>
    <Meter from={0.0} to={to} low={F64(least)} high={high} needles={edges}/>
    <dd class="note">
      if most is some(limit) { "Every edge {least} to {limit} mm" } else { "At least {least} mm" }
    </dd>
  </div>
}

view BlurGauges(fitting: Fitting) {
  (drawn, breaches) = (fitting.design, fitting.breaches())

  <div id="blur-gauge" class.breached={breaches.any(breach => breach is :blur(_))}>
    <dt>"Blur on the axis"</dt>
    <Blur
      now={rays.blur(fitting.revised, F64(drawn.beam))}
      at_first={rays.blur(drawn.surfaces, F64(drawn.beam))}
      limit={drawn.limits.max_blur.map(most => F64(most))}
    />
  </div>
  if drawn.field_angle is some(angle) {
    <div id="field-gauge" class.breached={breaches.any(breach => breach is :field_blur(_))}>
      <dt>"Field blur at {F64(angle)}°"</dt>
      <Blur
        now={rays.field_blur(drawn, fitting.revised)}
        at_first={rays.field_blur(drawn, drawn.surfaces)}
        limit={drawn.limits.max_field_blur.map(most => F64(most))}
      />
    </div>
  }
}

// The meter is shaded up to the limit, or to the drawn blur if there's none.
view Blur(now: F64?, at_first: F64?, limit: F64?) {
  <dd class="figure">{words.blur(now)}</dd>
  if now is some(size) and limit is some(most) {
    <Meter from={0.0} to={max(2.0 * most, 1.1 * size)} low={0.0} high={most} needles={[size]}/>
    <dd class="note">"At most {most} µm RMS"</dd>
  } else if now is some(size) and at_first is some(drawn) {
    <Meter from={0.0} to={max(4.0 * drawn, 1.1 * size)} low={0.0} high={drawn} needles={[size]}/>
    <dd class="note">"{words.blur(drawn)} RMS as drawn"</dd>
  } else {
    <dd class="note">"Part of the beam doesn’t get through."</dd>
  }
}

// A scale that runs `from` one value `to` another, and is shaded between `low` and `high`.
view Meter(from: F64, to: F64, low: F64, high: F64, needles: List<F64>) {
  fn percent(value: F64) -> F64 {
    share = (value - from) / (to - from)
    if share.is_nan() { 100.0 } else { (100.0 * share.clamp(0.0, 1.0)).round_to(1) }
  }

  <dd class="meter" aria-hidden="true">
    <span
      class="band"
      style.left="{percent(low)}%"
      style.right="{(100.0 - percent(high)).round_to(1)}%"
    ></span>
    for i, value in needles key i { <span class="needle" style.left="{percent(value)}%"></span> }
  </dd>
}
