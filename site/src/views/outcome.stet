// What a choice would lead to: the plates left to make, and the lens's figures.
import ../bench
import ../rules/fitting { Fitting }
import ../rules/order
import ../rules/paraxial
import ../rules/rays
import ../rules/shape
import ./words

live count_now = order.to_make(bench.current.revised, bench.plates).size
live drawn = bench.current.design
live drawn_blur = rays.blur(@drawn.surfaces, F64(@drawn.beam))
live drawn_field_blur = rays.field_blur(@drawn, @drawn.surfaces)

pub view Cost(count: Int) {
  extra = count - @count_now

  <p class="cost" class.dearer={extra > 0}>
    <b>{count.with_noun("plate", "plates")}</b>" left to make"
    if extra > 0 { ", {extra} more than now" }
  </p>
}

pub view Outcome(fitting: Fitting) {
  lens = fitting.revised

  <p class="outcome">
    <span>"Focal " <b>{paraxial.focal_length(lens).to_fixed(3)}</b></span>
    <span>"Back focus " <b>{paraxial.back_focus(lens).to_fixed(3)}</b></span>
    if shape.edges(lens).min() is some(edge) { <span>"Edge " <b>{edge.to_fixed(3)}</b></span> }
    <Blur label="Blur" size={rays.blur(lens, F64(fitting.design.beam))} at_first={@drawn_blur}/>
    if fitting.design.field_angle is not none {
      <Blur
        label="Field blur"
        size={rays.field_blur(fitting.design, lens)}
        at_first={@drawn_field_blur}
      />
    }
  </p>
}

// A blur may have no limit, so a choice that spoils it is pointed out.
view Blur(label: Str, size: F64?, at_first: F64?) {
  is_soft = at_first is some(before) and (size else F64.infinity()) > 1.5 * before

  <span
    class.soft={is_soft}
    tabindex={if is_soft { some(0) } else { none }}
    data-tip={if is_soft { some("Clearly less sharp than the lens as drawn") } else { none }}
  >
    "{label} " <b>{words.blur(size)}</b>
  </span>
}
