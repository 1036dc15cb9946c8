// The pattern that a plate would show on a surface. The fewer the rings, the better they match.
import ../rules/fringes

pub view Rings(count: F64) {
  // The more rings there are, the more closely this looks at their middle, or they'd be a blur.
  in_view = min(count, 0.6 * count.sqrt())

  <svg class="rings" viewBox="-1 -1 2 2" aria-hidden="true">
    for i, ring in fringes.bright_rings(in_view) key i {
      <circle r={ring.radius} stroke-width={ring.width} opacity={ring.brightness}/>
    }
  </svg>
}
