// The pattern that a plate would show on a surface. The fewer the rings, the better they match.
import ../rules/fringes

// Only the middle of the surface is shown, since the rings crowd together toward its rim.
const share_shown = 0.5

pub view Rings(count: F64) {
  <svg class="rings" viewBox="-1 -1 2 2" aria-hidden="true">
    for i, ring in fringes.bright_rings(count * share_shown * share_shown) key i {
      <circle r={ring.radius} stroke-width={ring.width} opacity={ring.brightness}/>
    }
  </svg>
}
