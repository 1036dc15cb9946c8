// What the designer is looking at: a surface that she has picked, and an offer that she's weighing.
import ./bench
import ./rules/fitting { Substitution }
import ./rules/offers { Offer }

var picked: Int? = none
var pointed_at: Substitution? = none

pub live surface: Int? = if @picked is some(at) and bench.current.is_free(at) { at } else { none }

pub live listed: List<Offer> = if @surface is some(at) {
  bench.ranked.filter(offer => offer.substitution.surfaces.has(at))
} else {
  offers.best_of_each(bench.ranked)
}

pub live weighed: Offer? = @listed.first_where(offer => offer.substitution == @pointed_at)

pub live highlighted: List<Int> = match (@weighed, @surface) {
  (some(offer), _) => offer.substitution.surfaces
  (none, some(at)) => [at]
  (none, none) => []
}

// Picking a surface a second time lets it go.
pub fn pick(at: Int?) {
  @picked = if at == @picked { none } else { at }
}

pub fn point_at(substitution: Substitution?) { @pointed_at = substitution }

// After any change to the lens, the list goes back to showing every surface.
task start_afresh {
  restart on bench.current

  (@picked, @pointed_at) = (none, none)
}
