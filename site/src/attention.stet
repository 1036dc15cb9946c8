// What the designer is looking at: a surface that she has picked, and an offer or a set that she's
// weighing.
import ./bench
import ./finder
import ./rules/fitting { Fitting, Substitution }
import ./rules/offers { Offer }

var picked: Int? = none

pub type Choice = offer(Substitution) | set(place: Int)

var pointed_at: Choice? = none

pub live surface: Int? = if @picked is some(at) and bench.current.is_free(at) { at } else { none }

pub live listed: List<Offer> = if @surface is some(at) {
  bench.ranked.filter(offer => offer.substitution.surfaces.has(at))
} else {
  offers.best_of_each(bench.ranked)
}

// The lens that the offer or the set would give.
pub live weighed: Fitting? = match @pointed_at {
  some(:offer(substitution)) =>
    @listed.first_where(offer => offer.substitution == substitution)?.outcome
  some(:set(place)) => finder.listed.get(place)?.outcome
  none => none
}

pub live highlighted: List<Int> = match (@weighed, @surface) {
  (some(next), _) => bench.current.free_surfaces().filter(at => not next.is_free(at))
  (none, some(at)) => [at]
  (none, none) => []
}

// Picking a surface a second time lets it go.
pub fn pick(at: Int?) {
  @picked = if at == @picked { none } else { at }
}

pub fn point_at(choice: Choice?) { @pointed_at = choice }

// After any change to the lens, the list goes back to showing every surface.
task start_afresh {
  restart on bench.current

  (@picked, @pointed_at) = (none, none)
}

// A set that had the focus when its list was cleared mustn't be taken for one in the next list.
task forget_set {
  restart on finder.stage

  if @pointed_at is some(:set(_)) { @pointed_at = none }
}
