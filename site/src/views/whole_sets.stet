// The search for whole sets of plates, and the sets that it has found.
import icons { Icon }
import widgets/toasts
import ../attention
import ../bench
import ../finder
import ../rules/fitting { Fitting }
import ../rules/order
import ../rules/rack
import ../rules/sets { WholeSet }
import ./outcome { Cost, Outcome }
import ./standing

pub view WholeSets() {
  <section class="sets no-print" aria-labelledby="sets-title" tabindex="-1">
    <header>
      <hgroup>
        <h2 id="sets-title">"Whole sets"</h2>
        <p id="search-status" role="status">{status()}</p>
      </hgroup>
      <div class="row">
        if finder.stage is :searching {
          <span class="spinner" aria-hidden="true"></span>
          <button class="small" on.click={finder.stop()}>"Stop"</button>
        }
        // A button that's disabled outright would lose the keyboard's focus as the search began.
        <button
          class="small"
          disabled={not bench.current.has_free_surface()}
          aria-disabled={finder.stage is :searching}
          on.click={finder.start()}
        >
          <Icon name={icons.search}/>"Find whole sets"
        </button>
      </div>
    </header>
    <ol>
      for at, set in finder.listed key at { <Found at={at} set={set}/> }
    </ol>
  </section>
}

fn status() -> Text {
  match (finder.stage, finder.listed.is_empty()) {
    (:idle, _) if not bench.current.has_free_surface() => "No curve is free."
    (:idle, _) => "Try the nearby plates on all the free curves at once."
    (:searching, _) => "Searching, for half a minute at most…"
    (:finished, true) =>
      "The search has finished. There’s no set of nearby plates within the limits."
    (:finished, false) =>
      "The search has finished. These leave the fewest curves free, least change first."
    (:unfinished, true) =>
      "The search is unfinished. It found nothing so far, but there may still be a set."
    (:unfinished, false) =>
      "The search is unfinished. These are the best so far, and there may be better."
  }
}

view Found(at: Int, set: WholeSet) {
  fn accept() {
    if bench.accept_set(set) { return }
    toasts.show("Another tab has changed the job. Find whole sets again.", kind: :warning)
  }

  <li
    class="set"
    on.pointerenter={attention.point_at(:set(at))}
    on.pointerleave={attention.point_at(none)}
    on.focusin={attention.point_at(:set(at))}
    on.focusout={attention.point_at(none)}
  >
    <Plates lens={set.outcome}/>
    <button class="small" aria-label="Accept set {at + 1}" on.click={accept()}>"Accept"</button>
    <div class="figures">
      <p class="change">"Change " <b>"{(100.0 * F64(set.score.change)).to_fixed(2)}%"</b></p>
      <Cost count={order.to_make(set.outcome.revised, bench.plates).size}/>
      <Outcome fitting={set.outcome}/>
    </div>
  </li>
}

view Plates(lens: Fitting) {
  <ul class="plates">
    for at, surface in lens.revised key at {
      radius = surface.plate_radius() else continue
      name = if lens.is_free(at) {
        "Free"
      } else {
        rack.find(bench.plates, radius)?.name else "New plate"
      }

      <li data-standing={standing.of(lens, bench.plates, at)}>
        <small><span class="sr-only">"Surface "</span>"{at + 1}"</small>
        " "
        <b>{name}</b>
        " "
        <span class="radius">"{surface.radius}"</span>
      </li>
    }
  </ul>
}
