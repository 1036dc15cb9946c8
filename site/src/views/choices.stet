// The ranked substitutions, each with what it would do to the lens.
import icons { Icon }
import widgets/toasts
import ../attention
import ../bench
import ../rules/fitting { Substitution }
import ../rules/fringes
import ../rules/offers { Offer }
import ./outcome { Cost, Outcome }
import ./rings { Rings }
import ./words

pub view Choices() {
  <section class="choices no-print" aria-labelledby="choices-title" tabindex="-1">
    <Heading/>
    if attention.listed.is_empty() {
      <NothingLeft/>
    } else if not bench.ranked.any(offer => offer.is_acceptable()) {
      <DeadEnd/>
    }
    <ol>
      for offer in attention.listed key (offer.substitution.surfaces, offer.substitution.radius) {
        <Choice offer={offer}/>
      }
    </ol>
  </section>
}

view Heading() {
  <header>
    if attention.surface is some(at) {
      <h2 id="choices-title">"Plates for surface {at + 1}"</h2>
      <button class="link small" on.click={attention.pick(none)}>"Show all surfaces"</button>
    } else {
      <h2 id="choices-title">"Best substitution for each surface"</h2>
    }
    <p>
      "Least effect first: that’s the pull on the focal length, which the free curves then restore. Click a surface’s number for more plates."
    </p>
  </header>
}

view NothingLeft() {
  <p class="empty">
    if bench.current.has_free_surface() {
      "There are no plates to try. Add the shop’s plates below."
    } else {
      "Every curve has its plate. The revised design and the shop’s order are below."
    }
  </p>
}

view DeadEnd() {
  <p class="alert dead-end">
    if bench.current.breaches().is_empty() {
      "No nearby plate keeps the lens within its limits. Order what remains, or release a surface and try another way."
    } else {
      "No nearby plate brings the lens within its limits. Edit the design, or release a surface."
    }
  </p>
}

view Choice(offer: Offer) {
  live substitution = offer.substitution
  live title =
    "{words.surfaces(@substitution.surfaces)} to {words.plate(bench.plates, @substitution.radius)}"
  live mismatch = fringes.worst_count(bench.current.revised, @substitution)
  live count = offer.count_to_make(bench.plates)

  fn accept() {
    if bench.accept(@substitution, @count) { return }
    toasts.show(refusal(@substitution), kind: :warning)
  }

  <li
    class="choice"
    class.refused={not offer.is_acceptable()}
    on.pointerenter={attention.point_at(:offer(@substitution))}
    on.pointerleave={attention.point_at(none)}
    on.focusin={attention.point_at(:offer(@substitution))}
    on.focusout={attention.point_at(none)}
  >
    <figure
      tabindex="0"
      aria-label="Fringes"
      data-tip="The plate would show {@mismatch.to_fixed(0)} fringes on the surface as it is now"
    >
      <Rings count={@mismatch}/>
    </figure>
    <div class="summary">
      <h3>{@title}</h3>
      <p class="change">
        "R {@substitution.radius} · " <strong>"effect {offer.effect} mm"</strong>
      </p>
    </div>
    if offer.is_acceptable() {
      <button class="small" aria-label="Accept {@title}" on.click={accept()}>"Accept"</button>
      <Cost count={@count}/>
      <Outcome fitting={offer.outcome}/>
    } else {
      <span class="verdict"><Icon name={icons.ban}/>"Out of limits"</span>
      <p class="reason">{words.breaches(offer.outcome.design, offer.breaches)}</p>
    }
  </li>
}

fn refusal(substitution: Substitution) -> Text {
  if bench.ranked.any(offer => offer.substitution == substitution and offer.is_acceptable()) {
    "Another tab has changed the job, and that offer’s count of plates. Check it again."
  } else {
    "The design has changed, and that plate no longer fits."
  }
}
