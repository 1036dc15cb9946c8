// The ranked substitutions, each with what it would do to the lens.
import icons { Icon }
import ../bench
import ../rules/offers { Offer }
import ../rules/paraxial
import ../rules/rays
import ../rules/shape
import ./words

pub view Choices() {
  live listed = offers.best_of_each(bench.ranked)

  <section class="choices" aria-labelledby="choices-title">
    <hgroup>
      <h2 id="choices-title">"Substitutions"</h2>
      <p>
        "The best for each surface. Effect is the pull on the focal length, before the free curves restore it."
      </p>
    </hgroup>
    <ol tabindex="-1">
      for offer in @listed key (offer.substitution.surfaces, offer.substitution.radius) {
        <Choice offer={offer}/>
      }
    </ol>
  </section>
}

view Choice(offer: Offer) {
  live substitution = offer.substitution
  live title =
    "{words.surfaces(@substitution.surfaces)} to {words.plate(bench.plates, @substitution.radius)}"

  // The list is ranked again at once, so a double click's second half would land on another plate.
  fn accept(event: PointerEvent) {
    if event.click_count <= 1 { _ = bench.accept(@substitution) }
  }

  <li class="choice" class.refused={not offer.is_acceptable()}>
    <div class="summary">
      <h3>{@title}</h3>
      <p class="change">
        "R {@substitution.radius} · " <strong>"effect {offer.effect} mm"</strong>
      </p>
    </div>
    if offer.is_acceptable() {
      <button class="small" aria-label="Accept {@title}" on.click={accept(event)}>"Accept"</button>
      <Outcome offer={offer}/>
    } else {
      <span class="verdict"><Icon name={icons.ban}/>"Out of limits"</span>
      <p class="reason">
        {offer.breaches.map(breach => words.breach(offer.outcome.design, breach)).join(" ")}
      </p>
    }
  </li>
}

view Outcome(offer: Offer) {
  lens = offer.outcome.revised
  blur = rays.blur(lens, F64(offer.outcome.design.beam))

  <p class="outcome">
    <span>"Focal " <b>{paraxial.focal_length(lens).to_fixed(3)}</b></span>
    if shape.edges(lens).min() is some(edge) { <span>"Edge " <b>{edge.to_fixed(3)}</b></span> }
    <span>"Blur " <b>{words.blur(blur)}</b></span>
  </p>
}
