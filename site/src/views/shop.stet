// The shop's rack of test plates, and the dialog that edits it.
import icons { Icon }
import ../bench
import ../rules/order
import ../rules/tables/plate_list
import ./paste_box { PasteBox, Problems }
import ./typing_dialog { TypingDialog }
import ./words

pub view Shop() {
  var is_editing = false
  live in_use =
    Set.of(order.in_stock(bench.current.revised, bench.plates).map(curve => curve.radius))

  <section id="shop" class="part no-print" aria-labelledby="shop-title">
    <header>
      <hgroup>
        <h2 id="shop-title">"The shop’s plates"</h2>
        <p>
          "{bench.plates.size.with_noun("plate", "plates")} on the rack. Each tests both a convex and a concave surface."
        </p>
      </hgroup>
      <button class="small" on.click={@is_editing = true}>
        <Icon name={icons.pencil}/>"Edit plates"
      </button>
    </header>
    <ul class="rack">
      for i, plate in bench.plates key i {
        <li class.in-use={@in_use.has(plate.radius)}>
          <small>{plate.name}</small>" {plate.radius}"
        </li>
      }
    </ul>
    if @is_editing { <PlateEditor on.close={@is_editing = false}/> }
  </section>
}

view PlateEditor(on.close) {
  var opened_on = bench.plates
  var text = plate_list.write(bench.plates)
  live list = plate_list.read(@text)

  fn save() {
    if not @list.problems.is_empty() { return }
    bench.set_plates(@list.plates)
    on.close()
  }

  <TypingDialog
    has_changes={@text != plate_list.write(@opened_on)}
    aria-label="Edit the shop’s plates"
    on.close={on.close()}
  >
    <form on.submit={save()}>
      <h2>"The shop’s plates"</h2>
      <PasteBox
        label="Plate list"
        hint="A name and a radius in mm on each line. A wider table needs a heading that says Radius."
        text={edit @text}
      />
      <Problems problems={@list.problems}/>
      if @list.rounded > 0 {
        <p class="alert warning">
          "{@list.rounded.with_noun("radius", "radii")} will be rounded to 0.001 mm."
        </p>
      }
      <IgnoredColumns headings={@list.ignored}/>
      if bench.plates != @opened_on {
        <p class="alert warning">
          "Another tab has changed the plates. Saving will replace its changes."
        </p>
      }
      <footer>
        <button type="button" on.click={on.close()}>"Cancel"</button>
        <button class="primary" disabled={not @list.problems.is_empty()}>
          "Save {@list.plates.size.with_noun("plate", "plates")}"
        </button>
      </footer>
    </form>
  </TypingDialog>
}

view IgnoredColumns(headings: [Text]) {
  if headings.is_empty() { return }

  <p class="alert warning ignored">
    "{words.ignored_columns(headings)} "
    "Every plate is taken as a convex and concave pair that’s wide enough for any surface."
  </p>
}
