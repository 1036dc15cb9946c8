// The revised design, and the order for the shop.
import browser
import icons { Icon }
import extra/data_table
import widgets/toasts
import ../bench
import ../rules/curve { Curve }
import ../rules/design
import ../rules/order
import ../rules/paraxial
import ../rules/sheet
import ./words

live lens = bench.current.revised
live to_make = order.to_make(@lens, bench.plates)
live in_stock = order.in_stock(@lens, bench.plates)

const columns = [
  data_table.column("number", "No.", sortable: false),
  data_table.column("radius", "Radius", sortable: false, numeric: true),
  data_table.column("thickness", "Thickness", sortable: false, numeric: true),
  data_table.column("glass", "Glass", sortable: false),
  data_table.column("index", "Index", sortable: false, numeric: true),
  data_table.column("diameter", "Diameter", sortable: false, numeric: true),
  data_table.column("edge", "Edge", sortable: false, numeric: true),
  data_table.column("plate", "Plate", sortable: false),
]

pub view RevisedDesign() {
  live table = data_table.table(
    sheet.lines(@lens, bench.plates),
    line => "{line.number}",
    columns,
    data_table.Query { page_size: design.max_surfaces },
  )

  <section class="part" id="revised" aria-labelledby="revised-title">
    <header>
      <hgroup>
        <h2 id="revised-title">"Revised design"</h2>
        <p>{figures()}</p>
      </hgroup>
      <div class="row no-print">
        <button class="ghost small" on.click={download()}>
          <Icon name={icons.download}/>"Download CSV"
        </button>
        <button class="ghost small" on.click={Window.print()}>
          <Icon name={icons.printer}/>"Print"
        </button>
      </div>
    </header>
    <data_table.Table table={@table} label="Revised design" class="lines" cards={false}/>
  </section>
}

fn figures() -> Text {
  "Focal length {words.mm(paraxial.focal_length(@lens))}, back focus {words.mm(paraxial.back_focus(@lens))}"
}

// The shop doesn't see the page, so this goes with whatever is sent there.
fn warning() -> Text? {
  breaches = bench.current.breaches()
  if breaches.is_empty() { return none }
  "OUT OF LIMITS. {words.breaches(bench.current.design, breaches)}"
}

fn download() {
  table = sheet.to_csv(@lens, bench.plates, warning())
  Files.download(File([table], "{bench.current.design.name}, revised.csv"))
}

pub view Order() {
  <section class="part order" aria-labelledby="order-title">
    <header>
      <h2 id="order-title">"Plates to make"</h2>
      <button class="ghost small no-print" on.click={copy_order()}>
        <Icon name={icons.clipboard_copy}/>"Copy order"
      </button>
    </header>
    <HoldRadii/>
    if caution() is some(text) { <p id="may-move" class="alert warning">{text}</p> }
    if @to_make.is_empty() {
      <p class="alert success">"None. The shop has every plate that this lens needs."</p>
    }
    <ul id="to-make">
      for curve in @to_make key curve.surfaces {
        <li data-standing="new"><b>"R {curve.radius}"</b><span>{new_plate_text(curve)}</span></li>
      }
    </ul>
    if not @in_stock.is_empty() {
      <h3>"Take from the rack"</h3>
      <ul id="in-stock">
        for curve in @in_stock key curve.surfaces {
          <li data-standing="rack">
            <b>"R {curve.radius}"</b><span>{stock_plate_text(curve)}</span>
          </li>
        }
      </ul>
    }
  </section>
}

pub view HoldRadii() {
  <div class="row no-print">
    <button class="small" disabled={not bench.current.can_hold()} on.click={hold_radii()}>
      <Icon name={icons.lock}/>"Hold these radii"
    </button>
    if not bench.current.breaches().is_empty() {
      <small>"The radii can’t be held, because the lens is out of limits."</small>
    }
  </div>
}

fn hold_radii() {
  if bench.hold() { return }
  toasts.show("Another tab has changed the job. Check the radii again.", kind: :warning)
}

fn caution() -> Text? {
  free = bench.current.free_surfaces()
  match free.size {
    0 => none
    1 => "{words.surfaces(free)} is free, so its radius may still move."
    else => "{words.surfaces(free)} are free, so their radii may still move."
  }
}

fn new_plate_text(curve: Curve) -> Text {
  "{words.surfaces(curve.surfaces)}, Ø {order.plate_diameter(curve, @lens)} mm or more"
}

fn stock_plate_text(curve: Curve) -> Text {
  "{words.surfaces(curve.surfaces)}, {words.plate(bench.plates, curve.radius)}"
}

fn order_text() -> Text {
  var text = "{bench.current.design.name}\n{figures()}\n"
  if warning() is some(complaint) { text.add("{complaint}\n") }
  if caution() is some(note) { text.add("{note}\n") }
  text.add("\nPlates to make: {@to_make.size}\n")
  for curve in @to_make { text.add("R {curve.radius}: {new_plate_text(curve)}\n") }
  text.add("\nPlates from the rack: {@in_stock.size}\n")
  for curve in @in_stock { text.add("R {curve.radius}: {stock_plate_text(curve)}\n") }
  text
}

action copy_order() {
  skip if running

  if await Clipboard.write(order_text()) {
    toasts.show("The order is copied.", kind: :success)
  } else {
    toasts.show("This browser wouldn’t copy the order.", kind: :error)
  }
}
