// The design's surfaces, each beside the shop's plates that are near it.
import fields
import extra/data_table
import ../attention
import ../bench
import ../rules/design { PlateRadius, Radius }
import ../rules/fitting { Fitting }
import ../rules/rack
import ../rules/ruler
import ./standing

data Row is fields.Fields { at: Int, drawn: Radius, revised: Radius, plate: PlateRadius? }

fn rows_of(fitting: Fitting) -> List<Row> {
  List.filled_by(fitting.revised.size, at => Row {
    at,
    drawn: fitting.design.surfaces[at].radius,
    revised: fitting.revised[at].radius,
    plate: fitting.accepted[at],
  })
}

const columns = [
  data_table.column("number", "No.", has_data: false),
  data_table.column("drawn", "Drawn", sortable: false),
  data_table.column(
    "ruler",
    "Plates ± {ruler.half_width_percent}%",
    cell_class: "ruler-cell",
    has_data: false,
  ),
  data_table.column("revised", "Now", sortable: false),
  data_table.column("plate", "Plate", has_data: false),
]

pub view Curves() {
  live table = data_table.table(
    rows_of(bench.current),
    row => "{row.at}",
    columns,
    data_table.Query { page_size: design.max_surfaces },
  )

  <data_table.Table table={@table} label="Surfaces" class="curves no-print" cards={false}>
    view cell(row, field) {
      match field {
        "number" => <Number at={row.at}/>
        "drawn" => <span class="drawn">{design.radius_text(row.drawn)}</span>
        "ruler" => <Ruler row={row}/>
        "revised" => <span class="now">{design.radius_text(row.revised)}</span>
        else => <PlateStatus row={row}/>
      }
    }
  </data_table.Table>
}

view Number(at: Int) {
  <button
    class="plain number-badge"
    class.highlighted={attention.highlighted.has(at)}
    aria-label="Plates for surface {at + 1}"
    aria-pressed={attention.surface == at}
    disabled={not bench.current.is_free(at)}
    data-surface={at + 1}
    data-standing={standing.of(bench.current, bench.plates, at)}
    on.click={attention.pick(at)}
  >
    "{at + 1}"
  </button>
}

// The radius that a free surface would have, if what's being weighed were accepted.
fn foreseen(row: Row) -> Radius? {
  if row.plate is not none or row.drawn == 0 { return none }
  (try (try attention.weighed).revised.get(row.at)).radius
}

// The dot is the surface's radius now, and the ring is where it was drawn.
view Ruler(row: Row) {
  centre = PlateRadius.of(row.drawn.abs()) else return
  now = PlateRadius.of(row.revised.abs()) else return

  <div
    class="ruler"
    aria-hidden="true"
    data-standing={standing.of(bench.current, bench.plates, row.at)}
  >
    for tick in ruler.ticks(centre, bench.plates) key tick.radius {
      <span class="tick" style.left="{tick.percent.round_to(1)}%">
        <span>{tick.label else ""}</span>
      </span>
    }
    <span class="ring"></span>
    if foreseen(row) is some(radius) and PlateRadius.of(radius.abs()) is some(next) {
      <span class="ghost-dot" style.left="{ruler.percent(centre, next).round_to(1)}%"></span>
    }
    <span class="dot" style.left="{ruler.percent(centre, now).round_to(1)}%"></span>
  </div>
}

view PlateStatus(row: Row) {
  <span class="plate-status" data-standing={standing.of(bench.current, bench.plates, row.at)}>
    if row.plate is some(radius) {
      <b>{rack.find(bench.plates, radius)?.name else "New plate"}</b>
      <button
        class="link small"
        aria-label="Release surface {row.at + 1}"
        on.click={bench.release(row.at)}
      >
        "Release"
      </button>
    } else if foreseen(row) is some(radius) {
      <span class="foreseen">"→ {radius}"</span>
    } else if row.drawn == 0 {
      "None needed"
    } else {
      "Free"
    }
  </span>
}
