// The top of the page: what it is, which lens is on the bench, and what can be done with that.
import icons { Icon }
import widgets/dialog
import widgets/menus
import ../bench
import ../rules/design { Design }
import ../rules/fitting { Fitting }
import ../rules/samples
import ./editor { DesignEditor }
import ./scale_dialog { ScaleDialog }

pub view Toolbar() {
  var is_editing = false
  var is_scaling = false

  <header class="toolbar">
    <hgroup>
      <h1>"Lens Curves and Shop Gauges"</h1>
      <p>
        "Fit "
        <strong>{bench.current.design.name}</strong>
        " to "
        <a href="#shop">"the shop’s {bench.plates.size.with_noun("test plate", "test plates")}"</a>
        ", so that fewer have to be made."
      </p>
    </hgroup>
    <div class="row no-print">
      <button
        class="ghost icon"
        aria-label="Undo"
        data-tip="Undo"
        disabled={not bench.can_undo}
        on.click={bench.undo()}
      >
        <Icon name={icons.undo_2}/>
      </button>
      <button
        class="ghost icon"
        aria-label="Redo"
        data-tip="Redo"
        disabled={not bench.can_redo}
        on.click={bench.redo()}
      >
        <Icon name={icons.redo_2}/>
      </button>
      <button
        class="ghost"
        disabled={bench.current.accepted.all(plate => plate is none)}
        on.click={bench.release_all()}
      >
        "Release all"
      </button>
      <Examples/>
      <button class="ghost" on.click={@is_scaling = true}>"Scale"</button>
      <button class="primary" on.click={@is_editing = true}>
        <Icon name={icons.pencil}/>"Edit design"
      </button>
    </div>
  </header>
  if @is_editing { <DesignEditor on.close={@is_editing = false}/> }
  if @is_scaling { <ScaleDialog on.close={@is_scaling = false}/> }
}

view Examples() {
  <menus.Menu class="ghost">
    view label() { "Examples" <Icon name={icons.chevron_down}/> }
    for sample in samples.designs key sample.name {
      <menus.MenuItem on.click={open_example(sample)}>{sample.name}</menus.MenuItem>
    }
  </menus.Menu>
}

// Undo doesn't outlast a reload, so a design of one's own isn't replaced without asking.
action open_example(sample: Design) {
  skip if running

  if not is_example(bench.current.design) {
    detail = "This page keeps one design. A download has only the revised surfaces, and not your drawn radii, limits or accepted plates."
    if not await dialog.confirm(
      "Replace {bench.current.design.name}?",
      detail: detail,
      accept: "Replace",
    ) {
      return
    }
  }

  bench.put_on_bench(Fitting(sample))
}

// An example may have been saved before it had a field angle.
fn is_example(drawn: Design) -> Bool {
  samples.designs.any(sample => {
    drawn == sample or drawn == Design { ..sample, field_angle: none, pupil: 0 }
  })
}
