// Fits a lens design to the test plates that a workshop already has.
import widgets/dialog
import widgets/shortcuts { Command }
import widgets/toasts
import widgets/tooltips
import ./attention
import ./bench
import ./rules/editing/draft
import ./rules/fitting
import ./rules/offers
import ./rules/sets
import ./views/choices { Choices }
import ./views/curves { Curves }
import ./views/drawing { Drawing }
import ./views/editor
import ./views/gauges { Gauges }
import ./views/results { Order, RevisedDesign }
import ./views/scale_dialog
import ./views/shop { Shop }
import ./views/toolbar { Toolbar }
import ./views/whole_sets { WholeSets }
import ./views/words

// `after`, `after_set` and `of` put surfaces on plates without asking the limits, so no handler may
// call them.
claim never uses fitting.Fitting.after except [fitting.Fitting.accept, offers.ranked]

claim never uses fitting.Fitting.after_set except [fitting.Fitting.accept_set, sets.try_out]

claim never uses fitting.Fitting.of except [
  fitting.Fitting.new,
  fitting.Fitting.accept,
  fitting.Fitting.accept_set,
  fitting.Fitting.release,
  fitting.Plan.open,
  draft.Draft.read,
  offers.ranked,
  sets.try_out,
]

// Nor may one put a refused offer's lens on the bench. Only a whole new design goes there unjudged.
claim never uses bench.put_on_bench except [editor.DesignEditor, toolbar.open_example]

// A scale doesn't ask the limits either, so only the dialog that shows its breaches may make one.
claim never uses bench.scale except [scale_dialog.ScaleDialog]

// Only the button holds the radii, so copying, printing and downloading don't.
claim never uses fitting.Fitting.hold except [results.HoldRadii]

type Shortcut = undo | redo | show_all

const commands = [
  Command { id: Shortcut.undo, label: "Undo", keys: "mod+z" },
  Command { id: Shortcut.redo, label: "Redo", keys: "mod+shift+z" },
  Command { id: Shortcut.show_all, label: "Show all surfaces", keys: "escape" },
]

fn run(shortcut: Shortcut) {
  match shortcut {
    :undo => bench.undo()
    :redo => bench.redo()
    :show_all => attention.pick(none)
  }
}

view Page() {
  var listener = shortcuts.Listener()

  <main
    class="page"
    on.keydown={if @listener.press(event, commands) is some(shortcut) { run(shortcut) }}
  >
    <Toolbar/>
    <Warnings/>
    <div class="bench">
      <div class="lens">
        <Gauges fitting={bench.current} plates={bench.plates}/>
        <Drawing
          fitting={bench.current}
          plates={bench.plates}
          highlighted={attention.highlighted}
          on.pick={attention.pick(value)}
        />
        <Curves/>
        <WholeSets/>
      </div>
      <Choices/>
    </div>
    <div class="bench">
      <RevisedDesign/>
      <Order/>
    </div>
    <Shop/>
    <dialog.ConfirmDialog/>
    <toasts.ToastList/>
    <tooltips.Tooltips/>
  </main>
}

// No plate can put the lens out of limits, but an edit, a scale or a release can.
view Warnings() {
  breaches = bench.current.breaches()

  if bench.is_unreadable {
    <p class="alert warning" role="alert">
      "The saved job couldn’t be read, so this is the example."
    </p>
  }
  if not breaches.is_empty() {
    <p class="alert danger" role="alert">
      "This lens is out of limits. {words.breaches(bench.current.design, breaches)}"
    </p>
  }
}
