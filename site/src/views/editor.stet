// The dialog in which a design and its limits are edited.
import icons { Icon }
import ../bench
import ../rules/design
import ../rules/editing/draft { Draft }
import ../rules/editing/mistakes { Mistake }
import ../rules/editing/rounding { count_rounded }
import ../rules/editing/rows { add_element }
import ../rules/fitting { Fitting }
import ../rules/limits
import ../rules/tables/prescription { Prescription }
import ./drawing { Drawing }
import ./editor_rows { SurfaceRows }
import ./editor_settings { SettingFields }
import ./importer { Importer }
import ./typing_dialog { TypingDialog }
import ./words

type Preview = lens(Fitting) | mistake(Mistake)

fn preview_of(edited: Draft) -> Preview {
  :lens(edited.read() catch mistake { return :mistake(mistake) })
}

pub view DesignEditor(on.close) {
  var opened_on = bench.current
  var edited = Draft.of(bench.current)
  var is_pasting = false
  var last_paste: Prescription? = none
  live preview = preview_of(@edited)
  live rounded = count_rounded(@edited.rows)
  live mistake: Mistake? = if @preview is :mistake(found) { found } else { none }

  fn save() {
    :lens(lens) = @preview else return
    bench.put_on_bench(lens)
    on.close()
  }

  fn use_pasted(pasted: Prescription) { (@edited.rows, @last_paste) = (pasted.rows, pasted) }

  <TypingDialog
    has_changes={@last_paste is not none or @edited != Draft.of(@opened_on)}
    class="editor"
    aria-label="Edit the design"
    on.close={on.close()}
  >
    <form on.submit={save()}>
      <h2>"The design, as drawn"</h2>
      <SettingFields settings={edit @edited.settings} faulty={@mistake?.field}/>
      <SurfaceRows rows={edit @edited.rows} faulty={@mistake?.field}/>
      <div class="row">
        <button
          type="button"
          class="small"
          disabled={@edited.rows.size + 2 > design.max_surfaces}
          on.click={add_element(edit @edited.rows)}
        >
          <Icon name={icons.plus}/>"Add an element"
        </button>
        <button type="button" class="small" on.click={@is_pasting = true}>
          <Icon name={icons.clipboard_paste}/>"Paste a prescription"
        </button>
        <small class="muted">
          "Lengths are in mm. A radius is positive if its centre is to the right, and the pupil if it’s behind the first surface."
        </small>
      </div>
      if bench.current != @opened_on {
        <p class="alert warning">
          "Another tab has changed this job. Saving will replace its changes."
        </p>
      }
      <footer>
        if @last_paste is some(pasted) { <PasteWarnings ignored={pasted.ignored}/> }
        if @rounded > 0 {
          <p class="alert warning rounded" role="alert">
            "{@rounded.with_noun("length", "lengths")} will be rounded to 0.001 mm."
          </p>
        }
        <Verdict preview={@preview}/>
        <button type="button" on.click={on.close()}>"Cancel"</button>
        <button class="primary" disabled={@mistake is not none}>"Save design"</button>
      </footer>
    </form>
  </TypingDialog>
  if @is_pasting {
    <Importer on.read={use_pasted(value)} on.close={@is_pasting = false}/>
  }
}

view PasteWarnings(ignored: [Text]) {
  <p class="alert warning reminder" role="alert">
    "The beam, field angle, pupil and limits are still the earlier design’s, unless you’ve changed them. Check them for this lens."
  </p>
  if not ignored.is_empty() {
    <p class="alert warning ignored" role="alert">{words.ignored_columns(ignored)}</p>
  }
}

view Verdict(preview: Preview) {
  <div class="verdict">
    <div class="preview">
      if preview is :lens(lens) { <Drawing fitting={lens} plates={bench.plates}/> }
    </div>
    <p role="status">
      match preview {
        :mistake(mistake) => <span class="danger">{mistake.message}</span>
        :lens(lens) => {
          <b>"Focal length {words.mm(limits.target(lens.design))}. "</b>
          <span class="warning">{words.breaches(lens.design, lens.breaches())}</span>
        }
      }
    </p>
  </div>
}
