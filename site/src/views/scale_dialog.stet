// The dialog that scales the design to another focal length.
import ../bench
import ../rules/limits
import ../rules/scaling { Scaled }
import ./typing_dialog { TypingDialog }
import ./words

type Preview = scaled(Scaled) | refused(reason: Text)

fn preview_of(typed: Str) -> Preview {
  :scaled(scaling.scale(bench.current, typed) catch refusal { return :refused(refusal.message) })
}

pub view ScaleDialog(on.close) {
  var typed = ""
  var was_overtaken = false
  live preview = preview_of(@typed)

  fn confirm() {
    if @preview is :refused(_) { return }
    if bench.scale(@typed) { on.close() } else { @was_overtaken = true }
  }

  <TypingDialog
    has_changes={not @typed.is_blank()}
    aria-label="Scale the design"
    on.close={on.close()}
  >
    <form on.submit={confirm()}>
      <hgroup>
        <h2>"Scale the design"</h2>
        <p>
          "Its focal length is {words.mm(limits.target(bench.current.design))} as drawn. The radii, thicknesses, diameters, beam and pupil are scaled, and the limits aren’t."
        </p>
      </hgroup>
      // A phone's keypad for decimals has no minus sign.
      <label>"Focal length, mm" <input autofocus autocomplete="off" value={edit @typed}/></label>
      <div class="preview stack" role="status">
        match @preview {
          :refused(reason) => <p class={if @typed.is_blank() { "muted" } else { "danger" }}>
            {reason}
          </p>
          :scaled(scaled) => <Figures scaled={scaled}/>
        }
      </div>
      if @was_overtaken {
        <p class="alert warning" role="alert">
          "Another tab has changed the job, so nothing was scaled. Check it again."
        </p>
      }
      <footer>
        <button type="button" on.click={on.close()}>"Cancel"</button>
        <button class="primary" disabled={@preview is :refused(_)}>"Scale design"</button>
      </footer>
    </form>
  </TypingDialog>
}

view Figures(scaled: Scaled) {
  (drawn, breaches) = (scaled.lens.design, scaled.lens.breaches())

  <p>
    "A factor of "
    <b>{scaled.factor.to_fixed(4)}</b>
    " gives a focal length of "
    <b>{words.mm(limits.target(drawn))}</b>
    "."
  </p>
  if not breaches.is_empty() {
    <p class="alert warning">
      "The lens would be out of limits. {words.breaches(drawn, breaches)}"
    </p>
  }
}
