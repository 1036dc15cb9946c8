// The dialog that replaces a draft's surfaces with a pasted table.
import ../rules/tables/prescription { Prescription }
import ./paste_box { PasteBox, Problems }
import ./typing_dialog { TypingDialog }

pub view Importer(on.read: Prescription, on.close) {
  var text = ""
  var problems = List<Text>()

  fn use_table() {
    surfaces = prescription.read(@text) catch problem {
      @problems = [problem.message]
      return
    }

    on.read(surfaces)
    on.close()
  }

  <TypingDialog
    has_changes={not @text.is_blank()}
    aria-label="Paste a prescription"
    on.close={on.close()}
  >
    <form on.submit={use_table()}>
      <h2>"Paste a prescription"</h2>
      <PasteBox
        label="Surfaces"
        hint="A radius, a thickness, a glass and a diameter on each line, as in “62.8 4 N-BK7 25.4”, or any table with those headings. These replace the surfaces and their accepted plates."
        text={edit @text}
      />
      <Problems problems={@problems}/>
      <footer>
        <button type="button" on.click={on.close()}>"Back"</button>
        <button class="primary" disabled={@text.is_blank()}>"Use these surfaces"</button>
      </footer>
    </form>
  </TypingDialog>
}
