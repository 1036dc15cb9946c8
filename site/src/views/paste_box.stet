// A box for a table as text, which can be typed, pasted, dropped or opened from a file.
import browser
import icons { Icon }
import uploads
import widgets/toasts

// A list of ten thousand plates is far smaller than this, so a larger file is the wrong one.
const max_bytes = 1_000_000

pub view PasteBox(label: Str, hint: Str, edit text: Text) {
  action open(files: List<File>) {
    restart if running

    file = files.first() else return
    if Files.size(file) <= max_bytes and await Files.read_text(file) is some(contents) {
      @text = contents
    } else {
      toasts.show("That isn’t a text or CSV file of up to 1 MB.", kind: :error)
    }
  }

  <uploads.DropZone class="stack" on.files={open(value)}>
    <label>
      {label}
      <textarea class="table-text" spellcheck="false" autofocus value={edit @text}></textarea>
      <small>{hint}</small>
    </label>
    <div>
      <uploads.FileButton
        type="button"
        class="small"
        accept=".csv,.tsv,.txt"
        multiple={false}
        on.files={open(value)}
      >
        <Icon name={icons.folder_open}/>"Open a file"
      </uploads.FileButton>
    </div>
  </uploads.DropZone>
}

// A long list of problems is cut short, since they're usually all the same one.
pub view Problems(problems: List<Text>) {
  if problems.is_empty() { return }

  <div class="alert danger problems" role="alert">
    <ul>
      for i, problem in problems[..min(problems.size, 4)] key i { <li>{problem}</li> }
      if problems.size > 4 { <li>"There are {problems.size - 4} more."</li> }
    </ul>
  </div>
}
