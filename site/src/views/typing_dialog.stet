// A dialog that a designer types in. Undo can't bring typing back, so this asks before losing any.
import router
import widgets/dialog

pub view TypingDialog(has_changes: Bool, on.close, children: view(), ...dialog.AlertDialog) {
  task guard_the_tab {
    run while has_changes

    await router.ask_before_leaving("Leave without saving your changes?")
  }

  action dismiss() {
    skip if running

    if not has_changes or await agrees_to_discard() { await on.close() }
  }

  <dialog.AlertDialog on.close={dismiss()} ...>children()</dialog.AlertDialog>
}

fn agrees_to_discard() -> Bool {
  await dialog.confirm(
    "Discard your changes?",
    accept: "Discard",
    decline: "Keep editing",
    is_destructive: true,
  )
}
