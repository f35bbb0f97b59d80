// A dialog for a form, which asks before what has been entered is lost.
import router
import widgets/dialog
import ../dialogs

const question = "Discard what you've entered?"

pub view FormDialog(label: Str, is_changed: Bool, children: view()) {
  action dismiss() {
    skip if running

    if not is_changed
        or await dialog.confirm(
          question,
          accept: "Discard",
          decline: "Keep editing",
          is_destructive: true,
        ) {
      dialogs.close()
    }
  }

  task guard_against_leaving {
    run while is_changed

    await router.ask_before_leaving(question)
  }

  // An AlertDialog ignores a click outside it.
  <dialog.AlertDialog class="form-dialog" aria-label={label} on.close={dismiss()}>
    children()
  </dialog.AlertDialog>
}
