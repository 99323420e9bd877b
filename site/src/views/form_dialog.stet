// A form in a dialog, which asks before it throws away what has been entered.
import router
import widgets/dialog

pub view FormDialog(
  title: Str,
  save_label: Str = "Save",
  is_dirty: Bool,
  problem: Text?,
  on.save,
  on.close,
  children: view(),
) {
  action close() {
    skip if running

    if not is_dirty
        or await dialog.confirm(
          "Discard what you've entered?",
          accept: "Discard",
          decline: "Keep editing",
        ) {
      await on.close()
    }
  }

  task guard_entries {
    run while is_dirty

    await router.ask_before_leaving("Discard what you've entered?")
  }

  <dialog.AlertDialog class="form-dialog" aria-label={title} on.close={close()}>
    <form on.submit={on.save()}>
      <h2>{title}</h2>
      <div class="body">children()</div>
      if problem is some(message) { <p class="alert danger" role="alert">{message}</p> }
      <footer>
        <button type="button" on.click={close()}>"Close"</button>
        <button class="primary">{save_label}</button>
      </footer>
    </form>
  </dialog.AlertDialog>
}
