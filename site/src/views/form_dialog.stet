// A form in a dialog, which asks before it throws away what has been entered.
import router
import widgets/dialog

const stale_message = "The contract or the date has changed since you opened this."

// `fresh` is what the form would hold if it were opened now. That can change while it's open, by
// another tab or at midnight, and saving the draft would then bring back what it had been.
pub view FormDialog<Draft: Copy + Equal + Owned>(
  title: Str,
  save_label: Str = "Save",
  edit draft: Draft,
  fresh: Draft,
  problem: Text?,
  on.save,
  on.close,
  children: view(),
) {
  var opened: Draft = copy fresh
  live is_dirty = @draft != @opened
  live is_stale = fresh != @opened

  action save() {
    skip if running

    if not @is_stale
        or await dialog.confirm(
          "This may be out of date",
          detail: "{stale_message} Going ahead ignores that change.",
          accept: "Go ahead",
          decline: "Keep editing",
          is_destructive: true,
        ) {
      await on.save()
    }
  }

  action close() {
    skip if running

    if not @is_dirty
        or await dialog.confirm(
          "Discard what you've entered?",
          accept: "Discard",
          decline: "Keep editing",
        ) {
      await on.close()
    }
  }

  task guard_entries {
    run while @is_dirty

    await router.ask_before_leaving("Discard what you've entered?")
  }

  <dialog.AlertDialog class="form-dialog" aria-label={title} on.close={close()}>
    <form on.submit={save()}>
      <h2>{title}</h2>
      <div class="body">children()</div>
      if @is_stale {
        <p class="alert warning" role="alert">
          "{stale_message} "
          <button type="button" class="link" on.click={(@draft, @opened) = (fresh, fresh)}>
            "Start again"
          </button>
        </p>
      }
      if problem is some(message) { <p class="alert danger" role="alert">{message}</p> }
      <footer>
        <button type="button" on.click={close()}>"Close"</button>
        <button class="primary">{save_label}</button>
      </footer>
    </form>
  </dialog.AlertDialog>
}
