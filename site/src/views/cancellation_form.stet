// The form that records a cancellation, and shows what it would do before it's saved.
import ../rules/contracts { Cancellation }
import ../rules/drafts { CancellationDraft }
import ../rules/previews { if_canceled }
import ../rules/standings { Standing }
import ../store
import ./fallout { Fallout }
import ./form_dialog { FormDialog }
import ./notice_warnings { NoticeWarnings }

fn first_draft(standing: Standing) -> CancellationDraft {
  saved = standing.contract().cancellation else return CancellationDraft { sent: store.today }
  CancellationDraft { sent: saved.sent, confirmed_last_day: saved.confirmed_last_day }
}

pub view CancellationForm(standing: Standing, on.close) {
  var draft = first_draft(standing)
  var problem: Text? = none

  fn entered() -> Cancellation { @draft.read(standing.contract().start(), store.today) }

  live valid: Cancellation? = some(entered()) catch _ { none }

  fn save() {
    store.apply(:update(standing.id, :cancel(entered())), "Cancellation recorded.")
    on.close()
  }

  <FormDialog
    title="Cancel {standing.contract().name}"
    save_label="Record it"
    draft={edit @draft}
    fresh={first_draft(standing)}
    problem={if @valid is none { @problem } else { none }}
    on.save={save() catch e { @problem = e.message }}
    on.close={on.close()}
  >
    <div class="fields">
      <label>
        "Notice sent on"
        <input type="date" value={edit @draft.sent}/>
      </label>
      <label>
        "Last day, if the supplier confirmed one"
        <input type="date" value={edit @draft.confirmed_last_day}/>
      </label>
    </div>
    if @valid is some(cancellation) {
      <Preview standing={standing} cancellation={cancellation}/>
    }
    <p class="muted">"This only updates your register. You have to send the notice yourself."</p>
  </FormDialog>
}

view Preview(standing: Standing, cancellation: Cancellation) {
  live affected = if_canceled(store.register, standing.id, cancellation, store.today)

  canceled = @affected.first() else return

  <NoticeWarnings standing={canceled}/>
  <Fallout affected={@affected}/>
}
