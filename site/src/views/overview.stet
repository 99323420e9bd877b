// The first screen.
import browser
import icons { Icon }
import locale
import widgets/dialog
import widgets/tabs
import widgets/toasts
import ../rules/misses { cost_of_missing }
import ../rules/reminders { calendar_file, reminders_for }
import ../rules/standings { total_committed }
import ../rules/upcoming { warning_days }
import ../store
import ../words
import ./contract_forms { AgreementForm }
import ./due_cards { DueCards }
import ./register_table { RegisterTable }
import ./timeline { Timeline }

table Layout | label: Str {
  year       | "The year ahead"
  list       | "List"
}

var layout = Layout.year

fn download_reminders() {
  events = store.standings.flat_map(reminders_for)
  if events.is_empty() {
    return toasts.show("There are no send-by dates to be reminded of.")
  }

  Files.download(File([calendar_file(events, Clock.now(), store.today)], "send-by-dates.ics"))

  // It stays longer than most, since the download may cover it for a while.
  toasts.show(
    "Open the file to add {events.size.with_noun("date", "dates")} to your calendar. "
      + "An import may not replace old events, so keep them in a calendar of their own, "
      + "and empty it before importing again.",
    duration: 30s,
  )
}

pub view Overview() {
  var is_adding = false

  <title>"Contract Renewal Register"</title>
  <header>
    <hgroup><h1>"Your contracts"</h1><p>{locale.date(store.today, :full)}</p></hgroup>
    <div class="row">
      <button on.click={download_reminders()}><Icon name={icons.bell}/>"Download reminders"</button>
      <button class="primary" on.click={@is_adding = true}>
        <Icon name={icons.plus}/>"Add agreement"
      </button>
    </div>
  </header>
  if @is_adding { <AgreementForm on.close={@is_adding = false}/> }
  if store.register.agreements.any(agreement => agreement.is_example) { <ExamplesNote/> }
  if store.standings.is_empty() {
    <div class="panel">
      <div class="empty">
        <Icon name={icons.calendar_clock}/>
        <h2>"No contracts yet"</h2>
        <p>
          "Add an agreement with its start date and notice period, and you'll see the last day to cancel it."
        </p>
      </div>
    </div>
  } else {
    <DueCards/>
    <Totals/>
    <Contracts/>
  }
}

view ExamplesNote() {
  action remove() {
    skip if running

    names = store.register.agreements.filter(it => it.is_example).map(it => it.master.name)
    detail = "These will go, with all that's recorded under them: {names.join(", ")}."
    if await dialog.confirm(
      "Remove the examples?",
      detail: detail,
      accept: "Remove them",
      is_destructive: true,
    ) {
      store.apply(:remove_examples, "Examples removed.")
    }
  }

  <p class="muted">
    "The register starts with examples to try. "
    <button class="link" on.click={remove()}>"Remove the examples"</button>
  </p>
}

view Contracts() {
  <div class="panel">
    <tabs.Tabs
      id="layout"
      aria-label="Layout"
      items={Layout.all}
      selected={@layout}
      on.select={@layout = value}
    >
      view label(choice) { {choice.label} }
    </tabs.Tabs>
    <tabs.Panel id="layout">
      match @layout {
        :year => <Timeline/>
        :list => <RegisterTable/>
      }
    </tabs.Panel>
  </div>
}

view Totals() {
  live undecided = store.standings.filter(it => it.to_decide is not none)
  live at_stake =
    @undecided.sum(it => it.to_decide.map(chance => cost_of_missing(it, chance.deadline)) else 0)
  live running = store.standings.filter(it => not it.has_ended())
  live orders = @running.count(it => it.papers.order is not none)

  <dl class="stats">
    <div>
      <dt>"Still committed"</dt>
      <dd>{store.money(total_committed(store.standings))}</dd>
      <dd>"Up to each contract's own earliest exit"</dd>
    </div>
    <div>
      <dt>"About to renew"</dt>
      <dd>{store.money(@at_stake)}</dd>
      <dd>
        "{@undecided.size.with_noun("renewal", "renewals")} to decide within {warning_days} days"
      </dd>
    </div>
    <div>
      <dt>"Contracts"</dt>
      <dd>"{@running.size}"</dd>
      <dd>
        "{(@running.size - @orders).with_noun("agreement", "agreements")} and {@orders.with_noun("order", "orders")}"
      </dd>
    </div>
  </dl>
  if store.standings.any(it => it.has_windows()) { <p class="muted">{words.amounts_wait}</p> }
}
