// The holidays that dates are counted around, and the register's other settings.
import icons { Icon }
import locale
import ../rules/calendar { Closure, is_weekend }
import ../rules/dates { add_days }
import ../rules/drafts { ClosureDraft }
import ../rules/holidays { Region }
import ../rules/register { Currency }
import ../store
import ../words
import ./backup { BackupPanel }

pub view SettingsScreen() {
  <title>"Holidays and settings · Contract Renewal Register"</title>
  <header>
    <hgroup>
      <h1>"Holidays and settings"</h1>
      <p>"A send-by date that lands on a weekend or a holiday moves earlier."</p>
    </hgroup>
  </header>
  <div class="sides">
    <div class="stack">
      <Place/>
      <Closures/>
      <BackupPanel/>
    </div>
    <ComingHolidays/>
  </div>
}

view Place() {
  <div class="panel">
    <h2>"Where you are"</h2>
    <div class="fields">
      <label>
        "Public holidays"
        <select
          value={store.register.calendar.region}
          on.change={store.apply(:set_region(value), "Holidays changed.")}
        >
          for region in Region.all { <option value={region.name}>{region.label}</option> }
        </select>
      </label>
      <label>
        "Currency"
        <select
          value={store.register.currency}
          on.change={store.apply(
            :set_currency(value),
            "Currency changed. Amounts aren't converted.",
          )}
        >
          for currency in Currency.all { <option value={currency.name}>{currency.label}</option> }
        </select>
      </label>
    </div>
  </div>
}

view Closures() {
  <div class="panel">
    <h2>"Your own days off"</h2>
    <p class="muted">"Add local holidays, and days when your office or the mail is closed."</p>
    <ul class="list closures">
      for at, closure in store.register.calendar.closures key (at, closure) {
        <li>
          <div>{closure.name}<small>{days_of(closure)}</small></div>
          <button
            class="ghost icon"
            aria-label="Remove {closure.name}"
            on.click={store.apply(:remove_closure(closure), "Days off removed.")}
          >
            <Icon name={icons.trash_2}/>
          </button>
        </li>
      }
    </ul>
    <ClosureForm/>
  </div>
}

fn days_of(closure: Closure) -> Text {
  if closure.is_yearly { return "Every {locale.date(closure.first, :month_and_day)}" }
  if closure.first == closure.last { return words.date(closure.first) }
  "{words.date(closure.first)} to {words.date(closure.last)}"
}

view ClosureForm() {
  var draft = ClosureDraft {}
  var problem: Text? = none

  fn add() {
    store.apply(:add_closure(@draft.read(store.register.calendar)), "Days off added.")
    (@draft, @problem) = (ClosureDraft {}, none)
  }

  <form on.submit={add() catch e { @problem = e.message }}>
    <label>"Name" <input value={edit @draft.name}/></label>
    <div class="fields">
      <label>"Day" <input type="date" value={edit @draft.first}/></label>
      <label>"Through (optional)" <input type="date" value={edit @draft.last}/></label>
    </div>
    <label><input type="checkbox" checked={edit @draft.is_yearly}/>"Repeats every year"</label>
    if @problem is some(message) { <p class="alert danger" role="alert">{message}</p> }
    <div><button><Icon name={icons.plus}/>"Add days off"</button></div>
  </form>
}

view ComingHolidays() {
  calendar = store.register.calendar
  year = store.today.through(add_days(store.today, 365))
  days_off = year.filter(day => not is_weekend(day) and not calendar.is_business_day(day))

  <div class="panel">
    <h2>"Weekdays off this coming year"</h2>
    if days_off.is_empty() {
      <p class="muted">"There are none, so only weekends are skipped."</p>
    }
    <ul class="list coming">
      for day in days_off key day {
        <li>
          <div>{calendar.holiday_on(day) else ""}<small>{words.weekday_and_date(day)}</small></div>
        </li>
      }
    </ul>
  </div>
}
