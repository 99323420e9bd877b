// The working behind a send-by date, as steps and on a calendar.
import icons { Icon }
import time { Date }
import ../rules/calendar { is_weekend }
import ../rules/deadlines { Deadline }
import ../rules/standings { Standing }
import ../store
import ../words
import ./badges { Source }
import ./letter { LetterForm }
import ./month_grids { MonthGrids }

pub view CountPanel(standing: Standing, deadline: Deadline) {
  var is_drafting = false

  (papers, count, terms_day) = (standing.papers, deadline.count, deadline.terms_day)
  notice = papers.notice(terms_day)
  last_counted = if notice.unit == :business_days { deadline.period.last_day } else { count.due }
  skipped = holidays_between(count.send_by, last_counted)

  <div class="panel">
    <header>
      <h2>"Counting back"</h2>
      <button class="small" on.click={@is_drafting = true}>
        <Icon name={icons.mail}/>"Draft the notice"
      </button>
    </header>
    <ol class="steps">
      <Step label="Renews" day={deadline.period.renewal} source={deadline.period.source}>
        "A new term begins"
      </Step>
      <Step label="Notice due" day={count.due} source={papers.source(:notice, terms_day).title}>
        "Leaves {words.length(notice.length, notice.unit)} clear"
      </Step>
      if count.arrive_by != count.due {
        <Step label="Must arrive" day={count.arrive_by}>
          "Earlier, for {store.register.calendar.holiday_on(count.due) else "the weekend"}"
        </Step>
      }
      <Step label="Send by" day={count.send_by} source={papers.source(:delivery, terms_day).title}>
        {words.delivery(papers.delivery(terms_day))}
      </Step>
    </ol>
    <MonthGrids deadline={deadline}/>
    if not skipped.is_empty() {
      <p class="muted">"Holidays skipped: {skipped.join("; ")}."</p>
    }
  </div>
  if @is_drafting {
    <LetterForm
      key={standing.id}
      standing={standing}
      deadline={deadline}
      on.close={@is_drafting = false}
    />
  }
}

view Step(label: Str, day: Date, source: Str? = none, children: view()) {
  <li>
    <small>{label}</small>
    <strong>{words.weekday_and_date(day)}</strong>
    <span>children()</span>
    if source is some(title) { <Source title={title}/> }
  </li>
}

fn holidays_between(first: Date, last: Date) -> List<Text> {
  weekdays = first.through(last).filter(day => not is_weekend(day))
  weekdays.filter_map(day => "{try store.register.calendar.holiday_on(day)}, {words.date(day)}")
}
