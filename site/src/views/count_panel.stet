// The working behind a send-by date and a send-from date, as steps and on a calendar.
import icons { Icon }
import time { Date }
import ../rules/calendar { Calendar, is_weekend }
import ../rules/clauses { Notice }
import ../rules/dates { add_days }
import ../rules/deadlines { Deadline }
import ../rules/papers { Papers }
import ../rules/standings { Standing }
import ../rules/windows { Chance, Limit, Window }
import ../words
import ./badges { Source }
import ./letter { LetterForm }
import ./month_grids { MonthGrids }

pub view CountPanel(standing: Standing, chance: Chance) {
  var is_drafting = false

  (papers, calendar, deadline) = (standing.papers, standing.calendar, chance.deadline)
  (count, terms_day) = (deadline.count, deadline.terms_day)
  notice = papers.notice(terms_day)
  last_counted = if notice.unit == :business_days { deadline.period.last_day } else { count.due }
  counted = count.send_by.through(last_counted) + days_skipped_for_window(standing, chance)
  skipped = holidays_among(counted, calendar)

  <div class="panel">
    <header>
      <h2>"Counting back"</h2>
      <button class="small" on.click={@is_drafting = true}>
        <Icon name={icons.mail}/>"Draft the notice"
      </button>
    </header>
    <ol class="steps">
      <Step label="Renews" day={deadline.period.renewal} source={deadline.period.source}>
        "A new term begins"
      </Step>
      <Step label="Notice due" day={count.due} source={papers.source(:notice, terms_day).title}>
        "Leaves {words.length(notice.length, notice.unit)} clear"
      </Step>
      if count.arrive_by != count.due {
        <Step label="Must arrive" day={count.arrive_by}>
          "Earlier, for {calendar.holiday_on(count.due) else "the weekend"}"
        </Step>
      }
      <Step label="Send by" day={count.send_by} source={papers.source(:delivery, terms_day).title}>
        {words.delivery(papers.delivery(terms_day))}
      </Step>
    </ol>
    if chance.window is some(window) {
      <WindowSteps papers={papers} calendar={calendar} deadline={deadline} window={window}/>
    }
    <MonthGrids calendar={calendar} chance={chance}/>
    if not skipped.is_empty() {
      <p class="muted">"Holidays skipped: {skipped.join("; ")}."</p>
    }
  </div>
  if @is_drafting {
    <LetterForm
      key={standing.id}
      standing={standing}
      chance={chance}
      on.close={@is_drafting = false}
    />
  }
}

view WindowSteps(papers: Papers, calendar: Calendar, deadline: Deadline, window: Window) {
  limit = window.limit

  <ol class="steps window">
    <Step label="Earliest" day={limit.day} source={papers.source(:notice, limit.terms_day).title}>
      {how_limited(papers.notice(limit.terms_day), limit, deadline.period.renewal)}
    </Step>
    if window.is_narrow() and window.opens != limit.day {
      <Step label="Would open" day={window.opens}>{how_moved(window, calendar)}</Step>
    }
    <Step label="Send from" day={window.send_from}>
      if window.is_narrow() {
        "The send-by date, as the window is too narrow"
      } else if window.opens != limit.day {
        {how_moved(window, calendar)}
      } else {
        "No delivery time, as it may arrive early"
      }
    </Step>
  </ol>
}

fn how_limited(notice: Notice, limit: Limit, renewal: Date) -> Text {
  if not limit.is_counted { return "An earlier maximum is replaced on this day" }
  most = notice.max_length else panic("a limit is counted from a maximum")
  is_short_month = notice.unit == :months and limit.day.day != renewal.day
  remark = if is_short_month { ", and the month before has no day {renewal.day}" } else { "" }
  "No more than {words.length(most, notice.unit)} before it renews{remark}"
}

fn how_moved(window: Window, calendar: Calendar) -> Text {
  days_off = window.limit.day.through(add_days(window.opens, -1))
  names = days_off.map(day => calendar.holiday_on(day) else "the weekend")
  "Later, for {Set.of(names).keys().join(" and ")}"
}

view Step(label: Str, day: Date, source: Str? = none, children: view()) {
  <li>
    <small>{label}</small>
    <strong>{words.weekday_and_date(day)}</strong>
    <span>children()</span>
    if source is some(title) { <Source title={title}/> }
  </li>
}

// Only a maximum in business days skips the holidays on its way, and only the public ones.
fn days_skipped_for_window(standing: Standing, chance: Chance) -> List<Date> {
  limit = chance.window?.limit else return []
  skips = limit.is_counted and standing.papers.notice(limit.terms_day).unit == :business_days
  if not skips { return [] }
  limit.day.through(chance.deadline.period.last_day)
    .filter(day => standing.calendar.region.holiday_on(day) is not none)
}

fn holidays_among(days: [Date], calendar: Calendar) -> List<Text> {
  weekdays = Set.of(days).keys().sorted().filter(day => not is_weekend(day))
  weekdays.filter_map(day => "{try calendar.holiday_on(day)}, {words.date(day)}")
}
