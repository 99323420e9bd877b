// The next twelve months, with a lane for each contract.
import locale
import time { Date }
import ../rules/dates { add_days, add_months }
import ../rules/deadlines { deadline_for, last_period }
import ../rules/month_to_month { is_rolling }
import ../rules/standings { Standing }
import ../rules/upcoming { chances_before }
import ../rules/windows { Chance }
import ../store
import ../words
import ./badges { StatusBadge }

const months_shown = 12

live left_edge = store.today.with_day(1)
live right_edge = add_months(@left_edge, months_shown)

fn is_shown(day: Date) -> Bool { @left_edge <= day < @right_edge }

// Returns how far along a lane a day begins, as a percentage. What's beyond an edge is cut off.
fn place(day: Date) -> F64 {
  share = F64(time.days_between(@left_edge, day)) / F64(time.days_between(@left_edge, @right_edge))
  (1000.0 * share.clamp(0.0, 1.0)).round() / 10.0
}

pub view Timeline() {
  live running = store.standings.filter(it => it.status != :ended)

  <div class="timeline">
    <div class="scale" aria-hidden="true">
      for month in 0..months_shown {
        first = add_months(@left_edge, month)
        <span style.left="{place(first)}%">
          {locale.date(first, :short_month)}
          if first.month == 1 { <small class="wide-only">" {first.year}"</small> }
        </span>
      }
      <i class="today" style.left="{place(store.today)}%"></i>
    </div>
    <ul>
      for standing in @running { <Lane standing={standing}/> }
    </ul>
  </div>
  if @running.is_empty() {
    <p class="muted">"Every contract has ended. They're all still in the list."</p>
  }
  <div class="legend" aria-hidden="true">
    if @running.any(it => it.has_windows()) {
      <span><i class="window"></i>"Notice window"</span>
    }
    <span><i class="send"></i>"Send by"</span>
    <span><i class="late"></i>"Too late to cancel"</span>
    <span><i class="renewal"></i>"Renews"</span>
    <span><i class="last"></i>"Ends"</span>
    <span><i class="today"></i>"Today"</span>
  </div>
}

// A window can open before the right edge, though its send-by date is beyond it.
fn reach(standing: Standing) -> Date {
  if not standing.has_windows() { return @right_edge }
  (papers, calendar) = (standing.papers, standing.calendar)
  beyond = deadline_for(papers, calendar, last_period(papers, calendar, @right_edge))
  max(@right_edge, add_days(beyond.send_by(), 1))
}

view Lane(standing: Standing) {
  live chances = chances_before(standing, reach(standing))

  <li class.order={standing.papers.order is not none}>
    <div class="name">
      <a href="?contract={standing.id}">{standing.contract().name}</a>
      <small class="under">{words.outlook(standing)}</small>
    </div>
    <StatusBadge status={standing.status}/>
    <div class="track">
      stop = standing.ending.map(it => add_days(it.last_day, 1)) else @right_edge
      <i
        class="runs"
        style.left="{place(standing.contract().start())}%"
        style.right="{100.0 - place(stop)}%"
      ></i>
      for chance in @chances key chance.renewal() {
        <Renewal standing={standing} chance={chance}/>
      }
      if standing.last_day() is some(day) { <Mark kind="last" label="Ends" day={day}/> }
    </div>
  </li>
}

// A monthly contract shows only its next deadline, since twelve would crowd the lane.
view Renewal(standing: Standing, chance: Chance) {
  deadline = chance.deadline

  if not standing.notice_counts()
      and (not is_rolling(standing, deadline) or standing.next?.deadline == deadline) {
    if chance.send_from() is some(first) and first < deadline.send_by() {
      <Bar kind="window" from={first} until={deadline.send_by()}/>
      <Mark kind="opens" label="Send from" day={first}/>
    }
    <Bar kind="late" from={deadline.send_by()} until={deadline.period.renewal}/>
    <Mark kind="send" label="Send by" day={deadline.send_by()}/>
  }
  <Mark kind="renewal" label="Renews" day={deadline.period.renewal}/>
}

view Bar(kind: Literal, from: Date, until: Date) {
  if from < @right_edge {
    <i class={kind} style.left="{place(from)}%" style.right="{100.0 - place(until)}%"></i>
  }
}

view Mark(kind: Literal, label: Str, day: Date) {
  if is_shown(day) {
    tip = "{label} {words.date(day)}"
    <i
      class={kind}
      role="img"
      tabindex="0"
      aria-label={tip}
      data-tip={tip}
      style.left="{place(day)}%"
    ></i>
  }
}
