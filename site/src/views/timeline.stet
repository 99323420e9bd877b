// The next twelve months, with a lane for each contract.
import locale
import time { Date }
import ../rules/dates { add_days, add_months }
import ../rules/deadlines { Deadline }
import ../rules/standings { Standing }
import ../store
import ../words
import ./badges { StatusBadge }

const months_shown = 12

live left_edge = store.today.with_day(1)
live right_edge = add_months(@left_edge, months_shown)

fn is_shown(day: Date) -> Bool { @left_edge <= day < @right_edge }

// Returns how far along a lane a day begins, as a percentage. What's beyond an edge is cut off.
fn place(day: Date) -> F64 {
  share = F64(time.days_between(@left_edge, day)) / F64(time.days_between(@left_edge, @right_edge))
  (1000.0 * share.clamp(0.0, 1.0)).round() / 10.0
}

pub view Timeline() {
  live running = store.standings.filter(it => it.status != :ended)

  <div class="timeline">
    <div class="scale" aria-hidden="true">
      for month in 0..months_shown {
        first = add_months(@left_edge, month)
        <span style.left="{place(first)}%">
          {locale.date(first, :short_month)}
          if first.month == 1 { <small class="wide-only">" {first.year}"</small> }
        </span>
      }
      <i class="today" style.left="{place(store.today)}%"></i>
    </div>
    <ul>
      for standing in @running { <Lane standing={standing}/> }
    </ul>
  </div>
  if @running.is_empty() {
    <p class="muted">"Every contract has ended. They're all still in the list."</p>
  }
  <div class="legend" aria-hidden="true">
    <span><i class="send"></i>"Send by"</span>
    <span><i class="late"></i>"Too late to cancel"</span>
    <span><i class="renewal"></i>"Renews"</span>
    <span><i class="last"></i>"Ends"</span>
    <span><i class="today"></i>"Today"</span>
  </div>
}

view Lane(standing: Standing) {
  live deadlines = standing.deadlines_before(@right_edge)

  <li class.order={standing.papers.order is not none}>
    <div class="name">
      <a href="?contract={standing.id}">{standing.contract().name}</a>
      <small class="under">{words.outlook(standing)}</small>
    </div>
    <StatusBadge status={standing.status}/>
    <div class="track">
      stop = standing.ending.map(it => add_days(it.last_day, 1)) else @right_edge
      <i
        class="runs"
        style.left="{place(standing.contract().start())}%"
        style.right="{100.0 - place(stop)}%"
      ></i>
      for deadline in @deadlines key deadline.period.renewal {
        <Renewal standing={standing} deadline={deadline}/>
      }
      if standing.last_day() is some(day) { <Mark kind="last" label="Ends" day={day}/> }
    </div>
  </li>
}

// A monthly contract shows only its next deadline, since twelve would crowd the lane.
view Renewal(standing: Standing, deadline: Deadline) {
  if not standing.is_canceled and (not standing.is_rolling(deadline) or standing.deadline == deadline) {
    <i
      class="late"
      style.left="{place(deadline.send_by())}%"
      style.right="{100.0 - place(deadline.period.renewal)}%"
    ></i>
    <Mark kind="send" label="Send by" day={deadline.send_by()}/>
  }
  <Mark kind="renewal" label="Renews" day={deadline.period.renewal}/>
}

view Mark(kind: Literal, label: Str, day: Date) {
  if is_shown(day) {
    tip = "{label} {words.date(day)}"
    <i
      class={kind}
      role="img"
      tabindex="0"
      aria-label={tip}
      data-tip={tip}
      style.left="{place(day)}%"
    ></i>
  }
}
