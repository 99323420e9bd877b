// What to say of a notice that won't, or may not, do what was meant.
import ../rules/dates { add_days }
import ../rules/deadlines { Deadline, Span, deadline_for, last_period, risky_days }
import ../rules/papers { Papers }
import ../rules/periods { period_on, renews_after }
import ../rules/standings { Standing }
import ../store
import ../words

// This is for a notice that has yet to be sent.
pub view RiskAhead(papers: Papers, deadline: Deadline) {
  if risky_days(papers, store.register.calendar, deadline, store.today) is some(risky) {
    <Risk deadline={deadline} risky={risky}/>
  }
}

// This is for a cancellation that's previewed or saved. The supplier's confirmation settles it.
pub view NoticeWarnings(standing: Standing) {
  notice = standing.contract().cancellation else return

  if notice.confirmed_last_day is not none { return }

  (papers, calendar) = (standing.papers, standing.calendar)
  period = period_on(papers, notice.sent)
  met = deadline_for(papers, calendar, last_period(papers, calendar, notice.sent))

  if standing.committed_through > period.last_day {
    missed = deadline_for(papers, calendar, period)
    <p class="alert warning">
      "That misses the send-by date of {words.date(missed.send_by())}, "
      "so it still renews on {words.date(period.renewal)}."
    </p>
  }
  for at, doubt in standing.doubts key at { <p class="alert warning">{words.doubt(doubt)}</p> }
  if renews_after(papers, met.period)
      and risky_days(papers, calendar, met, notice.sent) is some(risky)
      and risky.first == notice.sent {
    <Risk deadline={met} risky={risky}/>
  }
}

view Risk(deadline: Deadline, risky: Span) {
  <p class="alert warning">
    "Notice sent {words.days(risky.first, risky.last)} may be too late, "
    "since stricter terms are in force until then. "
    "It's in time if it's sent {words.days(add_days(risky.last, 1), deadline.send_by())}."
  </p>
}
