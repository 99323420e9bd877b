// What to say of a notice that won't, or may not, do what was meant.
import ../rules/deadlines { deadline_for }
import ../rules/periods { period_on }
import ../rules/standings { Standing }
import ../words

// This is for a cancellation that's previewed or saved. The supplier's confirmation settles it.
pub view NoticeWarnings(standing: Standing) {
  notice = standing.contract().cancellation else return

  if notice.confirmed_last_day is not none { return }

  period = period_on(standing.papers, notice.sent)

  if standing.committed_through > period.last_day {
    missed = deadline_for(standing.papers, standing.calendar, period)
    <p class="alert warning">
      "That misses the send-by date of {words.date(missed.send_by())}, "
      "so it still renews on {words.date(period.renewal)}."
    </p>
  }
}
