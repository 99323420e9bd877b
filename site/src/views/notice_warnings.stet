// What to say of a notice that won't, or may not, do what was meant.
import ../rules/deadlines { risky_days }
import ../rules/standings { Standing }
import ../words

// This is for a notice that has yet to be sent.
pub view RisksAhead(standing: Standing) {
  next = standing.next else return
  from = standing.first_day_to_send()

  if next.window is some(window) and window.is_narrow() {
    <p class="alert warning">{words.too_narrow(window)}</p>
  }
  if risky_days(standing.papers, standing.calendar, next.deadline, from) is some(risky) {
    <p class="alert warning">{words.risk(next.deadline, risky)}</p>
  }
}

// This is for a cancellation that's previewed or saved. The supplier's confirmation settles it.
pub view NoticeWarnings(standing: Standing) {
  fate = standing.notice_fate else return

  if fate == :confirmed { return }

  if standing.missed_by_notice() is some(missed) {
    // If it ends nothing, the words above are about the next notice, and "That" would seem to be
    // too.
    subject = if fate == :counts { "That" } else { "Your notice" }
    <p class="alert warning">
      "{subject} misses the send-by date of {words.date(missed.send_by())}, "
      "so it still renews on {words.date(missed.period.renewal)}."
    </p>
  }

  // That's no comfort if its last day has moved later since the notice was saved.
  if fate == :ends_anyway and not standing.doubts.any(it => it is :moved(_, _)) {
    <p class="alert">"That's too early, but the contract ends before that renewal anyway."</p>
  }
  for at, doubt in standing.doubts key at {
    <p class="alert warning">{words.doubt(standing, doubt)}</p>
  }
}
