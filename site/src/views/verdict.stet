// The one thing to know about a contract, at the top of its screen.
import ../rules/deadlines { Deadline }
import ../rules/standings { Standing }
import ../store
import ../words
import ./badges { Leaf }

pub view Verdict(standing: Standing) {
  <div class="panel">
    <div class="verdict">
      if standing.deadline is some(deadline) {
        <Leaf day={deadline.send_by()} is_urgent={standing.status == :due_soon}/>
        <Chance standing={standing} deadline={deadline}/>
      } else {
        <Leaf day={standing.committed_through}/>
        <Outcome standing={standing}/>
      }
    </div>
    if standing.missed is some(missed) and not standing.is_kept(missed) {
      <p class="alert warning">
        "It's too late to stop the renewal on {words.date(missed.period.renewal)}. "
        "Notice had to be sent by {words.date(missed.send_by())}."
      </p>
    }
  </div>
}

view Chance(standing: Standing, deadline: Deadline) {
  <div class="words">
    <h2>
      if standing.is_kept(deadline) {
        "You're keeping it, but can still cancel by "
      } else {
        "To cancel, send notice by "
      }
      {words.weekday_and_date(deadline.send_by())}
    </h2>
    <p>
      "That's {words.countdown(store.today, deadline.send_by())}. "
      "Otherwise it renews on {words.date(deadline.period.renewal)}, "
      "and commits another {store.money(standing.cost_of_missing(deadline))}."
    </p>
    if standing.ending is some(ending) {
      <p>"{words.ending(ending, store.today)} at the latest."</p>
    }
  </div>
}

view Outcome(standing: Standing) {
  <div class="words">
    if standing.ending is some(ending) { <h2>{words.ending(ending, store.today)}</h2> }
    if standing.contract().cancellation is some(cancellation) {
      <p>
        "Notice was sent on {words.date(cancellation.sent)}."
        if cancellation.confirmed_last_day is some(day) {
          " The supplier confirmed {words.date(day)} as the last day."
        }
      </p>
    } else {
      <p>"There's no notice to send."</p>
    }
  </div>
}
