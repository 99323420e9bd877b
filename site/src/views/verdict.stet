// The one thing to know about a contract, at the top of its screen.
import ../rules/deadlines { Deadline }
import ../rules/misses { cost_of_missing }
import ../rules/month_to_month { is_rolling }
import ../rules/register { Update }
import ../rules/standings { Standing }
import ../rules/upcoming { needs_decision }
import ../rules/windows { Chance }
import ../store
import ../words
import ./badges { Leaf }
import ./cancellation_form { CancellationForm }
import ./fallout { Fallout }
import ./lapse_note { LapseNote }
import ./notice_warnings { NoticeWarnings, RisksAhead }

pub view Verdict(standing: Standing) {
  <div class="panel">
    <div class="verdict">
      if standing.next is some(next) {
        <Leaf day={next.send_by()} is_urgent={needs_decision(standing, next.deadline)}/>
        <NextChance standing={standing} next={next}/>
      } else {
        if standing.last_day() is some(day) { <Leaf day={day}/> }
        <Outcome standing={standing}/>
      }
      <Decisions standing={standing}/>
    </div>
    <LapseNote standing={standing}/>
    <RisksAhead standing={standing}/>
    <LaterDecision standing={standing}/>
    <NoticeWarnings standing={standing}/>
    orders = store.orders_under(standing.id)
    if standing.next is none and not orders.is_empty() {
      <Fallout affected={[standing] + orders}/>
    }
    // The notice's own warnings have given the date that it missed.
    if standing.missed is some(missed)
        and not standing.is_kept(missed)
        and standing.missed_by_notice() != missed {
      <p class="alert warning">
        "It's too late to stop the renewal on {words.date(missed.period.renewal)}. "
        "Notice had to be sent by {words.date(missed.send_by())}."
      </p>
    }
  </div>
}

view NextChance(standing: Standing, next: Chance) {
  deadline = next.deadline

  <div class="words">
    <h2>
      if standing.wait_until() is not none { "Don't send notice yet. " }
      if standing.is_kept(deadline) {
        "You're keeping it, but can still cancel "
      } else {
        "To cancel, send notice "
      }
      {words.dates_to_send(next)}
    </h2>
    <p>
      if next.window is none { "That's " } else { "The window closes " }
      "{words.countdown(standing.today, deadline.send_by())}. "
      "Otherwise it renews on {words.date(deadline.period.renewal)}, "
      "and commits another {store.money(cost_of_missing(standing, deadline))}."
    </p>
    if not store.orders_under(standing.id).is_empty() {
      <p>"That counts any orders that would then run longer."</p>
    }
    if standing.has_windows() { <p>{words.amounts_wait}</p> }
    if words.ending(standing) is some(ending) { <p>"{ending} at the latest."</p> }
  </div>
}

view LaterDecision(standing: Standing) {
  (some(next), some(later)) = (standing.next, standing.to_decide) else return

  if later.deadline == next.deadline { return }

  <p class="alert warning">
    "A later renewal needs a decision. Send notice {words.when_to_send(later)}, "
    "or it renews on {words.date(later.renewal())}, "
    "and commits another {store.money(cost_of_missing(standing, later.deadline))}. "
    "A notice that's sent by {words.date(next.send_by())} "
    "is for the renewal on {words.date(next.renewal())}."
    if later.window is some(it) and it.is_narrow() { " {words.too_narrow(it)}" }
  </p>
}

view Outcome(standing: Standing) {
  <div class="words">
    if words.ending(standing) is some(ending) { <h2>{ending}</h2> }
    if standing.stranded_on is some(day) {
      <p>
        "Its start date is {words.date(standing.contract().start())}, "
        "and its agreement's last day is {words.date(day)}."
      </p>
    }
    if standing.contract().cancellation is some(cancellation) {
      <p>
        "Notice was sent on {words.date(cancellation.sent)}."
        if cancellation.confirmed_last_day is some(day)
            and not standing.papers.is_before_order(day) {
          " The supplier confirmed {words.date(day)} as the last day."
        }
      </p>
    } else if standing.stranded_on is none {
      <p>"There's no notice to send."</p>
    }
  </div>
}

// While a missed renewal is on its way, "Let it renew" would seem to be about that one, but would
// silence the warning for the one after.
fn can_choose(standing: Standing, deadline: Deadline) -> Bool {
  if needs_decision(standing, deadline) or standing.is_kept(deadline) { return true }
  standing.missed is none and not is_rolling(standing, deadline)
}

view Decisions(standing: Standing) {
  var is_canceling = false

  fn update(change: Update, message: Str) { store.apply(:update(standing.id, change), message) }

  <div class="row">
    if standing.next?.deadline is some(deadline) and can_choose(standing, deadline) {
      <label>
        <input
          type="checkbox"
          role="switch"
          checked={standing.is_kept(deadline)}
          on.change={update(
            :keep(if checked { deadline.period.renewal } else { none }),
            "Decision saved.",
          )}
        />
        "Let it renew"
      </label>
    }
    if standing.contract().cancellation is not none {
      <button on.click={@is_canceling = true}>"Update cancellation"</button>
      <button on.click={update(:cancel(none), "Cancellation removed.")}>
        "Remove cancellation"
      </button>
    } else if not standing.has_ended() {
      <button class.primary={standing.next is not none} on.click={@is_canceling = true}>
        "Record cancellation"
      </button>
    }
  </div>
  if @is_canceling {
    <CancellationForm standing={standing} on.close={@is_canceling = false}/>
  }
}
