// The renewals that need a decision, soonest first.
import ../rules/deadlines { Deadline }
import ../rules/standings { Standing, warning_days }
import ../store
import ../words
import ./badges { Leaf }
import ./lapse_note { LapseNote }

pub view DueCards() {
  if store.due_soon.is_empty() {
    <p class="alert success">"Nothing needs a decision in the next {warning_days} days."</p>
  } else {
    <div class="due">
      for standing in store.due_soon {
        if standing.deadline is some(deadline) { <Card standing={standing} deadline={deadline}/> }
      }
    </div>
  }
}

view Card(standing: Standing, deadline: Deadline) {
  <article class="panel">
    <Leaf day={deadline.send_by()} is_urgent/>
    <div>
      <h2><a href="?contract={standing.id}">{standing.contract().name}</a></h2>
      <strong class="danger">
        "Send by {words.date(deadline.send_by())}, {words.countdown(store.today, deadline.send_by())}"
      </strong>
      <p class="muted">
        "Or {standing.papers.supplier} renews it on {words.date(deadline.period.renewal)}, "
        "for {store.money(standing.cost_of_missing(deadline, store.today))}."
      </p>
      <LapseNote standing={standing}/>
    </div>
  </article>
}
