// The notices to check, and then the renewals that need a decision, soonest first.
import icons { Icon }
import ../rules/misses { cost_of_missing }
import ../rules/standings { Standing }
import ../rules/upcoming { warning_days }
import ../rules/windows { Chance }
import ../store
import ../words
import ./badges { Leaf }
import ./lapse_note { LapseNote }

pub view DueCards() {
  live to_check = store.standings.filter(it => it.status == :check_notice)
  live due_soon = store.standings
    .filter(it => it.status == :due_soon)
    .sorted_by(it => it.to_decide?.send_by() else it.today)

  if @to_check.is_empty() and @due_soon.is_empty() {
    <p class="alert success">"Nothing needs a decision in the next {warning_days} days."</p>
  } else {
    <div class="due">
      for standing in @to_check { <CheckCard standing={standing}/> }
      for standing in @due_soon {
        if standing.to_decide is some(chance) { <Card standing={standing} chance={chance}/> }
      }
    </div>
  }
}

view CheckCard(standing: Standing) {
  <article class="panel">
    <span class="sign danger"><Icon name={icons.mail_warning}/></span>
    <div>
      <h2><a href="?contract={standing.id}">{standing.contract().name}</a></h2>
      <strong class="danger">{words.status(standing.status)}</strong>
      for at, doubt in standing.doubts key at {
        <p class="muted">{words.doubt(standing, doubt)}</p>
      }
      <p class="muted">"A last day that {standing.papers.supplier} confirms would settle it."</p>
      if standing.to_decide is some(chance) {
        <Decision standing={standing} chance={chance}/>
      } else if standing.wait_until() is some(first) {
        <strong>{words.not_yet(first)}</strong>
      }
    </div>
  </article>
}

view Card(standing: Standing, chance: Chance) {
  <article class="panel">
    <Leaf day={chance.send_by()} is_urgent/>
    <div>
      <h2><a href="?contract={standing.id}">{standing.contract().name}</a></h2>
      <Decision standing={standing} chance={chance}/>
    </div>
  </article>
}

view Decision(standing: Standing, chance: Chance) {
  // Even for a later renewal, a notice ends nothing until the next one's window has opened.
  first = max(standing.first_day_to_send(), chance.send_from() else standing.today)

  <strong class="danger">
    "Send by {words.date(chance.send_by())}, {words.countdown(standing.today, chance.send_by())}"
  </strong>
  if standing.today < first {
    <strong>{words.not_yet(first)}</strong>
  } else if chance.send_from() is some(opened) {
    <p class="muted">"The window opened on {words.date(opened)}."</p>
  }
  <p class="muted">
    "Or {standing.papers.supplier} renews it on {words.date(chance.renewal())}, "
    "for {store.money(cost_of_missing(standing, chance.deadline))}."
  </p>
  <LapseNote standing={standing}/>
}
