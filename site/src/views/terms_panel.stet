// The terms in force on a day, each with the document that it came from.
import time { Date }
import ../rules/clauses { Topic }
import ../rules/dates { EnteredDate }
import ../rules/periods { period_on }
import ../rules/standings { Standing }
import ../store
import ../words
import ./badges { Source }

pub view TermsPanel(standing: Standing) {
  var chosen: Date? = none
  live day: Date = if @chosen is some(date) {
    EnteredDate.of(date) else standing.today
  } else {
    standing.today
  }

  live is_over = standing.last_day() is some(last_day) and last_day < @day
  live shown_day = if @is_over and standing.last_day() is some(last_day) {
    last_day
  } else if standing.never_runs() {
    standing.contract().start()
  } else {
    max(@day, standing.contract().start())
  }

  live period = period_on(standing.papers, @shown_day)

  <div class="panel">
    <header>
      <h2>
        if @shown_day == standing.today {
          "Terms now in force"
        } else {
          "Terms on {words.date(@shown_day)}"
        }
      </h2>
      <label class="other-day">"See another day" <input type="date" value={edit @chosen}/></label>
    </header>
    if @is_over {
      <p class="muted">"That's the contract's last day."</p>
    } else if @day != @shown_day {
      <p class="muted">"That's the contract's first day."</p>
    }
    <dl class="terms">
      <div>
        <dt>"Term"</dt>
        <dd>"{words.date(@period.first_day)} to {words.date(@period.last_day)}"</dd>
        <dd><Source title={@period.source}/></dd>
      </div>
      for topic in Topic.all {
        source = standing.papers.source(topic, @shown_day)
        <div>
          <dt>{words.topic(topic)}</dt>
          <dd>{store.clause(source.clauses, topic)}</dd>
          <dd><Source title={source.title}/></dd>
        </div>
      }
    </dl>
  </div>
}
