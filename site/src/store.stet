// The page's state: the saved register, today's date, and what follows from them.
import locale
import storage
import time { Date }
import ./rules/clauses { Clauses, Money, Topic }
import ./rules/examples { example_register }
import ./rules/standings { Standing, standing_of }
import ./words

fn local_today() -> Date { locale.local_date(Clock.now()) else time.date(Clock.now()) }

pub var today = local_today()

// The page may be left open for days, and mustn't go on offering a date that has passed.
task follow_the_date {
  loop {
    await sleep(1m)
    now = local_today()
    if now != @today { @today = now }
  }
}

var examples = example_register(local_today())
live saved = storage.slot("register", @examples, area: :unsent)

pub live register = @saved.value

pub live standings =
  @register.all_papers().map(papers => standing_of(papers, @register.calendar, @today))

pub fn money(amount: Money) -> Text { locale.money(amount, @register.currency.code) }

pub fn clause(stated: Clauses, topic: Topic) -> Text {
  words.clause(stated, topic, @register.currency) else ""
}

pub fn standing(id: Int) -> Standing? { @standings.first_where(it => it.id == id) }
