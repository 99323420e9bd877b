// How the page words dates, terms and outcomes.
import locale
import time { Date }
import ./rules/clauses {
  Clauses, Delivery, Dependence, Fee, Method, Notice, NoticeUnit, Renewal, Topic,
}
import ./rules/contracts { Contract, Lapse }
import ./rules/dates { add_days }
import ./rules/deadlines { Deadline, Span }
import ./rules/doubts { Doubt }
import ./rules/register { Currency }
import ./rules/standings { Standing, Status }
import ./rules/windows { Chance, Window }

pub fn date(day: Date) -> Text { locale.date(day) }

pub fn weekday_and_date(day: Date) -> Text { "{locale.date(day, :short_weekday)}, {date(day)}" }

pub fn days(first: Date, last: Date) -> Text {
  if first == last { "on {date(first)}" } else { "from {date(first)} to {date(last)}" }
}

pub fn countdown(today: Date, day: Date) -> Text {
  match time.days_between(today, day) {
    0 => "today"
    1 => "tomorrow"
    days => "in {days} days"
  }
}

pub table status(status: Status) -> Str {
  :check_notice => "Check notice"
  :check_dates  => "Check dates"
  :due_soon     => "Decide now"
  :missed       => "Window missed"
  :open         => "Not yet due"
  :keeping      => "Keeping"
  :rolling      => "Month to month"
  :ending       => "Ending"
  :ended        => "Ended"
}

pub table topic(topic: Topic) -> Str {
  :renewal    => "Renewal"
  :notice     => "Notice period"
  :delivery   => "Delivery"
  :address    => "Notice goes to"
  :fee        => "Fee"
  :dependence => "If the agreement ends"
}

pub table method(method: Method) -> Str {
  :email   => "Email"
  :portal  => "Supplier's portal"
  :hand    => "By hand"
  :courier => "Courier"
  :mail    => "Registered mail"
}

pub table dependence(dependence: Dependence) -> Str {
  :ends_with_it  => "An order ends with it"
  :finishes_term => "An order finishes its own term, then ends"
  :carries_on    => "An order carries on, and needs its own notice"
}

pub fn months(count: Int) -> Text { count.with_noun("month", "months") }

pub fn first_term(contract: Contract) -> Text {
  end = contract.first_term_end else return months(contract.first_term_months else never)
  "through {date(end.last_day)}"
}

pub fn business_days(count: Int) -> Text { count.with_noun("business day", "business days") }

pub fn length(count: Int, unit: NoticeUnit) -> Text {
  match unit {
    :days => count.with_noun("day", "days")
    :business_days => business_days(count)
    :months => months(count)
  }
}

pub fn notice(period: Notice) -> Text {
  most = period.max_length else return length(period.length, period.unit)
  "{period.length} to {length(most, period.unit)}"
}

pub fn delivery(how: Delivery) -> Text {
  "{method(how.method)}, {if how.business_days == 0 { "same day" } else { business_days(how.business_days) }}"
}

fn renewal(rule: Renewal) -> Text {
  match rule {
    :renews(count) => "Renews itself for {months(count)}"
    :expires => "Doesn't renew"
  }
}

fn fee(charge: Fee, currency: Currency) -> Text {
  if charge.amount == 0 { return "No fee" }
  "{locale.money(charge.amount, currency.code)} a {charge.per.name}"
}

// Returns what a document says on a topic, or none if it's silent.
pub fn clause(stated: Clauses, subject: Topic, currency: Currency) -> Text? {
  match subject {
    :renewal => renewal(try stated.renewal)
    :notice => notice(try stated.notice)
    :delivery => delivery(try stated.delivery)
    :address => if stated.address == "" { "Not given" } else { stated.address }
    :fee => fee(try stated.fee, currency)
    :dependence => dependence(try stated.dependence)
  }
}

pub fn lapse(why: Lapse, currency: Currency) -> Text {
  var changes = List<Text>()
  if why.became.last_day > why.chosen.last_day {
    changes.push("run to {date(why.became.last_day)} instead of {date(why.chosen.last_day)}")
  }

  if why.became.cost > why.chosen.cost {
    costs = [why.became.cost, why.chosen.cost].map(cost => locale.money(cost, currency.code))
    changes.push("cost {costs[0]} instead of {costs[1]}")
  }

  "Your choice to let it renew lapsed when a change made that term " + "{changes.join(", and ")}."
}

pub fn when_to_send(chance: Chance) -> Text {
  first = chance.send_from() else return "by {date(chance.send_by())}"
  days(first, chance.send_by())
}

pub fn dates_to_send(chance: Chance) -> Text {
  last = weekday_and_date(chance.send_by())
  first = chance.send_from() else return "by {last}"
  if first == chance.send_by() { "on {last}" } else { "from {weekday_and_date(first)} to {last}" }
}

pub fn not_yet(until: Date) -> Text { "Don't send notice before {date(until)}." }

pub fn too_narrow(window: Window) -> Text {
  "The window is too narrow: it wouldn't open until {date(window.opens)}, "
    + "after the send-by date. Send notice on {date(window.send_from)}, "
    + "and ask the supplier to confirm the last day."
}

pub const amounts_wait = "Amounts assume that you wait for each notice window to open."

pub fn risk(deadline: Deadline, risky: Span) -> Text {
  "Notice sent {days(risky.first, risky.last)} may be too late, "
    + "since stricter terms are in force until then. "
    + "It's in time if it's sent {days(add_days(risky.last, 1), deadline.send_by())}."
}

pub fn doubt(standing: Standing, why: Doubt) -> Text {
  match why {
    :before_start(sent) =>
      "The notice is dated before the contract starts: it was sent on {date(sent)}, "
        + "and the start date is {date(standing.contract().start())}. Check both dates."
    :moved(from, to) => {
      origin = if standing.papers.is_before_order(from) { "" } else { " from {date(from)}" }
      destination = if standing.never_runs() { "later" } else { "to {date(to)}" }
      "Its last day has moved{origin} {destination} since you saved the cancellation. "
        + "Saving that again accepts the new day."
    }
    :risky(deadline, risky) => risk(deadline, risky)
    :narrow(sent, opens) => "The notice sent on {date(sent)} counts, but the window is too narrow. "
      + "The supplier could call it too early, since it was sent before {date(opens)}."
    :early(sent, renews) => "The notice sent on {date(sent)} is too early for the renewal on "
      + "{date(renews)}, so it ends nothing. {second_chance(standing, renews)}"
  }
}

fn second_chance(standing: Standing, aimed_at: Date) -> Text {
  next = standing.next else return "There's no renewal left that can be stopped."
  renews = next.renewal()
  purpose = if renews == aimed_at { "" } else { ", to stop the renewal on {date(renews)}" }
  "Send it again {when_to_send(next)}{purpose}."
}

// What's wrong with an order's start, if anything.
pub fn late_start(standing: Standing) -> Text? {
  if standing.stranded_on is not none { return "Starts after its agreement ends" }
  if standing.never_runs() { "Starts after the day that was confirmed" } else { none }
}

// Returns none if the contract will go on renewing.
pub fn ending(standing: Standing) -> Text? {
  if standing.never_runs() { return late_start(standing) }

  end = try standing.ending
  verb = if standing.has_ended() { "Ended" } else { "Ends" }
  how = match end.cause {
    :expiry => "by itself"
    :cancellation => "by notice"
    :with_agreement => "with its agreement"
    :after_agreement => "after its own term"
  }

  sentence = "{verb} {how} on {date(end.last_day)}"
  if late_start(standing) is some(remark) { "{remark}. {sentence}" } else { sentence }
}

// What comes next for a contract, in a few words.
pub fn outlook(standing: Standing) -> Text {
  if ending(standing) is some(text) and standing.to_decide is none { return text }
  next = standing.next else panic("a contract has a deadline unless it's ending")
  "Send notice {when_to_send(next)}"
}
