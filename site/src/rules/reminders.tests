import ./calendar { Calendar }
import ./clauses { Clauses, Delivery }
import ./contracts { Contract }
import ./fixtures { agreement, between, canceled, copier, date, days, document, usual }
import ./papers { Papers }
import ./standings { standing_of }

expect escaped("Smith, Jones; A\\B\nEND:VEVENT") == `Smith\, Jones\; A\\B\nEND:VEVENT`

test "a folded line fits, and unfolds to what it was" (text: Text, copies: u8) {
  line = escaped("é{text}").repeat(copies)
  expect folded(line).split_text("\r\n").list().all(part => part.size <= 75)
  expect folded(line).replace("\r\n ", "") == line
}

test "a far-off date is reminded of, and each renewal has an event of its own" {
  papers = agreement("2027-01-01", usual, months: 120)
  events = reminders_for(standing_of(papers, Calendar {}, date("2027-03-01")))
  expect events.map(it => "{it.day} {it.uid}")
    == ["2036-12-01 1-2037-01-01@renewal-register", "2037-12-01 1-2038-01-01@renewal-register"]
  expect events[0].description == "Send notice to Acme by this day, or it renews on 2037-01-01."
}

test "an event is escaped, and has alarms two weeks and two days before it" {
  event = Reminder { uid: "1@a", day: date("2027-12-01"), summary: "A, B", description: "C;\nD" }
  file = calendar_file([event], date("2027-03-01").start_of_day(), date("2027-02-28"))
  expect file.split_text("\r\n").list() == [
    "BEGIN:VCALENDAR",
    "VERSION:2.0",
    "PRODID:-//Renewal Register//EN",
    "BEGIN:VEVENT",
    "UID:1@a",
    "DTSTAMP:20270301T000000Z",
    "DTSTART;VALUE=DATE:20271201",
    `SUMMARY:A\, B`,
    `DESCRIPTION:C\;\nD Downloaded on 2027-02-28.`,
    "BEGIN:VALARM",
    "ACTION:DISPLAY",
    "TRIGGER:-P14D",
    `DESCRIPTION:A\, B`,
    "END:VALARM",
    "BEGIN:VALARM",
    "ACTION:DISPLAY",
    "TRIGGER:-P2D",
    `DESCRIPTION:A\, B`,
    "END:VALARM",
    "END:VEVENT",
    "END:VCALENDAR",
    "",
  ]
}

fn events_on(today: Str, master: Contract) -> List<Reminder> {
  reminders_for(standing_of(Papers { supplier: "Acme", master }, Calendar {}, date(today)))
}

fn days_of(events: [Reminder]) -> Text { events.map(it => "{it.day}").join(" ") }

test "a window has a second event with no alarms, even after a notice that was too early" {
  events = events_on("2027-03-01", each(copier(), canceled(copier(), "2027-03-01")))
  expect days_of(events) == "2027-06-01 2027-06-25 2028-05-30 2028-06-27"
  expect Set.of(events.map(it => copy it.uid)).size == 4
  expect events[..2].map(it => copy it.summary)
    == ["First day to cancel Copier", "Last day to cancel Copier"]
  expect events[..2].all(
    it => it.description
      == "Send notice to Acme from 2027-06-01 to 2027-06-25, and no sooner, or it renews on 2027-09-26."
  )

  files = events.map(it => calendar_file([it], date("2027-03-01").start_of_day(), it.day))
  expect files.map(file => file.contains("VALARM")) == [false, true, false, true]
}

test "a send-from date has no event once it's past, or if it's the send-by date" {
  expect days_of(events_on("2027-06-01", copier())).starts_with("2027-06-01 2027-06-25")
  expect days_of(events_on("2027-06-02", copier())).starts_with("2027-06-25")
  expect events_on("2027-06-02", copier())[0].description.contains("from 2027-06-01 to 2027-06-25")

  delivery = Delivery { method: :mail, business_days: 5 }
  events =
    events_on("2027-03-01", copier(clauses: Clauses { ..usual, notice: between(90, 95), delivery }))
  expect days_of(events) == "2027-06-17 2028-06-20"
  expect events[0].description.contains("on 2027-06-17, and no sooner")
}

test "a maximum that's about to be dropped gives later renewals no window" {
  dropped = document("Change", "2027-04-15", Clauses { notice: days(90) })
  events = events_on("2027-03-01", copier(amendments: [dropped]))
  expect days_of(events) == "2027-04-15 2027-06-25 2028-06-27"
  expect events[2].description == "Send notice to Acme by this day, or it renews on 2028-09-26."
}
