import ./calendar { Calendar }
import ./fixtures { agreement, date, usual }
import ./standings { standing_of }

expect escaped("Smith, Jones; A\\B\nEND:VEVENT") == `Smith\, Jones\; A\\B\nEND:VEVENT`

test "a folded line fits, and unfolds to what it was" (text: Text, copies: u8) {
  line = escaped("é{text}").repeat(copies)
  expect folded(line).split_text("\r\n").list().all(part => part.size <= 75)
  expect folded(line).replace("\r\n ", "") == line
}

test "a far-off date is reminded of, and each renewal has an event of its own" {
  papers = agreement("2027-01-01", usual, months: 120)
  events = reminders_for(standing_of(papers, Calendar {}, date("2027-03-01")))
  expect events.map(it => "{it.day} {it.uid}")
    == ["2036-12-01 1-2037-01-01@renewal-register", "2037-12-01 1-2038-01-01@renewal-register"]
  expect events[0].description == "Send notice to Acme by this day, or it renews on 2037-01-01."
}

test "an event is escaped, and has alarms two weeks and two days before it" {
  event = Reminder { uid: "1@a", day: date("2027-12-01"), summary: "A, B", description: "C;\nD" }
  file = calendar_file([event], date("2027-03-01").start_of_day(), date("2027-02-28"))
  expect file.split_text("\r\n").list() == [
    "BEGIN:VCALENDAR",
    "VERSION:2.0",
    "PRODID:-//Renewal Register//EN",
    "BEGIN:VEVENT",
    "UID:1@a",
    "DTSTAMP:20270301T000000Z",
    "DTSTART;VALUE=DATE:20271201",
    `SUMMARY:A\, B`,
    `DESCRIPTION:C\;\nD Downloaded on 2027-02-28.`,
    "BEGIN:VALARM",
    "ACTION:DISPLAY",
    "TRIGGER:-P14D",
    `DESCRIPTION:A\, B`,
    "END:VALARM",
    "BEGIN:VALARM",
    "ACTION:DISPLAY",
    "TRIGGER:-P2D",
    `DESCRIPTION:A\, B`,
    "END:VALARM",
    "END:VEVENT",
    "END:VCALENDAR",
    "",
  ]
}
