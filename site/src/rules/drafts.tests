import ./fixtures { contract, date, document, through, usual }
import ./model { Model }

test "opening a form and saving it changes no term" (generated: Clauses) {
  saved = Clauses { ..generated, address: generated.address.map(it => "{unicode.trim(it)}") }
  expect ClausesDraft.of(saved).read() == saved
}

test "a term that's switched off isn't saved, whatever was typed for it" {
  var draft = ClausesDraft {
    stated: [:notice, :fee],
    notice_length: 90,
    notice_unit: :months,
    amount: 5,
  }

  expect draft.read() fails Invalid { .. }
  draft.set_stated(:notice, false)
  expect draft.read() == Clauses { fee: Fee { amount: 5, per: :month } }
}

expect entered_date(Date.of(27, 3, 1), "the date") fails Invalid { .. }

test "opening a contract's form and saving it changes nothing" (
  start: dates.EnteredAnchor,
  months: Months,
) {
  var saved = contract("Lease", "{start.date}", usual, months: months)
  saved.original = Document { ..saved.original, id: saved.id, title: "Signed copy" }
  saved.keeps_month_end = start.keeps_month_end
  expect ContractDraft.of(saved).read(saved.id, "agreement", saved) == saved

  last_day = dates.add_days(start.after(months), -1)
  saved = through(saved, "{last_day}", keeps_month_end: each(true, false))
  expect ContractDraft.of(saved).read(saved.id, "agreement", saved) == saved
}

test "a first term can end as late as 240 months would, as the start was meant" {
  (start, keeps_month_end, latest, too_late) = each(
    ("2026-10-10", true, "2046-10-09", "2046-10-10"),
    ("2080-02-29", true, "2100-02-27", "2100-02-28"),
    ("2100-02-28", true, "2120-02-28", "2120-02-29"),
    ("2100-02-28", false, "2120-02-27", "2120-02-28"),
    ("2149-12-31", true, "2169-12-30", "2169-12-31"),
  )
  var draft = ContractDraft.of(through(contract("Lease", start, usual), start))
  draft.answer_for_start(keeps_month_end)
  draft.first_term_months = none
  draft.last_day = date(latest)
  expect draft.read(1, "agreement", none).first_term_end?.last_day == date(latest)
  for refused in [too_late, "0000-01-01", "9999-12-31"] {
    draft.last_day = date(refused)
    expect draft.read(1, "agreement", none) fails Invalid { .. }
  }
}

test "opening an amendment's form and saving it changes nothing" {
  moved = Anchor { date: date("2027-04-30"), keeps_month_end: each(true, false) }
  var saved = document("Side letter", "2027-04-29", Clauses { address: "New" })
  if each(true, false) { saved.moved_renewal = moved }
  expect AmendmentDraft.of(saved, usual).read(saved.id, saved.effective) == saved
}

test "a confirmed last day can be the contract's first, but no earlier" {
  (start, today) = (date("2027-01-01"), date("2027-03-01"))
  draft = CancellationDraft { sent: today, confirmed_last_day: start }
  expect draft.read(start, today) == Cancellation { sent: today, confirmed_last_day: start }
  expect draft.read(date("2027-01-02"), today) fails Invalid { .. }
}

test "a hundred days can repeat every year, and none can be added twice" {
  var existing = Calendar {}
  for day in 0..=100 {
    first = dates.add_days(date("2027-01-01"), day)
    draft = ClosureDraft { name: "Feast", first, is_yearly: true }
    if day < 100 { existing.closures.push(draft.read(existing)) }
    expect draft.read(existing) fails Invalid { .. }
  }

  expect existing.holiday_on(date("2030-04-10")) == "Feast"
}

// A first term that starts near the end of a month.
data LateTerm { month: MonthCount, day: LateDay, months: MonthCount, keeps_month_end: Bool }
type MonthCount = Int where 1 <= it <= 24
type LateDay = Int where 28 <= it <= 31

fn LateTerm.in_months(self) -> Contract {
  start = dates.add_months(date("2026-12-01"), @month).with_day(@day)
  signed = contract("Lease", "{start}", Clauses { ..usual, renewal: :renews(1) }, months: @months)
  Contract { ..signed, keeps_month_end: @keeps_month_end }
}

fn renewals(master: Contract) -> List<Date> {
  Model { master, order: none, calendar: Calendar {} }.terms()[..14].map(it => it.renewal)
}

test "a switch to the same last day keeps the renewals if it can, and makes none later" (
  term: LateTerm,
) {
  saved = term.in_months()
  before = renewals(saved)
  last_day = dates.add_days(before[0], -1)
  draft = ContractDraft { ..ContractDraft.of(saved), term_form: :by_last_day, last_day }
  after = renewals(draft.read(saved.id, "agreement", saved))
  for answer in [true, false] {
    if renewals(through(saved, "{last_day}", keeps_month_end: answer)) == before {
      expect after == before
    }
  }

  for at, renewal in after { expect renewal <= before[at] }
}

test "a switch to the same months keeps the renewals if it can" (
  term: LateTerm,
  bills_do: Bool,
  renewals_do: Bool,
) {
  signed = term.in_months()
  last_day = dates.add_days(renewals(signed)[0], -1)
  saved = through(
    Contract { ..signed, keeps_month_end: bills_do },
    "{last_day}",
    keeps_month_end: renewals_do,
  )
  draft = ContractDraft {
    ..ContractDraft.of(saved),
    term_form: :in_months,
    first_term_months: term.months,
  }

  if renewals(signed) == renewals(saved) {
    expect renewals(draft.read(saved.id, "agreement", saved)) == renewals(saved)
  }
}

test "an answer about the start outlasts a switch, unless the contract was saved with a last day" {
  signed = contract("Lease", "2026-04-30", usual)
  (opened, is_shared) = each(
    (ContractDraft { start: signed.start(), clauses: ClausesDraft {} }, true),
    (ContractDraft.of(signed), true),
    (ContractDraft.of(through(signed, "2027-04-29")), false),
  )
  (asked_in, other) = each((TermForm.in_months, TermForm.by_last_day), (:by_last_day, :in_months))
  var draft = ContractDraft { ..opened, term_form: asked_in }
  draft.answer_for_start(false)
  draft.term_form = other
  expect draft.start_keeps_month_end() == not is_shared
  draft.term_form = asked_in
  expect not draft.start_keeps_month_end()
}
