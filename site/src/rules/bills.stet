// What a contract costs. Fees are billed in advance, in cycles that count from its start.
import fields
import time { Date }
import ./clauses { Money, Price }
import ./papers { Papers }

// `source` is the title of the document that set the fee.
pub data Bill { key due: Date, amount: Price, is_prorated: Bool, source: Text }
pub Bill is fields.Fields

// Returns the bills that fall due from one day on, if the contract ends on `last_day`.
pub fn bills_between(papers: Papers, from: Date, last_day: Date) -> List<Bill> {
  spec expected = due_days(papers, papers.contract().original.effective, from, last_day)
  claim result.map(bill => bill.due) == expected
  claim every bill in result { is_priced(bill, papers, last_day) }
  claim every bill in result { is_fair(bill, papers, from, last_day) }

  anchor = papers.contract().anchor()
  var found = List<Bill>(), months = 0, due: Date = anchor.date
  while due <= last_day {
    invariant due.year * 12 + due.month == anchor.date.year * 12 + anchor.date.month + months
    invariant every bill in found { is_priced(bill, papers, last_day) }
    invariant found.map(bill => bill.due) + due_days(papers, due, from, last_day) == expected

    fee = papers.fee(due)
    months += fee.per.months
    next_due = anchor.after(months)
    prove due_after(papers, due) == next_due
    if due >= from and fee.amount > 0 {
      (used, cycle) = (time.days_between(due, last_day) + 1, time.days_between(due, next_due))
      source = papers.source(:fee, due).title
      found.push(Bill {
        due,
        amount: prorate(fee.amount, used, cycle),
        is_prorated: used < cycle,
        source,
      })

      prove cycle > 0
      prove is_priced(found[found.size - 1], papers, last_day)
    }

    due = next_due
  }

  found
}

// The next bill is a cycle later, at the start date's place in the month. This doesn't use Anchor,
// so that it can't share a mistake with the code. It's none only past the end of the calendar.
spec fn due_after(papers: Papers, due: Date) -> Date? {
  claim if result is some(next) { next.year * 12 + next.month > due.year * 12 + due.month }

  start = papers.contract().original.effective
  months = due.year * 12 + due.month - 1 + papers.fee(due).per.months
  (year, month) = (months / 12, months % 12 + 1)
  if year > 9999 { return none }

  length = time.month_length(year, month)
  means_month_end =
    papers.contract().keeps_month_end and start.day == time.month_length(start.year, start.month)
  Date { year, month, day: if means_month_end { length } else { min(start.day, length) } }
}

// The billing days from `due` on that have a fee, and are between `from` and `last_day`.
spec fn due_days(papers: Papers, due: Date, from: Date, last_day: Date) -> [Date] {
  decreases 10_001 * 12 - (due.year * 12 + due.month)

  if due > last_day { return [] }
  later = if due_after(papers, due) is some(next) {
    due_days(papers, next, from, last_day)
  } else {
    []
  }

  if due >= from and papers.fee(due).amount > 0 { [due] + later } else { later }
}

// A bill is for the days of its cycle that the contract runs, to the nearest cent, and names the
// document that set its fee.
spec fn is_priced(bill: Bill, papers: Papers, last_day: Date) -> Bool {
  next = due_after(papers, bill.due) else return false
  cycle = next.day_number() - bill.due.day_number()
  used = min(last_day.day_number() + 1 - bill.due.day_number(), cycle)
  bill.source == papers.source(:fee, bill.due).title
    and bill.is_prorated == (used < cycle)
    and 2 * (bill.amount.units * cycle - papers.fee(bill.due).amount.units * used).abs() <= cycle
}

// Nothing is counted that's already past or comes after the end, or is more than the fee in force.
spec fn is_fair(bill: Bill, papers: Papers, from: Date, last_day: Date) -> Bool {
  fee = papers.fee(bill.due).amount
  from <= bill.due <= last_day
    and if bill.is_prorated { bill.amount <= fee } else { bill.amount == fee }
}

// A cycle that's cut short costs its share by the day, to the nearest cent.
fn prorate(amount: Price, days_used: Int, days_in_cycle: Int) -> Price {
  require days_used > 0
  claim if days_used >= days_in_cycle {
    result == amount
  } else {
    result <= amount
      and 2 * (result.units * days_in_cycle - amount.units * days_used).abs() <= days_in_cycle
  }

  if days_used >= days_in_cycle { return amount }
  Money.units((2 * amount.units * days_used + days_in_cycle) / (2 * days_in_cycle))
}

pub fn total(bills: [Bill]) -> Money {
  claim result.units == bills.sum(bill => bill.amount.units)

  Money.units(bills.sum(bill => bill.amount.units))
}

// A billing cycle may straddle the sooner day, so this isn't just the bills that come after it.
pub fn added_cost(papers: Papers, sooner: Date, later: Date) -> Money {
  start = papers.contract().start()
  total(bills_between(papers, start, later)) - total(bills_between(papers, start, sooner))
}

// How much more these bills would be if every cycle were charged whole.
pub fn extra_if_whole(papers: Papers, bills: [Bill]) -> Money {
  Money.units(bills.sum(bill => papers.fee(bill.due).amount.units)) - total(bills)
}
