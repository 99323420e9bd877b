// What a contract costs. Fees are billed in advance, in cycles that count from its start.
import fields
import time { Date }
import ./clauses { Money, Price }
import ./papers { Papers }

// `source` is the title of the document that set the fee.
pub data Bill { key due: Date, amount: Price, is_prorated: Bool, source: Text }
pub Bill is fields.Fields

// Returns the bills that fall due from one day on, if the contract ends on `last_day`.
pub fn bills_between(papers: Papers, from: Date, last_day: Date) -> List<Bill> {
  claim every bill in result { is_fair(bill, papers, from, last_day) }

  anchor = papers.contract().anchor()
  var found = List<Bill>(), months = 0, due: Date = anchor.date
  while due <= last_day {
    fee = papers.fee(due)
    months += fee.per.months
    next_due = anchor.after(months)
    if due >= from and fee.amount > 0 {
      (used, cycle) = (time.days_between(due, last_day) + 1, time.days_between(due, next_due))
      source = papers.source(:fee, due).title
      found.push(Bill {
        due,
        amount: prorate(fee.amount, used, cycle),
        is_prorated: used < cycle,
        source,
      })
    }

    due = next_due
  }

  found
}

// Nothing is counted that's already past or comes after the end, or is more than the fee in force.
spec fn is_fair(bill: Bill, papers: Papers, from: Date, last_day: Date) -> Bool {
  fee = papers.fee(bill.due).amount
  from <= bill.due <= last_day
    and if bill.is_prorated { bill.amount <= fee } else { bill.amount == fee }
}

// A cycle that's cut short costs its share by the day, to the nearest cent.
fn prorate(amount: Price, days_used: Int, days_in_cycle: Int) -> Price {
  require days_used > 0
  claim if days_used >= days_in_cycle {
    result == amount
  } else {
    result <= amount
      and 2 * (result.units * days_in_cycle - amount.units * days_used).abs() <= days_in_cycle
  }

  if days_used >= days_in_cycle { return amount }
  Money.units((2 * amount.units * days_used + days_in_cycle) / (2 * days_in_cycle))
}

pub fn total(bills: [Bill]) -> Money { Money.units(bills.sum(bill => bill.amount.units)) }
