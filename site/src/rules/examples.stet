// The contracts that a first visit shows. They're dated from today, so that something is always
// due.
import time { Date }
import ./clauses { Clauses, Delivery, Fee, Months, Notice }
import ./contracts { Agreement, Cancellation, Contract, Document }
import ./dates { add_days, add_months }
import ./register { Register }

pub fn example_register(today: Date) -> Register {
  var agreements: List<Agreement> = [
    it_services(today),
    alarm(today),
    copier(today),
    payroll(today),
    cleaning(today),
    water(today),
  ]
  for edit agreement in agreements { agreement.is_example = true }
  Register { agreements }
}

fn signed(
  id: Int,
  name: Str,
  title: Str,
  start: Date,
  months: Months,
  clauses: Clauses,
) -> Contract {
  Contract {
    id,
    name,
    original: Document { id, title, effective: start, clauses },
    first_term_months: months,
  }
}

fn amend(edit contract: Contract, title: Str, months_in: Int, clauses: Clauses) {
  effective = add_months(contract.start(), months_in)
  contract.amendments.push(Document {
    id: contract.id * 100 + months_in,
    title,
    effective,
    clauses,
  })
}

// Returns the start of a contract that will be `months` old in so many days.
fn started(today: Date, months: Int, in_days: Int) -> Date {
  add_months(add_days(today, in_days), -months)
}

const usual = Clauses {
  renewal: :renews(12),
  notice: Notice { length: 30, unit: :days },
  delivery: Delivery { method: :email, business_days: 1 },
  dependence: :ends_with_it,
}

fn it_services(today: Date) -> Agreement {
  start = started(today, 36, 80)
  var master = signed(1, "Managed IT services", "Master services agreement", start, 24, Clauses {
    ..usual,
    address: "Contracts Desk, 400 Harbor Way, Oakland CA 94607",
    fee: Fee { amount: 1200, per: :month },
  })

  amend(edit master, "Amendment 1", 14, Clauses {
    notice: Notice { length: 60, unit: :days },
    delivery: Delivery { method: :mail, business_days: 3 },
  })

  amend(edit master, "Amendment 2", 24, Clauses { fee: Fee { amount: 1350, per: :month } })

  backup = Clauses { fee: Fee { amount: 240, per: :month } }
  phones = Clauses { fee: Fee { amount: 540, per: :quarter }, dependence: :finishes_term }
  laptops = Clauses {
    fee: Fee { amount: 615, per: :month },
    notice: Notice { length: 90, unit: :days },
    dependence: :carries_on,
  }

  Agreement {
    supplier: "Brightline IT",
    master,
    orders: [
      signed(2, "Cloud backup", "Order form 101", add_months(start, 6).with_day(1), 12, backup),
      signed(3, "Desk phones", "Order form 102", add_months(start, 16).with_day(15), 12, phones),
      signed(4, "Laptop lease", "Order form 103", add_months(start, 21).with_day(1), 24, laptops),
    ],
  }
}

fn alarm(today: Date) -> Agreement {
  master = signed(
    5,
    "Alarm monitoring",
    "Monitoring contract",
    started(today, 24, 45),
    12,
    Clauses {
      ..usual,
      notice: Notice { length: 25, unit: :business_days },
      address: "accounts@sentry.example",
      fee: Fee { amount: 780, per: :year },
    },
  )

  Agreement { supplier: "Sentry Security", master }
}

fn copier(today: Date) -> Agreement {
  master = signed(6, "Copier lease", "Equipment lease", started(today, 36, 60), 36, Clauses {
    ..usual,
    notice: Notice { length: 3, unit: :months, max_length: 4 },
    delivery: Delivery { method: :courier, business_days: 2 },
    address: "Lease Administration, 18 Foundry Road, Dayton OH 45402",
    fee: Fee { amount: 870, per: :quarter },
  })

  Agreement { supplier: "Apex Office Systems", master }
}

fn payroll(today: Date) -> Agreement {
  var master = signed(
    7,
    "Payroll software",
    "Subscription terms",
    started(today, 24, 300),
    12,
    Clauses { ..usual, address: "billing@ledgerly.example", fee: Fee { amount: 189, per: :month } },
  )

  amend(edit master, "Price change letter", 18, Clauses { fee: Fee { amount: 215, per: :month } })
  Agreement { supplier: "Ledgerly", master }
}

fn cleaning(today: Date) -> Agreement {
  start = Date { year: today.year - 2, month: 1, day: 31 }
  master = signed(8, "Office cleaning", "Service agreement", start, 6, Clauses {
    ..usual,
    renewal: :renews(1),
    notice: Notice { length: 14, unit: :days },
    address: "hello@fernandpine.example",
    fee: Fee { amount: 960, per: :month },
  })

  Agreement { supplier: "Fern & Pine", master }
}

fn water(today: Date) -> Agreement {
  var master = signed(9, "Water coolers", "Rental agreement", started(today, 24, 130), 12, Clauses {
    ..usual,
    address: "care@clearspring.example",
    fee: Fee { amount: 64.5, per: :month },
  })

  master.cancellation = Cancellation { sent: add_days(today, -12) }
  Agreement { supplier: "Clearspring", master }
}
