import ./clauses { Clauses, Dependence }
import ./contracts { Cancellation, Contract }
import ./fixtures { agreement, canceled, contract, date, document, monthly, usual }

fn outcome(master: Contract, order: Contract? = none) -> Text {
  ending = ending_of(Papers { supplier: "Acme", master, order }, Calendar {}) else return "goes on"
  "{ending.last_day} {ending.cause.name}"
}

fn master() -> Contract { contract("Master", "2025-01-01", usual) }

fn april_order(dependence: Dependence?) -> Contract {
  contract("Order", "2025-04-01", Clauses { fee: monthly(5), dependence })
}

test "nothing ends until someone cancels" {
  expect outcome(master()) == "goes on"
  expect outcome(master(), order: april_order(none)) == "goes on"
}

test "each order meets its agreement's end as its own clause says" {
  ended = canceled(master(), "2027-06-01")
  expect outcome(ended) == "2027-12-31 cancellation"
  expect outcome(ended, order: april_order(none)) == "2027-12-31 with_agreement"
  expect outcome(ended, order: april_order(:finishes_term)) == "2028-03-31 after_agreement"
  expect outcome(ended, order: april_order(:carries_on)) == "goes on"
}

test "an order ends at the earlier of its own end and its agreement's" {
  ended = canceled(master(), "2027-06-01")
  expect outcome(ended, order: canceled(april_order(none), "2027-01-08"))
    == "2027-03-31 cancellation"
  expect outcome(ended, order: canceled(april_order(none), "2027-06-01"))
    == "2027-12-31 with_agreement"
}

test "a last day that the supplier confirmed holds for the orders too" {
  cancellation = Cancellation { sent: date("2027-06-01"), confirmed_last_day: date("2027-07-15") }
  expect outcome(Contract { ..master(), cancellation }, order: april_order(none))
    == "2027-07-15 with_agreement"
}

test "an amendment can stop the renewals" {
  stop = document("Stop", "2027-05-01", Clauses { renewal: :expires })
  stopped = agreement("2025-01-01", usual, amendments: [stop]).master
  expect outcome(stopped) == "2027-12-31 expiry"
  expect outcome(stopped, order: april_order(none)) == "2027-12-31 with_agreement"
  expect outcome(stopped, order: april_order(:carries_on)) == "2028-03-31 expiry"
}
