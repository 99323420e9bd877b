import ./clauses { Clauses }
import ./dates { Anchor }
import ./fixtures { contract, date, days, document, monthly, usual }

fn named(name: Str, id: Int) -> Contract { contract(name, "2025-01-01", usual, id: id) }

fn two_suppliers() -> Register {
  var register = Register { agreements: [] }
  register.apply(:add_agreement("Acme", named("IT", 1)))
  register.apply(:add_agreement("Bolt", named("Power", 2)))
  register.apply(:add_order(1, named("Laptops", 3)))
  register.apply(:add_order(1, named("Phones", 4)))
  register
}

fn names_after(change: Change) -> List<Text> {
  var register = two_suppliers()
  register.apply(change)
  register.all_papers().map(papers => papers.contract().name)
}

test "removing an agreement takes its orders, and removing an order takes nothing else" {
  expect names_after(:remove(1)) == ["Power"]
  expect names_after(:remove(3)) == ["IT", "Phones", "Power"]
  expect names_after(:remove(9)) fails Missing {}
}

test "only an agreement has orders under it, and only its own" {
  expect two_suppliers().orders_under(1).map(it => it.contract().id) == [3, 4]
  expect two_suppliers().orders_under(each(2, 3, 9)).is_empty()
}

test "a correction keeps the amendments and the cancellation" {
  var register = two_suppliers()
  amendment = document("Longer notice", "2026-01-01", Clauses { notice: days(60) })
  register.apply(:update(4, :amend(amendment)))
  register.apply(:update(4, :amend(Document { ..amendment, title: "Renamed" })))
  register.apply(:update(4, :cancel(Cancellation { sent: date("2026-02-02") })))
  register.apply(:correct_order(named("Desk phones", 4)))

  order = register.agreements[0].orders[1]
  expect order.name == "Desk phones" and order.cancellation is not none
  expect order.amendments.map(it => it.title) == ["Renamed"]
  expect json.try_decode<Register>(json.encode(register)) == register
}

test "a backup is refused if two contracts, or two documents, share an id" {
  (contract_id, document_id) = (each(1, 2), each(1, 2))
  var first = named("IT", 1), second = named("Power", contract_id)
  (first.original.id, second.original.id) = (1, 3)
  second.amendments.push(Document { ..first.original, id: document_id })
  saved = Register { agreements: [Agreement { supplier: "Acme", master: first, orders: [second] }] }
  if contract_id == 2 and document_id == 2 {
    expect read_backup(json.encode(saved)) == saved
  } else {
    expect refusal(json.encode(saved)) == not_a_backup
  }
}

fn refusal(backup: Str) -> Text? {
  _ = read_backup(backup) catch e { return e.message }
  none
}

test "a backup's first term has months, or a last day within its limits, and not both" {
  (first_term, is_valid) = each(
    (`"first_term_end":{"last_day":"2025-01-01"},`, true),
    (`"first_term_end":{"last_day":"2044-12-31"},`, true),
    (`"first_term_end":{"last_day":"2024-12-31"},`, false),
    (`"first_term_end":{"last_day":"2045-01-01"},`, false),
    (`"first_term_end":{"last_day":"9999-12-31"},`, false),
    (`"first_term_end":{"last_day":"2027-02-30"},`, false),
    (`"first_term_end":{"last_day":""},`, false),
    (`"first_term_end":{"last_day":null},`, false),
    (`"first_term_end":{},`, false),
    (`"first_term_end":null,`, false),
    ("", false),
    (`"first_term_months":12,"first_term_end":{"last_day":"2025-12-31"},`, false),
  )
  master = contract("IT", "2025-01-01", usual, months: 1)
  var order = contract("Phones", "2025-01-01", usual, months: 2, id: 2)
  order.original.id = 2
  saved = Register { agreements: [Agreement { supplier: "Acme", master, orders: [order] }] }
  reason =
    refusal(json.encode(saved).replace(`"first_term_months":` + each("1,", "2,"), first_term))
  expect reason == if is_valid { none } else { bad_first_term }
}

test "a backup's other faults aren't put down to a first term" {
  (good, bad) = each(
    (`"address":"notices@acme.example",`, ""),
    (`"fee":{"amount":5.00,"per":"month"}`, ""),
    (`"orders":[`, `"orders":[1,`),
    (`"first_term_months":12`, `"first_term_months":0`),
    (`"length":30`, `"length":731`),
  )
  order = contract("Phones", "2025-02-01", Clauses { fee: monthly(5) }, id: 2)
  agreement = Agreement { supplier: "Acme", master: named("IT", 1), orders: [order] }
  backup = json.encode(Register { agreements: [agreement] })
  expect refusal(backup) is none and refusal(backup.replace(good, bad)) == not_a_backup
}

test "a backup can't move a renewal to a year that a form would refuse" {
  var master = named("IT", 1)
  master.amendments.push(Document {
    ..document("Move", "2026-01-01", Clauses {}),
    moved_renewal: Anchor { date: date("2149-12-31") },
  })

  backup = json.encode(Register { agreements: [Agreement { supplier: "Acme", master }] })
  expect refusal(backup) is none
  expect refusal(backup.replace("2149-12-31", each("1949-12-31", "2150-01-01"))) == not_a_backup
}
