test "opening a form and saving it changes no term" (generated: Clauses) {
  saved = Clauses { ..generated, address: generated.address.map(it => "{unicode.trim(it)}") }
  expect ClausesDraft.of(saved).read() == saved
}

test "a term that's switched off isn't saved, whatever was typed for it" {
  var draft = ClausesDraft {
    stated: [:notice, :fee],
    notice_length: 90,
    notice_unit: :months,
    amount: 5,
  }

  expect draft.read() fails Invalid { .. }
  draft.set_stated(:notice, false)
  expect draft.read() == Clauses { fee: Fee { amount: 5, per: :month } }
}

expect entered_date(Date.of(27, 3, 1), "the date") fails Invalid { .. }
