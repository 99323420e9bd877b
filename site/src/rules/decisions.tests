import ./fixtures { agreement, date, usual }

test "an older register's choice is dropped if there's no renewal on its day" {
  var papers = agreement("2026-04-15", usual)
  papers.master.kept_renewal = date(each("0001-01-01", "2026-04-15", "2027-04-16", "9999-12-31"))
  expect reviewed(papers, Calendar {}) == agreement("2026-04-15", usual).master
}
