expect escaped("Smith, Jones; A\\B\nEND:VEVENT") == `Smith\, Jones\; A\\B\nEND:VEVENT`

test "a folded line fits, and unfolds to what it was" (text: Text, copies: u8) {
  line = escaped("é{text}").repeat(copies)
  expect folded(line).split_text("\r\n").list().all(part => part.size <= 75)
  expect folded(line).replace("\r\n ", "") == line
}
