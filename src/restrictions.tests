test "a stored label is stored again as it is" (label: Label) {
  expect stored_label(stored_label(label)) == stored_label(label)
}

expect stored_label(" Doña Ana ") == stored_label("DON\u{303}A ANA")
