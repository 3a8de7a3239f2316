test "a stored label is stored again as it is" (label: Label) {
  expect stored_label(stored_label(label)) == stored_label(label)
}

expect stored_label(" Doña Ana ") == stored_label("DON\u{303}A ANA")

test "a student has to meet every restriction, by any one of its items" {
  asked = Restrictions { majors: ["art", "law"], counties: ["kern"], min_gpa: 3.00 }
  student = Profile { major: "law", county: "kern", gpa: 3.00 }
  expect asked.admit(student)
  expect not asked.admit(Profile { ..student, major: "art history" })
  expect not asked.admit(Profile { ..student, county: "inyo" })
  expect not asked.admit(Profile { ..student, gpa: 2.99 })
  expect not asked.admit(Profile { ..student, gpa: none })
  expect Restrictions {}.admit(Profile { ..student, gpa: none })
}
