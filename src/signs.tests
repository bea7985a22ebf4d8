test "a note keeps signs that a field's number isn't asked about" {
  (gap, is_doubted, kept) = each(
    (" -", true, "-"),
    (" .", true, "."),
    ("-", false, ""),
    (":-", false, ""),
    (" --", false, ""),
    ("+", false, "+"),
    (" <", false, "<"),
    (" ৳ ", false, "৳ "),
  )
  expect doubts_field(gap, is_first: false) == is_doubted and kept_by_note(gap) == kept
}
