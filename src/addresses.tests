test "case, surrounding spaces and empty pieces are ignored" {
  expect read_pasted(
    " Ann@Example.com ,\tbo@example.com;;\r\nÉva@example.com\u{a0}\rcy@example.com,\n"
  ) == ["ann@example.com", "bo@example.com", "éva@example.com", "cy@example.com"]
  expect read_pasted(each("", " \n;,")).is_empty()
}

test "a refusal names all that isn't an address, once each and as it was typed" {
  expect read_pasted("Nobody, di@example.com\na@b.org c@d.org; Nobody; e@f") fails e
    and e.message
      == "Nobody was added, since “Nobody”, “a@b.org c@d.org”, “e@f” aren't email addresses."
}
