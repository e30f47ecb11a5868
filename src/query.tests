const huge = "99999999999999999999"

test "a range counts from 1 and includes both ends" {
  expect parse("3", "4-9") == Query { least: 3, start: 3, end: 9 }
  expect parse(none, each("4", "4-4", "004-4")) == Query { start: 3, end: 4 }
  expect parse(none, "9-10") == Query { start: 8, end: 10 }
}

test "a number may be of any size" {
  expect parse(huge, "1-{huge}") == Query { least: Size.largest() }
  expect parse(none, "{huge}-1{huge}") == Query { start: Size.largest() - 1 }
  expect parse(none, "1{huge}-{huge}") fails :bars
}

test "a --least or --bars that isn't a count or a forward range is refused" {
  for text in ["", "0", "00", "-1", "+1", " 1", "1.5", "1e3", "x"] {
    expect parse(text, none) fails :least
    expect parse(none, text) fails :bars
  }

  for text in ["-", "4-", "0-4", "4-0", "5-4", "10-9", "5-04", "4--5", "1-2-3", "4 - 5", "4,5"] {
    expect parse(none, text) fails :bars
  }
}
