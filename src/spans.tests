import ./samples { date }

test "a date covers the days from its first part's first through its last part's last" {
  (text, start, until) = each(
    ("1712-09-29", "1712-09-29", "1712-09-30"),
    ("1712-12", "1712-12-01", "1713-01-01"),
    ("1824-02", "1824-02-01", "1824-03-01"),
    ("0000", "0000-01-01", "0001-01-01"),
    ("1824-09-29/1825-05", "1824-09-29", "1825-06-01"),
    ("1712-09-29/1712", "1712-09-29", "1713-01-01"),
    ("1712/1712-01-01", "1712-01-01", "1712-01-02"),
    ("1700-02/1700-02-28", "1700-02-01", "1700-03-01"),
    ("9999-12-30", "9999-12-30", "9999-12-31"),
  )
  expect parse(text) == Span { start: date(start), until: date(until) }
}

test "a span that takes in the last day of 9999 has no end" {
  expect parse(each("9999", "9999-12", "9999-12-31", "0000/9999")) is some(Span { until: none, .. })
}

test "a span with no days isn't one" {
  expect parse(each("1713/1712", "1712-09-30/1712-09-29", "1712-10/1712-09-30")) is none
}

test "anything else isn't a date" {
  expect parse(each("", "712", "17120", "+712", "-712", " 1712", "1712-", "1712-9", "١٧١٢")) is none
  expect parse(each("1700-02-29", "1712-13", "1712-00", "1712-09-31", "1712-09-29T00")) is none
  expect parse(each("/", "1712/", "/1712", "1712/13", "1712/1713/1714", "1712 / 1713")) is none
}
