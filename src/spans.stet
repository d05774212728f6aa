// Runs of days, which may have no end, and the days that a date in a record may mean.
import time { Date, YearMonth }

// The first day on which something no longer holds, or none if it holds to the end of 9999.
pub type End = Date?

// Whether `day` is from `start` up to but not including `end`.
pub spec fn is_within(day: Date, start: Date, end: End) -> Bool {
  start <= day and if end is some(last) { day < last }
}

pub fn earlier(a: End, b: End) -> End {
  first = a else return b
  second = b else return a
  if first < second { first } else { second }
}

// The days from `start` up to but not including `until`, of which there's at least one.
pub data Span { start: Date, until: End } where if until is some(end) { start < end }

pub spec fn Span.has(self, day: Date) -> Bool { is_within(day, @start, @until) }

// Whether it has `day` or any later one.
pub fn Span.ends_after(self, day: Date) -> Bool { day < (@until else return true) }

// Reads a day, a month or a year, or two of those joined by a slash, as in "1712-09-29/1713".
// Returns none for a span with no days.
pub fn parse(text: Str) -> Span? {
  (former, latter) = text.cut('/')
  start = (try parse_period(former)).first
  last = (try parse_period(latter else former)).last
  if last < start { return none }
  Span { start, until: last.plus_days(1) }
}

data Period { first: Date, last: Date }

fn parse_period(text: Str) -> Period? {
  if Date.parse(text) is some(day) { return Period { first: day, last: day } }
  if YearMonth.parse(text) is some(month) {
    return Period { first: month.first_day(), last: month.last_day() }
  }

  Period { first: try Date.parse("{text}-01-01"), last: try Date.parse("{text}-12-31") }
}
