// Converts a whole record: each entry on all of its days, and the bounds of their total.
import time { Date }
import ./chain_changes { has_same_chain, next_chain_change }
import ./quantities { Quantity }
import ./ratio { Ratio }
import ./readings { Amount, Reading }
import ./spans { End, Span }
import ./units { Units }

// The most readings and cited definitions that a record may have together.
pub const max_items = 100_000

pub data Entry { span: Span, amounts: List<Amount> }

// The least and the greatest that something may come to.
pub data Bounds { low: Ratio, high: Ratio }

// `left_out` has the positions, counting from 1, of the entries that have a refusal.
// `unit_changed` is whether the total's unit has more than one chain on the days of the others.
pub data Total { bounds: Bounds, left_out: List<Int>, unit_changed: Bool }

// `entries` has each entry's readings.
pub data ConvertedRecord { entries: List<List<Reading>>, total: Total }

pub type RecordRefusal = unknown_unit | term_too_long | too_many_items

// Whether `found` follow one another from the entry's first day up to `until`. Each is right on all
// of its days, and the next only begins when it no longer stands.
spec fn are_readings_of(
  units: Units,
  entry: Entry,
  to: Text,
  found: [Reading],
  until: End,
) -> Bool {
  found.size > 0
    and found[0].span.start == entry.span.start
    and found[found.size - 1].span.until == until
    and (every reading in found { is_always_right(units, entry, to, reading) })
    and every i in 1..found.size {
      found[i - 1].span.until == found[i].span.start
        and not readings.stands(units, entry.amounts, to, found[i].span.start, found[i - 1].outcome)
    }
}

spec fn is_always_right(units: Units, entry: Entry, to: Text, reading: Reading) -> Bool {
  every day: Date {
    if reading.span.has(day) {
      readings.is_right(units, entry.amounts, to, day, reading.outcome)
    }
  }
}

// Whether `day` belongs to an entry that isn't left out of the total.
spec fn is_counted(entries: [Entry], left_out: [Int], day: Date) -> Bool {
  any i in 0..entries.size { not left_out.has(i + 1) and entries[i].span.has(day) }
}

pub fn convert(
  units: Units,
  entries: [Entry],
  to: Text,
  limit: Size = max_items,
) -> ConvertedRecord {
  claim if succeeds {
    result.entries.size == entries.size and every i in 0..entries.size {
      are_readings_of(units, entries[i], to, result.entries[i], entries[i].span.until)
    }
  }

  // Rule 13 in NOTES.md, and that there's no false alarm.
  claim if succeeds {
    result.total.unit_changed == any day: Date {
      any other: Date {
        is_counted(entries, result.total.left_out, day)
          and is_counted(entries, result.total.left_out, other)
          and not has_same_chain(units, to, day, other)
      }
    }
  }

  claim (fails RecordRefusal.unknown_unit) == not units.contents().has(to)

  if not units.has(to) { fail RecordRefusal.unknown_unit }
  var converted = List<List<Reading>>(), room = limit
  for entry in entries { converted.push(read_entry(units, entry, to, edit room)) }
  (bounds, left_out) = bounds_of_total(converted)
  unit_changed = changes_during(units, to, counted_spans(entries, left_out))
  ConvertedRecord { entries: converted, total: Total { bounds, left_out, unit_changed } }
}

// `room` is how many more items the record may have. One entry can have far more than fit, so this
// stops as soon as it's used up.
fn read_entry(units: Units, entry: Entry, to: Text, edit room: Size) -> List<Reading> {
  claim if succeeds { are_readings_of(units, entry, to, result, entry.span.until) }
  claim never (fails RecordRefusal.unknown_unit)

  var found = List<Reading>(), rest = entry.span
  loop {
    invariant rest.until == entry.span.until
    invariant if found.last() is some(last) {
      are_readings_of(units, entry, to, found, rest.start)
        and not readings.stands(units, entry.amounts, to, rest.start, last.outcome)
    } else {
      rest.start == entry.span.start
    }

    reading = readings.first_reading(units, entry.amounts, to, rest)
    room = Size.of(room - count_items(reading)) else fail RecordRefusal.too_many_items
    if reading.outcome is :converted(sum) { check_terms(sum.quantity) }
    until = reading.span.until
    found.push(reading)
    if until == rest.until { return found }
    rest = Span { ..rest, start: until else panic("a reading ends within its span") }
  }
}

fn count_items(reading: Reading) -> Int {
  match reading.outcome {
    :converted(sum) => 1 + sum.citations.size
    :refused(_) => 1
  }
}

fn check_terms(number: Ratio) {
  if Quantity.of(number) is none { fail RecordRefusal.term_too_long }
}

// Also returns the positions of the entries that are left out.
fn bounds_of_total(entries: [List<Reading>]) -> (Bounds, List<Int>) {
  var low = ratio.zero(), high = ratio.zero(), left_out = List<Int>()
  for at, entry in entries {
    if bounds_of(entry) is some(bounds) {
      (low, high) = (low.plus(bounds.low), high.plus(bounds.high))
      check_terms(low)
      check_terms(high)
    } else {
      left_out.push(at + 1)
    }
  }

  (Bounds { low, high }, left_out)
}

// Returns none if any of the readings is a refusal.
fn bounds_of(entry: [Reading]) -> Bounds? {
  first = try quantity_of(entry[0])
  var low = copy first, high = copy first
  for reading in entry[1..] {
    quantity = try quantity_of(reading)
    if quantity.is_less_than(low) { low = quantity }
    if high.is_less_than(quantity) { high = quantity }
  }

  Bounds { low, high }
}

fn quantity_of(reading: Reading) -> read Ratio? {
  match reading.outcome {
    :converted(sum) => sum.quantity
    :refused(_) => none
  }
}

spec fn covers(counted: [Span], day: Date) -> Bool {
  any span in counted { span.has(day) }
}

fn counted_spans(entries: [Entry], left_out: [Int]) -> List<Span> {
  claim every day: Date { covers(result, day) == is_counted(entries, left_out, day) }

  var counted = List<Span>()
  for at, entry in entries {
    if not left_out.has(at + 1) { counted.push(entry.span) }
  }

  counted
}

// Whether the chain from `id` differs between any two of the spans' days. It's followed just once,
// on the earliest.
fn changes_during(units: Units, id: Text, counted: [Span]) -> Bool {
  claim result == any day: Date {
    any other: Date {
      covers(counted, day) and covers(counted, other) and not has_same_chain(units, id, day, other)
    }
  }

  earliest = counted.min_by(span => span.start) else return false
  change = next_chain_change(units, id, earliest.start) else return false
  counted.any(span => span.ends_after(change))
}
