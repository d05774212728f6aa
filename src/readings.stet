// What some amounts come to in another unit, and for how many days that stays so.
part proofs/readings

import time { Date }
import ./chain_changes { next_course_change }
import ./chains { Connection, NoConnection, Step, denominators, numerators }
import ./history { Definition }
import ./ratio { Fraction, Ratio }
import ./spans { End, Span, earlier, is_within }
import ./units { Units }

pub data Amount { quantity: Ratio, unit: Text }

// A definition of the unit `id`.
pub data Citation { id: Text, definition: Definition }

// The amounts' sum, and the definitions that it uses, in order of id.
pub data Sum { quantity: Ratio, citations: List<Citation> }

// `at` is the position of the first amount that can't be converted.
pub data AmountRefusal { at: Size, reason: NoConnection }

pub type Outcome = converted(Sum) | refused(AmountRefusal)
pub data Reading { span: Span, outcome: Outcome }

// Returns the reading that starts on the span's first day. It ends when its definitions or its
// refusal change, or else with the span.
pub fn first_reading(units: Units, amounts: [Amount], to: Text, span: Span) -> Reading {
  claim result.span.start == span.start
  claim every day: Date {
    if result.span.has(day) { is_right(units, amounts, to, day, result.outcome) }
  }

  // It only ends early on a day that has other definitions, or another refusal.
  claim result.span.until == span.until
    or (result.span.until is some(end)
      and span.has(end)
      and not stands(units, amounts, to, end, result.outcome))

  connections = connect_all(units, amounts, to, span.start) catch refusal {
    until = end_of_refusal(units, amounts, to, span, refusal)
    return Reading { span: Span { ..span, until }, outcome: :refused(refusal) }
  }

  // While these definitions are in force, no other can change how the units are connected.
  (citations, superseded) = cite(units, defined_units(connections), span.start)
  sum = Sum { quantity: sum_amounts(amounts, connections), citations }
  prove every day: Date {
    if is_within(day, span.start, superseded) {
      explains(units, amounts, to, day, connections, sum)
    }
  } by {
    sum_stays_right(units, amounts, to, span.start, day, connections, sum)
  }

  Reading {
    span: Span { ..span, until: earlier(span.until, superseded) },
    outcome: :converted(sum),
  }
}

fn connect_all(units: Units, amounts: [Amount], to: Text, day: Date) -> List<Connection> {
  claim if succeeds { all_join(units, amounts, to, day, result) }
  claim if succeeds {
    every amount in amounts { chains.refusal(units, amount.unit, to, day) is none }
  }

  claim if fails AmountRefusal(refusal) { is_first_refusal(units, amounts, to, day, refusal) }

  var connections = List<Connection>()
  for at, amount in amounts {
    connection = chains.connect(units, amount.unit, to, day) catch reason {
      fail AmountRefusal { at, reason }
    }

    connections.push(connection)
  }

  connections
}

fn sum_amounts(amounts: [Amount], connections: [Connection]) -> Ratio {
  require connections.size == amounts.size
  claim is_exact_sum(result, amounts, connections)

  var sum = ratio.zero()
  for at, amount in amounts {
    spec before = sum
    factor = connections[at].factor()
    converted = amount.quantity.times(factor)
    sum = sum.plus(converted)
    proof adds_next(amounts, connections, at, before, factor, converted, sum)
  }

  sum
}

// The units whose definitions the connections use, in order and each once.
fn defined_units(connections: [Connection]) -> List<Text> {
  claim every id: Text { result.has(id) == is_used(connections, id) }
  claim every i in 1..result.size { result[i - 1] < result[i] }

  var ids = Set<Text>()
  for at, connection in connections {
    invariant every id: Text { ids.has(id) == is_used(connections[..at], id) }

    add_units(edit ids, connection.from)
    add_units(edit ids, connection.to)
  }

  ids.keys().sorted()
}

fn add_units(edit ids: Set<Text>, steps: [Step]) {
  claim every id: Text {
    ids.has(id) == ((old ids).has(id) or any step in steps { step.unit == id })
  }

  for step in steps { ids.add(step.unit) }
}

// Returns the units' definitions on `day`, and the first day on which one of them is superseded.
fn cite(units: Units, ids: [Text], day: Date) -> (List<Citation>, End) {
  claim result.0.size == ids.size and every i in 0..ids.size { result.0[i].id == ids[i] }
  claim is_within(day, day, result.1)
  claim every other: Date {
    if is_within(other, day, result.1) { are_in_force(units, result.0, other) }
  }

  claim if result.1 is some(end) { not are_in_force(units, result.0, end) }

  var citations = List<Citation>(), superseded: End = none
  for at, id in ids {
    invariant citations.size == at and every i in 0..at { citations[i].id == ids[i] }
    invariant is_within(day, day, superseded)
    invariant every other: Date {
      if is_within(other, day, superseded) { are_in_force(units, citations, other) }
    }

    invariant if superseded is some(end) { not are_in_force(units, citations, end) }

    (definition, next) = definition_on(units, id, day)
    citations.push(Citation { id, definition })
    superseded = earlier(superseded, next)
  }

  (citations, superseded)
}

// Returns a unit's definition on `day`, and the day on which it's superseded.
fn definition_on(units: Units, id: Text, day: Date) -> (Definition, End) {
  claim is_within(day, day, result.1)
  claim every other: Date {
    if is_within(other, day, result.1) { chains.in_force(units, id, other) == result.0 }
  }

  claim if result.1 is some(end) { chains.in_force(units, id, end) != result.0 }

  found = units.read<(Definition, End)?>(id, unit => {
    (try unit.history.in_force(day), unit.history.next_start(day))
  })

  some(some(dated)) = found else panic("a step has a definition in force")
  dated
}

// A refusal can only change on a day when one of the chains that led to it changes course, so this
// goes from one such day to the next.
fn end_of_refusal(
  units: Units,
  amounts: [Amount],
  to: Text,
  span: Span,
  refusal: AmountRefusal,
) -> End {
  proved require is_first_refusal(units, amounts, to, span.start, refusal)
  claim every day: Date {
    if is_within(day, span.start, result) { is_first_refusal(units, amounts, to, day, refusal) }
  }

  claim result == span.until
    or (result is some(end)
      and span.has(end)
      and not is_first_refusal(units, amounts, to, end, refusal))

  tried = amounts[..refusal.at + 1]
  var day = span.start
  loop {
    invariant span.has(day)
    invariant every other: Date {
      if span.start <= other <= day { is_first_refusal(units, amounts, to, other, refusal) }
    }

    day = next_day_to_retry(units, tried, to, day) else return span.until
    if not span.ends_after(day) { return span.until }
    if refusal_on(units, tried, to, day) != refusal { return day }
  }
}

fn refusal_on(units: Units, amounts: [Amount], to: Text, day: Date) -> AmountRefusal? {
  claim every refusal: AmountRefusal {
    (result == refusal) == is_first_refusal(units, amounts, to, day, refusal)
  }

  _ = connect_all(units, amounts, to, day) catch refusal { return refusal }
  none
}

// The first day after `day` on which the chain of `to` or of an amount's unit changes course. Until
// then, each amount is refused for the same reason as on `day`, or not at all.
fn next_day_to_retry(units: Units, amounts: [Amount], to: Text, day: Date) -> End {
  claim is_within(day, day, result)
  claim every other: Date {
    if is_within(other, day, result) {
      every amount in amounts {
        chains.refusal(units, amount.unit, to, other) == chains.refusal(units, amount.unit, to, day)
      }
    }
  }

  var next: End = none
  for amount in amounts {
    if units.has(amount.unit) and units.has(to) {
      next = earlier(next, next_course_change(units, amount.unit, day))
      next = earlier(next, next_course_change(units, to, day))
    }
  }

  next
}
