// What some amounts come to in another unit, and for how many days that stays so.
import time { Date }
import ./chains { Connection, NoConnection }
import ./history { Definition }
import ./loops { earlier }
import ./ratio { Ratio }
import ./spans { Span }
import ./units { Units }

pub data Amount { quantity: Ratio, unit: Text }

// A definition of the unit `id`.
pub data Citation { id: Text, definition: Definition }

// The amounts' sum, and the definitions that it uses, in order of id.
pub data Sum { quantity: Ratio, citations: List<Citation> }

// `at` is the position of the first amount that can't be converted.
pub data Refusal { at: Size, reason: NoConnection }

pub type Outcome = converted(Sum) | refused(Refusal)
pub data Reading { span: Span, outcome: Outcome }

// Returns the reading that starts on the span's first day. It ends when its definitions or its
// refusal change, or else with the span.
pub fn first_reading(units: Units, amounts: [Amount], to: Text, span: Span) -> Reading {
  connections = connect_all(units, amounts, to, span.start) catch refusal {
    until = end_of_refusal(units, amounts, to, span, refusal)
    return Reading { span: Span { ..span, until }, outcome: :refused(refusal) }
  }

  // While these definitions are in force, no other can change how the units are connected.
  (citations, superseded) = cite(units, defined_units(connections), span.start)
  Reading {
    span: Span { ..span, until: earlier(span.until, superseded) },
    outcome: :converted(Sum { quantity: add_up(amounts, connections), citations }),
  }
}

fn connect_all(units: Units, amounts: [Amount], to: Text, day: Date) -> List<Connection> {
  var connections = List<Connection>()
  for at, amount in amounts {
    connection = chains.connect(units, amount.unit, to, day) catch reason {
      fail Refusal { at, reason }
    }

    connections.push(connection)
  }

  connections
}

fn add_up(amounts: [Amount], connections: [Connection]) -> Ratio {
  var sum = ratio.zero()
  for at, amount in amounts {
    sum = sum.plus(amount.quantity.times(connections[at].factor()))
  }

  sum
}

// The units whose definitions the connections use, in order and each once.
fn defined_units(connections: [Connection]) -> List<Text> {
  var ids = Set<Text>()
  for connection in connections {
    for step in connection.from { ids.add(step.unit) }
    for step in connection.to { ids.add(step.unit) }
  }

  ids.keys().sorted()
}

// Returns the units' definitions on `day`, and the first day on which one of them is superseded.
fn cite(units: Units, ids: [Text], day: Date) -> (List<Citation>, Date?) {
  var citations = List<Citation>(), superseded: Date? = none
  for id in ids {
    found = units.read<(Definition, Date?)?>(id, unit => {
      (try unit.history.in_force(day), unit.history.next_start(day))
    })

    some(some((definition, next))) = found else panic("a step has a definition in force")
    citations.push(Citation { id, definition })
    superseded = earlier(superseded, next)
  }

  (citations, superseded)
}

// A refusal can only change on a day when one of the chains that led to it changes course, so this
// goes from one such day to the next.
fn end_of_refusal(
  units: Units,
  amounts: [Amount],
  to: Text,
  span: Span,
  refusal: Refusal,
) -> Date? {
  tried = amounts[..refusal.at + 1]
  var day = span.start
  loop {
    day = next_relink(units, tried, to, day) else return span.until
    if span.until is some(end) and end <= day { return end }
    if refusal_on(units, tried, to, day) != refusal { return day }
  }
}

fn refusal_on(units: Units, amounts: [Amount], to: Text, day: Date) -> Refusal? {
  _ = connect_all(units, amounts, to, day) catch refusal { return refusal }
  none
}

// The first day after `day` on which one of the chains that connect the amounts changes course.
fn next_relink(units: Units, amounts: [Amount], to: Text, day: Date) -> Date? {
  var next: Date? = none
  for amount in amounts {
    next = earlier(next, chains.next_relink(units, amount.unit, to, day))
  }

  next
}
