// Finds the days on which a chain of definitions loops back to its starting unit.
import time { Date }
import ./units { Units }

const first_day = Date { year: 0, month: 1, day: 1 }

// Returns the first day on which the chain from `origin` leads back to it. A chain only changes
// when one of its units comes to be defined in another, so this goes from one such day to the next.
//
// There mustn't be a loop that leaves out `origin`, or this would follow it for ever.
pub fn first_loop(units: Units, origin: Str) -> Date? {
  var day = first_day
  loop {
    :clear_until(change) = follow_chain(units, origin, day) else return day
    day = try change
  }
}

// `clear_until` has the day on which the chain next changes, or none if it never does.
type Outcome = loops | clear_until(Date?)

fn follow_chain(units: Units, origin: Str, day: Date) -> Outcome {
  var current: Text = origin, change: Date? = none
  loop {
    link = link_from(units, current, day)
    change = earlier(change, link.until)
    current = link.unit else return :clear_until(change)
    if current == origin { return :loops }
  }
}

// The unit that another is defined in, if any, and the day on which that changes.
data Link { unit: Text?, until: Date? }

fn link_from(units: Units, id: Str, day: Date) -> Link {
  link = units.read(id, unit => {
    Link { unit: unit.history.in_force(day)?.unit, until: unit.history.next_relink(day) }
  })

  link else panic("a chain only has stored units")
}

// None stands for never.
fn earlier(a: Date?, b: Date?) -> Date? {
  first = a else return b
  second = b else return a
  if first < second { first } else { second }
}
