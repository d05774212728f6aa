// Finds the definitions that connect two units on a day, and the factor that they come to.
import json { Json }
import time { Date }
import ./history { Factor }
import ./ratio { Positive }
import ./units { Units }

// With `max_factor_digits`, this keeps a derived factor's terms within `ratio.max_digits`.
pub const max_steps = 100

// One of `unit` is `factor` of the next unit in its chain. `revision` is that of its history.
pub data Step { unit: Text, revision: Int, factor: Factor }

// The chains from two units, each as far as the first unit that they share.
pub data Connection is Json { from: List<Step>, to: List<Step> }

pub type NoConnection = no_such_unit | unrelated | too_far

pub fn connect(units: Units, from: Str, to: Str, day: Date) -> Connection {
  if not units.has(from) or not units.has(to) { fail NoConnection.no_such_unit }
  first = chain_from(units, from, day)
  second = chain_from(units, to, day)
  if first.end != second.end { fail NoConnection.unrelated }

  // The steps that the chains share would cancel out, so the factor doesn't depend on them.
  shared = count_shared(first.steps, second.steps)
  from_steps = first.steps[..first.steps.size - shared]
  to_steps = second.steps[..second.steps.size - shared]
  if from_steps.size + to_steps.size > max_steps { fail NoConnection.too_far }
  Connection { from: from_steps, to: to_steps }
}

// How many of the second unit make one of the first.
pub fn Connection.factor(self) -> Positive { product(@from).times(ratio.inverse(product(@to))) }

fn product(steps: [Step]) -> Positive {
  var total: Positive = ratio.one()
  for step in steps { total = total.times(step.factor) }
  total
}

// `end` is the unit that the steps lead to, which has no definition in force.
data Chain { steps: List<Step>, end: Text }

fn chain_from(units: Units, id: Str, day: Date) -> Chain {
  var steps = List<Step>(), current: Text = id
  while step_from(units, current, day) is some((step, next)) {
    steps.push(step)
    current = next
  }

  Chain { steps, end: current }
}

// Returns the step that's in force from a unit, and the unit that it leads to.
fn step_from(units: Units, id: Str, day: Date) -> (Step, Text)? {
  found = units.read<(Step, Text)?>(id, unit => {
    definition = try unit.history.in_force(day)
    (Step { unit: id, revision: unit.history.revision, factor: definition.factor }, definition.unit)
  })

  found else panic("a chain only has stored units")
}

// Counts the steps at the end of both chains that are from the same units.
fn count_shared(a: [Step], b: [Step]) -> Int {
  var count = 0
  while count < min(a.size, b.size) and a[a.size - 1 - count].unit == b[b.size - 1 - count].unit {
    count += 1
  }

  count
}
