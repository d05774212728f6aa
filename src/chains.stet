// A unit's chain on a day is the unit that it's defined in, the unit that that one is defined in,
// and so on. This finds the definitions that connect two units, and the factor that they come to.
part proofs/chains

import json { Json }
import time { Date }
import ./history { Definition, Factor }
import ./ratio { Positive, Ratio }
import ./units { Units, has_sound_definitions }

// With `max_factor_digits`, this keeps a derived factor's terms within `ratio.max_digits`.
pub const max_steps = 100

// The definition of `id` on `day`.
pub spec fn in_force(units: Units, id: Text, day: Date) -> Definition? {
  unit = units.contents().get(id) else return none
  unit.history.in_force(day)
}

// The unit that `id` is defined in on `day`.
pub spec fn defined_in(units: Units, id: Text, day: Date) -> Text? {
  unit = units.contents().get(id) else return none
  unit.history.in_force(day)?.unit
}

// The unit that the chain from `id` has reached after this many steps, unless it ends sooner.
pub spec fn reached(units: Units, id: Text, day: Date, steps: Int) -> Text? {
  if steps <= 0 { return id }
  previous = reached(units, id, day, steps - 1) else return none
  defined_in(units, previous, day)
}

// A number of steps, which has no upper limit.
pub spec data Length { steps: Int }

pub spec fn loops_back(units: Units, id: Text, day: Date) -> Bool {
  any length: Length {
    length.steps >= 1 and reached(units, id, day, length.steps) == id
  }
}

// One of `unit` is `factor` of the next unit in its chain. `revision` is that of its history.
pub data Step { unit: Text, revision: Int, factor: Factor }

// The chains from two units, each as far as the first unit that they share.
pub data Connection is Json { from: List<Step>, to: List<Step> }

pub spec fn Connection.reverse(self) -> Connection { Connection { from: @to, to: @from } }

// Whether it has a step from the unit `id`, and so uses a definition of it.
pub spec fn Connection.uses(self, id: Text) -> Bool {
  (any step in @from { step.unit == id }) or any step in @to { step.unit == id }
}

pub type NoConnection = no_such_unit | unrelated | too_far

// Whether a step has its unit's current revision, and the factor that's in force on `day`.
spec fn is_current(units: Units, step: Step, day: Date) -> Bool {
  units.contents().get(step.unit) is some(unit)
    and step.revision == unit.history.revision
    and unit.history.in_force(day)?.factor == step.factor
}

// Whether `steps` are the start of the chain from `id` on `day`.
spec fn follows_chain(units: Units, id: Text, day: Date, steps: [Step]) -> Bool {
  every i in 0..steps.size {
    reached(units, id, day, i) == steps[i].unit and is_current(units, steps[i], day)
  }
}

// How many steps are taken along each of two chains, with no upper limit.
pub spec data Meeting { from: Int, to: Int }

// Whether those steps bring the two units' chains to the same unit.
pub spec fn meet(units: Units, from: Text, to: Text, day: Date, at: Meeting) -> Bool {
  at.from >= 0
    and at.to >= 0
    and reached(units, from, day, at.from) is not none
    and reached(units, from, day, at.from) == reached(units, to, day, at.to)
}

spec fn are_stored(units: Units, from: Text, to: Text) -> Bool {
  units.contents().has(from) and units.contents().has(to)
}

// Whether `connection` is the start of both units' chains on `day`, as far as where they first
// meet.
pub spec fn joins(units: Units, from: Text, to: Text, day: Date, connection: Connection) -> Bool {
  end = Meeting { from: connection.from.size, to: connection.to.size }
  are_stored(units, from, to)
    and follows_chain(units, from, day, connection.from)
    and follows_chain(units, to, day, connection.to)
    and meet(units, from, to, day, end)
    and end.from + end.to <= 100
    and every at: Meeting {
      if at.from <= end.from and at.to <= end.to and meet(units, from, to, day, at) {
        at.from == end.from and at.to == end.to
      }
    }
}

// Why two units can't be converted on `day`, or none if they can.
pub spec fn refusal(units: Units, from: Text, to: Text, day: Date) -> NoConnection? {
  if not are_stored(units, from, to) { return :no_such_unit }
  if any at: Meeting { meet(units, from, to, day, at) and at.from + at.to <= 100 } { return none }
  if any at: Meeting { meet(units, from, to, day, at) } { :too_far } else { :unrelated }
}

pub fn connect(units: Units, from: Text, to: Text, day: Date) -> Connection {
  // The contract: it refuses for the true reason, or else connects the units where they first meet.
  claim match refusal(units, from, to, day) {
    some(reason) => fails NoConnection(given) and given == reason
    none => succeeds and joins(units, from, to, day, result)
  }

  // No meeting within 100 definitions is sooner on either chain.
  claim every at: Meeting {
    if are_stored(units, from, to) and meet(units, from, to, day, at) and at.from + at.to <= 100 {
      succeeds and result.from.size <= at.from and result.to.size <= at.to
    }
  }

  claim if succeeds and has_sound_definitions(units) {
    are_lowest(result.from) and are_lowest(result.to)
  }

  if not units.has(from) or not units.has(to) { fail NoConnection.no_such_unit }
  first = chain_from(units, from, day)
  second = chain_from(units, to, day)
  proof chains_meet_at_their_ends(units, from, to, day, first, second)
  if first.end != second.end { fail NoConnection.unrelated }

  // The steps that the chains share would cancel out, so the factor doesn't depend on them.
  shared = count_shared(first.steps, second.steps)
  from_steps = first.steps[..first.steps.size - shared]
  to_steps = second.steps[..second.steps.size - shared]
  proof no_earlier_meeting(units, from, to, day, first, second, shared)
  if from_steps.size + to_steps.size > max_steps { fail NoConnection.too_far }
  prove meet(units, from, to, day, Meeting { from: from_steps.size, to: to_steps.size })
  Connection { from: from_steps, to: to_steps }
}

// Whether `factor` is the product of the first unit's steps, divided by that of the second's.
pub spec fn Connection.has_factor(self, factor: Ratio) -> Bool {
  factor.is_fraction(numerators(@from) * denominators(@to), denominators(@from) * numerators(@to))
    and if are_lowest(@from) and are_lowest(@to) { factor.is_lowest() }
}

pub spec fn are_lowest(steps: [Step]) -> Bool {
  every step in steps { step.factor.is_lowest() }
}

// How many of the second unit make one of the first.
pub fn Connection.factor(self) -> Positive {
  claim @has_factor(result)

  (up, down) = (product(@from), ratio.inverse(product(@to)))
  factor = up.times(down)
  proof ratio.product_is_exact(
    factor,
    up,
    numerators(@from),
    denominators(@from),
    down,
    denominators(@to),
    numerators(@to),
  )
  factor
}

// The product of the numerators of the steps' factors.
pub spec fn numerators(steps: [Step]) -> Int {
  claim result > 0

  last = steps.last() else return 1
  numerators(steps[..steps.size - 1]) * last.factor.numerator.value()
}

pub spec fn denominators(steps: [Step]) -> Int {
  claim result > 0

  last = steps.last() else return 1
  denominators(steps[..steps.size - 1]) * last.factor.denominator.value()
}

fn product(steps: [Step]) -> Positive {
  claim result.is_fraction(numerators(steps), denominators(steps))
  claim if are_lowest(steps) { result.is_lowest() }

  var total: Positive = ratio.one()
  for at, step in steps {
    // Reducing the total at each step doesn't change its value.
    invariant total.is_fraction(numerators(steps[..at]), denominators(steps[..at]))

    spec before = total
    total = total.times(step.factor)
    proof ratio.product_is_exact(
      total,
      before,
      numerators(steps[..at]),
      denominators(steps[..at]),
      step.factor,
      step.factor.numerator.value(),
      step.factor.denominator.value(),
    )
  }

  total
}

// `end` is the unit that the steps lead to, which has no definition in force.
pub data Chain { steps: List<Step>, end: Text }

pub spec fn is_whole_chain(units: Units, id: Text, day: Date, chain: Chain) -> Bool {
  follows_chain(units, id, day, chain.steps)
    and reached(units, id, day, chain.steps.size) == chain.end
    and defined_in(units, chain.end, day) is none
}

pub fn chain_from(units: Units, id: Text, day: Date) -> Chain {
  claim is_whole_chain(units, id, day, result)

  var steps = List<Step>(), current: Text = id
  while step_from(units, current, day) is some((step, next)) {
    invariant follows_chain(units, id, day, steps)
      and reached(units, id, day, steps.size) == current

    steps.push(step)
    current = next
  }

  Chain { steps, end: current }
}

// Returns the step that's in force from a unit, and the unit that it leads to.
fn step_from(units: Units, id: Text, day: Date) -> (Step, Text)? {
  claim if result is some((step, next)) {
    step.unit == id and is_current(units, step, day) and defined_in(units, id, day) == next
  }

  claim if result is none { defined_in(units, id, day) is none }

  found = units.read<(Step, Text)?>(id, unit => {
    definition = try unit.history.in_force(day)
    (Step { unit: id, revision: unit.history.revision, factor: definition.factor }, definition.unit)
  })

  found else panic("a chain only has stored units")
}

// Counts the steps at the end of both chains that are from the same units.
fn count_shared(a: [Step], b: [Step]) -> Int {
  claim 0 <= result <= min(a.size, b.size)
  claim every i in 1..=result { a[a.size - i].unit == b[b.size - i].unit }
  claim result == min(a.size, b.size) or a[a.size - 1 - result].unit != b[b.size - 1 - result].unit

  var count = 0
  while count < min(a.size, b.size) and a[a.size - 1 - count].unit == b[b.size - 1 - count].unit {
    count += 1
  }

  count
}
