// What it means for a reading to be right on a day, and why it stays right until it ends.
part of readings

// Rules 7 and 8 in NOTES.md, for one day.
pub spec fn is_right(
  units: Units,
  amounts: [Amount],
  to: Text,
  day: Date,
  outcome: Outcome,
) -> Bool {
  match outcome {
    :converted(sum) => any connections: List<Connection> {
      explains(units, amounts, to, day, connections, sum)
    }
    :refused(refusal) => is_first_refusal(units, amounts, to, day, refusal)
  }
}

// Whether the outcome's definitions are all in force on `day`, or its refusal is that day's.
pub spec fn stands(units: Units, amounts: [Amount], to: Text, day: Date, outcome: Outcome) -> Bool {
  match outcome {
    :converted(sum) => are_in_force(units, sum.citations, day)
    :refused(refusal) => is_first_refusal(units, amounts, to, day, refusal)
  }
}

// Whether `connections` are the amounts' on `day`, and `sum` has their sum and just their
// definitions.
spec fn explains(
  units: Units,
  amounts: [Amount],
  to: Text,
  day: Date,
  connections: [Connection],
  sum: Sum,
) -> Bool {
  all_join(units, amounts, to, day, connections)
    and is_exact_sum(sum.quantity, amounts, connections)
    and are_in_force(units, sum.citations, day)
    and (every id: Text { is_cited(sum.citations, id) == is_used(connections, id) })
    and every i in 1..sum.citations.size { sum.citations[i - 1].id < sum.citations[i].id }
}

spec fn all_join(
  units: Units,
  amounts: [Amount],
  to: Text,
  day: Date,
  connections: [Connection],
) -> Bool {
  connections.size == amounts.size and every i in 0..amounts.size {
    chains.joins(units, amounts[i].unit, to, day, connections[i])
  }
}

spec fn is_first_refusal(
  units: Units,
  amounts: [Amount],
  to: Text,
  day: Date,
  refusal: AmountRefusal,
) -> Bool {
  refusal.at < amounts.size
    and chains.refusal(units, amounts[refusal.at].unit, to, day) == refusal.reason
    and every i in 0..refusal.at { chains.refusal(units, amounts[i].unit, to, day) is none }
}

spec fn are_in_force(units: Units, citations: [Citation], day: Date) -> Bool {
  every citation in citations {
    chains.in_force(units, citation.id, day) == citation.definition
  }
}

spec fn is_cited(citations: [Citation], id: Text) -> Bool {
  any citation in citations { citation.id == id }
}

spec fn is_used(connections: [Connection], id: Text) -> Bool {
  any connection in connections { connection.uses(id) }
}

spec fn is_exact_sum(sum: Ratio, amounts: [Amount], connections: [Connection]) -> Bool {
  exact = exact_sum(amounts, connections, amounts.size)
  sum.is_fraction(exact.above, exact.below)
}

// The sum of the first `count` amounts, each multiplied by its connection's factor.
spec fn exact_sum(amounts: [Amount], connections: [Connection], count: Int) -> Fraction {
  if count <= 0 or count > amounts.size or count > connections.size {
    return Fraction { above: 0, below: 1 }
  }

  before = exact_sum(amounts, connections, count - 1)
  last = exact_product(amounts[count - 1].quantity, connections[count - 1])
  Fraction {
    above: before.above * last.below + last.above * before.below,
    below: before.below * last.below,
  }
}

spec fn exact_product(quantity: Ratio, connection: Connection) -> Fraction {
  Connection { from, to } = connection
  Fraction {
    above: quantity.numerator.value() * (numerators(from) * denominators(to)),
    below: quantity.denominator.value() * (denominators(from) * numerators(to)),
  }
}

// Adding an amount to the sum of those before it gives the next exact sum.
proof fn adds_next(
  amounts: [Amount],
  connections: [Connection],
  at: Int,
  before: Ratio,
  factor: Ratio,
  converted: Ratio,
  sum: Ratio,
) {
  require 0 <= at < amounts.size, connections.size == amounts.size

  spec (done, next) = (exact_sum(amounts, connections, at), exact_sum(amounts, connections, at + 1))

  require before.is_fraction(done.above, done.below), connections[at].has_factor(factor)
  require converted.is_product(amounts[at].quantity, factor), sum.is_sum(before, converted)

  claim sum.is_fraction(next.above, next.below)

  spec (quantity, from, to) = (amounts[at].quantity, connections[at].from, connections[at].to)
  ratio.product_is_exact(
    converted,
    quantity,
    quantity.numerator.value(),
    quantity.denominator.value(),
    factor,
    numerators(from) * denominators(to),
    denominators(from) * numerators(to),
  )

  // Both operands are exact, so their sum is.
  spec last = exact_product(quantity, connections[at])
  ratio.sum_is_exact(sum, before, done.above, done.below, converted, last.above, last.below)
}

// A sum is right on any day on which its definitions are all in force.
proof fn sum_stays_right(
  units: Units,
  amounts: [Amount],
  to: Text,
  day: Date,
  other: Date,
  connections: List<Connection>,
  sum: Sum,
) {
  require explains(units, amounts, to, day, connections, sum)
  require are_in_force(units, sum.citations, other)
  claim explains(units, amounts, to, other, connections, sum)

  prove every i in 0..amounts.size {
    chains.joins(units, amounts[i].unit, to, other, connections[i])
  } by {
    chains.still_joins(units, amounts[i].unit, to, day, other, connections[i])
  }
}
