// Why two chains' ends tell where they meet, and why converting there and back gives the original.
part of chains

pub proof fn steps_add(units: Units, id: Text, day: Date, first: Int, second: Int) {
  require first >= 0, second >= 0
  claim reached(units, id, day, first + second)
    == if reached(units, id, day, first) is some(middle) {
      reached(units, middle, day, second)
    } else {
      none
    }

  if second > 0 { steps_add(units, id, day, first, second - 1) }
}

proof fn reaches_its_length(units: Units, id: Text, day: Date, chain: Chain, steps: Int) {
  require is_whole_chain(units, id, day, chain)
  claim (reached(units, id, day, steps) is not none) == (steps <= chain.steps.size)

  if steps > chain.steps.size + 1 { reaches_its_length(units, id, day, chain, steps - 1) }
}

// Chains that have met stay together.
proof fn stay_together(units: Units, from: Text, to: Text, day: Date, at: Meeting, more: Int) {
  require meet(units, from, to, day, at), more >= 0
  claim reached(units, from, day, at.from + more) == reached(units, to, day, at.to + more)

  if more > 0 { stay_together(units, from, to, day, at, more - 1) }
}

// Chains meet if and only if they have the same end, and then only at the same distance from it.
proof fn chains_meet_at_their_ends(
  units: Units,
  from: Text,
  to: Text,
  day: Date,
  a: Chain,
  b: Chain,
) {
  require is_whole_chain(units, from, day, a), is_whole_chain(units, to, day, b)
  claim if a.end == b.end {
    meet(units, from, to, day, Meeting { from: a.steps.size, to: b.steps.size })
  }

  claim every at: Meeting {
    if meet(units, from, to, day, at) {
      a.end == b.end and 0 <= a.steps.size - at.from == b.steps.size - at.to
    }
  } by {
    // From where they meet, the second chain goes just as far as the first has left to go.
    reaches_its_length(units, from, day, a, at.from)
    stay_together(units, from, to, day, at, a.steps.size - at.from)
  }
}

// If the chains differ just before their last `shared` steps, they haven't met before those.
proof fn no_earlier_meeting(
  units: Units,
  from: Text,
  to: Text,
  day: Date,
  a: Chain,
  b: Chain,
  shared: Int,
) {
  require is_whole_chain(units, from, day, a), is_whole_chain(units, to, day, b)
  require 0 <= shared <= min(a.steps.size, b.steps.size)
  require shared == min(a.steps.size, b.steps.size)
    or a.steps[a.steps.size - 1 - shared].unit != b.steps[b.steps.size - 1 - shared].unit
  claim every at: Meeting {
    if meet(units, from, to, day, at) {
      a.steps.size - shared <= at.from and b.steps.size - shared <= at.to
    }
  } by {
    chains_meet_at_their_ends(units, from, to, day, a, b)
    if at.from < a.steps.size - shared {
      stay_together(units, from, to, day, at, a.steps.size - 1 - shared - at.from)
    }
  }
}

// If one unit is connected to another on a day, the same steps connect the other to it.
pub proof fn connects_back(units: Units, from: Text, to: Text, day: Date) {
  claim if connect(units, from, to, day) returns there {
    connect(units, to, from, day) == there.reverse()
  }
}

// Multiplying by a connection's factor, and then by its reverse's, gives the first value again.
pub proof fn reverse_undoes(
  there: Connection,
  out: Ratio,
  back: Ratio,
  quantity: Ratio,
  converted: Ratio,
) {
  require there.has_factor(out), there.reverse().has_factor(back)
  require converted.is_product(quantity, out)
  claim quantity.is_product(converted, back)

  spec (n, d) = (quantity.numerator.value(), quantity.denominator.value())
  spec above = numerators(there.from) * denominators(there.to)
  spec below = denominators(there.from) * numerators(there.to)
  ratio.product_is_exact(converted, quantity, n, d, out, above, below)
  ratio.inverse_undoes(quantity, converted, back, above, below)
}

// `joins` and `refusal` say just what `connect` gives, which is what /convert goes by.
pub proof fn connect_agrees(units: Units, from: Text, to: Text, day: Date, connection: Connection) {
  require joins(units, from, to, day, connection)
  claim refusal(units, from, to, day) is none
  claim if connect(units, from, to, day) returns found { found == connection }
}

pub proof fn chain_stays(
  units: Units,
  id: Text,
  day: Date,
  other: Date,
  steps: [Step],
  count: Int,
) {
  require follows_chain(units, id, day, steps), 0 <= count <= steps.size
  require every step in steps {
    in_force(units, step.unit, other) == in_force(units, step.unit, day)
  }

  claim every i in 0..=count { reached(units, id, other, i) == reached(units, id, day, i) }

  if count > 0 { chain_stays(units, id, day, other, steps, count - 1) }
}

// A connection lasts for as long as the definitions that it uses, whatever happens to others.
pub proof fn still_joins(
  units: Units,
  from: Text,
  to: Text,
  day: Date,
  other: Date,
  connection: Connection,
) {
  require joins(units, from, to, day, connection)
  require every id: Text {
    if connection.uses(id) { in_force(units, id, other) == in_force(units, id, day) }
  }

  claim joins(units, from, to, other, connection)

  chain_stays(units, from, day, other, connection.from, connection.from.size)
  chain_stays(units, to, day, other, connection.to, connection.to.size)
}
