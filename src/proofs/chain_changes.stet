// Why following a chain once, to its end, tells for how long it stays as it is.
part of chain_changes

// The chain from `id` doesn't come back to it in this many steps.
spec fn stays_away(units: Units, id: Text, day: Date, steps: Int) -> Bool {
  steps <= 0 or (reached(units, id, day, steps) != id and stays_away(units, id, day, steps - 1))
}

proof fn stays_away_at(units: Units, id: Text, day: Date, steps: Int, fewer: Int) {
  require stays_away(units, id, day, steps), 1 <= fewer <= steps
  claim reached(units, id, day, fewer) != id

  if fewer < steps { stays_away_at(units, id, day, steps - 1, fewer) }
}

proof fn ended_chain_has_no_loop(units: Units, id: Text, day: Date, steps: Int) {
  require steps >= 1, reached(units, id, day, steps) is none, stays_away(units, id, day, steps - 1)
  claim not loops_back(units, id, day)

  prove every length: Length {
    if length.steps >= 1 { reached(units, id, day, length.steps) != id }
  } by {
    if length.steps < steps {
      stays_away_at(units, id, day, steps - 1, length.steps)
    } else {
      steps_add(units, id, day, steps, length.steps - steps)
    }
  }
}

// The chain from `id` goes through the same units on both days, for this many steps.
spec fn runs_alike(units: Units, id: Text, day: Date, other: Date, steps: Int) -> Bool {
  steps <= 0
    or (reached(units, id, other, steps) == reached(units, id, day, steps)
      and runs_alike(units, id, day, other, steps - 1))
}

proof fn runs_alike_at(units: Units, id: Text, day: Date, other: Date, steps: Int, fewer: Int) {
  require runs_alike(units, id, day, other, steps), fewer <= steps
  claim reached(units, id, other, fewer) == reached(units, id, day, fewer)

  if 0 < fewer < steps { runs_alike_at(units, id, day, other, steps - 1, fewer) }
}

proof fn ended_chains_have_same_course(units: Units, id: Text, day: Date, other: Date, steps: Int) {
  require steps >= 1, runs_alike(units, id, day, other, steps - 1)
  require reached(units, id, day, steps) is none, reached(units, id, other, steps) is none
  claim has_same_course(units, id, day, other)

  prove every length: Length {
    reached(units, id, other, length.steps) == reached(units, id, day, length.steps)
  } by {
    if length.steps < steps {
      runs_alike_at(units, id, day, other, steps - 1, length.steps)
    } else {
      steps_add(units, id, day, steps, length.steps - steps)
      steps_add(units, id, other, steps, length.steps - steps)
    }
  }
}

// Whether the steps' units, and `end`, each have the same definition on both days, or none on both.
spec fn keep_definitions(units: Units, steps: [Step], end: Text, day: Date, other: Date) -> Bool {
  in_force(units, end, other) == in_force(units, end, day) and every step in steps {
    in_force(units, step.unit, other) == in_force(units, step.unit, day)
  }
}

// The same definitions lead through the same units.
proof fn same_chain_reaches_alike(units: Units, id: Text, day: Date, other: Date, steps: Int) {
  require has_same_chain(units, id, day, other)
  claim reached(units, id, other, steps) == reached(units, id, day, steps)
}

proof fn same_definition_at(
  units: Units,
  id: Text,
  day: Date,
  other: Date,
  chain: Chain,
  steps: Int,
) {
  require is_whole_chain(units, id, day, chain)
  require keep_definitions(units, chain.steps, chain.end, day, other)
  claim definition_at(units, id, other, steps) == definition_at(units, id, day, steps)

  chain_stays(units, id, day, other, chain.steps, chain.steps.size)
  spec size = chain.steps.size
  if steps > size {
    // Both chains have ended by then.
    prove reached(units, id, other, size) == chain.end
    prove reached(units, id, day, size + 1) is none and reached(units, id, other, size + 1) is none
    steps_add(units, id, day, size + 1, steps - size - 1)
    steps_add(units, id, other, size + 1, steps - size - 1)
  } else {
    spec at = max(steps, 0)
    spec unit = if at == size { chain.end } else { chain.steps[at].unit }
    prove reached(units, id, day, at) == unit and reached(units, id, other, at) == unit
    prove in_force(units, unit, other) == in_force(units, unit, day)
  }
}

proof fn chain_lasts_with_its_definitions(
  units: Units,
  id: Text,
  day: Date,
  other: Date,
  chain: Chain,
) {
  require is_whole_chain(units, id, day, chain)
  claim has_same_chain(units, id, day, other)
    == keep_definitions(units, chain.steps, chain.end, day, other)

  if keep_definitions(units, chain.steps, chain.end, day, other) {
    prove every length: Length {
      definition_at(units, id, other, length.steps) == definition_at(units, id, day, length.steps)
    } by {
      same_definition_at(units, id, day, other, chain, length.steps)
    }
  }

  if has_same_chain(units, id, day, other) {
    prove every i in 0..=chain.steps.size {
      if reached(units, id, day, i) is some(unit) {
        in_force(units, unit, other) == in_force(units, unit, day)
      }
    } by {
      same_chain_reaches_alike(units, id, day, other, i)
    }
  }
}
