// Why converting to another unit and back gives the original.
part of conversion

// A quantity that's printed in a reply is read back as itself.
pub proof fn reads_back(quantity: Quantity, text: Text) {
  require quantity.is_lowest(), text == ratio.printed(quantity)
  claim if parse_quantity(text) returns read { read == quantity }

  ratio.printed_is_written(quantity)
  if ratio.parse(text) returns some(number) { ratio.lowest_is_unique(number, quantity) }
}

// Rule 3 in NOTES.md, for the steps that `convert` is claimed to take. `out` and `back` are any
// factors that `Deriver.answer` may give for a connection and for its reverse. If a quantity
// converts, then the reply's text converts back, without being too large, to that very quantity.
pub proof fn converts_back(
  units: Units,
  from: Text,
  to: Text,
  day: Date,
  there: Connection,
  out: Positive,
  back: Positive,
  quantity: Quantity,
  converted: Quantity,
  replied: Text,
) {
  require has_sound_definitions(units),
    chains.connect(units, from, to, day) returns found and found == there
  require there.has_factor(out), there.reverse().has_factor(back)
  require quantity.is_lowest(),
    scale(quantity, out) == converted,
    replied == ratio.printed(converted)
  claim chains.connect(units, to, from, day) == there.reverse()
  claim parse_quantity(replied) == converted and scale(converted, back) == quantity

  chains.connects_back(units, from, to, day)
  reads_back(converted, replied)
  chains.reverse_undoes(there, out, back, quantity, converted)
}
