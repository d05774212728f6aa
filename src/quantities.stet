// How large a quantity may be, in a conversion or in a record's reply.
import big { Nat }
import ./ratio { Ratio }

// The least number that has too many digits. A proof only knows a constant this large by its type.
type Bound { number: Nat }
  claim @number.value() == big.power(10, ratio.max_digits)

fn Bound.new() -> Bound { Bound { number: ratio.power_of_ten(ratio.max_digits) } }

const quantity_bound = Bound()

// A result has to be a Quantity too, or it couldn't be sent in again to be converted back.
pub type Quantity = Ratio where it.has_terms_below(quantity_bound.number)
