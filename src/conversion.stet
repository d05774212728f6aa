// The route that converts a quantity as it stood on a day.
import error
import json { Json }
import time { Date }
import server/http { Anyone, Request, Response }
import server/verbs { Verbs }
import ./chains { NoConnection, max_steps }
import ./factors
import ./ratio { Positive, Ratio }
import ./state { database }

pub fn add_routes(edit router: http.Router<Text>) { router.read("GET /convert", convert) }

const quantity_bound = ratio.power_of_ten(ratio.max_digits)

// A result has to be a Quantity too, or it couldn't be sent in again to be converted back.
type Quantity = Ratio where it.has_terms_below(quantity_bound)

fn parse_quantity(text: Str) -> Quantity? { Quantity.of(try ratio.parse(text)) }

// Returns none if the result is too large.
fn scale(quantity: Quantity, factor: Positive) -> Quantity? {
  claim if result is some(scaled) { scaled.is_product(quantity, factor) }

  Quantity.of(quantity.times(factor))
}

data Wanted is http.Query { quantity: Text, from: Text, to: Text, date: Date }
data Converted is Json { quantity: Text, unit: Text, date: Date, factor: Text, derived_at: Moment }

fn convert(_: Anyone, request: Request, wanted: Wanted) -> Response {
  quantity = error.check_field(
    "quantity",
    parse_quantity(wanted.quantity),
    "must be a number, such as 3, -7/2 or 0.25, whose terms have at most 5,000 digits",
  )

  connection = database.read(request, state => {
    chains.connect(state.units, wanted.from, wanted.to, wanted.date) catch reason {
      fail to_error(reason)
    }
  })

  derived = factors.derive(connection)
  converted = scale(quantity, derived.factor) else fail error.new(
    422,
    "The result would have a term of over 5,000 digits.",
    code: "too_large",
  )
  reply = Converted {
    quantity: "{converted}",
    unit: wanted.to,
    date: wanted.date,
    factor: "{derived.factor}",
    derived_at: derived.at,
  }

  // A browser's copy would outlive a redefinition.
  http.json_of(200, reply).header("cache-control", "no-store")
}

fn to_error(reason: NoConnection) -> error.Error {
  match reason {
    :no_such_unit => error.not_found("No unit has that id.")
    :unrelated =>
      error.new(422, "No definitions connect those units on that day.", code: "unrelated")
    :too_far =>
      error.new(422, "Over {max_steps} definitions lie between those units.", code: "too_far")
  }
}
