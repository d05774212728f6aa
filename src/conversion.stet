// The route that converts a quantity as it stood on a day.
part proofs/conversion

import error
import json { Json }
import time { Date }
import server/http { Anyone, Request, Response }
import server/saved_state
import server/verbs { Verbs }
import ./chains { Connection, NoConnection, max_steps }
import ./factors
import ./quantities { Quantity }
import ./ratio { Positive, Ratio }
import ./state { State, database }
import ./units { Units, has_sound_definitions }

pub fn add_routes(edit router: http.Router<Text>) { router.read("GET /convert", convert) }

fn parse_quantity(text: Str) -> Quantity? {
  claim if result is some(quantity) { quantity.is_written_as(text) and quantity.is_lowest() }

  Quantity.of(try ratio.parse(text))
}

// Returns none if the result is too large.
fn scale(quantity: Quantity, factor: Positive) -> Quantity? {
  claim if result is some(scaled) { scaled.is_product(quantity, factor) }
  claim every exact: Quantity {
    if quantity.is_lowest()
        and factor.is_lowest()
        and exact.is_lowest()
        and exact.is_product(quantity, factor) {
      result == exact
    }
  } by {
    ratio.lowest_product_is_unique(exact, quantity.times(factor), quantity, factor)
  }

  Quantity.of(quantity.times(factor))
}

data Wanted is http.Query { quantity: Text, from: Text, to: Text, date: Date }

data ConversionView is Json {
  quantity: Text,
  unit: Text,
  date: Date,
  factor: Text,
  derived_at: Moment,
}

fn convert(_: Anyone, request: Request, wanted: Wanted) -> Response {
  // The factor is asked for by the connection between the units, on the day, that were wanted.
  claim before factors.derive(connection) {
    any chains.connect(_, from, to, day) returned found {
      found == connection and from == wanted.from and to == wanted.to and day == wanted.date
    }
  }

  // The reply has that factor, and the quantity multiplied by it.
  claim before http.json_of<ConversionView>(_, reply) {
    last factors.derive returned derived
      and parse_quantity(wanted.quantity) is some(quantity)
      and scale(quantity, derived.factor) is some(converted)
      and reply.quantity == ratio.printed(converted)
      and reply.factor == ratio.printed(derived.factor)
      and reply.unit == wanted.to
      and reply.date == wanted.date
  }

  // The route has no reasons of its own to refuse, but an unreadable quantity and too large a
  // result.
  claim if parse_quantity(wanted.quantity) is some(quantity) {
    saved_state.Database<State>.read<Connection> failed _
      or factors.derive failed _
      or (last factors.derive returned derived
        and succeeds == (scale(quantity, derived.factor) is not none))
  }

  quantity = error.check_field(
    "quantity",
    parse_quantity(wanted.quantity),
    "must be a number, such as 3, -7/2 or 0.25, whose terms have at most 5,000 digits",
  )

  connection = database.read(request, state => {
    chains.connect(state.units, wanted.from, wanted.to, wanted.date) catch reason {
      fail to_error(reason)
    }
  })

  derived = factors.derive(connection)
  converted = scale(quantity, derived.factor) else fail error.new(
    422,
    "The result would have a term of over 5,000 digits.",
    code: "too_large",
  )
  reply = ConversionView {
    quantity: "{converted}",
    unit: wanted.to,
    date: wanted.date,
    factor: "{derived.factor}",
    derived_at: derived.at,
  }

  // A browser's copy would outlive a redefinition.
  http.json_of(200, reply).header("cache-control", "no-store")
}

fn to_error(reason: NoConnection) -> error.Error {
  match reason {
    :no_such_unit => error.not_found("No unit has that id.")
    :unrelated =>
      error.new(422, "No definitions connect those units on that day.", code: "unrelated")
    :too_far =>
      error.new(422, "Over {max_steps} definitions lie between those units.", code: "too_far")
  }
}
