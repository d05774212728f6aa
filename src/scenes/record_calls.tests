// Sends records to the service, and reads its replies as short lines of text.
import json
import server/scenarios { Reply, anonymous }

// An entry's JSON, for amounts that are written as in "3 quarter, 2 bushel".
pub fn entry(date: Str, amounts: Str) -> Text {
  items = amounts.split_text(", ").map(amount => {
    (quantity, unit) = amount.cut(' ')
    json.object().put("quantity", quantity).put("unit", unit else "").finish()
  })

  "\{\"date\":\"{date}\",\"amounts\":[{items.join(",")}]}"
}

// `places` is JSON.
pub fn convert_record(to: Str, entries: [Text], places: Str? = none) -> Reply {
  field = places.map(value => "\"places\":{value},") else ""
  anonymous().post("/convert/record", "\{\"to\":\"{to}\",{field}\"entries\":[{entries.join(",")}]}")
}

// An entry's readings, with a line for each.
pub fn readings_at(reply: Reply, position: Int) -> List<Text> {
  List.filled_by(reply.int_at("entries.{position}.readings.size"), i => {
    path = "entries.{position}.readings.{i}"
    days = "{reply.text_at("{path}.start")} {reply.json_at("{path}.until").replace("\"", "")}"
    if reply.json_at(path).contains(`"error"`) {
      return "{days}: {reply.text_at("{path}.error")} {reply.text_at("{path}.unit")}"
    }

    cited = List.filled_by(reply.int_at("{path}.definitions.size"), j => {
      definition = "{path}.definitions.{j}"
      " {reply.text_at("{definition}.id")}@{reply.text_at("{definition}.start")[..4]}"
    })

    "{days}: {number_at(reply, path)}{cited.join("")}"
  })
}

pub fn number_at(reply: Reply, path: Str) -> Text {
  "{reply.text_at("{path}.quantity")} ({reply.text_at("{path}.decimal")})"
}

pub fn total_of(reply: Reply) -> Text {
  (low, high) = (number_at(reply, "total.low"), number_at(reply, "total.high"))
  "{low} to {high} without {reply.json_at("total.left_out")}"
}
