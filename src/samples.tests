// Values for other tests to work with.
import time { Date }
import server/store
import ./editing
import ./history { Definition }
import ./ratio { Ratio }
import ./units { Unit, Units }

pub fn date(text: Str) -> Date { Date.parse(text) else panic("that's a date") }

pub fn number(text: Str) -> Ratio { ratio.parse(text) else panic("that's a number") }

pub fn definition(start: Str, factor: Str, unit: Str) -> Definition {
  Definition { start: date(start), factor: number(factor), unit }
}

// Units that have no definitions yet.
pub fn undefined_units(ids: [Str]) -> Units {
  var made: Units = store.Table()
  for id in ids { made.insert(id, Unit { name: id, region: "Kent" }) }
  made
}

// Adds or corrects a definition, as an editor who sends no tag does.
pub fn put_definition(edit units: Units, id: Str, start: Str, factor: Str, unit: Str) {
  editing.define(edit units, id, definition(start, factor, unit), :always)
}
