// The route that exports a unit's dated history as a sheet.
import csv
import error
import server/http { Anyone, Response }
import server/sheets
import server/verbs { Verbs }
import ./state { database }
import ./units { Unit }

pub fn add_routes(edit router: http.Router<Text>) {
  router.read("GET /units/:id/definitions.csv", download)
}

fn download(_: Anyone, id: Str) -> Response {
  sheets.download("{id}.csv", history_sheet(id, error.found(database.state().units.get(id))))
}

// A factor takes two columns, since a spreadsheet would read 3/4 as a date. They're :codes so that
// it doesn't round a long number, and ids are so that it doesn't read mar-12 as a date.
table Column  | format: csv.ColumnFormat {
  id          | :codes
  unit_name   | :words
  region      | :words
  start       | :general
  until       | :general
  numerator   | :codes
  denominator | :codes
  unit        | :codes
}

fn history_sheet(id: Str, unit: Unit) -> csv.Writer {
  var sheet = csv.Writer.for_people(',', Column.all.map(column => column.format))
  sheet.write_row(Column.all.map(column => "{column.name}"))
  for definition in unit.history.definitions {
    until = unit.history.next_start(definition.start)
    sheet.write_row(Column.all.map(column => match column {
      :id => id
      :unit_name => unit.name
      :region => unit.region
      :start => "{definition.start}"
      :until => until.map(day => "{day}") else ""
      :numerator => "{definition.factor.numerator}"
      :denominator => "{definition.factor.denominator}"
      :unit => definition.unit
    }))
  }

  sheet
}
