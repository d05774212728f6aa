// Exporting a unit's history as a sheet.
import csv
import server/scenarios { anonymous }
import ./measures { add_measures, add_units }
import ./service { define, log_in, sheet_header, with_server }

with scenarios

test "anyone exports a unit's history as a sheet" {
  with_server(() => {
    add_measures(log_in("admin"))
    sheet = anonymous().get("/units/bushel/definitions.csv")
    expect sheet.header("content-type") == "text/csv; charset=utf-8"
    expect sheet.header("content-disposition").contains("bushel.csv")
    expect sheet.body
      == sheet_header
        + "bushel,bushel,Kent,1696-03-25,1826-01-01,64,1,pint\r\n"
        + "bushel,bushel,Kent,1826-01-01,,8,1,gallon\r\n"

    expect anonymous().get("/units/litre/definitions.csv").body == sheet_header
    expect anonymous().get("/units/peck/definitions.csv").status() == 404
  })
}

test "a spreadsheet won't run a name as a formula, or round a long factor" {
  with_server(() => {
    editor = log_in("admin")
    add_measures(editor)
    _ = editor.put("/units/pint", `{"name":"=1+1","region":"Liège, \"old\" town"}`)
    _ = define(editor, "pint", "1800-01-01", "1234567890123456789/2", "litre")
    sheet = anonymous().get("/units/pint/definitions.csv")
    expect csv.rows(sheet.body, ',')[1] == [
      "pint",
      "'=1+1",
      `Liège, "old" town`,
      "1800-01-01",
      "",
      "'1234567890123456789",
      "2",
      "litre",
    ]
  })
}

test "a spreadsheet won't turn an id into a date" {
  with_server(() => {
    editor = log_in("admin")
    add_units(editor, ["sep-1826", "mar-12"])
    _ = define(editor, "sep-1826", "1800-01-01", "2", "mar-12")
    row = csv.rows(anonymous().get("/units/sep-1826/definitions.csv").body, ',')[1]
    expect row.first() == "'sep-1826" and row.last() == "'mar-12"
  })
}
