// The units and definitions that scenes start from.
import server/scenarios { TestClient, wait }
import ./service { add_unit, convert, define }

pub fn add_units(editor: TestClient, ids: [Str]) {
  for id in ids { expect add_unit(editor, id).status() == 201 }
}

// A bushel was 64 pints until 1826, and 8 gallons from then. The pint was fixed in litres in 1800.
pub fn add_measures(editor: TestClient) {
  add_units(editor, ["bushel", "gallon", "pint", "litre"])
  expect define(editor, "bushel", "1826-01-01", "8", "gallon").status() == 200
  expect define(editor, "bushel", "1696-03-25", "64", "pint").status() == 200
  expect define(editor, "gallon", "1826-01-01", "4.54609", "litre").status() == 200
  expect define(editor, "pint", "1800-01-01", "11/20", "litre").status() == 200
}

// Adds just the litre, and a pint that grew in 1825.
pub fn add_pint(editor: TestClient) {
  add_units(editor, ["litre", "pint"])
  expect define(editor, "pint", "1600-01-01", "0.55", "litre").status() == 200
  expect define(editor, "pint", "1825-05-01", "0.568", "litre").status() == 200
}

// Adds that pint, and three larger measures that rest on it.
pub fn add_tithe_measures(editor: TestClient) {
  add_pint(editor)
  add_units(editor, ["peck", "bushel", "quarter"])
  expect define(editor, "peck", "1600-01-01", "16", "pint").status() == 200
  expect define(editor, "bushel", "1696-03-25", "4", "peck").status() == 200
  expect define(editor, "quarter", "1600-01-01", "8", "bushel").status() == 200
}

// The metre was first fixed in lignes and later the toise in metres, but here the toise is defined
// in the metre throughout.
pub fn add_french_measures(editor: TestClient) {
  add_units(editor, ["toise", "ligne", "metre"])
  expect define(editor, "ligne", "1668-01-01", "1/864", "toise").status() == 200
  expect define(editor, "toise", "1799-12-10", "27000/13853", "metre").status() == 200
  expect define(editor, "toise", "1812-02-12", "2", "metre").status() == 200
}

// Returns when the factor from bushels to litres in 1810 was worked out. It goes by way of the
// pint.
pub fn bushel_derived_at() -> Text {
  wait(1m)
  convert("1", "bushel", "litre", "1810-01-01").text_at("derived_at")
}
