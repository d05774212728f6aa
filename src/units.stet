// What a unit is.
import server/store
import ./history { History }

// Names a unit in paths and in other units' definitions, as in "winchester-bushel".
pub type UnitId = Text
  where is_unit_id(it), "must be 1 to 64 of a-z, 0-9 and -, and not begin with -"

// A unit's name or region, as people write it.
pub type Label = Text
  where not it.is_blank() and it.char_count() <= 200, "must be 1 to 200 characters"

pub data Unit { name: Label, region: Label, history: History = History() }

// Every unit, by its id.
pub type Units = store.Table<Text, Unit>

// Whether every definition refers to a stored unit, and has its factor in lowest terms.
pub spec fn has_sound_definitions(units: Units) -> Bool {
  every id: Text {
    if units.row(id) is some(unit) {
      every definition in unit.history.definitions {
        units.row(definition.unit) is not none and definition.factor.is_lowest()
      }
    }
  }
}

fn is_unit_id(text: Str) -> Bool {
  1 <= text.size <= 64
    and not text.starts_with("-")
    and text.bytes.all(byte => byte is 'a'..='z' | '0'..='9' | '-')
}

expect is_unit_id("winchester-bushel") and is_unit_id("a".repeat(64))
expect not is_unit_id(each("", "Pint", "a b", "a/b", "-a", "é")) and not is_unit_id("a".repeat(65))
