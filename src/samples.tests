// Values for other tests to work with.
import time { Date }
import ./history { Definition }
import ./ratio { Ratio }

pub fn date(text: Str) -> Date { Date.parse(text) else panic("that's a date") }

pub fn number(text: Str) -> Ratio { ratio.parse(text) else panic("that's a number") }

pub fn definition(start: Str, factor: Str, unit: Str) -> Definition {
  Definition { start: date(start), factor: number(factor), unit }
}
