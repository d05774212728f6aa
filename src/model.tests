// A slow, plain model of SPEC.md, which shares no code with the service. It has few units and days,
// so that generated edits often collide.

pub type Name = a | b | c | d
pub type Term = Int where 1 <= it <= 9

// A day of January 1700. Nothing starts on the 1st or the 5th, which are before and after it all.
pub type StartDay = Int where 2 <= it <= 4

pub data Entry { unit: Name, start: StartDay, numerator: Term, denominator: Term, of: Name }
pub type Edit = define(Entry) | withdraw(Name, StartDay)

pub data Model { entries: List<Entry> = [] }

// Makes the edit unless it's refused, and returns the status that the service should give.
pub fn Model.apply(edit self, change: Edit) -> Int {
  (unit, start) = match change {
    :define(entry) => (entry.unit, entry.start)
    :withdraw(name, day) => (name, day)
  }

  var next = Model { entries: @entries.filter(entry => entry.unit != unit or entry.start != start) }
  if change is :define(entry) { next.entries.push(entry) }
  if change is :withdraw(_, _) and next == self { return 404 }
  for day in 1..=5 {
    if Name.all.any(name => next.size_of(name, day) is none) { return 409 }
  }

  self = next
  if change is :define(_) { 200 } else { 204 }
}

// The unit's definitions, as the service should list them.
pub fn Model.listing(self, unit: Name) -> Text {
  entries = @entries.filter(entry => entry.unit == unit).sorted_by(entry => entry.start)
  var items = List<Text>()
  for i, entry in entries {
    until = entries.get(i + 1).map(next => "\"1700-01-0{next.start}\"") else "null"
    factor = in_lowest_terms(entry.numerator, entry.denominator)
    days = "\"start\":\"1700-01-0{entry.start}\",\"until\":{until}"
    items.push("\{{days},\"factor\":\"{factor}\",\"unit\":\"{entry.of}\"}")
  }

  "[{items.join(",")}]"
}

// How many of `to` make one of `from`, or none if nothing says.
pub fn Model.factor(self, from: Name, to: Name, day: Int) -> Text? {
  (a, b) = (try @size_of(from, day), try @size_of(to, day))
  if a.base != b.base { return none }
  in_lowest_terms(a.numerator * b.denominator, a.denominator * b.numerator)
}

fn in_lowest_terms(above: Int, below: Int) -> Text {
  common = above.gcd(below)
  if below == common { "{above / common}" } else { "{above / common}/{below / common}" }
}

data Measure { numerator: Int, denominator: Int, base: Name }

// A unit's size in the last unit of its chain, or none if the chain has no end.
fn Model.size_of(self, unit: Name, day: Int) -> Measure? {
  var size = Measure { numerator: 1, denominator: 1, base: unit }
  for _ in Name.all {
    started = @entries.filter(entry => entry.unit == size.base and entry.start <= day)
    latest = started.max_by(entry => entry.start) else return size
    size = Measure {
      numerator: size.numerator * latest.numerator,
      denominator: size.denominator * latest.denominator,
      base: latest.of,
    }
  }

  none
}
