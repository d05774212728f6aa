// A slow, plain model of SPEC.md, which shares no code with the service. It has few units and days,
// so that generated edits often collide.

pub type Name = a | b | c | d
pub type Term = Int where 1 <= it <= 9

// A day of January 1700. Nothing starts on the 1st or the 5th, which are before and after it all.
pub type StartDay = Int where 2 <= it <= 4

pub data Definition { unit: Name, start: StartDay, numerator: Term, denominator: Term, of: Name }
pub type Edit = define(Definition) | withdraw(Name, StartDay) | move(Name, StartDay, StartDay)

pub fn Edit.unit(self) -> Name {
  match self {
    :define(definition) => definition.unit
    :withdraw(name, _) | :move(name, _, _) => name
  }
}

pub data Model { definitions: List<Definition> = [] }

// Makes the edit unless it's refused, and returns the status that the service should give.
pub fn Model.apply(edit self, change: Edit) -> Int {
  (unit, start) = match change {
    :define(definition) => (definition.unit, definition.start)
    :withdraw(name, day) | :move(name, day, _) => (name, day)
  }

  others = @definitions.filter(other => other.unit != unit or other.start != start)
  var next = Model { definitions: others }
  if change is :define(definition) { next.definitions.push(definition) }
  if change is not :define(_) and next == self { return 404 }
  if change is :move(_, _, new_start) {
    if next.definitions.any(other => other.unit == unit and other.start == new_start) { return 409 }
    next.definitions = @definitions.map(definition => {
      is_moved = definition.unit == unit and definition.start == start
      Definition { ..definition, start: if is_moved { new_start } else { definition.start } }
    })
  }

  for day in 1..=5 {
    if Name.all.any(name => next.size_of(name, day) is none) { return 409 }
  }

  self = next
  if change is :withdraw(_, _) { 204 } else { 200 }
}

// The unit's definitions, as the service should list them.
pub fn Model.listing(self, unit: Name) -> Text {
  definitions = @definitions
    .filter(definition => definition.unit == unit)
    .sorted_by(definition => definition.start)
  var items = List<Text>()
  for i, definition in definitions {
    until = definitions.get(i + 1).map(next => "\"1700-01-0{next.start}\"") else "null"
    factor = in_lowest_terms(definition.numerator, definition.denominator)
    days = "\"start\":\"1700-01-0{definition.start}\",\"until\":{until}"
    items.push("\{{days},\"factor\":\"{factor}\",\"unit\":\"{definition.of}\"}")
  }

  "[{items.join(",")}]"
}

// How many of `to` make one of `from`, or none if nothing says.
pub fn Model.factor(self, from: Name, to: Name, day: Int) -> Text? {
  (a, b) = (try @size_of(from, day), try @size_of(to, day))
  if a.base != b.base { return none }
  in_lowest_terms(a.numerator * b.denominator, a.denominator * b.numerator)
}

fn in_lowest_terms(above: Int, below: Int) -> Text {
  common = above.gcd(below)
  if below == common { "{above / common}" } else { "{above / common}/{below / common}" }
}

data Measure { numerator: Int, denominator: Int, base: Name }

// A unit's size in the last unit of its chain, or none if the chain has no end.
fn Model.size_of(self, unit: Name, day: Int) -> Measure? {
  var size = Measure { numerator: 1, denominator: 1, base: unit }
  for _ in Name.all {
    started =
      @definitions.filter(definition => definition.unit == size.base and definition.start <= day)
    latest = started.max_by(definition => definition.start) else return size
    size = Measure {
      numerator: size.numerator * latest.numerator,
      denominator: size.denominator * latest.denominator,
      base: latest.of,
    }
  }

  none
}

// The rest is a record's reply, which is worked out for one day at a time.

pub type Day = Int where 1 <= it <= 5
pub type Count = Int where -9 <= it <= 9

// `halves` of a unit, which none stands for one that isn't stored.
pub data Share { halves: Count, unit: Name? }

pub type Shares = List<Share> where 1 <= it.size <= 3

// A record's entry covers these two days and those between them.
pub data Entry { one_day: Day, other_day: Day, shares: Shares }

pub fn Entry.first_day(self) -> Int { min(@one_day, @other_day) }
pub fn Entry.last_day(self) -> Int { max(@one_day, @other_day) }
pub fn Share.id(self) -> Text { @unit.map(name => "{name}") else "unknown" }

data Fraction { above: Int, below: Int }

fn Fraction.plus(self, other: Fraction) -> Fraction {
  (above, below) = (@above * other.below + other.above * @below, @below * other.below)
  common = above.abs().gcd(below)
  Fraction { above: above / common, below: below / common }
}

fn Fraction.value(self) -> F64 { F64(@above) / F64(@below) }

// Its two fields in a reply, with one place.
fn Fraction.fields(self) -> Text {
  tenths = (20 * @above.abs() + @below) / (2 * @below)
  sign = if @above < 0 { "-" } else { "" }
  decimal = "{if tenths == 0 { "" } else { sign }}{tenths / 10}.{tenths % 10}"
  "\"quantity\":\"{sign}{in_lowest_terms(@above.abs(), @below)}\",\"decimal\":\"{decimal}\""
}

// The definitions from a unit to the end of its chain.
fn Model.chain(self, unit: Name, day: Int) -> List<Definition> {
  started = @definitions.filter(definition => definition.unit == unit and definition.start <= day)
  latest = started.max_by(definition => definition.start) else return []
  [latest] + @chain(latest.of, day)
}

// `grounds` is the fields whose change begins a new reading.
data Answer { sum: Fraction?, grounds: Text }

fn refusal(code: Str, share: Share) -> Answer {
  Answer { sum: none, grounds: "\"error\":\"{code}\",\"unit\":\"{share.id()}\"" }
}

fn Model.answer(self, shares: [Share], to: Name, day: Int) -> Answer {
  var sum = Fraction { above: 0, below: 1 }, used = List<Definition>()
  for share in shares {
    from = share.unit else return refusal("unknown_unit", share)
    (some(a), some(b)) = (@size_of(from, day), @size_of(to, day)) else panic("there are no loops")
    if a.base != b.base { return refusal("unrelated", share) }
    sum = sum.plus(Fraction {
      above: share.halves * a.numerator * b.denominator,
      below: 2 * a.denominator * b.numerator,
    })

    (mine, theirs) = (@chain(from, day), @chain(to, day))
    for definition in mine + theirs {
      if mine.has(definition) != theirs.has(definition) { used.push_unique(definition) }
    }
  }

  listed = used.sorted_by(definition => definition.unit.name).map(definition => {
    factor = in_lowest_terms(definition.numerator, definition.denominator)
    "\{\"id\":\"{definition.unit}\",\"start\":\"1700-01-0{definition.start}\","
      + "\"factor\":\"{factor}\",\"unit\":\"{definition.of}\"}"
  })

  Answer { sum, grounds: "\"definitions\":[{listed.join(",")}]" }
}

// The body that the service should reply with, for one place.
pub fn Model.record(self, entries: [Entry], to: Name) -> Text {
  var answered = List<Text>(), left_out = List<Text>(), chains = List<List<Definition>>()
  var low = Fraction { above: 0, below: 1 }, high = Fraction { above: 0, below: 1 }
  for at, entry in entries {
    var readings = List<Text>(), sums = List<Fraction?>(), start = entry.first_day()
    for day in entry.first_day()..=entry.last_day() {
      today = @answer(entry.shares, to, day)
      sums.push(today.sum)
      if day == entry.last_day() or @answer(entry.shares, to, day + 1).grounds != today.grounds {
        days = "\"start\":\"1700-01-0{start}\",\"until\":\"1700-01-0{day + 1}\""
        readings.push("\{{days},{today.sum.map(sum => "{sum.fields()},") else ""}{today.grounds}}")
        start = day + 1
      }
    }

    answered.push("\{\"readings\":[{readings.join(",")}]}")
    known = sums.filter_map(sum => sum).sorted_by(sum => sum.value())
    if known.size == sums.size {
      (low, high) = (low.plus(known[0]), high.plus(known[known.size - 1]))
      for day in entry.first_day()..=entry.last_day() { chains.push_unique(@chain(to, day)) }
    } else {
      left_out.push("{at + 1}")
    }
  }

  bounds = "\"low\":\{{low.fields()}},\"high\":\{{high.fields()}}"
  total = "\{{bounds},\"left_out\":[{left_out.join(",")}],\"unit_changed\":{chains.size > 1}}"
  "\{\"unit\":\"{to}\",\"entries\":[{answered.join(",")}],\"total\":{total}}"
}
