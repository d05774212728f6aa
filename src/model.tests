// A slow, plain model of SPEC.md, which shares no code with the service. It has few units and days,
// so that generated edits often collide.

pub type Name = a | b | c | d
pub type Term = Int where 1 <= it <= 9

// A day of January 1700. Nothing starts on the 1st or the 5th, which are before and after it all.
pub type StartDay = Int where 2 <= it <= 4

pub data Entry { unit: Name, start: StartDay, numerator: Term, denominator: Term, of: Name }
pub type Edit = define(Entry) | withdraw(Name, StartDay) | move(Name, StartDay, StartDay)

pub fn Edit.unit(self) -> Name {
  match self {
    :define(entry) => entry.unit
    :withdraw(name, _) | :move(name, _, _) => name
  }
}

pub data Model { entries: List<Entry> = [] }

// Makes the edit unless it's refused, and returns the status that the service should give.
pub fn Model.apply(edit self, change: Edit) -> Int {
  (unit, start) = match change {
    :define(entry) => (entry.unit, entry.start)
    :withdraw(name, day) | :move(name, day, _) => (name, day)
  }

  var next = Model { entries: @entries.filter(entry => entry.unit != unit or entry.start != start) }
  if change is :define(entry) { next.entries.push(entry) }
  if change is not :define(_) and next == self { return 404 }
  if change is :move(_, _, new_start) {
    if next.entries.any(entry => entry.unit == unit and entry.start == new_start) { return 409 }
    next.entries = @entries.map(entry => {
      is_moved = entry.unit == unit and entry.start == start
      Entry { ..entry, start: if is_moved { new_start } else { entry.start } }
    })
  }

  for day in 1..=5 {
    if Name.all.any(name => next.size_of(name, day) is none) { return 409 }
  }

  self = next
  if change is :withdraw(_, _) { 204 } else { 200 }
}

// The unit's definitions, as the service should list them.
pub fn Model.listing(self, unit: Name) -> Text {
  entries = @entries.filter(entry => entry.unit == unit).sorted_by(entry => entry.start)
  var items = List<Text>()
  for i, entry in entries {
    until = entries.get(i + 1).map(next => "\"1700-01-0{next.start}\"") else "null"
    factor = in_lowest_terms(entry.numerator, entry.denominator)
    days = "\"start\":\"1700-01-0{entry.start}\",\"until\":{until}"
    items.push("\{{days},\"factor\":\"{factor}\",\"unit\":\"{entry.of}\"}")
  }

  "[{items.join(",")}]"
}

// How many of `to` make one of `from`, or none if nothing says.
pub fn Model.factor(self, from: Name, to: Name, day: Int) -> Text? {
  (a, b) = (try @size_of(from, day), try @size_of(to, day))
  if a.base != b.base { return none }
  in_lowest_terms(a.numerator * b.denominator, a.denominator * b.numerator)
}

fn in_lowest_terms(above: Int, below: Int) -> Text {
  common = above.gcd(below)
  if below == common { "{above / common}" } else { "{above / common}/{below / common}" }
}

data Measure { numerator: Int, denominator: Int, base: Name }

// A unit's size in the last unit of its chain, or none if the chain has no end.
fn Model.size_of(self, unit: Name, day: Int) -> Measure? {
  var size = Measure { numerator: 1, denominator: 1, base: unit }
  for _ in Name.all {
    started = @entries.filter(entry => entry.unit == size.base and entry.start <= day)
    latest = started.max_by(entry => entry.start) else return size
    size = Measure {
      numerator: size.numerator * latest.numerator,
      denominator: size.denominator * latest.denominator,
      base: latest.of,
    }
  }

  none
}

// The rest is a record's reply, which is worked out for one day at a time.

pub type Day = Int where 1 <= it <= 5
pub type Count = Int where -9 <= it <= 9

// `halves` of a unit, which none stands for one that isn't stored.
pub data Share { halves: Count, unit: Name? }

pub type Shares = List<Share> where 1 <= it.size <= 3

// An entry of a record, which covers these two days and those between them.
pub data Line { one_day: Day, other_day: Day, shares: Shares }

pub fn Line.first_day(self) -> Int { min(@one_day, @other_day) }
pub fn Line.last_day(self) -> Int { max(@one_day, @other_day) }
pub fn Share.id(self) -> Text { @unit.map(name => "{name}") else "unknown" }

data Fraction { above: Int, below: Int }

fn Fraction.plus(self, other: Fraction) -> Fraction {
  (above, below) = (@above * other.below + other.above * @below, @below * other.below)
  common = above.abs().gcd(below)
  Fraction { above: above / common, below: below / common }
}

fn Fraction.value(self) -> F64 { F64(@above) / F64(@below) }

// Its two fields in a reply, with one place.
fn Fraction.fields(self) -> Text {
  tenths = (20 * @above.abs() + @below) / (2 * @below)
  sign = if @above < 0 { "-" } else { "" }
  decimal = "{if tenths == 0 { "" } else { sign }}{tenths / 10}.{tenths % 10}"
  "\"quantity\":\"{sign}{in_lowest_terms(@above.abs(), @below)}\",\"decimal\":\"{decimal}\""
}

// The definitions from a unit to the end of its chain.
fn Model.chain(self, unit: Name, day: Int) -> List<Entry> {
  started = @entries.filter(entry => entry.unit == unit and entry.start <= day)
  latest = started.max_by(entry => entry.start) else return []
  [latest] + @chain(latest.of, day)
}

// `grounds` is the fields whose change begins a new reading.
data Answer { sum: Fraction?, grounds: Text }

fn refusal(code: Str, share: Share) -> Answer {
  Answer { sum: none, grounds: "\"error\":\"{code}\",\"unit\":\"{share.id()}\"" }
}

fn Model.answer(self, shares: [Share], to: Name, day: Int) -> Answer {
  var sum = Fraction { above: 0, below: 1 }, used = List<Entry>()
  for share in shares {
    from = share.unit else return refusal("unknown_unit", share)
    (some(a), some(b)) = (@size_of(from, day), @size_of(to, day)) else panic("there are no loops")
    if a.base != b.base { return refusal("unrelated", share) }
    sum = sum.plus(Fraction {
      above: share.halves * a.numerator * b.denominator,
      below: 2 * a.denominator * b.numerator,
    })

    (mine, theirs) = (@chain(from, day), @chain(to, day))
    for entry in mine + theirs {
      if mine.has(entry) != theirs.has(entry) { used.push_unique(entry) }
    }
  }

  listed = used.sorted_by(entry => entry.unit.name).map(entry => {
    factor = in_lowest_terms(entry.numerator, entry.denominator)
    "\{\"id\":\"{entry.unit}\",\"start\":\"1700-01-0{entry.start}\","
      + "\"factor\":\"{factor}\",\"unit\":\"{entry.of}\"}"
  })

  Answer { sum, grounds: "\"definitions\":[{listed.join(",")}]" }
}

// The body that the service should reply with, for one place.
pub fn Model.record(self, lines: [Line], to: Name) -> Text {
  var entries = List<Text>(), left_out = List<Text>(), chains = List<List<Entry>>()
  var low = Fraction { above: 0, below: 1 }, high = Fraction { above: 0, below: 1 }
  for at, line in lines {
    var readings = List<Text>(), sums = List<Fraction?>(), start = line.first_day()
    for day in line.first_day()..=line.last_day() {
      today = @answer(line.shares, to, day)
      sums.push(today.sum)
      if day == line.last_day() or @answer(line.shares, to, day + 1).grounds != today.grounds {
        days = "\"start\":\"1700-01-0{start}\",\"until\":\"1700-01-0{day + 1}\""
        readings.push("\{{days},{today.sum.map(sum => "{sum.fields()},") else ""}{today.grounds}}")
        start = day + 1
      }
    }

    entries.push("\{\"readings\":[{readings.join(",")}]}")
    known = sums.filter_map(sum => sum).sorted_by(sum => sum.value())
    if known.size == sums.size {
      (low, high) = (low.plus(known[0]), high.plus(known[known.size - 1]))
      for day in line.first_day()..=line.last_day() { chains.push_unique(@chain(to, day)) }
    } else {
      left_out.push("{at + 1}")
    }
  }

  bounds = "\"low\":\{{low.fields()}},\"high\":\{{high.fields()}}"
  total = "\{{bounds},\"left_out\":[{left_out.join(",")}],\"unit_changed\":{chains.size > 1}}"
  "\{\"unit\":\"{to}\",\"entries\":[{entries.join(",")}],\"total\":{total}}"
}
