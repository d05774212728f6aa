// The route that converts a whole record, as its source writes it.
import error
import json { Json }
import runtime
import tasks
import time { Date }
import server/http { Anyone, Request, Response }
import server/verbs { Verbs }
import ./chains { NoConnection }
import ./ratio { Ratio }
import ./readings { Amount, Citation, Reading }
import ./records { ConvertedRecord, Entry, RecordRefusal }
import ./spans
import ./state { database }
import ./units { Units }
import ./history

// The server's own limits would stop a costly record with a 500 or a 504, and not as `over_cpu`.
const work_limits = tasks.Limits { cpu: :total(5s), memory: 256 << 20 }

pub fn add_routes(edit router: http.Router<Text>) { add_routes_within(edit router, work_limits) }

fn add_routes_within(edit router: http.Router<Text>, limits: tasks.Limits) {
  // The request's own limit on memory mustn't be reached before the work's.
  router.with(http.Options { max_body: 1 << 20, memory: 2 * limits.memory }, group => {
    group.read("POST /convert/record", (_: Anyone, request: Request, record: Record) => {
      convert(request, record, limits)
    })
  })
}

type Places = Int where 0 <= it <= 20
type Amounts = List<WrittenAmount> where 1 <= it.size <= 10, "must have 1 to 10 amounts"
type Entries = List<WrittenEntry> where 1 <= it.size <= 1000, "must have 1 to 1,000 entries"

// An unknown unit is repeated in each reading that it stops, so it may be no longer than an id.
type WrittenUnit = Text where it.char_count() <= 64, "must have at most 64 characters"

data WrittenAmount { quantity: Text, unit: WrittenUnit }
data WrittenEntry { date: Text, amounts: Amounts }
data Record is Json { to: Text, places: Places = 2, entries: Entries }

fn convert(request: Request, record: Record, limits: tasks.Limits) -> Response {
  // It's all one read, so no edit can come between two of the readings.
  tasks.isolated(limits, () => {
    database.read(request, state => http.json_of(200, answer(state.units, record)))
  }) catch tasks.StopReport(report) {
    fail stop_error(report.reason)
  }
}

fn answer(units: Units, record: Record) -> RecordView {
  var entries = List<Entry>()
  for at, written in record.entries { entries.push(parse_entry(written, "entries[{at}]")) }
  converted = records.convert(units, entries, record.to) catch reason { fail to_error(reason) }
  record_view(record, converted)
}

fn parse_entry(written: WrittenEntry, path: Str) -> Entry {
  span = error.check_field(
    "{path}.date",
    spans.parse(written.date),
    "must be a day, a month or a year, or a span that has days, such as 1712-09-29/1713",
  )

  var amounts = List<Amount>()
  for at, amount in written.amounts {
    amounts.push(
      error.check_field(
        "{path}.amounts[{at}].quantity",
        parse_amount(amount),
        "must be a number, such as 3, -7/2 or 0.25, whose terms have at most 40 digits",
      )
    )
  }

  Entry { span, amounts }
}

// No factor can take such an amount past the 5,000 digits at which /convert would refuse it.
const max_amount_digits = 40
const amount_bound = ratio.power_of_ten(max_amount_digits)

fn parse_amount(written: WrittenAmount) -> Amount? {
  quantity = try ratio.parse(written.quantity)
  if not quantity.has_terms_below(amount_bound) { return none }
  Amount { quantity, unit: written.unit }
}

fn to_error(reason: RecordRefusal) -> error.Error {
  match reason {
    :unknown_unit =>
      error.with_field(error.new(422, "No unit has that id.", code: "unknown_unit"), "to")
    :term_too_long => error.new(
      422,
      "A reading or a running total would have a term of over 5,000 digits.",
      code: "too_large",
    )
    :too_many_items => error.new(
      422,
      "The reply would have over 100,000 readings and definitions.",
      code: "too_large",
    )
  }
}

fn stop_error(reason: tasks.StopReason) -> error.Error {
  match reason {
    :cpu | :memory => error.new(422, "The record is too costly to work out.", code: "over_cpu")
    :canceled | :shutdown => error.stopped("the record's conversion was stopped")
    :panic => {
      stop = runtime.last_stop() else panic("the work has just been stopped")
      error.other("the record's conversion panicked at {stop.file}:{stop.line}")
    }
  }
}

data NumberView { quantity: Text, decimal: Text }
data CitationView { id: Text, start: Date, factor: Text, unit: Text }

// It has either the three fields after `until`, or the last two.
data ReadingView {
  start: Date,
  until: Date??,
  quantity: Text? = none,
  decimal: Text? = none,
  definitions: List<CitationView>? = none,
  error: Text? = none,
  unit: Text? = none,
}

data EntryView { readings: List<ReadingView> }
data TotalView { low: NumberView, high: NumberView, left_out: List<Int>, unit_changed: Bool }
data RecordView is Json { unit: Text, entries: List<EntryView>, total: TotalView }

fn record_view(record: Record, converted: ConvertedRecord) -> RecordView {
  var entries = List<EntryView>()
  for at, entry in converted.entries {
    amounts = record.entries[at].amounts
    views = entry.map(reading => reading_view(reading, amounts, record.places))
    entries.push(EntryView { readings: views })
  }

  total = TotalView {
    low: number_view(converted.total.bounds.low, record.places),
    high: number_view(converted.total.bounds.high, record.places),
    left_out: converted.total.left_out,
    unit_changed: converted.total.unit_changed,
  }

  RecordView { unit: record.to, entries, total }
}

fn reading_view(reading: Reading, amounts: [WrittenAmount], places: Places) -> ReadingView {
  days = ReadingView { start: reading.span.start, until: some(reading.span.until) }
  match reading.outcome {
    :converted(sum) => {
      NumberView { quantity, decimal } = number_view(sum.quantity, places)
      ReadingView { ..days, quantity, decimal, definitions: sum.citations.map(citation_view) }
    }
    :refused(refusal) => ReadingView {
      ..days,
      error: error_code(refusal.reason),
      unit: amounts[refusal.at].unit,
    }
  }
}

fn number_view(number: Ratio, places: Places) -> NumberView {
  NumberView { quantity: "{number}", decimal: number.to_decimal(places) }
}

fn citation_view(citation: Citation) -> CitationView {
  Citation { id, definition } = citation
  CitationView { id, start: definition.start, factor: "{definition.factor}", unit: definition.unit }
}

table error_code(reason: NoConnection) -> Str {
  :no_such_unit => "unknown_unit"
  :unrelated    => "unrelated"
  :too_far      => "too_far"
}

expect max_amount_digits + chains.max_steps * history.max_factor_digits <= ratio.max_digits
expect stop_error(each(:cpu, :memory)).client_code() == "over_cpu"
