// The routes for a unit's dated definitions.
import error
import json { Json }
import time { Date }
import server/http { Anyone, Request, Response, SignedIn, WithSlashes }
import server/verbs { Verbs }
import ./editing { EditRefusal }
import ./history { Definition, Factor, History, max_definitions }
import ./ratio
import ./state { database, State }
import ./tags { Condition }
import ./units { UnitId, Units }

pub fn add_routes(edit router: http.Router<Text>) {
  router.read("GET /units/:id/definitions", list)
  router.write("PUT /units/:id/definitions/:start*", define)
  router.write("PATCH /units/:id/definitions/:start*", move)
  router.write("DELETE /units/:id/definitions/:start*", withdraw)
}

// `until` is the first day that the definition doesn't cover.
data DefinitionView { start: Date, until: Date?, factor: Text, unit: Text }
DefinitionView is Json { writes_null = true }

data HistoryView is Json { definitions: List<DefinitionView> }

fn history_response(state: State, id: Str) -> Response {
  history = error.found(state.units.get(id)).history
  definitions = history.definitions.map(definition => DefinitionView {
    start: definition.start,
    until: history.next_start(definition.start),
    factor: "{definition.factor}",
    unit: definition.unit,
  })

  http.json_of(200, HistoryView { definitions }).header("etag", tags.current(id, history))
}

fn list(_: Anyone, id: Str) -> Response { history_response(database.state(), id) }

// `Request.check_preconditions` would also refuse an edit for the other If- headers.
fn condition_of(request: Request) -> Condition {
  if_match = request.header_bytes("if-match") else return :always
  tags.parse_condition(if_match.utf8_lossy())
}

// A route doesn't take its start as a Date, since a mistyped one would then get 404. It takes any
// text, even with encoded slashes, and reads this before its body.
fn parse_start(start: WithSlashes) -> Date {
  claim if Date.parse(start.text) is some(day) { succeeds and result == day } else { fails }

  error.check_field(
    "start",
    Date.parse(start.text),
    "the path must end in a day, such as 1826-01-01",
  )
}

// Every edit is made here, in one change to the store and on the editor's condition.
fn write_edit(
  editor: SignedIn<Text>,
  request: Request,
  make_edit: fn(edit State, Condition) -> Response fails EditRefusal | error.Error,
) -> Response {
  condition = condition_of(request)
  database.write(request, editor, (state, _) => {
    make_edit(edit state, condition) catch EditRefusal(refusal) { fail to_error(refusal) }
  })
}

data NewDefinition is Json { factor: Text, unit: UnitId }

fn define(
  editor: SignedIn<Text>,
  request: Request,
  id: Str,
  start: WithSlashes,
  wanted: http.Later<NewDefinition>,
) -> Response {
  // The edit is to the unit and the day that were asked for, and on the editor's condition.
  claim before define_as_written(_, unit, day, written, given) {
    unit == id
      and day == parse_start(start)
      and written == wanted.read()
      and given == condition_of(request)
  }

  start_day = parse_start(start)
  new = wanted.read()
  write_edit(editor, request, (state, condition) => {
    define_as_written(edit state.units, id, start_day, new, condition)
    history_response(state, id)
  })
}

fn define_as_written(
  edit units: Units,
  id: Str,
  start: Date,
  new: NewDefinition,
  condition: Condition,
) {
  claim before editing.define(_, _, _, given) { given == condition }

  // What's saved is what the editor wrote.
  claim if succeeds {
    editing.only_revises(old units, units, id)
      and (old units).row(id) is some(was)
      and units.row(id) is some(now)
      and now.history.differs_only_on(was.history, start)
      and any saved in now.history.definitions {
        saved.start == start and saved.unit == new.unit and saved.factor.is_written_as(new.factor)
      }
  }

  // It has no reason of its own to refuse, but an unreadable factor.
  claim if parse_factor(new.factor) is not none { succeeds or editing.define failed _ }

  factor = error.check_field(
    "factor",
    parse_factor(new.factor),
    "must be a positive number, such as 64, 7/2 or 0.568, whose terms have at most 40 digits",
  )

  definition = Definition { start, factor, unit: new.unit }
  editing.define(edit units, id, definition, condition)
}

fn parse_factor(text: Str) -> Factor? { Factor.of(try ratio.parse(text)) }

data NewStart is Json { start: Date }

// The library's refusal wouldn't name `start` if the body were empty, or had the day under another
// name. Nor does it always tell whether the day was right, so only then is `body` looked at.
fn read_new_start(body: http.Body, wanted: http.Later<NewStart>) -> Date {
  new = wanted.read() catch failure {
    _ = error.check_field(
      "start",
      json.try_decode<NewStart>(body.bytes.utf8_lossy()),
      "must be a day, such as 1826-01-01",
    )

    fail failure
  }

  new.start
}

fn move(
  editor: SignedIn<Text>,
  request: Request,
  id: Str,
  start: WithSlashes,
  body: http.Body,
  wanted: http.Later<NewStart>,
) -> Response {
  claim before editing.move(_, unit, day, new_day, given) {
    unit == id
      and day == parse_start(start)
      and new_day == wanted.read().start
      and given == condition_of(request)
  }

  start_day = parse_start(start)
  new_start = read_new_start(body, wanted)
  write_edit(editor, request, (state, condition) => {
    editing.move(edit state.units, id, start_day, new_start, condition)
    history_response(state, id)
  })
}

fn withdraw(editor: SignedIn<Text>, request: Request, id: Str, start: WithSlashes) -> Response {
  claim before editing.withdraw(_, unit, day, given) {
    unit == id and day == parse_start(start) and given == condition_of(request)
  }

  start_day = parse_start(start)
  write_edit(editor, request, (state, condition) => {
    editing.withdraw(edit state.units, id, start_day, condition)
    http.empty(204)
  })
}

fn to_error(refusal: EditRefusal) -> error.Error {
  match refusal {
    :no_such_unit => error.not_found("No unit has that id.")
    :stale_tag => error.new(
      412,
      "If-Match doesn't have the current ETag of the unit's definitions. Read them again.",
      code: "precondition_failed",
    )
    :no_such_definition => error.not_found("No definition starts on that day.")
    :unknown_reference =>
      error.with_field(error.new(422, "No unit has that id.", code: "unknown_unit"), "unit")
    :too_many_definitions => error.conflict(
      "A unit can have at most {max_definitions} definitions.",
      code: "too_many_definitions",
    )
    :start_taken =>
      error.conflict("Another of the unit's definitions starts on that day.", code: "taken")
    :loops_on(day) => error.with_sentence(
      error.conflict(code: "loop"),
      "The unit's chain of definitions would loop back to it.",
      [("date", "{day}")],
    )
  }
}
