// Generated edits, conversions and records, compared with the plain model.
import server/scenarios { Reply, TestClient }
import ../model { Definition, Edit, Entry, Model, Name }
import ./measures { add_units }
import ./record_calls { convert_record, entry }
import ./service {
  convert, define, definitions_of, if_match, log_in, move, tag_of, with_server, withdraw,
}

with scenarios

// Runs a scene on a service and a model that have the same units, and no definitions yet.
fn with_model(scene: fn(TestClient, edit Model)) {
  with_server(() => {
    editor = log_in("admin")
    add_units(editor, Name.all.map(name => name.name))
    var expected = Model {}
    scene(editor, edit expected)
  })
}

fn send_edit(editor: TestClient, change: Edit) -> Reply {
  match change {
    :define(new) => {
      factor = "{new.numerator}/{new.denominator}"
      define(editor, new.unit.name, "1700-01-0{new.start}", factor, new.of.name)
    }
    :withdraw(unit, day) => withdraw(editor, unit.name, "1700-01-0{day}")
    :move(unit, day, new_day) => move(editor, unit.name, "1700-01-0{day}", "1700-01-0{new_day}")
  }
}

// The service has to make the edit or refuse it, just as the model does.
fn edit_both(editor: TestClient, edit expected: Model, change: Edit) {
  expect send_edit(editor, change).status() == expected.apply(change)
}

fn expect_same_listing(expected: Model, unit: Name) {
  expect definitions_of(unit.name).json_at("definitions") == expected.listing(unit)
}

fn expect_same_factors(expected: Model, from: Name) {
  for to in Name.all {
    for day in 1..=5 {
      reply = convert("1", from.name, to.name, "1700-01-0{day}")
      match expected.factor(from, to, day) {
        some(factor) => expect reply.text_at("quantity") == factor
        none => expect reply.text_at("error") == "unrelated"
      }
    }
  }
}

// The conversions after each edit also fill the cache, so a stale factor would show after the next.
test "edits and conversions agree with a plain model" (edits: [Edit; 18], watched: Name) {
  set_time_limit(5m)
  with_model((editor, expected) => {
    for change in edits {
      edit_both(editor, edit expected, change)
      expect_same_factors(expected, watched)
      for name in Name.all { expect_same_listing(expected, name) }
    }
  })
}

// Generated moves seldom find a definition, so this tries every move of each one that was made.
test "every move agrees with a plain model" (definitions: [Definition; 8]) {
  set_time_limit(5m)
  with_model((editor, expected) => {
    for definition in definitions { edit_both(editor, edit expected, :define(definition)) }

    for made in copy expected.definitions {
      for day in 2..=4 {
        // An accepted move is undone, so that the next starts from the same definitions.
        for change in [
          Edit.move(made.unit, made.start, day),
          Edit.move(made.unit, day, made.start),
        ] {
          edit_both(editor, edit expected, change)
          expect_same_listing(expected, made.unit)
        }
      }
    }
  })
}

// How many changes ago an editor read a unit's definitions.
type Age = Int where 0 <= it <= 2

test "a tagged edit is made as any other if its unit is unchanged, and otherwise never" (
  edits: [(Edit, Age); 24],
) {
  set_time_limit(5m)
  with_model((editor, expected) => {
    // Each unit's tags, earliest first, with one more for each change.
    var given = Name.all.map(name => List.filled(1, tag_of(name.name)))
    for (change, age) in edits {
      edit tags = given[Int(change.unit())]
      sent = max(tags.size - 1 - age, 0)
      reply = send_edit(if_match(editor, tags[sent]), change)
      expect reply.status() == if sent == tags.size - 1 { expected.apply(change) } else { 412 }

      is_unmoved = change is :move(_, day, new_day) and day == new_day
      now = tag_of(change.unit().name)
      if reply.status() == 200 { expect reply.header("etag") == now }
      if reply.status() < 300 and not is_unmoved {
        expect not tags.has(now)
        tags.push(now)
      }

      for name in Name.all {
        listed = definitions_of(name.name)
        expect listed.json_at("definitions") == expected.listing(name)
        expect listed.header("etag") == given[Int(name)].last()
      }
    }
  })
}

fn written_entry(drawn: Entry) -> Text {
  amounts = drawn.shares.map(share => "{share.halves}/2 {share.id()}")
  entry("1700-01-0{drawn.first_day()}/1700-01-0{drawn.last_day()}", amounts.join(", "))
}

test "records agree with a plain model after each edit" (edits: [Edit; 18], entries: [Entry; 3]) {
  set_time_limit(5m)
  with_model((editor, expected) => {
    for change in edits {
      edit_both(editor, edit expected, change)
      for to in Name.all {
        expect convert_record(to.name, entries.map(written_entry), "1").body
          == expected.record(entries, to)
      }
    }
  })
}
