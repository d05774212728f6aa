// The ETag of a unit's definitions, and edits that send it in If-Match.
import tasks
import server/scenarios { Reply, anonymous }
import ./measures { add_pint, add_tithe_measures }
import ./service {
  add_editor_named, bad_field, define, definitions_of, if_match, log_in, move,
  restart_after_power_loss, size_on, tag_of, with_server, withdraw,
}

with scenarios

fn is_stale(reply: Reply) -> Bool {
  reply.status() == 412 and reply.text_at("error") == "precondition_failed"
}

test "a correction that comes after another editor's move is refused" {
  with_server(() => {
    (admin, ann) = (log_in("admin"), add_editor_named("ann"))
    add_pint(admin)
    first = tag_of("pint")
    moved = move(ann, "pint", "1825-05-01", "1826-01-01")
    expect moved.status() == 200 and moved.header("etag") != first

    late = if_match(admin, first)
    expect is_stale(define(late, "pint", "1825-05-01", "0.5683", "litre"))
    expect is_stale(move(late, "pint", "1825-05-01", "1827-01-01"))
    expect is_stale(withdraw(late, "pint", "1600-01-01"))
    expect definitions_of("pint").body == moved.body and tag_of("pint") == moved.header("etag")
  })
}

test "a tag outlasts a restart and other units' edits, but never comes back once it has ended" {
  with_server(() => {
    editor = log_in("admin")
    add_tithe_measures(editor)
    moved = move(editor, "pint", "1825-05-01", "1826-01-01")
    expect define(editor, "bushel", "1696-03-25", "63", "pint").status() == 200
    expect editor.put("/units/pint", `{"name":"Corn pint","region":"Kent"}`).status() == 200
    restart_after_power_loss()

    as_moved = if_match(editor, moved.header("etag"))
    corrected = define(as_moved, "pint", "1826-01-01", "0.5683", "litre")
    expect corrected.status() == 200 and size_on("1900-01-01", "pint", "litre") == "5683/10000"

    as_corrected = if_match(editor, corrected.header("etag"))
    expect define(as_corrected, "pint", "1826-01-01", "0.568", "litre").body == moved.body
    expect is_stale(define(as_moved, "pint", "1826-01-01", "0.5683", "litre"))
  })
}

test "If-Match needs the current tag, alone or in a list, or a star" {
  with_server(() => {
    editor = log_in("admin")
    add_tithe_measures(editor)
    expect define(editor, "bushel", "1700-01-01", "63", "pint").status() == 200

    // The bushel has had as many edits as the pint.
    tag = tag_of("pint")
    for sent in [" ", ",", "W/{tag}", tag.replace(`"`, ""), `"a,*,b"`, `"*"`, tag_of("bushel")] {
      expect is_stale(define(if_match(editor, sent), "pint", "1600-01-01", "1", "litre"))
    }

    for (before, after) in [("", ""), (`"a,b" , `, `,"c"`), (`"other", `.repeat(1000), "")] {
      tagged = if_match(editor, "{before}{tag_of("pint")}{after}")
      expect define(tagged, "pint", "1600-01-01", "1", "litre").status() == 200
    }

    expect define(if_match(editor, "*"), "pint", "1500-01-01", "1", "litre").status() == 200
    expect withdraw(if_match(editor, "*"), "pint", "1501-01-01").status() == 404

    // No other header is a condition.
    other = editor.with_header("if-none-match", "*").with_header("if-unmodified-since", "never")
    expect define(other, "pint", "1600-01-01", "2", "litre").status() == 200
  })
}

test "a stale tag is refused after a 400, a 401 or an unknown id, and before anything else" {
  with_server(() => {
    editor = log_in("admin")
    add_tithe_measures(editor)
    (late, stranger) = (if_match(editor, `"old"`), if_match(anonymous(), `"old"`))
    expect define(stranger, "pint", "1600-01-01", "1", "litre").status() == 401
    expect bad_field(define(late, "pint", "1600-01-01", "two", "litre")) == "factor"
    expect bad_field(move(late, "pint", "1600-01-01", "1601")) == "start"
    expect define(late, "gill", "1600-01-01", "1", "litre").status() == 404
    expect move(late, "gill", "1600-01-01", "1601-01-01").status() == 404
    expect withdraw(late, "gill", "1600-01-01").status() == 404

    for unit in ["gill", "bushel"] {
      expect is_stale(define(late, "pint", "1600-01-01", "1", unit))
    }

    for (start_day, new_start) in [
      ("1601-01-01", "1602-01-01"),
      ("1600-01-01", "1825-05-01"),
      ("1600-01-01", "1600-01-01"),
    ] {
      expect is_stale(move(late, "pint", start_day, new_start))
    }

    expect is_stale(withdraw(late, "pint", "1601-01-01"))
  })
}

test "a tagged edit that's repeated with its idempotency key gets its first reply and tag" {
  with_server(() => {
    editor = log_in("admin")
    add_pint(editor)
    keyed = if_match(editor, tag_of("pint")).with_header("idempotency-key", "one correction")
    first = define(keyed, "pint", "1825-05-01", "0.5683", "litre")
    later = define(editor, "pint", "1825-05-01", "0.57", "litre")
    again = define(keyed, "pint", "1825-05-01", "0.5683", "litre")
    expect again.body == first.body and again.header("etag") == first.header("etag")
    expect definitions_of("pint").body == later.body
  })
}

test "of the edits that race with one tag, just one is made" {
  with_server(() => {
    (admin, ann) = (log_in("admin"), add_editor_named("ann"))
    add_pint(admin)
    tag = tag_of("pint")
    (first, second) = (if_match(admin, tag), if_match(ann, tag))
    rival = each("PUT", "PATCH", "DELETE")
    replies = simulate(only: [], () => tasks.map_index(2, i => {
      if i == 0 {
        return define(first, "pint", "1825-05-01", "0.5683", "litre")
      }

      match rival {
        "PUT" => define(second, "pint", "1825-05-01", "0.57", "litre")
        "PATCH" => move(second, "pint", "1825-05-01", "1950-01-01")
        else => withdraw(second, "pint", "1825-05-01")
      }
    }))

    winner = if is_stale(replies[0]) { 1 } else { 0 }
    expect replies[winner].status() < 300 and is_stale(replies[1 - winner])
    expect size_on("1900-01-01", "pint", "litre")
      == if winner == 0 { "5683/10000" } else if rival == "PUT" { "57/100" } else { "11/20" }
  })
}

test "whatever fails, a tag that was given still means the same definitions" {
  with_server(() => {
    editor = log_in("admin")
    add_pint(editor)
    before = definitions_of("pint")
    tagged = if_match(editor, before.header("etag"))
    replies = simulate(() => tasks.map_index(2, i => {
      if i == 0 { return define(tagged, "pint", "1825-05-01", "0.57", "litre") }
      definitions_of("pint")
    }))

    // If the edit was lost, this one takes its place, and mustn't get a tag that it gave out.
    restart_after_power_loss()
    is_kept = definitions_of("pint").body != before.body
    retry = define(tagged, "pint", "1825-05-01", "0.58", "litre")
    expect retry.status() == if is_kept { 412 } else { 200 }

    now = definitions_of("pint")
    for seen in replies.filter(reply => reply.end is :status(200)) + [before] {
      expect (seen.header("etag") == now.header("etag")) == (seen.body == now.body)
    }
  })
}
