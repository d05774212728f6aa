// Editors' and admins' accounts.
import tasks
import server/scenarios { TestClient, anonymous, as_user, checkpoint, start }
import ../main
import ../model { Name }
import ./measures { add_measures }
import ./service {
  add_editor_named, add_unit, credentials, define, definitions_of, log_in, restart_with_admin,
  with_server,
}

with scenarios

fn id_of(name: Str) -> Text { anonymous().post("/login", credentials(name)).text_at("id") }

test "only an admin adds and removes editors, and what an editor entered stays" {
  with_server(() => {
    admin = log_in("admin")
    expect anonymous().post("/editors", credentials("ann")).status() == 401
    ann_id = admin.post("/editors", credentials("ann")).text_at("id")
    expect admin.get("/editors").text_at("editors.1.name") == "ann"

    ann = log_in("ann")
    expect add_unit(ann, "pint").status() == 201
    expect ann.post("/editors", credentials("bo")).status() == 403
    expect ann.get("/editors").status() == 403
    expect ann.delete("/editors/{ann_id}").status() == 403

    expect admin.delete("/editors/{ann_id}").status() == 204
    expect add_unit(ann, "bushel").status() == 401
    expect anonymous().get("/units/pint").status() == 200
  })
}

test "an editor changes their password and logs out" {
  with_server(() => {
    before = log_in("admin")
    changed =
      before.post("/password", `{"old_password":"admin password","password":"a new secret"}`)
    after = as_user("admin").with_login(changed)
    expect anonymous().post("/login", credentials("admin")).status() == 401
    expect add_unit(before, "pint").status() == 401
    expect add_unit(after, "pint").status() == 201

    expect after.post("/logout", "").status() == 204
    expect add_unit(after, "bushel").status() == 401
  })
}

test "an editor whose new password is too short is told how long it has to be" {
  with_server(() => {
    refusal = log_in("admin").post("/password", `{"old_password":"admin password","password":"x"}`)
    expect refusal.text_at("message")
      == "The password is too short. It needs at least 8 characters."
  })
}

test "an editor outlasts the admin who added them, and can be added again with a new password" {
  with_server(() => {
    _ = add_editor_named("ann")
    restart_with_admin("second")
    second = log_in("second")
    listed = second.get("/editors")
    roles = List.filled_by(listed.int_at("editors.size"), i => {
      "{listed.text_at("editors.{i}.name")} {listed.int_at("editors.{i}.role")}"
    })

    expect roles == ["admin 1", "ann 0", "second 2"]
    expect second.delete("/editors/{id_of("admin")}").status() == 204
    ann = log_in("ann")
    expect add_unit(ann, "pied").status() == 201

    renewed = `{"name":"ann","password":"another password"}`
    expect second.delete("/editors/{id_of("ann")}").status() == 204
    expect second.post("/editors", renewed).status() == 201
    expect add_unit(ann, "pouce").status() == 401
    expect anonymous().post("/login", credentials("ann")).status() == 401
    expect anonymous().post("/login", renewed).status() == 200
    expect anonymous().get("/units/pied").status() == 200
  })
}

const unused_password = "ADMIN_PASSWORD wasn't used"

test "a new ADMIN_PASSWORD doesn't replace a password, and the log says so" {
  with_server(() => {
    since = checkpoint()
    start(["ADMIN_NAME=admin", "ADMIN_PASSWORD=a fresh secret"])
    expect anonymous().post("/login", `{"name":"admin","password":"a fresh secret"}`).status()
      == 401
    expect anonymous().post("/login", credentials("admin")).status() == 200
    expect since.was_logged(unused_password) and not since.was_logged("a fresh secret")
    expect not since.was_logged("no working admin")
  })
}

test "a start that adds an admin, or names none, doesn't warn of the password" {
  since = checkpoint()
  scenarios.run(main.main, () => {
    restart_with_admin("first")
    restart_with_admin("second")
    expect not since.was_logged(unused_password)

    start(["ADMIN_NAME=third", "ADMIN_PASSWORD=short"])
    expect since.was_logged(unused_password)
  })
}

test "a new admin shuts out a thief who changed the first one's password" {
  with_server(() => {
    (stolen, stolen_id) = (log_in("admin"), id_of("admin"))
    add_measures(stolen)
    before = definitions_of("bushel").body
    changed =
      stolen.post("/password", `{"old_password":"admin password","password":"all mine now"}`)
    thief = as_user("thief").with_login(changed)

    restart_with_admin("second")
    (second, second_id) = (log_in("second"), id_of("second"))
    expect thief.delete("/editors/{second_id}").status() == 403
    expect second.delete("/editors/{second_id}").status() == 403
    expect second.delete("/editors/{stolen_id}").status() == 204

    for is_restarted in [false, true] {
      if is_restarted { restart_with_admin("admin") }
      expect define(thief, "bushel", "1696-03-25", "1", "pint").status() == 401
      expect anonymous().post("/login", `{"name":"admin","password":"all mine now"}`).status()
        == 401
      expect anonymous().post("/login", credentials("admin")).status() == 401
    }

    expect definitions_of("bushel").body == before
  })
}

test "when two admins remove each other at once, the later one stays, and the other's edits end" {
  with_server(() => {
    (thief, thief_id) = (log_in("admin"), id_of("admin"))
    add_measures(thief)
    restart_with_admin("second")
    (second, second_id) = (log_in("second"), id_of("second"))
    replies = simulate(only: [], () => tasks.map_index(3, i => {
      if i == 0 { return thief.delete("/editors/{second_id}") }
      if i == 1 { return define(thief, "pint", "1800-01-01", "1", "litre") }
      expect second.delete("/editors/{thief_id}").status() == 204
      definitions_of("pint")
    }))

    // The thief is refused as outranked, or as one whose access has ended.
    expect replies[0].status() is 401 | 403
    expect definitions_of("pint").body == replies[2].body
    expect second.get("/editors").int_at("editors.size") == 1
  })
}

// A restart with a name as ADMIN_NAME, or the latest admin adding an editor by that name.
type Arrival = admin(Name) | editor(Name)

data Account { name: Name, id: Text, client: TestClient, is_admin: Bool }

// Returns the accounts that were made, earliest first.
fn add_accounts(arrivals: [Arrival]) -> List<Account> {
  var accounts = List<Account>()
  for arrival in arrivals {
    (:admin(name) | :editor(name)) = arrival
    is_new = accounts.all(account => account.name != name)
    if arrival is :admin(_) {
      since = checkpoint()
      restart_with_admin(name.name)
      expect since.was_logged(unused_password) == not is_new
    } else {
      admin = accounts.last_where(account => account.is_admin) else continue
      expect admin.client.post("/editors", credentials(name.name)).status()
        == if is_new { 201 } else { 409 }
    }

    if is_new {
      (id, client) = (id_of(name.name), log_in(name.name))
      accounts.push(Account { name, id, client, is_admin: arrival is :admin(_) })
    }
  }

  accounts
}

test "an admin removes editors and earlier admins, and nobody else" (
  arrivals: [Arrival; 6],
  removals: [(Name, Name); 6],
) {
  set_time_limit(2m)
  with_server(() => {
    var accounts = add_accounts(arrivals)
    for (remover, removed) in removals {
      at = accounts.find_where(account => account.name == remover) else continue
      other_at = accounts.find_where(account => account.name == removed) else continue
      (caller, other) = (copy accounts[at], copy accounts[other_at])
      may_remove = caller.is_admin and (other_at < at or not other.is_admin)
      expect caller.client.delete("/editors/{other.id}").status()
        == if may_remove { 204 } else { 403 }

      if may_remove {
        _ = accounts.remove(other_at)
        if other.is_admin { restart_with_admin(removed.name) }
        expect add_unit(other.client, "pint").status() == 401
        expect anonymous().post("/login", credentials(removed.name)).status() == 401
      }
    }

    // Whatever has happened, one more admin can remove everyone who's left.
    restart_with_admin("last")
    (last, last_id) = (log_in("last"), id_of("last"))
    for account in accounts {
      expect account.client.delete("/editors/{last_id}").status() == 403
      expect last.delete("/editors/{account.id}").status() == 204
    }
  })
}
