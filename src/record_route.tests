// The largest records that we could make stay under the limit on memory, so this tries a lower one.
import sim
import server/members
import server/saved_state
import server/scenarios
import ./accounts
import ./definition_routes
import ./unit_routes
import ./scenes/measures { add_tithe_measures }
import ./scenes/record_calls { convert_record, entry }
import ./scenes/service { admin_settings, log_in }

with scenarios

// Enough of the service to define units and convert a record, which may only take 1 MiB.
fn main() {
  with saved_state.Store = database.open() {
    accounts.add_admin_from_env()
    http.serve(
      "127.0.0.1",
      8090,
      http.Config { staff_role: accounts.admin_role },
      request => members.identify_caller(request, database.members()),
      http.coded_errors,
      router => {
        accounts.add_routes(edit router)
        unit_routes.add_routes(edit router)
        definition_routes.add_routes(edit router)
        add_routes_within(edit router, tasks.Limits { ..work_limits, memory: 1 << 20 })
      },
      store: database.upkeep(),
    )
  }
}

test "a record that takes too much memory gets over_cpu, and can be sent in parts" {
  sim.allow_panics(1)  // A simulation counts work that's stopped at a limit as a panic.
  scenarios.run(main, settings: admin_settings, () => {
    add_tithe_measures(log_in("admin"))

    // The first count only passes the work's limit, and the second the request's too.
    entries = List.filled(each(400, 1000), entry("1825", "1 quarter"))
    refusal = convert_record("litre", entries)
    expect refusal.status() == 422 and refusal.text_at("error") == "over_cpu"
    expect convert_record("litre", entries[..10]).status() == 200
  })
}
