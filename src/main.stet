// A service that stores the dated definitions of historical units, and converts quantities by them.
// NOTES.md lists the rules that must always hold.

import cores
import error
import json
import settings
import system
import server/auth
import server/config
import server/http
import server/members
import server/saved_state
import ./accounts
import ./conversion
import ./definition_routes
import ./factors
import ./record_route
import ./sheet_export
import ./state { database }
import ./unit_routes

fn add_routes(edit router: http.Router<Text>) {
  // Only editors have credentials, and without one a caller can only read or log in.
  claim before http.Router.adds(_, route, _) {
    not route.writes or route.entry is :credential | :staff or route.text == "POST /login"
  }

  accounts.add_routes(edit router)
  unit_routes.add_routes(edit router)
  definition_routes.add_routes(edit router)
  conversion.add_routes(edit router)
  record_route.add_routes(edit router)
  sheet_export.add_routes(edit router)
  router.health("/healthz", () => true)
}

fn sign_in(request: http.SignInRequest) -> auth.SignIn<Text> {
  members.identify_caller(request, database.members())
}

// Like `http.coded_errors`, but the values that come with an error's sentence are fields too.
fn error_response(request: http.Request, failure: error.Error) -> http.Response {
  body = body_with_sentence(failure) else return http.coded_errors(request, failure)
  http.json(failure.status, body)
}

fn body_with_sentence(failure: error.Error) -> Text? {
  (sentence, values) = try failure.sentence()
  var message = copy sentence
  for (name, value) in values { message = message.replace("\{{name}}", value) }
  var body = json.object().put("error", failure.client_code()).put("message", message)
  for (name, value) in values { body = body.put(name, value) }
  body.finish()
}

fn main() {
  system.private_file_modes()  // so that this machine's other users can't read what it saves
  host = settings.host("HOST") else "127.0.0.1"
  port = settings.port("PORT") else 8080
  http_config = http.Config {
    max_body: 65_536,
    staff_role: accounts.admin_role,
    logged_params: ["id", "start"],
  }

  // Check the settings first, since opening the data may upgrade it, and that can't be undone.
  http_config.validate(host)
  with saved_state.Store = database.open(), settings.Given = settings.give(factors.new_cache()) {
    accounts.add_admin_from_env()
    cores.each(config.core_count(port), _ => {
      http.serve(
        host,
        port,
        http_config,
        sign_in,
        error_response,
        add_routes,
        store: database.upkeep(),
      )
    })
  }
}
