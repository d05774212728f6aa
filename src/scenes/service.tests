// Starts and calls the service, for the scenes beside this file. A scene runs the real server on a
// simulated network, disk and clock.
import json
import server/scenarios { Reply, TestClient, anonymous, as_user, power_loss, start }
import ../main

pub const admin_settings: [Str] = ["ADMIN_NAME=admin", "ADMIN_PASSWORD=admin password"]

pub fn with_server(scene: fn()) { scenarios.run(main.main, settings: admin_settings, scene) }

pub fn restart_after_power_loss() {
  power_loss()
  start([])
}

pub fn restart_with_admin(name: Str) {
  start(["ADMIN_NAME={name}", "ADMIN_PASSWORD={name} password"])
}

pub fn credentials(name: Str) -> Text {
  json.object().put("name", name).put("password", "{name} password").finish()
}

pub fn log_in(name: Str) -> TestClient {
  as_user(name).with_login(anonymous().post("/login", credentials(name)))
}

pub fn add_editor_named(name: Str) -> TestClient {
  expect log_in("admin").post("/editors", credentials(name)).status() == 201
  log_in(name)
}

pub fn add_unit(editor: TestClient, id: Str) -> Reply {
  editor.post("/units", json.object().put("id", id).put("name", id).put("region", "Kent").finish())
}

pub fn define(editor: TestClient, id: Str, start_day: Str, factor: Str, unit: Str) -> Reply {
  body = json.object().put("factor", factor).put("unit", unit).finish()
  editor.put("/units/{id}/definitions/{start_day}", body)
}

pub fn move(editor: TestClient, id: Str, start_day: Str, new_start: Str) -> Reply {
  body = json.object().put("start", new_start).finish()
  editor.patch("/units/{id}/definitions/{start_day}", body)
}

pub fn withdraw(editor: TestClient, id: Str, start_day: Str) -> Reply {
  editor.delete("/units/{id}/definitions/{start_day}")
}

pub fn if_match(editor: TestClient, tag: Str) -> TestClient { editor.with_header("if-match", tag) }

pub fn definitions_of(id: Str) -> Reply { anonymous().get("/units/{id}/definitions") }

pub fn tag_of(id: Str) -> Text { definitions_of(id).header("etag") }

pub fn convert(quantity: Str, from: Str, to: Str, day: Str) -> Reply {
  anonymous().get("/convert?quantity={quantity}&from={from}&to={to}&date={day}")
}

// How many of `to` make one of `from`.
pub fn size_on(day: Str, from: Str, to: Str) -> Text {
  convert("1", from, to, day).text_at("quantity")
}

// The field that a malformed request is refused for.
pub fn bad_field(reply: Reply) -> Text {
  expect reply.status() == 400 and reply.text_at("error") == "bad_request"
  reply.text_at("field")
}

// The field that a request is refused for having.
pub fn unknown_field(reply: Reply) -> Text {
  expect reply.status() == 400 and reply.text_at("error") == "unknown_name"
  reply.text_at("field")
}

// Sends an edit that's to be refused, and expects the unit's definitions to stay as they were, in
// memory and on the disk.
pub fn refused_edit(id: Str, send: fn() -> Reply) -> Reply {
  before = definitions_of(id).body
  reply = send()
  expect definitions_of(id).body == before
  restart_after_power_loss()
  expect definitions_of(id).body == before
  reply
}

pub const sheet_header = "\u{feff}id,unit_name,region,start,until,numerator,denominator,unit\r\n"
