// What the scenes share. A scene is a test that runs the real server on a simulated network, disk
// and clock.
import json
import server/scenarios { Reply, TestClient, anonymous, as_user }
import ../lab/fixtures { tube }
import ../lab/furnace { Furnace }
import ../lab/temperature_log { Reading }
import ../lab/treatment { Step }
import ../main

// The server and its lab

pub fn with_server(scenario: fn()) {
  scenarios.run(
    main.main,
    settings: ["MANAGER_NAME=boss", "MANAGER_PASSWORD=boss password"],
    scenario,
  )
}

// Mia is a metallurgist and Tom is a technician.
pub data Lab { boss: TestClient, mia: TestClient, tom: TestClient }

// The lab has a furnace for three samples, and two alloys that are incompatible.
pub fn with_lab(scenario: fn(Lab)) {
  with_server(() => {
    boss = log_in("boss")
    lab = Lab { boss, mia: hire(boss, "mia", "metallurgist"), tom: hire(boss, "tom", "technician") }
    expect save_furnace(boss, "tube", tube).status() == 201
    expect add_alloy(lab.mia, "nivarox").status() == 201
    expect add_alloy(lab.mia, "cube", ["nivarox"]).status() == 201
    scenario(lab)
  })
}

// One field of each item in a list that the reply has.
pub fn column(reply: Reply, list: Str, field: Str) -> List<Text> {
  List.filled_by(reply.int_at("{list}.size"), i => reply.text_at("{list}.{i}.{field}"))
}

// People

pub fn try_log_in(name: Str, password: Str) -> Reply {
  anonymous().post("/login", json.object().put("name", name).put("password", password).finish())
}

pub fn log_in(name: Str) -> TestClient {
  as_user(name).with_login(try_log_in(name, "{name} password"))
}

pub fn add_person(by: TestClient, name: Str, role: Str) -> Reply {
  person = json.object().put("name", name).put("password", "{name} password").put("role", role)
  by.post("/people", person.finish())
}

pub fn hire(boss: TestClient, name: Str, role: Str) -> TestClient {
  expect add_person(boss, name, role).status() == 201
  log_in(name)
}

// Furnaces and alloys

// The start of a request to save the furnace. A test can add whichever other fields it wants.
pub fn required_fields(furnace: Furnace) -> json.Writer {
  json.object()
    .put("min_celsius", furnace.min_celsius)
    .put("max_celsius", furnace.max_celsius)
    .put("atmospheres", furnace.atmospheres)
    .put("capacity", furnace.capacity)
}

// This sends every field, with null for a missing rate, so nothing is kept from an earlier save.
pub fn save_furnace(by: TestClient, name: Str, furnace: Furnace) -> Reply {
  fields = required_fields(furnace)
    .put("tolerance_celsius", furnace.tolerance_celsius)
    .put("in_service", furnace.in_service)
    .put("heating_per_minute", furnace.heating_per_minute)
    .put("cooling_per_minute", furnace.cooling_per_minute)
  by.put("/furnaces/{name}", fields.finish())
}

pub fn Lab.refit(self, furnace: Furnace) {
  expect save_furnace(@boss, "tube", furnace).status() == 200
}

pub fn add_alloy(by: TestClient, name: Str, incompatible_with: List<Text> = []) -> Reply {
  alloy = json.object().put("name", name).put("incompatible_with", incompatible_with)
  by.post("/alloys", alloy.finish())
}

// Samples

pub fn try_request(by: TestClient, steps: List<Step>, alloy: Str) -> Reply {
  sample = json.object().put("label", "{by.name}'s springs").put("alloy", alloy).put("steps", steps)
  by.post("/samples", sample.finish())
}

// Returns the new sample's id.
pub fn request(by: TestClient, steps: List<Step>, alloy: Str = "nivarox") -> Text {
  try_request(by, steps, alloy).text_at("id")
}

// Describes a sample, as in "waiting, step 1, 0 min".
pub fn Lab.progress(self, id: Str) -> Text {
  sample = @mia.get("/samples/{id}")
  "{sample.text_at("status")}, step {sample.int_at("step")}, {sample.int_at("minutes_done")} min"
}

pub fn Lab.held_by(self, id: Str) -> Text? {
  sample = @tom.get("/samples/{id}")
  if sample.contains("held_by") { sample.text_at("held_by") } else { none }
}

pub fn Lab.can_run(self, id: Str) -> Bool? {
  sample = @tom.get("/samples/{id}")
  if sample.contains("can_run") { sample.json_at("can_run") == "true" } else { none }
}

pub fn Lab.event_types(self, id: Str) -> List<Text> {
  column(@tom.get("/samples/{id}/history?limit=200"), "history", "event.type")
}

pub fn hand_over(by: TestClient, id: Str, to: Str) -> Reply {
  by.post("/samples/{id}/handover", json.object().put("metallurgist", to).finish())
}

// Decisions and changes of duration

pub fn decision_about(load: Str, decision: Str) -> Text {
  json.object().put("decision", decision).put("load", load).put("note", "hardness checked").finish()
}

// The body of a decision about the sample as it's shown now.
pub fn Lab.decision(self, id: Str, decision: Str) -> Text {
  decision_about(@held_by(id) else "", decision)
}

pub fn send_decision(by: TestClient, id: Str, body: Str) -> Reply {
  by.post("/samples/{id}/decision", body)
}

pub fn Lab.decide(self, id: Str, decision: Str) -> Reply {
  send_decision(@mia, id, @decision(id, decision))
}

pub fn duration(number: Int, min_minutes: Int, max_minutes: Int) -> Text {
  json.object()
    .put("step", number)
    .put("min_minutes", min_minutes)
    .put("max_minutes", max_minutes)
    .finish()
}

pub fn send_duration(by: TestClient, id: Str, body: Str) -> Reply {
  by.post("/samples/{id}/duration", body)
}

// Returns the sample's progress after the change, or the code of a 409.
pub fn Lab.change(self, id: Str, number: Int, min_minutes: Int, max_minutes: Int) -> Text {
  (was, events) = (@tom.get("/samples/{id}"), @event_types(id))
  reply = send_duration(@mia, id, duration(number, min_minutes, max_minutes))
  now = @tom.get("/samples/{id}")
  if reply.status() == 409 {
    expect now.body == was.body and @event_types(id) == events
    return reply.text_at("error")
  }

  expect reply.status() == 200 and reply.body == now.body
  expect now.int_at("steps.{number - 1}.min_minutes") == min_minutes
  expect now.int_at("steps.{number - 1}.max_minutes") == max_minutes
  expect @event_types(id) == events + ["duration_changed"]
  @progress(id)
}

// Loads

pub fn Lab.claim_work(self, furnace: Str = "tube") -> Reply {
  @tom.post("/furnaces/{furnace}/claim", "")
}

pub fn Lab.cancel(self, load: Reply) -> Reply {
  @tom.post("/loads/{load.text_at("id")}/cancel", "")
}

pub fn Lab.report_lost_log(self, load: Reply) -> Reply {
  @tom.post("/loads/{load.text_at("id")}/log-lost", "")
}

pub fn log_body(readings: List<Reading>) -> Text {
  json.object().put("readings", readings).finish()
}

pub fn Lab.send_log(self, load: Reply, body: Str) -> Reply {
  @tom.post("/loads/{load.text_at("id")}/log", body)
}

pub fn Lab.return_log(self, load: Reply, readings: List<Reading>) -> Reply {
  @send_log(load, log_body(readings))
}

// Claims a load, and returns its log.
pub fn Lab.heat(self, readings: List<Reading>) -> Reply { @return_log(@claim_work(), readings) }

pub fn samples_in(load: Reply) -> List<Text> { column(load, "places", "sample") }

// Describes a load, as in "508.33 for 30, ramps [7]".
pub fn plan_of(load: Reply) -> Text {
  ramps = List.filled_by(load.int_at("places.size"), i => load.int_at("places.{i}.ramp_minutes"))
  "{load.json_at("setting.celsius")} for {load.int_at("setting.minutes")}, ramps {ramps}"
}

// Describes every field that one place's judgment shows, in order, as in
// "overheated, log_gap, 30 min, 360 s unseen, 2 lost".
pub fn judgment_of(load: Reply, at: Size = 0) -> Text {
  judgment = json.parse(load.json_at("places.{at}.judgment"))
  var parts = List<Text>()
  for json.Member { name, value, .. } in judgment.root().entries() {
    parts.push(match name {
      "verdict" | "cause" => value.text()
      "minutes" => "{value.int()} min"
      "unseen_seconds" => "{value.int()} s unseen"
      "lost_minutes" => "{value.int()} lost"
      else => panic("a judgment has no other fields")
    })
  }

  expect parts[0] == judgment.at("verdict").text()
  parts.join(", ")
}
