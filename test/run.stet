// A check of the built server, for what a simulation can't show: real sockets, files and speed. It
// runs in an empty folder, with the program's path in PROGRAM and its address in URL.
import exec
import json { Json }
import random
import settings
import web

data Session is Json { token: Text }
data Reading is Json { second: Int, celsius: F64 }
data TemperatureLog is Json { readings: List<Reading> }
data Judgment is Json { verdict: Text, minutes: Int }
data Place is Json { sample: Text, judgment: Judgment? }
data Load is Json { id: Text, places: List<Place>, is_fullest: Bool }
data Sample is Json { id: Text, can_run: Bool }
data Samples is Json { samples: List<Sample> }
data Limit is Json { max_minutes: Int }
data Treatment is Json { steps: List<Limit> }
data Fit is Json { can_run: Bool }
data Fits is Json { furnaces: List<Fit> }

data Step is Json {
  min_celsius: Int,
  max_celsius: Int,
  min_minutes: Int,
  max_minutes: Int,
  atmosphere: Text = "argon",
}

const password = "a long password"

// Starts the server, and waits until it says that it's ready.
fn start() -> exec.Child {
  program = settings.program("PROGRAM") else panic("PROGRAM isn't set")
  manager = [
    exec.EnvVar { name: "MANAGER_NAME", value: "boss" },
    exec.EnvVar { name: "MANAGER_PASSWORD", value: password },
  ]
  options = exec.Start {
    settings: manager,
    output: :pipe,
    error: :inherit,
    overrides: exec.any_environment(),
  }

  :started(server) = exec.start(program, options) else panic("the server didn't start")
  if Exec.stream(server, :output)?.next() is none { panic("the server didn't start") }
  server
}

fn log_in(name: Str) -> web.Client {
  url = settings.url("URL") else panic("URL isn't set")
  var client = web.Client { site: web.site(url) }
  login = json.object().put("name", name).put("password", password).finish()
  client.auth = web.bearer_from_secret(client.post_json<Session>("/login", login).token, url)
  client
}

fn hire(boss: web.Client, name: Str, role: Str) -> web.Client {
  person = json.object().put("name", name).put("password", password).put("role", role)
  _ = boss.post_json<json.Tree>("/people", person.finish())
  log_in(name)
}

// These are the most that the service allows.
const furnace_count = 200
const alloy_count = 500
const queue_size = 10_000
const capacity = 200
const step_count = 50
const reading_count = 100_000

// `rate` is for both heating and cooling.
fn add_furnace(boss: web.Client, name: Str, rate: F64? = none, tolerance: Int = 0) {
  var furnace = json.object()
    .put("min_celsius", 20)
    .put("max_celsius", 1_200)
    .put("atmospheres", ["argon"])
    .put("capacity", capacity)
    .put("tolerance_celsius", tolerance)
  if rate is some(degrees) {
    furnace = furnace.put("heating_per_minute", degrees).put("cooling_per_minute", degrees)
  }

  _ = boss.request("/furnaces/{name}", web.Request { method: "PUT", body: :json(furnace.finish()) })
}

// Three quarters of the pairs are incompatible, so a mixed load takes a long search.
fn add_alloys(mia: web.Client, edit rng: random.Rng) {
  var names = List<Text>()
  for number in 0..alloy_count {
    others = names.filter(_ => rng.below(4) != 0)
    alloy = json.object().put("name", "alloy-{number}").put("incompatible_with", others)
    _ = mia.post_json<json.Tree>("/alloys", alloy.finish())
    names.push("alloy-{number}")
  }
}

// Every range has 500 degrees in it, and no two are likely to be the same.
fn request_sample(mia: web.Client, alloy: Int, edit rng: random.Rng) -> web.SendResult {
  step = Step {
    min_celsius: 499 - rng.below(400),
    max_celsius: 501 + rng.below(400),
    min_minutes: 1_000 - rng.below(900),
    max_minutes: 2_000 + rng.below(900),
  }

  sample = json.object()
    .put("label", "x".repeat(500))
    .put("alloy", "alloy-{alloy}")
    .put("steps", List.filled(step_count, step))
  mia.send("/samples", web.Request { method: "POST", body: :json(sample.finish()) })
}

fn timed_post(what: Literal, client: web.Client, path: Url, body: json.Whole) -> Load {
  started = Clock.monotonic()
  load = client.post_json<Load>(path, body)
  Console.print(
    "{what}: {load.places.size} samples (fullest: {load.is_fullest}) in {Clock.monotonic() - started}"
  )
  load
}

// Gives the last sample of a running load the longest maximum for its first step.
fn lengthen_last(mia: web.Client, load: Load) {
  id = load.places[load.places.size - 1].sample
  limits = json.object().put("step", 1).put("min_minutes", 1).put("max_minutes", 43_200)
  started = Clock.monotonic()
  changed = mia.post_json<Treatment>("/samples/{id}/duration", limits.finish())
  Console.print("a change of duration in a full load: {Clock.monotonic() - started}")
  if changed.steps[0].max_minutes != 43_200 { panic("the duration didn't change") }
}

fn main() {
  var server = start(), rng = random.new(1)
  boss = log_in("boss")
  (mia, tom) = (hire(boss, "mia", "metallurgist"), hire(boss, "tom", "technician"))
  add_furnace(boss, "tube")
  add_alloys(mia, edit rng)

  // The oldest have one alloy, so that the first load is full.
  for at in 0..queue_size {
    alloy = if at < capacity { 0 } else { rng.below(alloy_count) }
    if request_sample(mia, alloy, edit rng).status() != 201 { panic("a request was refused") }
  }

  one_too_many = request_sample(mia, 0, edit rng)
  if one_too_many.status() != 409 { panic("the queue went over its quota") }

  full = timed_post("full claim", tom, "/furnaces/tube/claim", "\{}")
  if full.places.size != capacity { panic("the furnace isn't full") }
  lengthen_last(mia, full)

  log = TemperatureLog {
    readings: List.filled_by(reading_count, second => Reading { second, celsius: 500.25 }),
  }

  judged = timed_post("longest log", tom, "/loads/{full.id}/log", json.encode(log))
  expected = Judgment { verdict: "advances", minutes: (reading_count - 1) / 60 }
  if judged.places.any(place => place.judgment != expected) { panic("a verdict is wrong") }

  // The same samples are still the oldest, until they're held.
  again = tom.post_json<Load>("/furnaces/tube/claim", "\{}")
  _ = timed_post("lost log", tom, "/loads/{again.id}/log-lost", "\{}")
  hard = timed_post("hard claim", tom, "/furnaces/tube/claim", "\{}")

  add_furnace(boss, "tube-with-rates", rate: 0.37)
  ramped = timed_post("hard claim with rates", tom, "/furnaces/tube-with-rates/claim", "\{}")
  _ = timed_post("longest log with rates", tom, "/loads/{ramped.id}/log", json.encode(log))

  // These come first by name, and are too slow for any sample.
  for number in 2..furnace_count {
    add_furnace(boss, "slow-{number}", rate: 0.01, tolerance: 10)
  }

  started = Clock.monotonic()
  waiting = mia.get_json<Samples>("/samples?status=waiting&limit=200").samples
  fits = mia.get_json<Fits>("/samples/{waiting[0].id}/furnaces").furnaces
  Console.print("a page of waiting samples, and one's furnaces: {Clock.monotonic() - started}")
  if waiting.any(sample => not sample.can_run) { panic("a sample can't run") }
  if fits.size != furnace_count or fits.count(fit => fit.can_run) != 2 { panic("a fit is wrong") }

  // It's all really on the disk.
  _ = exec.stop(server, :kill, 0s)
  server = start()
  if mia.get_json<Load>("/loads/{hard.id}") != hard { panic("the load is lost") }
  if mia.get_json<TemperatureLog>("/loads/{full.id}/log") != log { panic("the log is lost") }
  for list in ["samples", "loads", "alloys"] { _ = mia.get("/{list}?limit=200") }

  if exec.stop(server, :term, 10s) is not :exited(0) { panic("the server didn't stop cleanly") }
}
