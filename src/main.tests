// These tests run the real server on a simulated network, disk and clock.
import json
import server/access_test { Customer }
import server/request_search
import server/scenarios { Reply, TestClient, anonymous, as_user, kill, start }

fn with_server(scenario: fn()) {
  scenarios.run(main, settings: ["MANAGER_NAME=boss", "MANAGER_PASSWORD=boss password"], scenario)
}

fn try_log_in(name: Str, password: Str) -> Reply {
  anonymous().post("/login", json.object().put("name", name).put("password", password).finish())
}

fn log_in(name: Str) -> TestClient {
  as_user(name).with_login(try_log_in(name, "{name} password"))
}

fn add_person(by: TestClient, name: Str, role: Str) -> Reply {
  person = json.object().put("name", name).put("password", "{name} password").put("role", role)
  by.post("/people", person.finish())
}

fn hire(boss: TestClient, name: Str, role: Str) -> TestClient {
  expect add_person(boss, name, role).status() == 201
  log_in(name)
}

test "only a manager adds people, and they outlast a crash" with scenarios {
  with_server(() => {
    boss = log_in("boss")
    mia = hire(boss, "mia", "metallurgist")
    expect add_person(mia, "tom", "technician").status() == 403
    expect add_person(anonymous(), "tom", "technician").status() == 401
    expect add_person(boss, "tom", "wizard").status() == 400

    kill()
    start([])
    expect add_person(boss, "mia", "technician").status() == 409
  })
}

const tube = `{"min_celsius":100,"max_celsius":900,"atmospheres":["argon","vacuum"],"capacity":3}`

test "a manager describes the furnaces" with scenarios {
  with_server(() => {
    boss = log_in("boss")
    tom = hire(boss, "tom", "technician")
    expect tom.put("/furnaces/tube", tube).status() == 403
    expect boss.put("/furnaces/tube", tube.replace("900", "99")).status() == 400
    expect boss.put("/furnaces/tube", tube).status() == 201
    expect boss.put("/furnaces/tube", tube.replace(":3", ":8")).status() == 200

    listed = tom.get("/furnaces")
    expect listed.int_at("furnaces.size") == 1 and listed.int_at("furnaces.0.capacity") == 8
  })
}

fn add_alloy(by: TestClient, name: Str, incompatible_with: List<Text> = []) -> Reply {
  alloy = json.object().put("name", name).put("incompatible_with", incompatible_with)
  by.post("/alloys", alloy.finish())
}

test "an incompatibility holds both ways, until a manager lifts it" with scenarios {
  with_server(() => {
    boss = log_in("boss")
    mia = hire(boss, "mia", "metallurgist")
    expect add_alloy(mia, "cube").status() == 201
    expect add_alloy(mia, "cube").status() == 409
    expect add_alloy(mia, "CuBe").status() == 400
    expect add_alloy(mia, "nivarox", ["brass"]).text_at("error") == "unknown_alloy"
    expect add_alloy(mia, "nivarox", ["nivarox"]).text_at("error") == "same_alloy"
    expect add_alloy(mia, "nivarox", ["cube"]).status() == 201
    expect mia.get("/alloys").json_at("alloys.0.incompatible_with") == `["nivarox"]`

    expect mia.put("/alloys/cube/incompatible/brass", "").status() == 404
    expect mia.delete("/alloys/cube/incompatible/nivarox").status() == 403
    expect boss.delete("/alloys/cube/incompatible/nivarox").status() == 204
    for i in 0..2 {
      expect mia.get("/alloys").json_at("alloys.{i}.incompatible_with") == "[]"
    }
  })
}

// The lab shares everything, so to the next two tests a "customer" is one group of colleagues.
fn set_up_customer(name: Str) -> Customer {
  boss = log_in("boss")
  metallurgist = hire(boss, name, "metallurgist")
  technician = hire(boss, "{name}-technician", "technician")
  _ = boss.put("/furnaces/{name}", tube)
  _ = add_alloy(metallurgist, name)
  _ = add_alloy(metallurgist, "{name}-copper", [name])
  _ = boss.delete("/alloys/{name}/incompatible/{name}-copper")
  _ = metallurgist.put("/alloys/{name}/incompatible/{name}-copper", "")
  Customer {
    people: [boss, metallurgist, technician],
    refused: [
      (metallurgist, "POST PUT /people/*"),
      (technician, "POST PUT /people/*"),
      (metallurgist, "PUT /furnaces/*"),
      (technician, "PUT /furnaces/*"),
      (metallurgist, "DELETE /alloys/*"),
      (technician, "POST PUT DELETE /alloys/*"),
    ],
  }
}

test "a stranger sees nothing, and each role keeps to its own routes" with scenarios {
  set_time_limit(5m)
  access_test.run(with_server, set_up_customer, [:shared("/*")])
}

test "no sequence of requests breaks a rule" (seed: request_search.Seed) with scenarios {
  request_search.run(with_server, seed, set_up_customer)
}
