// People, their passwords and who may disable whom.
import server/members
import server/saved_state
import server/saved_state_disk
import server/scenarios { Reply, TestClient, anonymous, kill, start }
import ../lab/fixtures { aging, steady_log, tube }
import ../main
import ../state { database }
import ./helpers {
  add_person, duration, hand_over, hire, log_in, request, save_furnace, send_decision,
  send_duration, try_log_in, with_lab, with_server,
}

test "only a manager adds people, and they outlast a crash" with scenarios {
  with_server(() => {
    boss = log_in("boss")
    mia = hire(boss, "mia", "metallurgist")
    expect add_person(mia, "tom", "technician").status() == 403
    expect add_person(anonymous(), "tom", "technician").status() == 401
    expect add_person(boss, "tom", "wizard").status() == 400

    kill()
    start([])
    expect add_person(boss, "mia", "technician").status() == 409
  })
}

test "anyone may check the server's health, but logging out needs a token, and ends only that one"
    with scenarios {
  with_lab(lab => {
    expect anonymous().get("/healthz").status() == 200
    expect anonymous().post("/logout", "").status() == 401

    elsewhere = log_in("mia")
    expect lab.mia.post("/logout", "").status() == 204
    expect lab.mia.get("/samples").status() == 401
    expect elsewhere.get("/samples").status() == 200
  })
}

test "a new password shuts out whoever knew the first" with scenarios {
  with_lab(lab => {
    change = `{"old_password":"mia password","password":"only mia knows"}`
    expect lab.mia.post("/password", change).status() == 200
    expect lab.mia.get("/people").status() == 401
    expect try_log_in("mia", "mia password").status() == 401
    expect try_log_in("mia", "only mia knows").status() == 200
  })
}

fn start_with_manager(name: Str) {
  start(["MANAGER_NAME={name}", "MANAGER_PASSWORD={name} password"])
}

// `at` is the person's position in the list of people.
fn disable(by: TestClient, at: Int) -> Reply {
  by.delete("/people/{by.get("/people").text_at("people.{at}.id")}")
}

test "a new manager shuts out one who has left" with scenarios {
  with_server(() => {
    boss = log_in("boss")
    start_with_manager("chief")
    chief = log_in("chief")
    expect save_furnace(boss, "tube", tube).status() == 201
    for manager in [boss, chief] {
      refusal = disable(manager, 1)
      expect refusal.status() == 403 and refusal.text_at("error") == "outranked"
    }

    expect disable(chief, 0).status() == 204
    for is_restarted in [false, true] {
      if is_restarted { start_with_manager("boss") }
      expect boss.get("/people").status() == 401
      expect try_log_in("boss", "boss password").text_at("error") == "shut_out"
      expect chief.get("/people").json_at("people.0.disabled") == "true"
    }
  })
}

type Manager = boss | chief | head | dean

test "whatever names it's started with, a manager can disable just those who were added earlier" (
  starts: [Manager; 5],
  attempts: [(Manager, Manager); 8],
) with scenarios {
  with_server(() => {
    var added: List<Manager> = [:boss]
    for manager in starts {
      start_with_manager(manager.name)
      added.push_unique(manager)
    }

    managers = added.map(manager => log_in(manager.name))
    var disabled = Set<Int>()
    for (by, target) in attempts {
      (some(by_at), some(target_at)) = (added.find(by), added.find(target)) else continue
      if disabled.has(by_at) { continue }
      expect disable(managers[by_at], target_at).status()
        == if target_at < by_at { 204 } else { 403 }
      if target_at < by_at { disabled.add(target_at) }
    }

    for at, manager in managers {
      status = if disabled.has(at) { 401 } else { 201 }
      expect save_furnace(manager, manager.name, tube).status() == status
      expect add_person(manager, "{manager.name}-technician", "technician").status() == status
    }
  })
}

// Earlier versions gave every manager the same rank.
fn add_older_managers() {
  with saved_state.Store = saved_state_disk.open(database) {
    members.add_admin_from_env("FIRST", "FIRST_PASSWORD", database, role: 1)
    members.add_admin_from_env("SECOND", "SECOND_PASSWORD", database, role: 1)
  }
}

fn main_with_older_managers() -> u8 {
  add_older_managers() catch _ { return 1 }
  main.main()
}

test "managers from older data can't disable each other, and a new one can disable both"
    with scenarios {
  older: List<Str> = [
    "FIRST=boss",
    "FIRST_PASSWORD=boss password",
    "SECOND=head",
    "SECOND_PASSWORD=head password",
  ]
  scenarios.run(main_with_older_managers, settings: older, () => {
    start_with_manager("head")
    expect disable(log_in("head"), 0).text_at("error") == "outranked"
    expect disable(log_in("boss"), 1).text_at("error") == "outranked"

    start_with_manager("chief")
    for at in 0..2 { expect disable(log_in("chief"), at).status() == 204 }
  })
}

test "when a metallurgist leaves, a manager can hand their held sample to another" with scenarios {
  with_lab(lab => {
    id = request(lab.mia, [aging])
    load = lab.heat(steady_log(321, 60m))
    mia_id = lab.mia.get("/samples/{id}").text_at("metallurgist")
    max_id = add_person(lab.boss, "max", "metallurgist").text_at("id")
    expect hand_over(lab.boss, id, max_id).text_at("error") == "still_active"

    expect lab.boss.delete("/people/{mia_id}").status() == 204
    expect lab.tom.get("/people").json_at("people.1.disabled") == "true"
    expect lab.decide(id, "advance").status() == 401
    boss_id = lab.tom.get("/people").text_at("people.0.id")
    for unable in [mia_id, load.text_at("technician"), boss_id] {
      expect hand_over(lab.boss, id, unable).text_at("error") == "unknown_metallurgist"
    }

    max = log_in("max")
    expect hand_over(max, id, max_id).status() == 403
    handed = hand_over(lab.boss, id, max_id)
    expect handed.text_at("status") == "held" and handed.text_at("held_by") == load.text_at("id")
    expect send_duration(max, id, duration(1, 30, 40)).text_at("held_by") == load.text_at("id")
    expect send_decision(max, id, lab.decision(id, "scrap")).text_at("status") == "scrapped"
  })
}
