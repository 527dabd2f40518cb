// Saving a furnace.
import server/scenarios
import ../lab/fixtures { dipping_log, quenching_tube, ramping_tube, tempering, tube }
import ../lab/furnace { Furnace }
import ./helpers { hire, log_in, request, required_fields, save_furnace, with_lab, with_server }

test "a manager describes the furnaces" with scenarios {
  with_server(() => {
    boss = log_in("boss")
    tom = hire(boss, "tom", "technician")
    expect save_furnace(tom, "tube", tube).status() == 403
    backward = `{"min_celsius":100,"max_celsius":99,"atmospheres":["argon","vacuum"],"capacity":3}`
    expect boss.put("/furnaces/tube", backward).status() == 400
    expect save_furnace(boss, "tube", tube).status() == 201
    expect save_furnace(boss, "tube", Furnace { ..tube, capacity: 8 }).status() == 200

    listed = tom.get("/furnaces")
    expect listed.int_at("furnaces.size") == 1 and listed.int_at("furnaces.0.capacity") == 8
  })
}

test "a furnace may have either rate, from 0.01 to 10,000" with scenarios {
  with_lab(lab => {
    lab.refit(Furnace { ..ramping_tube, heating_per_minute: 0.01, cooling_per_minute: 10_000 })
    for field in ["heating_per_minute", "cooling_per_minute"] {
      for bad in ["0", "-1", "1.001", "10000.01"] {
        body = required_fields(ramping_tube).raw(field, bad).finish()
        expect lab.boss.put("/furnaces/tube", body).status() == 400
      }
    }

    listed = lab.tom.get("/furnaces")
    expect listed.json_at("furnaces.0.heating_per_minute") == "0.01"
    expect listed.json_at("furnaces.0.cooling_per_minute") == "10000.00"

    lab.refit(Furnace { ..ramping_tube, heating_per_minute: none })
    expect not lab.tom.get("/furnaces").contains("heating_per_minute")
    lab.refit(quenching_tube)
    expect not lab.tom.get("/furnaces").contains("per_minute")
  })
}

test "saving a furnace keeps the settings that are left out" with scenarios {
  with_lab(lab => {
    lab.refit(Furnace { ..ramping_tube, in_service: false })
    roomy = Furnace { ..ramping_tube, capacity: 10 }
    required = required_fields(roomy).finish()
    larger = lab.boss.put("/furnaces/tube", required)
    expect larger.int_at("capacity") == 10 and larger.json_at("in_service") == "false"
    expect larger.json_at("cooling_per_minute") == "2.00"

    changes = required_fields(roomy).put("in_service", true).raw("cooling_per_minute", "null")
    quenching = lab.boss.put("/furnaces/tube", changes.finish())
    expect quenching.json_at("in_service") == "true" and not quenching.contains("cooling")
    for saved in [larger, quenching] {
      expect saved.json_at("tolerance_celsius") == "2.00"
      expect saved.json_at("heating_per_minute") == "10.00"
    }

    expect lab.boss.put("/furnaces/tube", `{"capacity":10}`).status() == 400
    new = lab.boss.put("/furnaces/box", required)
    expect new.status() == 201 and new.json_at("in_service") == "true"
    expect new.json_at("tolerance_celsius") == "0.00" and not new.contains("per_minute")
  })
}

table OptionalSetting | low: Str | high: Str  | may_be_null: Bool {
  tolerance_celsius   | "0.00"   | "999.99"   | false
  in_service          | "false"  | "true"     | false
  heating_per_minute  | "0.01"   | "10000.00" | true
  cooling_per_minute  | "0.07"   | "9999.99"  | true
}

type Sending = left_out | null | low | high

test "a furnace has the last value that was accepted for each setting" (saves: [[Sending; 4]; 8])
    with scenarios {
  with_server(() => {
    boss = log_in("boss")
    expect boss.put("/furnaces/tube", required_fields(tube).finish()).status() == 201
    var expected: List<Text> = ["0.00", "true", "null", "null"]
    for save in saves {
      var fields = required_fields(tube), if_accepted = copy expected, is_refused = false
      for at, setting in OptionalSetting.all {
        if_accepted[at] = match save[at] {
          :left_out => continue
          :null => "null"
          :low => setting.low
          :high => setting.high
        }

        fields = fields.raw(setting.name, if_accepted[at])
        if save[at] is :null and not setting.may_be_null { is_refused = true }
      }

      reply = boss.put("/furnaces/tube", fields.finish())
      expect reply.status() == if is_refused { 400 } else { 200 }
      if not is_refused { expected = if_accepted }

      listed = boss.get("/furnaces")
      expect expected == OptionalSetting.all.map(setting => {
        if listed.contains(setting.name) {
          listed.json_at("furnaces.0.{setting.name}")
        } else {
          "null"
        }
      })
    }
  })
}

test "a furnace that's taken out of service finishes its load, and gets no other" with scenarios {
  with_lab(lab => {
    lab.refit(ramping_tube)
    id = request(lab.mia, [tempering(33)])
    load = lab.claim_work()
    retired = save_furnace(lab.boss, "tube", Furnace { ..ramping_tube, in_service: false })
    expect retired.text_at("load") == load.text_at("id")

    expect lab.return_log(load, dipping_log([1_200])).status() == 200
    expect lab.progress(id) == "waiting, step 1, 20 min" and lab.can_run(id) == false
    refusal = lab.claim_work()
    expect refusal.status() == 409 and refusal.text_at("error") == "out_of_service"
  })
}
