// Time in range that earns no whole minute.
import server/scenarios { kill, start }
import ../lab/fixtures { dipping_log, ramping_tube, reading, tempering }
import ./helpers { judgment_of, plan_of, request, with_lab }

test "a log that dips out of range each minute holds its sample" with scenarios {
  with_lab(lab => {
    lab.refit(ramping_tube)
    id = request(lab.mia, [tempering(33)])
    load = lab.heat(dipping_log(List.filled(30, 58)))
    expect judgment_of(load) == "overheated, unsteady, 0 min, 29 lost"
    expect lab.held_by(id) == load.text_at("id")

    expect lab.decide(id, "resume").status() == 200
    steady = lab.heat(dipping_log([1_800]))
    expect plan_of(steady) == "502.50 for 30, ramps [3]"
    expect judgment_of(steady) == "advances, 30 min"
    expect lab.progress(id) == "finished, step 1, 30 min"
  })
}

test "lost minutes may take a sample right up to its maximum" with scenarios {
  with_lab(lab => {
    lab.refit(ramping_tube)
    for (log, judgment, progress) in [
      (
        dipping_log([1_800, 59, 59, 59, 59, 3]),
        "advances, 30 min, 3 lost",
        "finished, step 1, 30 min",
      ),
      (
        dipping_log([1_800, 59, 59, 59, 59, 4]),
        "overheated, unsteady, 30 min, 4 lost",
        "held, step 1, 30 min",
      ),
      (
        dipping_log([2_040, 59, 59]),
        "overheated, too_long, 34 min, 1 lost",
        "held, step 1, 34 min",
      ),
    ] {
      id = request(lab.mia, [tempering(33)])
      expect judgment_of(lab.heat(log)) == judgment
      expect lab.progress(id) == progress
      if progress.starts_with("held") {
        expect lab.decide(id, "resume").text_at("error") == "nothing_to_resume"
      }
    }
  })
}

test "lost seconds add up across loads and a restart, but not across steps" with scenarios {
  last = each(39, 40)
  with_lab(lab => {
    lab.refit(ramping_tube)
    id = request(lab.mia, [tempering(33), tempering(33)])
    expect judgment_of(lab.heat(dipping_log([1_250, 50, 50]))) == "needs_more_time, 20 min, 2 lost"

    kill()
    start([])
    top_up = lab.heat(dipping_log([650, last]))
    expect plan_of(top_up) == "502.50 for 10, ramps [3]"
    if last == 40 {
      expect judgment_of(top_up) == "overheated, unsteady, 10 min, 4 lost"
      expect lab.progress(id) == "held, step 1, 30 min"
    } else {
      expect judgment_of(top_up) == "advances, 10 min, 3 lost"
      expect judgment_of(lab.heat(dipping_log([2_039]))) == "advances, 33 min"
      expect lab.progress(id) == "finished, step 2, 33 min"
    }
  })
}

test "a log's gap is added to a sample's lost minutes" with scenarios {
  with_lab(lab => {
    lab.refit(ramping_tube)
    log = dipping_log([1_830, 30])
    for (gap, outcome) in [(120, "advances"), (121, "overheated, unsteady")] {
      _ = request(lab.mia, [tempering(33)])
      expect judgment_of(lab.heat(log + [reading(log.size - 1 + gap, 499)]))
        == "{outcome}, 30 min, 1 lost"
    }
  })
}

test "a cancellation and a change of duration ignore lost minutes, and keep them" with scenarios {
  with_lab(lab => {
    id = request(lab.mia, [tempering(33)])
    expect judgment_of(lab.heat(dipping_log([1_250, 50, 50]))) == "needs_more_time, 20 min, 2 lost"
    expect lab.cancel(lab.claim_work()).status() == 200
    expect lab.change(id, 1, 21, 21) == "waiting, step 1, 20 min" and lab.can_run(id) == true
    expect judgment_of(lab.heat(dipping_log([60]))) == "overheated, unsteady, 1 min, 2 lost"
  })
}

test "a lost log shows no lost minutes, and resuming starts them from 0" with scenarios {
  with_lab(lab => {
    lab.refit(ramping_tube)
    id = request(lab.mia, [tempering(33)])
    expect judgment_of(lab.heat(dipping_log([1_250, 50, 50]))) == "needs_more_time, 20 min, 2 lost"
    expect judgment_of(lab.report_lost_log(lab.claim_work())) == "overheated, log_lost, 0 min"

    expect lab.decide(id, "resume").status() == 200
    top_up = lab.heat(dipping_log([650, 40]))
    expect plan_of(top_up) == "502.50 for 10, ramps [3]"
    expect judgment_of(top_up) == "advances, 10 min, 1 lost"
    expect lab.progress(id) == "finished, step 1, 30 min"
  })
}

test "a log whose every other reading is too cold neither earns nor loses a minute" with scenarios {
  with_lab(lab => {
    lab.refit(ramping_tube)
    _ = request(lab.mia, [tempering(33)])
    log = List.filled_by(31, i => reading(i * 60, if i % 2 == 0 { 499 } else { 502 }))
    expect judgment_of(lab.heat(log)) == "needs_more_time, 0 min"
  })
}
