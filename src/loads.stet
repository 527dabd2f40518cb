// The routes for loads, and what their three parts share.
part loads/showing, loads/claiming, loads/ending

import error
import format
import json { Json }
import server/http { Created, Reply, Request, Response, SignedIn }
import server/saved_state { Tx }
import server/verbs { Verbs }
import ./access
import ./harms
import ./lab/furnace { Furnace }
import ./lab/history { InLoad, Judged }
import ./lab/load { Load, LoadStatus, LogSummary, Place, are_same_places, has_sample }
import ./lab/moves
import ./lab/planner
import ./lab/rates { Rates }
import ./lab/sample { Judgment, Sample, Status }
import ./lab/setting { Setting }
import ./lab/temperature_log { Readings }
import ./paging { WantedPage }
import ./state { database, State }

pub fn add_routes(edit router: http.Router<Text>) {
  router.read("GET /loads", list)
  router.read("GET /loads/:id", show)
  router.read("GET /loads/:id/log", show_log)
  router.write("POST /loads/:id/cancel", cancel)
  router.write("POST /loads/:id/log-lost", report_lost_log)
  router.with(http.Options { cpu: 2s }, group => {
    group.write("POST /furnaces/:name/claim", claim_work)
  })

  router.with(http.Options { max_body: 10 << 20, cpu: 2s }, group => {
    // allow(mass-assignment): the technician supplies every field of a reading.
    group.write("POST /loads/:id/log", return_log)
  })
}

// A log is shown just as it was sent.
data TemperatureLog is Json { readings: Readings }

// Claiming and ending both loop over a load's places, and need these two in their invariants.
spec fn are_others_unchanged(before: State, after: State, places: [Place]) -> Bool {
  every id: Text {
    has_sample(places, id) or after.samples.row(id) == before.samples.row(id)
  }
}

// Each of these samples has a new entry in its history. No other has, and none is a decision.
spec fn are_recorded(before: State, after: State, places: [Place]) -> Bool {
  (every id: Text {
    added = after.entry_count(id) - before.entry_count(id)
    if has_sample(places, id) { added > 0 } else { added == 0 }
  })
    and every key: (Text, Text) {
      after.history.row(key) == before.history.row(key)
        or (before.history.row(key) is none
          and has_sample(places, key.0)
          and after.history.row(key)?.event is not some(:decided(_)))
    }
}
