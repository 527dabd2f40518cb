// One run of a furnace.
import json { Json }
import ./rates { Rates }
import ./sample { Judgment, Sample }
import ./setting { Setting }
import ./temperature_log { Readings }
import ./treatment { Celsius }

pub type LoadStatus = running | judged | log_lost | canceled
pub LoadStatus is Json

// A sample's place in a load. `step` is counted from 1.
pub data Place {
  sample: Text,
  label: Text,
  alloy: Text,
  step: Int,
  ramp_minutes: Int = 0,
  judgment: Judgment? = none,
}

pub Place is Json

pub fn Place.is_new_place_of(self, sample: Sample) -> Bool {
  sample.status is :waiting
    and @label == sample.label
    and @alloy == sample.alloy
    and @step == sample.step_index + 1
    and @judgment is none
}

pub data LogSummary { peak_celsius: Celsius, unlogged_seconds: Int }
pub LogSummary is Json

pub fn LogSummary.of(readings: Readings) -> LogSummary {
  LogSummary {
    peak_celsius: temperature_log.peak(readings),
    unlogged_seconds: temperature_log.unlogged_seconds(readings),
  }
}

pub data Load {
  furnace: Text,
  technician: Text,
  claimed_at: Moment,
  setting: Setting,
  rates: Rates = Rates {},  // its furnace's, at the claim
  places: List<Place>,      // oldest request first
  is_fullest: Bool,
  status: LoadStatus = :running,
  log: LogSummary? = none,
}

pub fn Load.has_alloy(self, name: Str) -> Bool { @places.any(place => place.alloy == name) }

pub fn Load.repeats_a_sample(self) -> Bool {
  any at in 0..@places.size {
    any earlier in 0..at { @places[earlier].sample == @places[at].sample }
  }
}

pub fn Load.is_judged_by(self, readings: Readings) -> Bool {
  @status is :judged
    and @log is some(log)
    and readings.all(reading => reading.celsius <= log.peak_celsius)
    and readings.any(reading => reading.celsius == log.peak_celsius)
    and log.unlogged_seconds == temperature_log.unlogged_seconds(readings)
}

// Whether this is the load that was claimed as `claimed`, leaving aside how it has ended.
pub fn Load.has_same_plan(self, claimed: Load) -> Bool {
  Load { ..self, places: claimed.places, status: claimed.status, log: claimed.log } == claimed
    and are_same_places(@places, claimed.places)
}

// Their judgments may differ.
pub fn are_same_places(a: [Place], b: [Place]) -> Bool {
  a.size == b.size
    and every at in 0..a.size { Place { ..a[at], judgment: b[at].judgment } == b[at] }
}

pub spec fn Load.occupies(self, furnace: Str) -> Bool {
  @status is :running and @furnace == furnace
}

pub spec fn Load.is_running_with(self, id: Str) -> Bool {
  @status is :running and has_sample(@places, id)
}

// Whether it's set to give the sample at least `least` minutes, and at most `most` with its ramp.
pub spec fn Load.gives_between(self, id: Str, least: Int, most: Int) -> Bool {
  @places.first_where(it => it.sample == id) is some(place)
    and least <= @setting.minutes <= most - place.ramp_minutes
}

pub spec fn has_sample(places: [Place], id: Str) -> Bool { places.any(place => place.sample == id) }
