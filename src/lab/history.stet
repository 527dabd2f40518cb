// The record of what has happened to a sample.
import json { Json }
import ./sample { Decision, Judgment, StepNumber }
import ./treatment { TimeLimits }

pub type Event =
  | requested
  | loaded(InLoad)
  | load_canceled(InLoad)
  | judged(Judged)
  | decided(Decided)
  | handed_over(HandedOver)
  | withdrawn
  | duration_changed(DurationChanged)

pub Event is Json { tag = :member("type") }

pub data InLoad { load: Text }
pub data Judged { load: Text, judgment: Judgment }
pub data Decided { decision: Decision, note: Note }
pub data HandedOver { from: Text, to: Text }
pub data DurationChanged { step: StepNumber, from: TimeLimits, to: TimeLimits }

pub type Note = Text where it.size <= 4_000

// `by` is a member's id.
pub data Entry { at: Moment, by: Text, event: Event }
pub Entry is Json
