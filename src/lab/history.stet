// The record of what has happened to a sample.
import json { Json }

pub type Event = requested | withdrawn
pub Event is Json

// `by` is a member's id.
pub data Entry { at: Moment, by: Text, event: Event }
pub Entry is Json
