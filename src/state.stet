// The stored data, and the rules that it follows. Each change is synced to disk before its response
// is sent.
import json { Json }
import server/saved_state { Tx }
import server/store
import ./lab/alloy { Alloy }
import ./lab/furnace { Furnace }
import ./lab/history { Entry, Event }
import ./lab/sample { Sample, Status }

// The library's rank for a manager's account. Everyone else has 0, and a Role.
pub const manager_rank = 1

pub type Role = metallurgist | technician
pub Role is Json

pub data SampleIndexes { status: store.Index<Text> }

pub SampleIndexes is store.Indexes<Text, Sample> {
  fn add_keys(edit self, _id: Text, sample: Sample) { @status.add(sample.status.name) }
}

pub type State {
  pub roles: store.Table<Text, Role> = store.Table(),        // by member id
  pub furnaces: store.Table<Text, Furnace> = store.Table(),  // by name
  pub alloys: store.Table<Text, Alloy> = store.Table(),      // by name
  // Ids sort in the order that they were made, so the oldest request comes first.
  pub samples: store.Table<Text, Sample, store.InMemory, SampleIndexes> = store.Table(),
  pub history: store.Table<(Text, Text), Entry> = store.Table(),  // by sample and entry id
}

pub State is store.Tables

pub const database = saved_state.Database<State>.new()

pub fn State.record(edit self, edit tx: Tx, sample_id: Str, take event: Event) {
  entry_id = tx.new_id()
  @history.insert((sample_id, entry_id), Entry { at: tx.now, by: tx.user_id, event })
}

pub State is saved_state.Stored {
  keeps_members = true

  // This runs after every change, whichever route made it. If a rule is broken, nothing is saved.
  fn rules(before: State, after: State, edit tx: Tx) {
    // A new table won't compile until it's listed here.
    State { roles, furnaces, alloys, samples, history } = after

    roles_by_manager = roles.all_changes(before.roles, (_, _, _) => tx.role >= manager_rank)
    tx.guard_rule("only a manager gives roles", roles_by_manager)

    furnaces_by_manager =
      furnaces.all_changes(before.furnaces, (_, _, _) => tx.role >= manager_rank)
    tx.guard_rule("only a manager changes a furnace", furnaces_by_manager)

    requests_are_fixed = samples.all_changes(before.samples, (_, old_row, new_row) => {
      was = old_row else return true
      new_row is some(now) and now.alloy == was.alloy and now.steps == was.steps
    })

    tx.guard_rule("a sample's alloy and steps never change", requests_are_fixed)

    is_recorded = samples.all_changes(before.samples, (id, _, _) => {
      history.count_under(id) > before.history.count_under(id)
    })

    tx.guard_rule("each change to a sample is recorded", is_recorded)
    tx.guard_rule("history is never rewritten", history.all_old_rows(before.history, _ => false))

    // These are quotas. They have a message, so going over one gets 409.
    tx.guard_rule(
      "furnace quota",
      furnaces.size() <= 200,
      message: "There are already 200 furnaces.",
    )

    tx.guard_rule("alloy quota", alloys.size() <= 500, message: "There are already 500 alloys.")

    // This only stops new requests, since a sample has to be able to come back from a load.
    queue_has_room = samples.size() == before.samples.size()
      or samples.count_by(it => it.status, Status.waiting.name) <= 10_000
    tx.guard_rule("queue quota", queue_has_room, message: "10,000 samples are already waiting.")
  }
}
