// The quotas, which are checked but not proved. They have a message, so going over one gets 409.
part of state

fn keep_quotas(before: State, after: State, edit tx: Tx) {
  tx.guard_rule(
    "furnace quota",
    after.furnaces.size() <= 200,
    message: "There are already 200 furnaces.",
  )

  tx.guard_rule("alloy quota", after.alloys.size() <= 500, message: "There are already 500 alloys.")

  // This only stops new requests, since a sample has to be able to come back from a load.
  queue_has_room = after.samples.size() == before.samples.size()
    or after.samples.count_by(it => it.status, Status.waiting.name) <= 10_000
  tx.guard_rule("queue quota", queue_has_room, message: "10,000 samples are already waiting.")
}
