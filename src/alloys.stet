// The routes for alloys, and for the pairs of them that are incompatible.
import error
import json { Json }
import server/http { Created, Reply, Request, Response, SignedIn, Staff }
import server/verbs { Verbs }
import ./access
import ./lab/alloy { Alloy }
import ./lab/code { Code }
import ./state { database, State }

pub fn add_routes(edit router: http.Router<Text>) {
  router.read("GET /alloys", list)
  router.write("POST /alloys", create)
  router.write("PUT /alloys/:name/incompatible/:other", forbid_pair)
  router.write("DELETE /alloys/:name/incompatible/:other", allow_pair)
}

data AlloyView is Json { name: Text, incompatible_with: List<Text> }
data AlloyList is Json { alloys: List<AlloyView> }

fn view(name: Str, alloy: Alloy) -> AlloyView {
  AlloyView { name, incompatible_with: alloy.incompatible_with.keys().sorted() }
}

fn list(_: SignedIn<Text>, request: Request) -> AlloyList {
  database.read(request, state => {
    AlloyList { alloys: state.alloys.all().map(row => view(row.key(), row.value())) }
  })
}

// The list is required, so that nobody makes an alloy compatible with everything by forgetting it.
data NewAlloy is Json { name: Code, incompatible_with: List<Code> }

fn create(caller: SignedIn<Text>, request: Request, new: NewAlloy) -> Response {
  database.write(request, caller, (state, tx) => {
    access.require_role(state, tx, :metallurgist)
    add_alloy(edit state, new.name, new.incompatible_with)
    alloy = state.alloys.get(new.name) else panic("it was just added")
    Created(view(new.name, alloy)).respond()
  })
}

fn add_alloy(edit state: State, name: Str, incompatible_with: [Code]) {
  claim if succeeds {
    every other in incompatible_with { lists(state, name, other) }
  }

  if state.alloys.has(name) { fail error.conflict("that alloy exists", code: "taken") }

  state.alloys.insert(name, Alloy {})
  for done, other in incompatible_with {
    // Each pair rewrites the new alloy's row, and has to keep the pairs before it.
    invariant every earlier in incompatible_with[..done] { lists(state, name, earlier) }

    error.check(state.alloys.has(other), "there's no such alloy", code: "unknown_alloy")
    keep_apart(edit state, name, other)
  }
}

data Warning is Json { running_loads: List<Text> }

// This can't separate samples that are already in a furnace, so it names the loads that have both.
fn forbid_pair(caller: SignedIn<Text>, request: Request, name: Str, other: Str) -> Response {
  database.write(request, caller, (state, tx) => {
    access.require_role(state, tx, :metallurgist)
    keep_apart(edit state, name, other)
    running_loads = state.loads.all_by(it => it.furnace).to_list().filter_map(((id, load)) => {
      if load.has_alloy(name) and load.has_alloy(other) { copy id } else { none }
    })

    http.json_of(200, Warning { running_loads })
  })
}

// Only a manager may, since other metallurgists' samples may depend on the pair being kept apart.
fn allow_pair(caller: Staff<Text>, request: Request, name: Str, other: Str) -> Response {
  database.write(request, caller, (state, _) => {
    for (a, b) in [(name, other), (other, name)] {
      is_known = state.alloys.update(a, alloy => alloy.incompatible_with.retain(each => each != b))
      if not is_known { fail error.not_found() }
    }

    http.empty(204)
  })
}

// Each alloy's row names the other.
fn keep_apart(edit state: State, name: Str, other: Str) {
  claim if succeeds { lists(state, name, other) and lists(state, other, name) }

  error.check(name != other, "an alloy can't be incompatible with itself", code: "same_alloy")
  for (a, b) in [(name, other), (other, name)] {
    is_known = state.alloys.update(a, alloy => { alloy.incompatible_with.add(b) })
    if not is_known { fail error.not_found() }
  }
}

spec fn lists(state: State, name: Str, other: Str) -> Bool {
  state.alloys.row(name) is some(alloy) and alloy.incompatible_with.has(other)
}
