// The routes for the lab's furnaces.
import format
import json { Json }
import server/http { Request, Response, SignedIn, Staff }
import server/verbs { Verbs }
import ./lab/code { Code }
import ./lab/furnace { Furnace }
import ./state { database, State }

pub fn add_routes(edit router: http.Router<Text>) {
  router.read("GET /furnaces", list)

  // allow(mass-assignment): a manager sets every field of a furnace.
  router.write("PUT /furnaces/:name", save)
}

// A furnace is free if it has no `load`.
data FurnaceView is Json { name: Text, furnace: format.Flat<Furnace>, load: Text? }
data FurnaceList is Json { furnaces: List<FurnaceView> }

fn view(state: State, name: Str, furnace: Furnace) -> FurnaceView {
  FurnaceView { name, furnace: format.Flat(furnace), load: state.running_load(name) }
}

fn list(_: SignedIn<Text>, request: Request) -> FurnaceList {
  database.read(request, state => {
    FurnaceList { furnaces: state.furnaces.all().map(row => view(state, row.key(), row.value())) }
  })
}

// The body is read twice: as a new furnace, which needs every required field, and as changes to an
// existing one. A load that's already running keeps its setting, its rates and its samples.
fn save(
  caller: Staff<Text>,
  request: Request,
  name: Code,
  new: Furnace,
  changes: http.Later<http.Patch<Furnace>>,
) -> Response {
  database.write(request, caller, (state, _) => {
    status: u16 = if state.furnaces.has(name) { 200 } else { 201 }
    furnace = if state.furnaces.get(name) is some(saved) {
      // allow(mass-assignment): a manager may change every field of a furnace.
      changes.read().applied_to(saved)
    } else {
      new
    }

    state.furnaces.put(name, furnace)
    http.json_of(status, view(state, name, furnace))
  })
}
