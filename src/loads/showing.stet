// Showing loads and their logs.
part of loads

data LoadView is Json {
  id: Text,
  furnace: Text,
  technician: Text,
  claimed_at: Moment,
  status: LoadStatus,
  setting: Setting,
  rates: format.Flat<Rates>,
  places: List<Place>,
  is_fullest: Bool,
  log: LogSummary?,
}

fn view(id: Str, load: Load) -> LoadView {
  Load { furnace, technician, claimed_at, setting, places, is_fullest, status, log, .. } = load
  rates = format.Flat(load.rates)
  LoadView { id, furnace, technician, claimed_at, status, setting, rates, places, is_fullest, log }
}

data LoadList is Json { loads: List<LoadView>, next: Text? }

fn list(_: SignedIn<Text>, request: Request, wanted: WantedPage) -> LoadList {
  paging.refuse_unknown_parameters(request)
  database.read(request, state => {
    page =
      state.loads.all().reversed().page(wanted.from, wanted.limit, (id, load) => view(id, load))
    LoadList { loads: page.items, next: page.next }
  })
}

fn show(_: SignedIn<Text>, request: Request, id: Str) -> LoadView {
  database.read(request, state => view(id, error.found(state.loads.get(id))))
}

fn show_log(_: SignedIn<Text>, request: Request, id: Str) -> TemperatureLog {
  database.read(request, state => TemperatureLog { readings: error.found(state.logs.get(id)) })
}
