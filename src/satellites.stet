// The routes for satellites and their timetables.
import error
import json { Json }
import server/http { Created, Reply, Request, Response, SignedIn }
import server/verbs { Verbs }
import ./access { Engineer, Observer, Operator }
import ./api { large_body, Page, Paging }
import ./names { Name }
import ./state { database, Satellite, State, TimetableChange }
import ./timetable { Pass, Timetable, UnknownStation }

pub fn add_routes(edit router: http.Router<Text>) {
  router.write("POST /satellites", create)
  router.read("GET /satellites", list)
  router.read("GET /satellites/:name", show)
  router.read("GET /satellites/:name/passes", show_passes)
  router.with(large_body, group => group.write("PUT /satellites/:name/passes", replace_passes))
  router.write("POST /satellites/:name/contact/regained", regain_contact)
  router.with(http.Options { ignores_unknown_names: true }, group => {
    group.write("POST /satellites/:name/contact/lost", lose_contact)
  })
}

data SatelliteView { name: Text, contact_ends: Moment?, run: Text? }
SatelliteView is Json { writes_null = true }

fn view(state: State, name: Str, satellite: Satellite, now: Moment) -> SatelliteView {
  contact_ends = satellite.timetable.contact_end(now)
  SatelliteView { name, contact_ends, run: state.active_run(name).map(((id, _)) => id) }
}

data NewSatellite is Json { name: Name }

fn create(engineer: Engineer, request: Request, new: NewSatellite) -> Response {
  database.write(request, engineer.caller, (state, tx) => {
    if state.satellites.has(new.name) {
      fail error.conflict("a satellite already has that name", code: "taken")
    }

    if state.active_run(new.name) is not none { panic("only a satellite that exists has a run") }
    satellite = Satellite { timetable: Timetable.new() }
    state.satellites.insert(new.name, satellite)
    Created(view(state, new.name, satellite, tx.now)).respond()
  })
}

fn list(_: Observer, request: Request, paging: Paging) -> Page<SatelliteView> {
  now = api.now()
  database.read(request, state => {
    rows = state.satellites.all()
    api.page(
      rows.page(paging.from, paging.limit, (name, satellite) => view(state, name, satellite, now))
    )
  })
}

fn show(_: Observer, request: Request, name: Str) -> SatelliteView {
  now = api.now()
  database.read(request, state => view(state, name, error.found(state.satellites.get(name)), now))
}

type Passes = List<Pass> where it.size <= 2_000, "may have at most 2,000 passes"
data PassList is Json { passes: Passes }

fn show_passes(_: Observer, request: Request, name: Str) -> PassList {
  database.read(request, state => {
    PassList { passes: error.found(state.satellites.get(name)).timetable.passes }
  })
}

fn replace_passes(engineer: Engineer, request: Request, name: Str, new: PassList) -> Response {
  change_timetable(engineer.caller, request, name, :replace_passes(new.passes))
}

data Loss is Json { station: Text? = none }

fn lose_contact(
  operator: Operator,
  request: Request,
  name: Str,
  body: http.Body,
  loss: http.Later<Loss>,
) -> Response {
  station = if body.bytes.is_empty() { none } else { loss.read().station }
  change: TimetableChange = if station is some(lost) { :lose_station(lost) } else { :lose_contact }
  change_timetable(operator.caller, request, name, change)
}

fn regain_contact(operator: Operator, request: Request, name: Str) -> Response {
  change_timetable(operator.caller, request, name, :regain_contact)
}

fn change_timetable(
  caller: SignedIn<Text>,
  request: Request,
  name: Str,
  change: TimetableChange,
) -> Response {
  database.write(request, caller, (state, tx) => {
    if not state.satellites.has(name) { fail error.not_found() }
    state.change_timetable(name, change, tx.now) catch UnknownStation(_) {
      unknown = error.bad_request("isn't in the satellite's timetable", code: "unknown_station")
      fail error.with_field(unknown, "station")
    }

    http.json_of(200, view(state, name, error.found(state.satellites.get(name)), tx.now))
  })
}
