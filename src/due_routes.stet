// The routes that set dormancy periods.
import json { Json }
import server/http { Later, Request, Response }
import server/verbs { Verbs }
import ./access { Finance }
import ./dormancy { Years }
import ./queries
import ./state { database }
import ./us_states { UsState }

pub fn add_routes(edit router: http.Router<Text>) {
  router.write("PUT /dormancy/:state", set_period)
  router.write("DELETE /dormancy/:state", remove_period)
}

data NewPeriod is Json { years: Years }

fn set_period(staff: Finance, request: Request, state: UsState, new: NewPeriod) -> Response {
  save_period(staff, request, state, new.years)
}

data NoFields is Json {}

fn remove_period(
  staff: Finance,
  request: Request,
  state: UsState,
  body: Later<NoFields>,
) -> Response {
  if request.has_body() { _ = body.read() }  // This refuses any name in it.
  save_period(staff, request, state, none)
}

data PeriodView { state: UsState, years: Int? }
PeriodView is Json { writes_null = true }

fn save_period(staff: Finance, request: Request, state: UsState, years: Years?) -> Response {
  queries.allow_only(request, [])
  database.write(request, staff.caller, (stored, _) => {
    stored.set_period(state, years)
    http.json_of(200, PeriodView { state, years: stored.period(state) })
  })
}
