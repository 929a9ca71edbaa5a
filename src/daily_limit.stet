// How many notebooks a pupil may check in a day.
import json { Json }
import server/http { Request, Response, SignedIn, Staff }
import server/verbs { Verbs }
import ./state { database, State }

pub fn add_routes(edit router: http.Router<Text>) {
  router.read("GET /daily-limit", show_limit)
  router.write("PUT /daily-limit", set_limit)
}

pub fn claims_left(state: State, checker: Str, today: Int) -> Int {
  open_claims = state.notebooks.count_by(it => it.claimant_and_day, (checker, today))
  used = state.checks_made(checker, today) + open_claims
  max(state.daily_limit - used, 0)  // The teacher may have lowered the limit.
}

data DailyLimit is Json { notebooks: Size }

fn show_limit(_: SignedIn<Text>) -> DailyLimit {
  DailyLimit { notebooks: database.state().daily_limit }
}

fn set_limit(teacher: Staff<Text>, request: Request, limit: DailyLimit) -> Response {
  database.write(request, teacher, (state, _) => {
    state.daily_limit = limit.notebooks
    http.json_of(200, limit)
  })
}
