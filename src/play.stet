// The routes for a player's evening.
import error
import server/http { Request, SignedIn }
import server/verbs { Verbs }
import ./access
import ./report { Report }
import ./state { database }

pub fn add_routes(edit router: http.Router<Text>) {
  router.read("GET /campaigns/:id/report", latest_report)
  router.read("GET /campaigns/:id/days/:day/report", report_of_day)
}

fn latest_report(caller: SignedIn<Text>, request: Request, id: Str) -> Report {
  database.read(request, state => error.found(access.viewer_for(caller).latest_report(state, id)))
}

fn report_of_day(caller: SignedIn<Text>, request: Request, id: Str, day: Int) -> Report {
  database.read(request, state => error.found(access.viewer_for(caller).report(state, id, day)))
}
