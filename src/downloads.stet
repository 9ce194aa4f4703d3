// The routes that say what a bundle requires. A single file is treated as a bundle of one.
import error
import server/http { Request }
import server/verbs { Verbs }
import ./access { Member }
import ./plan { Plan }
import ./report { Report }
import ./state { database, State }

pub fn add_routes(edit router: http.Router<Text>) {
  router.read(
    "GET /bundles/:id/report",
    (_: Member, request: Request, id: Str) => send_report(request, :bundle, id),
  )
  router.read(
    "GET /files/:id/report",
    (_: Member, request: Request, id: Str) => send_report(request, :file, id),
  )
}

type Subject = bundle | file

fn look_up(state: State, subject: Subject, id: Str) -> Plan {
  licenses = state.licenses.all().to_map()
  match subject {
    :bundle => plan.plan_for(state.files, licenses, error.found(state.bundles.get(id)).files)
    :file => {
      if not state.files.has(id) { fail error.not_found() }
      plan.plan_for(state.files, licenses, [id])
    }
  }
}

fn send_report(request: Request, subject: Subject, id: Str) -> http.Response {
  database.read(request, state => http.json_of(200, report.report_on(look_up(state, subject, id))))
}
