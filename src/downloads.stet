// The routes that say what a bundle requires. A single file is treated as a bundle of one.
import error
import json { Json }
import server/http { Request, Response }
import server/verbs { Verbs }
import ./access { Member }
import ./notice
import ./plan { Plan }
import ./report { Problem }
import ./state { database, State }

pub fn add_routes(edit router: http.Router<Text>) {
  router.read("GET /bundles/:id/report", (_: Member, request: Request, id: Str) => {
    report_reply(request, :bundle, id)
  })

  router.read("GET /files/:id/report", (_: Member, request: Request, id: Str) => {
    report_reply(request, :file, id)
  })

  router.read("GET /bundles/:id/notice", (_: Member, request: Request, id: Str) => {
    notice_reply(request, :bundle, id)
  })

  router.read("GET /files/:id/notice", (_: Member, request: Request, id: Str) => {
    notice_reply(request, :file, id)
  })
}

type Subject = bundle | file

fn look_up(state: State, subject: Subject, id: Str) -> Plan {
  licenses = state.licenses.all().to_map()
  match subject {
    :bundle => plan.plan_for(state.files, licenses, error.found(state.bundles.get(id)).files)
    :file => {
      if not state.files.has(id) { fail error.not_found() }
      plan.plan_for(state.files, licenses, [id])
    }
  }
}

fn report_reply(request: Request, subject: Subject, id: Str) -> Response {
  database.read(request, state => http.json_of(200, report.report_on(look_up(state, subject, id))))
}

fn notice_reply(request: Request, subject: Subject, id: Str) -> Response {
  database.read(request, state => {
    found = look_up(state, subject, id)
    if found.is_withheld() { refusal(found) } else { http.text(200, notice.notice_for(found)) }
  })
}

// This is like any other error, but also has the problems.
data Refusal is Json { error: Text, message: Text, problem_count: Int, problems: List<Problem> }

fn refusal(withheld: Plan) -> Response {
  body = Refusal {
    error: "withheld",
    message: "This is withheld until its problems are resolved.",
    problem_count: withheld.problem_count(),
    problems: report.problems_in(withheld),
  }

  http.json(409, json.encode(body))
}
