// The routes that say what a bundle requires, and send it. A single file is treated as a bundle of
// one, so there's no way to get it without its credits.
import error
import json { Json }
import server/http { Request, Response }
import server/verbs { Verbs }
import ./access { Member }
import ./archive { Archive }
import ./choices { is_todays, plan_today }
import ./notice
import ./plan { Plan }
import ./report { Problem }
import ./state { database, State }
import ./thanks { Thanks }

pub fn add_routes(edit router: http.Router<Text>) {
  router.read("GET /bundles/:id/report", (_: Member, request: Request, id: Str) => {
    report_reply(request, :bundle, id)
  })

  router.read("GET /files/:id/report", (_: Member, request: Request, id: Str) => {
    report_reply(request, :file, id)
  })

  router.read("GET /bundles/:id/notice", (_: Member, request: Request, id: Str) => {
    notice_reply(request, :bundle, id)
  })

  router.read("GET /files/:id/notice", (_: Member, request: Request, id: Str) => {
    notice_reply(request, :file, id)
  })

  router.stream(
    "GET /bundles/:id/download",
    (_: Member, edit out: http.Stream, request: Request, id: Str) => {
      download(request, :bundle, id, edit out)
    },
  )

  router.stream(
    "GET /files/:id/download",
    (_: Member, edit out: http.Stream, request: Request, id: Str) => {
      download(request, :file, id, edit out)
    },
  )
}

type Subject = bundle | file

data Found { plan: Plan, thanks: Thanks }

fn look_up(state: State, subject: Subject, id: Str) -> Found {
  claim if succeeds {
    match subject {
      :bundle => state.bundles.row(id) is some(bundle)
        and is_todays(result.plan, state, bundle.files)
        and result.thanks == bundle.thanks
      :file => is_todays(result.plan, state, [id]) and result.thanks.is_empty()
    }
  }

  match subject {
    :bundle => {
      bundle = error.found(state.bundles.get(id))
      Found { plan: plan_today(state, bundle.files), thanks: bundle.thanks }
    }
    :file => {
      if not state.files.has(id) { fail error.not_found() }
      Found { plan: plan_today(state, [id]), thanks: [] }
    }
  }
}

spec fn has_found_thanks(subject: Subject, id: Str, thanks: Thanks) -> Bool {
  any look_up(_, kind, key) returned found {
    kind == subject and key == id and found.thanks == thanks
  }
}

fn report_reply(request: Request, subject: Subject, id: Str) -> Response {
  database.read(request, state => {
    http.json_of(200, report.report_on(look_up(state, subject, id).plan))
  })
}

fn notice_reply(request: Request, subject: Subject, id: Str) -> Response {
  claim before notice.notice_for(_, thanks) { has_found_thanks(subject, id, thanks) }

  database.read(request, state => {
    found = look_up(state, subject, id)
    if found.plan.is_withheld() { return refusal(found.plan) }
    http.text(200, notice.notice_for(found.plan, found.thanks))
  })
}

pub type Outcome = ready(Archive) | refused(Response)

pub fn Outcome.send(take self, name: Str, edit out: http.Stream) {
  match take self {
    :ready(packed) => packed.send(name, edit out)
    :refused(response) => out.send(response)
  }
}

fn download(request: Request, subject: Subject, id: Str, edit out: http.Stream) {
  claim before archive.archive_for(_, thanks) { has_found_thanks(subject, id, thanks) }

  outcome = database.read(request, state => {
    found = look_up(state, subject, id)
    if found.plan.is_withheld() {
      Outcome.refused(refusal(found.plan))
    } else {
      :ready(archive.archive_for(found.plan, found.thanks))
    }
  })

  outcome.send("{subject.name}-{id}.tar", edit out)
}

// This is like any other error, but also has the problems.
data Refusal is Json { error: Text, message: Text, problem_count: Int, problems: List<Problem> }

pub fn refusal(withheld: Plan) -> Response {
  proved require withheld.is_withheld()

  body = Refusal {
    error: "withheld",
    message: "This is withheld until its problems are resolved.",
    problem_count: withheld.problem_count(),
    problems: report.problems_in(withheld),
  }

  http.json(409, json.encode(body))
}
