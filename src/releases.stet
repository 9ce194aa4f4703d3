// The routes for showing, downloading and closing a release. A release records what a download held
// when it was published. How that compares with today is worked out each time that it's asked for,
// so no correction or change of terms has to update it.
import error
import format { Flat }
import json { Json }
import server/http { Request, Response }
import server/verbs { Verbs }
import ./access { Member }
import ./archive
import ./downloads { Outcome }
import ./lineage
import ./manifest { Difference }
import ./one_line { Sentence }
import ./recordings { Recordings }
import ./release_list { as_listed, count_names, summary, Summary }
import ./report { Problem }
import ./standing { check_up, Checkup }
import ./state { Closing, database, Release, State }

pub fn add_routes(edit router: http.Router<Text>) {
  router.read("GET /releases/:id", show)
  router.read("GET /releases/:id/notice", show_notice)
  router.stream("GET /releases/:id/download", download)
  router.write("POST /releases/:id/close", close)
}

pub data ReleaseView is Json {
  summary: Flat<Summary>,
  added: Difference,
  removed: Difference,
  problem_count: Int,
  problems: List<Problem>,
}

pub fn view(id: Str, release: Release, take checkup: Checkup) -> ReleaseView {
  Checkup { today, standing, added, removed, .. } = take checkup
  ReleaseView {
    summary: Flat(summary(id, release, as_listed(standing))),
    added,
    removed,
    problem_count: today.problem_count(),
    problems: report.problems_in(today),
  }
}

fn show(_: Member, request: Request, id: Str) -> Response {
  database.read(request, state => {
    release = error.found(state.releases.get(id))
    http.json_of(200, view(id, release, check_up(state, id, release)))
  })
}

fn show_notice(_: Member, request: Request, id: Str) -> Response {
  database.read(request, state => {
    if not state.releases.has(id) { fail error.not_found() }
    http.text(200, state.recordings.notice(id))
  })
}

fn download(_: Member, edit out: http.Stream, request: Request, id: Str) {
  database.read(request, state => outcome_for(state, id)).send("release-{id}.tar", edit out)
}

fn outcome_for(state: State, id: Str) -> Outcome {
  claim if succeeds and result is :ready(_) {
    any check_up(checked, checked_id, release) returned checkup {
      identical(checked, state)
        and checked_id == id
        and state.releases.row(id) == release
        and checkup.standing is :current
    }
  }

  Checkup { recorded, today, standing, .. } =
    check_up(state, id, error.found(state.releases.get(id)))
  match standing {
    :closed => fail already_closed()
    :withheld => :refused(downloads.refusal(today))
    :outdated => fail error.conflict("this release isn't what's owed today", code: "outdated")
    :current => :ready(archive.as_released(state.recordings.notice(id), recorded, today))
  }
}

fn already_closed() -> error.Error { error.conflict("this release is closed", code: "closed") }

data NewClosing is Json { reason: Sentence }

fn close(member: Member, request: Request, id: Str, new: NewClosing) -> Response {
  database.write(request, member.caller, (state, tx) => {
    // An ancestry or a recording may be of any size, and closing has to work all the same.
    claim lineage.trace never called and count_names never called and Recordings.read never called

    var release = error.found(state.releases.get(id))
    access.check_may_change(tx, release.owner)
    if release.closed is not none { fail already_closed() }

    release.closed = Closing { member: tx.user_id, at: tx.now, reason: new.reason }
    state.releases.put(id, release)
    http.json_of(200, summary(id, release, :closed))
  })
}
