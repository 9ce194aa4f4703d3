// The routes for releases. A release records what a download held when it was published. How that
// compares with today is worked out each time that it's asked for, so no correction or change of
// terms has to update it.
import error
import format { Flat }
import json { Json }
import server/http { Created, Reply, Request, Response }
import server/saved_state { Tx }
import server/verbs { Verbs }
import ./access { Member }
import ./archive
import ./choices { check_all_stored, is_todays, plan_today }
import ./design { FileId }
import ./downloads { Outcome }
import ./lineage
import ./manifest { Difference, Manifest, manifest_of }
import ./notice
import ./one_line { Sentence, Title }
import ./patience { with_retries }
import ./plan { Plan }
import ./recordings { Recordings }
import ./release_list { as_listed, count_names, summary, Summary }
import ./report { Problem }
import ./standing { check_up, Checkup, compare }
import ./state { Choice, Closing, database, Holdings, Release, State }
import ./thanks { Thanks }

pub fn add_routes(edit router: http.Router<Text>) {
  router.read("GET /releases/:id", show)
  router.read("GET /releases/:id/notice", show_notice)
  router.stream("GET /releases/:id/download", download)
  router.write("POST /releases", create)
  router.write("POST /releases/:id/close", close)
}

data ReleaseView is Json {
  summary: Flat<Summary>,
  added: Difference,
  removed: Difference,
  problem_count: Int,
  problems: List<Problem>,
}

fn view(id: Str, release: Release, take checkup: Checkup) -> ReleaseView {
  Checkup { today, standing, added, removed, .. } = take checkup
  ReleaseView {
    summary: Flat(summary(id, release, as_listed(standing))),
    added,
    removed,
    problem_count: today.problem_count(),
    problems: report.problems_in(today),
  }
}

fn show(_: Member, request: Request, id: Str) -> Response {
  database.read(request, state => {
    release = error.found(state.releases.get(id))
    http.json_of(200, view(id, release, check_up(state, id, release)))
  })
}

fn show_notice(_: Member, request: Request, id: Str) -> Response {
  database.read(request, state => {
    if not state.releases.has(id) { fail error.not_found() }
    http.text(200, state.recordings.notice(id))
  })
}

fn download(_: Member, edit out: http.Stream, request: Request, id: Str) {
  database.read(request, state => outcome_for(state, id)).send("release-{id}.tar", edit out)
}

fn outcome_for(state: State, id: Str) -> Outcome {
  claim if succeeds and result is :ready(_) {
    any check_up(checked, checked_id, release) returned checkup {
      identical(checked, state)
        and checked_id == id
        and state.releases.row(id) == release
        and checkup.standing is :current
    }
  }

  Checkup { recorded, today, standing, .. } =
    check_up(state, id, error.found(state.releases.get(id)))
  match standing {
    :closed => fail already_closed()
    :withheld => :refused(downloads.refusal(today))
    :outdated => fail error.conflict("this release isn't what's owed today", code: "outdated")
    :current => :ready(archive.as_released(state.recordings.notice(id), recorded, today))
  }
}

fn already_closed() -> error.Error { error.conflict("this release is closed", code: "closed") }

data NewRelease is Json { name: Title, place: Sentence, bundle: Text?, files: Choice? }

fn chosen_by(state: State, new: NewRelease) -> (Choice, Thanks) {
  claim if succeeds {
    match new.bundle {
      some(id) => state.bundles.row(id)?.thanks == result.1
      none => result.1.is_empty()
    }
  }

  match (new.bundle, new.files) {
    (some(id), none) => {
      bundle = state.bundles.get(id)
        else fail error.bad_request("that bundle isn't in the store", "unknown_bundle")
      (bundle.files, bundle.thanks)
    }
    (none, some(files)) => (files, [])
    else => fail error.bad_request("send exactly one of bundle and files", "bundle_or_files")
  }
}

fn originals_in(plan: Plan) -> List<FileId> {
  claim every id: Text {
    (any file in result { file == id })
      == (plan.lineage.position(id) is some(at)
        and plan.packing.included.has(at)
        and not plan.chosen.has(at))
  }

  added = plan.packing.included.keys().filter(at => not plan.chosen.has(at))
  added.map(at => plan.lineage.works[at].id)
}

// The plan is made inside the change, so a correction is either in the release or comes after it.
fn create(member: Member, request: Request, new: NewRelease) -> Response {
  claim before record(_, _, _, _, saved, _, _, _) {
    any chosen_by(_, asked) returned chosen { asked == new and chosen.1 == saved }
  }

  with_retries(() => database.write(request, member.caller, (state, tx) => {
    access.check_is_member(tx)
    (files, thanks) = chosen_by(state, new)
    check_all_stored(state, files)
    today = plan_today(state, files)
    if today.is_withheld() { return downloads.refusal(today) }

    (id, listed) = (tx.new_id(), manifest_of(today))
    release = record(edit state, id, new, files, thanks, today, listed, tx)
    Created(view(id, release, compare(listed, today, is_closed: false))).respond()
  }))
}

fn record(
  edit state: State,
  id: Str,
  new: NewRelease,
  files: Choice,
  thanks: Thanks,
  today: Plan,
  listed: Manifest,
  tx: Tx,
) -> Release {
  proved require is_todays(today, state, files) and not today.is_withheld() and listed.honors(today)
  claim state.releases.row(id) == result and result.files == files
  claim every file: Text { result.holds(file) == listed.includes(file) }
  claim state.recordings.holds_manifest(id, listed)
  claim any text: Text {
    state.recordings.holds_notice(id, text)
      and result.notice_size == text.size
      and notice.lists_credits(text, today.credits)
      and notice.lists_thanks(text, today.credits, thanks)
  }

  text = notice.notice_for(today, thanks)
  release = Release {
    name: new.name,
    place: new.place,
    owner: tx.user_id,
    at: tx.now,
    files,
    originals: originals_in(today),
    notice_size: text.size,
  }

  prove every file: Text { release.holds(file) == listed.includes(file) } by {
    if today.lineage.position(file) is some(at) {
      prove today.lineage.works[at].id == file
      prove today.chosen.has(at) == any chosen in files { chosen == file }
    }
  }

  state.releases.insert(id, release)
  add_holdings(edit state.holdings, id, release.held())
  state.recordings.add(id, text, listed)
  release
}

fn add_holdings(edit holdings: Holdings, id: Str, files: [FileId]) {
  for done, file in files {
    invariant every earlier in files[..done] { holdings.row((earlier, id)) is not none }

    holdings.put((file, id), ())
  }
}

data NewClosing is Json { reason: Sentence }

fn close(member: Member, request: Request, id: Str, new: NewClosing) -> Response {
  database.write(request, member.caller, (state, tx) => {
    // An ancestry or a recording may be of any size, and closing has to work all the same.
    claim lineage.trace never called and count_names never called and Recordings.read never called

    var release = error.found(state.releases.get(id))
    access.check_may_change(tx, release.owner)
    if release.closed is not none { fail already_closed() }

    release.closed = Closing { member: tx.user_id, at: tx.now, reason: new.reason }
    state.releases.put(id, release)
    http.json_of(200, summary(id, release, :closed))
  })
}
