// The routes for correcting what a file says about where it came from.
import error
import format { Flat }
import json { Json }
import server/http { Created, Reply, Request, Response }
import server/verbs { Verbs }
import ./access { Member }
import ./design { Attribution }
import ./files
import ./impact
import ./lineage { Loop }
import ./one_line { Sentence }
import ./paging { Listing, Wanted }
import ./patience { patient, with_retries }
import ./state { Correction, database }

pub fn add_routes(edit router: http.Router<Text>) {
  router.read("GET /files/:id/corrections", list)
  router.read("GET /files/:id/bundles", preview)

  router.with(patient, group => {
    // allow(mass-assignment): a correction replaces the whole attribution.
    group.write("POST /files/:id/corrections", correct)
  })
}

// `revision` is the one that the correction gave the file.
data CorrectionView is Json {
  revision: Int,
  member: Text,
  at: Moment,
  reason: Text,
  before: Attribution,
  after: Attribution,
  affected_bundles: List<Text>,
  affected_releases: List<Text>,
}

fn view(
  revision: Int,
  correction: Correction,
  take affected_releases: List<Text>,
) -> CorrectionView {
  Correction { member, at, reason, before, after, affected_bundles, .. } = correction
  CorrectionView {
    revision,
    member,
    at,
    reason,
    before,
    after,
    affected_bundles,
    affected_releases,
  }
}

fn list(_: Member, request: Request, id: Str, wanted: Wanted) -> Listing<CorrectionView> {
  database.read(request, state => {
    if not state.files.has(id) { fail error.not_found() }
    rows = state.corrections.all().under(id)
    page = rows.page(wanted.from, wanted.limit, ((_, revision), row) => {
      view(revision, row, state.affected_releases(id, revision, row))
    })

    Listing { items: page.items, next: page.next }
  })
}

data Preview is Json { bundles: List<Text> }

// The bundles that a correction would affect if it were made now.
fn preview(_: Member, request: Request, id: Str) -> Preview {
  database.read(request, state => {
    if not state.files.has(id) { fail error.not_found() }
    Preview { bundles: impact.bundles_drawing_on(state.files, state.bundles, id) }
  })
}

// `revision` is the one that the sender saw, so that they can't undo a correction by accident.
data NewCorrection is Json { revision: Int, reason: Sentence, attribution: Flat<Attribution> }

fn correct(
  member: Member,
  request: Request,
  id: Str,
  new: NewCorrection,
  body: http.Later<json.Doc>,
) -> Response {
  mentions_original = body.read().root().get("original") is not none
  with_retries(() => database.write(request, member.caller, (state, tx) => {
    was = error.found(state.files.get(id))
    var file = was
    access.check_may_change(tx, file.uploader)
    if new.revision != file.revision {
      fail error.conflict("the file is at revision {file.revision}", code: "stale_revision")
    }

    (before, after) = (copy file.attribution, new.attribution.value)
    error.check(
      mentions_original or before.original is none,
      "the file has an original, so name it again, or send null to drop it and its credits",
      "original_left_out",
    )
    error.check(after != before, "that's what the file already says", "unchanged")
    files.check_references(state, after)

    file.attribution = after
    file.revision += 1
    state.files.put(id, file)
    if lineage.find_loop(state.files, id) is some(found) {
      state.files.put(id, was)  // A 409 discards the edit anyway, but a proof doesn't know that.
      return loop_refusal(found)
    }

    affected_bundles = impact.bundles_drawing_on(state.files, state.bundles, id)
    affected_releases = impact.releases_drawing_on(state.files, state.releases, state.holdings, id)
    correction = Correction {
      member: tx.user_id,
      at: tx.now,
      reason: new.reason,
      before,
      after,
      affected_bundles,
      names_releases: not affected_releases.is_empty(),
    }

    state.corrections.insert((id, file.revision), correction)
    if correction.names_releases {
      state.recordings.add_affected(id, file.revision, affected_releases)
    }

    Created(view(file.revision, correction, affected_releases)).respond()
  }))
}

data LoopRefusal is Json { error: Text, message: Text, chain: List<Text> }

fn loop_refusal(found: Loop) -> Response {
  message = "That would make the file its own ancestor."
  http.json(409, json.encode(LoopRefusal { error: "own_ancestor", message, chain: found.ids }))
}
