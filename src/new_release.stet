// The route that makes a release, by recording what a download holds now.
import error
import json { Json }
import server/http { Created, Reply, Request, Response }
import server/saved_state { Tx }
import server/verbs { Verbs }
import ./access { Member }
import ./choices { check_all_stored, is_todays, plan_today }
import ./design { FileId }
import ./downloads
import ./manifest { Manifest, manifest_of }
import ./notice
import ./one_line { Sentence, Title }
import ./patience { with_retries }
import ./plan { Plan }
import ./releases
import ./standing { compare }
import ./state { Choice, database, Holdings, Release, State }
import ./thanks { Thanks }

pub fn add_routes(edit router: http.Router<Text>) { router.write("POST /releases", create) }

data NewRelease is Json { name: Title, place: Sentence, bundle: Text?, files: Choice? }

// What's being released: a choice of files with its thanks, and all that it calls for today.
data Snapshot { files: Choice, thanks: Thanks, plan: Plan, manifest: Manifest }

// The plan is made inside the change, so a correction is either in the release or comes after it.
fn create(member: Member, request: Request, new: NewRelease) -> Response {
  claim before record(snapshot: saved) {
    any chosen_by(new: asked) returned chosen { asked == new and chosen.thanks == saved.thanks }
  }

  with_retries(() => database.write(request, member.caller, (state, tx) => {
    access.check_is_member(tx)
    Chosen { files, thanks } = chosen_by(state, new)
    check_all_stored(state, files)
    today = plan_today(state, files)
    if today.is_withheld() { return downloads.refusal(today) }

    id = tx.new_id()
    snapshot = Snapshot { files, thanks, manifest: manifest_of(today), plan: today }
    release = record(edit state, tx, id, new, snapshot)
    checkup = compare(take snapshot.manifest, take snapshot.plan, is_closed: false)
    Created(releases.view(id, release, checkup)).respond()
  }))
}

data Chosen { files: Choice, thanks: Thanks }

fn chosen_by(state: State, new: NewRelease) -> Chosen {
  claim if succeeds {
    match new.bundle {
      some(id) => state.bundles.row(id)?.thanks == result.thanks
      none => result.thanks.is_empty()
    }
  }

  match (new.bundle, new.files) {
    (some(id), none) => {
      bundle = state.bundles.get(id)
        else fail error.bad_request("that bundle isn't in the store", "unknown_bundle")
      Chosen { files: bundle.files, thanks: bundle.thanks }
    }
    (none, some(files)) => Chosen { files, thanks: [] }
    else => fail error.bad_request("send exactly one of bundle and files", "bundle_or_files")
  }
}

fn record(edit state: State, tx: Tx, id: Str, new: NewRelease, snapshot: Snapshot) -> Release {
  proved require is_todays(snapshot.plan, state, snapshot.files)
  proved require not snapshot.plan.is_withheld() and snapshot.manifest.honors(snapshot.plan)
  claim state.releases.row(id) == result and result.files == snapshot.files
  claim every file: Text { result.holds(file) == snapshot.manifest.includes(file) }
  claim state.recordings.holds_manifest(id, snapshot.manifest)
  claim any text: Text {
    state.recordings.holds_notice(id, text)
      and result.notice_size == text.size
      and notice.lists_credits(text, snapshot.plan.credits)
      and notice.lists_thanks(text, snapshot.plan.credits, snapshot.thanks)
  }

  Snapshot { files, thanks, plan: today, manifest: listed } = snapshot
  text = notice.notice_for(today, thanks)
  release = Release {
    name: new.name,
    place: new.place,
    owner: tx.user_id,
    at: tx.now,
    files,
    originals: originals_in(today),
    notice_size: text.size,
  }

  prove every file: Text { release.holds(file) == listed.includes(file) } by {
    if today.lineage.position(file) is some(at) {
      prove today.lineage.works[at].id == file
      prove today.chosen.has(at) == any chosen in files { chosen == file }
    }
  }

  state.releases.insert(id, release)
  add_holdings(edit state.holdings, id, release.held())
  state.recordings.add(id, text, listed)
  release
}

fn originals_in(plan: Plan) -> List<FileId> {
  claim every id: Text {
    (any file in result { file == id })
      == (plan.lineage.position(id) is some(at)
        and plan.packing.included.has(at)
        and not plan.chosen.has(at))
  }

  added = plan.packing.included.keys().filter(at => not plan.chosen.has(at))
  added.map(at => plan.lineage.works[at].id)
}

fn add_holdings(edit holdings: Holdings, id: Str, files: [FileId]) {
  for done, file in files {
    invariant every earlier in files[..done] { holdings.row((earlier, id)) is not none }

    holdings.put((file, id), ())
  }
}
