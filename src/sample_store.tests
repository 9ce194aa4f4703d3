// A small store and some edits to it, for the tests of its rules and its quotas.
import server/saved_state
import ./access
import ./catalog { content_of }
import ./contents { Content }
import ./design { Attribution, Design, Sources }
import ./manifest { Manifest }
import ./one_line { Sentence }
import ./state { Bundle, Closing, Correction, Release, State }
import ./terms { Terms }

pub const plain = Terms { title: "Plain", requires_credit: true, requires_source: false }
pub const kit = Bundle { name: "Kit", owner: "ann", files: ["box"] }
pub const by_bo = Attribution { authors: ["Bo Chen"], license: "BY", sources: [], editable: true }

pub fn file_of(uploader: Str, sources: Sources = [], license: Str = "BY") -> Design {
  attribution = Attribution { authors: ["Ann Lee"], license, sources, editable: true }
  Design { name: "box.scad", uploader, attribution }
}

pub fn box() -> Design { Design { ..file_of("ann"), content: content_of("cube();") } }

// Ann has uploaded the file "box" and saved the bundle "kit". Cy has remixed the box, and made a
// correction.
pub fn sample() -> State {
  var state = State {}
  state.licenses.put("BY", plain)
  state.files.put("box", box())
  state.contents.add("box", "cube();")
  state.bundles.put("kit", kit)
  state.files.put("remix", file_of("cy", ["box"]))
  state.corrections.put(("remix", 1), correction_by("cy"))
  state
}

// Returns the first rule that `user_id` would break by this edit, or its message if it has one. Sam
// is the only steward, and Di is only an applicant.
pub fn refusal_in(before: State, user_id: Str, make_edit: fn(edit State)) -> Text? {
  role = match user_id {
    "sam" => access.steward_rank
    "di" => 0
    else => access.member_rank
  }

  var after = copy before, tx = saved_state.fake_tx(user_id, Moment.epoch(), role)
  make_edit(edit after)
  saved_state.run_rules(before, after, edit tx)
  tx.broken_rule.map(broken => "{broken.text()}")
}

pub fn refusal(user_id: Str, make_edit: fn(edit State)) -> Text? {
  refusal_in(sample(), user_id, make_edit)
}

pub fn is_allowed(user_id: Str, make_edit: fn(edit State)) -> Bool {
  refusal(user_id, make_edit) is none
}

// Adds a file whose row has this size, and stores this many bytes for it.
pub fn add_lid(edit state: State, size: Size, stored: Size) {
  state.files.put("lid", Design { ..file_of("bo"), content: Content { size, sha256: "" } })
  state.contents.add("lid", List.filled(stored, u8(0)))
}

pub fn correction_by(member: Str, after: Attribution = by_bo) -> Correction {
  Correction {
    member,
    at: Moment.epoch(),
    reason: "Oops.",
    before: box().attribution,
    after,
    affected_bundles: ["kit"],
  }
}

// Gives the box this attribution and revision, and saves the record, whether or not that agrees.
pub fn correct_box(
  edit state: State,
  record: Correction,
  attribution: Attribution = by_bo,
  revision: Int = 2,
) {
  state.files.put("box", Design { ..box(), attribution, revision })
  state.corrections.put(("box", revision), record)
}

const unlisted = Manifest { credits: [], works: [], files: [], terms: [] }

pub fn release_by(owner: Str) -> Release {
  Release {
    name: "Kit",
    place: "Shop",
    owner,
    at: Moment.epoch(),
    files: ["box"],
    originals: [],
    notice_size: 7,
  }
}

pub fn closed_by(
  member: Str,
  at: Moment = Moment.epoch(),
  reason: Sentence = "Replaced.",
) -> Release {
  Release { ..release_by("bo"), closed: Closing { member, at, reason } }
}

pub fn add_release(edit state: State, id: Str, release: Release) {
  state.releases.put(id, release)
  state.recordings.add(id, "CREDITS", unlisted)
  for file in release.held() { state.holdings.put((file, id), ()) }
}
