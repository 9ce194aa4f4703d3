// These tests break each rule in `State.rules` on purpose. The routes never do, so nothing else
// would notice if a rule were weakened or removed.
import ./contents { Content }
import ./design { Attribution, Design, Sources }

const plain = Terms { title: "Plain", requires_credit: true, requires_source: false }
const kit = Bundle { name: "Kit", owner: "ann", files: ["box"] }

fn file_of(uploader: Str, sources: Sources = [], license: Str = "BY") -> Design {
  attribution = Attribution { authors: ["Ann Lee"], license, sources, editable: true }
  Design { name: "box.scad", uploader, attribution, content: Content.of("cube();") }
}

// Returns whether the rules let `user_id` make this edit. Sam is the only steward, and Ann has
// uploaded the file "box" and saved the bundle "kit". Cy has remixed the box, and made a
// correction.
fn is_allowed(user_id: Str, make_edit: fn(edit State)) -> Bool {
  var before = State {}
  before.licenses.put("BY", plain)
  before.files.put("box", file_of("ann"))
  before.contents.add("box", "cube();")
  before.bundles.put("kit", kit)
  before.files.put("remix", file_of("cy", ["box"]))
  before.corrections.put(("remix", 1), correction_by("cy", by_bo))
  role = if user_id == "sam" { access.steward_rank } else { access.member_rank }
  var after = copy before, tx = saved_state.fake_tx(user_id, Moment.epoch(), role)
  make_edit(edit after)
  saved_state.run_rules(before, after, edit tx)
  tx.broken_rule is none
}

test "only a steward can change the table of terms" {
  lax = Terms { ..plain, requires_credit: false }
  expect is_allowed("sam", state => state.licenses.put("BY", lax))
  expect not is_allowed("ann", state => state.licenses.put("BY", lax))
  expect not is_allowed("ann", state => state.licenses.put("Lax", lax))
}

test "a license is never removed, and mentions only others in the table" {
  expect not is_allowed("sam", state => state.licenses.remove("BY"))
  picky = Terms { ..plain, never_with: ["typo"] }
  expect not is_allowed("sam", state => state.licenses.put("BY", picky))
}

test "the table has at most 100 licenses" {
  expect is_allowed("sam", state => for i in 1..100 { state.licenses.put("L{i}", plain) })
  expect not is_allowed("sam", state => for i in 1..101 { state.licenses.put("L{i}", plain) })
}

fn correction_by(member: Str, after: Attribution) -> Correction {
  Correction {
    member,
    at: Moment.epoch(),
    reason: "Oops.",
    before: file_of("ann").attribution,
    after,
    affected_bundles: [],
  }
}

// Corrects the box, and records that.
fn correct(edit state: State, member: Str, attribution: Attribution) {
  state.files.put("box", Design { ..file_of("ann"), attribution, revision: 2 })
  state.corrections.put(("box", 2), correction_by(member, attribution))
}

const by_bo = Attribution { authors: ["Bo Chen"], license: "BY", sources: [], editable: true }

test "only its uploader or a steward can change a file" {
  member = each("ann", "sam", "bo")
  expect is_allowed(member, state => correct(edit state, member, by_bo)) == (member != "bo")
  expect not is_allowed("bo", state => state.files.put("lid", file_of("ann")))
}

test "a file is never removed or replaced" {
  expect not is_allowed("sam", state => state.files.remove("box"))
  expect not is_allowed("sam", state => state.files.put("box", file_of("sam")))
  for content in [none, some(Content.of("sphere();"))] {
    expect not is_allowed("ann", state => state.files.put("box", Design {
      ..file_of("ann"),
      content,
    }))
  }
}

test "stored bytes are never lost" {
  expect not is_allowed("sam", state => state.contents = Contents())
}

test "a file names a license in the table, and files that were stored" {
  expect is_allowed("bo", state => state.files.put("lid", file_of("bo", ["box"])))
  expect not is_allowed("bo", state => state.files.put("lid", file_of("bo", ["typo"])))
  expect not is_allowed("bo", state => state.files.put("lid", file_of("bo", ["lid"])))
  expect not is_allowed("bo", state => state.files.put("lid", file_of("bo", license: "typo")))
}

test "a member has at most 10,000 files" {
  file = file_of("ann")
  expect is_allowed("ann", state => for i in 1..10_000 { state.files.put("{i}", file) })
  expect not is_allowed("ann", state => for i in 1..10_001 { state.files.put("{i}", file) })
}

test "a member has at most 16 GiB" {
  excess = each(0, 1)
  content = Content { size: (16 << 30) + excess, sha256: "" }
  expect is_allowed("bo", state => state.files.put("lid", Design { ..file_of("bo"), content }))
    == (excess == 0)
}

test "only its owner or a steward can change a bundle" {
  expect is_allowed(each("ann", "sam"), state => state.bundles.remove("kit"))
  expect not is_allowed("bo", state => state.bundles.remove("kit"))
  expect not is_allowed("bo", state => state.bundles.put("forged", kit))
}

test "a bundle names only stored files" {
  expect not is_allowed("ann", state => state.bundles.put("new", Bundle { ..kit, files: ["typo"] }))
}

test "a member has at most 1,000 bundles" {
  expect is_allowed("ann", state => for i in 1..1_000 { state.bundles.put("{i}", kit) })
  expect not is_allowed("ann", state => for i in 1..1_001 { state.bundles.put("{i}", kit) })
}

test "no file is its own ancestor" {
  looped = Attribution { ..by_bo, sources: [each("box", "remix")] }
  expect not is_allowed("ann", state => correct(edit state, "ann", looped))
}

test "each change to an attribution is recorded" {
  unrecorded = Design { ..file_of("ann"), attribution: by_bo, revision: 2 }
  expect not is_allowed("ann", state => state.files.put("box", unrecorded))
  expect not is_allowed("ann", state => correct(edit state, "sam", by_bo))
}

test "a correction is never changed or removed" {
  expect not is_allowed("sam", state => state.corrections.remove(("remix", 1)))
}

test "a member makes at most 10,000 corrections" {
  made = correction_by("ann", by_bo)
  expect is_allowed("ann", state => for i in 0..10_000 { state.corrections.put(("box", i), made) })
  expect not is_allowed(
    "ann",
    state => for i in 0..10_001 { state.corrections.put(("box", i), made) },
  )
}
