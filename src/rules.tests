// These tests break each rule in `State.rules` on purpose. The routes never do, so nothing else
// would notice if a rule were weakened or removed. Each names the rule that it expects, since a bad
// change often breaks a second one too.
import server/members
import ./catalog { content_of }
import ./design { Attribution, Design }
import ./sample_store {
  add_lid, add_release, box, by_bo, closed_by, correct_box, correction_by, file_of, is_allowed, kit,
  plain, refusal, refusal_in, release_by, sample,
}

// Returns the rule that a caller would break by making an applicant of themselves, or of another.
fn refusal_to_dismiss(role: access.Role, is_own: Bool) -> Text? {
  var earlier = saved_state.fake_tx("", Moment.epoch())
  id = members.add_account(edit earlier, "ann", members.no_password(), database).id
  members.set_role(edit earlier, id, 0, members.allowed_by_app(), database)

  var tx = saved_state.fake_tx(if is_own { id } else { "sam" }, Moment.epoch(), role.rank)
  tx.members = earlier.members
  saved_state.run_rules(sample(), sample(), edit tx)
  tx.broken_rule.map(broken => "{broken.text()}")
}

test "only a steward sets a role, and never their own" {
  rule = "only a steward sets a role, and never their own"
  expect refusal_to_dismiss(:steward, is_own: false) is none
  expect refusal_to_dismiss(:steward, is_own: true) == rule
  expect refusal_to_dismiss(each(:applicant, :member), is_own: false) == rule
}

test "only a steward can change the table of terms" {
  rule = "only a steward can change the table of terms"
  lax = Terms { ..plain, requires_credit: false }
  expect is_allowed("sam", state => state.licenses.put("BY", lax))
  expect refusal("ann", state => state.licenses.put("BY", lax)) == rule
  expect refusal("ann", state => state.licenses.put("Lax", lax)) == rule
}

test "a license is never removed, and mentions only others in the table" {
  rule = "a license is never removed, and mentions only others in the table"
  expect refusal("sam", state => state.licenses.remove("BY")) == rule
  for picky in [Terms { ..plain, never_with: ["typo"] }, Terms { ..plain, remix_under: ["typo"] }] {
    expect refusal("sam", state => state.licenses.put("BY", picky)) == rule
  }
}

test "only its uploader or a steward can change a file" {
  rule = "only its uploader or a steward can change a file"
  member = each("ann", "sam")
  expect is_allowed(member, state => correct_box(edit state, correction_by(member)))
  expect refusal("bo", state => correct_box(edit state, correction_by("bo"))) == rule
  expect refusal("bo", state => state.files.put("lid", file_of("ann"))) == rule
  expect refusal("di", state => state.files.put("lid", file_of("di"))) == rule
}

test "a file is never removed or replaced" {
  rule = "a file is never removed or replaced"
  expect refusal("sam", state => state.files.remove("box")) == rule
  for replacement in [
    Design { ..box(), uploader: "sam" },
    Design { ..box(), name: "lid.scad" },
    Design { ..box(), content: none },
    Design { ..box(), content: content_of("sphere();") },
  ] {
    expect refusal(each("ann", "sam"), state => state.files.put("box", replacement)) == rule
  }
}

test "stored bytes are never lost" {
  expect refusal("sam", state => state.contents = Contents()) == "stored bytes are never lost"
}

test "a file's size is that of its stored bytes" {
  rule = "a file's size is that of its stored bytes"
  chunk = 256 << 10
  sizes = [0, 1, chunk - 1, chunk, chunk + 1, 2 * chunk]
  for size in sizes {
    for stored in sizes {
      if size == 0 and stored == 0 { continue }  // The next test has this.
      expect refusal("bo", state => add_lid(edit state, size, stored))
        == if size == stored { none } else { some(rule) }
    }
  }

  expect refusal("cy", state => state.contents.add(each("remix", "typo"), "cube();")) == rule
}

test "no file is given empty contents, and one that has them can still be corrected" {
  rule = "no file is given empty contents"
  expect refusal("bo", state => add_lid(edit state, 0, 0)) == rule
  emptied = Design { ..file_of("cy", ["box"]), content: content_of("") }
  expect refusal(each("cy", "sam"), state => state.files.put("remix", emptied)) == rule

  var before = sample()
  empty_box = Design { ..box(), content: content_of("") }
  before.files.put("box", empty_box)
  before.contents = Contents()
  expect refusal_in(before, "ann", state => {
    state.files.put("box", Design { ..empty_box, attribution: by_bo, revision: 2 })
    state.corrections.put(("box", 2), correction_by("ann"))
  }) is none
}

test "a file names a license in the table, and files that were stored" {
  expect is_allowed("bo", state => state.files.put("lid", file_of("bo", ["box"])))
  for lid in [file_of("bo", ["typo"]), file_of("bo", ["lid"]), file_of("bo", license: "typo")] {
    expect refusal("bo", state => state.files.put("lid", lid))
      == "a file names a license in the table, and files that were stored"
  }
}

test "only its owner or a steward can change a bundle" {
  rule = "only its owner or a steward can change a bundle"
  expect is_allowed(each("ann", "sam"), state => state.bundles.remove("kit"))
  expect refusal("bo", state => state.bundles.remove("kit")) == rule
  expect refusal("bo", state => state.bundles.put("forged", kit)) == rule
  expect refusal("di", state => state.bundles.put("new", Bundle { ..kit, owner: "di" })) == rule
}

test "a bundle stays its owner's" {
  editor = each("ann", "sam")
  handed_over = Bundle { ..kit, owner: each("bo", "sam", "") }
  expect refusal(editor, state => state.bundles.put("kit", handed_over))
    == "a bundle stays its owner's"
  expect is_allowed(editor, state => state.bundles.put("kit", Bundle { ..kit, name: "Renamed" }))
  expect is_allowed(editor, state => state.bundles.remove("kit"))
}

test "a bundle names only stored files" {
  expect refusal("ann", state => state.bundles.put("new", Bundle { ..kit, files: ["typo"] }))
    == "a bundle names only stored files"
}

test "no new thanks pass for a credit or a heading, though older ones stay" {
  misleading = Bundle { ..kit, thanks: ["Di Novak", each("Eve Adler [1]", "WORKS")] }
  expect refusal("ann", state => state.bundles.put(each("kit", "new"), misleading))
    == "no new thanks pass for a credit or a heading"

  var older = sample()
  older.bundles.put("kit", misleading)
  expect refusal_in(older, "ann", state => state.bundles.put("new", kit)) is none
  expect refusal_in(older, "ann", state => state.bundles.remove("kit")) is none
}

test "no file is its own ancestor" {
  looped = Attribution { ..by_bo, sources: [each("box", "remix")] }
  expect refusal("ann", state => correct_box(edit state, correction_by("ann", looped), looped))
    == "no file is its own ancestor"
}

test "each change to an attribution is recorded" {
  rule = "each change to an attribution is recorded"
  unrecorded = Design { ..box(), attribution: by_bo, revision: 2 }
  expect refusal("ann", state => state.files.put("box", unrecorded)) == rule
  expect refusal("ann", state => correct_box(edit state, correction_by("sam"))) == rule

  made = correction_by("ann")
  for record in [
    Correction { ..made, before: by_bo },
    Correction { ..made, after: made.before },
    Correction { ..made, at: made.at - 1s },
  ] {
    expect refusal("ann", state => correct_box(edit state, record)) == rule
  }
}

test "a file's revision goes up by one with each correction, and at no other time" {
  rule = "each change to an attribution is recorded"
  made = correction_by("ann")
  expect refusal("ann", state => correct_box(edit state, made, revision: each(1, 3))) == rule
  expect refusal("ann", state => state.files.put("box", Design { ..box(), revision: 2 })) == rule
}

test "only a change to an attribution is recorded" {
  for key in [("box", 1), ("box", 2), ("typo", 2)] {
    expect refusal("bo", state => state.corrections.put(key, correction_by("ann")))
      == "only a change to an attribution is recorded"
  }
}

test "a correction names just the bundles that it affects" {
  var before = sample()
  before.files.put("stranger", file_of("bo"))
  before.bundles.put("remixed", Bundle { ..kit, files: ["remix"] })
  before.bundles.put("unrelated", Bundle { ..kit, files: ["stranger"] })

  for listed in ["kit remixed", "", "kit", "kit kit remixed", "kit remixed unrelated"] {
    affected_bundles = listed.words().map(id => Text(id))
    record = Correction { ..correction_by("ann"), affected_bundles }
    expect refusal_in(before, "ann", state => correct_box(edit state, record))
      == if listed == "kit remixed" {
        none
      } else {
        some("a correction names just the bundles that it affects")
      }
  }
}

test "a correction is never changed or removed" {
  expect refusal("sam", state => state.corrections.remove(("remix", 1)))
    == "a correction is never changed or removed"
}

// Returns the rule that this edit would break, once Bo has released the box as "shop".
fn refusal_once_released(user_id: Str, make_edit: fn(edit State)) -> Text? {
  var before = sample()
  add_release(edit before, "shop", release_by("bo"))
  refusal_in(before, user_id, make_edit)
}

test "a release says which member made it, and when" {
  expect is_allowed("bo", state => add_release(edit state, "shop", release_by("bo")))
  (user, release) = each(
    ("ann", release_by("bo")),
    ("sam", release_by("bo")),
    ("di", release_by("di")),
    ("bo", Release { ..release_by("bo"), at: Moment.epoch() - 1s }),
  )

  expect refusal(user, state => add_release(edit state, "shop", release))
    == "a release says which member made it, and when"
}

test "a release names stored files, and is saved with its recording" {
  rule = "a release names stored files, and is saved with its recording"
  made = release_by("bo")
  expect refusal("bo", state => state.releases.put("shop", made)) == rule
  for release in [Release { ..made, files: ["box", "typo"] }, Release { ..made, notice_size: 6 }] {
    expect refusal("bo", state => add_release(edit state, "shop", release)) == rule
  }
}

test "a release can be found from each file that it holds" {
  rule = "a release can be found from each file that it holds"
  expect refusal_once_released("sam", state => state.holdings.remove(("box", "shop"))) == rule
  expect refusal("bo", state => {
    add_release(edit state, "shop", Release { ..release_by("bo"), originals: ["remix"] })
    state.holdings.remove((each("box", "remix"), "shop"))
  }) == rule
}

test "a release stays its owner's, and is never changed or removed" {
  rule = "a release stays its owner's, and is never changed or removed"
  (user, made) = (each("bo", "sam"), release_by("bo"))
  expect refusal_once_released(user, state => state.releases.remove("shop")) == rule
  for changed in [
    Release { ..made, owner: "sam" },
    Release { ..made, name: "Renamed" },
    Release { ..made, place: "Elsewhere" },
    Release { ..made, at: made.at + 1s },
    Release { ..made, files: ["remix"] },
    Release { ..made, originals: ["remix"] },
    Release { ..made, notice_size: 0 },
  ] {
    expect refusal_once_released(user, state => state.releases.put("shop", changed)) == rule
  }
}

test "only its owner or a steward closes a release, once and in their own name" {
  rule = "only its owner or a steward closes a release, once and in their own name"
  user = each("bo", "sam")
  expect refusal_once_released(user, state => state.releases.put("shop", closed_by(user))) is none
  expect refusal_once_released("ann", state => state.releases.put("shop", closed_by("ann"))) == rule
  for forged in [closed_by("ann"), closed_by(user, Moment.epoch() - 1s)] {
    expect refusal_once_released(user, state => state.releases.put("shop", forged)) == rule
  }

  var before = sample()
  add_release(edit before, "shop", closed_by("bo"))
  for changed in [release_by("bo"), closed_by(user, reason: "Taken down.")] {
    expect refusal_in(before, user, state => state.releases.put("shop", changed)) == rule
  }
}

test "what a release recorded never changes" {
  expect refusal_once_released(each("bo", "sam"), state => state.recordings = Recordings())
    == "what a release recorded never changes"
}

test "a correction names just the releases that it affects" {
  var before = sample()
  before.files.put("stranger", file_of("bo"))
  unrelated = Release { ..release_by("bo"), files: ["stranger"] }
  add_release(edit before, "closed", closed_by("bo"))
  add_release(edit before, "remixed", Release { ..unrelated, files: ["remix"] })
  add_release(edit before, "shipped", Release { ..unrelated, originals: ["box"] })
  add_release(edit before, "unrelated", unrelated)

  listed =
    each("remixed shipped", "", "remixed", "closed remixed shipped", "remixed shipped unrelated")
  names_releases = each(true, false)
  broken = refusal_in(before, "ann", state => {
    correct_box(edit state, Correction { ..correction_by("ann"), names_releases })
    state.recordings.add_affected("box", 2, listed.words().map(id => Text(id)))
  })

  expect broken
    == if names_releases and listed == "remixed shipped" {
      none
    } else {
      some("a correction names just the releases that it affects")
    }
}
