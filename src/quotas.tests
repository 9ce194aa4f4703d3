// Each quota, at its limit and just past it.
import ./contents { Content }
import ./design { Design }
import ./sample_store {
  add_lid, add_release, closed_by, correct_box, correction_by, file_of, is_allowed, kit, plain,
  refusal, refusal_in, release_by, sample,
}
import ./state { Correction, Release }

test "the table has at most 100 licenses" {
  expect is_allowed("sam", state => for i in 1..100 { state.licenses.put("L{i}", plain) })
  expect refusal("sam", state => for i in 1..101 { state.licenses.put("L{i}", plain) })
    == "The table of terms is full."
}

test "a member has at most 10,000 files" {
  file = file_of("ann")
  expect is_allowed("ann", state => for i in 1..10_000 { state.files.put("{i}", file) })
  expect refusal("ann", state => for i in 1..10_001 { state.files.put("{i}", file) })
    == "You have too many files."
}

test "a member has at most 16 GiB" {
  excess = each(0, 1)
  var before = sample()
  content = Content { size: (16 << 30) - 7, sha256: "" }
  before.files.put("scan", Design { ..file_of("bo"), content })
  expect refusal_in(before, "bo", state => add_lid(edit state, 7 + excess, 7 + excess))
    == if excess == 0 { none } else { some("That member has no room for more contents.") }
}

test "a member has at most 1,000 bundles" {
  expect is_allowed("ann", state => for i in 1..1_000 { state.bundles.put("{i}", kit) })
  expect refusal("ann", state => for i in 1..1_001 { state.bundles.put("{i}", kit) })
    == "You have too many bundles."
}

test "a member makes at most 10,000 corrections" {
  earlier = each(9_999, 10_000)
  var before = sample()
  for i in 0..earlier { before.corrections.put(("older", i), correction_by("ann")) }

  expect refusal_in(before, "ann", state => correct_box(edit state, correction_by("ann")))
    == if earlier < 10_000 { none } else { some("You have made too many corrections.") }
}

test "a member makes at most 10,000 releases, closed or not, and can still close them" {
  earlier = each(9_999, 10_000)
  var before = sample()
  before.releases.put("open", release_by("bo"))
  for i in 1..earlier { before.releases.put("{i}", closed_by("bo")) }

  expect refusal_in(before, "bo", state => add_release(edit state, "shop", release_by("bo")))
    == if earlier < 10_000 { none } else { some("You have made too many releases.") }
  expect refusal_in(before, "ann", state => add_release(edit state, "shop", release_by("ann")))
    is none
  expect refusal_in(before, "bo", state => state.releases.put("open", closed_by("bo"))) is none
}

test "a member's contents and notices share their 16 GiB" {
  excess = each(0, 1)
  var before = sample()
  before.files.put("scan", Design {
    ..file_of("bo"),
    content: Content { size: 8 << 30, sha256: "" },
  })

  before.releases.put("huge", Release { ..closed_by("bo"), notice_size: (8 << 30) - 7 + excess })

  expect refusal_in(before, "bo", state => add_release(edit state, "shop", release_by("bo")))
    == if excess == 0 { none } else { some("You have no room for that release's notice.") }
  expect refusal_in(before, "bo", state => add_lid(edit state, 7, 7))
    == if excess == 0 { none } else { some("That member has no room for more contents.") }
  expect refusal_in(before, "ann", state => add_release(edit state, "shop", release_by("ann")))
    is none
}

test "a member whose notices fill their 16 GiB can still make a correction" {
  var before = sample()
  add_release(edit before, "huge", Release { ..release_by("ann"), notice_size: (16 << 30) - 7 })
  expect refusal_in(before, "ann", state => {
    correct_box(edit state, Correction { ..correction_by("ann"), names_releases: true })
    state.recordings.add_affected("box", 2, ["huge"])
  }) is none
}
