import tasks
import server/scenarios { kill, start }
import ./catalog
import ./report { CreditView, Included, TermsView, WorkView }
import ./scenes {
  ask_to_release, close_release, define_license, Draft, release_of, release_pages, revise, unpack,
  upload,
}
import ./standing { Standing }
import ./terms { Terms }
import ./workshop { hinge_by_cy, Shop, with_release }

with scenarios

const hinge_by_both = Draft { ..hinge_by_cy, authors: ["Cy Okoro", "Ann Lee"] }
const by = catalog.licenses["BY"]
const pass_on = "Pass on the editable originals, of the work and of any remix."

// Checks a release's standing, all that has been added and removed, and what can be fetched.
fn Shop.expect_standing(
  self,
  release: Str,
  standing: Standing,
  added: Difference = Difference {},
  removed: Difference = Difference {},
) {
  shown = @ann.get("/releases/{release}")
  expect shown.text_at("standing") == standing.name
  expect shown.json_at("added") == json.encode(added)
  expect shown.json_at("removed") == json.encode(removed)

  download = @ann.get("/releases/{release}/download")
  if standing is :current {
    expect download.status() == 200
  } else {
    expect download.status() == 409 and download.text_at("error") == standing.name
  }

  if standing is :withheld {
    for field in ["problem_count", "problems"] {
      expect download.json_at(field) == shown.json_at(field)
    }
  }

  if release == @release {
    released = @ann.get("/releases/{release}/notice")
    expect released.status() == 200 and released.body == @notice
    expect standing is not :current or download.bytes() == @archive
  }
}

fn named_by(correction: scenarios.Reply) -> List<Text> {
  expect correction.status() == 201
  json.parse(correction.body).at("affected_releases").decode<List<Text>>()
}

fn Shop.hinge_under(self, license: Str) -> WorkView {
  WorkView { id: @hinge, name: "hinge.scad", license }
}

fn Shop.hinge_credit(self, name: Str) -> Difference {
  Difference { credits: [CreditView { name, works: [@hinge] }] }
}

fn Shop.originals(self) -> List<Included> {
  [
    Included { id: @hinge, path: "sources/{@hinge}/hinge.scad" },
    Included { id: @box, path: "sources/{@box}/box.scad" },
  ]
}

test "a release outlives its bundle and a restart" {
  with_release(shop => {
    Shop { bo, release, kit, .. } = shop
    at = bo.get("/releases/{release}").text_at("at")
    nothing = `{"credits":[],"works":[],"files":[],"terms":[]}`
    expected = json.object()
      .put("id", release)
      .put("name", "Kit")
      .put("place", "Our shop page")
      .put("owner", shop.bo_id)
      .put("at", at)
      .put("files", [shop.mesh])
      .put("closed", json.parse("null").root().raw())
      .put("standing", "current")
      .put("added", json.parse(nothing).root().raw())
      .put("removed", json.parse(nothing).root().raw())
      .put("problem_count", 0)
      .put("problems", List<Text>())
      .finish()
    expect bo.get("/releases/{release}").body == expected
    expect shop.notice.starts_with("CREDITS\nCy Okoro [1]\nAnn Lee [2]\nBo Chen [3]\n\n")
    shop.expect_standing(release, :current)

    expect bo.delete("/bundles/{kit}").status() == 204
    kill()
    start([])
    expect bo.get("/releases/{release}").body == expected
    shop.expect_standing(release, :current)

    refused = ask_to_release(bo, "bundle", kit)
    expect refused.status() == 400 and refused.text_at("error") == "unknown_bundle"
  })
}

test "there's nothing to fetch for what wasn't released" {
  with_release((Shop { bo, kit, .. }) => {
    for part in ["", "/notice", "/download"] {
      for id in [kit, "x".repeat(4_000)] { expect bo.get("/releases/{id}{part}").status() == 404 }
    }
  })
}

test "a forgotten author puts a release out of date, until that's undone" {
  with_release(shop => {
    Shop { ann, bo, hinge, release, .. } = shop
    expect bo.delete("/bundles/{shop.kit}").status() == 204
    corrected = revise(ann, hinge, 1, hinge_by_both)
    expect corrected.json_at("affected_bundles") == "[]"
    expect named_by(corrected) == [release]
    history = bo.get("/files/{hinge}/corrections")
    expect history.json_at("items.0.affected_releases") == json.encode([release])
    shop.expect_standing(release, :outdated, added: shop.hinge_credit("Ann Lee"))

    expect revise(ann, hinge, 2, hinge_by_cy).status() == 201
    shop.expect_standing(release, :current)
  })
}

test "a new spelling and a new title leave a release current" {
  with_release(shop => {
    Shop { sam, ann, hinge, release, .. } = shop
    corrected = revise(ann, hinge, 1, Draft { authors: ["CY OKORO"] })
    expect named_by(corrected) == [release]
    define_license(sam, "BY", Terms { ..by, title: "Credit only" })
    shop.expect_standing(release, :current)

    expect shop.notice.contains("Cy Okoro") and shop.notice.contains("BY: Attribution")
    of_kit = unpack(ann.get("/bundles/{shop.kit}/download"))[0]
    expect of_kit.contains("CY OKORO") and of_kit.contains("BY: Credit only")
  })
}

test "a release's files stay in the order that they were released in" {
  with_release(shop => {
    ann = shop.ann
    (logo, box) = (upload(ann, Draft { license: "SA" }), upload(ann, Draft { license: "SA" }))
    lid = upload(ann, Draft { license: "SA", sources: [logo, box] })
    first = ann.get("/files/{lid}/download").bytes()
    release = release_of(ann, [lid])

    expect revise(ann, lid, 1, Draft { license: "SA", sources: [box, logo] }).status() == 201
    expect unpack(ann.get("/files/{lid}/download"))[2].starts_with("sources/{box}/")
    expect ann.get("/releases/{release}/download").bytes() == first
  })
}

test "a change of terms shows the originals and the sentence that a release lacks" {
  with_release(shop => {
    define_license(shop.sam, "BY", Terms { ..by, requires_source: true })
    shop.expect_standing(shop.release, :outdated, added: Difference {
      files: shop.originals(),
      terms: [TermsView { license: "BY", title: "Attribution", conditions: [pass_on] }],
    })

    Shop { ann, bo_id, release, .. } = shop
    ann_id = ann.get("/files/{shop.box}").text_at("uploader")
    expect release_pages(ann, "standing=outdated") == [[release]]
    expect release_pages(ann, "standing=outdated&owner={bo_id}") == [[release]]
    expect release_pages(ann, "standing=outdated&owner={ann_id}") == [[]]
    expect release_pages(ann, "standing=current") == [[]]
    for name in ["stale", "unknown"] { expect ann.get("/releases?standing={name}").status() == 400 }
  })
}

test "a release is withheld once its files would be" {
  with_release(shop => {
    Shop { ann, bo, hinge, release, .. } = shop
    expect revise(ann, hinge, 1, Draft { ..hinge_by_cy, license: "SA" }).status() == 201
    conditions: List<Text> = [
      "Credit the authors.",
      pass_on,
      "Share a remix only under SA.",
      "Say what you changed.",
    ]
    added = Difference {
      works: [shop.hinge_under("SA")],
      files: shop.originals(),
      terms: [TermsView { license: "SA", title: "Share alike", conditions }],
    }

    shop.expect_standing(release, :withheld, added, Difference { works: [shop.hinge_under("BY")] })
    shown = bo.get("/releases/{release}")
    expect shown.int_at("problem_count") == 2 and shown.int_at("problems.size") == 2
    for i in 0..2 {
      expect shown.text_at("problems.{i}.kind") == "remix_not_allowed"
    }
  })
}

test "a release is withheld even if nothing has been added or removed" {
  with_release(shop => {
    ann = shop.ann
    (logo, lid) = (upload(ann, Draft { license: "SA" }), upload(ann, Draft {}))
    release = release_of(ann, [logo, lid])
    expect revise(ann, lid, 1, Draft { sources: [logo] }).status() == 201
    shop.expect_standing(release, :withheld)
  })
}

test "a source that's dropped shows as removed, as the release recorded it" {
  with_release(shop => {
    Shop { ann, hinge, box, release, .. } = shop
    removed = Difference { ..shop.hinge_credit("Cy Okoro"), works: [shop.hinge_under("BY")] }
    dropped = revise(ann, box, 1, Draft {})
    expect named_by(dropped) == [release]
    shop.expect_standing(release, :outdated, removed: removed)

    renamed = revise(ann, hinge, 1, Draft { authors: ["Di Novak"] })
    expect named_by(renamed).is_empty()
    shop.expect_standing(release, :outdated, removed: removed)
  })
}

test "its owner closes a release that's been replaced, and it stays closed" {
  with_release(shop => {
    Shop { sam, ann, bo, hinge, release, .. } = shop
    expect revise(ann, hinge, 1, hinge_by_both).status() == 201
    replacement = release_of(bo, [shop.mesh])
    shop.expect_standing(replacement, :current)
    expect bo.get("/releases/{replacement}/notice").body.contains("\nAnn Lee [1, 2]\n")

    refused = close_release(ann, release)
    expect refused.status() == 403 and refused.text_at("error") == "not_yours"
    closed = close_release(bo, release)
    expect closed.status() == 200 and closed.body == ann.get("/releases").json_at("items.0")
    expect closed.text_at("closed.member") == shop.bo_id
    expect closed.text_at("closed.reason") == "Replaced on the shop page."
    again = close_release(sam, release)
    expect again.status() == 409 and again.text_at("error") == "closed"
    expect close_release(ann, release).status() == 403
    shop.expect_standing(release, :closed, added: shop.hinge_credit("Ann Lee"))

    undone = revise(ann, hinge, 2, hinge_by_cy)
    expect named_by(undone) == [replacement]
    history = bo.get("/files/{hinge}/corrections")
    expect history.json_at("items.0.affected_releases") == json.encode([release])
    expect history.json_at("items.1.affected_releases") == json.encode([replacement])
    shop.expect_standing(replacement, :outdated, removed: shop.hinge_credit("Ann Lee"))
    shop.expect_standing(release, :closed)
  })
}

test "a steward can close a release that's withheld, which stays its owner's" {
  with_release(shop => {
    Shop { sam, ann, release, .. } = shop
    expect revise(ann, shop.hinge, 1, Draft { ..hinge_by_cy, license: "SA" }).status() == 201
    expect close_release(sam, "typo").status() == 404
    expect sam.post("/releases/{release}/close", `{"reason":""}`).status() == 400

    closed = close_release(sam, release)
    expect closed.text_at("standing") == "closed"
    expect ann.get("/releases/{release}").int_at("problem_count") == 2
    expect closed.text_at("owner") == shop.bo_id and closed.text_at("closed.member") != shop.bo_id
    expect ann.get("/releases/{release}/download").text_at("error") == "closed"
  })
}

test "of two who close a release at once, only one does" {
  with_release((Shop { sam, bo, release, .. }) => {
    (first, second) = simulate(only: [], () => {
      tasks.all(() => close_release(bo, release), () => close_release(sam, release))
    })

    expect (first.status(), second.status()) is (200, 409) | (409, 200)
    winner = if first.status() == 200 { first } else { second }
    expect bo.get("/releases/{release}").json_at("closed") == winner.json_at("closed")
  })
}

test "a correction names a release whose archive has the file, even once nothing leads to that" {
  with_release(shop => {
    Shop { ann, bo, hinge, box, mesh, .. } = shop
    define_license(shop.sam, "BY", Terms { ..by, requires_source: true })
    with_originals = release_of(bo, [mesh])

    // This leaves both releases withheld, and they're named all the same.
    both = [shop.release, with_originals]
    expect named_by(revise(bo, mesh, 1, Draft { editable: false })) == both
    expect named_by(revise(bo, mesh, 2, Draft { editable: false, license: "NC" })) == both

    expect named_by(revise(ann, box, 1, Draft { sources: [hinge], license: "NC" }))
      == [with_originals]
  })
}

test "a release that's made during a correction either has it, or is named by it" {
  set_time_limit(5m)
  with_release(shop => {
    Shop { ann, bo, hinge, mesh, .. } = shop
    with_di = Draft { authors: ["Cy Okoro", "Di Novak"] }
    (release, corrected) = simulate(only: [], () => {
      tasks.all(() => release_of(bo, [mesh]), () => revise(ann, hinge, 1, with_di))
    })

    has_di = bo.get("/releases/{release}/notice").body.contains("Di Novak")
    if named_by(corrected).has(release) {
      expect not has_di
      shop.expect_standing(release, :outdated, added: shop.hinge_credit("Di Novak"))
    } else {
      expect has_di
      shop.expect_standing(release, :current)
    }
  })
}

test "a correction names the same releases, however many of the files in one it affects" {
  with_release(shop => {
    Shop { ann, hinge, release, .. } = shop
    remixes = List.filled_by(each(1, 40), _ => upload(ann, Draft { sources: [hinge] }))
    _ = release_of(ann, [upload(ann, Draft {})])
    expect close_release(ann, release_of(ann, [hinge])).status() == 200
    of_remixes = release_of(ann, remixes)
    expect named_by(revise(ann, hinge, 1, hinge_by_both)) == [release, of_remixes]
  })
}
