import ./catalog { editable, export_of, licenses, stored }
import ./design { Attribution, Designs }
import ./plan { plan_for }
import ./terms { Licenses, Terms }

fn listed(files: Designs, table: Licenses = licenses) -> Manifest {
  manifest_of(plan_for(files, table, ["box"]))
}

fn under(terms: Terms) -> Manifest {
  var table = licenses
  table["BY"] = terms
  listed(stored([("box", editable())]), table)
}

fn are_alike(one: Manifest, other: Manifest) -> Bool {
  one.without(other).is_empty() and other.without(one).is_empty()
}

const by = licenses["BY"]

test "an author is listed with just the works that differ, as the first manifest spells them" {
  before = listed(stored([("logo", editable(author: "Cy Okoro")), ("box", editable(["logo"]))]))
  after = listed(stored([("logo", editable(author: "ANN LEE")), ("box", editable(["logo"]))]))
  expect after.without(before)
    == Difference { credits: [CreditView { name: "ANN LEE", works: ["logo"] }] }
  expect before.without(after)
    == Difference { credits: [CreditView { name: "Cy Okoro", works: ["logo"] }] }
}

test "numbering, and which work was made from which, are no difference" {
  (logo, lid) = (editable(author: "Cy Okoro"), editable([], "NC", "Bo Chen"))
  before = listed(stored([("logo", logo), ("lid", lid), ("box", editable(["logo", "lid"]))]))
  after = listed(stored([
    ("logo", Attribution { ..logo, sources: ["lid"] }),
    ("lid", lid),
    ("box", editable(["logo"])),
  ]))

  expect before.works != after.works and are_alike(before, after)
}

test "a relicensed work is on both sides, and a license with no sentences is on neither" {
  before = listed(stored([("box", editable([], "Free"))]))
  after = listed(stored([("box", editable())]))
  expect before.without(after)
    == Difference { works: [WorkView { id: "box", name: "box", license: "Free" }] }
  expect after.without(before) == Difference {
    credits: [CreditView { name: "Ann Lee", works: ["box"] }],
    works: [WorkView { id: "box", name: "box", license: "BY" }],
    terms: [TermsView { license: "BY", title: "Attribution", conditions: ["Credit the authors."] }],
  }
}

test "another original is a difference, even among the same works" {
  mesh = Attribution { ..export_of("old", "SA"), sources: ["old", "new"] }
  before = listed(stored([("old", editable()), ("new", editable()), ("box", mesh)]))
  remade = Attribution { ..mesh, original: "new" }
  after = listed(stored([("old", editable()), ("new", editable()), ("box", remade)]))
  expect after.without(before)
    == Difference { files: [Included { id: "new", path: "sources/new/new" }] }
  expect before.without(after)
    == Difference { files: [Included { id: "old", path: "sources/old/old" }] }
}

test "a title, the order of terms and a repeated sentence are no difference" {
  terms = Terms {
    ..by,
    remix_under: ["SA", "NC"],
    never_with: ["Free", "NC"],
    conditions: ["Be kind.", "Say what you changed."],
  }

  expect are_alike(
    under(terms),
    under(Terms {
      ..terms,
      title: "Credit",
      remix_under: ["NC", "BY", "SA", "NC"],
      never_with: ["NC", "Free"],
      conditions: ["Say what you changed.", "Be kind.", "Be kind."],
    }),
  )
}

fn sentences_without(one: Terms, other: Terms) -> List<Text> {
  under(one).without(under(other)).terms.flat_map(terms => copy terms.conditions)
}

test "any other change to a sentence is a difference" {
  (narrow, wide) = (Terms { ..by, remix_under: ["SA"] }, Terms { ..by, remix_under: ["SA", "NC"] })
  expect sentences_without(wide, narrow) == ["Share a remix only under BY or SA or NC."]
  expect sentences_without(narrow, wide) == ["Share a remix only under BY or SA."]

  (one, other) = each(
    ("Be kind.", "be kind."),
    ("Share a remix only under SA or NC if sold.", "Share a remix only under NC if sold or SA."),
  )

  expect sentences_without(Terms { ..by, conditions: [one] }, Terms { ..by, conditions: [other] })
    == [one]
}

test "a sentence is a difference even if another license says it too" {
  files = stored([("logo", editable([], "NC")), ("box", editable(["logo"]))])
  var table = licenses
  table["BY"].conditions = ["Don't sell it."]
  expect listed(files, table).without(listed(files)) == Difference {
    terms: [TermsView { license: "BY", title: "Attribution", conditions: ["Don't sell it."] }],
  }
}
