import tasks
import server/scenarios
import ./scenes { bundle_of, Collective, describe, Draft, revise, upload, with_collective }

with scenarios

test "a correction reaches the notice of every remix, and stays on record" {
  with_collective((Collective { sam, ann, bo }) => {
    box = upload(ann, Draft { authors: ["Ann Le"] })
    kit = bundle_of(bo, [upload(bo, Draft { authors: ["Bo Chen"], sources: [box] })])

    expect revise(bo, box, 1, Draft { authors: ["Bo Chen"] }).status() == 403
    expect revise(ann, box, 1, Draft { authors: ["Ann Lee"] }).int_at("revision") == 2
    expect revise(sam, box, 2, Draft { authors: ["Ann Lee", "Cy Okoro"] }).status() == 201
    expect bo.get("/bundles/{kit}/notice").body
      .starts_with("CREDITS\nAnn Lee [1]\nCy Okoro [1]\nBo Chen [2]\n\n")

    history = bo.get("/files/{box}/corrections")
    expect history.int_at("items.size") == 2 and bo.get("/files/{box}").int_at("revision") == 3
    expect history.text_at("items.0.before.authors.0") == "Ann Le"
    expect history.text_at("items.0.after.authors.0") == "Ann Lee"
  })
}

test "a correction is refused if it's stale, changes nothing or names what isn't stored" {
  with_collective((Collective { ann, .. }) => {
    box = describe(ann, Draft {})
    expect revise(ann, box, 2, Draft { license: "SA" }).text_at("error") == "stale_revision"
    expect revise(ann, box, 1, Draft {}).text_at("error") == "unchanged"
    expect revise(ann, box, 1, Draft { license: "typo" }).text_at("error") == "unknown_license"
    expect revise(ann, box, 1, Draft { sources: ["typo"] }).text_at("error") == "unknown_file"
    expect revise(ann, "typo", 1, Draft {}).status() == 404
    expect ann.get("/files/{box}/corrections").int_at("items.size") == 0
  })
}

test "a correction that forgets to mention an export's original doesn't drop its credit" {
  with_collective((Collective { ann, bo, .. }) => {
    box = upload(ann, Draft {})
    mesh = upload(bo, Draft { authors: ["Bo Chn"], editable: false, original: box })
    respelled = `{"revision":1,"reason":"A typo.","authors":["Bo Chen"],"license":"BY","sources":[],"editable":false}`
    status = bo.post("/files/{mesh}/corrections", respelled).status()
    expect bo.get("/files/{mesh}/notice").body.starts_with("CREDITS\nAnn Lee [1]\n")
    expect status == 400

    // It can still be dropped on purpose.
    expect bo.post("/files/{mesh}/corrections", respelled.replace("}", `,"original":null}`))
        .status()
      == 201
    expect bo.get("/files/{mesh}/notice").body.starts_with("CREDITS\nBo Chen [1]\n\n")
  })
}

// The fields come from the server's own type, so this also covers any that's added to it.
test "no field of an attribution changes by being left out of a correction" {
  with_collective((Collective { ann, .. }) => {
    (box, logo) = (describe(ann, Draft {}), describe(ann, Draft {}))
    draft = Draft { sources: [logo], editable: false, original: each(some(box), none) }
    wanted = Attribution {
      authors: ["Bo Chen"],
      license: "NC",
      sources: [],
      editable: each(true, false),
    }

    fields = json.parse(json.encode(wanted))
    for field in fields.root().entries() {
      id = describe(ann, draft)
      was = ann.get("/files/{id}").json_at(field.name)

      var body = json.object().put("revision", 1).put("reason", "It was wrong.")
      for other in fields.root().entries() {
        if other.name != field.name { body = body.put(other.name, other.value.raw()) }
      }

      status = ann.post("/files/{id}/corrections", body.finish()).status()
      expect ann.get("/files/{id}").json_at(field.name) == was
      expect status == if was == "null" { 201 } else { 400 }
    }
  })
}

test "no file can become its own ancestor, by its sources or by its original" {
  with_collective((Collective { ann, .. }) => {
    box = describe(ann, Draft {})
    mesh = describe(ann, Draft { editable: false, original: box })
    lid = describe(ann, Draft { sources: [mesh] })

    expect revise(ann, box, 1, Draft { sources: [box] }).json_at("chain") == json.encode([box, box])
    for draft in [Draft { sources: [lid] }, Draft { editable: false, original: lid }] {
      refused = revise(ann, box, 1, draft)
      expect refused.status() == 409 and refused.text_at("error") == "own_ancestor"
      expect refused.json_at("chain") == json.encode([box, lid, mesh, box])
    }

    expect ann.get("/files/{box}").int_at("revision") == 1

    // A source may be newer than its remix, as when it was only found later.
    expect revise(ann, box, 1, Draft { sources: [describe(ann, Draft {})] }).status() == 201
  })
}

test "two corrections at once can't make a loop between them" {
  with_collective((Collective { ann, bo, .. }) => {
    (box, lid) = (describe(ann, Draft {}), describe(bo, Draft {}))
    statuses = simulate(
      only: [],
      () => tasks.all(
        () => revise(ann, box, 1, Draft { sources: [lid] }).status(),
        () => revise(bo, lid, 1, Draft { sources: [box] }).status(),
      ),
    )
    expect statuses is (201, 409) | (409, 201)
  })
}

test "of two corrections to one revision, only one is saved" {
  with_collective((Collective { sam, ann, .. }) => {
    box = describe(ann, Draft {})
    statuses = simulate(
      only: [],
      () => tasks.all(
        () => revise(ann, box, 1, Draft { license: "SA" }).status(),
        () => revise(sam, box, 1, Draft { authors: ["Bo Chen"] }).status(),
      ),
    )
    expect statuses is (201, 409) | (409, 201)
  })
}

test "a correction names each bundle that drew on the file, and no other" {
  with_collective((Collective { ann, bo, .. }) => {
    logo = describe(ann, Draft {})
    box = describe(ann, Draft { sources: [logo] })
    mesh = describe(bo, Draft { sources: [box, box], editable: false, original: box })
    case = describe(bo, Draft { sources: [mesh] })
    _ = bundle_of(bo, [logo])
    (distant, direct) = (bundle_of(bo, [case]), bundle_of(ann, [box, mesh, box]))
    expect bo.delete("/bundles/{bundle_of(bo, [box, box])}").status() == 204

    affected = json.encode([distant, direct])
    expect bo.get("/files/{box}/bundles").json_at("bundles") == affected
    expect revise(ann, box, 1, Draft { license: "SA" }).json_at("affected_bundles") == affected

    // Cutting a link changes what a later correction affects, and not the record of this one.
    expect revise(bo, case, 1, Draft {}).json_at("affected_bundles") == json.encode([distant])
    expect bo.get("/files/{box}/bundles").json_at("bundles") == json.encode([direct])
    expect bo.get("/files/{box}/corrections").json_at("items.0.affected_bundles") == affected
  })
}
