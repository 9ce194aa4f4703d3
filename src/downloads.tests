import tasks
import server/scenarios { Reply }
import ./catalog
import ./scenes {
  ask_to_release, bundle_of, Collective, define_license, describe, Draft, revise, supply, unpack,
  upload, with_collective,
}
import ./terms { Terms }
import ./workshop { mesh_by_bo, with_workshop, Workshop }

with scenarios

test "a bundle is withheld until its required source file arrives" {
  with_collective((Collective { ann, bo, .. }) => {
    box = describe(ann, Draft { license: "SA" })
    mesh = upload(bo, Draft {
      name: "box.stl",
      authors: ["Bo Chen"],
      license: "SA",
      editable: false,
      original: box,
    })

    kit = bundle_of(bo, [mesh])

    for path in ["/bundles/{kit}/report", "/files/{mesh}/report"] {
      withheld = bo.get(path)
      expect withheld.text_at("status") == "withheld"
      expect withheld.text_at("problems.0.kind") == "missing_content"
      expect withheld.text_at("problems.0.chains.0.1.id") == box
    }

    expect supply(ann, box, "cube();").status() == 200
    ready = bo.get("/bundles/{kit}/report")
    expect ready.text_at("status") == "ready" and ready.int_at("credits.size") == 2
    expect ready.text_at("files.1.path") == "sources/{box}/box.scad"
  })
}

test "a change to the table of terms applies to bundles that were saved before it" {
  with_collective((Collective { sam, ann, .. }) => {
    kit = bundle_of(ann, [upload(ann, Draft {}), upload(ann, Draft { license: "NC" })])
    expect ann.get("/bundles/{kit}/report").text_at("status") == "ready"

    define_license(sam, "BY", Terms { ..catalog.licenses["BY"], never_with: ["NC"] })
    expect ann.get("/bundles/{kit}/report").text_at("problems.0.kind") == "licenses_clash"
  })
}

test "there's no report on what isn't stored" {
  with_collective((Collective { ann, .. }) => {
    expect ann.get("/bundles/typo/report").status() == 404
    expect ann.get("/files/typo/report").status() == 404
  })
}

test "only a bundle that's ready has a notice or a download" {
  with_collective((Collective { ann, bo, .. }) => {
    box = upload(ann, Draft { license: "SA" })
    lid = upload(bo, Draft { name: "lid.scad", authors: ["Bo Chen"], sources: [box] })
    expect bo.get("/files/{box}/notice").body.starts_with("CREDITS\nAnn Lee [1]\n\n")

    for subject in ["bundles/{bundle_of(bo, [lid])}", "files/{lid}"] {
      for part in ["notice", "download"] {
        refused = bo.get("/{subject}/{part}")
        expect refused.status() == 409 and refused.text_at("error") == "withheld"
        expect refused.text_at("problems.0.chains.0.1.name") == "box.scad"
      }
    }
  })
}

test "a download has the notice, each chosen file once, and the required originals" {
  with_collective((Collective { ann, bo, .. }) => {
    logo = upload(ann, Draft { name: "logo.svg" })
    box = upload(ann, Draft { license: "SA", sources: [logo] })
    mesh = upload(bo, Draft { name: "box.stl", license: "SA", editable: false, original: box })
    kit = bundle_of(bo, [mesh, mesh])

    expected = [
      "NOTICE.txt: {bo.get("/bundles/{kit}/notice").body}",
      "files/{mesh}/box.stl: box.stl",
      "sources/{box}/box.scad: box.scad",
    ]
    expect unpack(bo.get("/bundles/{kit}/download")) == expected
    expect unpack(bo.get("/files/{mesh}/download")) == expected

    both = unpack(bo.get("/bundles/{bundle_of(bo, [box, mesh])}/download"))
    expect both[1..] == ["files/{box}/box.scad: box.scad", "files/{mesh}/box.stl: box.stl"]
  })
}

test "a file, its bundle and their release download alike, each under its own name" {
  with_workshop(thanks: [], (Workshop { bo, mesh, kit, .. }) => {
    release = ask_to_release(bo, "bundle", kit).text_at("id")
    archive = bo.get("/files/{mesh}/download").bytes()
    for (kind, id) in [("file", mesh), ("bundle", kit), ("release", release)] {
      download = bo.get("/{kind}s/{id}/download")
      expect download.status() == 200 and download.bytes() == archive
      name = "{kind}-{id}.tar"
      expect download.header("content-disposition")
        == "attachment; filename=\"{name}\"; filename*=UTF-8''{name}"
    }
  })
}

const gcode_by_bo = Draft { ..mesh_by_bo, name: "box.gcode", license: "SA" }

test "G-code comes with the editable file behind its mesh, and without the mesh" {
  with_collective((Collective { ann, bo, .. }) => {
    box = upload(ann, Draft {})
    mesh = describe(bo, Draft { ..mesh_by_bo, original: box })
    gcode = upload(bo, Draft { ..gcode_by_bo, original: mesh })

    entries = unpack(bo.get("/files/{gcode}/download"))
    expect entries[0].starts_with("NOTICE.txt: CREDITS\nAnn Lee [1]\nBo Chen [2, 3]\n\n")
    expect entries[1..]
      == ["files/{gcode}/box.gcode: box.gcode", "sources/{box}/box.scad: box.scad"]
  })
}

// The names on each problem's chain, and its message.
fn missing_originals(refusal: Reply) -> List<Text> {
  expect refusal.status() == 409
  json.parse(refusal.body).at("problems").decode<List<Problem>>().map(problem => {
    expect problem.kind is :missing_original and problem.chains.size == 1
    "{problem.chains[0].map(step => step.name).join(" > ")}: {problem.message}"
  })
}

test "G-code is withheld while its originals lead to no editable file, whatever their sources are" {
  with_collective((Collective { ann, bo, .. }) => {
    box = upload(ann, Draft {})
    remix = Draft { ..mesh_by_bo, sources: [box] }
    mesh = describe(bo, remix)
    gcode = upload(bo, Draft { ..gcode_by_bo, original: mesh })
    path = "/files/{gcode}/download"

    of_gcode = "box.gcode: box.gcode (SA) has to come with an editable original, and names an export that doesn't lead to one."
    of_mesh = "box.gcode > box.stl: box.stl (SA) has to come with an editable original, and doesn't name one."
    expect missing_originals(bo.get(path)) == [of_gcode]
    expect revise(bo, mesh, 1, Draft { ..remix, license: "SA" }).status() == 201
    expect missing_originals(bo.get(path)) == [of_mesh, of_gcode]

    expect revise(bo, mesh, 2, Draft { ..remix, license: "SA", original: box }).status() == 201
    expect unpack(bo.get(path))[1..]
      == ["files/{gcode}/box.gcode: box.gcode", "sources/{box}/box.scad: box.scad"]
  })
}

test "contents arrive whole, whether or not they end at the edge of a block or a chunk" {
  with_collective((Collective { ann, .. }) => {
    for size in [511, 512, (256 << 10) - 1, 256 << 10, (512 << 10) + 1] {
      // The pattern's length divides no chunk, so this would notice two that were swapped.
      content = "0123456".repeat(size / 7 + 1)[..size]
      box = describe(ann, Draft {})
      expect supply(ann, box, content).status() == 200
      expect unpack(ann.get("/files/{box}/download"))[1..] == ["files/{box}/box.scad: {content}"]
    }
  })
}

test "a download during a correction is wholly from before it, or wholly from after it" {
  with_collective((Collective { ann, bo, .. }) => {
    box = upload(ann, Draft {})
    draft = Draft { name: "box.stl", editable: false, original: box }
    mesh = upload(ann, draft)
    path = "/files/{mesh}/download"
    before = unpack(bo.get(path))

    // This adds both a credit and an original.
    corrected = Draft { ..draft, authors: ["Cy Okoro"], license: "SA" }
    (status, during) = simulate(only: [], () => {
      tasks.all(() => revise(ann, mesh, 1, corrected).status(), () => bo.get(path))
    })

    after = unpack(bo.get(path))
    expect status == 201 and before.size == 2 and after.size == 3
    expect [before, after].has(unpack(during))
  })
}

test "whatever fails, a download that ends normally is the whole archive" {
  set_time_limit(5m)
  with_collective((Collective { ann, bo, .. }) => {
    box = describe(ann, Draft { license: "SA" })
    expect supply(ann, box, "0123456".repeat(80_000)).status() == 200
    path = "/files/{upload(ann, Draft { license: "SA", editable: false, original: box })}/download"
    whole = bo.get(path).bytes()

    reply = simulate(() => bo.get(path))
    if reply.end is :status(200) { expect reply.bytes() == whole }
    expect bo.get(path).bytes() == whole
  })
}
