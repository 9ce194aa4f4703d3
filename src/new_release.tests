import server/scenarios
import ./catalog
import ./scenes { ask_to_release, describe, Draft, release_pages }
import ./standing { check_up }
import ./state { Bundle }
import ./workshop { Shop, with_release, with_workshop, Workshop }

with scenarios

test "a member can release anyone's bundle, and owns that release" {
  with_release((Shop { ann, kit, box, mesh, .. }) => {
    made = ask_to_release(ann, "bundle", kit)
    expect made.status() == 201 and made.json_at("files") == json.encode([mesh])
    expect made.text_at("owner") == ann.get("/files/{box}").text_at("uploader")
  })
}

test "a release takes a name, a place, and exactly one of a bundle and stored files" {
  with_release((Shop { bo, kit, mesh, .. }) => {
    of_kit = `"bundle":"` + kit + `"`
    for fields in [
      `"name":"Kit","place":"Shop"`,
      `"name":"Kit","place":"Shop","files":["` + mesh + `"],` + of_kit,
    ] {
      unclear = bo.post("/releases", "\{{fields}}")
      expect unclear.status() == 400 and unclear.text_at("error") == "bundle_or_files"
    }

    for fields in [
      `"name":"Kit","place":"Shop","files":[]`,
      `"name":"Kit",` + of_kit,
      `"name":"Kit","place":"Two\nlines",` + of_kit,
      `"name":"Kit","place":"` + "x".repeat(1_001) + `",` + of_kit,
      `"name":"` + "x".repeat(201) + `","place":"Shop",` + of_kit,
    ] {
      expect bo.post("/releases", "\{{fields}}").status() == 400
    }

    longest = `"name":"` + "x".repeat(200) + `","place":"` + "x".repeat(1_000) + `",` + of_kit
    expect bo.post("/releases", "\{{longest}}").status() == 201

    refused = ask_to_release(bo, "files", [mesh, "typo"])
    expect refused.status() == 400 and refused.text_at("error") == "unknown_file"
  })
}

test "a release has up to 256 files, counting repeats" {
  with_workshop(thanks: [], (Workshop { bo, mesh, .. }) => {
    expect ask_to_release(bo, "files", List.filled(256, mesh)).status() == 201
    expect ask_to_release(bo, "files", List.filled(257, mesh)).status() == 400
  })
}

test "a choice that's withheld gets what its download would" {
  with_release((Shop { bo, release, .. }) => {
    lid = describe(bo, Draft {})
    refused = ask_to_release(bo, "files", [lid])
    expect refused.status() == 409 and refused.body == bo.get("/files/{lid}/download").body
    expect refused.text_at("error") == "withheld" and refused.int_at("problem_count") == 1
    expect refused.text_at("problems.0.kind") == "missing_content"
    expect release_pages(bo) == [[release]]
  })
}

test "an older bundle's thanks are printed and released as they were saved" {
  var stored = State { files: catalog.stored([("box", catalog.editable())]) }
  stored.licenses.put("BY", catalog.licenses["BY"])
  stored.bundles.put("kit", Bundle {
    name: "Kit",
    owner: "bo",
    files: ["box"],
    thanks: ["Eve Adler [1]", "WORKS"],
  })

  new = NewRelease { name: "Kit", place: "Shop", bundle: "kit", files: none }
  Chosen { files, thanks } = chosen_by(stored, new)
  today = plan_today(stored, files)
  tx = saved_state.fake_tx("bo", Moment.epoch())
  snapshot = Snapshot { files, thanks, manifest: manifest_of(today), plan: today }
  release = record(edit stored, tx, "first", new, snapshot)
  expect stored.recordings.notice("first")
    .starts_with("CREDITS\nAnn Lee [1]\n\nTHANKS\nEve Adler [1]\nWORKS\n\nWORKS\n")
  expect check_up(stored, "first", release).standing is :current
}
