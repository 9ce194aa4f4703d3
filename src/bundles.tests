import json
import server/scenarios { kill, start }
import ./scenes {
  ask_to_thank, bundle_of, bundle_thanking, Collective, describe, Draft, unpack, with_collective,
}
import ./workshop { with_workshop, Workshop }

with scenarios

test "a member saves a choice of anyone's files, and only they or a steward can delete it" {
  with_collective((Collective { sam, ann, bo }) => {
    box = describe(ann, Draft {})
    (first, second) = (bundle_of(bo, [box]), bundle_of(bo, [box]))
    expect ann.get("/bundles/{first}").text_at("files.0") == box
    expect ann.get("/bundles").int_at("items.size") == 2

    expect ann.delete("/bundles/{first}").status() == 403
    expect bo.delete("/bundles/{first}").status() == 204
    expect sam.delete("/bundles/{second}").status() == 204
    expect bo.get("/bundles/{first}").status() == 404
  })
}

test "a bundle needs at least one file, and all of them have to be stored" {
  with_collective((Collective { ann, .. }) => {
    expect ann.post("/bundles", `{"name":"Kit","files":[]}`).status() == 400
    expect ann.post("/bundles", `{"name":"Kit","files":["typo"]}`).text_at("error")
      == "unknown_file"
  })
}

test "a bundle has up to 256 files, counting repeats, and its download has each once" {
  with_workshop(thanks: [], (Workshop { bo, mesh, .. }) => {
    kit = bundle_of(bo, List.filled(256, mesh))
    paths = unpack(bo.get("/bundles/{kit}/download")).map(entry => copy entry.cut(':').0)
    expect paths == ["NOTICE.txt", "files/{mesh}/box.stl"]

    too_many = json.object().put("name", "Kit").put("files", List.filled(257, mesh))
    expect bo.post("/bundles", too_many.finish()).status() == 400
  })
}

test "a bundle shows its thanks as they were sent, even after a restart" {
  with_collective((Collective { ann, bo, .. }) => {
    box = describe(ann, Draft {})
    kit = bundle_thanking(bo, [box], ["Di Novak", " Eve  Adler", "DI NOVAK", "Ann Lee"])
    sent = `["Di Novak"," Eve  Adler","DI NOVAK","Ann Lee"]`
    for _ in 0..2 {
      expect ann.get("/bundles/{kit}").json_at("thanks") == sent
      expect ann.get("/bundles").json_at("items.0.thanks") == sent
      kill()
      start([])
    }
  })
}

test "thanks that are left out are an empty list" {
  with_collective((Collective { ann, bo, .. }) => {
    box = describe(ann, Draft {})
    made = bo.post("/bundles", json.object().put("name", "Kit").put("files", [box]).finish())
    expect made.json_at("thanks") == "[]"
    for kit in [made.text_at("id"), bundle_thanking(bo, [box], [])] {
      expect ann.get("/bundles/{kit}").json_at("thanks") == "[]"
    }
  })
}

test "thanks are up to 64 names that could be authors', and nothing else is saved" {
  with_collective((Collective { ann, bo, .. }) => {
    box = describe(ann, Draft {})
    testers = List.filled_by(64, i => "Tester {i + 1}")
    _ = bundle_thanking(bo, [box], testers)
    _ = bundle_thanking(bo, [box], ["é".repeat(100)])

    expect ask_to_thank(bo, [box], testers + ["Tester 65"]).status() == 400
    expect ask_to_thank(bo, [box], testers + ["Tester 1"]).status() == 400
    for name in ["", " ", "\u{200b}", "Eve\nAdler", "Eve\rAdler", "Eve\u{2028}Adler"] {
      expect ask_to_thank(bo, [box], ["Di Novak", name]).status() == 400
    }

    expect ask_to_thank(bo, [box], ["é".repeat(100) + "x"]).status() == 400
    for other in [`"Eve Adler"`, "null", "[null]", "[7]", `[["Eve Adler"]]`, `{}`, "false"] {
      expect ask_to_thank(bo, [box], json.decode<json.RawJson>(other)).status() == 400
    }

    expect bo.get("/bundles").int_at("items.size") == 2
  })
}
