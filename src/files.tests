import server/scenarios
import ./scenes { Collective, describe, Draft, with_collective }

with scenarios

test "a file names its authors, sources and license, and any member can look it up" {
  with_collective((Collective { ann, bo, .. }) => {
    box = describe(ann, Draft {})
    lid = describe(bo, Draft { name: "lid.scad", authors: ["Bo Chen"], sources: [box] })

    shown = ann.get("/files/{lid}")
    expect shown.json_at("authors") == `["Bo Chen"]` and shown.text_at("license") == "BY"
    expect shown.text_at("sources.0") == box
    expect bo.get("/files").int_at("items.size") == 2
    expect bo.get("/files/typo").status() == 404
  })
}

test "a file can only name a license and files that are in the store" {
  with_collective((Collective { ann, .. }) => {
    for (draft, code) in [
      (Draft { license: "typo" }, "unknown_license"),
      (Draft { sources: ["typo"] }, "unknown_file"),
      (Draft { editable: false, original: "typo" }, "unknown_file"),
    ] {
      expect ann.post("/files", json.encode(draft)).text_at("error") == code
    }
  })
}

test "a file needs a safe name, authors that can be printed, and a list of sources" {
  with_collective((Collective { ann, .. }) => {
    box = describe(ann, Draft {})
    for name in ["", " ", ".", "..", "../box", `a\\b`, "a\0", "a".repeat(101)] {
      expect ann.post("/files", json.encode(Draft { name })).status() == 400
    }

    for draft in [
      Draft { authors: [] },
      Draft { authors: [" "] },
      Draft { authors: ["Ann Lee\nBo Chen"] },
      Draft { editable: true, original: box },
    ] {
      expect ann.post("/files", json.encode(draft)).status() == 400
    }

    silent = `{"name":"a","authors":["Ann Lee"],"license":"BY","editable":true}`
    expect ann.post("/files", silent).status() == 400
    expect ann.get("/files").int_at("items.size") == 1
  })
}
