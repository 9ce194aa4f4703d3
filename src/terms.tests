import json
import server/scenarios
import ./catalog
import ./scenes { Collective, define_license, with_collective }

with scenarios

const other = Terms { title: "Other", requires_credit: true, requires_source: false }

test "a license's id may have dots, plus signs and hyphens, and its case counts" {
  with_collective((Collective { sam, .. }) => {
    ids: List<Text> = ["CC-BY-4.0+", "by", "0BSD", "x".repeat(64)]
    for id in ids { define_license(sam, id, other) }

    table = json.decode<Licenses>(sam.get("/licenses").json_at("licenses"))
    expect ids.all(id => table[id] == other) and table["BY"] == catalog.licenses["BY"]
  })
}

test "a license's id begins with a letter or a digit, and has no other signs or over 64 bytes" {
  with_collective((Collective { sam, .. }) => {
    before = sam.get("/licenses").body
    for id in ["-BY", "B_Y", "x".repeat(65)] {
      expect sam.put("/licenses/{id}", json.encode(other)).status() == 404
    }

    expect sam.get("/licenses").body == before
  })
}

test "a license has up to 16 conditions" {
  with_collective((Collective { sam, .. }) => {
    for (count, status) in [(16, 200), (17, 400)] {
      body = json.object()
        .put("title", "Other")
        .put("requires_credit", true)
        .put("requires_source", false)
        .put("conditions", List.filled_by(count, i => "Keep part {i}."))
      expect sam.put("/licenses/Long", body.finish()).status() == status
    }
  })
}
