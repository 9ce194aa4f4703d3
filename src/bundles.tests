import server/scenarios
import ./scenes { bundle_of, Collective, describe, Draft, with_collective }

with scenarios

test "a member saves a choice of anyone's files, and only they or a steward can delete it" {
  with_collective((Collective { sam, ann, bo }) => {
    box = describe(ann, Draft {})
    (first, second) = (bundle_of(bo, [box]), bundle_of(bo, [box]))
    expect ann.get("/bundles/{first}").text_at("files.0") == box
    expect ann.get("/bundles").int_at("items.size") == 2

    expect ann.delete("/bundles/{first}").status() == 403
    expect bo.delete("/bundles/{first}").status() == 204
    expect sam.delete("/bundles/{second}").status() == 204
    expect bo.get("/bundles/{first}").status() == 404
  })
}

test "a bundle needs at least one file, and all of them have to be stored" {
  with_collective((Collective { ann, .. }) => {
    expect ann.post("/bundles", `{"name":"Kit","files":[]}`).status() == 400
    expect ann.post("/bundles", `{"name":"Kit","files":["typo"]}`).text_at("error")
      == "unknown_file"
  })
}
