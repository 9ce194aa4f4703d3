import json
import tasks
import server/scenarios
import ./scenes { admit, Collective, Draft, log_in_steward, sign_up, with_collective, with_server }

with scenarios

test "an account can do nothing unless a steward has admitted it" {
  with_server(() => {
    (sam, (ann, id)) = (log_in_steward(), sign_up("ann"))
    expect ann.get("/licenses").status() == 403
    expect ann.put("/members/{id}/role", `{"role":"member"}`).status() == 403

    expect sam.put("/members/{id}/role", `{"role":"member"}`).status() == 204
    expect ann.get("/licenses").status() == 200
    expect ann.put("/members/{id}/role", `{"role":"steward"}`).status() == 403

    expect sam.put("/members/{id}/role", `{"role":"applicant"}`).status() == 204
    expect ann.get("/licenses").status() == 403
  })
}

test "a steward can page through the accounts" {
  with_server(() => {
    sam = log_in_steward()
    ann = admit(sam, "ann")
    expect ann.get("/members").status() == 403

    first = sam.get("/members?limit=1")
    second = sam.get("/members?limit=1&from={first.text_at("next")}")
    roles = [first.text_at("items.0.role"), second.text_at("items.0.role")]
    expect roles.sorted() == ["member", "steward"] and second.json_at("next") == "null"
  })
}

test "a member who is dismissed while adding a file either adds it or is refused" {
  with_collective((Collective { sam, .. }) => {
    (cy, id) = sign_up("cy")
    expect sam.put("/members/{id}/role", `{"role":"member"}`).status() == 204
    (dismissed, added) = simulate(
      only: [],
      () => tasks.all(
        () => sam.put("/members/{id}/role", `{"role":"applicant"}`).status(),
        () => cy.post("/files", json.encode(Draft {})).status(),
      ),
    )

    expect (dismissed, added, sam.get("/files").int_at("items.size")) is (204, 201, 1)
      | (204, 403, 0)
  })
}
