import server/scenarios { anonymous, kill, start }
import ./scenes { admit, log_in_steward, with_server }

with scenarios

const plain = `{"title":"Plain","requires_credit":true,"requires_source":false}`

fn plain_with(field: Str) -> Text { plain.replace("}", ",{field}}") }

test "a steward defines a license, and it outlasts a crash" {
  with_server(() => {
    sam = log_in_steward()
    expect sam.put("/licenses/BY", plain).status() == 200
    expect sam.put("/licenses/NC", plain_with(`"never_with":["BY"]`)).status() == 200

    kill()
    start([])
    listed = sam.get("/licenses")
    expect listed.text_at("licenses.BY.title") == "Plain"
    expect listed.json_at("licenses.BY.remix_under") == "null"
    expect listed.json_at("licenses.NC.never_with") == `["BY"]`
  })
}

test "nobody else can define a license" {
  with_server(() => {
    expect admit(log_in_steward(), "ann").put("/licenses/BY", plain).status() == 403
    expect anonymous().put("/licenses/BY", plain).status() == 401
  })
}

test "terms that make no sense are refused" {
  with_server(() => {
    sam = log_in_steward()
    for field in [`"never_with":["typo"]`, `"remix_under":["typo"]`] {
      expect sam.put("/licenses/BY", plain_with(field)).text_at("error") == "unknown_license"
    }

    own = plain_with(`"never_with":["BY"]`)
    expect sam.put("/licenses/BY", own).text_at("error") == "excludes_itself"
    expect sam.put("/licenses/BY", plain_with(`"conditions":["one\ntwo"]`)).status() == 400
    expect sam.put("/licenses/BY", `{"title":"Silent on credit"}`).status() == 400
    expect sam.get("/licenses").json_at("licenses") == `{}`
  })
}
