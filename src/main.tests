// Tests of the whole server, which try every route or every kind of failure.
import json
import server/access_test { Customer }
import server/request_search
import server/scenarios { anonymous, as_user, power_loss, Reply, start, TestClient }
import ./catalog
import ./scenes {
  admit, ask_to_release, bundle_thanking, close_release, Collective, define_license, describe,
  Draft, log_in_steward, release_of, revise, sign_up, supply, unpack, upload, with_collective,
  with_server,
}

with scenarios

// The two tests that find each route by themselves start from this.
fn set_up_member(name: Str) -> Customer {
  sam = log_in_steward()
  member = admit(sam, name)
  box = upload(member, Draft { name: "{name}.scad", license: "SA" })
  mesh = upload(member, Draft { name: "{name}.stl", license: "SA", editable: false, original: box })
  drawing = describe(member, Draft { name: "{name}.pdf" })
  kit = bundle_thanking(member, [mesh], ["Eve Adler"])
  expect ask_to_release(member, "bundle", kit).status() == 201
  expect close_release(member, release_of(member, [mesh])).status() == 200
  corrected = Draft {
    authors: [name, "Ann Lee"],
    sources: [box, mesh],
    editable: false,
    original: box,
  }

  expect revise(member, drawing, 1, corrected).status() == 201
  define_license(sam, "NC", catalog.licenses["NC"])

  (joined, _) = sign_up("{name}-applicant")
  passwords = "old_password={name}-applicant+password&new_password=a+new+password"
  applicant = as_user(joined.name).with_login(joined.post("/password", passwords, :form))
  Customer {
    people: [member, applicant],
    staff: [sam],
    staff_only: ["PUT /licenses/:id", "/members/*"],
    refused: [(applicant, "/* except /join /login /logout /password /healthz")],
  }
}

fn with_table(scene: fn()) { with_collective(_ => scene()) }

test "each route refuses those who may not use it" {
  set_time_limit(5m)
  access_test.run(with_table, set_up_member, [:shared("/*")])
}

test "no sequence of requests breaks a rule" (seed: request_search.Seed) {
  set_time_limit(5m)
  request_search.run(with_table, seed, set_up_member)
}

test "anyone can ask whether the server is up" {
  with_server(() => {
    reply = anonymous().get("/healthz")
    expect reply.status() == 200 and reply.body == "ok"
  })
}

fn keyed(client: TestClient, key: Str) -> TestClient { client.with_header("idempotency-key", key) }

test "whatever fails, what was acknowledged is kept, and a retry isn't saved twice" {
  set_time_limit(5m)
  with_collective((Collective { ann, .. }) => {
    box = describe(ann, Draft { authors: ["Ann Le"] })
    (supplied, revised) = simulate(() => {
      (supply(keyed(ann, "a"), box, "cube();"), revise(keyed(ann, "b"), box, 1, Draft {}))
    })

    shown = ann.get("/files/{box}")
    if supplied.end is :status(200) { expect shown.int_at("content.size") == 7 }
    if revised.end is :status(201) { expect shown.text_at("authors.0") == "Ann Lee" }

    expect supply(keyed(ann, "a"), box, "cube();").status() == 200
    expect revise(keyed(ann, "b"), box, 1, Draft {}).status() == 201
    power_loss()
    start([])
    expect ann.get("/files/{box}/corrections").int_at("items.size") == 1
    entries = unpack(ann.get("/files/{box}/download"))
    expect entries[0].contains("Ann Lee [1]") and entries[1] == "files/{box}/box.scad: cube();"
  })
}

test "whatever fails, a release is saved whole and once, and so is the correction that names it" {
  set_time_limit(5m)
  with_collective((Collective { ann, .. }) => {
    box = upload(ann, Draft { authors: ["Ann Le"] })
    first = ann.get("/files/{box}/notice").body
    made = simulate(() => {
      reply = ask_to_release(keyed(ann, "a"), "files", [box])
      if reply.end is :status(201) { _ = revise(keyed(ann, "b"), box, 1, Draft {}) }
      reply
    })

    release = ask_to_release(keyed(ann, "a"), "files", [box]).text_at("id")
    if made.end is :status(201) { expect made.text_at("id") == release }
    expect revise(keyed(ann, "b"), box, 1, Draft {}).status() == 201

    power_loss()
    start([])
    listed = ann.get("/releases")
    expect listed.int_at("items.size") == 1 and listed.text_at("items.0.standing") == "outdated"
    expect ann.get("/releases/{release}/notice").body == first
    expect ann.get("/files/{box}/corrections").json_at("items.0.affected_releases")
      == json.encode([release])
  })
}
