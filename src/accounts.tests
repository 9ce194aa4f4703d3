import json
import tasks
import server/scenarios { Reply, anonymous, as_user, start, TestClient, wait }
import ./scenes {
  admit, ask_to_release, Collective, Draft, log_in_steward, revise, sign_up, with_collective,
  with_server,
}
import ./workshop { with_workshop, Workshop }

with scenarios

test "an account can do nothing unless a steward has admitted it" {
  with_server(() => {
    (sam, (ann, id)) = (log_in_steward(), sign_up("ann"))
    expect ann.get("/licenses").status() == 403
    expect ann.put("/members/{id}/role", `{"role":"member"}`).status() == 403

    expect sam.put("/members/{id}/role", `{"role":"member"}`).status() == 204
    expect ann.get("/licenses").status() == 200
    expect ann.put("/members/{id}/role", `{"role":"steward"}`).status() == 403

    expect sam.put("/members/{id}/role", `{"role":"applicant"}`).status() == 204
    expect ann.get("/licenses").status() == 403
  })
}

test "a steward can page through the accounts" {
  with_server(() => {
    sam = log_in_steward()
    ann = admit(sam, "ann")
    expect ann.get("/members").status() == 403

    first = sam.get("/members?limit=1")
    second = sam.get("/members?limit=1&from={first.text_at("next")}")
    roles = [first.text_at("items.0.role"), second.text_at("items.0.role")]
    expect roles.sorted() == ["member", "steward"] and second.json_at("next") == "null"
  })
}

test "a member who is dismissed while adding a file either adds it or is refused" {
  with_collective((Collective { sam, .. }) => {
    (cy, id) = sign_up("cy")
    expect sam.put("/members/{id}/role", `{"role":"member"}`).status() == 204
    (dismissed, added) = simulate(
      only: [],
      () => tasks.all(
        () => sam.put("/members/{id}/role", `{"role":"applicant"}`).status(),
        () => cy.post("/files", json.encode(Draft {})).status(),
      ),
    )

    expect (dismissed, added, sam.get("/files").int_at("items.size")) is (204, 201, 1)
      | (204, 403, 0)
  })
}

fn give_role(steward: TestClient, id: Str, role: Str) -> Int {
  steward.put("/members/{id}/role", json.object().put("role", role).finish()).status()
}

// The id of each account, by its name.
fn ids(steward: TestClient) -> Map<Text, Text> {
  Map.of(people(steward), person => (person.name, person.id))
}

fn people(steward: TestClient) -> List<Person> {
  json.parse(steward.get("/members").body).at("items").decode<List<Person>>()
}

fn stewards(steward: TestClient) -> List<Text> {
  people(steward).filter(person => person.role is :steward).map(person => person.name).sorted()
}

test "a dismissed member's files stay theirs and download as before, but only a steward corrects them" {
  with_workshop(thanks: [], (Workshop { sam, ann, bo, hinge, box, mesh, kit }) => {
    (id, release) = (ids(sam), ask_to_release(bo, "bundle", kit).text_at("id"))
    archive = bo.get("/files/{mesh}/download")
    expect archive.status() == 200
    expect give_role(sam, id["ann"], "applicant") == 204

    expect bo.get("/files/{box}").text_at("uploader") == id["ann"]
    for path in ["/files/{mesh}/download", "/releases/{release}/download"] {
      expect bo.get(path).bytes() == archive.bytes()
    }

    by_di = Draft { authors: ["Di Novak"] }
    expect revise(ann, hinge, 1, by_di).status() == 403
    corrected = revise(sam, hinge, 1, by_di)
    expect corrected.status() == 201
    expect corrected.json_at("affected_releases") == json.encode([release])

    own = sam.put("/members/{id["sam"]}/role", `{"role":"member"}`)
    expect own.status() == 403 and own.text_at("error") == "outranked"
  })
}

const lax_terms = `{"title":"Lax","requires_credit":false,"requires_source":false}`

test "a steward can dismiss another, at once and for good, but not themselves" {
  with_collective((Collective { sam, ann, .. }) => {
    id = ids(sam)
    expect give_role(sam, id["ann"], "steward") == 204
    expect give_role(ann, id["ann"], "member") == 403
    expect give_role(ann, id["sam"], "member") == 204
    expect sam.put("/licenses/BY", lax_terms).status() == 403
    expect sam.get("/licenses").status() == 200

    start([])
    expect stewards(ann) == ["ann"]
    expect log_in_steward().put("/licenses/BY", lax_terms).status() == 403
    expect give_role(ann, id["sam"], "steward") == 204
    expect give_role(ann, id["ann"].upper_ascii(), "member") == 404
  })
}

test "of two stewards who dismiss each other at once, only one succeeds" {
  with_collective((Collective { sam, ann, .. }) => {
    id = ids(sam)
    expect give_role(sam, id["ann"], "steward") == 204
    statuses = simulate(only: [], () => {
      tasks.all(
        () => give_role(sam, id["ann"], "member"),
        () => give_role(ann, id["sam"], "member"),
      )
    })

    expect statuses is (204, 403) | (403, 204)
    winner = if statuses.0 == 204 { sam } else { ann }
    expect stewards(winner) == [winner.name]
  })
}

test "a steward who is dismissed during an upload to another's file can't finish it" {
  // After a slow body, the library signs the caller in again, and it's that which refuses them.
  (duration, refusal) = each((1s, 403), (10s, 401))
  with_collective((Collective { sam, ann, bo }) => {
    (id, box) = (ids(sam), scenes.describe(bo, Draft {}))
    expect give_role(sam, id["ann"], "steward") == 204
    statuses = tasks.all(
      () => scenes.supply(ann.with_slow_body(duration), box, "cube(20);").status(),
      () => {
        wait(duration / 2)
        give_role(sam, id["ann"], "member")
      },
    )

    expect statuses == (refusal, 204) and ann.get("/files/{box}").json_at("content") == "null"
  })
}

test "whoever runs the server can add a steward, who can dismiss a thief" {
  with_collective((Collective { sam, ann, .. }) => {
    id = ids(sam)
    expect give_role(sam, id["ann"], "steward") == 204
    expect give_role(ann, id["sam"], "applicant") == 204

    // A name that an account already has won't do.
    start(["STEWARD_NAME=bo", "STEWARD_PASSWORD=bo password"])
    expect stewards(ann) == ["ann"]

    start(["STEWARD_NAME=cy", "STEWARD_PASSWORD=cy password"])
    cy = scenes.log_in("cy")
    expect give_role(cy, id["ann"], "applicant") == 204
      and give_role(cy, id["sam"], "steward") == 204
    expect stewards(sam) == ["cy", "sam"] and role_shown_by(ann) is :applicant
  })
}

type Who = sam | ann | bo
data RoleChange { by: Who, of: Who, to: Role }

fn Collective.client(self, who: Who) -> TestClient {
  match who {
    :sam => @sam
    :ann => @ann
    :bo => @bo
  }
}

// Runs a scene in which all three begin as stewards. It's also given their ids.
fn with_stewards(scene: fn(Collective, Map<Text, Text>)) {
  with_collective(all => {
    id = ids(all.sam)
    for name in ["ann", "bo"] { expect give_role(all.sam, id[name], "steward") == 204 }
    scene(all, id)
  })
}

fn RoleChange.send(self, all: Collective, id: Map<Text, Text>) -> Int {
  give_role(all.client(@by), id[@of.name], @to.name)
}

// The role that a session has, going by what it's allowed to read.
fn role_shown_by(client: TestClient) -> Role {
  match (client.get("/members").status(), client.get("/licenses").status()) {
    (200, 200) => :steward
    (403, 200) => :member
    (403, 403) => :applicant
    else => panic("no role has those rights")
  }
}

test "a role changes just when a steward sets another's, and open sessions follow it" (
  changes: List<RoleChange>,
) {
  set_time_limit(5m)
  with_stewards((all, id) => {
    var roles = Map.of(Who.all, who => (who, Role.steward))
    for change in changes {
      is_allowed = roles[change.by] is :steward and change.by != change.of
      expect change.send(all, id) == if is_allowed { 204 } else { 403 }
      if is_allowed { roles[change.of] = change.to }
      for who, role in roles { expect role_shown_by(all.client(who)) == role }
    }
  })
}

test "whichever roles are set at once, a steward is left" (changes: List<RoleChange>) {
  set_time_limit(5m)
  with_stewards((all, id) => {
    statuses = simulate(only: [], () => tasks.map(changes, change => change.send(all, id)))
    expect statuses.all(status => status is 204 | 403)
    expect Who.all.any(who => role_shown_by(all.client(who)) is :steward)
  })
}

test "logging out ends just that session, even after a restart" {
  with_collective((Collective { bo, .. }) => {
    sessions = [bo, scenes.log_in("bo")]
    expect bo.post("/logout", "").status() == 204
    expect sessions.map(client => client.get("/licenses").status()) == [401, 200]

    start([])
    expect sessions.map(client => client.get("/licenses").status()) == [401, 200]
  })
}

fn try_log_in(name: Str, password: Str) -> Reply {
  anonymous().post("/login", json.object().put("name", name).put("password", password).finish())
}

fn try_password(client: TestClient, was: Str, wanted: Str) -> Reply {
  body = json.object().put("old_password", was).put("new_password", wanted)
  client.post("/password", body.finish())
}

test "a new password ends its account's earlier sessions, and outlasts a restart" {
  with_collective((Collective { ann, bo, .. }) => {
    (spare, wanted) = (scenes.log_in("ann"), "another long password")
    wrong = try_password(ann, "not her password", wanted)
    expect wrong.status() == 403 and wrong.text_at("error") == "bad_password"
    expect try_password(ann, "ann password", "x").status() == 400
    expect [ann, spare, bo].all(client => client.get("/licenses").status() == 200)

    changed = try_password(ann, "ann password", wanted)
    expect changed.status() == 200
    renewed = as_user("ann").with_header("authorization", "Bearer {changed.text_at("token")}")
    clients = [ann, spare, renewed, bo]
    expect clients.map(client => client.get("/licenses").status()) == [401, 401, 200, 200]

    start([])
    expect clients.map(client => client.get("/licenses").status()) == [401, 401, 200, 200]
    expect try_log_in("ann", "ann password").status() == 401
    expect try_log_in("ann", wanted).status() == 200
  })
}

test "even an applicant can change their password, to any that joining would take" {
  with_server(() => {
    wanted = each(
      "",
      "seven..",
      "eight...",
      "password",
      "annabelle",
      "Annabelle",
      "xy".repeat(2_048),
      "xyz".repeat(1_366),
    )
    joining = json.object().put("name", "annabelle").put("password", wanted).finish()
    status = anonymous().post("/join", joining).status()
    expect status is 200 | 400

    start(["DATA=other"])
    expect try_password(sign_up("annabelle").0, "annabelle password", wanted).status() == status
  })
}

test "a password can't be changed without a session and the old one" {
  with_collective((Collective { ann, .. }) => {
    expect try_password(anonymous(), "ann password", "another long password").status() == 401
    expect ann.post("/password", `{"new_password":"another long password"}`).status() == 400
    expect try_log_in("ann", "ann password").status() == 200
  })
}

test "a thief who logs in while a password is being changed has no session afterward" {
  with_collective((Collective { ann, .. }) => {
    (changed, stolen) = simulate(
      only: [],
      () => tasks.all(
        () => try_password(ann, "ann password", "another long password").status(),
        () => try_log_in("ann", "ann password"),
      ),
    )

    expect changed == 200 and stolen.status() is 200 | 401
    if stolen.status() == 200 {
      expect as_user("thief").with_login(stolen).get("/licenses").status() == 401
    }
  })
}

test "of two changes to a password at once, only one succeeds" {
  with_collective((Collective { ann, .. }) => {
    thief = scenes.log_in("ann")
    statuses = simulate(
      only: [],
      () => tasks.all(
        () => try_password(ann, "ann password", "the owner's choice").status(),
        () => try_password(thief, "ann password", "the thief's choice").status(),
      ),
    )

    // The loser finds that their session has ended, or else that their old password is now wrong.
    expect statuses is (200, 401 | 403) | (401 | 403, 200)
    logins = (try_log_in("ann", "the owner's choice"), try_log_in("ann", "the thief's choice"))
    expect (logins.0.status(), logins.1.status())
      == if statuses.0 == 200 { (200, 401) } else { (401, 200) }
  })
}
