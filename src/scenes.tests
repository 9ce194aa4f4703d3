// Helpers for the tests that run the real server on a simulated network, disk and clock.
import json { Json }
import server/scenarios { Reply, TestClient, anonymous, as_user }
import ./catalog
import ./main
import ./tar { text_at }
import ./terms { Terms }

pub const steward_settings = ["STEWARD_NAME=sam", "STEWARD_PASSWORD=sam password"]

pub fn with_server(scene: fn()) { scenarios.run(main.main, settings: steward_settings, scene) }

// Returns a client who is still only an applicant, and their id.
pub fn sign_up(name: Str) -> (TestClient, Text) {
  reply = anonymous().post("/join", "name={name}&password={name}+password", :form)
  (as_user(name).with_login(reply), reply.text_at("id"))
}

pub fn admit(steward: TestClient, name: Str) -> TestClient {
  (client, id) = sign_up(name)
  expect steward.put("/members/{id}/role", `{"role":"member"}`).status() == 204
  client
}

pub fn log_in(name: Str) -> TestClient {
  as_user(name)
    .with_login(anonymous().post("/login", "name={name}&password={name}+password", :form))
}

pub fn log_in_steward() -> TestClient { log_in("sam") }

pub fn define_license(steward: TestClient, license: Str, terms: Terms) {
  expect steward.put("/licenses/{license}", json.encode(terms)).status() == 200
}

pub data Collective { sam: TestClient, ann: TestClient, bo: TestClient }

// Runs a scene with the catalog's table of terms, the steward Sam, and the members Ann and Bo.
pub fn with_collective(scene: fn(Collective)) {
  with_server(() => {
    sam = log_in_steward()
    for id, terms in catalog.licenses { define_license(sam, id, terms) }

    scene(Collective { sam, ann: admit(sam, "ann"), bo: admit(sam, "bo") })
  })
}

// What a client says about a file. Unlike the server's types, it can hold anything.
pub data Draft {
  name: Text = "box.scad",
  authors: List<Text> = ["Ann Lee"],
  license: Text = "BY",
  sources: List<Text> = [],
  editable: Bool = true,
  original: Text? = none,
}

pub Draft is Json

// Returns the new file's id.
pub fn describe(client: TestClient, draft: Draft) -> Text {
  reply = client.post("/files", json.encode(draft))
  expect reply.status() == 201
  reply.text_at("id")
}

pub fn supply(client: TestClient, id: Str, content: [u8]) -> Reply {
  client.call_with_bytes("PUT", "/files/{id}/content", content)
}

// Describes a file, supplies its name as its contents, and returns its id.
pub fn upload(client: TestClient, draft: Draft) -> Text {
  id = describe(client, draft)
  expect supply(client, id, draft.name).status() == 200
  id
}

// Corrects the file at this revision to say what the draft does. The draft's name is ignored.
pub fn revise(client: TestClient, id: Str, revision: Int, draft: Draft) -> Reply {
  body = json.object()
    .put("revision", revision)
    .put("reason", "It was wrong.")
    .put("authors", draft.authors)
    .put("license", draft.license)
    .put("sources", draft.sources)
    .put("editable", draft.editable)
    .put("original", draft.original)
  client.post("/files/{id}/corrections", body.finish())
}

// Returns the new bundle's id.
pub fn bundle_of(client: TestClient, files: [Text]) -> Text {
  reply = client.post("/bundles", json.object().put("name", "Kit").put("files", files).finish())
  expect reply.status() == 201
  reply.text_at("id")
}

// Asks for a bundle that has these `thanks`, which needn't be valid.
pub fn ask_to_thank<T: Json>(client: TestClient, files: [Text], thanks: T) -> Reply {
  body = json.object().put("name", "Kit").put("files", files).put("thanks", thanks)
  client.post("/bundles", body.finish())
}

// Returns the new bundle's id.
pub fn bundle_thanking(client: TestClient, files: [Text], thanks: List<Text>) -> Text {
  reply = ask_to_thank(client, files, thanks)
  expect reply.status() == 201 and reply.json_at("thanks") == json.encode(thanks)
  reply.text_at("id")
}

// Asks for a release of a "bundle", or of some "files".
pub fn ask_to_release<T: Json>(client: TestClient, field: Str, value: T) -> Reply {
  body = json.object().put("name", "Kit").put("place", "Our shop page").put(field, value)
  client.post("/releases", body.finish())
}

// Returns the new release's id.
pub fn release_of(client: TestClient, files: List<Text>) -> Text {
  reply = ask_to_release(client, "files", files)
  expect reply.status() == 201
  reply.text_at("id")
}

pub fn close_release(client: TestClient, id: Str) -> Reply {
  client.post("/releases/{id}/close", `{"reason":"Replaced on the shop page."}`)
}

// One field of the items on each page of a list, following `next` until it's null. The path has to
// have a query.
pub fn pages_of(client: TestClient, path: Str, field: Str) -> List<List<Text>> {
  var found = List<List<Text>>(), from = ""
  loop {
    reply = client.get("{path}&from={from}")
    expect reply.status() == 200
    found.push(List.filled_by(reply.int_at("items.size"), i => reply.text_at("items.{i}.{field}")))
    if reply.json_at("next") == "null" { return found }
    from = reply.text_at("next")
  }
}

// The ids on each page of the list of releases.
pub fn release_pages(client: TestClient, query: Str = "") -> List<List<Text>> {
  pages_of(client, "/releases?{query}", "id")
}

// Reads a download, and returns each entry as "path: contents".
pub fn unpack(reply: Reply) -> List<Text> {
  expect reply.status() == 200
  bytes = reply.bytes()
  var entries = List<Text>(), at = 0
  while bytes[at] != 0 {
    (name, folder) = (text_at(bytes, at, 100), text_at(bytes, at + 345, 155))
    size = Int(text_at(bytes, at + 124, 12).parse_digits(8) else panic("a size is in octal"))
    path = if folder.is_empty() { name } else { "{folder}/{name}" }
    entries.push("{path}: {bytes[at + 512..at + 512 + size].utf8_lossy()}")
    at += 512 + size.round_up(512)
  }

  expect bytes.size == at + 1024
  entries
}
