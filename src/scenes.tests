// Helpers for the tests that run the real server on a simulated network, disk and clock.
import server/scenarios { TestClient, anonymous, as_user }
import ./main

pub fn with_server(scene: fn()) {
  scenarios.run(main.main, settings: ["STEWARD_NAME=sam", "STEWARD_PASSWORD=sam password"], scene)
}

// Returns a client who is still only an applicant, and their id.
pub fn sign_up(name: Str) -> (TestClient, Text) {
  reply = anonymous().post("/join", "name={name}&password={name}+password", :form)
  (as_user(name).with_login(reply), reply.text_at("id"))
}

pub fn admit(steward: TestClient, name: Str) -> TestClient {
  (client, id) = sign_up(name)
  expect steward.put("/members/{id}/role", `{"role":"member"}`).status() == 204
  client
}

pub fn log_in(name: Str) -> TestClient {
  as_user(name)
    .with_login(anonymous().post("/login", "name={name}&password={name}+password", :form))
}

pub fn log_in_steward() -> TestClient { log_in("sam") }
