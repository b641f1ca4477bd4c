// Steps that the tests of the server share.
import json
import server/scenarios { TestClient, anonymous, as_user }

pub fn sign_up(name: Str) -> TestClient {
  as_user(name).with_login(anonymous().post("/join", "name={name}&password={name}+password", :form))
}

pub fn log_in(name: Str) -> TestClient {
  as_user(name)
    .with_login(anonymous().post("/login", "name={name}&password={name}+password", :form))
}

pub data Studio { coach: TestClient, path: Text }

pub fn open_studio(name: Str) -> Studio {
  coach = sign_up(name)
  id = coach.post("/studios", json.object().put("name", "{name}'s studio").finish()).text_at("id")
  Studio { coach, path: "/studios/{id}" }
}
