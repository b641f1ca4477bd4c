import server/scenarios { anonymous }
import /src/scenes { open_studio, with_server }

with scenarios

test "logging out ends just that session" {
  with_server(() => {
    first = open_studio("cora").coach
    second = scenes.log_in("cora")
    expect first.post("/logout", "").status() == 204
    expect first.get("/studios").status() == 401
    expect second.get("/studios").text_at("coaching.name") == "cora's studio"
  })
}

test "a wrong password doesn't log in" {
  with_server(() => {
    _ = open_studio("cora")
    expect anonymous().post("/login", "name=cora&password=wrong+password", :form).status() == 401
  })
}
