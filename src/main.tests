// These tests run the real server on a simulated network, disk and clock.
import server/scenarios { TestClient, anonymous, as_user }

fn with_server(scene: fn()) {
  scenarios.run(main, settings: ["ADMIN_NAME=root", "ADMIN_PASSWORD=root password"], scene)
}

fn sign_up(name: Str) -> TestClient {
  as_user(name).with_login(anonymous().post("/join", "name={name}&password={name}+password", :form))
}

fn log_in(name: Str) -> TestClient {
  as_user(name)
    .with_login(anonymous().post("/login", "name={name}&password={name}+password", :form))
}

test "only an administrator puts someone in a team" with scenarios {
  with_server(() => {
    (admin, ann) = (log_in("root"), sign_up("ann"))
    expect ann.put("/teams/red/members/ann", "").status() == 403
    expect admin.put("/teams/red/members/ann", "").status() == 204
    expect admin.put("/teams/red/members/nobody", "").status() == 404
  })
}
