// These tests run the real server on a simulated network, disk and clock.
import server/scenarios { TestClient, anonymous, as_user }

fn sign_up(name: Str) -> TestClient {
  as_user(name).with_login(anonymous().post("/join", "name={name}&password={name}+password", :form))
}

const depot = `{"name":"Depot","loop_tolerance_mm":2,"reference_tolerance_mm":1}`

test "a site's tolerances are positive, and in whole hundredths" with scenarios {
  scenarios.run(main, () => {
    eve = sign_up("eve")
    expect eve.post("/sites", depot).json_at("loop_tolerance_mm") == "2.00"
    for unfit in ["0", "-1", "2.001", "100.01"] {
      expect eve.post("/sites", depot.replace("2", unfit)).status() == 400
    }
  })
}
