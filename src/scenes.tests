// Helpers for the tests that run the real server on a simulated network, disk and clock.
import json
import server/scenarios { TestClient, anonymous, as_user }
import ./main as program

pub fn with_server(scene: fn()) {
  scenarios.run(
    program.main,
    settings: ["CLERK_NAME=clerk", "CLERK_PASSWORD=clerk password"],
    scene,
  )
}

pub fn credentials(name: Str) -> Text {
  json.object().put("name", name).put("password", "{name} password").finish()
}

pub fn log_in(name: Str) -> TestClient {
  as_user(name).with_login(anonymous().post("/login", credentials(name)))
}

// Returns the new technician's path.
pub fn hire(clerk: TestClient, name: Str) -> Text {
  "/technicians/{clerk.post("/technicians", credentials(name)).text_at("id")}"
}

// Scenes start on Monday 2027-03-01. This job may be inspected on any day of that month.
pub fn add_job(clerk: TestClient, address: Str, area: Str = "town") -> Text {
  details = json.object()
    .put("address", address)
    .put("area", area)
    .put("installation_ends", "2027-02-26")
    .put("permit_expires", "2027-03-31")
  "/jobs/{clerk.post("/jobs", details.finish()).text_at("id")}"
}
