import server/scenarios { TestClient, anonymous, start }
import /src/scenes { book, chains_on, credentials, hire, tuesday, with_server }

with scenarios

fn restart_as(name: Str) {
  start(["CLERK_NAME={name}", "CLERK_PASSWORD={name} password"])
}

fn expect_shut_out(name: Str, client: TestClient) {
  expect client.get("/jobs").status() == 401
  expect client.post("/technicians", credentials("friend")).status() == 401
  expect anonymous().post("/login", credentials(name)).status() == 401
}

test "a new clerk replaces the old one, and nothing else changes" {
  with_server(() => {
    first = scenes.log_in("clerk")
    agenda = "{hire(first, "ann")}/agenda"
    ann = scenes.log_in("ann")
    _ = book(first, "Ash", tuesday, "08:00-12:00")

    // The last three add no clerk.
    for name in ["sam", "clerk", "ann", ""] {
      restart_as(name)
      expect_shut_out("clerk", first)
      expect chains_on(scenes.log_in("sam"), tuesday) == "ann: Ash"
      expect ann.get(agenda).status() == 200 and ann.get("/jobs").status() == 403
    }
  })
}
