import random
import server/scenarios { TestClient, anonymous, start }
import /src/scenes { book, chains_on, credentials, hire, tuesday, with_server }

with scenarios

test "a new password replaces the one that the clerk chose" {
  with_server(() => {
    _ = hire(scenes.log_in("clerk"), "ann")
    passwords = `{"password":"ann password","new_password":"only mine now"}`
    expect scenes.log_in("ann").post("/password", passwords).status() == 200
    expect anonymous().post("/login", credentials("ann")).status() == 401
    expect anonymous().post("/login", `{"name":"ann","password":"only mine now"}`).status() == 200
  })
}

fn restart_as(name: Str) {
  start(["CLERK_NAME={name}", "CLERK_PASSWORD={name} password"])
}

fn expect_shut_out(name: Str, client: TestClient) {
  expect client.get("/jobs").status() == 401
  expect client.post("/technicians", credentials("friend")).status() == 401
  expect anonymous().post("/login", credentials(name)).status() == 401
}

test "a new clerk replaces the old one, and nothing else changes" {
  with_server(() => {
    first = scenes.log_in("clerk")
    agenda = "{hire(first, "ann")}/agenda"
    ann = scenes.log_in("ann")
    _ = book(first, "Ash", tuesday, "08:00-12:00")

    // The last three add no clerk.
    for name in ["sam", "clerk", "ann", ""] {
      restart_as(name)
      expect_shut_out("clerk", first)
      expect chains_on(scenes.log_in("sam"), tuesday) == "ann: Ash"
      expect ann.get(agenda).status() == 200 and ann.get("/jobs").status() == 403
    }
  })
}

fn try_to_log_in(name: Str, password: Str) -> Int {
  anonymous()
    .post("/login", json.object().put("name", name).put("password", password).finish())
    .status()
}

test "after any starts, only the clerk who was added last can get in" (seed: u64) {
  with_server(() => {
    var rng = random.new(seed)
    var clerks: List<(Text, TestClient)> = [("clerk", scenes.log_in("clerk"))]
    _ = hire(clerks[0].1, "ann")
    for _ in 0..6 {
      name = ["clerk", "pat", "sam", "kim", "ann", ""][rng.below(6)]
      is_new = name != "ann" and name != "" and clerks.all(clerk => clerk.0 != name)
      if not is_new {
        spelling = if rng.below(2) == 0 { name.upper_ascii() } else { copy name }
        start(["CLERK_NAME={spelling}", "CLERK_PASSWORD=another password"])
        if name != "" { expect try_to_log_in(name, "another password") == 401 }
      } else if rng.below(4) == 0 {
        // Without a password that will do, nobody is added.
        start(["CLERK_NAME={name}", "CLERK_PASSWORD={["", "short"][rng.below(2)]}"])
      } else {
        restart_as(name)
        clerks.push((name, scenes.log_in(name)))
      }

      for (earlier, client) in clerks[..clerks.size - 1] { expect_shut_out(earlier, client) }
      (latest, client) = clerks[clerks.size - 1]
      expect client.get("/technicians").int_at("technicians.size") == 1
      expect try_to_log_in(latest, "{latest} password") == 200
      expect scenes.log_in("ann").get("/jobs").status() == 403
    }
  })
}

test "whatever fails as a clerk is replaced, there's exactly one" {
  with_server(() => {
    simulate(() => restart_as("sam"))
    restart_as("")
    expect ["clerk", "sam"].map(name => try_to_log_in(name, "{name} password")).sorted()
      == [200, 401]
  })
}
