import server/scenarios
import /src/scenes { add_job, log_in, monday, offer, tuesday, with_server }

with scenarios

test "an offer is shown with its job until it's withdrawn" {
  with_server(() => {
    clerk = log_in("clerk")
    ash = add_job(clerk, "Ash")
    id = offer(clerk, ash, tuesday, "08:00", "12:00").text_at("id")
    expect clerk.get(ash).text_at("offers.0.latest") == "12:00"
    expect clerk.delete("{ash}/offers/{id}").status() == 204
    expect clerk.delete("{ash}/offers/{id}").status() == 404
    expect clerk.get(ash).int_at("offers.size") == 0
  })
}

test "a window runs forward, and its inspection ends by midnight" {
  with_server(() => {
    clerk = log_in("clerk")
    ash = add_job(clerk, "Ash")
    expect offer(clerk, ash, tuesday, "08:01", "08:00").status() == 400
    expect offer(clerk, ash, tuesday, "08:00", "23:31").status() == 400
    expect offer(clerk, ash, tuesday, "23:30", "23:30").status() == 201
  })
}

test "a job holds at most 100 offers" {
  with_server(() => {
    clerk = log_in("clerk")
    ash = add_job(clerk, "Ash")
    for _ in 0..100 {
      expect offer(clerk, ash, tuesday, "08:00", "12:00").status() == 201
    }

    expect offer(clerk, ash, tuesday, "08:00", "12:00").text_at("error") == "too_many_offers"
  })
}

test "a booking outlasts the offer that it was made from, and can still move with its town" {
  with_server(() => {
    clerk = scenes.open_office(["ann"])
    ash = add_job(clerk, "Ash")
    morning = scenes.pick(clerk, ash, monday, "08:00-12:00")
    expect scenes.book_pick(clerk, morning).status() == 200
    expect clerk.delete("{ash}/offers/{morning.offer}").status() == 204
    expect clerk.get(ash).text_at("status") == "booked" and clerk.get(ash).json_at("offers") == "[]"
    expect scenes.chains_on(clerk, monday) == "ann: Ash"
    expect scenes.book_pick(clerk, morning).status() == 404

    expect scenes.move_town(clerk, monday, ["town"], tuesday).status() == 200
    expect scenes.listed(clerk.get(ash), "offers", ["date", "earliest", "latest"])
      == ["{tuesday} 08:00 12:00"]
  })
}
