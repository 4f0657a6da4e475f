import server/scenarios
import /src/scenes { add_job, book, chains_on, monday, offer, open_office, tuesday, with_server }

with scenarios

test "a window is recommended if it needs no extra staff" {
  with_server(() => {
    clerk = open_office(["ann", "bo"])
    _ = book(clerk, "Ash", monday, "13:00-15:00")
    for address in ["Birch", "Cedar"] { _ = book(clerk, address, tuesday, "08:00-12:00") }

    elm = add_job(clerk, "Elm")
    for date in ["2027-04-01", "2027-03-03", tuesday, monday] {
      _ = offer(clerk, elm, date, "13:00", "15:00")
    }

    for date in [tuesday, monday] { _ = offer(clerk, elm, date, "08:00", "12:00") }

    advice = json.decode<Advice>(clerk.get("{elm}/recommendations").body)
    expect advice.recommended.map(opening) == ["2027-03-01 08:00", "2027-03-02 13:00"]
    expect advice.needs_extra_staff.map(opening) == ["2027-03-01 13:00", "2027-03-03 13:00"]
    expect advice.refused.map(refused => refused.reason) == [:no_technician_free, :permit_expired]
    expect chains_on(clerk, monday) == "ann: Ash"

    _ = clerk.put("{elm}/booking", json.object().put("offer", advice.recommended[0].id).finish())
    expect chains_on(clerk, monday) == "ann: Elm Ash"
  })
}

fn opening(offered: OfferView) -> Text { "{offered.date} {offered.earliest}" }
