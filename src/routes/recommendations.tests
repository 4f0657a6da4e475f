import server/scenarios
import /src/scenes {
  add_job, book, book_for_two, chains_on, monday, offer, open_office, tuesday, with_server,
}

with scenarios

test "a window is recommended if it needs no extra staff" {
  with_server(() => {
    clerk = open_office(["ann", "bo"])
    _ = book(clerk, "Ash", monday, "13:00-15:00")
    for address in ["Birch", "Cedar"] { _ = book(clerk, address, tuesday, "08:00-12:00") }

    elm = add_job(clerk, "Elm")
    for date in ["2027-04-01", "2027-03-03", tuesday, monday] {
      _ = offer(clerk, elm, date, "13:00", "15:00")
    }

    for date in [tuesday, monday] { _ = offer(clerk, elm, date, "08:00", "12:00") }

    advice = json.decode<Advice>(clerk.get("{elm}/recommendations").body)
    expect advice.recommended.map(opening) == ["2027-03-01 08:00", "2027-03-02 13:00"]
    expect advice.needs_extra_staff.map(opening) == ["2027-03-01 13:00", "2027-03-03 13:00"]
    expect advice.refused.map(refused => refused.reason) == [:no_technician_free, :permit_expired]
    expect chains_on(clerk, monday) == "ann: Ash"

    _ = clerk.put("{elm}/booking", json.object().put("offer", advice.recommended[0].id).finish())
    expect chains_on(clerk, monday) == "ann: Elm Ash"
  })
}

test "on a short day, a window that fits before someone's visit is recommended and booked" {
  with_server(() => {
    (clerk, ann, _) = book_for_two(tuesday, ["13:00-16:00", "13:00-16:00"])
    _ = clerk.put("{ann}/days-off/{tuesday}", "")
    cedar = add_job(clerk, "Cedar")
    ids = ["12:00", "12:10", "12:11"].map(latest => {
      offer(clerk, cedar, tuesday, "08:00", latest).text_at("id")
    })

    advice = json.decode<Advice>(clerk.get("{cedar}/recommendations").body)
    expect advice.recommended.map(offered => offered.id) == ids[..2]
    expect advice.refused.map(refused => refused.offer.id) == ids[2..]
    expect advice.refused[0].reason == :no_technician_free

    expect clerk.put("{cedar}/booking", json.object().put("offer", ids[1]).finish()).status() == 200
    expect chains_on(clerk, tuesday) == "bo: Cedar Birch, nobody: Ash"
  })
}

fn opening(offered: OfferView) -> Text { "{offered.date} {offered.earliest}" }
