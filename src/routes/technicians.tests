import server/scenarios { wait }
import /src/scenes {
  book, book_for_two, chains_on, hire, log_in, monday, open_office, tuesday, with_server,
}

with scenarios

test "a removed technician keeps their past visits, and a new one takes over the rest" {
  with_server(() => {
    clerk = open_office([])
    ann_path = hire(clerk, "ann")
    ann = log_in("ann")
    _ = book(clerk, "Ash", monday, "08:00-09:00")
    _ = book(clerk, "Birch", tuesday, "08:00-09:00")
    wait(4h)
    expect clerk.delete(ann_path).text_at("error") == "visit_under_way"

    wait(2h)
    expect clerk.delete(ann_path).json_at("short_days") == `["2027-03-02"]`
    expect ann.get("{ann_path}/days-off").status() == 401

    _ = hire(clerk, "bo")
    expect chains_on(clerk, monday) == "ann: Ash" and chains_on(clerk, tuesday) == "bo: Birch"
    expect clerk.get("/technicians").text_at("technicians.0.name") == "bo"
  })
}

test "those who are left cover all that they can of a removed technician's visits" {
  with_server(() => {
    (clerk, ann, _) = book_for_two(tuesday, ["08:00-12:00", "13:00-16:00", "13:00-16:00"])
    expect clerk.delete(ann).json_at("short_days") == `["2027-03-02"]`
    expect chains_on(clerk, tuesday) == "bo: Ash Cedar, nobody: Birch"
  })
}
