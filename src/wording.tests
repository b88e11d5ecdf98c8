import keys { KeyChecks }
import server/scenarios { becomes_true, checkpoint, consistently, last_as_reply, set_peer, wait }
import ./helpers {
  add_boat, boat_with_quota, mails_to, manager, post_season, test_keys, with_server,
}

with scenarios
with Keys, KeyChecks = test_keys()

test "the skipper is mailed once at each threshold, and told where they stand" {
  with_server(() => {
    (ann, since) = (boat_with_quota(10_000), checkpoint())
    _ = ann.land("8000.5")
    expect becomes_true(10s, () => ann.delivery() == "sent")
    first = last_as_reply(since.outgoing_calls("MAIL ann@example.com"))
    expect first.header("subject") == "ann has reached 80% of its quota for from 2027-01-01"
    expect first.contains("has landed 8,000.5 kg of its quota of 10,000 kg")
    expect first.contains("1,999.5 kg left, as of 2027-03-01")

    _ = ann.land("2100")
    expect becomes_true(10s, () => since.outgoing_calls("MAIL").size == 2)
    expect last_as_reply(since.outgoing_calls("MAIL")).contains("100.5 kg over")

    _ = ann.land("1")
    expect consistently(1m, () => since.outgoing_calls("MAIL").size == 2)
  })
}

test "a fraction that's sent twice is listed twice and mailed once, as an exact percentage" {
  with_server(() => {
    (una, since) = (add_boat("Una"), checkpoint())
    _ = post_season("2020-01-01", "2020-03-31", name: "Winter")
    _ = manager()
      .put("/vessels/1/quotas/1", `{"limit_kg":1000,"warning_fractions":[1,0.125,0.125]}`)
    expect una.listed("/quotas", ["warning_fractions"]) == ["[1.000,0.125,0.125]"]

    for at, (kg, hauled_on, percent, standing) in [
      ("125", "2020-03-04", "12.5%", "That is 875 kg left"),
      ("875", "2020-02-05", "100%", "That is 0 kg left"),
    ] {
      _ = una.land(kg, hauled_on)
      expect mails_to("Una", since) == at + 1
      sent = last_as_reply(since.outgoing_calls("MAIL"))
      expect sent.header("subject") == "Una has reached {percent} of its quota for Winter"
      expect sent.contains(standing)
    }
  })
}

test "a species' mail names it and gives its weights, even once its quota is removed" {
  with_server(() => {
    (ann, since) = (boat_with_quota(10_000), checkpoint())
    _ = ann.set_species_quota(1, "cod", 1000)
    set_peer("smtp", :down)
    _ = ann.land_catch(`{"cod":800.5,"had":3000}`)
    wait(3s)
    expect ann.remove_species_quota(1, "cod").status() == 204

    set_peer("smtp", :ok)
    expect becomes_true(1m, () => ann.delivery() == "sent")
    sent = last_as_reply(since.outgoing_calls("MAIL ann@example.com"))
    expect sent.header("subject") == "ann has reached 80% of its cod quota for from 2027-01-01"
    expect sent.contains("has landed 800.5 kg of its cod quota of 1,000 kg")
    expect sent.contains("199.5 kg left") and since.outgoing_calls("MAIL").size == 1
  })
}
