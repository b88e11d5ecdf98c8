import keys { KeyChecks }
import server/scenarios {
  PeerResponse, becomes_true, checkpoint, consistently, kill, last_as_reply, set_peer, start, wait,
}
import server/test_db
import ./helpers {
  Boat, add_boat, boat_with_quota, mails_to, manager, post_season, progress, test_keys, with_server,
  write_directly,
}

with scenarios
with Keys, KeyChecks = test_keys()

fn delivery(boat: Boat) -> Text { boat.skipper.get("/warnings").text_at("items.0.delivery") }

test "the skipper is mailed once at each threshold, and told where they stand" {
  with_server(() => {
    (ann, since) = (boat_with_quota(10_000), checkpoint())
    _ = ann.land("8000.5")
    expect becomes_true(10s, () => delivery(ann) == "sent")
    first = last_as_reply(since.outgoing_calls("MAIL ann@example.com"))
    expect first.header("subject") == "ann has reached 80% of its quota for from 2027-01-01"
    expect first.contains("has landed 8,000.5 kg of its quota of 10,000 kg")
    expect first.contains("1,999.5 kg left, as of 2027-03-01")

    _ = ann.land("2100")
    expect becomes_true(10s, () => since.outgoing_calls("MAIL").size == 2)
    expect last_as_reply(since.outgoing_calls("MAIL")).contains("100.5 kg over")

    _ = ann.land("1")
    expect consistently(1m, () => since.outgoing_calls("MAIL").size == 2)
  })
}

test "a fraction that's sent twice is listed twice and mailed once, as an exact percentage" {
  with_server(() => {
    (una, since) = (add_boat("Una"), checkpoint())
    _ = post_season("2020-01-01", "2020-03-31", name: "Winter")
    _ = manager()
      .put("/vessels/1/quotas/1", `{"limit_kg":1000,"warning_fractions":[1,0.125,0.125]}`)
    expect una.listed("/quotas", ["warning_fractions"]) == ["[1.000,0.125,0.125]"]

    for at, (kg, hauled_on, percent, standing) in [
      ("125", "2020-03-04", "12.5%", "That is 875 kg left"),
      ("875", "2020-02-05", "100%", "That is 0 kg left"),
    ] {
      _ = una.land(kg, hauled_on)
      expect mails_to("Una", since) == at + 1
      sent = last_as_reply(since.outgoing_calls("MAIL"))
      expect sent.header("subject") == "Una has reached {percent} of its quota for Winter"
      expect sent.contains(standing)
    }
  })
}

test "a species' mail names it and gives its weights, even once its quota is removed" {
  with_server(() => {
    (ann, since) = (boat_with_quota(10_000), checkpoint())
    _ = ann.set_species_quota(1, "cod", 1000)
    set_peer("smtp", :down)
    _ = ann.land_catch(`{"cod":800.5,"had":3000}`)
    wait(3s)
    expect ann.remove_species_quota(1, "cod").status() == 204

    set_peer("smtp", :ok)
    expect becomes_true(1m, () => delivery(ann) == "sent")
    sent = last_as_reply(since.outgoing_calls("MAIL ann@example.com"))
    expect sent.header("subject") == "ann has reached 80% of its cod quota for from 2027-01-01"
    expect sent.contains("has landed 800.5 kg of its cod quota of 1,000 kg")
    expect sent.contains("199.5 kg left") and since.outgoing_calls("MAIL").size == 1
  })
}

test "a warning outlasts a relay that's down and a restart" {
  with_server(() => {
    (ann, since) = (boat_with_quota(10_000), checkpoint())
    set_peer("smtp", :down)
    expect ann.land("8000").status() == 201
    wait(2m)
    expect manager().get("/warnings?delivery=waiting").int_at("items.size") == 1

    kill()
    set_peer("smtp", :ok)
    start([])
    expect becomes_true(3m, () => delivery(ann) == "sent")
    expect since.outgoing_calls("MAIL").size == 1
  })
}

test "a mail that the relay took without answering isn't sent again" {
  with_server(() => {
    (ann, since) = (boat_with_quota(10_000), checkpoint())
    set_peer("smtp", each(:drop, :stall))
    _ = ann.land("8000")
    wait(5s)
    kill()
    set_peer("smtp", :ok)
    start([])
    wait(2m)
    expect since.outgoing_calls("MAIL").size == 1
    expect manager().get("/warnings?delivery=unconfirmed").int_at("items.size") == 1
  })
}

test "a mail that the relay put off is tried again" {
  with_server(() => {
    ann = boat_with_quota(10_000)
    set_peer("smtp", :status(451))
    _ = ann.land("8000")
    wait(10s)
    expect delivery(ann) == "waiting"

    set_peer("smtp", :ok)
    since = checkpoint()
    expect becomes_true(1m, () => delivery(ann) == "sent")
    expect since.outgoing_calls("MAIL").size == 1
  })
}

test "a refused warning goes to the corrected address, and a sent one isn't repeated" {
  with_server(() => {
    ann = boat_with_quota(10_000)
    set_peer("smtp", :status(550))
    _ = ann.land("8000")
    expect becomes_true(10s, () => delivery(ann) == "refused")

    set_peer("smtp", :ok)
    since = checkpoint()
    for _ in 0..2 {
      _ = manager().put("/vessels/{ann.id}", `{"name":"ann","skipper_email":"new@example.com"}`)
      wait(10s)
    }

    expect delivery(ann) == "sent" and since.outgoing_calls("MAIL").size == 1
    expect since.outgoing_calls("MAIL new@example.com").size == 1
  })
}

fn correct_address(boat: Boat) {
  details = `{"name":"ann","skipper_email":"new@example.com"}`
  expect manager().put("/vessels/{boat.id}", details).status() == 200
}

// Raises a warning, and returns this long after its first try has begun. A slow database spreads
// the try's steps out until then.
fn reach_into_try(boat: Boat, after: Duration) {
  _ = boat.land("8000")
  set_peer("sql", :slow(50ms))
  while progress()[0].tries == 0 { wait(25ms) }
  wait(after)
  set_peer("sql", :ok)
}

test "a warning goes to an address that's corrected while the relay is refusing the old one" {
  with_server(() => {
    (ann, since) = (boat_with_quota(10_000), checkpoint())
    set_peer("smtp", :status(550))
    reach_into_try(ann, 0ms)
    correct_address(ann)
    wait(1s)
    set_peer("smtp", :ok)
    wait(1m)
    expect delivery(ann) == "sent" and since.outgoing_calls("MAIL new@example.com").size == 1
  })
}

test "whenever an address is corrected, a warning is only left refused once that's been tried" {
  set_time_limit(120s)
  with_server(() => {
    (ann, since, step) = (boat_with_quota(10_000), checkpoint(), each(0..=8))
    set_peer("smtp", :status(550))
    reach_into_try(ann, 50ms * step)

    // So the steps cover the whole try.
    if step == 0 { expect progress()[0].delivery == "waiting" }
    if step == 8 { expect progress()[0].delivery == "refused" }

    correct_address(ann)
    wait(35s)
    expect delivery(ann) == "refused" and since.outgoing_calls("RCPT new@example.com").size == 1
  })
}

test "a refusal that's saved partway through a correction doesn't hide from it" {
  set_time_limit(120s)
  with_server(() => {
    (ann, since) = (boat_with_quota(10_000), checkpoint())
    set_peer("smtp", :status(550))
    reach_into_try(ann, 0ms)
    set_peer("sql", :slow(50ms))
    wait(25ms * each(0..=16))
    correct_address(ann)
    set_peer("sql", :ok)
    wait(35s)
    expect since.outgoing_calls("RCPT new@example.com").size == 1
  })
}

test "whenever an address is corrected, a mail that the relay took isn't sent again" {
  set_time_limit(120s)
  with_server(() => {
    (ann, since) = (boat_with_quota(10_000), checkpoint())
    set_peer("smtp", each(:ok, :drop))
    reach_into_try(ann, 100ms * each(0..=5))
    correct_address(ann)
    wait(35s)
    expect since.outgoing_calls("MAIL").size == 1
  })
}

test "the database refuses to queue a sent warning again" {
  with_server(() => {
    ann = boat_with_quota(10_000)
    _ = ann.land("8000")
    expect becomes_true(10s, () => delivery(ann) == "sent")
    expect write_directly(["update warning set delivery = 'waiting'"]).contains("sent_is_final")
    expect delivery(ann) == "sent"
  })
}

// Leaves a warning whose mail the relay has taken without saying so. With `:drop` that try is over,
// and with `:stall` it's still waiting for the answer.
fn boat_with_unconfirmed_warning(relay: PeerResponse) -> Boat {
  ann = boat_with_quota(10_000)
  set_peer("smtp", relay)
  _ = ann.land("8000")
  wait(5s)
  expect delivery(ann) == "unconfirmed"
  ann
}

test "nothing that a manager or a skipper does sends an unconfirmed warning again" {
  with_server(() => {
    since = checkpoint()
    ann = boat_with_unconfirmed_warning(each(:drop, :stall))
    if each(false, true) {
      kill()
      start([])
    }

    set_peer("smtp", :ok)
    details = `{"name":"ann","skipper_email":"new@example.com"}`
    expect manager().put("/vessels/{ann.id}", details).status() == 200
    expect ann.set_quota(1, 9000).status() == 200 and ann.land("1").status() == 201
    wait(1m)
    expect delivery(ann) == "unconfirmed" and since.outgoing_calls("MAIL").size == 1
  })
}

test "the database refuses to queue an unconfirmed warning again" {
  with_server(() => {
    ann = boat_with_unconfirmed_warning(each(:drop, :stall))
    for state in [Delivery.waiting, :refused] {
      expect write_directly(["update warning set delivery = {state}, due_at = now()"])
        .contains("unconfirmed_is_not_queued_again")
    }

    expect delivery(ann) == "unconfirmed"
  })
}

test "that the relay declined one try doesn't let a later one be repeated" {
  with_server(() => {
    ann = boat_with_quota(10_000)
    set_peer("smtp", :status(451))
    _ = ann.land("8000")
    wait(10s)
    set_peer("smtp", :drop)
    wait(1m)
    expect test_db.rows("select delivery, tries, declined_try from warning")
      == [["unconfirmed", "2", "1"]]
    expect write_directly(["update warning set delivery = 'waiting'"])
      .contains("unconfirmed_is_not_queued_again")
  })
}

// The library cancels a try whose lease has ended, so two real copies seldom get this far.
test "a try that another has overtaken can't complete its mail, or undo the other's" {
  with_server(() => {
    ann = boat_with_quota(10_000)
    _ = ann.land("8000")
    kill()
    with db.Pool = db.new_pool(), db.Db = test_db.of_scene() {
      stale = db.transaction(tx => begin(edit tx, only_warning(edit tx), false)) else panic("due")
      latest = db.transaction(tx => begin(edit tx, only_warning(edit tx), true)) else panic("due")
      expect not mark_unconfirmed(stale)
      expect mark_unconfirmed(latest)
      expect not mark_unconfirmed(latest)

      outcome = Outcome { try_number: stale.try_number, to: stale.to, delivery: each(Delivery.all) }
      db.transaction(tx => save(edit tx, only_warning(edit tx), outcome))
      expect db.transaction(tx => only_warning(edit tx)).warning.delivery == :unconfirmed
    }
  })
}

fn only_warning(edit tx: Tx) -> Queued { row.required(tx.one<Queued>("select * from warning")) }

test "whatever fails, a warning is mailed once, or else is listed as unconfirmed" {
  set_time_limit(10m)
  with_server(() => {
    (ann, since) = (boat_with_quota(10_000).with_key(), checkpoint())
    simulate(() => {
      _ = ann.land("8000")
      wait(1s)
    })

    expect ann.land("8000").status() == 201
    expect becomes_true(20m, () => delivery(ann) != "waiting")
    wait(1m)
    mails = since.outgoing_calls("MAIL").size
    expect (delivery(ann) == "sent" and mails == 1)
      or (delivery(ann) == "unconfirmed" and mails <= 1)
  })
}
