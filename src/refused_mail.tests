// A full mailbox needs a real relay, so it's tested by test/full_mailbox.py.
import keys { KeyChecks }
import server/scenarios { becomes_true, checkpoint, set_peer, wait }
import ./helpers { Boat, boat_with_quota, manager, progress, test_keys, with_server }

with scenarios
with Keys, KeyChecks = test_keys()

fn correct_address(boat: Boat) {
  details = `{"name":"ann","skipper_email":"new@example.com"}`
  expect manager().put("/vessels/{boat.id}", details).status() == 200
}

test "a refused warning goes to the corrected address, and a sent one isn't repeated" {
  with_server(() => {
    ann = boat_with_quota(10_000)
    set_peer("smtp", :status(550))
    _ = ann.land("8000")
    expect becomes_true(10s, () => ann.delivery() == "refused")

    set_peer("smtp", :ok)
    since = checkpoint()
    for _ in 0..2 {
      correct_address(ann)
      wait(10s)
    }

    expect ann.delivery() == "sent" and since.outgoing_calls("MAIL").size == 1
    expect since.outgoing_calls("MAIL new@example.com").size == 1
  })
}

// Raises a warning, and returns this long after its first try has begun. A slow database spreads
// the try's steps out until then.
fn reach_into_try(boat: Boat, after: Duration) {
  _ = boat.land("8000")
  set_peer("sql", :slow(50ms))
  while progress()[0].tries == 0 { wait(25ms) }
  wait(after)
  set_peer("sql", :ok)
}

test "a warning goes to an address that's corrected while the relay is refusing the old one" {
  with_server(() => {
    (ann, since) = (boat_with_quota(10_000), checkpoint())
    set_peer("smtp", :status(550))
    reach_into_try(ann, 0ms)
    correct_address(ann)
    wait(1s)
    set_peer("smtp", :ok)
    wait(1m)
    expect ann.delivery() == "sent" and since.outgoing_calls("MAIL new@example.com").size == 1
  })
}

test "whenever an address is corrected, a warning is only left refused once that's been tried" {
  set_time_limit(120s)
  with_server(() => {
    (ann, since, step) = (boat_with_quota(10_000), checkpoint(), each(0..=8))
    set_peer("smtp", :status(550))
    reach_into_try(ann, 50ms * step)

    // So the steps cover the whole try.
    if step == 0 { expect progress()[0].delivery == "waiting" }
    if step == 8 { expect progress()[0].delivery == "refused" }

    correct_address(ann)
    wait(35s)
    expect ann.delivery() == "refused" and since.outgoing_calls("RCPT new@example.com").size == 1
  })
}

test "a refusal that's saved partway through a correction doesn't hide from it" {
  set_time_limit(120s)
  with_server(() => {
    (ann, since) = (boat_with_quota(10_000), checkpoint())
    set_peer("smtp", :status(550))
    reach_into_try(ann, 0ms)
    set_peer("sql", :slow(50ms))
    wait(25ms * each(0..=16))
    correct_address(ann)
    set_peer("sql", :ok)
    wait(35s)
    expect since.outgoing_calls("RCPT new@example.com").size == 1
  })
}

test "whenever an address is corrected, a mail that the relay took isn't sent again" {
  set_time_limit(120s)
  with_server(() => {
    (ann, since) = (boat_with_quota(10_000), checkpoint())
    set_peer("smtp", each(:ok, :drop))
    reach_into_try(ann, 100ms * each(0..=5))
    correct_address(ann)
    wait(35s)
    expect since.outgoing_calls("MAIL").size == 1
  })
}
