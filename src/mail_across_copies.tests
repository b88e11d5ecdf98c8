// Two copies of the server share one database and one mail relay.
import keys { KeyChecks }
import tasks
import server/scenarios {
  HostProcess, becomes_true, checkpoint, kill, set_peer, start_command, wait,
}
import ./helpers { Boat, Progress, boat_with_quota, progress, start_copy, test_keys, with_server }

with scenarios
with Keys, KeyChecks = test_keys()

test "two copies take landings at once and go for the same warnings, and each is mailed once" {
  set_time_limit(120s)
  with_server(() => {
    (ann, since) = (boat_with_quota(100), checkpoint())
    (_, at_second) = start_copy(9002, ann)

    // Each copy looks for work many times while the other waits for the relay.
    set_peer("smtp", :slow(2s))
    simulate(only: [], () => {
      replies = tasks.map([ann, at_second], boat => boat.land("60").status())
      expect replies == [201, 201]
      wait(4s)
    })

    expect progress() == List.filled(2, Progress { delivery: "sent", tries: 1 })
    expect since.outgoing_calls("MAIL").size == 2
    expect ann.skipper.get("/hauls?is_over_quota=true").int_at("items.size") == 1
  })
}

// Raises a warning on the only copy, and freezes that copy this long after its try has begun.
fn freeze_during_try(ann: Boat, after: Duration) -> HostProcess {
  kill()
  (first, at_first) = start_copy(9001, ann)
  _ = at_first.land("80")

  // These spread the try's steps out, so that it can be stopped between any two.
  set_peer("sql", :slow(50ms))
  set_peer("smtp", :slow(50ms))
  while progress()[0].tries == 0 { wait(25ms) }
  wait(after)
  first.signal(:stop)
  set_peer("sql", :ok)
  first
}

// A copy's lease on a warning ends after 20 s.
const past_lease = 25s

test "a copy that freezes in a try, and wakes after another has sent the mail, sends nothing" {
  with_server(() => {
    (ann, since) = (boat_with_quota(100), checkpoint())
    first = freeze_during_try(ann, each(0ms, 75ms))
    _ = start_copy(9002, ann)
    wait(past_lease)
    sent: List<Progress> = [Progress { delivery: "sent", tries: 2 }]
    expect progress() == sent and since.outgoing_calls("MAIL").size == 1

    first.signal(:cont)
    wait(40s)
    expect progress() == sent and since.outgoing_calls("MAIL").size == 1
  })
}

test "wherever a copy freezes, its warning is mailed once, or else is listed as unconfirmed" {
  set_time_limit(5m)
  with_server(() => {
    (ann, since) = (boat_with_quota(100), checkpoint())
    step = each(0..=21)
    first = freeze_during_try(ann, 25ms * step)

    // So the steps cover the whole try.
    if step == 0 { expect progress()[0].delivery == "waiting" }
    if step == 21 { expect progress()[0].delivery == "sent" }

    _ = start_copy(9002, ann)
    wait(past_lease)
    first.signal(:cont)
    wait(40s)
    (delivery, mails) = (progress()[0].delivery, since.outgoing_calls("MAIL").size)
    expect (delivery == "sent" and mails == 1) or (delivery == "unconfirmed" and mails <= 1)
  })
}
