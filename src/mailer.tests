import keys { KeyChecks }
import server/scenarios { PeerResponse, becomes_true, checkpoint, kill, set_peer, start, wait }
import server/test_db
import ./helpers { Boat, boat_with_quota, manager, test_keys, with_server, write_directly }

with scenarios
with Keys, KeyChecks = test_keys()

test "a warning outlasts a relay that's down and a restart" {
  with_server(() => {
    (ann, since) = (boat_with_quota(10_000), checkpoint())
    set_peer("smtp", :down)
    expect ann.land("8000").status() == 201
    wait(2m)
    expect manager().get("/warnings?delivery=waiting").int_at("items.size") == 1

    kill()
    set_peer("smtp", :ok)
    start([])
    expect becomes_true(3m, () => ann.delivery() == "sent")
    expect since.outgoing_calls("MAIL").size == 1
  })
}

test "a mail that the relay took without answering isn't sent again" {
  with_server(() => {
    (ann, since) = (boat_with_quota(10_000), checkpoint())
    set_peer("smtp", each(:drop, :stall))
    _ = ann.land("8000")
    wait(5s)
    kill()
    set_peer("smtp", :ok)
    start([])
    wait(2m)
    expect since.outgoing_calls("MAIL").size == 1
    expect manager().get("/warnings?delivery=unconfirmed").int_at("items.size") == 1
  })
}

test "a mail that the relay put off is tried again" {
  with_server(() => {
    ann = boat_with_quota(10_000)
    set_peer("smtp", :status(451))
    _ = ann.land("8000")
    wait(10s)
    expect ann.delivery() == "waiting"

    set_peer("smtp", :ok)
    since = checkpoint()
    expect becomes_true(1m, () => ann.delivery() == "sent")
    expect since.outgoing_calls("MAIL").size == 1
  })
}

test "the database refuses to queue a sent warning again" {
  with_server(() => {
    ann = boat_with_quota(10_000)
    _ = ann.land("8000")
    expect becomes_true(10s, () => ann.delivery() == "sent")
    expect write_directly(["update warning set delivery = 'waiting'"]).contains("sent_is_final")
    expect ann.delivery() == "sent"
  })
}

// Leaves a warning whose mail the relay has taken without saying so. With `:drop` that try is over,
// and with `:stall` it's still waiting for the answer.
fn boat_with_unconfirmed_warning(relay: PeerResponse) -> Boat {
  ann = boat_with_quota(10_000)
  set_peer("smtp", relay)
  _ = ann.land("8000")
  wait(5s)
  expect ann.delivery() == "unconfirmed"
  ann
}

test "nothing that a manager or a skipper does sends an unconfirmed warning again" {
  with_server(() => {
    since = checkpoint()
    ann = boat_with_unconfirmed_warning(each(:drop, :stall))
    if each(false, true) {
      kill()
      start([])
    }

    set_peer("smtp", :ok)
    details = `{"name":"ann","skipper_email":"new@example.com"}`
    expect manager().put("/vessels/{ann.id}", details).status() == 200
    expect ann.set_quota(1, 9000).status() == 200 and ann.land("1").status() == 201
    wait(1m)
    expect ann.delivery() == "unconfirmed" and since.outgoing_calls("MAIL").size == 1
  })
}

test "the database refuses to queue an unconfirmed warning again" {
  with_server(() => {
    ann = boat_with_unconfirmed_warning(each(:drop, :stall))
    for state in [Delivery.waiting, :refused] {
      expect write_directly(["update warning set delivery = {state}, due_at = now()"])
        .contains("unconfirmed_is_not_queued_again")
    }

    expect ann.delivery() == "unconfirmed"
  })
}

test "that the relay declined one try doesn't let a later one be repeated" {
  with_server(() => {
    ann = boat_with_quota(10_000)
    set_peer("smtp", :status(451))
    _ = ann.land("8000")
    wait(10s)
    set_peer("smtp", :drop)
    wait(1m)
    expect test_db.rows("select delivery, tries, declined_try from warning")
      == [["unconfirmed", "2", "1"]]
    expect write_directly(["update warning set delivery = 'waiting'"])
      .contains("unconfirmed_is_not_queued_again")
  })
}

// The library cancels a try whose lease has ended, so two real copies seldom get this far.
test "a try that another has overtaken can't complete its mail, or undo the other's" {
  with_server(() => {
    ann = boat_with_quota(10_000)
    _ = ann.land("8000")
    kill()
    with db.Pool = db.new_pool(), db.Db = test_db.of_scene() {
      stale =
        db.transaction(tx => begin_try(edit tx, only_warning(edit tx), false)) else panic("due")
      latest =
        db.transaction(tx => begin_try(edit tx, only_warning(edit tx), true)) else panic("due")
      expect not mark_unconfirmed(stale)
      expect mark_unconfirmed(latest)
      expect not mark_unconfirmed(latest)

      outcome = Outcome { try_number: stale.try_number, to: stale.to, delivery: each(Delivery.all) }
      db.transaction(tx => save_outcome(edit tx, only_warning(edit tx), outcome))
      expect db.transaction(tx => only_warning(edit tx)).warning.delivery == :unconfirmed
    }
  })
}

fn only_warning(edit tx: Tx) -> Queued { row.required(tx.one<Queued>("select * from warning")) }

test "whatever fails, a warning is mailed once, or else is listed as unconfirmed" {
  set_time_limit(10m)
  with_server(() => {
    (ann, since) = (boat_with_quota(10_000).with_key(), checkpoint())
    simulate(() => {
      _ = ann.land("8000")
      wait(1s)
    })

    expect ann.land("8000").status() == 201
    expect becomes_true(20m, () => ann.delivery() != "waiting")
    wait(1m)
    mails = since.outgoing_calls("MAIL").size
    expect (ann.delivery() == "sent" and mails == 1)
      or (ann.delivery() == "unconfirmed" and mails <= 1)
  })
}
