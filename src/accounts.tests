import keys { KeyChecks }
import net
import sql { Sql }
import tasks
import server/scenarios { Reply, TestClient, anonymous, checkpoint, kill, set_peer, start, wait }
import server/test_db
import ./helpers {
  across_new_token, across_post, add_boat, add_manager, add_scientist, add_season, add_skipper,
  boat_with_quota, listed, manager, snapshot, start_copy, test_keys, vessel_lists, void,
  with_server, with_token, write_directly,
}

with scenarios
with Keys, KeyChecks = test_keys()

// ## Adding and listing

test "a skipper's account has a vessel, and no other account does" {
  with_server(() => {
    _ = add_boat("ann")
    expect manager().post("/accounts", `{"name":"a","role":"skipper"}`).status() == 400
    expect manager().post("/accounts", `{"name":"a","role":"scientist","vessel_id":1}`).status()
      == 400
    expect manager().post("/accounts", `{"name":"a","role":"skipper","vessel_id":9}`).status()
      == 404
  })
}

test "accounts are listed in order and in pages, with nothing of their tokens" {
  with_server(() => {
    (_, _) = (add_boat("ann"), add_scientist("sam"))
    closed = manager().post("/accounts/3/close", "")
    expect closed.body == `{"id":3,"name":"sam","role":"scientist","is_closed":true}`

    first = manager().get("/accounts?limit=2")
    expect first.json_at("items.0") == `{"id":1,"name":"admin","role":"manager","is_closed":false}`
    expect first.json_at("items.1")
      == `{"id":2,"name":"ann","role":"skipper","is_closed":false,"vessel_id":1}`
    expect manager().get("/accounts?after={first.text_at("next")}").body
      == "\{\"items\":[{closed.body}]}"
    for action in ["close", "token"] {
      expect manager().post("/accounts/9/{action}", "").status() == 404
    }
  })
}

// ## Tokens

test "only managers hand out tokens, and a new token ends the last one" {
  with_server(() => {
    sam = add_scientist("sam")
    expect anonymous().post("/accounts/2/token", "").status() == 401
    expect sam.post("/accounts/2/token", "").status() == 403
    expect add_boat("ann").skipper.post("/accounts/2/token", "").status() == 403
    expect manager().post("/accounts/2/token", "").status() == 201
    expect sam.post("/accounts/2/token", "").status() == 401
  })
}

test "the first manager isn't given a token that would leave ADMIN_TOKEN working" {
  with_server(() => {
    expect manager().post("/accounts/1/token", "").status() == 409
    expect manager().get("/gears").status() == 200
  })
}

table Holder    | id: Int {
  first_manager | 1
  skipper       | 2
  scientist     | 3
  other_manager | 4
}

type Step = ask_for_token(Holder) | change_admin_token
type Steps = List<Step> where it.size <= 6

test "of all the tokens that an account has had, only the latest works" (steps: Steps) {
  set_time_limit(120s)
  with_server(() => {
    var latest = Map<Holder, TestClient>(), ended = List<TestClient>()
    latest[:first_manager] = manager()
    latest[:skipper] = add_boat("ann").skipper
    latest[:scientist] = add_scientist("sam")
    _ = manager().post("/accounts", `{"name":"max","role":"manager"}`)
    latest[:other_manager] =
      with_token("max", manager().post("/accounts/4/token", "").text_at("token"))

    for at, step in steps {
      (holder, token) = match step {
        :ask_for_token(holder) => {
          reply = latest[:other_manager].post("/accounts/{holder.id}/token", "")
          if holder is :first_manager and reply.status() == 409 { continue }
          (holder, reply.text_at("token"))
        }
        :change_admin_token => {
          token = "the admin's token from step {at}"
          Keys.put("ADMIN_TOKEN", token)
          start([])
          (Holder.first_manager, token)
        }
      }

      ended.push(replace(edit latest[holder], with_token(holder.name, token)))
      for client in ended { expect client.get("/gears").status() == 401 }
      for _, client in latest { expect client.get("/gears").status() == 200 }
    }
  })
}

test "a replaced token can't get its account another by a body that arrives afterward" {
  with_server(() => {
    leaked = add_manager("max")
    (status, rightful) = across_new_token(2, leaked, slow => slow.post("/accounts/2/token", `{}`))
    expect status == 401
    expect rightful.get("/gears").status() == 200 and leaked.get("/gears").status() == 401
  })
}

test "a token that's replaced on either copy adds no manager, void or haul by a late body" {
  with_server(() => {
    port: net.Port = each(8090, 9002)
    ann = add_boat("ann")
    var max = add_manager("max")
    _ = start_copy(9002, ann)
    skipper = ann.skipper.with_port(port)
    expect ann.using(skipper.with_slow_body(1s)).land("1").status() == 201

    before = snapshot()
    for (path, body) in [
      ("/accounts", `{"name":"mole","role":"manager"}`),
      ("/hauls/1/void", `{"reason":"spite"}`),
    ] {
      (status, next) = across_new_token(3, max.with_port(port), slow => slow.post(path, body))
      expect status == 401
      max = next
    }

    (reported, _) = across_new_token(2, skipper, slow => ann.using(slow).land("9000"))
    expect reported == 401 and snapshot() == before
  })
}

test "a report's key gets its first reply with the account's new token, and not with the old" {
  with_server(() => {
    ann = add_boat("ann").with_key()
    first = ann.land("1")
    (status, next) = across_new_token(2, ann.skipper, slow => ann.using(slow).land("1"))
    expect status == 401

    repeat = ann.using(next).with_key().land("1")
    expect repeat.body == first.body and manager().get("/hauls").int_at("items.size") == 1
  })
}

// ## Closing

test "only a manager finds a skipper's account and closes it for good, and the vessel goes on" {
  with_server(() => {
    (ann, _, sam) = (boat_with_quota(100), add_boat("bo"), add_scientist("sam"))
    for kg in ["80", "20"] { _ = ann.land(kg) }
    expect listed(manager(), "/accounts", ["id", "role"])[0] == "1 manager"
    expect listed(manager(), "/accounts?vessel_id={ann.id}", ["id", "name"]) == ["2 ann"]
    for client in [ann.skipper, sam] {
      expect client.get("/accounts").status() == 403
      expect client.post("/accounts/2/close", "").status() == 403
    }

    for _ in 0..2 {
      closed = manager().post("/accounts/2/close", "")
      expect closed.status() == 200 and closed.json_at("is_closed") == "true"
    }

    expect ann.skipper.get("/hauls").status() == 401
    kill()
    start([])
    expect ann.skipper.get("/hauls").status() == 401
    expect manager().post("/accounts/2/token", "").status() == 409

    relief = ann.using(add_skipper("relief", ann.id))
    expect relief.listed("/hauls", ["id"]).size == 2 and relief.warned().size == 2
    expect manager().post("/accounts/1/close", "").status() == 409
  })
}

test "a manager may close their own account, and closing changes no record or mail" {
  with_server(() => {
    (ann, max, since) = (add_boat("ann"), add_manager("max"), checkpoint())
    _ = ann.set_quota(add_season(), 100)
    set_peer("smtp", :down)
    for kg in ["80", "5"] { _ = ann.land(kg) }
    _ = void(2, by: max)
    wait(3s)

    before = snapshot(vessel_lists)
    for id in [2, 3] { expect max.post("/accounts/{id}/close", "").status() == 200 }
    expect max.get("/accounts").status() == 401
    expect snapshot(vessel_lists) == before

    set_peer("smtp", :ok)
    wait(1m)
    expect since.outgoing_calls("MAIL ann@example.com").size == 1
  })
}

test "an account that's closed on one copy is turned away by another at once" {
  with_server(() => {
    (_, at_second) = start_copy(9002, add_boat("ann"))
    expect at_second.land("1").status() == 201
    expect manager().post("/accounts/2/close", "").status() == 200
    expect at_second.land("1").status() == 401
  })
}

test "a write that signed in before its account was closed, and arrives after, is refused" {
  with_server(() => {
    (ann, _, max) = (add_boat("ann"), add_scientist("sam"), add_manager("max"))
    (reported, closed_ann) =
      across_post("/accounts/2/close", ann.skipper, slow => ann.using(slow).land("1"))
    expect closed_ann.status() == 200 and reported == 401
    expect manager().get("/hauls").int_at("items.size") == 0

    mole = `{"name":"mole","role":"manager"}`
    (added, closed_max) =
      across_post("/accounts/4/close", max, slow => slow.post("/accounts", mole))
    expect closed_max.status() == 200 and added == 401
    expect manager().get("/accounts").int_at("items.size") == 4
  })
}

test "an account that's closed as it's given a token is left with none" {
  with_server(() => {
    (_, max) = (add_boat("ann"), add_manager("max"))
    replies = simulate(only: [], () => tasks.map_index(2, i => {
      if i == 0 {
        manager().post("/accounts/2/close", "")
      } else {
        max.post("/accounts/2/token", "")
      }
    }))

    expect replies[0].status() == 200
    if replies[1].status() != 409 {
      expect with_token("ann", replies[1].text_at("token")).get("/gears").status() == 401
    }
  })
}

test "two managers close each other at once, and only one of them can" {
  with_server(() => {
    managers = [add_manager("max"), add_manager("mia")]
    statuses = simulate(only: [], () => tasks.map_index(2, i => {
      managers[i].post("/accounts/{3 - i}/close", "").status()
    }))

    expect statuses.sorted() == [200, 401]
    expect test_db.rows("select count(*) from account where is_closed") == [["1"]]
  })
}

test "the database refuses to reopen an account, give a closed one a token, or close the first" {
  with_server(() => {
    (_, _) = (add_scientist("sam"), add_scientist("sue"))
    _ = manager().post("/accounts/2/close", "")
    expect write_directly(["update account set is_closed = false"]).contains("closed_is_final")
    writes: List<Sql> = [
      "update account set token_hash = 'new' where id = 2",
      "update account set is_closed = true where id = 3",
      "update account set is_closed = true where id = 1",
    ]

    for write in writes { expect write_directly([write]) != "saved" }
    expect test_db.rows("select id from account where is_closed") == [["2"]]
  })
}
