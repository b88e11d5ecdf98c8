import keys { KeyChecks }
import server/scenarios { TestClient, start }
import ./helpers { add_boat, add_scientist, manager, test_keys, with_server, with_token }

with scenarios
with Keys, KeyChecks = test_keys()

table Holder    | id: Int {
  first_manager | 1
  skipper       | 2
  scientist     | 3
  other_manager | 4
}

type Step = ask_for_token(Holder) | change_admin_token
type Steps = List<Step> where it.size <= 6

test "of all the tokens that an account has had, only the latest works" (steps: Steps) {
  set_time_limit(120s)
  with_server(() => {
    var latest = Map<Holder, TestClient>(), ended = List<TestClient>()
    latest[:first_manager] = manager()
    latest[:skipper] = add_boat("ann").skipper
    latest[:scientist] = add_scientist("sam")
    _ = manager().post("/accounts", `{"name":"max","role":"manager"}`)
    latest[:other_manager] =
      with_token("max", manager().post("/accounts/4/token", "").text_at("token"))

    for at, step in steps {
      (holder, token) = match step {
        :ask_for_token(holder) => {
          reply = latest[:other_manager].post("/accounts/{holder.id}/token", "")
          if holder is :first_manager and reply.status() == 409 { continue }
          (holder, reply.text_at("token"))
        }
        :change_admin_token => {
          token = "the admin's token from step {at}"
          Keys.put("ADMIN_TOKEN", token)
          start([])
          (Holder.first_manager, token)
        }
      }

      ended.push(replace(edit latest[holder], with_token(holder.name, token)))
      for client in ended { expect client.get("/gears").status() == 401 }
      for _, client in latest { expect client.get("/gears").status() == 200 }
    }
  })
}
