// Who may do what.
import server/scenarios { anonymous }
import ./helpers { add_scientist, manager, test_keys, with_server }

with scenarios
with Keys, KeyChecks = test_keys()

test "only managers hand out tokens, and a new token ends the last one" {
  with_server(() => {
    sam = add_scientist("sam")
    expect anonymous().post("/accounts/2/token", "").status() == 401
    expect sam.post("/accounts/2/token", "").status() == 403
    expect manager().post("/accounts/2/token", "").status() == 201
    expect sam.post("/accounts/2/token", "").status() == 401
  })
}
