import keys { KeyChecks }
import server/scenarios
import ./helpers { add_boat, manager, test_keys, with_server }

with scenarios
with Keys, KeyChecks = test_keys()

test "a manager registers a vessel and changes its skipper's address" {
  with_server(() => {
    ann = add_boat("ann")
    details = `{"name":"Annie","skipper_email":"new@example.com"}`
    expect ann.skipper.put("/vessels/{ann.id}", details).status() == 403
    expect manager().put("/vessels/99", details).status() == 404
    expect manager().put("/vessels/{ann.id}", details).status() == 200
    expect manager().get("/vessels").json_at("items")
      == `[{"id":1,"name":"Annie","skipper_email":"new@example.com"}]`
  })
}

test "a vessel needs an address that mail can be sent to" {
  with_server(() => {
    for address in ["", "ann", "ann@example.com\r\nbcc: bo@example.com"] {
      body = json.object().put("name", "Annie").put("skipper_email", address).finish()
      expect manager().post("/vessels", body).status() == 400
    }
  })
}
