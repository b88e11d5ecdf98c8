// These rules hold for every route. The tests ask the server for its routes, so a new one fails
// them until it has a call in `good_call`.
import keys { KeyChecks }
import server/scenarios { Reply, TestClient, anonymous, served_routes }
import server/test_db
import ./helpers {
  across_new_token, add_boat, add_manager, add_scientist, add_season, boat_with_quota, manager,
  post_season, snapshot, test_keys, with_server,
}

with scenarios
with Keys, KeyChecks = test_keys()

table Sender | account_id: Int {
  skipper    | 2
  manager    | 3
}

data Call { method: Text, target: Text, body: Text, by: Sender }

// A call that the route accepts after `set_up`. A write always has a body, so that it can be late.
fn good_call(method: Str, pattern: Str) -> Call {
  season = `{"name":"new","first_day":"2025-01-01","last_day":"2025-12-31"}`
  vessel = `{"name":"new","skipper_email":"new@example.com"}`
  haul =
    `{"hauled_on":"2027-03-01","area":"6a","gear":"pot","effort":1,"soak_minutes":0,"catch_kg":{}}`
  (target, body): (Str, Str) = match (method, pattern) {
    ("GET", "/landings") => ("/landings?season_id=1", "")
    ("GET", _) => (pattern, "")
    (_, "/accounts") => (pattern, `{"name":"new","role":"manager"}`)
    (_, "/accounts/:id/close") => ("/accounts/4/close", `{}`)
    (_, "/accounts/:id/token") => ("/accounts/4/token", `{}`)
    (_, "/gears/:code") => ("/gears/trawl", `{"factor":3}`)
    (_, "/hauls") => (pattern, haul)
    (_, "/hauls/:id/void") => ("/hauls/1/void", `{"reason":"mistyped"}`)
    (_, "/seasons") => (pattern, season)
    (_, "/seasons/:id") => ("/seasons/2", season)
    (_, "/vessels") => (pattern, vessel)
    (_, "/vessels/:id") => ("/vessels/1", vessel)
    (_, "/vessels/:vessel_id/quotas/:season_id") => ("/vessels/1/quotas/1", `{"limit_kg":90}`)
    (_, "/vessels/:vessel_id/quotas/:season_id/:species") =>
      ("/vessels/1/quotas/1/cod", `{"limit_kg":90}`)
    else => panic("a route has no call here")
  }

  Call { method, target, body, by: if body == haul { :skipper } else { :manager } }
}

fn Call.send(self, client: TestClient) -> Reply { client.call(@method, @target, @body) }

fn good_calls() -> List<Call> {
  served_routes()
    .filter(((_, pattern)) => pattern != "/healthz")
    .map(((method, pattern)) => good_call(method, pattern))
}

fn good_writes() -> List<Call> { good_calls().filter(call => call.method != "GET") }

fn set_up() -> Map<Sender, TestClient> {
  (ann, max, _) = (add_boat("ann"), add_manager("max"), add_scientist("sam"))
  season = add_season()
  _ = post_season("2026-01-01", "2026-12-31")
  _ = manager().put("/gears/trawl", `{"factor":2}`)
  _ = ann.set_quota(season, 100)
  _ = ann.set_species_quota(season, "cod", 100)
  _ = ann.land("10")
  Map.of_pairs([(Sender.skipper, ann.skipper), (Sender.manager, max)])
}

// One of the calls replaces the scientist's token, which no list shows.
fn snapshot_and_token() -> (List<Text>, List<Text?>) {
  (snapshot(), test_db.rows("select token_hash::text from account where id = 4")[0])
}

test "no write is carried out if its token is replaced before its body arrives" {
  set_time_limit(120s)
  with_server(() => {
    (clients, before) = (set_up(), snapshot_and_token())

    // After 3 s, the library signs a request in again by itself.
    (call, delay) = (each(good_writes()), each(1s, 5s))
    (status, rightful) =
      across_new_token(call.by.account_id, clients[call.by], it => call.send(it), delay)
    expect status == 401 and snapshot_and_token() == before
    expect call.send(rightful).status() < 300 and snapshot_and_token() != before
  })
}

test "a repeat of a write gets 401 too, if its token is replaced before its body arrives" {
  set_time_limit(120s)
  with_server(() => {
    (clients, call) = (set_up(), each(good_writes()))
    keyed = clients[call.by].with_header("idempotency-key", "k")
    expect call.send(keyed).status() < 300
    expect across_new_token(call.by.account_id, keyed, it => call.send(it)).0 == 401
  })
}

// As README.md lists them.
fn Call.parameters(self) -> List<Str> {
  if @method != "GET" { return [] }
  filters: List<Str> = match @target.cut('?').0 {
    "/catch-rates" => return ["from", "to", "area"]
    "/hauls-without-factor" => ["from", "to", "area"]
    "/accounts" => ["vessel_id"]
    "/hauls" => ["vessel_id", "is_over_quota", "is_void"]
    "/landings" => ["season_id", "vessel_id", "has_quota"]
    "/quotas" => ["vessel_id", "season_id", "species"]
    "/warnings" => ["vessel_id", "species", "delivery"]
    else => []
  }

  filters + ["after", "limit"]
}

// Each one that any route takes, and then a name from a path, one from a body and a misspelling.
const tried_parameters: List<Text> = [
  "after=", "limit=1", "vessel_id=1", "season_id=1", "species=cod", "is_over_quota=true",
  "is_void=true", "has_quota=true", "delivery=sent", "from=2027-01-01", "to=2027-01-01", "area=4a",
  "id=1", "limit_kg=1", "form=2027-01-01",
]

fn Call.with_parameter(self, parameter: Str) -> Call {
  Call { ..copy self, target: "{@target}{if @target.has('?') { "&" } else { "?" }}{parameter}" }
}

test "each route takes its own parameters, and for any other names it and changes nothing" {
  with_server(() => {
    (clients, before) = (set_up(), snapshot_and_token())
    for call in good_calls() {
      for parameter in tried_parameters.filter(it => not call.target.contains(it)) {
        (name, reply) =
          (parameter.cut('=').0, call.with_parameter(parameter).send(clients[call.by]))
        if call.parameters().has(name) {
          expect reply.status() == 200
        } else {
          expect reply.status() == 400 and reply.text_at("field") == name
        }
      }
    }

    expect snapshot_and_token() == before
  })
}

fn refused_field(reply: Reply) -> Text {
  expect reply.status() == 400
  reply.text_at("field")
}

test "a species in the query doesn't change the overall quota, and a made-up filter is refused" {
  with_server(() => {
    ann = boat_with_quota(5000)
    _ = ann.set_species_quota(1, "cod", 1000)
    _ = ann.land_catch(`{"cod":400,"had":900}`)
    (mistyped, before) = ("/vessels/1/quotas/1?species=cod", snapshot())
    expect refused_field(manager().put(mistyped, `{"limit_kg":1200}`)) == "species"
    expect refused_field(manager().delete(mistyped)) == "species"
    expect refused_field(good_call("POST", "/hauls").with_parameter("x=1").send(ann.skipper)) == "x"
    expect snapshot() == before and ann.warned().is_empty()

    for (target, field) in [
      ("/catch-rates?species=cod", "species"),
      ("/catch-rates?form=2022-01-01", "form"),
      ("/catch-rates?limit=1", "limit"),
      ("/warnings?season_id=9", "season_id"),
      ("/gears?x=1", "x"),
    ] {
      expect refused_field(manager().get(target)) == field
    }

    expect manager().get("/quotas?vessel_id={ann.id}&species=cod&limit=1").status() == 200
    expect anonymous().get("/healthz?x=1").status() == 200
  })
}

test "the first stray parameter is named, even with no value, and one with no name is refused too" {
  with_server(() => {
    expect refused_field(manager().get("/gears?b&a=1")) == "b"
    nameless = manager().get("/gears?=1")
    expect nameless.status() == 400 and not nameless.body.contains(`"field"`)
    expect manager().get("/gears?").status() == 200
  })
}

test "a route's own parameter is refused if it's repeated or out of range, and ignored if empty" {
  with_server(() => {
    una = add_boat("Una")
    _ = una.set_quota(add_season(), 1000)
    expect refused_field(manager().get("/quotas?vessel_id=1&vessel_id=2")) == "vessel_id"
    for limit in [0, 101] {
      expect refused_field(manager().get("/quotas?limit={limit}")) == "limit"
    }

    expect una.listed("/quotas?species=", ["species", "limit_kg"]) == ["- 1000.000"]
  })
}

test "a stray parameter uses up no idempotency key, and is refused under one that's been used" {
  set_time_limit(120s)
  with_server(() => {
    (clients, call) = (set_up(), each(good_writes()))
    keyed = clients[call.by].with_header("idempotency-key", "k")
    expect call.with_parameter("x=1").send(keyed).status() == 400
    expect call.send(keyed).status() < 300
    expect call.with_parameter("x=1").send(keyed).status() == 400
  })
}

test "a caller who may not use a route is told that, and not of a stray parameter" {
  with_server(() => {
    clients = set_up()
    for call in good_writes().map(it => it.with_parameter("x=1")) {
      other: Sender = if call.by is :skipper { :manager } else { :skipper }
      expect call.send(anonymous()).status() == 401 and call.send(clients[other]).status() == 403
    }

    expect across_new_token(3, clients[:manager], it => it.post("/seasons?x=1", `{}`)).0 == 401
    expect clients[:skipper].get("/catch-rates?x=1").status() == 403
    expect add_scientist("sue").get("/hauls?x=1").status() == 403
  })
}
