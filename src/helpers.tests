// Steps for the tests that run the real server beside an empty database, on a simulated network and
// clock. The clock starts on Monday 2027-03-01.
import json
import keys { FakeKeys }
import net
import settings
import sql { Row, Sql }
import tasks
import server/db { Schema }
import server/scenarios {
  Checkpoint, HostProcess, Reply, TestClient, anonymous, as_user, becomes_true, mail_relay_address,
  start_command, wait,
}
import server/test_db
import ./database
import ./main

// ## Starting the server

const admin_token: Str = "the admin's token for tests"

// The test database accepts any client, so its password is empty.
pub fn test_keys() -> FakeKeys {
  FakeKeys.with_keys([("DATABASE_URL", "".bytes), ("ADMIN_TOKEN", admin_token.bytes)])
}

pub fn with_server(scene: fn()) {
  run_scene(database.Migrations.steps, [], autostart: true, scene)
}

// The database has had `steps` and then `inserts`. The server runs any other steps as it starts.
// Those since the first release take more simulated time than the 10 s that `autostart` allows.
pub fn with_old_database(steps: [db.Step], inserts: [Sql], scene: fn()) {
  run_scene(steps, inserts, autostart: false, () => {
    _ = start_command("PORT=8090")
    expect becomes_true(30s, () => anonymous().get("/healthz").end is :status(200))
    scene()
  })
}

fn run_scene(steps: [db.Step], inserts: [Sql], autostart: Bool, scene: fn()) {
  relay = "SMTP={mail_relay_address("smtp")}"
  test_db.run(
    main.main,
    steps,
    autostart: autostart,
    settings: [relay, "MAIL_FROM=quota@example.com", "REPLICA_URL={test_db.replica_url}"],
    inserts: inserts,
    scene,
  )
}

// Starts another copy of the server on the same database. Also returns the boat as it calls that
// copy.
pub fn start_copy(port: net.Port, boat: Boat) -> (HostProcess, Boat) {
  process = start_command("PORT={port}")
  skipper = boat.skipper.with_port(port)
  expect becomes_true(10s, () => skipper.get("/healthz").end is :status(200))
  (process, boat.using(skipper))
}

// ## Accounts and vessels

pub fn with_token(name: Str, token: Str) -> TestClient {
  as_user(name).with_header("authorization", "Bearer {token}")
}

pub fn manager() -> TestClient { with_token("admin", admin_token) }

fn add_account(name: Str, body: Str) -> TestClient {
  id = manager().post("/accounts", body).int_at("id")
  with_token(name, manager().post("/accounts/{id}/token", "").text_at("token"))
}

pub fn add_scientist(name: Str) -> TestClient {
  add_account(name, json.object().put("name", name).put("role", "scientist").finish())
}

pub fn add_manager(name: Str) -> TestClient {
  add_account(name, json.object().put("name", name).put("role", "manager").finish())
}

pub fn add_skipper(name: Str, vessel_id: Int) -> TestClient {
  account = json.object().put("name", name).put("role", "skipper").put("vessel_id", vessel_id)
  add_account(name, account.finish())
}

// Sends a request that signs in, and whose body only arrives once a manager has posted to `path`.
// Returns its status, and the manager's reply.
pub fn across_post(
  path: Str,
  client: TestClient,
  send: concurrent fn(TestClient) -> Reply,
  delay: Duration = 1s,
) -> (Int, Reply) {
  replies = tasks.map_index(2, i => {
    if i == 0 { return send(client.with_slow_body(delay)) }
    wait(250ms)
    manager().post(path, "")
  })

  (replies[0].status(), replies[1])
}

// The same, where that post gives the account a new token. Returns a client that has it.
pub fn across_new_token(
  account_id: Int,
  client: TestClient,
  send: concurrent fn(TestClient) -> Reply,
  delay: Duration = 1s,
) -> (Int, TestClient) {
  (status, issued) = across_post("/accounts/{account_id}/token", client, send, delay)
  (status, with_token("account {account_id}", issued.text_at("token")))
}

pub data Boat { id: Int, skipper: TestClient }

// Its skipper's address is NAME@example.com.
pub fn add_boat(name: Str) -> Boat {
  vessel = json.object().put("name", name).put("skipper_email", "{name}@example.com").finish()
  id = manager().post("/vessels", vessel).int_at("id")
  Boat { id, skipper: add_skipper(name, id) }
}

// The same vessel, with its requests sent by another client.
pub fn Boat.using(self, client: TestClient) -> Boat { Boat { id: @id, skipper: client } }

// Every request of the boat that this returns has the same idempotency key.
pub fn Boat.with_key(self) -> Boat { @using(@skipper.with_header("idempotency-key", "k")) }

// ## Hauls

// The numbers are text, so that a test can send ones that don't fit.
pub data Report {
  hauled_on: Text = "2027-03-01",
  area: Text = "4a",
  gear: Text = "trawl",
  effort: Text = "1",
  soak_minutes: Text = "60",
  catch_kg: Text = `{"cod":10}`,
}

pub fn Boat.report(self, haul: Report) -> Reply {
  @skipper.post(
    "/hauls",
    """
      \{"hauled_on":"{haul.hauled_on}","area":"{haul.area}","gear":"{haul.gear}",
      "effort":{haul.effort},"soak_minutes":{haul.soak_minutes},"catch_kg":{haul.catch_kg}}
      """,
  )
}

pub fn Boat.land_catch(self, catch_kg: Str) -> Reply { @report(Report { catch_kg }) }

pub fn Boat.land(self, kg: Str, hauled_on: Str = "2027-03-01") -> Reply {
  @report(Report { hauled_on, catch_kg: "\{\"cod\":{kg}}" })
}

pub fn void(haul_id: Int, reason: Str = "mistyped", by: TestClient = manager()) -> Reply {
  by.post("/hauls/{haul_id}/void", json.object().put("reason", reason).finish())
}

// ## Seasons and quotas

pub fn post_season(first_day: Str, last_day: Str, name: Text? = none) -> Reply {
  season = json.object().put("name", name else "from {first_day}")
  manager().post("/seasons", season.put("first_day", first_day).put("last_day", last_day).finish())
}

pub fn put_season(id: Int, first_day: Str, last_day: Str, name: Str = "changed") -> Reply {
  season = json.object().put("name", name).put("first_day", first_day).put("last_day", last_day)
  manager().put("/seasons/{id}", season.finish())
}

pub fn add_season() -> Int { post_season("2027-01-01", "2027-12-31").int_at("id") }

pub fn Boat.set_quota(self, season_id: Int, limit_kg: Int) -> Reply {
  manager()
    .put("/vessels/{@id}/quotas/{season_id}", json.object().put("limit_kg", limit_kg).finish())
}

pub fn Boat.remove_quota(self, season_id: Int) -> Reply {
  manager().delete("/vessels/{@id}/quotas/{season_id}")
}

pub fn Boat.set_species_quota(self, season_id: Int, species: Str, limit_kg: Int) -> Reply {
  terms = json.object().put("limit_kg", limit_kg).finish()
  manager().put("/vessels/{@id}/quotas/{season_id}/{species}", terms)
}

pub fn Boat.remove_species_quota(self, season_id: Int, species: Str) -> Reply {
  manager().delete("/vessels/{@id}/quotas/{season_id}/{species}")
}

// Adds the boat "ann" and this year's season, and gives it an overall quota.
pub fn boat_with_quota(limit_kg: Int) -> Boat {
  ann = add_boat("ann")
  _ = ann.set_quota(add_season(), limit_kg)
  ann
}

// ## Reading what happened

// A line for each item on every page of a list, with these fields and no quotes. One that the item
// doesn't have is "-".
pub fn listed(client: TestClient, path: Str, fields: [Str]) -> List<Text> {
  var lines = List<Text>(), next_path = Text(path)
  loop {
    page = json.parse(client.get(next_path).body)
    for item in page.at("items").items() {
      cells = fields.map(name => if item.at(name).has_value() { item.at(name).json() } else { "-" })
      lines.push(cells.join(" ").replace("\"", ""))
    }

    next = page.at("next").opt_text() else return lines
    next_path = "{path}{if path.has('?') { "&" } else { "?" }}after={next}"
  }
}

pub fn Boat.listed(self, path: Str, fields: [Str]) -> List<Text> { listed(@skipper, path, fields) }

pub fn Boat.totals(self) -> List<Text> { @listed("/quotas", ["species", "landed_kg"]) }

// This and `flagged` read a page for each item, so that they also check the list's cursor.
pub fn Boat.warned(self) -> List<Text> { @listed("/warnings?limit=1", ["species", "fraction"]) }

pub fn Boat.flagged(self, fields: [Str]) -> List<Text> {
  @listed("/hauls?is_over_quota=true&limit=1", fields)
}

pub const vessel_lists: List<Str> = ["/quotas", "/hauls", "/warnings"]
const all_lists: List<Str> = vessel_lists + ["/accounts", "/gears", "/vessels", "/seasons"]

// The lists as they're sent. Compare two of these to see that nothing has changed.
pub fn snapshot(lists: [Str] = all_lists, by: TestClient = manager()) -> List<Text> {
  lists.map(path => by.get(path).body)
}

// The table's rows, without its header.
pub fn rate_rows(query: Str = "") -> List<Text> {
  reply = manager().get("/catch-rates{query}")
  expect reply.status() == 200
  reply.body.lines()[1..].map(line => Text(line))
}

// Gives the mailer time to send what's due, and counts the mails to the boat of this name.
pub fn mails_to(name: Str, since: Checkpoint) -> Int {
  wait(3s)
  since.outgoing_calls("MAIL {name}@example.com").size
}

// Of the boat's first warning.
pub fn Boat.delivery(self) -> Text { @skipper.get("/warnings").text_at("items.0.delivery") }

pub data Progress is Row { delivery: Text, tries: Int }

// How far each warning's mail has got. It asks the scene's replica, so it isn't held up by a frozen
// server or a slow database. `test_db.read_rows` can leave the database refusing new connections.
pub fn progress() -> List<Progress> {
  url = settings.parse_postgres("postgres://app@127.0.0.1:5433/app?sslmode=disable")
    else panic("it's an address")
  with db.Pool = db.new_pool(), db.Db = db.open(url, db.all_serializable()) {
    db.all<Progress>(db.unchecked("select delivery, tries from warning order by id"))
  }
}

// ## Going round the server

// Writes straight to the scene's database, in one transaction, as a faulty route or another program
// might. Returns why it was refused, which names the rule or the constraint, or else "saved".
pub fn write_directly(statements: [Sql]) -> Text {
  with db.Pool = db.new_pool(), db.Db = test_db.of_scene() {
    db.transaction(tx => {
      for statement in statements { tx.execute(db.unchecked(statement)) }
    }) catch e {
      return "{e}"
    }
  }

  "saved"
}

// It's the first vessel's.
pub fn insert_haul(
  catch_kg: Str,
  landed_kg: Int,
  hauled_on: Str = "2027-03-01",
  is_over_quota: Bool = false,
) -> Sql {
  """
    insert into haul
      (vessel_id, hauled_on, area, gear, effort, soak_minutes, catch_kg, landed_kg, is_over_quota)
    values (1, {hauled_on}, '4a', 'trawl', 1, 60, {catch_kg}, {landed_kg}, {is_over_quota})
    """
}

pub fn set_void(id: Int, by: Int? = 1, reason: Str? = "mistyped") -> Sql {
  """
    update haul set voided_at = now(), voided_by = {by}, void_reason = {reason}, is_over_quota = false
    where id = {id}
    """
}

pub fn move_season(first_day: Str, last_day: Str) -> Sql {
  "update season set first_day = {first_day}, last_day = {last_day}"
}
