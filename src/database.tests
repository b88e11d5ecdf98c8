import keys { KeyChecks }
import sql { Sql }
import server/db { Schema }
import server/scenarios { becomes_true, wait }
import server/test_db
import ./helpers {
  Boat, listed, manager, put_season, test_keys, with_old_database, with_token, write_directly,
}

with scenarios
with Keys, KeyChecks = test_keys()

// The first release ended with the step sent_is_final.
const first_release_steps = 15

// The last release without quotas by species ended with the step closed_is_final.
const steps_before_species = 57

// The last release that couldn't change a season ended with the step
// species_threshold_is_warned_of.
const steps_before_season_changes = 78

test "a database from the first release is upgraded, and its quotas go on" {
  old_rows: Sql = """
    insert into vessel (name, skipper_email) values ('ann', 'ann@example.com');
    insert into season (name, first_day, last_day) values ('2027', '2027-01-01', '2027-12-31');
    insert into quota (vessel_id, season_id, limit_kg, landed_kg) values (1, 1, 100, 120);
    insert into haul
      (vessel_id, hauled_on, area, gear, effort, soak_minutes, catch_kg, landed_kg, is_over_quota)
    values
      (1, '2027-01-01', '4a', 'trawl', 1, 60, '\{"cod":60}', 60, false),
      (1, '2027-02-01', '4a', 'trawl', 1, 60, '\{"cod":60}', 60, true);
    insert into warning (vessel_id, season_id, fraction, limit_kg, landed_kg, delivery, tries, due_at)
    values (1, 1, 0.8, 100, 120, 'sent', 1, null), (1, 1, 1, 100, 120, 'unconfirmed', 1, null)
    """

  with_old_database(Migrations.steps[..first_release_steps], [old_rows], () => {
    quota = manager().put("/vessels/1/quotas/1", `{"limit_kg":50}`)
    expect quota.status() == 200 and quota.json_at("landed_kg") == "120.000"
    expect manager().get("/hauls?is_over_quota=true").int_at("items.size") == 2
    expect manager().get("/warnings").int_at("items.size") == 2
  })
}

test "stored quotas and warnings are overall ones, and keep their totals, flags and mail" {
  old_rows: Sql = """
    insert into vessel (name, skipper_email) values ('ann', 'ann@example.com');
    insert into season (name, first_day, last_day) values ('2027', '2027-01-01', '2027-12-31');
    with new_quota as (
      insert into quota (vessel_id, season_id, limit_kg, warning_fractions, landed_kg)
      values (1, 1, 100, '\{0.8}', 120)
    ), new_haul as (
      insert into haul
        (vessel_id, hauled_on, area, gear, effort, soak_minutes, catch_kg, landed_kg, is_over_quota)
      values (1, '2027-01-01', '4a', 'trawl', 1, 60, '\{"cod":50,"had":70}', 120, true)
    )
    insert into warning (vessel_id, season_id, fraction, limit_kg, landed_kg)
    values (1, 1, 0.8, 100, 120)
    """

  with_old_database(Migrations.steps[..steps_before_species], [old_rows], () => {
    expect becomes_true(10s, () => listed(manager(), "/warnings", ["delivery"]) == ["sent"])
    expect listed(manager(), "/hauls", ["is_over_quota", "over_quota_species"]) == ["true []"]

    _ = manager().put("/vessels/1/quotas/1/cod", `{"limit_kg":60}`)
    expect listed(manager(), "/quotas", ["species", "landed_kg"]) == ["- 120.000", "cod 50.000"]
    expect listed(manager(), "/warnings", ["species", "fraction"]) == ["- 0.800", "cod 0.800"]
  })
}

test "a stored season with both kinds of quota can be extended" {
  old_rows: Sql = """
    insert into vessel (name, skipper_email) values ('ann', 'ann@example.com');
    insert into season (name, first_day, last_day) values ('2027', '2027-01-01', '2027-01-31');
    insert into quota (vessel_id, season_id, limit_kg) values (1, 1, 100);
    insert into species_quota (vessel_id, season_id, species, limit_kg) values (1, 1, 'cod', 100);
    insert into haul (vessel_id, hauled_on, area, gear, effort, soak_minutes, catch_kg, landed_kg)
    values (1, '2027-02-01', '4a', 'trawl', 1, 60, '\{"cod":5,"had":7}', 12)
    """

  with_old_database(Migrations.steps[..steps_before_season_changes], [old_rows], () => {
    expect put_season(1, "2027-01-01", "2027-02-07").status() == 200
    expect listed(manager(), "/quotas", ["species", "landed_kg"]) == ["- 12.000", "cod 5.000"]
  })
}

test "an upgrade ends the first manager's stored token and no other, and it can't get another" {
  old_rows: Sql = """
    update account set token_hash = 'first';
    insert into account (name, role, token_hash) values ('max', 'manager', 'second')
    """

  with_old_database(Migrations.steps[..first_release_steps], [old_rows], () => {
    expect write_directly(["update account set token_hash = 'third' where id = 1"]) != "saved"
    expect test_db.rows("select id from account where token_hash is not null") == [["2"]]
  })
}

test "a warning that was raised at 0 kg stays, is mailed, and is still its threshold's only one" {
  old_rows: Sql = """
    insert into vessel (name, skipper_email) values ('ann', 'ann@example.com');
    insert into account (name, role, vessel_id) values ('ann', 'skipper', 1);
    insert into season (name, first_day, last_day) values ('2027', '2027-01-01', '2027-12-31');
    insert into quota (vessel_id, season_id, limit_kg, warning_fractions) values (1, 1, 0, '\{0.8}');
    insert into warning (vessel_id, season_id, fraction, limit_kg, landed_kg) values (1, 1, 0.8, 0, 0)
    """

  with_old_database(Migrations.steps[..first_release_steps], [old_rows], () => {
    token = manager().post("/accounts/2/token", "").text_at("token")
    ann = Boat { id: 1, skipper: with_token("ann", token) }
    _ = manager().put("/vessels/1/quotas/1", `{"limit_kg":1000,"warning_fractions":[0.8,1]}`)
    _ = ann.land("1200")
    wait(3s)
    expect test_db.rows("select fraction, landed_kg, delivery from warning order by fraction")
      == [["0.800", "0.000", "sent"], ["1.000", "1200.000", "sent"]]
  })
}
