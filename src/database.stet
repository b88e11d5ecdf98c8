// The database's history, as the steps that have been run on it. For the rules that are in force
// today, and why each is there, read database/rules.stet.
import server/db
import server/db_rules
import server/idempotency_sql
import server/jobs_sql
import ./database/dropped_rules
import ./database/rules

pub type Migrations {}

// At startup the server runs any of these that it hasn't run before. To change a table, add a step
// at the end, and never edit one that has run.
pub Migrations is db.Schema {
  steps = [
    // Another app has another id, so neither starts on the other's database. Only change it if you
    // copy this project to begin a new app.
    db.app_id("4ccde2cf187473ee"),
    idempotency_sql.create_table,
    db.step(
      "create_account",
      """
        create table account (
          id bigserial primary key,
          name text not null,
          role text not null,
          token_hash bytea unique);
        insert into account (name, role) values ('admin', 'manager')
        """,
    ),
    db.step(
      "create_gear",
      """
        create table gear (
          code text primary key,
          factor numeric(13, 6) not null check (factor > 0),
          standard_soak_minutes integer check (standard_soak_minutes > 0),
          saturation_minutes integer check (saturation_minutes > 0))
        """,
    ),
    db.step(
      "create_vessel",
      """
        create table vessel (
          id bigserial primary key,
          name text not null,
          skipper_email text not null);
        alter table account
          add column vessel_id bigint references vessel,
          add constraint only_skippers_have_vessels
            check ((role = 'skipper') = (vessel_id is not null))
        """,
    ),
    db.step(
      "create_haul",
      """
        create table haul (
          id bigserial primary key,
          vessel_id bigint not null references vessel,
          hauled_on date not null,
          area text not null,
          gear text not null,
          effort numeric(10, 3) not null check (effort >= 0),
          soak_minutes integer not null check (soak_minutes >= 0),
          catch_kg jsonb not null,
          landed_kg numeric(13, 3) not null check (landed_kg >= 0));
        create index haul_by_vessel on haul (vessel_id, hauled_on)
        """,
    ),
    rules.haul_is_never_dropped,
    db.step("index_hauls_by_day", "create index haul_by_day on haul (hauled_on)"),
    db.step(
      "create_season",
      """
        create table season (
          id bigserial primary key,
          name text not null,
          first_day date not null,
          last_day date not null check (last_day >= first_day),
          constraint seasons_never_overlap
            exclude using gist (daterange(first_day, last_day, '[]') with &&))
        """,
    ),
    db.step(
      "create_quota",
      """
        create table quota (
          vessel_id bigint not null references vessel,
          season_id bigint not null references season,
          limit_kg numeric(16, 3) not null check (limit_kg >= 0),
          landed_kg numeric(19, 3) not null default 0,
          primary key (vessel_id, season_id));
        alter table haul add column is_over_quota boolean not null default false;
        create index haul_over_quota on haul (id) where is_over_quota
        """,
    ),
    db.step(
      "create_warning",
      """
        alter table quota add column warning_fractions numeric(4, 3)[] not null default '\{0.8, 1}';
        create table warning (
          id bigserial primary key,
          vessel_id bigint not null,
          season_id bigint not null,
          fraction numeric(4, 3) not null check (fraction > 0 and fraction <= 1),
          limit_kg numeric(16, 3) not null,
          landed_kg numeric(19, 3) not null check (landed_kg >= fraction * limit_kg),
          raised_at timestamptz not null default now(),
          foreign key (vessel_id, season_id) references quota,
          constraint warned_once unique (vessel_id, season_id, fraction))
        """,
    ),
    rules.warning_is_never_forgotten,
    jobs_sql.create_calls_table,
    db.step(
      "deliver_warnings",
      """
        alter table warning
          add column delivery text not null default 'waiting',
          add column tries integer not null default 0,
          add column due_at timestamptz default now();
        create index warning_due on warning (due_at, id) where due_at is not null
        """,
    ),
    rules.sent_is_final,
    rules.haul_is_final,
    rules.whole_catch_is_landed,
    db.step("make_season_days_a_key", "alter table season add unique (id, first_day, last_day)"),
    db.step(
      "copy_season_days_to_quota",
      """
        alter table quota add column first_day date, add column last_day date;
        update quota set first_day = season.first_day, last_day = season.last_day
          from season where season.id = quota.season_id;
        alter table quota
          alter first_day set not null,
          alter last_day set not null,
          add constraint quota_has_its_seasons_days
            foreign key (season_id, first_day, last_day) references season (id, first_day, last_day);
        create function copy_season_days() returns trigger language plpgsql as $$
          begin
            select first_day, last_day into new.first_day, new.last_day
              from season where id = new.season_id;
            return new;
          end $$;
        create trigger copy_season_days before insert on quota
          for each row execute function copy_season_days()
        """,
    ),
    // With these, a season's landings are read from the index alone, which pays for checking them.
    db.step(
      "index_landings",
      """
        create index concurrently if not exists haul_landings
          on haul (vessel_id, hauled_on) include (id, landed_kg, is_over_quota)
        """,
    ),
    db.step("drop_haul_by_vessel", "drop index concurrently if exists haul_by_vessel"),
    db.step(
      "vacuum_new_hauls_sooner",
      "alter table haul set (autovacuum_vacuum_insert_scale_factor = 0)",
    ),
    dropped_rules.new_haul_is_in_total,
    dropped_rules.new_quota_adds_up,
    dropped_rules.changed_quota_adds_up,
    db.step(
      "index_flagged_hauls",
      """
        create index concurrently if not exists haul_flagged
          on haul (vessel_id, hauled_on) where is_over_quota
        """,
    ),
    rules.only_overruns_are_flagged,
    dropped_rules.overrun_is_flagged_from_its_crossing,
    dropped_rules.reached_threshold_is_warned_of,
    dropped_rules.warning_is_never_early,
    rules.warning_is_final,
    db.step(
      "record_declined_try",
      "alter table warning add column declined_try integer not null default 0",
    ),
    rules.unconfirmed_is_not_queued_again,
    db.step(
      "index_warnings_by_time",
      "create index concurrently if not exists warning_by_time on warning (raised_at, fraction, id)",
    ),
    db.step(
      "admin_has_no_stored_token",
      """
        update account set token_hash = null where id = 1;
        alter table account
          add constraint admin_has_no_stored_token check (id <> 1 or token_hash is null)
        """,
    ).ignorable(),
    rules.warning_needs_a_landing,
    dropped_rules.reached_threshold_is_warned_of_v2,
    db_rules.drop("reached_threshold_is_warned_of"),
    // An older build would count a void haul in the rates.
    db.step(
      "record_voids",
      """
        alter table haul
          add column voided_at timestamptz,
          add column voided_by bigint references account,
          add column void_reason text,
          add constraint void_is_recorded
            check (num_nulls(voided_at, voided_by, void_reason) in (0, 3)
              and char_length(void_reason) between 1 and 200) not valid,
          add constraint void_is_unflagged check (voided_at is null or not is_over_quota) not valid
        """,
    ).block_rollback(),
    db.step(
      "validate_voids",
      """
        alter table haul validate constraint void_is_recorded, validate constraint void_is_unflagged
        """,
    ),
    db.step(
      "index_void_hauls",
      "create index concurrently if not exists haul_void on haul (id) where voided_at is not null",
    ),
    // So a season's landings are still read from the index alone.
    db.step(
      "index_landings_with_voids",
      """
        create index concurrently if not exists haul_landings_v2
          on haul (vessel_id, hauled_on) include (id, landed_kg, is_over_quota, voided_at)
        """,
    ),
    db.step("drop_haul_landings", "drop index concurrently if exists haul_landings"),
    rules.new_haul_is_not_void,
    rules.void_is_final,
    rules.only_managers_void,
    rules.void_haul_is_off_total,
    rules.new_haul_is_in_total_v2,
    db_rules.drop("new_haul_is_in_total"),
    rules.new_quota_adds_up_v2,
    db_rules.drop("new_quota_adds_up"),
    rules.changed_quota_adds_up_v2,
    db_rules.drop("changed_quota_adds_up"),
    rules.overrun_is_flagged_from_its_crossing_v2,
    db_rules.drop("overrun_is_flagged_from_its_crossing"),
    db.step(
      "close_accounts",
      """
        alter table account
          add column is_closed boolean not null default false,
          add constraint closed_account_has_no_token check (not is_closed or token_hash is null),
          add constraint admin_is_never_closed check (id <> 1 or not is_closed)
        """,
    ).ignorable(),
    rules.closed_is_final.ignorable(),
    db.step(
      "let_warnings_outlast_quotas",
      """
        alter table warning
          add foreign key (vessel_id) references vessel,
          add foreign key (season_id) references season,
          drop constraint warning_vessel_id_season_id_fkey
        """,
    ).ignorable(),
    // The table `quota` has the overall ones. Species sort by their bytes, as they do in the rates.
    // An older build wouldn't count its hauls in these.
    db.step(
      "create_species_quota",
      """
        create table species_quota (
          vessel_id bigint not null references vessel,
          season_id bigint not null,
          species text collate "C" not null check (species <> ''),
          limit_kg numeric(16, 3) not null check (limit_kg >= 0),
          warning_fractions numeric(4, 3)[] not null default '\{0.8, 1}',
          landed_kg numeric(19, 3) not null default 0,
          first_day date not null,
          last_day date not null,
          primary key (vessel_id, season_id, species),
          foreign key (season_id, first_day, last_day) references season (id, first_day, last_day));
        create trigger copy_season_days before insert on species_quota
          for each row execute function copy_season_days()
        """,
    ).block_rollback(),
    // A haul's own `is_over_quota` stays its flag under the overall quota alone. As with hauls, a
    // quota's landings are read from the index alone.
    db.step(
      "create_species_landing",
      """
        create table species_landing (
          vessel_id bigint not null,
          season_id bigint not null,
          species text collate "C" not null,
          haul_id bigint not null references haul,
          landed_kg numeric(13, 3) not null check (landed_kg > 0),
          is_over_quota boolean not null default false,
          primary key (vessel_id, season_id, species, haul_id) include (landed_kg, is_over_quota),
          foreign key (vessel_id, season_id, species) references species_quota on delete cascade)
          with (autovacuum_vacuum_insert_scale_factor = 0);
        create index species_landing_by_haul on species_landing (haul_id);
        create index species_landing_over_quota on species_landing (haul_id) where is_over_quota
        """,
    ),
    rules.species_quota_adds_up,
    rules.species_landing_is_real,
    rules.species_landing_is_final,
    rules.species_landing_is_kept,
    rules.new_species_quota_has_its_landings,
    rules.species_quota_is_never_moved,
    rules.new_haul_is_in_species_quotas,
    rules.void_haul_is_off_species_quotas,
    rules.species_overrun_is_flagged,
    // An overall quota's warnings have an empty species, which sorts first.
    db.step(
      "warn_by_species",
      """
        alter table warning
          add column species text collate "C" not null default '',
          drop constraint warned_once,
          add constraint warned_once unique (vessel_id, season_id, species, fraction)
        """,
    ),
    db.step(
      "index_warnings_by_time_and_species",
      """
        create index concurrently if not exists warning_by_time_v2
          on warning (raised_at, fraction, species, id)
        """,
    ),
    db.step("drop_warning_by_time", "drop index concurrently if exists warning_by_time"),
    rules.warning_keeps_its_species,
    rules.warning_is_never_early_v2,
    db_rules.drop("warning_is_never_early"),
    rules.reached_threshold_is_warned_of_v3,
    db_rules.drop("reached_threshold_is_warned_of_v2"),
    rules.species_threshold_is_warned_of,
    rules.quota_keeps_its_hauls.ignorable(),
    rules.species_quota_keeps_its_hauls.ignorable(),
    rules.species_quota_counts_its_new_days.ignorable(),
    db.step(
      "let_quota_follow_season",
      """
        alter table quota
          drop constraint quota_has_its_seasons_days,
          add constraint quota_has_its_seasons_days foreign key (season_id, first_day, last_day)
            references season (id, first_day, last_day) on update cascade
        """,
    ).ignorable(),
    db.step(
      "let_species_quota_follow_season",
      """
        alter table species_quota
          drop constraint species_quota_season_id_first_day_last_day_fkey,
          add constraint species_quota_season_id_first_day_last_day_fkey
            foreign key (season_id, first_day, last_day)
            references season (id, first_day, last_day) on update cascade
        """,
    ).ignorable(),
    // A season's new days can raise several vessels' warnings together.
    db.step(
      "index_warnings_by_time_and_quota",
      """
        create index concurrently if not exists warning_by_time_v3
          on warning (raised_at, fraction, vessel_id, species, id)
        """,
    ),
    db.step("drop_warning_by_time_v2", "drop index concurrently if exists warning_by_time_v2"),
    // It has no foreign key, which would wait while a season's change has the vessels locked.
    db.step("create_address_turn", "create table address_turn (vessel_id bigint primary key)")
      .ignorable(),
  ]
}
