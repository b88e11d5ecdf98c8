// The tables.
import server/db
import server/db_rules
import server/idempotency_sql
import server/jobs_sql

pub type Migrations {}

// At startup the server runs any of these that it hasn't run before. To change a table, add a step
// at the end, and never edit one that has run.
pub Migrations is db.Schema {
  steps = [
    // Another app has another id, so neither starts on the other's database. Only change it if you
    // copy this project to begin a new app.
    db.app_id("4ccde2cf187473ee"),
    idempotency_sql.create_table,
    db.step(
      "create_account",
      """
        create table account (
          id bigserial primary key,
          name text not null,
          role text not null,
          token_hash bytea unique);
        insert into account (name, role) values ('admin', 'manager')
        """,
    ),
    db.step(
      "create_gear",
      """
        create table gear (
          code text primary key,
          factor numeric(13, 6) not null check (factor > 0),
          standard_soak_minutes integer check (standard_soak_minutes > 0),
          saturation_minutes integer check (saturation_minutes > 0))
        """,
    ),
    db.step(
      "create_vessel",
      """
        create table vessel (
          id bigserial primary key,
          name text not null,
          skipper_email text not null);
        alter table account
          add column vessel_id bigint references vessel,
          add constraint only_skippers_have_vessels
            check ((role = 'skipper') = (vessel_id is not null))
        """,
    ),
    db.step(
      "create_haul",
      """
        create table haul (
          id bigserial primary key,
          vessel_id bigint not null references vessel,
          hauled_on date not null,
          area text not null,
          gear text not null,
          effort numeric(10, 3) not null check (effort >= 0),
          soak_minutes integer not null check (soak_minutes >= 0),
          catch_kg jsonb not null,
          landed_kg numeric(13, 3) not null check (landed_kg >= 0));
        create index haul_by_vessel on haul (vessel_id, hauled_on)
        """,
    ),
    db_rules.on_delete("haul_is_never_dropped", "haul", "false"),
    db.step("index_hauls_by_day", "create index haul_by_day on haul (hauled_on)"),
    db.step(
      "create_season",
      """
        create table season (
          id bigserial primary key,
          name text not null,
          first_day date not null,
          last_day date not null check (last_day >= first_day),
          constraint seasons_never_overlap
            exclude using gist (daterange(first_day, last_day, '[]') with &&))
        """,
    ),
    db.step(
      "create_quota",
      """
        create table quota (
          vessel_id bigint not null references vessel,
          season_id bigint not null references season,
          limit_kg numeric(16, 3) not null check (limit_kg >= 0),
          landed_kg numeric(19, 3) not null default 0,
          primary key (vessel_id, season_id));
        alter table haul add column is_over_quota boolean not null default false;
        create index haul_over_quota on haul (id) where is_over_quota
        """,
    ),
    db.step(
      "create_warning",
      """
        alter table quota add column warning_fractions numeric(4, 3)[] not null default '\{0.8, 1}';
        create table warning (
          id bigserial primary key,
          vessel_id bigint not null,
          season_id bigint not null,
          fraction numeric(4, 3) not null check (fraction > 0 and fraction <= 1),
          limit_kg numeric(16, 3) not null,
          landed_kg numeric(19, 3) not null check (landed_kg >= fraction * limit_kg),
          raised_at timestamptz not null default now(),
          foreign key (vessel_id, season_id) references quota,
          constraint warned_once unique (vessel_id, season_id, fraction))
        """,
    ),
    db_rules.on_delete("warning_is_never_forgotten", "warning", "false"),
    jobs_sql.create_calls_table,
    db.step(
      "deliver_warnings",
      """
        alter table warning
          add column delivery text not null default 'waiting',
          add column tries integer not null default 0,
          add column due_at timestamptz default now();
        create index warning_due on warning (due_at, id) where due_at is not null
        """,
    ),
    db_rules.on_update(
      "sent_is_final",
      "warning",
      "old.delivery <> 'sent' or new.delivery = 'sent'",
    ),
    // An edit could take a haul off its quota as surely as a delete. Only its flag may change,
    // and the void that a later step adds.
    db_rules.on_update(
      "haul_is_final",
      "haul",
      """
        (new.id, new.vessel_id, new.hauled_on, new.area, new.gear, new.effort, new.soak_minutes,
          new.catch_kg, new.landed_kg)
        = (old.id, old.vessel_id, old.hauled_on, old.area, old.gear, old.effort, old.soak_minutes,
          old.catch_kg, old.landed_kg)
        """,
    ),
    db_rules.on_insert(
      "whole_catch_is_landed",
      "haul",
      """
        (select new.landed_kg = coalesce(sum(caught.value::numeric), 0)
            and coalesce(min(caught.value::numeric), 0) >= 0
          from jsonb_each(new.catch_kg) caught)
        """,
    ),
    // A rule that read the season table would make the whole fleet's reports take turns. So each
    // quota has a copy of its season's days, which the database fills in and keeps true.
    db.step("make_season_days_a_key", "alter table season add unique (id, first_day, last_day)"),
    db.step(
      "copy_season_days_to_quota",
      """
        alter table quota add column first_day date, add column last_day date;
        update quota set first_day = season.first_day, last_day = season.last_day
          from season where season.id = quota.season_id;
        alter table quota
          alter first_day set not null,
          alter last_day set not null,
          add constraint quota_has_its_seasons_days
            foreign key (season_id, first_day, last_day) references season (id, first_day, last_day);
        create function copy_season_days() returns trigger language plpgsql as $$
          begin
            select first_day, last_day into new.first_day, new.last_day
              from season where id = new.season_id;
            return new;
          end $$;
        create trigger copy_season_days before insert on quota
          for each row execute function copy_season_days()
        """,
    ),
    // With these, a season's landings are read from the index alone, which pays for checking them.
    db.step(
      "index_landings",
      """
        create index concurrently if not exists haul_landings
          on haul (vessel_id, hauled_on) include (id, landed_kg, is_over_quota)
        """,
    ),
    db.step("drop_haul_by_vessel", "drop index concurrently if exists haul_by_vessel"),
    db.step(
      "vacuum_new_hauls_sooner",
      "alter table haul set (autovacuum_vacuum_insert_scale_factor = 0)",
    ),
    // A quota's total is the sum of its season's hauls. Hauls never change, and new days are a
    // write to the quota, so only these three writes could break that. One `always` would add up
    // all of the vessel's past seasons at each report.
    db_rules.on_insert(
      "new_haul_is_in_total",
      "haul",
      """
        not exists (
          select 1 from quota
          where quota.vessel_id = new.vessel_id
            and new.hauled_on between quota.first_day and quota.last_day
            and quota.landed_kg <> (
              select coalesce(sum(haul.landed_kg), 0) from haul
              where haul.vessel_id = quota.vessel_id
                and haul.hauled_on between quota.first_day and quota.last_day))
        """,
    ),
    db_rules.on_insert("new_quota_adds_up", "quota", quota_adds_up),
    db_rules.on_update("changed_quota_adds_up", "quota", quota_adds_up),
    db.step(
      "index_flagged_hauls",
      """
        create index concurrently if not exists haul_flagged
          on haul (vessel_id, hauled_on) where is_over_quota
        """,
    ),
    // These two say which hauls are flagged, and only read a whole season if it's over its quota.
    db_rules.always(
      "only_overruns_are_flagged",
      "vessel",
      """
        not exists (
          select 1 from haul
          where haul.vessel_id = vessel.id and haul.is_over_quota
            and not exists (
              select 1 from quota
              where quota.vessel_id = vessel.id and quota.landed_kg > quota.limit_kg
                and haul.hauled_on between quota.first_day and quota.last_day))
        """,
    ),
    db_rules.always(
      "overrun_is_flagged_from_its_crossing",
      "quota",
      """
        case when quota.landed_kg <= quota.limit_kg then true else (
          select bool_and(landing.is_flagged = (landing.kg > 0 and landing.so_far > quota.limit_kg))
          from (
            select haul.is_over_quota as is_flagged, haul.landed_kg as kg,
              sum(haul.landed_kg) over (order by haul.id rows unbounded preceding) as so_far
            from haul
            where haul.vessel_id = quota.vessel_id
              and haul.hauled_on between quota.first_day and quota.last_day) landing)
        end
        """,
    ),
    db_rules.always(
      "reached_threshold_is_warned_of",
      "quota",
      """
        not exists (
          select 1 from unnest(quota.warning_fractions) threshold (fraction)
          where quota.landed_kg >= threshold.fraction * quota.limit_kg
            and not exists (
              select 1 from warning
              where warning.vessel_id = quota.vessel_id and warning.season_id = quota.season_id
                and warning.fraction = threshold.fraction))
        """,
    ),
    // A warning's own check says that its weights reach its fraction. This says that they're real.
    db_rules.on_insert(
      "warning_is_never_early",
      "warning",
      """
        exists (
          select 1 from quota
          where quota.vessel_id = new.vessel_id and quota.season_id = new.season_id
            and quota.limit_kg = new.limit_kg and quota.landed_kg = new.landed_kg
            and new.fraction = any(quota.warning_fractions))
        """,
    ),
    // Moving a warning to another threshold would make room for a second one.
    db_rules.on_update(
      "warning_is_final",
      "warning",
      """
        (new.id, new.vessel_id, new.season_id, new.fraction, new.limit_kg, new.landed_kg)
        = (old.id, old.vessel_id, old.season_id, old.fraction, old.limit_kg, old.landed_kg)
        """,
    ),
    db.step(
      "record_declined_try",
      "alter table warning add column declined_try integer not null default 0",
    ),
    // Every mail is `unconfirmed` until the relay answers, so the try that sent it has to be able
    // to take that back. It does so by recording that the relay declined it, which nothing else
    // does.
    db_rules.on_update(
      "unconfirmed_is_not_queued_again",
      "warning",
      """
        old.delivery <> 'unconfirmed' or new.delivery in ('unconfirmed', 'sent')
          or (new.declined_try = old.tries and old.declined_try < old.tries)
        """,
    ),
    db.step(
      "index_warnings_by_time",
      "create index concurrently if not exists warning_by_time on warning (raised_at, fraction, id)",
    ),
    // The first manager's token is a setting. A stored one would outlast a change to that.
    db.step(
      "admin_has_no_stored_token",
      """
        update account set token_hash = null where id = 1;
        alter table account
          add constraint admin_has_no_stored_token check (id <> 1 or token_hash is null)
        """,
    ).ignorable(),
    // It isn't a constraint, since warnings that were raised at 0 kg stay, and are still mailed.
    db_rules.on_insert("warning_needs_a_landing", "warning", "new.landed_kg > 0"),
    // A total of 0 kg has reached no threshold. A rule is replaced before it's dropped, so that
    // there's never a moment with neither.
    db_rules.always(
      "reached_threshold_is_warned_of_v2",
      "quota",
      """
        not exists (
          select 1 from unnest(quota.warning_fractions) threshold (fraction)
          where quota.landed_kg > 0 and quota.landed_kg >= threshold.fraction * quota.limit_kg
            and not exists (
              select 1 from warning
              where warning.vessel_id = quota.vessel_id and warning.season_id = quota.season_id
                and warning.fraction = threshold.fraction))
        """,
    ),
    db_rules.drop("reached_threshold_is_warned_of"),
    // An older build would count a void haul in the rates.
    db.step(
      "record_voids",
      """
        alter table haul
          add column voided_at timestamptz,
          add column voided_by bigint references account,
          add column void_reason text,
          add constraint void_is_recorded
            check (num_nulls(voided_at, voided_by, void_reason) in (0, 3)
              and char_length(void_reason) between 1 and 200) not valid,
          add constraint void_is_unflagged check (voided_at is null or not is_over_quota) not valid
        """,
    ).block_rollback(),
    db.step(
      "validate_voids",
      """
        alter table haul validate constraint void_is_recorded, validate constraint void_is_unflagged
        """,
    ),
    db.step(
      "index_void_hauls",
      "create index concurrently if not exists haul_void on haul (id) where voided_at is not null",
    ),
    // So a season's landings are still read from the index alone.
    db.step(
      "index_landings_with_voids",
      """
        create index concurrently if not exists haul_landings_v2
          on haul (vessel_id, hauled_on) include (id, landed_kg, is_over_quota, voided_at)
        """,
    ),
    db.step("drop_haul_landings", "drop index concurrently if exists haul_landings"),
    // haul_is_final doesn't name the void's columns, so these say how they may change.
    db_rules.on_insert("new_haul_is_not_void", "haul", "new.voided_at is null"),
    db_rules.on_update(
      "void_is_final",
      "haul",
      """
        old.voided_at is null
          or (new.voided_at, new.voided_by, new.void_reason)
            = (old.voided_at, old.voided_by, old.void_reason)
        """,
    ),
    db_rules.on_update(
      "only_managers_void",
      "haul",
      """
        case when new.voided_at is null then true
          else exists (select 1 from account where id = new.voided_by and role = 'manager') end
        """,
    ),
    // A total leaves out void hauls, so a void is a fourth write that could put it wrong.
    db_rules.on_update(
      "void_haul_is_off_total",
      "haul",
      """
        case when new.voided_at is null then true else not exists (
          select 1 from quota
          where quota.vessel_id = new.vessel_id
            and new.hauled_on between quota.first_day and quota.last_day
            and quota.landed_kg <> (
              select coalesce(sum(haul.landed_kg), 0) from haul
              where haul.vessel_id = quota.vessel_id and haul.voided_at is null
                and haul.hauled_on between quota.first_day and quota.last_day))
        end
        """,
    ),
    db_rules.on_insert(
      "new_haul_is_in_total_v2",
      "haul",
      """
        not exists (
          select 1 from quota
          where quota.vessel_id = new.vessel_id
            and new.hauled_on between quota.first_day and quota.last_day
            and quota.landed_kg <> (
              select coalesce(sum(haul.landed_kg), 0) from haul
              where haul.vessel_id = quota.vessel_id and haul.voided_at is null
                and haul.hauled_on between quota.first_day and quota.last_day))
        """,
    ),
    db_rules.drop("new_haul_is_in_total"),
    db_rules.on_insert("new_quota_adds_up_v2", "quota", quota_adds_up_v2),
    db_rules.drop("new_quota_adds_up"),
    db_rules.on_update("changed_quota_adds_up_v2", "quota", quota_adds_up_v2),
    db_rules.drop("changed_quota_adds_up"),
    db_rules.always(
      "overrun_is_flagged_from_its_crossing_v2",
      "quota",
      """
        case when quota.landed_kg <= quota.limit_kg then true else (
          select bool_and(landing.is_flagged = (landing.kg > 0 and landing.so_far > quota.limit_kg))
          from (
            select haul.is_over_quota as is_flagged, haul.landed_kg as kg,
              sum(haul.landed_kg) over (order by haul.id rows unbounded preceding) as so_far
            from haul
            where haul.vessel_id = quota.vessel_id and haul.voided_at is null
              and haul.hauled_on between quota.first_day and quota.last_day) landing)
        end
        """,
    ),
    db_rules.drop("overrun_is_flagged_from_its_crossing"),
    // A closed account has no token, so even a build that doesn't know of closing turns it away.
    db.step(
      "close_accounts",
      """
        alter table account
          add column is_closed boolean not null default false,
          add constraint closed_account_has_no_token check (not is_closed or token_hash is null),
          add constraint admin_is_never_closed check (id <> 1 or not is_closed)
        """,
    ).ignorable(),
    db_rules.on_update("closed_is_final", "account", "new.is_closed or not old.is_closed")
      .ignorable(),
    // A warning outlasts its quota, and keeps its season from being deleted.
    db.step(
      "let_warnings_outlast_quotas",
      """
        alter table warning
          add foreign key (vessel_id) references vessel,
          add foreign key (season_id) references season,
          drop constraint warning_vessel_id_season_id_fkey
        """,
    ).ignorable(),
    // The table `quota` has the overall ones. Species sort by their bytes, as they do in the rates.
    // An older build wouldn't count its hauls in these.
    db.step(
      "create_species_quota",
      """
        create table species_quota (
          vessel_id bigint not null references vessel,
          season_id bigint not null,
          species text collate "C" not null check (species <> ''),
          limit_kg numeric(16, 3) not null check (limit_kg >= 0),
          warning_fractions numeric(4, 3)[] not null default '\{0.8, 1}',
          landed_kg numeric(19, 3) not null default 0,
          first_day date not null,
          last_day date not null,
          primary key (vessel_id, season_id, species),
          foreign key (season_id, first_day, last_day) references season (id, first_day, last_day));
        create trigger copy_season_days before insert on species_quota
          for each row execute function copy_season_days()
        """,
    ).block_rollback(),
    // A haul's own `is_over_quota` stays its flag under the overall quota alone. As with hauls, a
    // quota's landings are read from the index alone.
    db.step(
      "create_species_landing",
      """
        create table species_landing (
          vessel_id bigint not null,
          season_id bigint not null,
          species text collate "C" not null,
          haul_id bigint not null references haul,
          landed_kg numeric(13, 3) not null check (landed_kg > 0),
          is_over_quota boolean not null default false,
          primary key (vessel_id, season_id, species, haul_id) include (landed_kg, is_over_quota),
          foreign key (vessel_id, season_id, species) references species_quota on delete cascade)
          with (autovacuum_vacuum_insert_scale_factor = 0);
        create index species_landing_by_haul on species_landing (haul_id);
        create index species_landing_over_quota on species_landing (haul_id) where is_over_quota
        """,
    ),
    db_rules.always(
      "species_quota_adds_up",
      "species_quota",
      """
        species_quota.landed_kg = (
          select coalesce(sum(landing.landed_kg), 0) from species_landing landing
          where landing.vessel_id = species_quota.vessel_id
            and landing.season_id = species_quota.season_id
            and landing.species = species_quota.species)
        """,
    ),
    // The next seven say that a species' quota has a landing for just those of its season's hauls
    // that land that species and aren't void. Each is for one kind of write, so that a report has
    // no catch to read but its own.
    db_rules.on_insert(
      "species_landing_is_real",
      "species_landing",
      """
        exists (
          select 1 from species_quota quota, haul
          where quota.vessel_id = new.vessel_id and quota.season_id = new.season_id
            and quota.species = new.species
            and haul.id = new.haul_id and haul.vessel_id = new.vessel_id and haul.voided_at is null
            and haul.hauled_on between quota.first_day and quota.last_day
            and (haul.catch_kg ->> new.species)::numeric = new.landed_kg)
        """,
    ),
    db_rules.on_update(
      "species_landing_is_final",
      "species_landing",
      """
        (new.vessel_id, new.season_id, new.species, new.haul_id, new.landed_kg)
        = (old.vessel_id, old.season_id, old.species, old.haul_id, old.landed_kg)
        """,
    ),
    db_rules.on_delete(
      "species_landing_is_kept",
      "species_landing",
      """
        not exists (
          select 1 from species_quota quota, haul
          where quota.vessel_id = old.vessel_id and quota.season_id = old.season_id
            and quota.species = old.species
            and haul.id = old.haul_id and haul.vessel_id = old.vessel_id and haul.voided_at is null)
        """,
    ),
    // Every landing is real, so if there are enough, none is missing. With a join in place of the
    // counts, Postgres may compare each haul with each landing.
    db_rules.on_insert(
      "new_species_quota_has_its_landings",
      "species_quota",
      """
        (select count(*) from haul
          where haul.vessel_id = new.vessel_id and haul.voided_at is null
            and haul.hauled_on between new.first_day and new.last_day
            and (haul.catch_kg ->> new.species)::numeric > 0)
        = (select count(*) from species_landing landing
          where landing.vessel_id = new.vessel_id and landing.season_id = new.season_id
            and landing.species = new.species)
        """,
    ),
    db_rules.on_update(
      "species_quota_is_never_moved",
      "species_quota",
      "(new.vessel_id, new.season_id, new.species) = (old.vessel_id, old.season_id, old.species)",
    ),
    db_rules.on_insert(
      "new_haul_is_in_species_quotas",
      "haul",
      """
        (select count(*) from species_quota quota
          where quota.vessel_id = new.vessel_id
            and new.hauled_on between quota.first_day and quota.last_day
            and (new.catch_kg ->> quota.species)::numeric > 0)
        = (select count(*) from species_landing landing
          where landing.vessel_id = new.vessel_id and landing.haul_id = new.id)
        """,
    ),
    db_rules.on_update(
      "void_haul_is_off_species_quotas",
      "haul",
      """
        case when new.voided_at is null then true else not exists (
          select 1 from species_landing landing
          where landing.vessel_id = new.vessel_id and landing.haul_id = new.id)
        end
        """,
    ),
    db_rules.always(
      "species_overrun_is_flagged",
      "species_quota",
      """
        not exists (
          select 1 from (
            select landing.is_over_quota as is_flagged,
              sum(landing.landed_kg) over (order by landing.haul_id rows unbounded preceding) as so_far
            from species_landing landing
            where landing.vessel_id = species_quota.vessel_id
              and landing.season_id = species_quota.season_id
              and landing.species = species_quota.species) running
          where running.is_flagged <> (running.so_far > species_quota.limit_kg))
        """,
    ),
    // An overall quota's warnings have an empty species, which sorts first.
    db.step(
      "warn_by_species",
      """
        alter table warning
          add column species text collate "C" not null default '',
          drop constraint warned_once,
          add constraint warned_once unique (vessel_id, season_id, species, fraction)
        """,
    ),
    db.step(
      "index_warnings_by_time_and_species",
      """
        create index concurrently if not exists warning_by_time_v2
          on warning (raised_at, fraction, species, id)
        """,
    ),
    db.step("drop_warning_by_time", "drop index concurrently if exists warning_by_time"),
    // warning_is_final doesn't name this column.
    db_rules.on_update("warning_keeps_its_species", "warning", "new.species = old.species"),
    db_rules.on_insert(
      "warning_is_never_early_v2",
      "warning",
      """
        case when new.species = '' then exists (
          select 1 from quota
          where quota.vessel_id = new.vessel_id and quota.season_id = new.season_id
            and quota.limit_kg = new.limit_kg and quota.landed_kg = new.landed_kg
            and new.fraction = any(quota.warning_fractions))
        else exists (
          select 1 from species_quota quota
          where quota.vessel_id = new.vessel_id and quota.season_id = new.season_id
            and quota.species = new.species
            and quota.limit_kg = new.limit_kg and quota.landed_kg = new.landed_kg
            and new.fraction = any(quota.warning_fractions))
        end
        """,
    ),
    db_rules.drop("warning_is_never_early"),
    // A species' warning doesn't stand in for the overall one.
    db_rules.always(
      "reached_threshold_is_warned_of_v3",
      "quota",
      """
        not exists (
          select 1 from unnest(quota.warning_fractions) threshold (fraction)
          where quota.landed_kg > 0 and quota.landed_kg >= threshold.fraction * quota.limit_kg
            and not exists (
              select 1 from warning
              where warning.vessel_id = quota.vessel_id and warning.season_id = quota.season_id
                and warning.species = '' and warning.fraction = threshold.fraction))
        """,
    ),
    db_rules.drop("reached_threshold_is_warned_of_v2"),
    db_rules.always(
      "species_threshold_is_warned_of",
      "species_quota",
      """
        not exists (
          select 1 from unnest(species_quota.warning_fractions) threshold (fraction)
          where species_quota.landed_kg > 0
            and species_quota.landed_kg >= threshold.fraction * species_quota.limit_kg
            and not exists (
              select 1 from warning
              where warning.vessel_id = species_quota.vessel_id
                and warning.season_id = species_quota.season_id
                and warning.species = species_quota.species
                and warning.fraction = threshold.fraction))
        """,
    ),
    // A quota's days follow its season's, by the keys below. That mustn't take a landing off it.
    db_rules.on_update(
      "quota_keeps_its_hauls",
      "quota",
      """
        case when new.first_day <= old.first_day and new.last_day >= old.last_day then true
        else not exists (
          select 1 from haul
          where haul.vessel_id = new.vessel_id and haul.voided_at is null
            and haul.hauled_on between old.first_day and old.last_day
            and haul.hauled_on not between new.first_day and new.last_day
            and haul.landed_kg > 0)
        end
        """,
    ).ignorable(),
    db_rules.on_update(
      "species_quota_keeps_its_hauls",
      "species_quota",
      """
        case when new.first_day <= old.first_day and new.last_day >= old.last_day then true
        else not exists (
          select 1 from haul
          where haul.vessel_id = new.vessel_id and haul.voided_at is null
            and haul.hauled_on between old.first_day and old.last_day
            and haul.hauled_on not between new.first_day and new.last_day
            and (haul.catch_kg ->> new.species)::numeric > 0)
        end
        """,
    ).ignorable(),
    // changed_quota_adds_up_v2 says this of an overall quota. The count keeps Postgres from making
    // it a join, which may compare each haul with each landing.
    db_rules.on_update(
      "species_quota_counts_its_new_days",
      "species_quota",
      """
        case when new.first_day >= old.first_day and new.last_day <= old.last_day then true
        else not exists (
          select 1 from haul
          where haul.vessel_id = new.vessel_id and haul.voided_at is null
            and haul.hauled_on between new.first_day and new.last_day
            and haul.hauled_on not between old.first_day and old.last_day
            and (haul.catch_kg ->> new.species)::numeric > 0
            and 0 = (
              select count(*) from species_landing landing
              where landing.vessel_id = new.vessel_id and landing.season_id = new.season_id
                and landing.species = new.species and landing.haul_id = haul.id))
        end
        """,
    ).ignorable(),
    db.step(
      "let_quota_follow_season",
      """
        alter table quota
          drop constraint quota_has_its_seasons_days,
          add constraint quota_has_its_seasons_days foreign key (season_id, first_day, last_day)
            references season (id, first_day, last_day) on update cascade
        """,
    ).ignorable(),
    db.step(
      "let_species_quota_follow_season",
      """
        alter table species_quota
          drop constraint species_quota_season_id_first_day_last_day_fkey,
          add constraint species_quota_season_id_first_day_last_day_fkey
            foreign key (season_id, first_day, last_day)
            references season (id, first_day, last_day) on update cascade
        """,
    ).ignorable(),
    // A season's new days can raise several vessels' warnings together.
    db.step(
      "index_warnings_by_time_and_quota",
      """
        create index concurrently if not exists warning_by_time_v3
          on warning (raised_at, fraction, vessel_id, species, id)
        """,
    ),
    db.step("drop_warning_by_time_v2", "drop index concurrently if exists warning_by_time_v2"),
    // It has no foreign key, which would wait while a season's change has the vessels locked.
    db.step("create_address_turn", "create table address_turn (vessel_id bigint primary key)")
      .ignorable(),
  ]
}

// It reads the quota again, since `new` is the row before it was reviewed. Migrations that have run
// use this, so never edit it.
const quota_adds_up: Literal = """
  not exists (
    select 1 from quota
    where quota.vessel_id = new.vessel_id and quota.season_id = new.season_id
      and quota.landed_kg <> (
        select coalesce(sum(haul.landed_kg), 0) from haul
        where haul.vessel_id = quota.vessel_id
          and haul.hauled_on between quota.first_day and quota.last_day))
  """

// This one leaves out void hauls. Never edit it either.
const quota_adds_up_v2: Literal = """
  not exists (
    select 1 from quota
    where quota.vessel_id = new.vessel_id and quota.season_id = new.season_id
      and quota.landed_kg <> (
        select coalesce(sum(haul.landed_kg), 0) from haul
        where haul.vessel_id = quota.vessel_id and haul.voided_at is null
          and haul.hauled_on between quota.first_day and quota.last_day))
  """
