// The rules that the database enforces today. It refuses any commit that would break one, whichever
// route, job or program made it. They restate the code on purpose, so keep them apart from it. Each
// section begins with its plain constraints, which database.stet creates with their tables.
//
// Every rule here is a step that has run, so never edit one. To change it, add a version with a new
// name, and move the old one to dropped_rules.stet. At the end of database.stet, list the new one
// and then drop the old, so that there's never a moment with neither.
import server/db_rules

// ## Accounts
// - `only_skippers_have_vessels`: the server knows a skipper by their having a vessel.
// - `admin_has_no_stored_token`: account 1's token is a setting, and a stored one would outlast a
//   change to that.
// - `admin_is_never_closed`: there's always a manager who can sign in.
// - `closed_account_has_no_token`: even a build that doesn't know of closing turns it away.

// Whoever has been shut out stays shut out.
pub const closed_is_final =
  db_rules.on_update("closed_is_final", "account", "new.is_closed or not old.is_closed")

// ## Hauls and voids
// - No effort, soak or landing is below zero, and a gear's factor and times are above it. So no
//   standard effort is below zero.
// - `void_is_recorded`: a void has a time, an account and a reason, or else none of them.
// - `void_is_unflagged`: a void haul is over no quota.

// Only a recorded void may take a haul off a quota.
pub const haul_is_never_dropped = db_rules.on_delete("haul_is_never_dropped", "haul", "false")

// An edit could take a haul off its quota as surely as a delete. Only its flag and its void may
// change.
pub const haul_is_final = db_rules.on_update(
  "haul_is_final",
  "haul",
  """
    (new.id, new.vessel_id, new.hauled_on, new.area, new.gear, new.effort, new.soak_minutes,
      new.catch_kg, new.landed_kg)
    = (old.id, old.vessel_id, old.hauled_on, old.area, old.gear, old.effort, old.soak_minutes,
      old.catch_kg, old.landed_kg)
    """,
)

// An overall quota adds up `landed_kg`, so that has to leave out none of the catch.
pub const whole_catch_is_landed = db_rules.on_insert(
  "whole_catch_is_landed",
  "haul",
  """
    (select new.landed_kg = coalesce(sum(caught.value::numeric), 0)
        and coalesce(min(caught.value::numeric), 0) >= 0
      from jsonb_each(new.catch_kg) caught)
    """,
)

// A haul that was added as void would go round `only_managers_void`.
pub const new_haul_is_not_void =
  db_rules.on_insert("new_haul_is_not_void", "haul", "new.voided_at is null")

// A void is the record of why a haul doesn't count. `haul_is_final` doesn't name these columns.
pub const void_is_final = db_rules.on_update(
  "void_is_final",
  "haul",
  """
    old.voided_at is null
      or (new.voided_at, new.voided_by, new.void_reason)
        = (old.voided_at, old.voided_by, old.void_reason)
    """,
)

// A skipper mustn't be able to take their own landings off a quota.
pub const only_managers_void = db_rules.on_update(
  "only_managers_void",
  "haul",
  """
    case when new.voided_at is null then true
      else exists (select 1 from account where id = new.voided_by and role = 'manager') end
    """,
)

// ## Seasons
// - `seasons_never_overlap`: a landing counts in one season at most.
// - A quota of either kind has a copy of its season's days, since a rule that read the season table
//   would make the whole fleet's reports take turns. The trigger `copy_season_days` fills that in,
//   and a foreign key keeps it true. So new days are a write to each of the season's quotas.
// - The foreign keys of quotas and warnings keep their season from being deleted.

// New days mustn't take a landing off a quota, since only a void may.
pub const quota_keeps_its_hauls = db_rules.on_update(
  "quota_keeps_its_hauls",
  "quota",
  """
    case when new.first_day <= old.first_day and new.last_day >= old.last_day then true
    else not exists (
      select 1 from haul
      where haul.vessel_id = new.vessel_id and haul.voided_at is null
        and haul.hauled_on between old.first_day and old.last_day
        and haul.hauled_on not between new.first_day and new.last_day
        and haul.landed_kg > 0)
    end
    """,
)

// The same, for a species' quota.
pub const species_quota_keeps_its_hauls = db_rules.on_update(
  "species_quota_keeps_its_hauls",
  "species_quota",
  """
    case when new.first_day <= old.first_day and new.last_day >= old.last_day then true
    else not exists (
      select 1 from haul
      where haul.vessel_id = new.vessel_id and haul.voided_at is null
        and haul.hauled_on between old.first_day and old.last_day
        and haul.hauled_on not between new.first_day and new.last_day
        and (haul.catch_kg ->> new.species)::numeric > 0)
    end
    """,
)

// ## An overall quota's total
// It's the sum of its season's hauls that aren't void. Hauls are never edited or deleted, so four
// writes could put it wrong: adding a haul, voiding one, adding the quota, and changing it or its
// days. Each has its own rule, since one `always` would add up all of the vessel's past seasons at
// each report.

pub const new_haul_is_in_total_v2 = db_rules.on_insert(
  "new_haul_is_in_total_v2",
  "haul",
  """
    not exists (
      select 1 from quota
      where quota.vessel_id = new.vessel_id
        and new.hauled_on between quota.first_day and quota.last_day
        and quota.landed_kg <> (
          select coalesce(sum(haul.landed_kg), 0) from haul
          where haul.vessel_id = quota.vessel_id and haul.voided_at is null
            and haul.hauled_on between quota.first_day and quota.last_day))
    """,
)

pub const void_haul_is_off_total = db_rules.on_update(
  "void_haul_is_off_total",
  "haul",
  """
    case when new.voided_at is null then true else not exists (
      select 1 from quota
      where quota.vessel_id = new.vessel_id
        and new.hauled_on between quota.first_day and quota.last_day
        and quota.landed_kg <> (
          select coalesce(sum(haul.landed_kg), 0) from haul
          where haul.vessel_id = quota.vessel_id and haul.voided_at is null
            and haul.hauled_on between quota.first_day and quota.last_day))
    end
    """,
)

pub const new_quota_adds_up_v2 =
  db_rules.on_insert("new_quota_adds_up_v2", "quota", quota_adds_up_v2)

pub const changed_quota_adds_up_v2 =
  db_rules.on_update("changed_quota_adds_up_v2", "quota", quota_adds_up_v2)

// It reads the quota again, since `new` is the row before it was reviewed.
const quota_adds_up_v2: Literal = """
  not exists (
    select 1 from quota
    where quota.vessel_id = new.vessel_id and quota.season_id = new.season_id
      and quota.landed_kg <> (
        select coalesce(sum(haul.landed_kg), 0) from haul
        where haul.vessel_id = quota.vessel_id and haul.voided_at is null
          and haul.hauled_on between quota.first_day and quota.last_day))
  """

// ## A species' quota's total
// - A landing is above 0 kg, and is deleted with its quota, so a removed quota leaves no flag.
// - The species isn't empty, since that stands for the overall quota.
//
// The first rule says that the total is the sum of the quota's landings. The others say that it has
// a landing for just those of its season's hauls that land that species and aren't void. Each is
// for one kind of write, so that a report has no catch to read but its own.

pub const species_quota_adds_up = db_rules.always(
  "species_quota_adds_up",
  "species_quota",
  """
    species_quota.landed_kg = (
      select coalesce(sum(landing.landed_kg), 0) from species_landing landing
      where landing.vessel_id = species_quota.vessel_id
        and landing.season_id = species_quota.season_id
        and landing.species = species_quota.species)
    """,
)

pub const species_landing_is_real = db_rules.on_insert(
  "species_landing_is_real",
  "species_landing",
  """
    exists (
      select 1 from species_quota quota, haul
      where quota.vessel_id = new.vessel_id and quota.season_id = new.season_id
        and quota.species = new.species
        and haul.id = new.haul_id and haul.vessel_id = new.vessel_id and haul.voided_at is null
        and haul.hauled_on between quota.first_day and quota.last_day
        and (haul.catch_kg ->> new.species)::numeric = new.landed_kg)
    """,
)

pub const species_landing_is_final = db_rules.on_update(
  "species_landing_is_final",
  "species_landing",
  """
    (new.vessel_id, new.season_id, new.species, new.haul_id, new.landed_kg)
    = (old.vessel_id, old.season_id, old.species, old.haul_id, old.landed_kg)
    """,
)

// It may go only with its quota, or once its haul is void.
pub const species_landing_is_kept = db_rules.on_delete(
  "species_landing_is_kept",
  "species_landing",
  """
    not exists (
      select 1 from species_quota quota, haul
      where quota.vessel_id = old.vessel_id and quota.season_id = old.season_id
        and quota.species = old.species
        and haul.id = old.haul_id and haul.vessel_id = old.vessel_id and haul.voided_at is null)
    """,
)

// Every landing is real, so if there are enough, none is missing. With a join in place of the
// counts, Postgres may compare each haul with each landing.
pub const new_species_quota_has_its_landings = db_rules.on_insert(
  "new_species_quota_has_its_landings",
  "species_quota",
  """
    (select count(*) from haul
      where haul.vessel_id = new.vessel_id and haul.voided_at is null
        and haul.hauled_on between new.first_day and new.last_day
        and (haul.catch_kg ->> new.species)::numeric > 0)
    = (select count(*) from species_landing landing
      where landing.vessel_id = new.vessel_id and landing.season_id = new.season_id
        and landing.species = new.species)
    """,
)

// A quota that was moved would go round the rule above.
pub const species_quota_is_never_moved = db_rules.on_update(
  "species_quota_is_never_moved",
  "species_quota",
  "(new.vessel_id, new.season_id, new.species) = (old.vessel_id, old.season_id, old.species)",
)

pub const new_haul_is_in_species_quotas = db_rules.on_insert(
  "new_haul_is_in_species_quotas",
  "haul",
  """
    (select count(*) from species_quota quota
      where quota.vessel_id = new.vessel_id
        and new.hauled_on between quota.first_day and quota.last_day
        and (new.catch_kg ->> quota.species)::numeric > 0)
    = (select count(*) from species_landing landing
      where landing.vessel_id = new.vessel_id and landing.haul_id = new.id)
    """,
)

pub const void_haul_is_off_species_quotas = db_rules.on_update(
  "void_haul_is_off_species_quotas",
  "haul",
  """
    case when new.voided_at is null then true else not exists (
      select 1 from species_landing landing
      where landing.vessel_id = new.vessel_id and landing.haul_id = new.id)
    end
    """,
)

// The count keeps Postgres from making it a join, which may compare each haul with each landing.
pub const species_quota_counts_its_new_days = db_rules.on_update(
  "species_quota_counts_its_new_days",
  "species_quota",
  """
    case when new.first_day >= old.first_day and new.last_day <= old.last_day then true
    else not exists (
      select 1 from haul
      where haul.vessel_id = new.vessel_id and haul.voided_at is null
        and haul.hauled_on between new.first_day and new.last_day
        and haul.hauled_on not between old.first_day and old.last_day
        and (haul.catch_kg ->> new.species)::numeric > 0
        and 0 = (
          select count(*) from species_landing landing
          where landing.vessel_id = new.vessel_id and landing.season_id = new.season_id
            and landing.species = new.species and landing.haul_id = haul.id))
    end
    """,
)

// ## Flags
// A landing that crosses a quota is flagged, as is each later one that adds to it, and no other.

// This and the next are for the overall quota. They're two, so that a whole season is only read if
// it's over its quota.
pub const only_overruns_are_flagged = db_rules.always(
  "only_overruns_are_flagged",
  "vessel",
  """
    not exists (
      select 1 from haul
      where haul.vessel_id = vessel.id and haul.is_over_quota
        and not exists (
          select 1 from quota
          where quota.vessel_id = vessel.id and quota.landed_kg > quota.limit_kg
            and haul.hauled_on between quota.first_day and quota.last_day))
    """,
)

pub const overrun_is_flagged_from_its_crossing_v2 = db_rules.always(
  "overrun_is_flagged_from_its_crossing_v2",
  "quota",
  """
    case when quota.landed_kg <= quota.limit_kg then true else (
      select bool_and(landing.is_flagged = (landing.kg > 0 and landing.so_far > quota.limit_kg))
      from (
        select haul.is_over_quota as is_flagged, haul.landed_kg as kg,
          sum(haul.landed_kg) over (order by haul.id rows unbounded preceding) as so_far
        from haul
        where haul.vessel_id = quota.vessel_id and haul.voided_at is null
          and haul.hauled_on between quota.first_day and quota.last_day) landing)
    end
    """,
)

pub const species_overrun_is_flagged = db_rules.always(
  "species_overrun_is_flagged",
  "species_quota",
  """
    not exists (
      select 1 from (
        select landing.is_over_quota as is_flagged,
          sum(landing.landed_kg) over (order by landing.haul_id rows unbounded preceding) as so_far
        from species_landing landing
        where landing.vessel_id = species_quota.vessel_id
          and landing.season_id = species_quota.season_id
          and landing.species = species_quota.species) running
      where running.is_flagged <> (running.so_far > species_quota.limit_kg))
    """,
)

// ## Warnings
// - `warned_once`: there's at most one for each vessel, season, species and fraction. An overall
//   quota's have an empty species.
// - A warning's own weights reach its fraction.
// - It has no foreign key to its quota, so that it outlasts one that's removed.

// No vessel goes unwarned. A total of 0 kg has reached no threshold, and a species' warning doesn't
// stand in for the overall one.
pub const reached_threshold_is_warned_of_v3 = db_rules.always(
  "reached_threshold_is_warned_of_v3",
  "quota",
  """
    not exists (
      select 1 from unnest(quota.warning_fractions) threshold (fraction)
      where quota.landed_kg > 0 and quota.landed_kg >= threshold.fraction * quota.limit_kg
        and not exists (
          select 1 from warning
          where warning.vessel_id = quota.vessel_id and warning.season_id = quota.season_id
            and warning.species = '' and warning.fraction = threshold.fraction))
    """,
)

// The same, for a species' quota.
pub const species_threshold_is_warned_of = db_rules.always(
  "species_threshold_is_warned_of",
  "species_quota",
  """
    not exists (
      select 1 from unnest(species_quota.warning_fractions) threshold (fraction)
      where species_quota.landed_kg > 0
        and species_quota.landed_kg >= threshold.fraction * species_quota.limit_kg
        and not exists (
          select 1 from warning
          where warning.vessel_id = species_quota.vessel_id
            and warning.season_id = species_quota.season_id
            and warning.species = species_quota.species
            and warning.fraction = threshold.fraction))
    """,
)

// An early warning would use up its threshold's only one. So its weights and its fraction have to
// be its own quota's.
pub const warning_is_never_early_v2 = db_rules.on_insert(
  "warning_is_never_early_v2",
  "warning",
  """
    case when new.species = '' then exists (
      select 1 from quota
      where quota.vessel_id = new.vessel_id and quota.season_id = new.season_id
        and quota.limit_kg = new.limit_kg and quota.landed_kg = new.landed_kg
        and new.fraction = any(quota.warning_fractions))
    else exists (
      select 1 from species_quota quota
      where quota.vessel_id = new.vessel_id and quota.season_id = new.season_id
        and quota.species = new.species
        and quota.limit_kg = new.limit_kg and quota.landed_kg = new.landed_kg
        and new.fraction = any(quota.warning_fractions))
    end
    """,
)

// A quota of 0 kg mustn't use up its warnings before anything is landed. It isn't a constraint,
// since those that an earlier release raised at 0 kg stay, and are still mailed.
pub const warning_needs_a_landing =
  db_rules.on_insert("warning_needs_a_landing", "warning", "new.landed_kg > 0")

// Deleting a warning would make room for a second one.
pub const warning_is_never_forgotten =
  db_rules.on_delete("warning_is_never_forgotten", "warning", "false")

// So would moving it to another threshold.
pub const warning_is_final = db_rules.on_update(
  "warning_is_final",
  "warning",
  """
    (new.id, new.vessel_id, new.season_id, new.fraction, new.limit_kg, new.landed_kg)
    = (old.id, old.vessel_id, old.season_id, old.fraction, old.limit_kg, old.landed_kg)
    """,
)

// `warning_is_final` doesn't name this column.
pub const warning_keeps_its_species =
  db_rules.on_update("warning_keeps_its_species", "warning", "new.species = old.species")

// ## Mail

// A sent warning that was queued again would be mailed twice.
pub const sent_is_final =
  db_rules.on_update("sent_is_final", "warning", "old.delivery <> 'sent' or new.delivery = 'sent'")

// So might an unconfirmed one. But every mail is `unconfirmed` until the relay answers, so the try
// that sent it has to be able to take that back. It does so by recording that the relay declined
// it, which nothing else does.
pub const unconfirmed_is_not_queued_again = db_rules.on_update(
  "unconfirmed_is_not_queued_again",
  "warning",
  """
    old.delivery <> 'unconfirmed' or new.delivery in ('unconfirmed', 'sent')
      or (new.declined_try = old.tries and old.declined_try < old.tries)
    """,
)
