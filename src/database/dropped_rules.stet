// None of these is in force. Each was replaced by a later version of the same name, which is in
// rules.stet with its reason. They're kept because a step that has run can't be changed or removed.
import server/db_rules

// These three knew nothing of species' quotas, and the first also warned at 0 kg.

pub const reached_threshold_is_warned_of = db_rules.always(
  "reached_threshold_is_warned_of",
  "quota",
  """
    not exists (
      select 1 from unnest(quota.warning_fractions) threshold (fraction)
      where quota.landed_kg >= threshold.fraction * quota.limit_kg
        and not exists (
          select 1 from warning
          where warning.vessel_id = quota.vessel_id and warning.season_id = quota.season_id
            and warning.fraction = threshold.fraction))
    """,
)

pub const reached_threshold_is_warned_of_v2 = db_rules.always(
  "reached_threshold_is_warned_of_v2",
  "quota",
  """
    not exists (
      select 1 from unnest(quota.warning_fractions) threshold (fraction)
      where quota.landed_kg > 0 and quota.landed_kg >= threshold.fraction * quota.limit_kg
        and not exists (
          select 1 from warning
          where warning.vessel_id = quota.vessel_id and warning.season_id = quota.season_id
            and warning.fraction = threshold.fraction))
    """,
)

pub const warning_is_never_early = db_rules.on_insert(
  "warning_is_never_early",
  "warning",
  """
    exists (
      select 1 from quota
      where quota.vessel_id = new.vessel_id and quota.season_id = new.season_id
        and quota.limit_kg = new.limit_kg and quota.landed_kg = new.landed_kg
        and new.fraction = any(quota.warning_fractions))
    """,
)

// The rest counted void hauls.

pub const new_haul_is_in_total = db_rules.on_insert(
  "new_haul_is_in_total",
  "haul",
  """
    not exists (
      select 1 from quota
      where quota.vessel_id = new.vessel_id
        and new.hauled_on between quota.first_day and quota.last_day
        and quota.landed_kg <> (
          select coalesce(sum(haul.landed_kg), 0) from haul
          where haul.vessel_id = quota.vessel_id
            and haul.hauled_on between quota.first_day and quota.last_day))
    """,
)

pub const new_quota_adds_up = db_rules.on_insert("new_quota_adds_up", "quota", quota_adds_up)

pub const changed_quota_adds_up =
  db_rules.on_update("changed_quota_adds_up", "quota", quota_adds_up)

pub const overrun_is_flagged_from_its_crossing = db_rules.always(
  "overrun_is_flagged_from_its_crossing",
  "quota",
  """
    case when quota.landed_kg <= quota.limit_kg then true else (
      select bool_and(landing.is_flagged = (landing.kg > 0 and landing.so_far > quota.limit_kg))
      from (
        select haul.is_over_quota as is_flagged, haul.landed_kg as kg,
          sum(haul.landed_kg) over (order by haul.id rows unbounded preceding) as so_far
        from haul
        where haul.vessel_id = quota.vessel_id
          and haul.hauled_on between quota.first_day and quota.last_day) landing)
    end
    """,
)

const quota_adds_up: Literal = """
  not exists (
    select 1 from quota
    where quota.vessel_id = new.vessel_id and quota.season_id = new.season_id
      and quota.landed_kg <> (
        select coalesce(sum(haul.landed_kg), 0) from haul
        where haul.vessel_id = quota.vessel_id
          and haul.hauled_on between quota.first_day and quota.last_day))
  """
