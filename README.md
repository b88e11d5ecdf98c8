# Catch Effort Standardizer

An HTTP service on Postgres. Skippers report each haul. The service converts its effort to a
standard unit, publishes catch per standard unit by area and week, tracks each vessel's landings
against its season's quotas, and emails the skipper as they near one. NOTES.md has the rules.

## Running it
With Postgres 14 or later installed, this builds it and serves it on a development database:

    export ADMIN_TOKEN=$(openssl rand -hex 16)
    SMTP=log MAIL_FROM=quota@example.com stet run

`stet release` builds it for production, where any number of copies can share one database. When
upgrading from a release that has no quotas by species, stop its last copy before setting one. It
would fail on a report of that species, and would mail that species' warnings as overall ones. If it
has no voids either, stop it before anything is voided, since it would count a void haul. It won't
start again on the upgraded database.

| Setting | |
|-|-|
| `DATABASE_URL` | The Postgres URL. The server creates its tables as it starts. Each copy uses up to 16 connections for requests, and 6 for mail |
| `ADMIN_TOKEN` | The first manager's token, of 16 bytes or more. To replace it, change this and restart every copy |
| `SMTP` | The mail relay's HOST:PORT, which has to offer TLS, or `log` to print each mail |
| `SMTP_LOGIN` | `user:password@HOST`, if the relay needs a login |
| `MAIL_FROM` | The address that warnings come from |
| `HOST`, `PORT`, `HOSTS` | Where it listens (127.0.0.1:8080 by default), and the names it answers to |

## An example
In another shell with the same `ADMIN_TOKEN`:

```sh
api() { curl -s -w '\n' -H "Authorization: Bearer $1" -X "$2" "127.0.0.1:8080$3" ${4:+--json} ${4:+"$4"}; }

api $ADMIN_TOKEN PUT /gears/pot '{"factor":0.1,"standard_soak_minutes":1440,"saturation_minutes":4320}'
api $ADMIN_TOKEN POST /seasons '{"name":"2026","first_day":"2026-01-01","last_day":"2026-12-31"}'
api $ADMIN_TOKEN POST /vessels '{"name":"Annie","skipper_email":"ann@example.com"}'
api $ADMIN_TOKEN PUT /vessels/1/quotas/1 '{"limit_kg":1000,"warning_fractions":[0.8,1]}'
api $ADMIN_TOKEN POST /accounts '{"name":"Ann","role":"skipper","vessel_id":1}'
SKIPPER=$(api $ADMIN_TOKEN POST /accounts/2/token | cut -d'"' -f4)

api $SKIPPER POST /hauls '{"hauled_on":"2026-06-03","area":"4a","gear":"pot","effort":200,
  "soak_minutes":2880,"catch_kg":{"crab":800,"lobster":50}}'
api $SKIPPER GET /warnings
api $ADMIN_TOKEN GET /catch-rates
```

That haul is 85% of the quota, so the server's log shows a mail to Ann. The table is:

    week,area,species,catch_kg,standard_effort,kg_per_standard_unit,hauls,hauls_without_factor
    2026-06-01,4a,crab,800.000,40,20,1,0
    2026-06-01,4a,lobster,50.000,40,1.25,1,0

## How a rate is worked out
    standard effort = effort × factor × min(soak, saturation) / standard soak

Effort is in the gear's own unit, such as hours towed, metres of net or pots. If a gear has no
`standard_soak_minutes`, as suits a trawl, its soak makes no difference. `saturation_minutes` is
optional too. A species' rate is its total catch over the total standard effort in that area and
week, which includes the hauls that caught none of it.

## Quotas
In a season, a vessel may have a quota for each species, an overall one that counts them all, both or
neither. Each has its own total, flags and warnings. A haul's `is_over_quota` means over any of them,
and `over_quota_species` names the species. A quota or a warning has `species` unless it's overall.

A misspelt species counts in no species' quota. To find one, look through
`GET /landings?season_id=1&has_quota=false`.

With 40 species quotas and 2,000 hauls that each land all 40, a report takes about 0.25 s. It's run
again if it conflicts with other reports, and under heavy load that has taken it over a second. A
report under 2,000 quotas at once takes 5 s, and has got 503 when Postgres ran out of predicate locks.
For so many, raise its `max_pred_locks_per_transaction`.

## Mail
A warning is `waiting` until the relay takes its mail, and is tried again meanwhile. That includes
while the skipper's mailbox is full. Only the status `5.2.2` is taken to mean a full mailbox, as in
`552 5.2.2 mailbox full`. So a plain `552` leaves the warning `refused`, as an unknown address does,
until a manager next saves the vessel.

## Correcting a mistake
A haul can't be edited. A manager voids it, which can't be undone, and the skipper reports the right
figures as a new haul. Totals, flags and rates are then as if the first had never been reported.

Warnings stay, and a season has only one for each threshold. So to have a vessel warned again after a
void, or under a quota that's been changed or set again, use fractions that it hasn't yet been warned
at, such as `[0.81, 0.99]`.

## Changing a season
A manager can change a season's name or days, and it keeps its quotas and warnings. Hauls that were
already reported on its new days count at once, and may bring flags and warnings. A change gets 409,
and saves nothing, with one of two codes:
- `overlap`: another season has one of those days. To move a day between seasons, shorten one first.
- `counted_haul`: it would leave out a haul that adds to one of the season's quotas. The reply names
  the earliest. Keep that day, or void the haul if it's wrong.

A new name takes no time, but reports wait while new days are counted. Adding a week took 4 s for 100
vessels with 11 quotas and 500 hauls each, and taking in 10,000 hauls that each count in 41 quotas took
44 s. A report that waits for 30 s gets 503 and has to be sent again, so make a change of that size in
steps. Warnings go on being mailed meanwhile, and can't hold the change up.

## Routes
An account's role is `manager`, `scientist` or `skipper`. Every route but `GET /healthz` needs a
bearer token.

| Route | Who | |
|-|-|-|
| `POST /hauls` | Skipper | Replies with `landed_kg`, `is_over_quota` and `over_quota_species`. To retry safely within a day, send an `Idempotency-Key` header |
| `GET /hauls` | Manager, skipper | A void haul has `voided`, with `at`, `by` and `reason`. Filters: `vessel_id`, `is_over_quota`, `is_void` |
| `POST /hauls/:id/void` | Manager | Takes a `reason` of 1 to 200 characters, and replies with the haul. One that's void already gets 409 |
| `GET /quotas` | Manager, skipper | Each limit and what's landed. Filters: `vessel_id`, `season_id`, `species` |
| `GET /landings` | Manager, skipper | Needs `season_id`. Each vessel's `landed_kg` of each `species`, and whether that `has_quota` of its own. Filters: `vessel_id`, `has_quota` |
| `GET /warnings` | Manager, skipper | Filters: `vessel_id`, `species`, and `delivery`, which is `waiting`, `sent`, `unconfirmed` or `refused` |
| `GET /catch-rates` | Manager, scientist | CSV, gzipped if the client accepts that. Filters: `from`, `to`, `area` |
| `GET /hauls-without-factor` | Manager, scientist | The hauls left out of the rates for want of a factor, with the same filters |
| `GET /gears`, `GET /seasons` | Any role | |
| `PUT /gears/:code`, `DELETE /gears/:code` | Manager | |
| `POST /seasons`, `DELETE /seasons/:id` | Manager | Deleting one that has a quota or a warning gets 409 |
| `PUT /seasons/:id` | Manager | Takes `name`, `first_day` and `last_day`, as `POST` does, and replies with the season |
| `GET /vessels`, `POST /vessels`, `PUT /vessels/:id` | Manager | |
| `PUT /vessels/:vessel_id/quotas/:season_id` | Manager | The overall quota. If `warning_fractions` is left out, an existing quota keeps its own. A new one gets `[0.8, 1]`, as does one that was removed and is set again |
| `PUT /vessels/:vessel_id/quotas/:season_id/:species` | Manager | The same, for one species |
| `DELETE` on either of those paths | Manager | Removes that quota alone, and its flags. Its warnings stay |
| `GET /accounts` | Manager | Each one's `id`, `name`, `role`, `is_closed` and any `vessel_id`. Filter: `vessel_id` |
| `POST /accounts`, `POST /accounts/:id/token` | Manager | A new token ends the account's last one. Account 1 gets 409, since its token is `ADMIN_TOKEN`, and so does a closed one |
| `POST /accounts/:id/close` | Manager | Ends its token, for good. Account 1 gets 409 |

A skipper sees only their own vessel. A JSON list has up to 100 `items`, or `limit`. If it has a
`next`, pass that as `after` for more. A query parameter that a route doesn't take gets 400, with its
name in `field`, as does an unknown field in a body. `GET /healthz` ignores its query.

## What's proved, what's checked, and what's tested
**Proved** of the functions that decide them, for every input:
- Standard effort follows the formula above, to a billionth of a unit, and is never below zero.
- An area and week's totals start empty. A haul with no factor is counted as left out, and adds
  nothing to the catch or effort. Nor does one with zero standard effort. Any other adds exactly its
  catch and its standard effort.
- A species' rate is its total catch over the total effort, to 14 digits, and is never below zero.
  Turning those two totals into floats is only tested.
- A haul is flagged under a quota exactly when it adds to the total and leaves that over the limit.
- A quota gets one new warning for each threshold that its total has reached and that hasn't been
  warned of, and no other. With a total of 0 kg it gets none.
- No mail is written for a warning that's marked as sent or unconfirmed.
- A warning counts as `sent` only if the mail library says that the relay took it. It stays `waiting`
  if the library says to try again, and never if the mail may have arrived. A refusal leaves it `waiting`
  just if it's recognized as a full mailbox. Recognizing that is only tested, by test/full_mailbox.py
  on a real relay. So are scheduling the next try, listing any other refusal as `refused`, and sending
  that to a corrected address.

The proofs stop at those functions. They don't cover finding the hauls, factors, totals and earlier
warnings that go into them, or saving and showing their answers. Nothing about voids, changing a
season or who may see what is proved. The next two lists say what checks those.

**Checked at run time** by the database, which refuses any commit that would break one of these,
whichever route, job or program made it:
- A haul is never deleted, and what was reported never changes. A new one lands exactly its catch.
- A void records a time, a manager and a reason, and is never undone or reworded.
- When a haul is added or voided, or a quota is written, that quota's total is the sum of its
  season's hauls that aren't void. For a species' quota it's that species' weight in them, and no
  other's.
- Seasons don't overlap. When one's days change, each of its quotas counts the hauls on the days that
  it gains, and loses none that added to its total.
- The hauls flagged under a quota are exactly those that aren't void, land something that it counts,
  and leave its total over the limit. None is flagged under a quota that's been removed.
- Each threshold that a quota's total has reached has a warning of that quota's own. A new warning is
  for one of its quota's thresholds that's reached, which none is at 0 kg.
- A vessel has one warning at most for each threshold and season, which is never deleted or moved,
  even if its quota is removed. A season that has a quota or a warning isn't deleted.
- A sent warning stays sent. An unconfirmed one can only be queued again by a write which records
  that the relay declined its latest try.
- A closed account has no token, and is never reopened. Account 1 is never closed.

So a faulty change fails with 500 and saves nothing. The checks add about 3 ms to a report. They also
read the vessel's season, any other in which it went over its overall quota, and the season's
landings of each species in the report that has a quota.

**Only tested:**
- That valid requests are accepted, finding and grouping the hauls for a rate, writing the table, and
  the list of hauls with no factor. That includes leaving void hauls out of both. src/model.tests
  compares these, and the flags, totals and warnings, with a plain model on generated steps.
  test/fleet.py has a fleet report at once to the built server, voids some of its hauls, and compares
  the table with exact fractions.
- Putting each quota's flags together in a haul's reply and its filter, the list of landings, the
  order of each list, and what a mail says. src/model.tests compares all but the mail's words with the
  plain model too. test/many_quotas.py times the reports of a vessel with 40 species quotas.
- That a change to a season is accepted when it should be, and says why when it isn't. src/model.tests
  changes days too, and src/seasons.tests races that with reports, new quotas and another manager.
  test/longer_season.py extends a season while its fleet reports. src/seasons.tests and
  slow/season_during_mail.py extend one while its warnings are being mailed.
- That the table downloads in full however many areas and species have been reported.
  test/crowded_week.py sends weeks of up to a million rows to a server with 64 MB. Such a week is
  added up in parts, and src/week.tests checks that this changes no row.
- That a warning is mailed at most once, and is listed as `unconfirmed` or `refused` if it may not
  have gone. It's tried under simulated crashes, outages and lost replies, with two copies going for
  one warning, with a copy that freezes partway through a try and wakes after another has taken
  over, and with the address corrected during a try.
- Who may see what. Every route is called as each kind of caller. Scenes that differ only in what
  another vessel caught have to give a skipper the same replies, and those that differ only in which
  vessel reported a haul have to give a scientist the same. How many hauls there are isn't hidden
  (NOTES.md).
- That only an account's latest token works, and that a closed account is turned away. That's tried
  on a second copy, after a restart, and with a write that signed in just before the closing.
  src/refusals.tests replaces the token between the headers and the body of every kind of write.
- That a stray query parameter is refused, and changes nothing. src/refusals.tests sends each route
  every other route's parameters.
