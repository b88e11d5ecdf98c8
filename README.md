# Catch Effort Standardizer

This service lets a fishery compare catch rates across boats that use different gears and soak times,
and warns each vessel before it crosses its quota. It's an HTTP API that keeps its data in Postgres.

- **Skippers** report each haul, and get an email as their landings near a quota.
- **Scientists** download a table of catch per standard unit of effort, by area and week.
- **Managers** set up the gears, seasons, vessels, quotas and accounts, and void mistaken reports.

## Try it
You need Stet, Postgres 14 or later, curl and openssl. In this folder, these commands build the
service and start it on a development database. It prints each mail instead of sending it.

```sh
export ADMIN_TOKEN=$(openssl rand -hex 16)
echo "export ADMIN_TOKEN=$ADMIN_TOKEN"
SMTP=log MAIL_FROM=quota@example.com stet run
```

Once it's listening, open another shell, paste the `export` line that was printed, and run the commands
below. A manager sets up one vessel with a quota of 1,000 kg, and its skipper reports a haul. The ids
are those of an empty database.

```sh
api() { curl -s -w '\n' -H "Authorization: Bearer $1" -X "$2" "127.0.0.1:8080$3" ${4:+--json} ${4:+"$4"}; }

api $ADMIN_TOKEN PUT /gears/pot '{"factor":0.1,"standard_soak_minutes":1440,"saturation_minutes":4320}'
api $ADMIN_TOKEN POST /seasons '{"name":"2026","first_day":"2026-01-01","last_day":"2026-12-31"}'
api $ADMIN_TOKEN POST /vessels '{"name":"Annie","skipper_email":"ann@example.com"}'
api $ADMIN_TOKEN PUT /vessels/1/quotas/1 '{"limit_kg":1000,"warning_fractions":[0.8,1]}'
api $ADMIN_TOKEN POST /accounts '{"name":"Ann","role":"skipper","vessel_id":1}'
SKIPPER=$(api $ADMIN_TOKEN POST /accounts/2/token | cut -d'"' -f4)

api $SKIPPER POST /hauls '{"hauled_on":"2026-06-03","area":"4a","gear":"pot","effort":200,
  "soak_minutes":2880,"catch_kg":{"crab":800,"lobster":50}}'
api $SKIPPER GET /warnings
api $ADMIN_TOKEN GET /catch-rates
```

That haul is 85% of the quota, so the server's log shows a mail to Ann. The table is:

    week,area,species,catch_kg,standard_effort,kg_per_standard_unit,hauls,hauls_without_factor
    2026-06-01,4a,crab,800.000,40,20,1,0
    2026-06-01,4a,lobster,50.000,40,1.25,1,0

## How it works
This section gives the main rules. NOTES.md has those that must always hold, and the finer points.

### Rates
A manager gives each gear a factor, and the service converts each haul's effort with this formula:

    standard effort = effort × factor × min(soak, saturation) / standard soak

Effort is in the gear's own unit, such as hours towed, metres of net or pots. If a gear has no
`standard_soak_minutes`, as suits a trawl, its soak makes no difference. `saturation_minutes` is
optional too. A species' rate is its total catch over the total standard effort in that area and
week, which includes the hauls that caught none of it.

A haul whose gear has no factor is left out of the rates. The table's last column counts those hauls,
and `GET /hauls-without-factor` lists them.

### Quotas
In a season, a vessel may have a quota for each species, an overall one that counts them all, both or
neither. Each quota has its own total, flags and warnings. In a reply, a quota or a warning has a
`species` unless it's overall.

A haul that crosses a quota is still recorded, and is flagged. Its `is_over_quota` says whether it's
over any quota, and `over_quota_species` names the species whose own quotas it's over.

A misspelt species counts in no species' quota. To find one, look through
`GET /landings?season_id=1&has_quota=false`.

### Warnings and mail
Each of a quota's `warning_fractions` is a threshold. When the quota's total reaches one, the service
raises a warning and mails it to the skipper. A warning's `delivery` says how far that mail has got:

| `delivery` | What it means |
|-|-|
| `waiting` | The relay hasn't taken the mail yet, and it will be tried again. |
| `sent` | The relay took it. |
| `unconfirmed` | The relay may have taken it, but hasn't said so. It's never sent again. |
| `refused` | The relay refused it, as for an unknown address. It's tried again when a manager next saves the vessel. |

A warning stays `waiting` while the skipper's mailbox is full. Only the status `5.2.2` is taken to mean
that, as in `552 5.2.2 mailbox full`, so a plain `552` leaves the warning `refused`. Nothing alerts a
manager to an `unconfirmed` or `refused` warning, so look for those with `GET /warnings`.

### Correcting a mistake
A haul can't be edited. A manager voids it, which can't be undone, and the skipper reports the right
figures as a new haul. Totals, flags and rates are then as if the first had never been reported.

Warnings stay, and a season has only one for each threshold. So to have a vessel warned again after a
void, or under a quota that's been changed or set again, use fractions that it hasn't yet been warned
at, such as `[0.81, 0.99]`.

### Changing a season
A manager can change a season's name or days, and it keeps its quotas and warnings. Hauls that were
already reported on its new days count at once, and may bring flags and warnings. A change gets 409,
and saves nothing, with one of two codes:
- `overlap`: another season has one of those days. To move a day between seasons, shorten one first.
- `counted_haul`: it would leave out a haul that adds to one of the season's quotas. The reply names
  the earliest. Keep that day, or void the haul if it's wrong.

While a season's days are being changed, every vessel's reports wait, and reads can wait too. See
[How long things take](#how-long-things-take) before you make a large change.

## Routes
An account's role is `manager`, `scientist` or `skipper`. Every route but `GET /healthz` needs a
bearer token.

| Route | Who may call it | Notes |
|-|-|-|
| `POST /hauls` | Skipper | Reports a haul, as in the example. Replies with its `id`, `landed_kg`, `is_over_quota` and `over_quota_species`. To retry safely within a day, send an `Idempotency-Key` header |
| `GET /hauls` | Manager, skipper | A void haul has `voided`, with `at`, `by` and `reason`. Filters: `vessel_id`, `is_over_quota`, `is_void` |
| `POST /hauls/:id/void` | Manager | Takes a `reason` of 1 to 200 characters, and replies with the haul. One that's void already gets 409 |
| `GET /quotas` | Manager, skipper | Each limit and what's landed. Filters: `vessel_id`, `season_id`, `species` |
| `GET /landings` | Manager, skipper | Needs `season_id`. Each vessel's `landed_kg` of each `species`, and whether that `has_quota` of its own. Filters: `vessel_id`, `has_quota` |
| `GET /warnings` | Manager, skipper | Filters: `vessel_id`, `species`, and `delivery`, which is `waiting`, `sent`, `unconfirmed` or `refused` |
| `GET /catch-rates` | Manager, scientist | CSV, gzipped if the client accepts that. Filters: `from`, `to`, `area` |
| `GET /hauls-without-factor` | Manager, scientist | The hauls left out of the rates for want of a factor, with the same filters |
| `GET /gears`, `GET /seasons` | Any role | |
| `PUT /gears/:code`, `DELETE /gears/:code` | Manager | |
| `POST /seasons`, `DELETE /seasons/:id` | Manager | Deleting one that has a quota or a warning gets 409 |
| `PUT /seasons/:id` | Manager | Takes `name`, `first_day` and `last_day`, as `POST` does, and replies with the season |
| `GET /vessels`, `POST /vessels`, `PUT /vessels/:id` | Manager | A vessel has a `name` and a `skipper_email`. Changing that address ends no token |
| `PUT /vessels/:vessel_id/quotas/:season_id` | Manager | The overall quota. If `warning_fractions` is left out, an existing quota keeps its own. A new one gets `[0.8, 1]`, as does one that was removed and is set again |
| `PUT /vessels/:vessel_id/quotas/:season_id/:species` | Manager | The same, for one species |
| `DELETE` on either of those paths | Manager | Removes that quota alone, and its flags. Its warnings stay |
| `GET /accounts` | Manager | Each one's `id`, `name`, `role`, `is_closed` and any `vessel_id`. Filter: `vessel_id` |
| `POST /accounts`, `POST /accounts/:id/token` | Manager | A new token ends the account's last one. Account 1 gets 409, since its token is `ADMIN_TOKEN`, and so does a closed one |
| `POST /accounts/:id/close` | Manager | Ends its token, for good. Account 1 gets 409 |

A skipper sees only their own vessel, and a scientist isn't told which vessel a haul is from.

A JSON list has up to 100 `items`, or `limit`. If it has a `next`, pass that as `after` for more. A
query parameter that a route doesn't take gets 400, with its name in `field`, as does an
unknown field in a body. `GET /healthz` ignores its query.

## Running it in production
`stet release` builds the service for production. Any number of copies can share one database. Each
reads these environment variables:

| Setting | What it is |
|-|-|
| `DATABASE_URL` | The Postgres URL. The server creates its tables as it starts. Each copy uses up to 16 connections for requests, and 6 for mail |
| `ADMIN_TOKEN` | The first manager's token, of 16 bytes or more. To replace it, change this and restart every copy |
| `SMTP` | The mail relay's HOST:PORT, which has to offer TLS, or `log` to print each mail |
| `SMTP_LOGIN` | `user:password@HOST`, if the relay needs a login |
| `MAIL_FROM` | The address that warnings come from |
| `HOST`, `PORT`, `HOSTS` | Where it listens (127.0.0.1:8080 by default), and the names it answers to |

### Upgrading from an older release
A new release upgrades the database as it starts, and doesn't recheck the totals that are stored there.
If an older release is still serving meanwhile, take care in these cases:
- If it has no quotas by species, stop its last copy before you set one. It would fail on a report of
  that species, and would mail that species' warnings as overall ones. It won't start again on the
  upgraded database.
- If it has no voids either, stop it before anything is voided, since it would count a void haul.
- If it's the first release, a mail of its own that the relay puts off can be left `unconfirmed`.

### How long things take
These figures were measured on development machines, so take them as a guide.

**Reports.** The database's checks add about 3 ms to a report, and more as the vessel's season fills.
With 40 species quotas and 2,000 hauls that each land all 40, a report takes about 0.25 s. It's run
again if it conflicts with other reports, and under heavy load that has taken it over a second. A
report under 2,000 quotas at once takes 5 s, and has got 503 when Postgres ran out of predicate locks.
For so many, raise its `max_pred_locks_per_transaction`.

**Changing a season.** A new name takes no time, but new days have to be counted. Adding a week took 4 s
for 100 vessels with 11 quotas and 500 hauls each, and taking in 10,000 hauls that each count in 41
quotas took 44 s. Make a change of that size in steps, because other requests wait for it:
- Reports wait until the change is done. One that waits for 30 s gets 503, and has to be sent again.
- Reads can wait too. With 20 reports waiting on a 25 s change, the lists and the rates took 23 s.
- Warnings go on being mailed meanwhile, and can't hold the change up or make it fail.

**Made-up species.** Areas and species come from no list, so a skipper can report millions of them. The
table still downloads, but a week of 6,000,000 rows takes a minute, and twice as many would take four
times as long. After 1,600 hauls that each named 5,000 new species, a page of the fleet's landings
took 14 s.

## What's proved, and what's only tested
The rules are checked in three ways. Some are proved for every input, some are enforced by the database
on every write, and the rest are only tested.

### Proved
The proofs are about the functions that make these decisions:
- Standard effort follows the formula above, to a billionth of a unit, and is never below zero.
- An area and week's totals start empty. A haul with no factor is counted as left out, and adds
  nothing to the catch or effort. Nor does one with zero standard effort. Any other adds exactly its
  catch and its standard effort.
- A species' rate is its total catch over the total effort, to 14 digits, and is never below zero.
  Turning those two totals into floats is only tested.
- A haul is flagged under a quota exactly when it adds to the total and leaves that over the limit.
- A quota gets one new warning for each threshold that its total has reached and that hasn't been
  warned of, and no other. With a total of 0 kg it gets none.
- No mail is written for a warning that's marked as `sent` or `unconfirmed`.
- A warning counts as `sent` only if the mail library says that the relay took it. It stays `waiting`
  if the library says to try again or the mailbox is full, and never if the mail may have arrived.
  Recognizing a full mailbox is only tested.

The proofs stop at those functions. They don't cover finding the hauls, factors, totals and earlier
warnings that go into them, or saving and showing their answers. Nothing is proved about voids, about
changing a season or about who may see what.

### Enforced by the database
The database refuses any commit that would break one of these rules, whichever route, job or program
made it. So a faulty change fails with 500 and saves nothing. src/database/rules.stet has them in full.
- **Hauls.** A haul lands exactly its catch, is never deleted, and stays as it was reported. A void
  records a time, a manager and a reason, and is never undone or reworded.
- **Totals.** When a haul is added or voided, or a quota is written, that quota's total is the sum of
  what it counts in its season's hauls that aren't void.
- **Flags.** The hauls flagged under a quota are exactly those that add to its total and leave that
  over the limit. None is flagged under a quota that's been removed.
- **Seasons.** Seasons don't overlap, and one that has a quota or a warning isn't deleted. When its
  days change, its quotas count the hauls that it gains, and lose none that added to their totals.
- **Warnings.** Each threshold that a quota's total has reached has exactly one warning, which is never
  deleted or moved. No warning is added for a threshold that isn't reached.
- **Mail.** A sent warning stays sent. An unconfirmed one can only be queued again by a write which
  records that the relay declined its latest try.
- **Accounts.** A closed account has no token, and is never reopened. Account 1 is never closed.

### Only tested
Most tests run the real server and Postgres on a simulated network and clock. One of them,
src/model.tests, takes generated steps on both the server and a plain model of the rules, and compares
their rates, totals, flags, landings and warnings. The scripts in test/ and slow/ run the built program.

| What's tested | Where |
|-|-|
| The right hauls go into each rate, and the table agrees with exact fractions after a fleet has reported at once. | src/rates.tests, test/fleet.py |
| The table downloads in full, even with a million rows in a week and 64 MB of memory. | src/week.tests, test/crowded_week.py |
| A valid report is accepted, and a retry under its key doesn't land it twice. | src/hauls.tests |
| Replies and lists show the right totals, flags, landings and warnings, in the right order. | src/quotas.tests, src/species_quotas.tests, src/landings.tests, src/warnings.tests |
| A report under 40 species quotas is answered within a second. | test/many_quotas.py |
| A void haul is left out of the rates and of the hauls without a factor. | src/voids.tests |
| A change to a season is accepted when it should be, even during reports, other changes and mail. | src/seasons.tests, test/longer_season.py, slow/season_during_mail.py |
| A mail names the right quota and gives its weights. | src/wording.tests |
| A warning is mailed at most once, despite crashes, outages, lost replies and a second copy of the server. | src/mailer.tests, src/mail_across_copies.tests |
| A refused mail is tried again once its address is corrected or its mailbox has room. | src/refused_mail.tests, test/full_mailbox.py |
| Each role is kept to its routes. A skipper learns nothing of another vessel's catch, and a scientist isn't told whose a haul is. | src/access.tests |
| Only an account's latest token works, and a closed account is turned away, even partway through a write. | src/accounts.tests, src/refusals.tests |
| Every route refuses a stray query parameter, and changes nothing. | src/refusals.tests |
| A database from an earlier release is upgraded, and keeps its records. | src/database.tests |

To run the proofs and the tests, use `stet prove --thorough` and `stet test --thorough --scripts`. The
scripts need Python 3, psql and openssl. AGENTS.md has a map of the code.
