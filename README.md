# Catch Effort Standardizer

An HTTP service on Postgres. Skippers report each haul. The service converts its effort to a
standard unit, publishes catch per standard unit by area and week, tracks each vessel's landings
against its season quota, and emails the skipper as they near it. NOTES.md has the open questions.

## Running it
With Postgres 14 or later installed, this builds it and serves it on a development database:

    export ADMIN_TOKEN=$(openssl rand -hex 16)
    SMTP=log MAIL_FROM=quota@example.com stet run

`stet release` builds it for production, where any number of copies can share one database.

| Setting | |
|-|-|
| `DATABASE_URL` | The Postgres URL. The server creates its tables as it starts |
| `ADMIN_TOKEN` | The first manager's token, of 16 bytes or more |
| `SMTP` | The mail relay's HOST:PORT, which has to offer TLS, or `log` to print each mail |
| `SMTP_LOGIN` | `user:password@HOST`, if the relay needs a login |
| `MAIL_FROM` | The address that warnings come from |
| `HOST`, `PORT`, `HOSTS` | Where it listens (127.0.0.1:8080 by default), and the names it answers to |

## An example
In another shell with the same `ADMIN_TOKEN`:

```sh
api() { curl -s -w '\n' -H "Authorization: Bearer $1" -X "$2" "127.0.0.1:8080$3" ${4:+--json} ${4:+"$4"}; }

api $ADMIN_TOKEN PUT /gears/pot '{"factor":0.1,"standard_soak_minutes":1440,"saturation_minutes":4320}'
api $ADMIN_TOKEN POST /seasons '{"name":"2026","first_day":"2026-01-01","last_day":"2026-12-31"}'
api $ADMIN_TOKEN POST /vessels '{"name":"Annie","skipper_email":"ann@example.com"}'
api $ADMIN_TOKEN PUT /vessels/1/quotas/1 '{"limit_kg":1000,"warning_fractions":[0.8,1]}'
api $ADMIN_TOKEN POST /accounts '{"name":"Ann","role":"skipper","vessel_id":1}'
SKIPPER=$(api $ADMIN_TOKEN POST /accounts/2/token | cut -d'"' -f4)

api $SKIPPER POST /hauls '{"hauled_on":"2026-06-03","area":"4a","gear":"pot","effort":200,
  "soak_minutes":2880,"catch_kg":{"crab":800,"lobster":50}}'
api $SKIPPER GET /warnings
api $ADMIN_TOKEN GET /catch-rates
```

That haul is 85% of the quota, so the server's log shows a mail to Ann. The table is:

    week,area,species,catch_kg,standard_effort,kg_per_standard_unit,hauls,hauls_without_factor
    2026-06-01,4a,crab,800.000,40,20,1,0
    2026-06-01,4a,lobster,50.000,40,1.25,1,0

## How a rate is worked out
    standard effort = effort × factor × min(soak, saturation) / standard soak

Effort is in the gear's own unit, such as hours towed, metres of net or pots. If a gear has no
`standard_soak_minutes`, as suits a trawl, its soak makes no difference. `saturation_minutes` is
optional too. A species' rate is its total catch over the total standard effort in that area and
week, which includes the hauls that caught none of it.

## Routes
An account's role is `manager`, `scientist` or `skipper`. Every route but `GET /healthz` needs a
bearer token.

| Route | Who | |
|-|-|-|
| `POST /hauls` | Skipper | Replies with `landed_kg` and `is_over_quota`. To retry safely within a day, send an `Idempotency-Key` header |
| `GET /hauls` | Manager, skipper | Filters: `vessel_id`, `is_over_quota` |
| `GET /quotas` | Manager, skipper | Each limit and what's landed. Filters: `vessel_id`, `season_id` |
| `GET /warnings` | Manager, skipper | Filters: `vessel_id`, and `delivery`, which is `waiting`, `sent`, `unconfirmed` or `refused` |
| `GET /catch-rates` | Manager, scientist | CSV, gzipped if the client accepts that. Filters: `from`, `to`, `area` |
| `GET /hauls-without-factor` | Manager, scientist | The hauls left out of the rates for want of a factor, with the same filters |
| `GET /gears`, `GET /seasons` | Any role | |
| `PUT /gears/:code`, `DELETE /gears/:code` | Manager | |
| `POST /seasons`, `DELETE /seasons/:id` | Manager | |
| `GET /vessels`, `POST /vessels`, `PUT /vessels/:id` | Manager | |
| `PUT /vessels/:vessel_id/quotas/:season_id` | Manager | `warning_fractions` is `[0.8, 1]` if it's left out |
| `POST /accounts`, `POST /accounts/:id/token` | Manager | A new token ends the account's last one |

A skipper sees only their own vessel. A JSON list has up to 100 `items`, or `limit`. If it has a
`next`, pass that as `after` for more.

## What's proved, and what's tested
These are proved of the functions that decide them, for every input:
- Standard effort follows the formula above, to a billionth of a unit, and is never below zero.
- A haul with no factor is counted as left out, and adds nothing to its area's catch or effort. Nor
  does one with zero standard effort. Any other adds exactly its catch and its standard effort.
- Given a season's landings, the flagged ones are exactly those that land something and leave the
  total over the quota.
- Given a vessel's total and its earlier warnings, it gets one new warning for each threshold that
  it has reached and hasn't been warned of, and no other.
- No mail is written for a warning that's marked as sent or unconfirmed.

The database checks on every write that no haul or warning is deleted, that a vessel has one warning
at most for each threshold and season, that a sent warning stays sent, and that seasons don't overlap.

The rest is only tested. That includes finding the hauls and warnings for those functions and saving
their answers, grouping by area and week, the rate's division, the list of hauls with no factor, and
who may see what. That a warning is mailed at most once is tested under simulated crashes, outages
and lost replies. test/fleet.py has a fleet report at once to the built server, and compares the
table with exact fractions.
