# Notes

## Open questions
None.

## Rules that must always hold
1. A haul whose gear has no conversion factor is left out of the rates and listed. It's never
   treated as factor one.
2. Standardized effort is never below zero, and a haul with zero effort adds to no rate.
3. A threshold is a warning fraction of one quota. A vessel is warned once that quota's total reaches
   it, and not before. A total of 0 kg has reached none, even under a quota of 0.
4. A vessel gets at most one warning for each threshold in a season, and that's never mailed twice,
   whatever is voided, changed, removed, set again or tried again.
5. A landing that crosses any quota is recorded and flagged, never dropped.
6. No report is erased or altered. A haul is taken off a quota only by a manager's recorded void, and
   totals, flags and rates are then as if it had never been reported.
7. A species' quota counts exactly that species' landings. No other species' catch moves its total,
   flags a haul under it or brings its warning.
8. No day is ever in two seasons, even when two managers make changes at once.
9. A refused change leaves a season, and everything that belongs to it, as it was. A request with a
   parameter that its route doesn't take changes nothing.
10. A skipper can't see or add to another vessel's hauls, landings, quotas or warnings.
11. Only an account's latest token works, and a closed account can do nothing.

## Other rules
These are the ones that neither SPEC.md nor README.md gives.

Requests
- A stray query parameter is refused even if it has no value or no name. Of several, the first is
  named. A 401 or a 403 comes before that 400.
- A parameter that's sent twice gets 400, as does a `limit` outside 1 to 100. An empty filter is ignored.
- No date may be before 1900, and a request's body has at most 64 KiB.
- A gear, area or species is any code of up to 40 lower-case letters, digits, `.`, `_` and `-` that
  starts with a letter or a digit. Species always sort by their bytes.
- Effort and weights have up to three decimal places, and a factor six. More are refused, not rounded.

Hauls
- A haul's whole catch is its landing, on the day of the haul. Discards aren't taken off.
- A haul dated after tomorrow, in UTC, is refused.
- A haul has at most 1,000,000 units of effort, 366 days of soak and 10,000,000 kg.
- A different report under an `Idempotency-Key` that's been used gets 409, with the code `key_reused`.
- Hauls are numbered across the fleet, so the gaps in a vessel's ids may show how many the others
  have reported.
- A void haul stays in the list of hauls as it was reported, unflagged.

Rates
- A factor is above 0 and at most 1,000,000. A gear may saturate before its standard soak.
- Setting, changing or withdrawing a factor applies to earlier hauls too.
- A haul's standard effort is rounded up to a billionth of a unit.
- A week runs from Monday to Sunday, and is named by its Monday. `from` and `to` take in their whole
  weeks. If `from` is in a later week than `to`, the table has only its header.
- An area and week gets a row for each species that its counted hauls name, even at 0 kg. If they
  name none, or it has only hauls with no factor, it gets one row with no species.
- A download uses the factors as they were when it began, and each week's hauls as they are when it
  reaches that week. A week of over 200,000 rows is read more than once, so a haul that arrives
  meanwhile may count in its later rows only, and one that's voided meanwhile in its earlier rows.

Seasons
- A haul that adds to none of a season's quotas doesn't keep it from giving up that day. So one way to
  give up a counted haul's day is to remove the quota, and set it again afterward.
- A change to a season may take up to five minutes.

Quotas
- A vessel's limits by species needn't add up to its overall limit.
- A haul counts against a quota even if it's in no rate. If it's in no season, or the vessel has no
  quota for that season, it's recorded, and counts once there is one.
- Landings are added up in the order they were reported, whatever their days. So a haul that a season
  gains can flag those that were reported after it.
- Flags and thresholds follow a quota as it now is. Raising it can clear flags, and setting or lowering
  it flags and warns at once.
- Quotas are listed by vessel, season and species, with the overall one first. Their fractions are
  listed as they were sent, even if one is repeated.
- The list of landings leaves out void hauls, and any species whose total is 0 kg. For a season that
  doesn't exist it's empty, as the list of quotas is.

Warnings
- A warning is still mailed if its haul is voided or its quota is removed. One that an earlier release
  raised at 0 kg is mailed too, and counts as its threshold's only one.
- Warnings are listed in the order they were raised. Those raised together go by fraction, and then
  in the order of their quotas. Their ids are in no order.
- A haul that passes several thresholds brings a mail for each, even if it also crosses the quota.
- A species' mail names it in the subject and the body, and gives that species' weights. Each try at
  a mail uses the season's name as it then is.
- A `waiting` mail is tried again without end, at most 15 minutes apart. A refused one is also tried
  again if the address has changed since that try began.

Accounts
- A manager may close their own account.
- A write whose body arrives after its account is closed, or its token replaced, gets 401 on any copy.
  One whose transaction has begun by then counts as coming first. A read that has signed in by then
  may finish, and a download goes on for up to 30 seconds.
