# Notes

## Open questions
None.

## Rules that must always hold
1. A haul whose gear has no conversion factor is left out of the rates and listed. It's never
   treated as factor one.
2. Standardized effort is never below zero, and a haul with zero effort adds to no rate.
3. A threshold is a warning fraction of one quota. A vessel is warned once that quota's total reaches
   it, and not before. A total of 0 kg has reached none, even under a quota of 0.
4. A vessel gets at most one warning for each threshold in a season, whatever is voided, removed or
   set again.
5. A landing that crosses any quota is recorded and flagged, never dropped.
6. A skipper can't see or add to another vessel's hauls, landings, quotas or warnings.
7. Only an account's latest token works.
8. No report is erased or altered. A haul is taken off a quota only by a manager's recorded void, and
   totals, flags and rates are then as if it had never been reported.
9. A closed account can do nothing.
10. A species' quota counts exactly that species' landings. No other species' catch moves its total,
    flags a haul under it or brings its warning.
11. No day is ever in two seasons, even when two managers make changes at once.
12. A refused change leaves a season, and everything that belongs to it, as it was.
13. A request with a parameter that its route doesn't take changes nothing.
14. No warning is mailed twice, whatever is tried again.

## Other rules
Requests
- A stray query parameter is refused even if it has no value. Of several, the first is named. A 401 or
  a 403 comes before that 400.

Hauls
- A haul's whole catch is its landing, on the day of the haul. Discards aren't taken off.
- A haul dated after tomorrow, in UTC, is refused. No date may be before 1900.
- A gear, area or species is any code of up to 40 lower-case letters, digits, `.`, `_` and `-` that
  starts with a letter or a digit. Areas and species come from no list, so a skipper can fill the
  table with made-up rows. It still downloads, but a week of 6,000,000 rows takes a minute, and twice
  as many would take four times as long.
- Effort and weights have up to three decimal places, and a factor six. More are refused, not rounded.
- A haul has at most 1,000,000 units of effort, 366 days of soak and 10,000,000 kg, and a request at
  most 64 KiB. A factor is above 0 and at most 1,000,000.
- Hauls are numbered across the fleet, so the gaps in a vessel's ids may show how many the others
  have reported. They don't say whose, or what was caught.
- A void can't be undone or reworded. The haul stays in its list as it was reported, unflagged, and
  counts in no quota, even one that's set later.

Rates
- Soak time scales effort in proportion to a gear's standard soak, up to any time at which the gear
  is saturated.
- A week runs from Monday to Sunday, and is named by its Monday. `from` and `to` take in their whole
  weeks.
- Setting, changing or withdrawing a factor applies to earlier hauls too.
- A haul's standard effort is rounded up to a billionth of a unit. If its gear is scaled by soak and
  it had none, its effort is zero.
- An area and week gets a row for each species that its counted hauls name, even at 0 kg. If they
  name none, or it has only hauls with no factor, it gets one row with no species.
- A download uses the factors as they were when it began, and each week's hauls as they are when it
  reaches that week. A week of over 200,000 rows is read more than once, so a haul that arrives
  meanwhile may count in its later rows only, and one that's voided meanwhile in its earlier rows.
- Scientists aren't told which vessel a haul is from.

Seasons
- A season's name and days can be changed. It keeps its id, its quotas and its warnings, and can be
  deleted only while it has neither.
- Hauls that were already reported on the days that it gains count at once, in the order they were
  reported. So they may bring flags and warnings, and flag hauls that were reported after them.
- It can't give up the day of a haul that adds to one of its quotas' totals. No other haul holds it
  back, such as a void one, one of 0 kg, or one whose vessel has no quota for what it landed. To
  give up the day anyway, void the haul, or remove the quota and set it again afterward.
- Every vessel's reports wait while a season's days are being changed, and get 503 after 30 seconds.
  The change itself may take five minutes. Mail never makes it fail, whatever the relay does.
- Each try at a mail uses the season's name as it then is. Renaming sends nothing again.

Quotas
- In a season, a vessel may have a quota for each species, an overall one, both or neither. The
  overall one counts every species, and the limits needn't add up.
- A haul counts against a quota even if it's in no rate. If it's in no season, or the vessel has no
  quota for that season, it's recorded, and counts once there is one.
- Landings are added up in the order they were reported. Reaching the quota exactly isn't crossing it.
- A haul is over a quota if it lands more than 0 kg of what that quota counts, and leaves its total
  above the limit.
- Flags follow the quotas as they now are, so raising one can clear them. Once one is removed, they're
  as if it had never been set.
- Quotas are listed by vessel, season and species, with the overall one first. Species always sort as
  in the rates, by their bytes.
- The list of landings leaves out void hauls, and any species whose total is 0 kg. For a season that
  doesn't exist it's empty, as the list of quotas is.
- A vessel with 40 species quotas and 2,000 hauls in a season has a report answered well within a
  second.
- An upgrade doesn't recheck stored totals.

Warnings
- Setting or lowering a quota warns of any threshold that's then reached. Raising it doesn't allow a
  second warning at the same fraction.
- A warning stays, is mailed, and counts as the season's one for its threshold, even if the haul that
  raised it is voided or its quota is removed. So does one that an earlier release raised at 0 kg.
- Warnings are listed in the order they were raised. Those raised together go by fraction, and then
  in the order of their quotas. Their ids are in no order.
- A species' mail names it in the subject and the body, and gives that species' weights.
- A haul that passes several thresholds brings a mail for each, even if it also crosses the quota.
- A mail that the relay hasn't taken is tried again without end, at most 15 minutes apart. If the
  relay refuses it for good, it's tried again when a manager next saves the vessel's details, or
  if the address has changed since that try began. A full mailbox isn't a refusal for good, but a
  warning that an earlier release listed as `refused` for one stays so.
- If the relay may have taken a warning but never said so, it's listed as `unconfirmed`, and is never
  sent again. Nothing alerts a manager to it.

Accounts
- Changing a vessel's skipper address ends no token.
- A closed account can't be reopened or given a token. A manager may close their own, but nobody can
  close account 1. Closing changes no haul, quota, warning or mail.
- A write whose body arrives after its account is closed, or its token replaced, gets 401 on any copy.
  One whose transaction has begun by then counts as coming first. A read that has signed in by then
  may finish, and a download goes on for up to 30 seconds.
