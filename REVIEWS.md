# Reviews

## 2027-01-07
Read all of the code and its claims, and ran the built server on Postgres. Tried odd names,
addresses, numbers, dates, filters and cursors; 200 reports at once for one vessel, over two copies;
a kill under load, with every report then retried under its key; 1,000 thresholds on one quota; and
2,000,000 hauls, with 40 downloads at once. Those all went right.

### Bugs, all since fixed
1. **One skipper can stop every scientist from downloading the rates, for good.** Report 101 hauls
   for one area and week, each with 6,000 species that the others don't have, at 0 kg. Each gets 201.
   `GET /catch-rates` should then send the table, but it got 500, for CPU time. With 801 hauls of
   7,500 species, each in its own area, it got 507, for memory. The hauls can't be removed, so every
   download that takes in that week fails.
2. **A new token for the first manager doesn't end the old one.** `POST /accounts/1/token` got 201,
   and README.md says that it "ends the account's last one", but `ADMIN_TOKEN` still worked. The new
   token also still worked after a restart with another `ADMIN_TOKEN`. So either way of replacing a
   leaked token can leave a manager's access open, with no sign of it.
3. **A warning is never mailed if its address is corrected during a try.** Raise a warning for an
   address that the relay refuses, and correct it with `PUT /vessels/1` before the relay has
   answered. The warning should go to the new address. It stayed `refused`, though that address was
   never tried.
4. **NOTES.md misstates the row with no species.** It promises one when the hauls "caught nothing".
   A haul with `{"cod":0,"had":0}` gave a row for each, with a rate of 0. That's the better answer, so
   the note is what's wrong.

### For the owner to decide
Each was tried, and is as NOTES.md, README.md or the last closing note says, or else the spec is silent.
- **A mistake can use up a season's warnings.** A quota of 0 kg mailed both warnings before anything
  was landed. Once it was raised to 1,000 kg, landing 1,200 kg brought no mail. A haul typed as 8,000
  kg for 800 does the same, and also stays in the total, the flags and the rates, since it can't be
  corrected. The alternative is to let a manager void a haul, and a warning that rested on a mistake.
- **An `unconfirmed` warning may never have arrived.** Nobody is told unless they list
  `GET /warnings?delivery=unconfirmed`, and there's no way to send it again or mark it as dealt with.
- **Accounts can't be listed or closed.** Shutting someone out takes their account's id, and a new
  token. Changing a vessel's skipper address leaves the last skipper's token working. A manager who
  leaves may have made accounts that nobody else can see.
- **Haul ids count the whole fleet's hauls,** so a skipper can tell how many others reported.
- **Upgrading from the first release doesn't recheck stored totals.** A wrong one that was planted
  there was shown until the quota was next reviewed. And while that release is still serving, the
  database refuses its way of queuing a declined mail again, which leaves that mail `unconfirmed`.

## 2027-01-07, after seasons could be changed
Read all of the code and its claims, and ran the built server on Postgres. Tried odd names, dates,
ids, species, weights and repeated keys; 7,500 random reports, voids, quotas and season changes, eight
at a time over two copies, with the totals, flags, landings, warnings and mail then worked out afresh;
150 races of two managers for the same days; a kill during a change; and changes for up to 500
vessels with 11 quotas and 500 hauls each. None lost a haul, gave a wrong figure or repeated a mail.

### Bugs, since fixed
1. **A season can't be extended while warnings are being mailed.** Take README.md's fleet of 100
   vessels, each with 11 quotas and 500 hauls, and give each a haul on the day after the season. Lower
   each vessel's overall quota so that it's warned, with a working relay that takes a second for each
   mail. Then add that day with `PUT /seasons/1`. It should get 200, as it does in 3 s when no mail is
   waiting, since the ticket says that it works on a season with warnings, and NOTES.md gives it five
   minutes. It got 503, "it can't be done now", after 7 or 8 s, in 3 tries of 3. Nobody else was calling.
   - With the relay down and only 20 warnings waiting, it got 503 in 2 tries of 5, after 13 and 15 s.
     With 500 vessels, it did in 3 of 4, after up to 25 s.
   - It also got 503 in 19 of the 1,866 changes among the random calls above, with only 3 vessels. No
     other route did.
   - Nothing was saved, and a later try can succeed. Until then, hauls on the new day count in no quota.

### For the owner to decide
Each was tried, and is as NOTES.md or README.md says, or else the spec is silent.
- **A mistyped last day can be hard to take back.** Typing 2025 for 2024 got 200, took in an autumn
  haul, and raised both of that vessel's warnings. Putting the date right then got 409 `counted_haul`,
  and adding the autumn season got 409 `overlap`. The way back is to void true hauls, or to remove the
  quotas of every such vessel and set them again. The warnings stay used up, so when the vessel
  really crossed its quota, it had no new one. By the same rule, one haul on a season's last day keeps
  it from being closed early. This is NOTES.md's open question.
- **Reads can wait for a change of days too.** README.md says that reports do. With 20 skippers
  reporting during its largest change, which took 47 s, each had a report get 503. The lists of
  quotas, hauls and warnings, and the rates, each took 29 s.
- **One skipper's made-up species slow the fleet's list of landings.** After 1,600 hauls, each with
  5,000 new species at 0 kg, a page of one row took 14 s, and the time grew in step with the hauls.
  Asking for another vessel by `vessel_id` was still quick.

## 2027-01-07, a second look
Read all of the code and its claims, and ran the built server on Postgres, on what the last review
didn't try. Its bug is still open, and wasn't tried again. These all went right:
- Mail, over TLS, to a relay that refused it, put it off or hung up in 12 ways, and with odd names.
  Of 1,980 warnings raised by 60 skippers at once over two copies, with 833 tries put off, each
  arrived once. So did those whose answer came during a shutdown, a change of days, or a database
  outage of up to a minute.
- Rates for 3,000 hauls at the ends of each range and across new years, against exact fractions. A
  download that lost its database ended in an error, with or without gzip, and in HTTP/1.0 too.
- A dump and restore, keys reused across callers and tokens, odd paths, quotas and voids with 32,000
  hauls in one vessel's season, and the lists and rates with 500,000 hauls.

### Bugs, since fixed
1. **A replaced token can still write, so whoever has a manager's leaked token can keep the account.**
   With manager 2's token, send the headers of `POST /accounts/2/token`, with `Content-Length: 2`, and
   hold back the body. As account 1, give account 2 a new token. The old one now gets 401 on
   `GET /gears`. A second later, send the body, `{}`. That should be refused, since "only an account's
   latest token works" (NOTES.md, rule 7), and README.md says that a new token ends the last one. It got
   201 and a working manager's token, and the token that had just been handed out got 401.
   - The body has to come within about 3 s of the headers, but that takes no luck. A script that opened
     such a request every second, and finished one once its token had stopped working, kept the
     account through 20 replacements of 20.
   - In the same way, a replaced token added a manager's account and voided a haul, and a skipper's
     reported a haul of 9,000 kg.
   - Closing the account did stop it, with 401, but that can't be undone.

### For the owner to decide
Each was tried, and the owner has since had all three changed.
- **A query parameter that a route doesn't know is ignored,** though an unknown field in a body gets
  400. `GET /quotas` takes `?species=cod`, but `DELETE /vessels/2/quotas/1?species=cod` got 204,
  removed the overall quota and left the one for cod. A `PUT` there replaced the overall limit with
  the one meant for cod, and used up both of its warnings. `GET /catch-rates?species=cod` sent the
  whole table, as did a misspelt `from`, and `GET /warnings?season_id=9` listed another season's.
- **A full mailbox loses a warning until a manager steps in.** The relay's `552 5.2.2` made it
  `refused`, as did `zoë@example.com` on a relay without SMTPUTF8. It's tried again only when that
  vessel's details are saved, and nobody is told unless they list `GET /warnings?delivery=refused`.
- **Changing only a quota's limit resets its thresholds.** One with `[0.5, 0.6]` was sent a new
  `limit_kg` alone, and then had `[0.8, 1]`. So that vessel would be warned later than was chosen.
