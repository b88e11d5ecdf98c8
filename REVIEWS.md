# Reviews

## 2027-01-07
Read all of the code and its claims, and ran the built server on Postgres. Tried odd names,
addresses, numbers, dates, filters and cursors; 200 reports at once for one vessel, over two copies;
a kill under load, with every report then retried under its key; 1,000 thresholds on one quota; and
2,000,000 hauls, with 40 downloads at once. Those all went right.

### Bugs, all since fixed
1. **One skipper can stop every scientist from downloading the rates, for good.** Report 101 hauls
   for one area and week, each with 6,000 species that the others don't have, at 0 kg. Each gets 201.
   `GET /catch-rates` should then send the table, but it got 500, for CPU time. With 801 hauls of
   7,500 species, each in its own area, it got 507, for memory. The hauls can't be removed, so every
   download that takes in that week fails.
2. **A new token for the first manager doesn't end the old one.** `POST /accounts/1/token` got 201,
   and README.md says that it "ends the account's last one", but `ADMIN_TOKEN` still worked. The new
   token also still worked after a restart with another `ADMIN_TOKEN`. So either way of replacing a
   leaked token can leave a manager's access open, with no sign of it.
3. **A warning is never mailed if its address is corrected during a try.** Raise a warning for an
   address that the relay refuses, and correct it with `PUT /vessels/1` before the relay has
   answered. The warning should go to the new address. It stayed `refused`, though that address was
   never tried.
4. **NOTES.md misstates the row with no species.** It promises one when the hauls "caught nothing".
   A haul with `{"cod":0,"had":0}` gave a row for each, with a rate of 0. That's the better answer, so
   the note is what's wrong.

### For the owner to decide
Each was tried, and is as NOTES.md, README.md or the last closing note says, or else the spec is silent.
- **A mistake can use up a season's warnings.** A quota of 0 kg mailed both warnings before anything
  was landed. Once it was raised to 1,000 kg, landing 1,200 kg brought no mail. A haul typed as 8,000
  kg for 800 does the same, and also stays in the total, the flags and the rates, since it can't be
  corrected. The alternative is to let a manager void a haul, and a warning that rested on a mistake.
- **An `unconfirmed` warning may never have arrived.** Nobody is told unless they list
  `GET /warnings?delivery=unconfirmed`, and there's no way to send it again or mark it as dealt with.
- **Accounts can't be listed or closed.** Shutting someone out takes their account's id, and a new
  token. Changing a vessel's skipper address leaves the last skipper's token working. A manager who
  leaves may have made accounts that nobody else can see.
- **Haul ids count the whole fleet's hauls,** so a skipper can tell how many others reported.
- **Upgrading from the first release doesn't recheck stored totals.** A wrong one that was planted
  there was shown until the quota was next reviewed. And while that release is still serving, the
  database refuses its way of queuing a declined mail again, which leaves that mail `unconfirmed`.
