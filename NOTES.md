# Notes

## Open questions
SPEC.md leaves these open. Each says what the program does for now.

- **Is a landing reported apart from a haul?** SPEC.md only has vessels report hauls, so a haul's
  whole catch counts as landed on the day of the haul. Discards aren't taken off.
- **Is a quota for one species?** SPEC.md speaks of a vessel's "season quota", so there's one for
  each vessel and season, in kilograms of all species together.
- **How does soak time scale effort?** In proportion to a gear's standard soak, up to an optional
  time at which the gear is saturated. There's no power-law curve.
- **Which matters more, that a warning arrives, or that it doesn't arrive twice?** SPEC.md says "at
  most one". So if the mail relay may have taken a warning but never said so, it isn't sent again.
  It's listed as `unconfirmed`, for a manager to follow up.
- **How is a mistyped haul corrected?** It can't be. SPEC.md says that a landing is never dropped,
  and doesn't say who could amend one.

## Rules that must always hold
1. A haul whose gear has no conversion factor is left out of the rates and listed. It's never
   treated as factor one.
2. Standardized effort is never below zero, and a haul with zero effort adds to no rate.
3. A vessel is warned once its landings reach a warning fraction of its quota, and not before.
4. A vessel gets at most one warning for each threshold in a season.
5. A landing that crosses a quota is recorded and flagged, never dropped.
6. A skipper can't see or add to another vessel's hauls, quotas or warnings.
