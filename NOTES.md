# Notes

## Rules that must always hold
1. A loop outside its tolerance contributes no heights.
2. The corrections in an accepted loop cancel its error exactly, in whole hundredths of a
   millimeter, and are spread by distance.
3. Two references that disagree are never both called stable, and none is called stable on the
   strength of loops that conflict.
4. Replacing a damaged marker preserves its accumulated settlement.
5. Raw readings and approvals are never altered or lost, even by a withdrawal.
6. No settlement figure or level changes until an engineer has previewed that very change and
   approved it. Both are recalculated and not stored, so no release may change approved ones.
7. An engineer who previews accepting a round with a flagged reference or conflicting loops gives a
   reason, and its approval keeps it. Previews and approvals from before this rule stand without one.
8. After a withdrawal, the figures are just those that the remaining decisions give.
9. A measure whose latest value reaches a trigger is never shown at a lower level, nor is its site,
   even when later rounds miss the point.
10. Two points that sink together show no tilt, even if one is missed, added late or given a new
    marker.
11. A measure is never shown as free of doubt while a round that it rests on is in doubt.
12. Every round's checks show the tolerances that they were really judged by, and a pending round's
    are always those that its site shows.
13. A change of tolerances that's refused alters neither of them.

## Other rules

### Field books and loops
- A field book is refused unless each loop returns to its start, visits another marked point, visits
  none twice, and names only the site's points. A loop that merely fails to close is kept.
- A round with some failed loops can be accepted, but one that gives no heights at all can't.
- Loops that share points are fitted together in the book's order, and a shared point gets the mean
  of its values.
- If two closed loops differ by more than the reference tolerance, the rise that they differ about
  most is listed under `loop_conflicts`. So is that of a loop which is that far from the fit of the
  ones before it. Each rise is listed once, worst first.
- The order of a book's loops can decide whether it has a conflict, since averaging can hide a ring.
- Half a hundredth rounds upward, in a mean and in the running total of a loop's corrections.
- A round's checks use the site's present decisions, so they can change after a retirement, a height
  correction or a withdrawal. An accepted round stays accepted, even if it would then need a reason.
- A reason is kept as it was sent, even a blank one that wasn't needed. Only an acceptance takes one.

### References
- A sound reference is called `moved` if most of the others sink together, since the readings can't
  tell which moved.
- Each round rests on the references that it visits, so a still point can seem to move when the route
  changes. That can raise a rate's level or hide it, with no flag.
- A flagged reference counts toward the heights until it's retired.
- Retiring a round's only reference loses its figures, which the preview shows with `"after": null`.
- The last reference in use can't be retired. A retired one can be retired again from further back,
  and loops may still pass through it.
- A reference that was retired twice is back in use only once both retirements are withdrawn.
- A damaged reference isn't replaced. It's retired, and a new one is added under a new name.

### The history and the alerts
- The history goes by `surveyed_at`, so an older round that's accepted late can become the baseline.
- Sinking between a marker's last reading and its replacement's first counts as zero, and no measure
  says that it has such a gap.
- A rate's 7 days have no slack, so a weekly survey that's a little early gives none from the last.
- A `set_triggers` with nothing in it clears the triggers, and they then read as `{"spans":[]}`.
  They're null only while no such decision is in force.
- A span that's set again the other way round is the same measure, whose signs change. A preview
  lists it only if its level changes.
- Within a new level, `alert_changes` are in the order of the measures. A span sorts by `from` and
  then `to`, as they were given.
- A measure with no value is neither stale nor doubtful.
- A measure doesn't go stale by the clock, but only when a later round is accepted.

### Tolerances and repeats
- A change of tolerances isn't an approval. It isn't previewed, keeps the site's revision, and isn't
  listed. No answer says who made it.
- A tolerance that's sent as null gets 400.
- For a day, a repeat under an `Idempotency-Key` gets the first answer as it was sent, even if an
  earlier release sent it with fewer fields.

### Members
- The service is for one firm, so every member sees every site.
- An admin can read and upload, but can't set up sites or decide. An admin chooses a member's first
  password, and so could act as them until they change it, even after being disabled.
  `GET /members` doesn't say who added a member, or whether they've changed that password.
- Two members' names may look alike, such as "eve" with a Latin and with a Cyrillic first letter.
- Accounts are disabled, never removed. A change of role or a forgotten password takes a new account.
- An admin can't disable an admin, unless the operator added them by `ADMIN_NAME` after the first.
  Such a one can disable anyone but the operator's later admins, and themselves. Disabling an admin
  doesn't disable the members that they added.
