# Notes

## Open questions
- **May a round be accepted while a reference is flagged?** Here it may. A flag is advice, and the
  reference counts toward the heights until an engineer retires it. If one of three sinks 9 mm, that
  hides 3 mm of settlement. The alternative is to refuse the round until then.
- **What about sinking between a marker's last reading and its replacement's first?** Nothing
  measured it, so it counts as zero. That can understate the settlement. The alternative is to have
  the engineer enter the rise from the old marker to the new.
- **Is the service for one firm?** Here it is: every member sees every site.
- **Can a decision be undone?** Here an acceptance, a rejection, a retirement and a replacement are
  all final, and so are a site's tolerances. So a round that's accepted with 2016 typed for 2026 is
  the baseline for good. The alternative is a decision that withdraws another, after a preview.
- **What if a retired reference was an old round's only one?** That round loses its heights, and a
  point's settlement may then start from a later round. The preview shows each lost figure with
  `"after": null`, and retiring `from` a later time keeps them.
- **May rounds rest on different references?** Here each uses those that it visits. If a known height
  is 0.9 mm out, which isn't flagged, a still point can seem to move by that much when the route
  changes. The alternative is to require the same references each time.
- **Should approved figures be stored?** Here they're recalculated, so a release that changed the
  calculation would change them with no preview. Only the tests' models guard against that.
- **What happens after a site's 1,000th round?** Here it takes no more, which daily rounds reach in
  under three years. Pending rounds count, and each has to be rejected separately.

## Rules that must always hold
1. A loop outside its tolerance contributes no heights.
2. The corrections in an accepted loop cancel its error exactly, in whole hundredths of a
   millimeter, and are spread by distance.
3. Two references that disagree are never both called stable, and none is called stable on the
   strength of loops that conflict.
4. Replacing a damaged marker preserves its accumulated settlement.
5. Raw readings are never altered or lost.
6. No settlement figure changes until an engineer has previewed that very change and approved it.

## Other rules
- A field book is refused unless each loop returns to its start, visits another marked point, visits
  none twice, and names only the site's points. A loop that merely fails to close is kept.
- A point's name is 1 to 32 ASCII letters, digits, hyphens, underscores or dots, and case matters.
- A tolerance is above 0 and at most 100 mm, and a known height is within 10 km of the datum.
- A survey, a retirement or a replacement can't be dated more than an hour ahead.
- A round with some failed loops can be accepted, but one that gives no heights at all can't.
- A closed loop gives no heights unless closed loops link it to a reference that's in use.
- Loops that share points are fitted together in the book's order, and a shared point gets the mean
  of its values.
- If two closed loops differ by more than the reference tolerance, the rise that they differ about
  most is listed under `loop_conflicts`. So is that of a loop which is that far from the fit of the
  ones before it. Each rise is listed once, worst first, and none stops the round being accepted.
- Half a hundredth rounds upward, in a mean and in the running total of a loop's corrections.
- The history is in the order of `surveyed_at`, and on a tie, of upload. An older round that's
  accepted late can become the baseline.
- A round's checks use the site's present decisions, so they can change after a retirement.
- Only the engineer who made a preview can approve it. Any approval makes the site's other previews
  stale, and they then get 409 `stale_preview`.
- The last reference in use can't be retired. A retired one can be retired again from further back,
  and loops may still pass through it.
- A damaged reference isn't replaced. It's retired, and a new one is added under a new name.
- An admin can read and upload, but can't set up sites or decide. An admin chooses a member's first
  password, and so could act as them until they change it.
- Accounts are disabled, never removed. A change of role or a forgotten password takes a new account.
- An admin can't disable an admin, unless the operator added them by `ADMIN_NAME` after the first.
  Such a one can disable anyone but the operator's later admins, and themselves. Disabling an admin
  doesn't disable the members that they added.
