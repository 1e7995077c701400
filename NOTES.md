# Notes

## Open questions
- **May a round be accepted while a reference is flagged?** Here it may. A flag is advice, and the
  reference counts toward the heights until an engineer retires it.
- **What about sinking between a marker's last reading and its replacement's first?** Nothing
  measured it, so it counts as zero. That can understate the settlement.
- **Is the service for one firm?** Here it is: every member sees every site.

## Rules that must always hold
1. A loop outside its tolerance contributes no heights.
2. The corrections in an accepted loop cancel its error exactly, in whole hundredths of a
   millimeter, and are spread by distance.
3. Two references that disagree are never both called stable.
4. Replacing a damaged marker preserves its accumulated settlement.
5. Raw readings are never altered or lost.
6. No settlement figure changes until an engineer has previewed that very change and approved it.
