# Reviews

The owner has settled every question below. README.md and NOTES.md say what holds now.

## 2027-01-08, at 1abf082

**No bug found.** All of this was tried on the built server:
- README.md's first round. Odd bodies for `PATCH /sites/:site` and for decisions, odd dates, names,
  reasons and page cursors, and ids from another site.
- Strangers, wrong roles, disabled members, a replaced admin, and repeats with an `Idempotency-Key`.
- Four callers uploading, approving and changing tolerances at once, ended by `kill -9`. Every
  acknowledged upload was kept, and the approved previews added up to just the history.
- Data that was cut short, damaged, missing or in use by another server, with each of which it
  refused to start. Data behind a link worked.
- Books of 2,000 setups with up to 1,080 conflicts, which took 20 ms each.
- A site with 500 points, 500 spans and 1,000 accepted rounds of the largest size. Reads took under
  1 s and previews under 2 s. Twelve at once took 5.5 s, and the server peaked at 1.1 GB. Its
  history and alerts were the same after new tolerances and a restart.

### For the owner to decide
The program follows README.md and NOTES.md in each of these, but a user could be misled. The first
three matter most. Each site has references A 1000, B 1200 and C 900, loop tolerance 2, reference
tolerance 1, and a span of 6 m from P to Q. Its amber and red triggers are 10 and 20 for
settlement, 3 and 6 for rate, and 1 and 2 for tilt. A loop is written as the heights that its
readings give, in mm. Unless a case says otherwise, day 0 is (A 1000, P 500, Q 600, B 1200, C 900),
and each round is accepted.

1. **A reference that's known to have moved is trusted when it's read alone.** Day 30 is (A 1000,
   P 470, Q 570, B 1170, C 900). B is `moved`, and the settlements are 20.00, red and doubtful. Day
   60 is (P 470, Q 570, B 1170). B is now `unchecked`, so no reason is needed, and the settlements
   are 0.00, green and not doubtful, though both points sank 30 mm. Only the rates, of -20.00, are
   red. With no round to flag B, a building that sinks 25 mm with it is green throughout. Should a
   round that rests on one reference be doubtful, at least if an earlier round flagged it?
2. **Loosening a tolerance for a moment avoids the reason, and leaves no record.** Upload day 30 as
   (A 1000, P 497, Q 597, B 1191, C 900), in which B is `moved`. Set the reference tolerance to 10,
   accept the round with no reason, and set it back to 1. The round shows B as `stable` for good,
   and 3 mm of settlement reads as 0.00 and not doubtful. No answer shows that the tolerance was
   ever 10, or who changed it. Should changes be listed, and a report show the tolerances that it
   used?
3. **A doubtful baseline doesn't make a measure doubtful.** Day 0 has B 1209, and is accepted with a
   reason. Day 30 is (A 1000, P 497, Q 597, B 1200, C 900). Both points sank 3 mm, an amber rate,
   but every measure is 0.00, green and not doubtful. Should `doubtful` cover the earlier round that
   a value is measured from?
4. **A replacement hides sinking, with no flag.** Replace P's marker on day 29, and read P 475 on
   day 30. Its settlement and the tilt are 0.00 and green. If Q sinks 15 mm across P's replacement,
   the tilt is 0.00 too, and neither stale nor doubtful. The rule is settled, but should a measure
   say that it has such a gap?
5. **The order of a book's loops can hide a ring that doesn't close.** Upload (A 1000, P 501),
   (P 500, B 1199.5), (A 1000, B 1199.1) and (A 1000, C 900). The ring is 1.40 out, and all three
   references are `suspect`. Add (A 1000, P 500) as the last loop, and that stays so. Add it as the
   first, and there's no conflict and all three are `stable`. Should rule 3 cover this?
6. **A weekly survey that's a little early gives no rate.** Read P 491 and Q 591 a quarter of an
   hour short of day 7. That's about 39 mm in 30 days, but both rates are null and the site is
   green. Should there be some hours of slack?
7. **A sound reference can be called `moved`.** That happens to A if B and C both sink 5 mm, and to
   B in (A 1000, P 500, C 900) and (P 500, B 1192), if that's a misreading which no loop
   contradicts. The readings can't tell, so an engineer could retire the good one.
8. **Loops that aren't joined can show a false tilt.** Day 0 is (A 1000, P 500) and (B 1200, Q 600),
   and day 30 is the same with B 1188. Neither point moved, but the tilt is -2.00, red and not
   doubtful. The last ticket keeps this. Should such a tilt be marked doubtful?

Smaller things: `PUT /me/password` gives `role` as a number, where the other routes give its name.
And an admin can add a member whose name looks like another's, such as "eve" with a Cyrillic first
letter.

### What's called proved
With these three slips made in a scratch copy, all 186 claims were still proved. README.md now calls
each only tested.
- `Preview.suits` let an acceptance through when just one tolerance had changed since its preview.
  The store's rule and the route share that function, and it has no claim.
- `Finding.across` swapped a tilt's `from` and `to`, so that its sign named the wrong end.
- `LoopCheck.new` showed the site's tolerance as `allowed_mm`, whatever the loop's length.

## 2027-01-08, at f560dca

**No bug found.** This looked where the review above didn't, on the built server:
- Random sites made by four earlier releases, upgraded one release at a time and in one jump. No
  figure, level, approval or book changed, and previews from before an upgrade gave the figures that
  they had shown. The previous release refused data that had new tolerances, and left it intact.
- 300 sites built from known heights, with joined and failed loops, a reference that sank, and
  rounds accepted out of order. Every verdict, height, settlement, rate and tilt was right.
- The most extreme readings and heights, across 30 new markers. Nothing overflowed.
- Numbers with exponents or extra zeros, repeated and misspelled fields, broken Unicode, leap
  seconds, and years before 1. Each was read rightly or got 400.
- Uploads past a limit on file size or on memory, which got 507, and a data folder replaced while in
  use, which got 503. No acknowledged upload was lost to those limits or to SIGTERM while busy, and
  a copy made during uploads opened with all the earlier ones.
- A site with 5,500 approvals, read in pages. The largest book sent again under its
  `Idempotency-Key` after `kill -9`, which was saved once.
- 1,000 accepted rounds of 450 points within one week, the worst case for finding a rate. A preview
  of 94 MB took about 1 s, even with `STET_MEMORY=512M`. Eight at once held up no other caller.
- Sessions after a logout or a new password, and an `ADMIN_NAME` that's already a surveyor's.

### For the owner to decide
These follow README.md and NOTES.md too. They go on from the list above, with the same site, triggers
and day 0. The first two matter most.

9. **A survey that's split between two books gives no tilt.** On day 0, upload (A 1000, P 500,
   B 1200, C 900) and (A 1000, Q 600, B 1200, C 900) as two rounds with the same `surveyed_at`, as
   two crews might. Do the same on day 180, with P 504 and Q 591. That's a red tilt of 2.17, but the
   tilt is null, neither stale nor doubtful, and the site is green. Should rounds of the same time
   count as one, or the site's level say that a span has never been measured?
10. **A sudden drop after a long gap gives a green rate.** Day 180 is the same as day 0, and day 183
    has P 491 and Q 591. That's 9 mm in three days, but it's spread over 183, so both rates are 1.48
    and the site is green. Should a drop that alone exceeds the rate's trigger raise the level?
11. **A change of route can raise a rate's level, or hide it.** Day 0 is (A 1000, P 500, Q 600,
    B 1201), and day 7 is (A 1000, P 500, Q 600, C 899). Every reference is `stable` and neither
    point moved against A, but both rates are -4.29, amber. With P 499 and Q 599 on day 7, an amber
    rate shows as 0.00, green. Should a measure say that its rounds rest on different references?
12. **The alerts don't show that they're out of date.** Accept day 0 and an unchanged day 30, and
    upload day 60 with P 475 and Q 575, but leave it pending. Years later the site is still green,
    and no measure is stale. Should the alerts count pending rounds, or go stale by the clock?
13. **An admin who has been shut out can keep a way in.** The admin adds an engineer and keeps the
    password. After a new admin disables them, that account can still clear a site's triggers.
    `GET /members` doesn't say who added a member, or whether they changed their first password.
    Should it?
14. **Daily surveys fill a site in under three years.** With 1,000 rounds accepted, the next upload
    gets 409 `site_full`. The only ways on are to withdraw and reject old rounds, or to set up a new
    site, whose settlement starts again at zero. Is that enough for a job that runs for years?
