# Settlement survey round checks

An HTTP service that checks leveling field books, flags reference points that appear to have moved,
and keeps each building site's settlement history. A surveyor uploads readings. An engineer previews
a decision, sees every figure that it would change, and approves it. The history is always
recalculated from the raw readings and the approved decisions. So are the alerts, which judge
settlement, rate and tilt against the site's agreed triggers.

## Running it

    stet build
    ADMIN_NAME=ada ADMIN_PASSWORD='a long password' tmp/main

It listens on `HOST` and `PORT` (127.0.0.1:8080), and keeps its data in the folder `DATA` (data/).
Behind a proxy, set `HOSTS` to the names that it's called by.

To shut out an admin, restart it with an `ADMIN_NAME` that hasn't been used. That adds an admin who
can disable all the earlier ones.

## A first round

This needs curl and jq. The admin adds an engineer, who sets up a site:

```sh
api() { curl -s "127.0.0.1:8080$1" ${token:+--oauth2-bearer "$token"} ${2:+--json "$2"}; }
token=$(api /login '{"name":"ada","password":"a long password"}' | jq -r .token)
api /members '{"name":"eve","password":"another long one","role":"engineer"}' | jq .role
token=$(api /login '{"name":"eve","password":"another long one"}' | jq -r .token)

site=/sites/$(api /sites '{"name":"Depot","loop_tolerance_mm":2,"reference_tolerance_mm":1}' | jq -r .id)
api $site/points '{"monitoring":["P"],"references":[
  {"name":"A","height_mm":1000},{"name":"B","height_mm":1200},{"name":"C","height_mm":900}]}' | jq -c .monitoring
```

Upload a round. Its loop closes, but B is 3 mm lower than it should be:

```sh
report=$(api $site/rounds '{"surveyed_at":"2026-11-02T09:00:00Z","loops":[{"start":"A","setups":[
  {"backsight_mm":1200.10,"foresight_mm":1450,"distance_m":50},
  {"backsight_mm":1250.10,"foresight_mm":1500,"distance_m":50,"to":"P"},
  {"backsight_mm":1897.10,"foresight_mm":1200,"distance_m":50,"to":"B"},
  {"backsight_mm":1203.10,"foresight_mm":1500,"distance_m":50,"to":"C"},
  {"backsight_mm":1500.10,"foresight_mm":1400,"distance_m":50,"to":"A"}]}]}')
echo "$report" | jq -c .checks.references  # {"A":"stable","B":"moved","C":"stable"}
```

Retire B, and then accept the round:

```sh
decide() {
  preview=$(api $site/previews "$1")
  echo "$preview" | jq -c .changes  # Each affected figure, before and after.
  api $site/approvals "$(echo "$preview" | jq '{preview: .id}')" | jq .revision
}
decide '{"action":"retire_reference","point":"B"}'
decide "$(echo "$report" | jq '{action: "accept_round", round: .id}')"
api $site/settlement | jq -c .points.P  # P is at 500 mm, and has settled by 0 so far.
```

Set a trigger, and see how the site stands:

```sh
decide '{"action":"set_triggers","settlement_mm":{"amber":10,"red":20}}'
api $site/alerts | jq .level  # "green"
```

## The API

| Route | Who | What |
|-|-|-|
| `POST /login` | anyone | Takes `name` and `password`, and gives a bearer `token` |
| `POST /logout`, `PUT /me/password` | members | The latter takes `old_password` and `new_password` |
| `POST /members`, `GET /members`, `DELETE /members/:member` | admins | Add a `surveyor`, `engineer` or `admin`, list them, or disable one |
| `POST /sites`, `POST /sites/:site/points` | engineers | Add a site, or points to it |
| `PATCH /sites/:site` | engineers | Takes `loop_tolerance_mm`, `reference_tolerance_mm` or both, and gives the site |
| `GET /sites`, `/sites/:site`, `/sites/:site/points` | members | Read those |
| `POST /sites/:site/rounds` | members | Upload a field book, with an optional `note`, and get its checks |
| `GET /sites/:site/rounds`, `…/:round`, `…/:round/field-book` | members | The rounds, one round's checks, or its raw readings |
| `POST /sites/:site/previews` | engineers | Takes a decision, and lists the `changes` by point and the `alert_changes` |
| `POST /sites/:site/approvals` | engineers | Takes a `preview`'s id and an optional `note` |
| `GET /sites/:site/approvals` | members | Who decided what, and when |
| `GET /sites/:site/settlement` | members | Each monitoring point's figures, oldest first |
| `GET /sites/:site/alerts` | members | The `revision`, the `triggers`, the `measures`, and the site's `level`, `unmeasured` and `pending_rounds` |

| A decision's `action` | Its fields | Effect |
|-|-|-|
| `accept_round` | `round`, and optionally `reason` | Puts the round in the history |
| `reject_round` | `round` | Keeps it out for good |
| `retire_reference` | `point`, and optionally `from` | Leaves it out of every round, or those surveyed from that time on |
| `replace_marker` | `point`, `at` | Rounds surveyed from that time on read a new marker |
| `correct_height` | `point`, `height_mm` | Mends a reference's mistyped height, in every round |
| `set_triggers` | Any of `settlement_mm`, `rate_mm_per_30_days`, `tilt_mm_per_m` and `spans` | Replaces all earlier triggers and spans |
| `withdraw` | `revision` | The site stands as if that approval had never been made |

Logging in and changing a password give `role` as a number: 0 for a surveyor, 1 for an engineer, and
2 or more for an admin. It's above 2 for one whom the operator added after the first.

Accepting a round takes a `reason` that isn't blank if its checks have a `moved` or `suspect`
reference, or any loop conflict. Without one the preview gets 409 `needs_reason`, whose message says
what's flagged. A reason is shown wherever its decision is, and like a note has at most 2,000 bytes.

An acceptance, a retirement, a replacement or a set of triggers can be withdrawn, and then decided
again. A withdrawn acceptance leaves its round pending, and the latest triggers that remain count.
Every other decision stays in force, and the old approval stays in the list. An unknown revision gets
404, a withdrawn one 409 `already_withdrawn`, and any other kind of decision 409 `cannot_withdraw`.

New tolerances apply at once to uploads and pending rounds. An accepted or rejected round keeps those
that it was decided under, so no figure or level changes. An acceptance that was previewed under
other tolerances gets 409 `stale_preview`. To put an accepted round under the new ones, as when a
tolerance was mistyped, withdraw its acceptance and accept it again.

A round's `checks` give the `loop_tolerance_mm` and `reference_tolerance_mm` that they used. Each
approval gives the site's two at the moment that it was approved.

A trigger is like `{"amber":10,"red":20}`, with 0 < amber < red ≤ 10,000. A span is like
`{"from":"P","to":"Q","distance_m":6}`. It joins two different monitoring points, is 0.01 to 1,000 m
long, and can't be given twice, even the other way round. Anything else gets 400.

The alerts have a `settlement` and a `rate` for each monitoring point, and a `tilt` for each span.
They're listed red first, then amber, green and null, and within a level by kind and then by names.
The site's `level` is the worst of theirs. It says nothing of the measures that have a trigger but no
value, and `unmeasured` counts those. Nor does it allow for pending rounds, and `pending_rounds`
counts those, whatever their dates or checks. A measure has:
- `kind`, and either `point`, or `from`, `to` and `differential_mm`.
- `value`, `level`, `round` and `surveyed_at`, which like the differential are null without a value.
- `stale`, if the site has an accepted round that was surveyed at least 7 days after the measure's.
- `doubtful`, just if a round that it rests on is in doubt.

A round is *in doubt* if its checks now have a `moved`, `suspect` or `unchecked` reference, or a loop
conflict. So every round on a single reference is in doubt, though it needs no reason.
- A rate rests on its own round, and the one that it's measured from.
- A settlement rests on the first and the last of the rounds that give its point a figure, and on the
  one before and the one after each replacement. Other rounds cancel out, so they don't count.
- A tilt does likewise, among the rounds that give both points a figure, for a replacement of either.

A preview's `alert_changes` has each measure whose level would change, worst new level first, as it
is `before` and `after`. A span that's missing on one side is null there.

Lists of sites, rounds and approvals have `items` and `next`, and take `?from=NEXT&limit=N`. A damaged
page cursor gives the first page. An error has an `error` code, a `message`, and the `field` that's
at fault if there is one.

A site may have 500 points, 50 of them references, 500 spans, and 1,000 rounds that aren't rejected.
A field book may have 50 loops and 2,000 setups. Readings are within ±10 m, and a setup is at most
1 km. A site at all of those limits takes about a second to recalculate, and the server about 500 MB.
If its measures rest on all 1,000 rounds, as in slow/every_round.stet, its alerts take about
4 seconds and a preview 8. At worst, with every round full of conflicts, they take about 10 and 20.

## How it calculates

- **A setup** rises by its backsight less its foresight. `distance_m` is both sights together, and a
  setup without `to` ends on a turning point. Numbers have at most two decimal places.
- **A loop closes** if its error is at most `loop_tolerance_mm` × √(its length in km).
- **Two references agree** if the measured rise between them is within `reference_tolerance_mm` of
  the rise between their known heights. It's measured after loops that differ are averaged. One is
  `stable` if it agrees with a majority, and with every other that does. It's `moved` if it disagrees
  with a stable one, `suspect` if the readings can't say which moved, and `unchecked` if no closed
  loops link it to another.
- **Loops conflict** if they differ about a rise by more than `reference_tolerance_mm`. One
  misreading can bring several entries in `loop_conflicts`, so level the largest again first.
- **In a group of joined loops that has a conflict,** a reference that would be `stable` is
  `suspect`. One that would be `moved` stays so only if it differs from each that would be `stable`
  by more than `reference_tolerance_mm` plus the group's largest conflict, and is otherwise `suspect`.
  That limit allows for one misreading. Several can add up to more, and still have a sound reference
  called `moved`. Nor does it help with a misreading that no other loop contradicts.
- **Heights** are set so that the references in use have their known heights on average.
- **Settlement** is the drop since the point's first accepted height, so sinking is positive.
- **A rate** is the settlement gained since the latest figure of the same marker that's at least
  7 days older, scaled to 30 days. Without such a figure, that round gives no rate. **A rate is an
  average, so a sudden drop after a long gap can stay green.** A drop of 9 mm in three days, after a
  gap of six months, is a rate of 1.48.
- **A tilt** is a span's differential divided by its distance. The differential is 0 in the first
  round that gives both points a figure, and each later one adds how much more `to` sank than `from`.
  A step across either point's replacement adds nothing. If a round ties the two points to different
  references, by loops that aren't joined, a movement between those references shows as tilt.
  A tilt needs both ends in one field book. Separate books give none, even if they have the same time.
- **A level** is `red` if the value, whatever its sign, is at least the red trigger, else `amber` if
  it's at least the amber one, else `green`. The value comes from the latest round that gives one,
  and is first rounded to the hundredth, with a half away from zero. With no trigger or no value,
  the level is null.

## What's proved, and what's tested

The headings are numbered like the rules in NOTES.md. The proofs suppose that each calculation
finishes, and that the store works as it should. Their heights are the calculated ones, which are
only as good as the readings and the references.

**1. Failed loops.** Proved: a loop is said to close exactly when it's within tolerance. A round's
heights and verdicts are what they'd be if the failed loops weren't in the book, and a point has a
height only if a closed loop visits it.

**2. Corrections and heights.** Proved:
- A loop's corrections cancel its error exactly, in whole hundredths of a millimeter, and each is
  less than 0.01 mm from its share by distance.
- Along a closed loop, heights differ by the raw rises plus the corrections that the report shows.
  That's unless the book's loops were found to differ, by even 0.01 mm, and so were averaged.
- A group of joined loops is placed so that its references have their known heights on average, to
  the nearest hundredth. A group with no reference gives no heights.
- The heights in a round's report are the ones that go into the history.
- If two closed loops differ about any rise by more than the reference tolerance, `loop_conflicts`
  has a rise that both measured, with a difference at least that large.

Only tested: the `allowed_mm` that's shown, which loops make up a group, averaging those that
differ, and that `loop_conflicts` lists nothing more than NOTES.md says. So is finding a ring of
three or more loops that doesn't close, and averaging other loops can hide such a ring.

**3. References.** Proved:
- A reference gets a verdict just if a closed loop visits it, and it wasn't retired by the round's
  time. One that was doesn't count toward the heights either.
- Each gets the verdict that the rules above give it, from the references and the listed conflicts of
  its own group of loops. Two that disagree are never both `stable`, and none is `stable` in a group
  that has an entry in `loop_conflicts`.
- None is `moved` unless it disagrees with another, or `suspect` unless it does or its group has a
  conflict.
- If more than half of a group's references agree with one another, none of those is called `moved`.
  If each of the rest disagrees with all of them, and the group has no conflict, each of the rest is.

Only tested: the `reference_pairs` that a report lists. The verdicts also rest on the groups, the
averaging and the rings under 2.

**4. The history.** Proved: a monitoring point has a figure for each accepted round of its site that
gives it a height, and for no other. They're in order of time, and use the retirements, corrected
heights and replacements that are in force. Settlement starts at zero. It's carried over unchanged
across a replacement, and otherwise grows by exactly the drop in height. Only tested: that rounds
with the same time are in the order of upload.

**5. Raw readings.** Proved: no route alters or removes a field book, an approval or a point, or
saves a book that visits a point which its site lacks. None removes a site, or alters it apart from
changing its tolerances. Only tested: that the book that's saved is the one that was sent, and that
it survives crashes and disk failures.

**6. Previews and approvals.** Proved:
- A preview lists every figure that its decision changes, at every point, with the real values before
  and after, and no others.
- Each approval is of a preview that was saved for the same member, the same decision and the site's
  current revision, which is its count of approvals. It keeps the site's tolerances of that moment.
- No figure changes between approvals, whatever is uploaded or added, and however the tolerances
  change.
- After an approval, the figures are those that its preview showed. For an acceptance, that supposes
  that the site has the tolerances that the preview used.

Checked on every write: only an engineer previews or approves, and only an uploaded round is
accepted.

Only tested: that an acceptance is refused if it was previewed under other tolerances, and that a
preview is saved with the decision, the revision and the tolerances that it was worked out from, even
in a race. Only tests stop a new release from changing the calculation, and so the approved figures.

**7. Reasons.** Proved: a pending round that gives heights is refused a preview of its acceptance
just if it has a flagged reference or a loop conflict, and the reason is missing or blank. A preview
shows the reason that it was given, and an approval has its saved preview's. Only tested: the
refusal's code and message, and which refusal comes first.

**8. Withdrawals.** Proved: a site's rounds, references, markers and triggers, and so its figures,
are what its approvals give with the withdrawn ones left out. No other decision is lost. A
withdrawal can be previewed just if it names an acceptance, a retirement, a replacement or a set of
triggers that hasn't been withdrawn. All that's under 5, 6 and 10 holds for withdrawals too. Only
tested: the refusals' codes, and that what was withdrawn can be decided again.

**9. Measures and levels.** Proved:
- Each measure that has a value is listed, with the value, round and level that the rules above give
  it. That's from the latest round that gives it a value, whatever later rounds miss.
- The site's level is the worst of its measures' levels.
- Triggers can be previewed just if each span joins two different monitoring points of the site, and
  is given once. The bounds on their numbers are checked as they're read.

Only tested: that a tilt's `from` and `to` are shown the right way round, so that its sign says
which end sank more. So are its `differential_mm`, the order of the list, that measures with no
value are in it, `stale`, `unmeasured` and `pending_rounds`.

**10. Changes of level.** Proved:
- A preview lists every measure whose level its decision changes, with the real values and levels
  before and after, and no others.
- No level changes between approvals, and after one the levels are those that its preview showed.

The conditions and gaps under 6 and 9 apply here too. The order of `alert_changes` is only tested.

**11. Tilt.** Proved: if two points' heights drop alike between every two rounds that read both on
the same markers, their span has no value or a tilt of zero. That holds whichever rounds miss either
point, and whenever its markers were replaced. But two points that really sink together can get
heights that don't, if their loops aren't joined and a reference moves.

**12. Tolerances.** Proved: a pending round is checked against the tolerances that its site shows,
including in a preview of its acceptance. An accepted or rejected round is checked against those that
the site had when that decision was approved.

**13. Changing them.** Proved: a change sets the tolerances that were sent, and leaves the rest of
that site and every other as it was. One that has neither tolerance or names an unknown site is
refused, and alters nothing. The bounds are checked as the body is read, before anything is altered.
Checked on every write: only an engineer alters a site. Only tested: the refusals' statuses and
fields, and that a crash or a disk failure changes both tolerances or neither.

**14. Doubt.** Proved: in the alerts, and on each side of a preview's `alert_changes`, a measure is
`doubtful` just if a round that it rests on is in doubt, by the rules above. That goes by the checks
that the round's report shows, or would show after the approval, so the gaps under 2 and 3 apply.
Only tested: that a measure which isn't doubtful owes nothing to a reference that was seen to move or
was read alone. References that move together aren't noticed.

**15. The tolerances that are shown.** Proved: a round's checks show the two that its loops and
references were judged by, which are those under 12. An approval shows the two that its site had when
it was approved, whatever they've been changed to since. Only tested: that each route shows an
approval with its own site's.

**The rest is only tested,** such as that each route sends what was calculated, the other
permissions, the limits, and freedom from overflow. The tests compare the service with four plain
models:
- One point's true heights.
- A round's checks, on random books with errors and with failed, joined and conflicting loops.
- Whole sites, through the server, with every kind of decision and changes of tolerances.
- Those sites' alerts.
