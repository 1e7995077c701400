# Settlement survey round checks

This is an HTTP service for a firm that tracks whether buildings are sinking. A surveyor measures
the heights of marked points on a building, and uploads the readings. The service checks them, and
flags any supposedly stable point that seems to have moved. An engineer then sees what the readings
would change, and approves them. The service keeps each point's history, and says when a building
has sunk or tilted past the limits that were agreed for it.

## The words it uses

- A **site** is one building, with its marked points.
- A **monitoring point** is on the building. Its **marker** is the stud that's measured, and can be
  replaced if it's damaged.
- A **reference** is a point off the building, whose height is known and is supposed to stay put.
- A **setup** is one position of the surveyor's level. From there the surveyor reads a staff at the
  last point, which is the *backsight*, and at the next, which is the *foresight*. The ground rises
  by the first less the second.
- A **loop** is a chain of setups that ends where it began, so its rises should add up to zero. It
  **closes** if its error is within the site's **tolerance**.
- A **round** is one survey of a site, and its **field book** holds that survey's loops. A round is
  *pending* until an engineer accepts or rejects it.
- A point's **settlement** is how far it has sunk. A **figure** is its height and settlement in one
  round, and the **history** is all of a site's figures.
- A **measure** is a point's latest settlement or rate of sinking, or the tilt along a **span**
  between two points. A site's **triggers** give each measure a **level** of green, amber or red.
- A **decision** is an engineer's choice, such as to accept a round. Its **preview** shows what it
  would change, and its **approval** puts it in force and takes the site to its next **revision**.

## Running it

    stet build
    ADMIN_NAME=ada ADMIN_PASSWORD='a long password' tmp/main

It listens on `HOST` and `PORT` (127.0.0.1:8080), and keeps its data in the folder `DATA` (data/).
Behind a proxy, set `HOSTS` to the names that it's called by.

To shut out an admin, restart it with an `ADMIN_NAME` that hasn't been used. That adds an admin who
can disable all the earlier ones.

## Watching a point settle

Run this in a second terminal, with bash, curl and jq. The admin adds an engineer, who sets up a site
with three references and the monitoring point P:

```sh
api() { curl -s "127.0.0.1:8080$1" ${token:+--oauth2-bearer "$token"} ${2:+--json "$2"}; }
token=$(api /login '{"name":"ada","password":"a long password"}' | jq -r .token)
api /members '{"name":"eve","password":"another long one","role":"engineer"}' | jq .role
# "engineer"
token=$(api /login '{"name":"eve","password":"another long one"}' | jq -r .token)

site=/sites/$(api /sites '{"name":"Depot","loop_tolerance_mm":2,"reference_tolerance_mm":1}' | jq -r .id)
api $site/points '{"monitoring":["P"],"references":[
  {"name":"A","height_mm":1000},{"name":"B","height_mm":1200},{"name":"C","height_mm":900}]}' | jq -c .monitoring
# [{"name":"P","replaced_at":[]}]
```

Every decision is previewed and then approved. The first one sets triggers for settlement and rate:

```sh
preview() { api $site/previews "$1"; }
approve() { api $site/approvals "$(echo "$1" | jq '{preview: .id}')" | jq .revision; }
approve "$(preview '{"action":"set_triggers",
  "settlement_mm":{"amber":10,"red":20},"rate_mm_per_30_days":{"amber":3,"red":6}}')"
# 1
```

Upload the first round, which is one loop from A through P, B and C. It's 0.5 mm out, which is within
tolerance, so the error is spread over its five setups. Accept it, and P starts at 500 mm:

```sh
october=$(api $site/rounds '{"surveyed_at":"2026-10-03T09:00:00Z","loops":[{"start":"A","setups":[
  {"backsight_mm":1200.10,"foresight_mm":1450,"distance_m":50},
  {"backsight_mm":1250.10,"foresight_mm":1500,"distance_m":50,"to":"P"},
  {"backsight_mm":1900.10,"foresight_mm":1200,"distance_m":50,"to":"B"},
  {"backsight_mm":1200.10,"foresight_mm":1500,"distance_m":50,"to":"C"},
  {"backsight_mm":1500.10,"foresight_mm":1400,"distance_m":50,"to":"A"}]}]}')
echo "$october" | jq -c '.checks | [.loops[0].closes, .loops[0].misclosure_mm, .heights_mm.P]'
# [true,0.5,500]
acceptance() { echo "$1" | jq '{action: "accept_round", round: .id}'; }
approve "$(preview "$(acceptance "$october")")"
# 2
```

Thirty days later P has sunk by 4 mm. The reference B has sunk by 3 mm too, and the checks flag it:

```sh
november=$(api $site/rounds '{"surveyed_at":"2026-11-02T09:00:00Z","loops":[{"start":"A","setups":[
  {"backsight_mm":1200.10,"foresight_mm":1450,"distance_m":50},
  {"backsight_mm":1250.10,"foresight_mm":1504,"distance_m":50,"to":"P"},
  {"backsight_mm":1901.10,"foresight_mm":1200,"distance_m":50,"to":"B"},
  {"backsight_mm":1203.10,"foresight_mm":1500,"distance_m":50,"to":"C"},
  {"backsight_mm":1500.10,"foresight_mm":1400,"distance_m":50,"to":"A"}]}]}')
echo "$november" | jq -c .checks.references
# {"A":"stable","B":"moved","C":"stable"}
```

Retire B, so that heights no longer rest on it. Then preview accepting the round, and approve that:

```sh
approve "$(preview '{"action":"retire_reference","point":"B"}')"
# 3
shown=$(preview "$(acceptance "$november")")
echo "$shown" | jq -c '.changes.P[] | {before, after}'
# {"before":null,"after":{"marker":1,"height_mm":496,"settlement_mm":4}}
approve "$shown"
# 4
```

The history now shows P settling. Four millimeters in all is green, but four in 30 days is amber:

```sh
api $site/settlement | jq -c '[.points.P[].settlement_mm]'
# [0,4]
api $site/alerts | jq -c '.level, (.measures[] | [.kind, .value, .level])'
# "amber"
# ["rate",4,"amber"]
# ["settlement",4,"green"]
```

The service sends millimeters with two decimal places, which some versions of jq print too.

## The API

| Route | Who | What |
|-|-|-|
| `POST /login` | anyone | Takes `name` and `password`, and gives a bearer `token` |
| `GET /healthz` | anyone | Gives 200 while the service is up |
| `POST /logout`, `PUT /me/password` | members | The latter takes `old_password` and `new_password` |
| `POST /members`, `GET /members`, `DELETE /members/:member` | admins | Add a `surveyor`, `engineer` or `admin`, list them, or disable one |
| `POST /sites`, `POST /sites/:site/points` | engineers | Add a site, or points to it |
| `PATCH /sites/:site` | engineers | Takes `loop_tolerance_mm`, `reference_tolerance_mm` or both, and gives the site |
| `GET /sites`, `/sites/:site`, `/sites/:site/points` | members | Read those |
| `POST /sites/:site/rounds` | members | Upload a field book, with an optional `note`, and get its checks |
| `GET /sites/:site/rounds`, `…/:round`, `…/:round/field-book` | members | The rounds, one round's checks, or its raw readings |
| `POST /sites/:site/previews` | engineers | Takes a decision, and lists the `changes` by point and the `alert_changes` |
| `POST /sites/:site/approvals` | engineers | Takes a `preview`'s id and an optional `note` |
| `GET /sites/:site/approvals` | members | Who decided what, and when |
| `GET /sites/:site/settlement` | members | Each monitoring point's figures, oldest first |
| `GET /sites/:site/alerts` | members | The `revision`, the `triggers`, the `measures`, and the site's `level`, `unmeasured` and `pending_rounds` |

### Roles, lists and errors

Logging in and changing a password give `role` as a number: 0 for a surveyor, 1 for an engineer, and
2 or more for an admin. It's above 2 for one whom the operator added after the first.

Lists of sites, rounds and approvals have `items` and `next`, and take `?from=NEXT&limit=N`. A damaged
page cursor gives the first page. An error has an `error` code, a `message`, and the `field` that's
at fault if there is one.

### Decisions

| A decision's `action` | Its fields | Effect |
|-|-|-|
| `accept_round` | `round`, and optionally `reason` | Puts the round in the history |
| `reject_round` | `round` | Keeps it out for good |
| `retire_reference` | `point`, and optionally `from` | Leaves it out of every round, or those surveyed from that time on |
| `replace_marker` | `point`, `at` | Rounds surveyed from that time on read a new marker |
| `correct_height` | `point`, `height_mm` | Mends a reference's mistyped height, in every round |
| `set_triggers` | Any of `settlement_mm`, `rate_mm_per_30_days`, `tilt_mm_per_m` and `spans` | Replaces all earlier triggers and spans |
| `withdraw` | `revision` | The site stands as if that approval had never been made |

Only the engineer who made a preview can approve it. Any approval makes the site's other previews
stale, and they then get 409 `stale_preview`.

### Reasons

Accepting a round takes a `reason` that isn't blank if its checks have a `moved` or `suspect`
reference, or any loop conflict. Without one the preview gets 409 `needs_reason`, whose message says
what's flagged. A reason is shown wherever its decision is.

### Withdrawals

An acceptance, a retirement, a replacement or a set of triggers can be withdrawn, and then decided
again. A withdrawn acceptance leaves its round pending, and the latest triggers that remain count.
Every other decision stays in force, and the old approval stays in the list. An unknown revision gets
404, a withdrawn one 409 `already_withdrawn`, and any other kind of decision 409 `cannot_withdraw`.

### Tolerances

New tolerances apply at once to uploads and pending rounds. An accepted or rejected round keeps those
that it was decided under, so no figure or level changes. To put an accepted round under the new
ones, as when a tolerance was mistyped, withdraw its acceptance and accept it again.

A preview of an acceptance gets 409 `stale_preview` while the site's tolerances differ from those that
it used. Other previews outlast a change of tolerances.

A round's `checks` give the `loop_tolerance_mm` and `reference_tolerance_mm` that they used. Each
approval gives the site's two at the moment that it was approved.

### Triggers and spans

A trigger is like `{"amber":10,"red":20}`, with 0 < amber < red ≤ 10,000. A span is like
`{"from":"P","to":"Q","distance_m":6}`. It joins two different monitoring points, is 0.01 to 1,000 m
long, and can't be given twice, even the other way round. Anything else gets 400.

### Alerts

The alerts have a `settlement` and a `rate` for each monitoring point, and a `tilt` for each span.
They're listed red first, then amber, green and null, and within a level by kind and then by names.
A measure has:
- `kind`, and either `point`, or `from`, `to` and `differential_mm`.
- `value`, `level`, `round` and `surveyed_at`, which like the differential are null without a value.
- `stale`, if the site has an accepted round that was surveyed at least 7 days after the measure's.
- `doubtful`, just if a round that it rests on is in doubt.

The site's `level` is the worst of its measures'. It says nothing of the measures that have a trigger
but no value, and `unmeasured` counts those. Nor does it allow for pending rounds, and
`pending_rounds` counts those, whatever their dates or checks.

A preview's `alert_changes` has each measure whose level would change, worst new level first, as it
is `before` and `after`. A span that's missing on one side is null there.

### Doubt

A round is *in doubt* if its checks now have a `moved`, `suspect` or `unchecked` reference, or a loop
conflict. **So every round on a single reference is in doubt,** though it needs no reason.
- A rate rests on its own round, and the one that it's measured from.
- A settlement rests on the first and the last of the rounds that give its point a figure, and on the
  one before and the one after each replacement. Other rounds cancel out, so they don't count.
- A tilt does likewise, among the rounds that give both points a figure, for a replacement of either.

### Limits

- A site may have 500 points, 50 of them references, and 500 spans.
- It may have 1,000 rounds that are pending or accepted. Daily surveys fill it in under three years,
  and a new site's settlement starts again at zero.
- A field book may have 50 loops and 2,000 setups. Readings are within ±10 m, and a setup is at most
  1 km.
- Every measurement has at most two decimal places.
- A tolerance is above 0 and at most 100 mm, and a known height is within 10 km of the datum.
- A survey, a retirement or a replacement can't be dated more than an hour ahead.
- A point's name is 1 to 32 ASCII letters, digits, hyphens, underscores or dots, and case matters.
- A site's name has 1 to 200 bytes, and a note or a reason has at most 2,000.
- A password has at least 8 characters and at most 4,096 bytes, and can't be a common one.
- A page has 50 items, unless its `limit` asks for another number from 1 to 200.
- A field book or a decision may be 1 MiB of JSON, and any other body 64 KiB.

A site at all of those limits takes about a second to recalculate, and the server about 500 MB. If
its measures rest on all 1,000 rounds, as in slow/every_round.stet, its alerts take about 4 seconds
and a preview 8. At worst, with every round full of conflicts, they take about 10 and 20.

## How it calculates

The history and the alerts are never stored. They're recalculated each time, from the raw readings
and the approved decisions.

### A round's checks

- **A setup's** `distance_m` is both sights together. One without `to` ends on an unmarked turning
  point.
- **A loop closes** if its error is at most `loop_tolerance_mm` × √(its length in km). Closed loops
  that share points are joined into a group.
- **Two references agree** if the measured rise between them is within `reference_tolerance_mm` of
  the rise between their known heights. It's measured after loops that differ are averaged. One is
  `stable` if it agrees with a majority, and with every other that does. It's `moved` if it disagrees
  with a stable one, `suspect` if the readings can't say which moved, and `unchecked` if no closed
  loops link it to another.
- **Loops conflict** if they differ about a rise by more than `reference_tolerance_mm`. One
  misreading can bring several entries in `loop_conflicts`, so level the largest again first.
- **In a group of joined loops that has a conflict,** a reference that would be `stable` is
  `suspect`. One that would be `moved` stays so only if it differs from each that would be `stable`
  by more than `reference_tolerance_mm` plus the group's largest conflict, and is otherwise `suspect`.
  That limit allows for one misreading. Several can add up to more, and still have a sound reference
  called `moved`. Nor does it help with a misreading that no other loop contradicts.
- **Heights** are set so that a group's references have their known heights on average. Retired
  references don't count, and a group with none in use gives no heights.

### The measures

- **Settlement** is the drop since the point's first accepted height, so sinking is positive.
- **A rate** is the settlement gained since the latest figure of the same marker that's at least
  7 days older, scaled to 30 days. Without such a figure, that round gives no rate. **A rate is an
  average, so a sudden drop after a long gap can stay green.** A drop of 9 mm in three days, after a
  gap of six months, is a rate of 1.48.
- **A tilt** is a span's differential divided by its distance. The differential is 0 in the first
  round that gives both points a figure, and each later one adds how much more `to` sank than `from`.
  A step across either point's replacement adds nothing. If a round ties the two points to different
  references, by loops that aren't joined, a movement between those references shows as tilt.
  **A tilt needs both ends in one field book.** Separate books give none, even if they have the same
  time.
- **A level** is `red` if the value, whatever its sign, is at least the red trigger, else `amber` if
  it's at least the amber one, else `green`. The value comes from the latest round that gives one,
  and is first rounded to the hundredth, with a half away from zero. With no trigger or no value,
  the level is null.

## What's proved, and what's tested

What's *proved* holds for every input, and `stet prove` checks that. What's *only tested* held for the
inputs that `stet test` tries. The proofs suppose that each calculation finishes, and that the store
works as it should. Their heights are the calculated ones, which are only as good as the readings and
the references.

### Loops and heights

These are proved:
- A loop is said to close exactly when it's within tolerance. A round's heights and verdicts are what
  they'd be if the failed loops weren't in the book, and a point has a height only if a closed loop
  visits it.
- A loop's corrections cancel its error exactly, in whole hundredths of a millimeter, and each is
  less than 0.01 mm from its share by distance.
- Along a closed loop, heights differ by the raw rises plus the corrections that the report shows.
  That's unless the book's loops were found to differ, by even 0.01 mm, and so were averaged.
- A group of joined loops is placed so that its references have their known heights on average, to
  the nearest hundredth. A group with no reference gives no heights.
- The heights in a round's report are the ones that go into the history.
- If two closed loops differ about any rise by more than the reference tolerance, `loop_conflicts`
  has a rise that both measured, with a difference at least that large.

Only tests cover the `allowed_mm` that's shown, which loops make up a group, averaging those that
differ, and that `loop_conflicts` lists nothing more than NOTES.md says. The same goes for finding a
ring of three or more loops that doesn't close, and averaging other loops can hide such a ring.

### References

These are proved:
- A reference gets a verdict just if a closed loop visits it, and it wasn't retired by the round's
  time. One that was doesn't count toward the heights either.
- Each gets the verdict that the rules above give it, from the references and the listed conflicts of
  its own group of loops. Two that disagree are never both `stable`, and none is `stable` in a group
  that has an entry in `loop_conflicts`.
- None is `moved` unless it disagrees with another, or `suspect` unless it does or its group has a
  conflict.
- If more than half of a group's references agree with one another, none of those is called `moved`.
  If each of the rest disagrees with all of them, and the group has no conflict, each of the rest is.

The `reference_pairs` that a report lists are only tested. The verdicts also rest on the groups, the
averaging and the rings, which are only tested too.

### Stored readings and the history

These are proved:
- No route alters or removes a field book, an approval or a point, or saves a book that visits a
  point which its site lacks. None removes a site, or alters it apart from changing its tolerances.
- A monitoring point has a figure for each accepted round of its site that gives it a height, and for
  no other. They're in order of time, and use the retirements, corrected heights and replacements
  that are in force.
- Settlement starts at zero. It's carried over unchanged across a replacement, and otherwise grows by
  exactly the drop in height.

It's only tested that the book that's saved is the one that was sent, that it survives crashes and
disk failures, and that rounds with the same time are in the order of upload.

### Measures, levels and doubt

These are proved:
- Each measure that has a value is listed, with the value, round and level that the rules above give
  it. That's from the latest round that gives it a value, whatever later rounds miss.
- The site's level is the worst of its measures' levels.
- If two points' heights drop alike between every two rounds that read both on the same markers,
  their span has no value or a tilt of zero. That holds whichever rounds miss either point, and
  whenever its markers were replaced. But two points that really sink together can get heights that
  don't, if their loops aren't joined and a reference moves.
- In the alerts, and on each side of a preview's `alert_changes`, a measure is `doubtful` just if a
  round that it rests on is in doubt. That goes by the checks that the round's report shows, or would
  show after the approval, so the gaps under loops and references apply.

It's only tested that a tilt's `from` and `to` are shown the right way round, so that its sign says
which end sank more. So are its `differential_mm`, the order of the list, that measures with no value
are in it, `stale`, `unmeasured` and `pending_rounds`. It's also only tested that a measure which
isn't doubtful owes nothing to a reference that was seen to move or was read alone. References that
move together aren't noticed.

### Previews and approvals

These are proved:
- A preview lists every figure and every measure's level that its decision changes, with the real
  values before and after, and no others. The gaps under measures apply here too.
- Each approval is of a preview that was saved for the same member, the same decision and the site's
  current revision, which is its count of approvals.
- No figure or level changes between approvals, whatever is uploaded or added, and however the
  tolerances change.
- After an approval, the figures and levels are those that its preview showed. For an acceptance,
  that supposes that the site has the tolerances that the preview used.

Every write is checked to see that only an engineer previews or approves, and that only an uploaded
round is accepted.

It's only tested that an acceptance is refused if it was previewed under other tolerances, and that a
preview is saved with the decision, the revision and the tolerances that it was worked out from, even
in a race. So is the order of `alert_changes`. Only tests stop a new release from changing the
calculation, and so the approved figures and levels.

### Reasons, withdrawals and triggers

These are proved:
- A pending round that gives heights is refused a preview of its acceptance just if it has a flagged
  reference or a loop conflict, and the reason is missing or blank. A preview shows the reason that it
  was given, and an approval has its saved preview's.
- A withdrawal can be previewed just if it names an acceptance, a retirement, a replacement or a set
  of triggers that hasn't been withdrawn.
- A site's rounds, references, markers and triggers, and so its figures, are what its approvals give
  with the withdrawn ones left out. No other decision is lost. All that's said above of stored
  readings, previews and approvals holds for withdrawals too.
- Triggers can be previewed just if each span joins two different monitoring points of the site, and
  is given once. The bounds on their numbers are checked as they're read.

Only tests cover the refusals' codes and messages, which refusal comes first, and that what was
withdrawn can be decided again.

### Tolerances

These are proved:
- A pending round is checked against the tolerances that its site shows, including in a preview of
  its acceptance. An accepted or rejected round is checked against those that the site had when that
  decision was approved.
- A round's checks show the two that its loops and references were judged by.
- An approval keeps and shows the two that its site had when it was approved, whatever they've been
  changed to since.
- A change sets the tolerances that were sent, and leaves the rest of that site and every other as it
  was. One that has neither tolerance or names an unknown site is refused, and alters nothing.

The bounds are checked as the body is read, before anything is altered, and every write is checked to
see that only an engineer alters a site.

Only tests cover the refusals' statuses and fields, that a crash or a disk failure changes both
tolerances or neither, and that each route shows an approval with its own site's.

### Everything else

The rest is only tested, such as that each route sends what was calculated, the other permissions,
the limits, freedom from overflow, and that an earlier release's data reads as it did. The tests
compare the service with four plain models:
- One follows a single point's true heights.
- One checks a round, on random books with errors and with failed, joined and conflicting loops.
- One follows whole sites through the server, with every kind of decision and changes of tolerances.
- One works out those sites' alerts.
