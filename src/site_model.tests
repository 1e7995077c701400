// A plain model of a whole site, with every kind of decision. It keeps only what was sent, and
// works out the rest by round_model.tests each time that it's asked.
import json { Json }
import random { Rng }
import ./decision {
  Acceptance, Decision, HeightCorrection, Replacement, Retirement, RoundChoice, Withdrawal,
}
import ./field_book { FieldBook }
import ./point_model { Figure }
import ./round_model { Limits, Report }
import ./triggers { Span }
import ./units { Mm }

// `decided_under` is what the site's limits were when the round was last accepted or rejected.
pub data Upload { id: Text, book: FieldBook, decided_under: Limits? = none }

pub data Approval is Json { decision: Decision, loop_tolerance_mm: Mm, reference_tolerance_mm: Mm }

// It starts as `set_up_site` leaves a site. A monitoring point's height is only for making up
// books.
pub data SiteModel {
  path: Text,
  references: Map<Text, Mm> = Map.of_pairs([("A", Mm(1000)), ("B", Mm(1200)), ("C", Mm(900))]),
  monitoring: Map<Text, Mm> = Map.of_pairs([("P", Mm(500)), ("Q", Mm(600))]),
  limits: Limits = Limits {},
  uploads: List<Upload> = [],
  approved: List<Approval> = [],
  in_force: Map<Int, Decision> = Map(),  // by revision
}

pub fn SiteModel.approve(edit self, decision: Decision) {
  @approved.push(Approval {
    decision,
    loop_tolerance_mm: Mm.units(@limits.closure),
    reference_tolerance_mm: Mm.units(@limits.agreement),
  })

  for edit upload in @uploads {
    if accepts(decision, upload.id) or decision == :reject_round(RoundChoice { round: upload.id }) {
      upload.decided_under = @limits
    }
  }

  if decision is :withdraw(withdrawal) {
    @in_force.retain((revision, _) => revision != withdrawal.revision)
  } else {
    @in_force[@approved.size] = decision
  }
}

fn accepts(decision: Decision, round: Str) -> Bool {
  decision is :accept_round(acceptance) and acceptance.round == round
}

pub fn SiteModel.status(self, round: Str) -> Text {
  if @in_force.any((_, decision) => accepts(decision, round)) { return "accepted" }
  if @in_force.values().has(:reject_round(RoundChoice { round })) { "rejected" } else { "pending" }
}

// Whether the reference is left out at this time, or with none, at all times.
fn SiteModel.is_retired(self, name: Str, at: Moment?) -> Bool {
  @in_force.any((_, decision) => {
    :retire_reference(Retirement { point, from }) = decision else return false
    point == name and (from is not some(first) or (at is some(time) and first <= time))
  })
}

pub fn SiteModel.report(self, upload: Upload) -> Report {
  var known = copy @references
  for _, decision in @in_force {
    if decision is :correct_height(correction) { known[correction.point] = correction.height_mm }
  }

  known.retain((name, _) => not @is_retired(name, upload.book.surveyed_at))
  if @status(upload.id) == "pending" { return Report(upload.book.loops, known, @limits) }
  Report(upload.book.loops, known, upload.decided_under else panic("the round was decided"))
}

fn SiteModel.is_routine(self, upload: Upload) -> Bool {
  report = @report(upload)
  report.loop_conflicts.is_empty()
    and report.references.all((_, verdict) => verdict == "stable" or verdict == "unchecked")
}

pub fn SiteModel.is_in_doubt(self, upload: Upload) -> Bool {
  not @is_routine(upload) or @report(upload).references.values().has("unchecked")
}

// The code of the error that a preview of this should get.
pub fn SiteModel.refusal(self, decision: Decision) -> Text? {
  match decision {
    :accept_round(Acceptance { round, .. }) | :reject_round(RoundChoice { round }) => {
      upload = @uploads.first_where(it => it.id == round) else return "not_found"
      if @status(upload.id) != "pending" { return "already_decided" }
      :accept_round(Acceptance { reason, .. }) = decision else return none
      if @report(upload).heights_mm.is_empty() { return "no_heights" }
      if not @is_routine(upload) and (reason else "").trim() == "" { return "needs_reason" }
    }
    :retire_reference(Retirement { point, from }) => {
      if not @references.has(point) { return "not_found" }
      if @is_retired(point, from) { return "already_retired" }
      in_use = @references.keys().filter(name => not @is_retired(name, day(day_count)))
      if in_use == [point] { return "last_reference" }
    }
    :replace_marker(Replacement { point, .. }) => {
      if @references.has(point) { return "is_reference" }
      if not @monitoring.has(point) { return "not_found" }
      if @in_force.values().has(decision) { return "already_replaced" }
    }
    :correct_height(correction) => if not @references.has(correction.point) { return "not_found" }
    :withdraw(Withdrawal { revision }) => {
      target = @approved.get(revision - 1)?.decision else return "not_found"
      if target is :reject_round(_) | :correct_height(_) | :withdraw(_) { return "cannot_withdraw" }
      if not @in_force.has(revision) { return "already_withdrawn" }
    }
    :set_triggers(agreed) => for Span { from, to, .. } in agreed.spans {
      if from == to or not @monitoring.has(from) or not @monitoring.has(to) { return "bad_span" }
      alike = agreed.spans.count(it => Set.of([it.from, it.to]) == Set.of([from, to]))
      if alike > 1 { return "bad_span" }
    }
  }

  none
}

pub data Row { surveyed_at: Moment, round: Text, marker: Int, height_mm: Mm, settlement_mm: Mm }
pub data Settlement is Json { revision: Int, points: Map<Text, List<Row>> }

fn SiteModel.rows(self, point: Str) -> List<Row> {
  var rows = List<Row>(), marker = 1, settlement_mm = Mm(0)
  var unsunk: Mm? = none  // Where the present marker would be if the point had never sunk.
  for surveyed_at in List.filled_by(day_count, day) {
    if @in_force.values().has(:replace_marker(Replacement { point, at: surveyed_at })) {
      marker += 1
      unsunk = none
    }

    for upload in @uploads {
      Upload { id, book, .. } = upload
      if book.surveyed_at != surveyed_at or @status(id) != "accepted" { continue }
      height_mm = @report(upload).heights_mm.get(point) else continue
      origin = unsunk else (height_mm + settlement_mm)
      unsunk = origin
      settlement_mm = origin - height_mm
      rows.push(Row { surveyed_at, round: id, marker, height_mm, settlement_mm })
    }
  }

  rows
}

pub fn SiteModel.settlement(self) -> Settlement {
  points = Map.of(@monitoring.keys(), point => (point, @rows(point)))
  Settlement { revision: @approved.size, points }
}

fn Settlement.figure(self, point: Str, round: Str) -> Figure? {
  Row { marker, height_mm, settlement_mm, .. } =
    try (try @points.get(point)).first_where(row => row.round == round)
  Figure { marker, height_mm, settlement_mm }
}

pub data Change { surveyed_at: Moment, round: Text, before: Figure?, after: Figure? }
pub data Preview is Json { decision: Decision, checks: Report?, changes: Map<Text, Set<Change>> }

pub fn SiteModel.preview(self, decision: Decision) -> Preview {
  var decided = copy self
  decided.approve(decision)
  (now, next) = (@settlement(), decided.settlement())
  var shown = Preview { decision, checks: none, changes: Map() }
  for upload in @uploads {
    Upload { id, book, .. } = upload
    if accepts(decision, id) { shown.checks = @report(upload) }
    for point, _ in @monitoring {
      (before, after) = (now.figure(point, id), next.figure(point, id))
      if before == after { continue }
      change = Change { surveyed_at: book.surveyed_at, round: id, before, after }
      shown.changes.get_or_insert(point, Set()).add(change)
    }
  }

  shown
}

// With so few times, rounds often tie with one another, and with a retirement or a replacement.
const day_count = 5

// Some are less than a week apart, some exactly a week, and some more.
fn day(number: Int) -> Moment { Moment.epoch() + 24h * (20_000 + number * number) }

pub fn SiteModel.random_book(self, edit rng: Rng) -> FieldBook {
  var points = copy @references
  for name, height in @monitoring { points[name] = height }
  FieldBook {
    surveyed_at: day(rng.below(day_count)),
    loops: round_model.random_loops(edit rng, points),
  }
}

// It may be one that has to be refused.
pub fn SiteModel.random_decision(self, edit rng: Rng) -> Decision {
  names = @references.keys() + @monitoring.keys() + ["Z"]
  (point, at) = (names[rng.below(names.size)], day(rng.below(day_count)))
  round = rng.choice(@uploads.last_items(3))?.id else "missing"
  match rng.below(10) {
    0 => :reject_round(RoundChoice { round })
    1 => :retire_reference(Retirement { point, from: if rng.below(3) == 0 { none } else { at } })
    2 | 3 => :replace_marker(Replacement { point, at })
    4 => {
      height_mm = (@references.get(point) else Mm(0)) + Mm.units(rng.below(300))
      :correct_height(HeightCorrection { point, height_mm })
    }
    5 => :accept_round(Acceptance { round, reason: if rng.below(2) == 0 { none } else { " " } })
    6 | 7 => :withdraw(Withdrawal { revision: rng.below(@approved.size + 2) })
    else => :accept_round(Acceptance { round, reason: "It will do" })
  }
}
