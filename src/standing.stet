// Where a site stands after its decisions: all that its figures and levels depend on, apart from
// the readings. It's never stored, but replayed from the decisions, so a preview is just one more
// of them.
import error
import json { Json }
import ./checks { Checks }
import ./closure
import ./datum { Heights }
import ./decision {
  Acceptance, Decision, HeightCorrection, Replacement, Retirement, Withdrawal, in_force,
  is_withdrawn, remaining,
}
import ./field_book { FieldBook }
import ./settlement { Markers }
import ./state { Site, State }
import ./triggers { Triggers }
import ./units { Mm }

part proofs/standing

pub type Status = pending | accepted | rejected
pub Status is Json

pub type Service = in_use | retired_from(Moment) | retired_throughout

pub data Reference { height: Mm, service: Service = :in_use }

fn Reference.counts_at(self, surveyed_at: Moment) -> Bool {
  match @service {
    :in_use => true
    :retired_from(from) => surveyed_at < from
    :retired_throughout => false
  }
}

pub type Standing {
  pub readonly id: Text,
  site: Site,
  pub readonly references: Map<Text, Reference> = Map(),
  pub readonly monitoring: Map<Text, Markers> = Map(),
  pub readonly triggers: Triggers? = none,
  decided: Map<Text, Status> = Map(),  // by round
}

// Each of these follows one thing through the decisions in force, of which the latest counts.
pub spec fn status_after(decisions: [Decision], round: Str) -> Status {
  claim if result is :accepted {
    any decision in decisions { decision is :accept_round(choice) and choice.round == round }
  }

  match decisions.last() {
    none => :pending
    some(:accept_round(choice)) if choice.round == round => :accepted
    some(:reject_round(choice)) if choice.round == round => :rejected
    else => status_after(decisions[..decisions.size - 1], round)
  }
}

spec fn service_after(decisions: [Decision], name: Str) -> Service {
  match decisions.last() {
    none => :in_use
    some(:retire_reference(retirement)) if retirement.point == name => {
      if retirement.from is some(from) { :retired_from(from) } else { :retired_throughout }
    }
    else => service_after(decisions[..decisions.size - 1], name)
  }
}

spec fn height_after(decisions: [Decision], name: Str, entered: Mm) -> Mm {
  match decisions.last() {
    none => entered
    some(:correct_height(correction)) if correction.point == name => correction.height_mm
    else => height_after(decisions[..decisions.size - 1], name, entered)
  }
}

spec fn replacements(decisions: [Decision], name: Str) -> [Moment] {
  last = decisions.last() else return []
  earlier = replacements(decisions[..decisions.size - 1], name)
  if last is :replace_marker(Replacement { point, at }) and point == name {
    earlier + [at]
  } else {
    earlier
  }
}

spec fn triggers_after(decisions: [Decision]) -> Triggers? {
  match decisions.last() {
    none => none
    some(:set_triggers(agreed)) => agreed
    else => triggers_after(decisions[..decisions.size - 1])
  }
}

// Whether this is just what these decisions make of the stored site and its points.
pub spec fn Standing.is_after(self, state: State, decisions: [Decision]) -> Bool {
  state.sites.row(@id) == @site
    and @triggers == triggers_after(decisions)
    and (every round: Text { @status(round) == status_after(decisions, round) })
    and every name: Text {
      match state.points.row((@id, name)) {
        none => not @references.has(name) and not @monitoring.has(name)
        some(:reference(entered)) => not @monitoring.has(name)
          and @references.get(name) is some(reference)
          and reference.height == height_after(decisions, name, entered)
          and reference.service == service_after(decisions, name)
        some(:monitoring) => not @references.has(name)
          and @monitoring.get(name) is some(markers)
          and markers.replaced_at == replacements(decisions, name)
      }
    }
}

// The site as it was set up, before any decision.
fn Standing.undecided(state: State, id: Str) -> Standing {
  claim succeeds == (state.sites.row(id) is not none)
  claim if succeeds { result.id == id and result.is_after(state, []) }

  var standing = Standing { id, site: state.site(id) }
  rows = state.points.all().under(id).to_list()
  prove every row in rows { row.0.0 == id and state.points.row((id, row.0.1)) == row.1 }
  prove every name: Text {
    state.points.row((id, name)) is none or any row in rows { row.0.1 == name }
  }

  for at, ((_, name), point) in rows {
    invariant every other, reference in standing.references {
      reference.service is :in_use
        and state.points.row((id, other)) is some(:reference(entered))
        and entered == reference.height
    }

    invariant every other, markers in standing.monitoring {
      markers.replaced_at.is_empty() and state.points.row((id, other)) is some(:monitoring)
    }

    invariant every row in rows[..at] {
      standing.references.has(row.0.1) or standing.monitoring.has(row.0.1)
    }

    match point {
      :reference(height) => standing.references[name] = Reference { height }
      :monitoring => standing.monitoring[name] = Markers {}
    }
  }

  standing
}

fn Standing.replay(state: State, id: Str, approved: [Decision]) -> Standing {
  claim succeeds == (state.sites.row(id) is not none)
  claim if succeeds {
    result.id == id and result.is_after(state, remaining(approved))
  }

  var standing = Standing.undecided(state, id)
  for decision in in_force(approved) { standing.apply(decision) }
  standing
}

pub fn Standing.new(state: State, id: Str) -> Standing {
  claim succeeds == (state.sites.row(id) is not none)
  claim if succeeds {
    result.id == id and result.is_after(state, remaining(state.approved(id)))
  }

  Standing.replay(state, id, state.decisions(id))
}

pub fn Standing.status(self, round: Str) -> Status { @decided.get(round) else :pending }

pub fn Standing.rejected_count(self) -> Int { @decided.count((_, status) => status is :rejected) }

// The height that a round of that time takes as known. It's none if the reference was retired by
// then.
spec fn Standing.known_height(self, name: Str, surveyed_at: Moment) -> Mm? {
  reference = try @references.get(name)
  if reference.service is :retired_throughout { return none }
  if reference.service is :retired_from(from) and from <= surveyed_at { return none }
  reference.height
}

fn Standing.references_at(self, surveyed_at: Moment) -> Heights {
  claim every name: Text { result.get(name) == @known_height(name, surveyed_at) }

  var heights = Heights()
  for name, reference in @references {
    if reference.counts_at(surveyed_at) { heights[name] = reference.height }
  }

  heights
}

pub fn Standing.check(self, book: FieldBook) -> Checks {
  claim identical(result, Checks(book.loops, @site.tolerances(), @references_at(book.surveyed_at)))

  // The heights in a round's report are the ones that go into the history.
  claim identical(result.heights_mm, @heights(book))

  // A reference gets a verdict just if it wasn't retired by then, and a loop that closes visits it.
  claim every name: Text {
    result.references.has(name)
      == (@known_height(name, book.surveyed_at) is not none and any circuit in book.loops {
        closure.is_within(circuit, @site.loop_tolerance) and circuit.visits(name)
      })
  }

  Checks(book.loops, @site.tolerances(), @references_at(book.surveyed_at))
}

pub fn Standing.heights(self, book: FieldBook) -> Heights {
  // They rest on the references that hadn't been retired by the round's own time.
  spec in_use = @references_at(book.surveyed_at)
  claim identical(result, datum.heights(book.loops, @site.loop_tolerance, in_use))

  claim every point, _ in result {
    any circuit in book.loops {
      closure.is_within(circuit, @site.loop_tolerance) and circuit.visits(point)
    }
  }

  datum.heights(book.loops, @site.loop_tolerance, @references_at(book.surveyed_at))
}

// Whether this differs from `before` by the decision, and in nothing else.
pub spec fn Standing.follows(self, before: Standing, decision: Decision) -> Bool {
  @id == before.id and every state: State {
    every earlier: Decisions {
      if before.is_after(state, earlier.list) { @is_after(state, earlier.list + [decision]) }
    }
  }
}

// A list of any length, where a plain List would have a limit.
spec data Decisions { list: List<Decision> }

spec fn Standing.may_retire(self, retirement: Retirement) -> Bool {
  match @references.get(retirement.point)?.service {
    some(:in_use) => @references.entry_list().count(entry => entry.value.service is :in_use) > 1
    some(:retired_from(current)) => retirement.from is not some(from) or from < current
    some(:retired_throughout) | none => false
  }
}

// Where the site would stand after this decision. Fails if it can't be made.
pub fn Standing.after(self, decision: Decision, state: State) -> Standing {
  claim if succeeds and decision is not :withdraw(_) { result.follows(self, decision) }
  claim if succeeds and decision is :withdraw(_) {
    result.id == @id and result.is_after(state, remaining(state.approved(@id) + [decision]))
  }

  claim succeeds == match decision {
    :accept_round(choice) => @status(choice.round) is :pending
      and state.rounds.row((@id, choice.round)) is some(round)
      and not @heights(round.book).is_empty()
      and (not @check(round.book).is_doubtful()
        or (choice.reason is some(reason) and not reason.is_blank()))
    :reject_round(choice) =>
      @status(choice.round) is :pending and state.rounds.row((@id, choice.round)) is not none
    :retire_reference(retirement) => @may_retire(retirement)
    :replace_marker(replacement) => not @references.has(replacement.point)
      and @monitoring.get(replacement.point) is some(markers)
      and not markers.replaced_at.has(replacement.at)
    :correct_height(correction) => @references.has(correction.point)
    :withdraw(Withdrawal { revision }) => state.sites.row(@id) is not none
      and state.approved(@id).get(revision - 1)
        is some(:accept_round(_) | :retire_reference(_) | :replace_marker(_) | :set_triggers(_))
      and not is_withdrawn(state.approved(@id), revision)
    :set_triggers(agreed) => agreed.fit(@monitoring.keys())
  }

  // Short of a withdrawal, a decided round keeps its status, and a retired reference stays out.
  claim if succeeds and decision is not :withdraw(_) {
    every round: Text {
      @status(round) is :pending or result.status(round) == @status(round)
    }
  }

  claim if succeeds and decision is not :withdraw(_) {
    every name: Text {
      every at: Moment {
        @known_height(name, at) is not none or result.known_height(name, at) is none
      }
    }
  }

  match decision {
    :accept_round(acceptance) => @check_acceptance(acceptance, state)
    :reject_round(choice) => _ = @pending_book(choice.round, state)
    :retire_reference(retirement) => @check_retirement(retirement)
    :replace_marker(replacement) => @check_replacement(replacement)
    :correct_height(correction) => _ = @reference(correction.point)
    :set_triggers(agreed) => agreed.check_spans(@monitoring.keys())
    :withdraw(withdrawal) => {
      approved = state.decisions(@id)
      check_withdrawal(withdrawal, approved)
      return Standing.replay(state, @id, approved + [decision])
    }
  }

  var next = copy self
  next.apply(decision)
  next
}

fn Standing.pending_book(self, round: Str, state: State) -> FieldBook {
  if @status(round) is not :pending {
    fail error.conflict("That round has been decided.", code: "already_decided")
  }

  state.round(@id, round).book
}

fn Standing.check_acceptance(self, acceptance: Acceptance, state: State) {
  checks = @check(@pending_book(acceptance.round, state))
  if checks.heights_mm.is_empty() {
    fail error.conflict("No loop that closes is tied to a reference.", code: "no_heights")
  }

  if acceptance.reason is not some(reason) or reason.is_blank() { checks.refuse_if_doubtful() }
}

fn Standing.reference(self, name: Str) -> Reference {
  @references.get(name) else fail error.not_found("The site has no reference of that name.")
}

// A retired reference can be retired again only to reach further back.
fn Standing.check_retirement(self, retirement: Retirement) {
  match (@reference(retirement.point).service, retirement.from) {
    (:in_use, _) => if @references.count((_, reference) => reference.service is :in_use) == 1 {
      fail error.conflict("Add another reference before retiring the last.", code: "last_reference")
    }
    (:retired_from(_), none) => {}
    (:retired_from(current), some(from)) if from < current => {}
    else => fail error.conflict("That reference is retired already.", code: "already_retired")
  }
}

fn Standing.check_replacement(self, replacement: Replacement) {
  if @references.has(replacement.point) {
    fail error.conflict("Retire a damaged reference, and add a new one.", code: "is_reference")
  }

  markers = @monitoring.get(replacement.point)
    else fail error.not_found("The site has no point of that name.")
  if markers.replaced_at.has(replacement.at) {
    fail error.conflict("That replacement is recorded already.", code: "already_replaced")
  }
}

fn check_withdrawal(withdrawal: Withdrawal, approved: [Decision]) {
  revision = withdrawal.revision
  if not (1 <= revision <= approved.size) {
    fail error.not_found("The site has no approval with that revision.")
  }

  if not approved[revision - 1].can_be_withdrawn() {
    fail error.conflict(
      "Only an acceptance, a retirement, a replacement or a set of triggers can be withdrawn.",
      code: "cannot_withdraw",
    )
  }

  if approved[revision..].has(:withdraw(withdrawal)) {
    fail error.conflict("That decision is withdrawn already.", code: "already_withdrawn")
  }
}

fn Standing.apply(edit self, decision: Decision) {
  claim @follows(old self, decision)

  match decision {
    :accept_round(choice) => @decided[choice.round] = :accepted
    :reject_round(choice) => @decided[choice.round] = :rejected
    :retire_reference(Retirement { point, from }) => {
      edit reference = @references.get(point) else panic("the preview found this reference")
      reference.service = if from is some(at) { :retired_from(at) } else { :retired_throughout }
    }
    :replace_marker(Replacement { point, at }) => {
      edit markers = @monitoring.get(point) else panic("the preview found this point")
      markers.replaced_at.push(at)
    }
    :correct_height(HeightCorrection { point, height_mm }) => {
      edit reference = @references.get(point) else panic("the preview found this reference")
      reference.height = height_mm
    }
    :set_triggers(agreed) => @triggers = agreed
    :withdraw(_) => panic("a withdrawal isn't applied, but leaves a decision out of the replay")
  }
}
