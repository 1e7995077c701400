// Where a site stands after its decisions: all that its figures depend on, apart from the readings.
// It's never stored, but replayed from the decisions, so a preview is just one more of them.
import error
import json { Json }
import ./checks { Checks }
import ./closure
import ./datum { Heights }
import ./decision { Decision, HeightCorrection, Replacement, Retirement }
import ./field_book { FieldBook }
import ./settlement { Markers }
import ./state { Site, State }
import ./units { Mm }

pub type Status = pending | accepted | rejected
pub Status is Json

pub type Service = in_use | retired_from(Moment) | retired_throughout

pub data Reference { height: Mm, service: Service = :in_use }

fn Reference.counts_at(self, surveyed_at: Moment) -> Bool {
  match @service {
    :in_use => true
    :retired_from(from) => surveyed_at < from
    :retired_throughout => false
  }
}

pub type Standing {
  pub readonly id: Text,
  pub readonly revision: Int = 0,  // How many decisions have been applied.
  site: Site,
  pub readonly references: Map<Text, Reference> = Map(),
  pub readonly monitoring: Map<Text, Markers> = Map(),
  decided: Map<Text, Status> = Map(),  // by round
}

pub fn Standing.new(state: State, id: Str) -> Standing {
  var standing = Standing { id, site: state.site(id) }
  for ((_, name), point) in state.points.all().under(id).to_list() {
    match point {
      :reference(height) => standing.references[name] = Reference { height }
      :monitoring => standing.monitoring[name] = Markers {}
    }
  }

  for approval in state.approvals.all().under(id).values() { standing.apply(approval.decision) }
  standing
}

pub fn Standing.status(self, round: Str) -> Status { @decided.get(round) else :pending }

pub fn Standing.rejected_count(self) -> Int { @decided.count((_, status) => status is :rejected) }

// The height that a round of that time takes as known. It's none if the reference was retired by
// then.
spec fn Standing.known_height(self, name: Str, surveyed_at: Moment) -> Mm? {
  reference = try @references.get(name)
  if reference.service is :retired_throughout { return none }
  if reference.service is :retired_from(from) and from <= surveyed_at { return none }
  reference.height
}

fn Standing.references_at(self, surveyed_at: Moment) -> Heights {
  claim every name: Text { result.get(name) == @known_height(name, surveyed_at) }

  var heights = Heights()
  for name, reference in @references {
    if reference.counts_at(surveyed_at) { heights[name] = reference.height }
  }

  heights
}

pub fn Standing.check(self, book: FieldBook) -> Checks {
  claim identical(result, Checks(book.loops, @site, @references_at(book.surveyed_at)))

  // A reference gets a verdict just if it wasn't retired by then, and a loop that closes visits it.
  claim every name: Text {
    result.references.has(name)
      == (@known_height(name, book.surveyed_at) is not none and any circuit in book.loops {
        closure.is_within(circuit, @site.loop_tolerance) and circuit.visits(name)
      })
  }

  Checks(book.loops, @site, @references_at(book.surveyed_at))
}

pub fn Standing.heights(self, book: FieldBook) -> Heights {
  datum.heights(book.loops, @site.loop_tolerance, @references_at(book.surveyed_at))
}

// Where the site would stand after this decision. Fails if it can't be made.
pub fn Standing.after(self, decision: Decision, state: State) -> Standing {
  match decision {
    :accept_round(choice) => if @heights(@pending_book(choice.round, state)).is_empty() {
      fail error.conflict("No loop that closes is tied to a reference.", code: "no_heights")
    }
    :reject_round(choice) => _ = @pending_book(choice.round, state)
    :retire_reference(retirement) => @check_retirement(retirement)
    :replace_marker(replacement) => @check_replacement(replacement)
    :correct_height(correction) => _ = @reference(correction.point)
  }

  var next = copy self
  next.apply(decision)
  next
}

fn Standing.pending_book(self, round: Str, state: State) -> FieldBook {
  if @status(round) is not :pending {
    fail error.conflict("That round has been decided.", code: "already_decided")
  }

  state.round(@id, round).book
}

fn Standing.reference(self, name: Str) -> Reference {
  @references.get(name) else fail error.not_found("The site has no reference of that name.")
}

// A retired reference can be retired again only to reach further back.
fn Standing.check_retirement(self, retirement: Retirement) {
  match (@reference(retirement.point).service, retirement.from) {
    (:in_use, _) => if @references.count((_, reference) => reference.service is :in_use) == 1 {
      fail error.conflict("Add another reference before retiring the last.", code: "last_reference")
    }
    (:retired_from(_), none) => {}
    (:retired_from(current), some(from)) if from < current => {}
    else => fail error.conflict("That reference is retired already.", code: "already_retired")
  }
}

fn Standing.check_replacement(self, replacement: Replacement) {
  if @references.has(replacement.point) {
    fail error.conflict("Retire a damaged reference, and add a new one.", code: "is_reference")
  }

  markers = @monitoring.get(replacement.point)
    else fail error.not_found("The site has no point of that name.")
  if markers.replaced_at.has(replacement.at) {
    fail error.conflict("That replacement is recorded already.", code: "already_replaced")
  }
}

fn Standing.apply(edit self, decision: Decision) {
  match decision {
    :accept_round(choice) => @decided[choice.round] = :accepted
    :reject_round(choice) => @decided[choice.round] = :rejected
    :retire_reference(Retirement { point, from }) => {
      edit reference = @references.get(point) else panic("the preview found this reference")
      reference.service = if from is some(at) { :retired_from(at) } else { :retired_throughout }
    }
    :replace_marker(Replacement { point, at }) => {
      edit markers = @monitoring.get(point) else panic("the preview found this point")
      markers.replaced_at.push(at)
    }
    :correct_height(HeightCorrection { point, height_mm }) => {
      edit reference = @references.get(point) else panic("the preview found this reference")
      reference.height = height_mm
    }
  }

  @revision += 1
}
