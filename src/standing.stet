// Where a site stands after its decisions: all that its figures and levels depend on, apart from
// the readings. It's never stored, but replayed from the decisions, so a preview is just one more
// of them.
import json { Json }
import ./checks { Checks }
import ./closure
import ./datum { Heights }
import ./decision {
  Decision, HeightCorrection, Replacement, Retirement, Ruling, in_force, remaining,
}
import ./field_book { FieldBook }
import ./refusals
import ./settlement { Markers }
import ./state { State }
import ./triggers { Triggers }
import ./units { Mm, Tolerances }

part proofs/standing

pub type Status = pending | accepted | rejected
pub Status is Json

pub type Service = in_use | retired_from(Moment) | retired_throughout

pub data Reference { height: Mm, service: Service = :in_use }

fn Reference.counts_at(self, surveyed_at: Moment) -> Bool {
  match @service {
    :in_use => true
    :retired_from(from) => surveyed_at < from
    :retired_throughout => false
  }
}

// What became of a round, and the tolerances that it was decided under.
data Outcome { status: Status, tolerances: Tolerances }

pub type Standing {
  pub readonly id: Text,
  present_tolerances: Tolerances,
  pub readonly references: Map<Text, Reference> = Map(),
  pub readonly monitoring: Map<Text, Markers> = Map(),
  pub readonly triggers: Triggers? = none,
  decided: Map<Text, Outcome> = Map(),  // by round
}

// Each of these follows one thing through the decisions in force, of which the latest counts.
pub spec fn status_after(rulings: [Ruling], round: Str) -> Status {
  claim if result is :accepted {
    any ruling in rulings {
      ruling.decision is :accept_round(choice) and choice.round == round
    }
  }

  match rulings.last()?.decision {
    none => :pending
    some(:accept_round(choice)) if choice.round == round => :accepted
    some(:reject_round(choice)) if choice.round == round => :rejected
    else => status_after(rulings[..rulings.size - 1], round)
  }
}

spec fn decided_under(rulings: [Ruling], round: Str) -> Tolerances? {
  claim (result is none) == (status_after(rulings, round) is :pending)

  last = try rulings.last()
  match last.decision {
    :accept_round(choice) if choice.round == round => last.tolerances
    :reject_round(choice) if choice.round == round => last.tolerances
    else => decided_under(rulings[..rulings.size - 1], round)
  }
}

spec fn service_after(rulings: [Ruling], name: Str) -> Service {
  match rulings.last()?.decision {
    none => :in_use
    some(:retire_reference(retirement)) if retirement.point == name => {
      if retirement.from is some(from) { :retired_from(from) } else { :retired_throughout }
    }
    else => service_after(rulings[..rulings.size - 1], name)
  }
}

spec fn height_after(rulings: [Ruling], name: Str, entered: Mm) -> Mm {
  match rulings.last()?.decision {
    none => entered
    some(:correct_height(correction)) if correction.point == name => correction.height_mm
    else => height_after(rulings[..rulings.size - 1], name, entered)
  }
}

spec fn replacements(rulings: [Ruling], name: Str) -> [Moment] {
  last = rulings.last() else return []
  earlier = replacements(rulings[..rulings.size - 1], name)
  if last.decision is :replace_marker(Replacement { point, at }) and point == name {
    earlier + [at]
  } else {
    earlier
  }
}

spec fn triggers_after(rulings: [Ruling]) -> Triggers? {
  match rulings.last()?.decision {
    none => none
    some(:set_triggers(agreed)) => agreed
    else => triggers_after(rulings[..rulings.size - 1])
  }
}

// Whether this is just what these rulings make of the stored site and its points.
pub spec fn Standing.is_after(self, state: State, rulings: [Ruling]) -> Bool {
  state.sites.row(@id) is some(site)
    and @present_tolerances == site.tolerances()
    and @triggers == triggers_after(rulings)
    and (every round: Text { @status(round) == status_after(rulings, round) })
    and (every round: Text {
      @tolerances(round) == (decided_under(rulings, round) else site.tolerances())
    })
    and every name: Text {
      match state.points.row((@id, name)) {
        none => not @references.has(name) and not @monitoring.has(name)
        some(:reference(entered)) => not @monitoring.has(name)
          and @references.get(name) is some(reference)
          and reference.height == height_after(rulings, name, entered)
          and reference.service == service_after(rulings, name)
        some(:monitoring) => not @references.has(name)
          and @monitoring.get(name) is some(markers)
          and markers.replaced_at == replacements(rulings, name)
      }
    }
}

// The site as it was set up, before any decision.
fn Standing.undecided(state: State, id: Str) -> Standing {
  claim succeeds == (state.sites.row(id) is not none)
  claim if succeeds { result.id == id and result.is_after(state, []) }

  var standing = Standing { id, present_tolerances: state.site(id).tolerances() }
  rows = state.points.all().under(id).to_list()
  prove every row in rows { row.0.0 == id and state.points.row((id, row.0.1)) == row.1 }
  prove every name: Text {
    state.points.row((id, name)) is none or any row in rows { row.0.1 == name }
  }

  for at, ((_, name), point) in rows {
    invariant every other, reference in standing.references {
      reference.service is :in_use
        and state.points.row((id, other)) is some(:reference(entered))
        and entered == reference.height
    }

    invariant every other, markers in standing.monitoring {
      markers.replaced_at.is_empty() and state.points.row((id, other)) is some(:monitoring)
    }

    invariant every row in rows[..at] {
      standing.references.has(row.0.1) or standing.monitoring.has(row.0.1)
    }

    match point {
      :reference(height) => standing.references[name] = Reference { height }
      :monitoring => standing.monitoring[name] = Markers {}
    }
  }

  standing
}

fn Standing.replay(state: State, id: Str, approved: [Ruling]) -> Standing {
  claim succeeds == (state.sites.row(id) is not none)
  claim if succeeds {
    result.id == id and result.is_after(state, remaining(approved))
  }

  var standing = Standing.undecided(state, id)
  for ruling in in_force(approved) { standing.apply(ruling) }
  standing
}

pub fn Standing.new(state: State, id: Str) -> Standing {
  claim succeeds == (state.sites.row(id) is not none)
  claim if succeeds {
    result.id == id and result.is_after(state, remaining(state.approved(id)))
  }

  Standing.replay(state, id, state.rulings(id))
}

pub fn Standing.status(self, round: Str) -> Status { @decided.get(round)?.status else :pending }

// A pending round follows its site's tolerances. A decided one keeps its own, so that changing the
// site's alters no figure or level.
pub fn Standing.tolerances(self, round: Str) -> Tolerances {
  @decided.get(round)?.tolerances else @present_tolerances
}

pub fn Standing.rejected_count(self) -> Int {
  @decided.count((_, outcome) => outcome.status is :rejected)
}

pub fn Standing.pending_count(self, state: State) -> Int {
  state.rounds.count_under(@id) - @decided.size
}

// The height that a round of that time takes as known. It's none if the reference was retired by
// then.
spec fn Standing.known_height(self, name: Str, surveyed_at: Moment) -> Mm? {
  reference = try @references.get(name)
  if reference.service is :retired_throughout { return none }
  if reference.service is :retired_from(from) and from <= surveyed_at { return none }
  reference.height
}

pub fn Standing.references_at(self, surveyed_at: Moment) -> Heights {
  claim every name: Text { result.get(name) == @known_height(name, surveyed_at) }

  var heights = Heights()
  for name, reference in @references {
    if reference.counts_at(surveyed_at) { heights[name] = reference.height }
  }

  heights
}

pub fn Standing.check(self, round: Str, book: FieldBook) -> Checks {
  claim identical(result, Checks(book.loops, @tolerances(round), @references_at(book.surveyed_at)))

  // The heights in a round's report are the ones that go into the history.
  claim identical(result.heights_mm, @heights(round, book))

  // A reference gets a verdict just if it wasn't retired by then, and a loop that closes visits it.
  claim every name: Text {
    result.references.has(name)
      == (@known_height(name, book.surveyed_at) is not none and any circuit in book.loops {
        closure.is_within(circuit, @tolerances(round).loop_mm) and circuit.visits(name)
      })
  }

  Checks(book.loops, @tolerances(round), @references_at(book.surveyed_at))
}

pub fn Standing.heights(self, round: Str, book: FieldBook) -> Heights {
  // They rest on the references that hadn't been retired by the round's own time.
  spec in_use = @references_at(book.surveyed_at)
  claim identical(result, datum.heights(book.loops, @tolerances(round).loop_mm, in_use))

  claim every point, _ in result {
    any circuit in book.loops {
      closure.is_within(circuit, @tolerances(round).loop_mm) and circuit.visits(point)
    }
  }

  datum.heights(book.loops, @tolerances(round).loop_mm, @references_at(book.surveyed_at))
}

// Whether this differs from `before` by the ruling, and in nothing else.
pub spec fn Standing.follows(self, before: Standing, ruling: Ruling) -> Bool {
  @id == before.id and every state: State {
    every earlier: Rulings {
      if before.is_after(state, earlier.list) { @is_after(state, earlier.list + [ruling]) }
    }
  }
}

// A list of any length, where a plain List would have a limit.
spec data Rulings { list: List<Ruling> }

// The decision as it would be if it were approved now.
pub fn Standing.ruling(self, decision: Decision) -> Ruling {
  Ruling { decision, tolerances: @present_tolerances }
}

// Where the site would stand after this decision. Fails if it can't be made.
pub fn Standing.after(self, decision: Decision, state: State) -> Standing {
  claim if succeeds and decision is not :withdraw(_) { result.follows(self, @ruling(decision)) }
  claim if succeeds and decision is :withdraw(_) {
    result.id == @id
      and result.is_after(state, remaining(state.approved(@id) + [@ruling(decision)]))
  }

  claim succeeds == (refusals.check(decision, self, state) succeeds)

  // Short of a withdrawal, a decided round keeps its status, and a retired reference stays out.
  claim if succeeds and decision is not :withdraw(_) {
    every round: Text {
      @status(round) is :pending or result.status(round) == @status(round)
    }
  }

  claim if succeeds and decision is not :withdraw(_) {
    every name: Text {
      every at: Moment {
        @known_height(name, at) is not none or result.known_height(name, at) is none
      }
    }
  }

  refusals.check(decision, self, state)
  if decision is :withdraw(_) {
    return Standing.replay(state, @id, state.rulings(@id) + [@ruling(decision)])
  }

  var next = copy self
  next.apply(@ruling(decision))
  next
}

fn Standing.apply(edit self, ruling: Ruling) {
  claim @follows(old self, ruling)

  tolerances = ruling.tolerances
  match ruling.decision {
    :accept_round(choice) => @decided[choice.round] = Outcome { status: :accepted, tolerances }
    :reject_round(choice) => @decided[choice.round] = Outcome { status: :rejected, tolerances }
    :retire_reference(Retirement { point, from }) => {
      edit reference = @references.get(point) else panic("the preview found this reference")
      reference.service = if from is some(at) { :retired_from(at) } else { :retired_throughout }
    }
    :replace_marker(Replacement { point, at }) => {
      edit markers = @monitoring.get(point) else panic("the preview found this point")
      markers.replaced_at.push(at)
    }
    :correct_height(HeightCorrection { point, height_mm }) => {
      edit reference = @references.get(point) else panic("the preview found this reference")
      reference.height = height_mm
    }
    :set_triggers(agreed) => @triggers = agreed
    :withdraw(_) => panic("a withdrawal isn't applied, but leaves a decision out of the replay")
  }
}
