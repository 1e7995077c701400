// Where a site stands after its decisions: all that its figures and levels depend on, apart from
// the readings. It's never stored, but replayed from the decisions, so a preview is just one more
// of them.
import json { Json }
import ./checks { Checks }
import ./closure
import ./datum { Heights }
import ./decision {
  Decision, HeightCorrection, Replacement, Retirement, Ruling, in_force, remaining,
}
import ./field_book { FieldBook }
import ./refusals
import ./settlement { Markers }
import ./state { State }
import ./triggers { Triggers }
import ./units { Mm, Tolerances }

part standing/rounds, standing/spec, proofs/standing

pub type Status = pending | accepted | rejected
pub Status is Json

pub type Service = in_use | retired_from(Moment) | retired_throughout

pub data Reference { height: Mm, service: Service = :in_use }

// What became of a round, and the tolerances that it was decided under.
data Outcome { status: Status, tolerances: Tolerances }

pub type Standing {
  pub readonly id: Text,
  present_tolerances: Tolerances,
  pub readonly references: Map<Text, Reference> = Map(),
  pub readonly monitoring: Map<Text, Markers> = Map(),
  pub readonly triggers: Triggers? = none,
  decided: Map<Text, Outcome> = Map(),  // by round
}

// The site as it was set up, before any decision.
fn Standing.undecided(state: State, id: Str) -> Standing {
  claim succeeds == (state.sites.row(id) is not none)
  claim if succeeds { result.id == id and result.is_after(state, []) }

  var standing = Standing { id, present_tolerances: state.site(id).tolerances() }
  rows = state.points.all().under(id).to_list()
  prove every row in rows { row.0.0 == id and state.points.row((id, row.0.1)) == row.1 }
  prove every name: Text {
    state.points.row((id, name)) is none or any row in rows { row.0.1 == name }
  }

  for at, ((_, name), point) in rows {
    invariant every other, reference in standing.references {
      reference.service is :in_use
        and state.points.row((id, other)) is some(:reference(entered))
        and entered == reference.height
    }

    invariant every other, markers in standing.monitoring {
      markers.replaced_at.is_empty() and state.points.row((id, other)) is some(:monitoring)
    }

    invariant every row in rows[..at] {
      standing.references.has(row.0.1) or standing.monitoring.has(row.0.1)
    }

    match point {
      :reference(height) => standing.references[name] = Reference { height }
      :monitoring => standing.monitoring[name] = Markers {}
    }
  }

  standing
}

fn Standing.replay(state: State, id: Str, approved: [Ruling]) -> Standing {
  claim succeeds == (state.sites.row(id) is not none)
  claim if succeeds {
    result.id == id and result.is_after(state, remaining(approved))
  }

  var standing = Standing.undecided(state, id)
  for ruling in in_force(approved) { standing.apply(ruling) }
  standing
}

pub fn Standing.new(state: State, id: Str) -> Standing {
  claim succeeds == (state.sites.row(id) is not none)
  claim if succeeds {
    result.id == id and result.is_after(state, remaining(state.approved(id)))
  }

  Standing.replay(state, id, state.rulings(id))
}

pub fn Standing.status(self, round: Str) -> Status { @decided.get(round)?.status else :pending }

// A pending round follows its site's tolerances. A decided one keeps its own, so that changing the
// site's alters no figure or level.
pub fn Standing.tolerances(self, round: Str) -> Tolerances {
  @decided.get(round)?.tolerances else @present_tolerances
}

pub fn Standing.rejected_count(self) -> Int {
  @decided.count((_, outcome) => outcome.status is :rejected)
}

pub fn Standing.pending_count(self, state: State) -> Int {
  state.rounds.count_under(@id) - @decided.size
}

// The decision as it would be if it were approved now.
pub fn Standing.ruling(self, decision: Decision) -> Ruling {
  Ruling { decision, tolerances: @present_tolerances }
}

// Where the site would stand after this decision. Fails if it can't be made.
pub fn Standing.after(self, decision: Decision, state: State) -> Standing {
  claim if succeeds and decision is not :withdraw(_) { result.follows(self, @ruling(decision)) }
  claim if succeeds and decision is :withdraw(_) {
    result.id == @id
      and result.is_after(state, remaining(state.approved(@id) + [@ruling(decision)]))
  }

  claim succeeds == (refusals.check(decision, self, state) succeeds)

  // Short of a withdrawal, a decided round keeps its status, and a retired reference stays out.
  claim if succeeds and decision is not :withdraw(_) {
    every round: Text {
      @status(round) is :pending or result.status(round) == @status(round)
    }
  }

  claim if succeeds and decision is not :withdraw(_) {
    every name: Text {
      every at: Moment {
        @known_height(name, at) is not none or result.known_height(name, at) is none
      }
    }
  }

  refusals.check(decision, self, state)
  if decision is :withdraw(_) {
    return Standing.replay(state, @id, state.rulings(@id) + [@ruling(decision)])
  }

  var next = copy self
  next.apply(@ruling(decision))
  next
}

fn Standing.apply(edit self, ruling: Ruling) {
  claim @follows(old self, ruling)

  tolerances = ruling.tolerances
  match ruling.decision {
    :accept_round(choice) => @decided[choice.round] = Outcome { status: :accepted, tolerances }
    :reject_round(choice) => @decided[choice.round] = Outcome { status: :rejected, tolerances }
    :retire_reference(Retirement { point, from }) => {
      edit reference = @references.get(point) else panic("the preview found this reference")
      reference.service = if from is some(at) { :retired_from(at) } else { :retired_throughout }
    }
    :replace_marker(Replacement { point, at }) => {
      edit markers = @monitoring.get(point) else panic("the preview found this point")
      markers.replaced_at.push(at)
    }
    :correct_height(HeightCorrection { point, height_mm }) => {
      edit reference = @references.get(point) else panic("the preview found this reference")
      reference.height = height_mm
    }
    :set_triggers(agreed) => @triggers = agreed
    :withdraw(_) => panic("a withdrawal isn't applied, but leaves a decision out of the replay")
  }
}
