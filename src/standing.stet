// Where a site stands after its decisions: all that its figures depend on, apart from the readings.
// It's never stored, but replayed from the decisions, so a preview is just one more of them.
import error
import json { Json }
import ./checks { Checks }
import ./datum { Heights }
import ./decision { Decision }
import ./field_book { FieldBook }
import ./state { Site, State }

pub type Status = pending | accepted | rejected
pub Status is Json

pub type Standing {
  pub readonly id: Text,
  pub readonly revision: Int = 0,  // How many decisions have been applied.
  site: Site,
  references: Heights = Map(),
  monitoring: List<Text> = [],
  decided: Map<Text, Status> = Map(),  // by round
}

pub fn Standing.new(state: State, id: Str) -> Standing {
  var standing = Standing { id, site: state.site(id) }
  for ((_, name), point) in state.points.all().under(id).to_list() {
    match point {
      :reference(height) => standing.references[name] = height
      :monitoring => standing.monitoring.push(name)
    }
  }

  for approval in state.approvals.all().under(id).values() { standing.apply(approval.decision) }
  standing
}

pub fn Standing.status(self, round: Str) -> Status { @decided.get(round) else :pending }

pub fn Standing.monitoring_points(self) -> List<Text> { @monitoring }

pub fn Standing.check(self, book: FieldBook) -> Checks { Checks(book.loops, @site, @references) }

pub fn Standing.heights(self, book: FieldBook) -> Heights {
  datum.heights(book.loops, @site.loop_tolerance, @references)
}

// Where the site would stand after this decision. Fails if it can't be made.
pub fn Standing.after(self, decision: Decision, state: State) -> Standing {
  match decision {
    :accept_round(choice) => if @heights(@pending_book(choice.round, state)).is_empty() {
      fail error.conflict("No loop that closes is tied to a reference.", code: "no_heights")
    }
    :reject_round(choice) => _ = @pending_book(choice.round, state)
  }

  var next = copy self
  next.apply(decision)
  next
}

fn Standing.pending_book(self, round: Str, state: State) -> FieldBook {
  if @status(round) is not :pending {
    fail error.conflict("That round has been decided.", code: "already_decided")
  }

  state.round(@id, round).book
}

fn Standing.apply(edit self, decision: Decision) {
  match decision {
    :accept_round(choice) => @decided[choice.round] = :accepted
    :reject_round(choice) => @decided[choice.round] = :rejected
  }

  @revision += 1
}
