// One site under one list of decisions. A preview compares two of these.
import ./history { History }
import ./standing { Standing }
import ./state { State }

pub type Snapshot {
  pub readonly state: read State,
  pub readonly standing: Standing,
  pub readonly history: History,
}

pub fn Snapshot.new(state: State, take standing: Standing) -> Snapshot {
  claim succeeds
    and identical(result.state, state)
    and identical(result.standing, standing)
    and identical(result.history, History(state, standing))

  Snapshot { state, history: History(state, standing), standing }
}
