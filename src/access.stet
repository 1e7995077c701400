// Who may do what. Every member may read everything and upload readings. Only engineers set up
// sites and make decisions, and only admins manage accounts.
import error
import json { Json }
import server/http { SignedIn }
import server/verbs

// `rank` is the number that's saved with an account. An admin whom the operator added may have a
// higher one.
pub table Role | rank: Int {
  surveyor     | 0
  engineer     | 1
  admin        | 2
}

pub Role is Json

pub fn Role.of_rank(rank: Int) -> Role {
  if rank > Role.admin.rank { return :admin }
  Role.all.first_where(role => role.rank == rank) else panic("every account was given a Role")
}

// A caller who is an engineer. An admin outranks one, but isn't qualified to sign off a survey.
pub check Engineer { pub readonly caller: SignedIn<Text> }

pub Engineer is verbs.Caller<Text> {
  checks = ["engineer"]

  fn admit(take by: SignedIn<Text>, _given: (), edit _tx: verbs.NoDatabase) -> Engineer {
    if by.role != Role.engineer.rank { fail error.forbidden("Only an engineer may do that.") }
    Engineer { caller: by }
  }
}
