// Lemmas about how one more approval changes the decisions that remain.
part of decision

proof fn keeps_earlier_decisions(approved: [Decision], added: Decision, revision: Int) {
  require added is not :withdraw(_), 0 <= revision <= approved.size
  decreases revision
  claim remaining_through(approved + [added], revision) == remaining_through(approved, revision)

  if revision > 0 {
    keeps_earlier_decisions(approved, added, revision - 1)
    prove is_withdrawn(approved + [added], revision) == is_withdrawn(approved, revision)
  }
}

pub proof fn adds_to_remaining(approved: [Decision], added: Decision) {
  require added is not :withdraw(_)
  claim remaining(approved + [added]) == remaining(approved) + [added]

  keeps_earlier_decisions(approved, added, approved.size)
}
