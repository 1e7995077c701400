// How one more approval changes the decisions that remain.
part of decision

pub proof fn adds_to_remaining(approved: [Ruling], added: Ruling) {
  require added.decision is not :withdraw(_)
  claim remaining(approved + [added]) == remaining(approved) + [added]
}

pub proof fn a_withdrawal_ignores_tolerances(approved: [Ruling], x: Ruling, y: Ruling) {
  require x.decision is :withdraw(_), y.decision == x.decision
  claim remaining(approved + [x]) == remaining(approved + [y])
}
