// How one more approval changes the decisions that remain.
part of decision

pub proof fn adds_to_remaining(approved: [Ruling], added: Ruling) {
  require added.decision is not :withdraw(_)
  claim remaining(approved + [added]) == remaining(approved) + [added]
}
