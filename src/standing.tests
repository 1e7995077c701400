import ./decision { RoundChoice }

fn loop_mm(tolerance: units.Tolerance) -> Tolerances {
  Tolerances { loop_mm: tolerance, reference_mm: 1 }
}

test "a decided round keeps its tolerances, and a pending one has its site's" {
  var state = State {}
  state.sites.insert("depot", Site {
    name: "Depot",
    first_loop_tolerance: 2,
    first_reference_tolerance: 1,
    amended: loop_mm(9),
  })

  standing = Standing.replay(state, "depot", [
    Ruling { decision: :accept_round(Acceptance { round: "early" }), amended: none },
    Ruling { decision: :accept_round(Acceptance { round: "withdrawn" }), amended: none },
    Ruling { decision: :accept_round(Acceptance { round: "late" }), amended: loop_mm(3) },
    Ruling { decision: :reject_round(RoundChoice { round: "rejected" }), amended: loop_mm(4) },
    Ruling { decision: :withdraw(Withdrawal { revision: 2 }), amended: loop_mm(5) },
  ])

  rounds = ["early", "late", "rejected", "withdrawn", "new"]
  expect rounds.map(round => standing.tolerances(round).loop_mm) == [2, 3, 4, 9, 9]
}
