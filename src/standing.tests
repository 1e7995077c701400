import ./decision { Acceptance, RoundChoice, Withdrawal }
import ./state { Site }

fn loop_mm(tolerance: units.Tolerance) -> Tolerances {
  Tolerances { loop_mm: tolerance, reference_mm: 1 }
}

test "a decided round keeps its tolerances, and a pending one has its site's" {
  var state = State {}, depot = Site("Depot", loop_mm(2))
  depot.set_tolerances(loop_mm(9))
  state.sites.insert("depot", depot)

  standing = Standing.replay(state, "depot", [
    Ruling { decision: :accept_round(Acceptance { round: "early" }), tolerances: loop_mm(2) },
    Ruling { decision: :accept_round(Acceptance { round: "withdrawn" }), tolerances: loop_mm(2) },
    Ruling { decision: :accept_round(Acceptance { round: "late" }), tolerances: loop_mm(3) },
    Ruling { decision: :reject_round(RoundChoice { round: "rejected" }), tolerances: loop_mm(4) },
    Ruling { decision: :withdraw(Withdrawal { revision: 2 }), tolerances: loop_mm(5) },
  ])

  rounds = ["early", "late", "rejected", "withdrawn", "new"]
  expect rounds.map(round => standing.tolerances(round).loop_mm) == [2, 3, 4, 9, 9]
}
