// Lemmas that compare two standings of one site.
part of standing

pub proof fn adds_one_decision(
  before: Standing,
  after: Standing,
  state: State,
  earlier: [Ruling],
  ruling: Ruling,
) {
  require before.is_after(state, earlier), after.follows(before, ruling)
  claim after.is_after(state, earlier + [ruling])
}

// Whether these differ in nothing that a figure or a level depends on.
pub spec fn have_same_effect(xs: [Ruling], ys: [Ruling]) -> Bool {
  has_same_rounds = every round: Text {
    status_after(xs, round) == status_after(ys, round)
      and (status_after(xs, round) is not :accepted
        or decided_under(xs, round) == decided_under(ys, round))
  }

  has_same_rounds and triggers_after(xs) == triggers_after(ys) and every name: Text {
    service_after(xs, name) == service_after(ys, name)
      and replacements(xs, name) == replacements(ys, name)
      and every entered: Mm {
        height_after(xs, name, entered) == height_after(ys, name, entered)
      }
  }
}

// The tolerances at an approval matter to the figures only if it accepts a round.
pub proof fn only_acceptances_need_tolerances(earlier: [Ruling], x: Ruling, y: Ruling) {
  require identical(x.decision, y.decision)
  require x.decision is not :accept_round(_) or x.tolerances == y.tolerances
  claim have_same_effect(earlier + [x], earlier + [y])
}

// Whether these are one site's standings after such decisions, in a store and in a later one.
pub spec fn are_alike(
  then: State,
  a: Standing,
  now: State,
  b: Standing,
  xs: [Ruling],
  ys: [Ruling],
) -> Bool {
  then.has_all_that_it_names()
    and now.extends(then)
    and a.id == b.id
    and a.is_after(then, xs)
    and b.is_after(now, ys)
    and have_same_effect(xs, ys)
}

pub proof fn same_height(
  then: State,
  a: Standing,
  now: State,
  b: Standing,
  xs: [Ruling],
  ys: [Ruling],
  id: Str,
  book: FieldBook,
  point: Str,
) {
  require are_alike(then, a, now, b, xs, ys), a.status(id) is :accepted
  require then.rounds.row((a.id, id)) is some(round) and identical(round.book, book)
  require a.heights(id, book) returns _, b.heights(id, book) returns _
  claim a.heights(id, book).get(point) == b.heights(id, book).get(point)

  at = book.surveyed_at
  datum.same_height(
    book.loops,
    a.tolerances(id).loop_mm,
    a.references_at(at),
    b.references_at(at),
    point,
  )
}
