// Lemmas that compare two standings of one site.
part of standing

pub proof fn adds_one_decision(
  before: Standing,
  after: Standing,
  state: State,
  earlier: [Ruling],
  ruling: Ruling,
) {
  require before.is_after(state, earlier), after.follows(before, ruling)
  claim after.is_after(state, earlier + [ruling])
}

// Whether these are one site's standings after the same decisions, in a store and in a later one.
pub spec fn are_alike(
  then: State,
  a: Standing,
  now: State,
  b: Standing,
  decisions: [Ruling],
) -> Bool {
  then.has_all_that_it_names()
    and now.extends(then)
    and a.id == b.id
    and a.is_after(then, decisions)
    and b.is_after(now, decisions)
}

pub proof fn same_height(
  then: State,
  a: Standing,
  now: State,
  b: Standing,
  decisions: [Ruling],
  id: Str,
  book: FieldBook,
  point: Str,
) {
  require are_alike(then, a, now, b, decisions)
  require then.rounds.row((a.id, id)) is some(round) and identical(round.book, book)
  require a.heights(id, book) returns _, b.heights(id, book) returns _
  claim a.heights(id, book).get(point) == b.heights(id, book).get(point)

  at = book.surveyed_at
  datum.same_height(
    book.loops,
    a.tolerances(id).loop_mm,
    a.references_at(at),
    b.references_at(at),
    point,
  )
}
