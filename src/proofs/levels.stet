// Lemmas about the levels that a history should have.
part of levels

pub proof fn same_level(a: History, b: History, in_force: Triggers?, key: Subject) {
  require every point: Text { a.series(point) == b.series(point) }
  claim level_due(a, in_force, key) == level_due(b, in_force, key)
}

// Nothing is supposed about which rounds read each point, or when its markers were replaced.
pub proof fn points_that_sink_together_show_no_tilt(state: State, standing: Standing, span: Span) {
  require History(state, standing) returns _

  spec past = History(state, standing)

  require measures.sink_together(past.series(span.from), past.series(span.to))

  claim tilt_due(past, span) is not some(due) or due.hundredths == 0

  history.each_marker_follows_its_heights(state, standing, span.from)
  history.each_marker_follows_its_heights(state, standing, span.to)
  measures.no_differential(past.series(span.from), past.series(span.to))
}
