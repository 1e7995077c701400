// Proves that a site's history shows no tilt between points that sink together.
part of levels

// Nothing is supposed about which rounds read each point, or when its markers were replaced.
pub proof fn points_that_sink_together_show_no_tilt(state: State, standing: Standing, span: Span) {
  require History(state, standing) returns _

  spec past = History(state, standing)

  require measures.sink_together(past.series(span.from), past.series(span.to))

  claim tilt_due(past, span) is not some(due) or due.hundredths == 0

  history.each_marker_follows_its_heights(state, standing, span.from)
  history.each_marker_follows_its_heights(state, standing, span.to)  // It takes both ends.
  measures.no_differential(past.series(span.from), past.series(span.to))
}
