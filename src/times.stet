// Checks the times that members report.
import ./bad_input { in_future }

// A field computer's clock may run a little ahead of the server's.
const clock_skew = 1h

// A mistyped year would otherwise put an event after every real round.
pub fn check_is_past(field: Str, at: Moment, now: Moment) {
  if at > now + clock_skew { fail in_future(field) }
}
