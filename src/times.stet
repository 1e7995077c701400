// Checks the times that members report.
import error

// A field computer's clock may run a little ahead of the server's.
const clock_skew = 1h

// A mistyped year would otherwise put an event after every real round.
pub fn check_is_past(field: Str, at: Moment, now: Moment) {
  if at > now + clock_skew {
    fail error.with_field(error.bad_request("is in the future", code: "in_future"), field)
  }
}
