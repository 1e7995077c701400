// The 400s for an input that has the right shape, but breaks a rule.
import error { Error, Sentence }

pub fn bad_loop(field: Str, take reason: Sentence) -> Error { invalid("bad_loop", field, reason) }

pub fn bad_span(field: Str, take reason: Sentence) -> Error { invalid("bad_span", field, reason) }

pub fn in_future(field: Str) -> Error { invalid("in_future", field, "is in the future") }

fn invalid(take code: Sentence, field: Str, take reason: Sentence) -> Error {
  error.with_field(error.bad_request(reason, code: code), field)
}
