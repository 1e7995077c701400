// The tests count time in days. Day 0 is 2026-01-01 at 09:00, and the simulated clock starts on
// day 424.
const day_0 = Moment.from_seconds(1_767_258_000)

pub fn day(number: Int) -> Text { "{day_0 + 24h * number}" }

pub fn number_of(at: Moment) -> Int { (at - day_0).seconds() / 86_400 }
