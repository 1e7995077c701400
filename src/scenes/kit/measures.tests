// A measure as the server sends it, and in words that a test can compare.
import json { Json }
import ../../units { Mm }
import ./days

pub data Measure is Json {
  kind: Text,
  point: Text? = none,
  from: Text? = none,
  to: Text? = none,
  differential_mm: Mm? = none,
  value: Mm? = none,
  level: Text? = none,
  round: Text? = none,
  surveyed_at: Moment? = none,
  stale: Bool = false,
  doubtful: Bool = false,
}

// As in "tilt P-Q 8.00 1.33 amber day 60 stale", where 8.00 is the differential.
pub fn Measure.in_words(self) -> Text {
  var words: List<Text> = [@kind, @point else "{@from else ""}-{@to else ""}"]
  for number in [@differential_mm, @value] {
    if number is some(it) { words.push("{it}") }
  }

  words.push(@level else "null")
  if @surveyed_at is some(at) { words.push("day {days.number_of(at)}") }
  if @stale { words.push("stale") }
  if @doubtful { words.push("doubtful") }
  words.join(" ")
}

pub data AlertChange is Json { before: Measure?, after: Measure? }

// As in "none > tilt P-Q 8.00 1.33 amber day 60".
pub fn AlertChange.in_words(self) -> Text {
  [@before, @after].map(side => side?.in_words() else "none").join(" > ")
}
