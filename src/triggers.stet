// The limits that are agreed for a site, and the spans over which its tilt is measured.
import json { Json }
import ./bad_input { bad_span }
import ./field_book { Distance, PointName }
import ./units { Mm }

// Every measure is in millimeters: in all, per 30 days or per meter.
pub type Threshold = Mm where 0 < it <= 10_000

pub data Trigger { amber: Threshold, red: Threshold } where amber < red, "must have amber below red"

pub data Span { from: PointName, to: PointName, distance_m: Distance }

// A span is the same either way round, so this has its ends in ASCII order.
pub fn ends(from: Str, to: Str) -> (Text, Text) {
  if from <= to { (from, to) } else { (to, from) }
}

pub type Spans = List<Span> where it.size <= 500, "must have at most 500 spans"

// The spans are shared and not copied, since most requests replay all of a site's decisions.
pub data Triggers {
  settlement_mm: Trigger? = none,
  rate_mm_per_30_days: Trigger? = none,
  tilt_mm_per_m: Trigger? = none,
  spans: Frozen<Spans> = Frozen.of([]),
}

pub Triggers is Json

// Whether each span joins two different points among these, and is given once.
pub spec fn Triggers.fit(self, monitoring: [Text]) -> Bool {
  every at, span in @spans {
    monitoring.has(span.from)
      and monitoring.has(span.to)
      and span.from != span.to
      and every other in @spans[..at] {
        not (other.from == span.from and other.to == span.to)
          and not (other.from == span.to and other.to == span.from)
      }
  }
}

pub fn Triggers.check_spans(self, monitoring: [Text]) {
  claim succeeds == @fit(monitoring)

  var given = Set<(Text, Text)>()
  for at, Span { from, to, .. } in @spans {
    invariant every done in @spans[..at] { given.has(ends(done.from, done.to)) }
    invariant every pair in given {
      any done in @spans[..at] { ends(done.from, done.to) == pair }
    }

    invariant every j, later in @spans[..at] {
      every i in 0..j {
        ends(@spans[i].from, @spans[i].to) != ends(later.from, later.to)
      }
    }

    path = "spans[{at}]"
    if not monitoring.has(from) {
      fail bad_span("{path}.from", "isn't a monitoring point here")
    }

    if not monitoring.has(to) { fail bad_span("{path}.to", "isn't a monitoring point here") }
    if from == to {
      fail bad_span("{path}.to", "must differ from the span's other end")
    }

    if given.has(ends(from, to)) {
      fail bad_span(path, "joins the same points as an earlier span")
    }

    given.add(ends(from, to))
  }
}
