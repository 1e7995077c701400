// A round's checks and heights, under the references and tolerances that a standing gives it.
part of standing

fn Reference.counts_at(self, surveyed_at: Moment) -> Bool {
  match @service {
    :in_use => true
    :retired_from(from) => surveyed_at < from
    :retired_throughout => false
  }
}

// The height that a round of that time takes as known. It's none if the reference was retired by
// then.
spec fn Standing.known_height(self, name: Str, surveyed_at: Moment) -> Mm? {
  reference = try @references.get(name)
  if reference.service is :retired_throughout { return none }
  if reference.service is :retired_from(from) and from <= surveyed_at { return none }
  reference.height
}

pub fn Standing.references_at(self, surveyed_at: Moment) -> Heights {
  claim every name: Text { result.get(name) == @known_height(name, surveyed_at) }

  var heights = Heights()
  for name, reference in @references {
    if reference.counts_at(surveyed_at) { heights[name] = reference.height }
  }

  heights
}

pub fn Standing.check(self, round: Str, book: FieldBook) -> Checks {
  claim identical(result, Checks(book.loops, @tolerances(round), @references_at(book.surveyed_at)))

  // The heights in a round's report are the ones that go into the history.
  claim identical(result.heights_mm, @heights(round, book))

  // A reference gets a verdict just if it wasn't retired by then, and a loop that closes visits it.
  claim every name: Text {
    result.references.has(name)
      == (@known_height(name, book.surveyed_at) is not none and any circuit in book.loops {
        closure.is_within(circuit, @tolerances(round).loop_mm) and circuit.visits(name)
      })
  }

  Checks(book.loops, @tolerances(round), @references_at(book.surveyed_at))
}

pub fn Standing.heights(self, round: Str, book: FieldBook) -> Heights {
  // They rest on the references that hadn't been retired by the round's own time.
  spec in_use = @references_at(book.surveyed_at)
  claim identical(result, datum.heights(book.loops, @tolerances(round).loop_mm, in_use))

  claim every point, _ in result {
    any circuit in book.loops {
      closure.is_within(circuit, @tolerances(round).loop_mm) and circuit.visits(point)
    }
  }

  datum.heights(book.loops, @tolerances(round).loop_mm, @references_at(book.surveyed_at))
}
