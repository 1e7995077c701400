// A site's settlement history. It's never stored, but recalculated from the raw readings, so a
// preview and the history that follows its approval come from the same code.
import format
import json { Json }
import ./datum { Heights }
import ./decision { Ruling }
import ./field_book { FieldBook }
import ./settlement { Change, Figure, Figures, Markers, Observation }
import ./standing { Standing }
import ./state { State }
import ./units { Mm }

part proofs/history

data AcceptedRound { id: Text, surveyed_at: Moment, heights: Heights }

// The round's field book, if it's one of this site's and has been accepted.
pub spec fn accepted_book(state: State, standing: Standing, id: Str) -> FieldBook? {
  if standing.status(id) is :accepted { state.rounds.row((standing.id, id))?.book } else { none }
}

// Rounds are in the order that they were surveyed. On a tie it's that of their ids, which the store
// gives out in the order of upload.
spec fn AcceptedRound.precedes(self, other: AcceptedRound) -> Bool {
  @surveyed_at < other.surveyed_at or (@surveyed_at == other.surveyed_at and @id < other.id)
}

spec fn are_in_order(rounds: [AcceptedRound]) -> Bool {
  every j, later in rounds {
    every i in 0..j { rounds[i].precedes(later) and rounds[i].id != later.id }
  }
}

fn accepted_rounds(state: State, standing: Standing) -> List<AcceptedRound> {
  claim succeeds and are_in_order(result)
  claim succeeds and every round in result {
    accepted_book(state, standing, round.id) is some(book)
      and round.surveyed_at == book.surveyed_at
      and standing.heights(round.id, book) returns _
      and identical(round.heights, standing.heights(round.id, book))
  }

  claim succeeds and every id: Text {
    accepted_book(state, standing, id) is none or any round in result { round.id == id }
  }

  var rounds = List<AcceptedRound>()
  keys = state.rounds.all().under(standing.id).keys()
  prove every key in keys {
    key.0 == standing.id and state.rounds.row((standing.id, key.1)) is not none
  }

  prove every id: Text {
    state.rounds.row((standing.id, id)) is none or any key in keys { key.1 == id }
  }

  prove every j, later in keys {
    every i in 0..j { keys[i].1 < later.1 }
  }

  for done, (site, id) in keys {
    invariant every j, later in rounds {
      every i in 0..j { rounds[i].id < later.id }
    }

    invariant every round in rounds {
      every at in done..keys.size { round.id < keys[at].1 }
    }

    invariant every key in keys[..done] {
      standing.status(key.1) is not :accepted or any round in rounds { round.id == key.1 }
    }

    if standing.status(id) is not :accepted { continue }
    book = state.round(site, id).book
    rounds.push(AcceptedRound {
      id,
      surveyed_at: book.surveyed_at,
      heights: standing.heights(id, book),
    })
  }

  rounds.sort_by(round => round.surveyed_at)
  rounds
}

pub type History {
  surveyed_at: Map<Text, Moment>,  // by round
  figures: Map<Text, Figures>,     // by monitoring point
}

// Whether these figures are in order of time, start at zero, and each follow from the one before.
// Across a replacement the settlement is carried over, and otherwise it grows by the drop in
// height.
spec fn accumulates(figures: Figures, markers: Markers, surveyed_at: Map<Text, Moment>) -> Bool {
  entries = figures.entry_list()
  every at, entry in entries {
    surveyed_at.get(entry.key) is some(time)
      and entry.value.marker == markers.number_at(time)
      and if at == 0 {
        entry.value.settlement == 0
      } else {
        last = entries[at - 1]
        surveyed_at.get(last.key) is some(last_time)
          and (last_time < time or (last_time == time and last.key < entry.key))
          and entry.value.settlement.units - last.value.settlement.units
            == if markers.replaced_at.any(it => last_time < it <= time) {
              0
            } else {
              last.value.height.units - entry.value.height.units
            }
      }
  }
}

// One point's figures, from the rounds that gave it a height.
fn figures_of(point: Str, markers: Markers, rounds: [AcceptedRound]) -> Figures {
  proved require are_in_order(rounds)
  claim every round in rounds { result.get(round.id)?.height == round.heights.get(point) }
  claim every id, _ in result {
    any round in rounds { round.id == id }
  }

  claim every times: Map<Text, Moment> {
    if every round in rounds { times.get(round.id) == round.surveyed_at } {
      accumulates(result, markers, times)
    }
  }

  spec seen = rounds.filter(round => round.heights.has(point))
  var ids = List<Text>(), series = List<Observation>()
  for done, round in rounds {
    spec so_far = rounds[..done].filter(it => it.heights.has(point))

    invariant ids.size == so_far.size and series.size == so_far.size
    invariant every at, it in so_far {
      ids[at] == it.id
        and it.heights.get(point) == series[at].height
        and series[at].marker == markers.number_at(it.surveyed_at)
    }

    height = round.heights.get(point) else continue
    ids.push(round.id)
    series.push(Observation { marker: markers.number_at(round.surveyed_at), height })
  }

  prove are_in_order(seen)
  figures = settlement.accumulate(series)
  var by_round = Figures()
  for at, figure in figures {
    invariant by_round.size == at
    invariant every i, entry in by_round.entry_list() {
      entry.key == ids[i] and entry.value == figures[i]
    }

    by_round[ids[at]] = figure
  }

  prove every at, round in seen { by_round.get(round.id) == figures[at] }
  prove every at in 1..seen.size {
    (series[at - 1].marker != series[at].marker)
      == markers.replaced_at.any(it => seen[at - 1].surveyed_at < it <= seen[at].surveyed_at)
  } by {
    settlement.markers_differ_just_across_a_replacement(
      markers,
      seen[at - 1].surveyed_at,
      seen[at].surveyed_at,
    )
  }

  by_round
}

pub fn History.new(state: State, standing: Standing) -> History {
  claim succeeds and every id: Text {
    result.surveyed_at.get(id) == accepted_book(state, standing, id)?.surveyed_at
  }

  claim succeeds
    and every point: Text { result.figures.has(point) == standing.monitoring.has(point) }

  claim every id: Text {
    if accepted_book(state, standing, id) is some(book) { standing.heights(id, book) returns _ }
  }

  // A point has a figure for each accepted round that gives it a height, and for no other.
  claim succeeds and every point, figures in result.figures {
    every id: Text {
      figures.get(id)?.height
        == if accepted_book(state, standing, id) is some(book) {
          standing.heights(id, book).get(point)
        } else {
          none
        }
    }
  }

  claim succeeds and every point, markers in standing.monitoring {
    result.figures.get(point) is some(figures) and accumulates(figures, markers, result.surveyed_at)
  }

  rounds = accepted_rounds(state, standing)
  surveyed_at = Map.of(rounds, round => (round.id, round.surveyed_at))
  prove every round in rounds { surveyed_at.get(round.id) == round.surveyed_at }
  var figures = Map<Text, Figures>()
  for point, markers in standing.monitoring {
    invariant every name, found in figures {
      standing.monitoring.get(name) is some(its_markers)
        and accumulates(found, its_markers, surveyed_at)
    }

    invariant every name, found in figures {
      (every round in rounds { found.get(round.id)?.height == round.heights.get(name) })
        and every id, _ in found {
          any round in rounds { round.id == id }
        }
    }

    figures[point] = figures_of(point, markers, rounds)
  }

  History { surveyed_at, figures }
}

// When the latest accepted round was surveyed, whether or not it gave any figures.
pub fn History.last_surveyed(self) -> Moment? { @surveyed_at.values().max() }

pub data DatedFigure is Json { surveyed_at: Moment, round: Text, figure: format.Flat<Figure> }

pub fn DatedFigure.marker(self) -> Int { @figure.value.marker }

pub fn DatedFigure.settlement(self) -> Mm { @figure.value.settlement }

// The point's figures in the history's order, with their dates.
pub spec fn History.series(self, point: Str) -> [DatedFigure] {
  figures = @figures.get(point) else return []
  figures.entry_list().map(entry => DatedFigure {
    surveyed_at: @surveyed_at.get(entry.key) else Moment.epoch(),
    round: entry.key,
    figure: format.Flat(entry.value),
  })
}

pub fn History.by_point(self) -> Map<Text, List<DatedFigure>> {
  claim every point: Text { (result.get(point) else []) == @series(point) }
  claim every point: Text { result.has(point) == @figures.has(point) }
  claim every point, listed in result {
    @figures.get(point) is some(figures)
      and listed.size == figures.size
      and every at, entry in figures.entry_list() {
        listed[at].round == entry.key
          and listed[at].figure.value == entry.value
          and @surveyed_at.get(entry.key) == listed[at].surveyed_at
      }
  }

  var found = Map<Text, List<DatedFigure>>()
  for point, figures in @figures {
    found[point] = figures.map((round, figure) => {
      surveyed_at = @surveyed_at.get(round) else panic("a figure comes from an accepted round")
      DatedFigure { surveyed_at, round, figure: format.Flat(figure) }
    })
  }

  found
}

pub data DatedChange is Json { surveyed_at: Moment, change: format.Flat<Change> }

pub spec fn History.figure(self, point: Str, round: Str) -> Figure? {
  (try @figures.get(point)).get(round)
}

// Whether `shown` has each of the point's figures that differs, with its real values and date, and
// nothing else.
spec fn History.differs_at(self, after: History, point: Str, shown: [DatedChange]) -> Bool {
  is_complete = every round: Text {
    if @figure(point, round) != after.figure(point, round) {
      any dated in shown { dated.change.value.round == round }
    }
  }

  is_complete and every dated in shown {
    change = dated.change.value
    change.before != change.after
      and change.before == @figure(point, change.round)
      and change.after == after.figure(point, change.round)
      and (after.surveyed_at.get(change.round) else @surveyed_at.get(change.round))
        == dated.surveyed_at
  }
}

pub spec fn History.differs_by(self, after: History, shown: Map<Text, List<DatedChange>>) -> Bool {
  every point: Text { @differs_at(after, point, shown.get(point) else []) }
}

fn History.changes_at(self, after: History, point: Str) -> List<DatedChange> {
  claim @differs_at(after, point, result)

  figures = @figures.get(point) else panic("the point is one of this history's")
  new_figures = after.figures.get(point) else panic("no decision removes a point")
  var changes = settlement.changes(figures, new_figures).map(change => {
    surveyed_at = after.surveyed_at.get(change.round)
      else @surveyed_at.get(change.round)
      else panic("a figure comes from an accepted round")
    DatedChange { surveyed_at, change: format.Flat(change) }
  })

  changes.sort_by(change => change.surveyed_at)
  changes
}

// Compares two histories of one site, and leaves out the points at which nothing changes.
pub fn History.changes_to(self, after: History) -> Map<Text, List<DatedChange>> {
  proved require every point: Text { after.figures.has(point) == @figures.has(point) }
  claim @differs_by(after, result)

  var found = Map<Text, List<DatedChange>>()
  for point, _ in @figures {
    invariant every other: Text {
      if _rest.has(other) {
        not found.has(other)
      } else {
        @differs_at(after, other, found.get(other) else [])
      }
    }

    changes = @changes_at(after, point)
    if not changes.is_empty() { found[point] = changes }
  }

  found
}
