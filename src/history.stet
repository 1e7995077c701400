// A site's settlement history. It's never stored, but recalculated from the raw readings, so a
// preview and the history that follows its approval come from the same code.
import format
import json { Json }
import server/http
import ./datum { Heights }
import ./settlement { Change, Figure, Figures, Observation }
import ./standing { Standing }
import ./state { State }

// The limits for a route that recalculates a history. They leave room for the largest site.
pub const route_limits = http.Options { cpu: 60s, memory: 1 << 30, time_limit: 120s }

data AcceptedRound { id: Text, surveyed_at: Moment, heights: Heights }

// In the order that they were surveyed, and on a tie, that they were uploaded.
fn accepted_rounds(state: State, standing: Standing) -> List<AcceptedRound> {
  var rounds = List<AcceptedRound>()
  for (site, id) in state.rounds.all().under(standing.id).keys() {
    if standing.status(id) is not :accepted { continue }
    book = state.round(site, id).book
    rounds.push(AcceptedRound {
      id,
      surveyed_at: book.surveyed_at,
      heights: standing.heights(book),
    })
  }

  rounds.sort_by(round => round.surveyed_at)
  rounds
}

pub type History {
  surveyed_at: Map<Text, Moment>,  // by round
  figures: Map<Text, Figures>,     // by monitoring point
}

pub fn History.new(state: State, standing: Standing) -> History {
  rounds = accepted_rounds(state, standing)
  var figures = Map<Text, Figures>()
  for point, markers in standing.monitoring {
    var ids = List<Text>(), series = List<Observation>()
    for round in rounds {
      height = round.heights.get(point) else continue
      ids.push(round.id)
      series.push(Observation { marker: markers.number_at(round.surveyed_at), height })
    }

    var by_round = Figures()
    for at, figure in settlement.accumulate(series) { by_round[ids[at]] = figure }
    figures[point] = by_round
  }

  History { surveyed_at: Map.of(rounds, round => (round.id, round.surveyed_at)), figures }
}

pub data DatedFigure is Json { surveyed_at: Moment, round: Text, figure: format.Flat<Figure> }

pub fn History.by_point(self) -> Map<Text, List<DatedFigure>> {
  var found = Map<Text, List<DatedFigure>>()
  for point, figures in @figures {
    found[point] = figures.map((round, figure) => {
      surveyed_at = @surveyed_at.get(round) else panic("a figure comes from an accepted round")
      DatedFigure { surveyed_at, round, figure: format.Flat(figure) }
    })
  }

  found
}

pub data DatedChange is Json { surveyed_at: Moment, change: format.Flat<Change> }

// Compares two histories of one site, and leaves out the points at which nothing changes.
pub fn History.changes_to(self, after: History) -> Map<Text, List<DatedChange>> {
  var found = Map<Text, List<DatedChange>>()
  for point, figures in @figures {
    new_figures = after.figures.get(point) else panic("no decision removes a point")
    var changes = settlement.changes(figures, new_figures).map(change => {
      surveyed_at =
        after.surveyed_at.get(change.round) else panic("an accepted round stays accepted")
      DatedChange { surveyed_at, change: format.Flat(change) }
    })

    changes.sort_by(change => change.surveyed_at)
    if not changes.is_empty() { found[point] = changes }
  }

  found
}
