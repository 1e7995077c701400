// A plain model of one monitoring point P, on a site whose reference B may sink while A and C stay
// put. It works from the true heights, and uses none of the service's calculations.
import json { Json }
import ./books { around }
import ./field_book { Loop }
import ./units { Mm }

pub type Month = Int where 1 <= it <= 4
pub type Drop = Int where -9 <= it <= 9

// B sinks by three times `b`, so that a third of it is exact. The loop may leave out A and C.
pub data Visit { month: Month, p: Drop, b: Drop, only_b: Bool }

pub type Step = level(Visit) | retire_b(Month?) | replace_p(Month)

pub fn route(visit: Visit) -> Loop {
  points = [
    ("P", Mm(500 - visit.p)),
    ("B", Mm(1200 - 3 * visit.b)),
    ("A", Mm(1000)),
    ("C", Mm(900)),
  ]
  around(if visit.only_b { points[..2] } else { points[..] })
}

pub data Figure is Json { marker: Int, height_mm: Mm, settlement_mm: Mm }

// The steps that have been approved.
pub data Model { steps: List<Step> = [] }

fn Model.trusts_b(self, month: Int) -> Bool {
  not @steps.any(step => step is :retire_b(from) and (from is not some(first) or first <= month))
}

pub fn Model.refuses(self, step: Step) -> Bool {
  match step {
    :level(visit) => visit.only_b and not @trusts_b(visit.month)
    :retire_b(some(from)) => not @trusts_b(from)
    :retire_b(none) | :replace_p(_) => @steps.has(step)
  }
}

pub fn Model.figures(self) -> List<Figure> {
  var figures = List<Figure>(), marker = 1, sunk = 0
  var unsunk: Int? = none  // Where the present marker would be if the point had never sunk.
  for month in 1..=4 {
    if @steps.has(:replace_p(month)) {
      marker += 1
      unsunk = none
    }

    for step in @steps {
      :level(visit) = step else continue
      if visit.month != month or @refuses(step) { continue }
      bias = if not @trusts_b(month) { 0 } else if visit.only_b { 3 * visit.b } else { visit.b }
      height = 500 - visit.p + bias
      origin = unsunk else (height + sunk)
      unsunk = origin
      sunk = origin - height
      figures.push(Figure { marker, height_mm: Mm(height), settlement_mm: Mm(sunk) })
    }
  }

  figures
}

// P's figures in a settlement reply, by round.
pub fn figures_in(reply: Str) -> Map<Text, Figure> {
  var figures = Map<Text, Figure>()
  history = json.parse(reply)
  for item in history.at("points").at("P").items() {
    figures[item.at("round").text()] = item.decode<Figure>()
  }

  figures
}

// What they'd be after the changes in a preview.
pub fn with_changes(take figures: Map<Text, Figure>, reply: Str) -> Map<Text, Figure> {
  shown = json.decode<Preview>(reply)
  changes = shown.changes.get("P") else return figures
  for change in changes {
    expect figures.swap_remove(change.round) == change.before
    if change.after is some(figure) { figures[change.round] = figure }
  }

  figures
}

data Change { round: Text, before: Figure?, after: Figure? }
data Preview is Json { changes: Map<Text, List<Change>> }
