// A plain model of one round's checks, and random field books to try it on. It follows README.md
// and NOTES.md in whole hundredths, and uses none of the service's calculations.
import json { Json }
import random { Rng }
import ./field_book { Loop, Setup }
import ./units { Meters, Mm }

// The loop tolerance and the reference tolerance, in hundredths. The tests' site starts with these.
pub data Limits { closure: Int = 200, agreement: Int = 100 }

// The parts of a report that the model predicts.
pub data LoopReport { closes: Bool, length_m: Meters, misclosure_mm: Mm, corrections_mm: List<Mm>? }
pub data Pair { from: Text, to: Text, difference_mm: Mm }

pub data Report is Json {
  loop_tolerance_mm: Mm,
  reference_tolerance_mm: Mm,
  loops: List<LoopReport> = [],
  loop_conflicts: List<Pair> = [],
  references: Map<Text, Text> = Map(),
  reference_pairs: Set<Pair> = Set(),
  heights_mm: Map<Text, Mm> = Map(),
  without_height: Set<Text> = Set(),
}

// The nearest whole number to top / bottom. A half goes up.
fn nearest(top: Int, bottom: Int) -> Int {
  below = top.floor_div(bottom)
  if top - below * bottom < (below + 1) * bottom - top { below } else { below + 1 }
}

fn average(values: [Int]) -> Int { nearest(values.sum(), values.size) }

// One loop's value for one point.
data Level { point: Text, value: Int }

fn level_of(point: Str, levels: [Level]) -> Int? {
  values = levels.filter(it => it.point == point).map(it => it.value)
  if values.is_empty() { none } else { average(values) }
}

// Reports the loop, and returns its levels if it closes.
fn Report.add_loop(edit self, circuit: Loop, limits: Limits) -> List<Level>? {
  error = circuit.setups.sum(it => it.backsight.units - it.foresight.units)
  length = circuit.setups.sum(it => it.distance.units)
  closes = error * error * 100_000 <= limits.closure * limits.closure * length

  var levels = List<Level>(), corrections = List<Mm>(), risen = 0, walked = 0
  for setup in circuit.setups {
    risen += setup.backsight.units - setup.foresight.units
    walked += setup.distance.units
    spread = nearest(-error * walked, length)
    corrections.push(Mm.units(spread) - corrections.sum())
    if setup.to is some(point) { levels.push(Level { point, value: risen + spread }) }
  }

  for level in levels { @without_height.add(level.point) }
  @loops.push(LoopReport {
    closes,
    length_m: Meters.units(length),
    misclosure_mm: Mm.units(error),
    corrections_mm: if closes { corrections } else { none },
  })

  if closes { levels } else { none }
}

// How far each point of the loop is below its level among `others`, from least to most.
fn gaps_to(others: [Level], own: [Level]) -> List<Level> {
  own
    .filter_map(it => Level { ..it, value: (try level_of(it.point, others)) - it.value })
    .sorted_by(it => it.value)
}

fn Report.add_conflict(edit self, gaps: [Level], limits: Limits) {
  [least, .., most] = gaps else return
  if most.value - least.value <= limits.agreement { return }
  difference_mm = Mm.units(most.value - least.value)
  @loop_conflicts.push(Pair { from: most.point, to: least.point, difference_mm })
}

// Puts the worst conflicts first, and drops each whose rise has been listed.
fn Report.rank_conflicts(edit self) {
  ranked = @loop_conflicts.sorted_by(it => -it.difference_mm)
  @loop_conflicts =
    ranked.group_by(it => (min(it.from, it.to), max(it.from, it.to))).values().map(it => it[0])
}

// Takes the first loop that's waiting, and fits on each one that it leads to.
fn Report.take_network(edit self, edit waiting: List<List<Level>>, limits: Limits) -> List<Level> {
  var network = waiting.remove(0), at = 0
  while at < waiting.size {
    gaps = gaps_to(network, waiting[at])
    if gaps.is_empty() {
      at += 1
      continue
    }

    @add_conflict(gaps, limits)
    for it in waiting.remove(at) {
      network.push(Level { ..it, value: it.value + average(gaps.map(gap => gap.value)) })
    }

    at = 0
  }

  network
}

fn verdict(own: Int, offsets: [Int], limits: Limits) -> Text {
  backed = offsets.filter(a => 2 * offsets.count(b => limits.agree(a, b)) > offsets.size)
  stable = backed.filter(a => backed.all(b => limits.agree(a, b)))
  if offsets.size == 1 { return "unchecked" }
  if stable.any(other => not limits.agree(own, other)) { return "moved" }
  if stable.has(own) { "stable" } else { "suspect" }
}

// The verdict in a network whose loops conflict by at most this much.
fn verdict_with_conflict(own: Int, offsets: [Int], conflict: Int, limits: Limits) -> Text {
  usual = verdict(own, offsets, limits)
  is_near_stable = offsets.any(other => {
    verdict(other, offsets, limits) == "stable"
      and (own - other).abs() <= limits.agreement + conflict
  })

  if usual == "stable" or (usual == "moved" and is_near_stable) { "suspect" } else { usual }
}

fn Limits.agree(self, a: Int, b: Int) -> Bool { max(a, b) - min(a, b) <= @agreement }

fn Report.tie(edit self, network: [Level], known: Map<Text, Mm>, limits: Limits) {
  offsets = known.filter_map((point, height) => Level {
    point,
    value: (try level_of(point, network)) - height.units,
  })

  if offsets.is_empty() { return }

  values = offsets.map(it => it.value)
  worst = @loop_conflicts.first_where(it => level_of(it.to, network) is not none)?.difference_mm
  for own in offsets {
    @references[own.point] = match worst {
      some(conflict) => verdict_with_conflict(own.value, values, conflict.units, limits)
      none => verdict(own.value, values, limits)
    }

    for other in offsets.filter(it => own.point < it.point) {
      difference_mm = Mm.units(other.value - own.value)
      @reference_pairs.add(Pair { from: own.point, to: other.point, difference_mm })
    }
  }

  for Level { point, .. } in network {
    level = level_of(point, network) else panic("the point is in the network")
    @heights_mm[point] = Mm.units(level - average(values))
    _ = @without_height.swap_remove(point)
  }
}

// `known` has the references that are in use.
pub fn Report.new(loops: [Loop], known: Map<Text, Mm>, limits: Limits = Limits {}) -> Report {
  var report = Report {
    loop_tolerance_mm: Mm.units(limits.closure),
    reference_tolerance_mm: Mm.units(limits.agreement),
  }

  var waiting = List<List<Level>>()
  for circuit in loops {
    if report.add_loop(circuit, limits) is some(levels) { waiting.push(levels) }
  }

  closed = copy waiting
  var networks = List<List<Level>>()
  while not waiting.is_empty() { networks.push(report.take_network(edit waiting, limits)) }

  for at, own in closed {
    for earlier in closed[..at] { report.add_conflict(gaps_to(earlier, own), limits) }
  }

  report.rank_conflicts()
  for network in networks { report.tie(network, known, limits) }
  report
}

fn jitter(edit rng: Rng, hundredths: Int) -> Mm {
  Mm.units(rng.below(2 * hundredths + 1) - hundredths)
}

// A loop around some of these points, with turning points, uneven distances and small errors.
fn random_loop(edit rng: Rng, take ground: List<(Text, Mm)>) -> Loop {
  rng.shuffle(edit ground)
  stops = ground.first_items(2 + rng.below(4))
  var setups = List<Setup>()
  for at, (_, from) in stops {
    (to, height) = stops[(at + 1) % stops.size]
    if rng.below(3) == 0 { setups.push(random_setup(edit rng, 0)) }
    setups.push(Setup { ..random_setup(edit rng, height - from), to })
  }

  // A misread staff fails the loop. One that stood on a pebble doesn't, but sets it against others.
  match rng.below(6) {
    0 => setups[0].backsight += jitter(edit rng, 900)
    1 => {
      setups[0].foresight -= 2
      setups[1].backsight -= 2
    }
    else => {}
  }

  Loop { start: stops[0].0, setups }
}

fn random_setup(edit rng: Rng, rise: Mm) -> Setup {
  backsight = 1500 + jitter(edit rng, 20_000)
  foresight = backsight - rise + jitter(edit rng, 30)
  Setup { backsight, foresight, distance: Meters.units(1 + rng.below(9_000)) }
}

// One to four loops around points of about these heights, of which a few have moved.
pub fn random_loops(edit rng: Rng, points: Map<Text, Mm>) -> List<Loop> {
  var ground = List<(Text, Mm)>(), loops = List<Loop>()
  for name, height in points {
    movement = if rng.below(4) == 0 { jitter(edit rng, 500) } else { Mm(0) }
    ground.push((name, height + movement))
  }

  for _ in 0..=rng.below(4) { loops.push(random_loop(edit rng, ground)) }
  loops
}
