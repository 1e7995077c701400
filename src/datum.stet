// Ties a round's levels to the site's references, which turns them into heights.
import ./closure
import ./field_book { Loop }
import ./network { Discrepancy, Levels }
import ./stability { Stability }
import ./units { Mm, Tolerance, mean }

// By the name of the point.
pub type Heights = Map<Text, Mm>

// Each reference that is in the network, with its level less its known height.
fn offsets_in(levels: Levels, references: Heights) -> Map<Text, Mm> {
  Map.of_pairs(references.filter_map((name, known) => (Text(name), (try levels.get(name)) - known)))
}

// Each network is placed so that its references have their known heights on average. One without
// any reference gives no heights.
fn tie(networks: [Levels], references: Heights) -> Heights {
  var found = Heights()
  for levels in networks {
    offsets = offsets_in(levels, references).values()
    if offsets.is_empty() { continue }
    offset = mean(offsets)
    for point, level in levels { found[point] = level - offset }
  }

  found
}

// The heights that a round contributes to the site's history.
pub fn heights(loops: [Loop], tolerance: Tolerance, references: Heights) -> Heights {
  // They're what they would be if the loops outside tolerance weren't in the book at all.
  spec closed = loops.filter(circuit => closure.is_within(circuit, tolerance))
  claim identical(result, tie(network.join(closed).networks, references))

  tie(network.join_closed(loops, tolerance).networks, references)
}

// `pairs` has the measured rise between every two references, less the rise between their known
// heights.
pub data Comparison { verdicts: Map<Text, Stability> = Map(), pairs: List<Discrepancy> = [] }

// References can be compared only if they're in the same network.
pub fn compare_references(
  networks: [Levels],
  references: Heights,
  tolerance: Tolerance,
) -> Comparison {
  var comparison = Comparison {}
  for levels in networks {
    found = offsets_in(levels, references)
    (names, offsets) = (found.keys(), found.values())
    for i, verdict in stability.judge(offsets, tolerance) {
      comparison.verdicts[names[i]] = verdict
      for j in i + 1..names.size {
        comparison.pairs.push(Discrepancy {
          from: names[i],
          to: names[j],
          difference: offsets[j] - offsets[i],
        })
      }
    }
  }

  comparison
}
