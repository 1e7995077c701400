// Finds which measures are stale, and which rest on a round that's in doubt.
import ./levels { Finding }
import ./measures
import ./snapshot { Snapshot }

spec fn is_in_doubt(round: Str, site: Snapshot) -> Bool {
  site.state.rounds.row((site.standing.id, round)) is some(stored)
    and site.standing.check(round, stored.book).is_in_doubt()
}

pub spec fn rests_on_doubt(found: Finding?, site: Snapshot) -> Bool {
  opaque
  found?.latest is some(latest) and any round in latest.rests_on { is_in_doubt(round, site) }
}

// What decides whether some findings are stale or doubtful.
pub type Caveats { last_surveyed: Moment?, doubtful_rounds: Set<Text> }

// Checking a round is slow, so none is checked twice, and a finding's rounds are checked only until
// one is found to be in doubt.
pub fn Caveats.new(site: Snapshot, found: [Finding]) -> Caveats {
  claim every finding in found { result.is_doubtful(finding) == rests_on_doubt(finding, site) }

  var sound = Set<Text>(), doubtful_rounds = Set<Text>()
  for at, finding in found {
    invariant every id in sound { not is_in_doubt(id, site) }
    invariant every id in doubtful_rounds { is_in_doubt(id, site) }
    invariant every done in found[..at] {
      done.latest is not some(latest)
        or doubtful_rounds.has_any(latest.rests_on)
        or every id in latest.rests_on { not is_in_doubt(id, site) }
    }

    latest = finding.latest else continue
    if doubtful_rounds.has_any(latest.rests_on) { continue }
    if find_doubt(latest.rests_on, edit sound, site) is some(id) { doubtful_rounds.add(id) }
  }

  Caveats { last_surveyed: site.history.last_surveyed(), doubtful_rounds }
}

// One of these rounds that's in doubt. `sound` remembers the rounds that were found not to be.
fn find_doubt(rounds: Set<Text>, edit sound: Set<Text>, site: Snapshot) -> Text? {
  proved require every id in sound { not is_in_doubt(id, site) }
  claim every id in sound { not is_in_doubt(id, site) }
  claim match result {
    some(id) => rounds.has(id) and is_in_doubt(id, site)
    none => every id in rounds { not is_in_doubt(id, site) }
  }

  for id in rounds {
    if sound.has(id) { continue }
    round =
      site.state.rounds.get((site.standing.id, id)) else panic("a figure comes from a stored round")
    if not site.standing.check(id, round.book).is_sound() { return id }
    sound.add(id)
  }

  none
}

pub fn Caveats.is_doubtful(self, finding: Finding) -> Bool {
  finding.latest is some(latest) and @doubtful_rounds.has_any(latest.rests_on)
}

pub fn Caveats.is_stale(self, finding: Finding) -> Bool {
  finding.latest is some(latest)
    and @last_surveyed is some(last)
    and last - latest.surveyed_at >= measures.week
}
