// Which measures are doubtful, and until when.
import server/scenarios
import ../books { around }
import ../units { Mm }
import ./kit/days { day }
import ./kit/decisions { acceptance, replacement, retirement, withdrawal }
import ./kit/firm { restart }
import ./kit/sites { Site, survey, with_triggers }

with scenarios

// One round of a generated history.
data Visit { fault: Fault, reach: Reach, p_sinks: u8, is_soon: Bool, new_marker: Reach? }
type Fault = no_fault | b_has_sunk | b_has_sunk_and_is_read_alone
type Reach = p | q | both

// All five measures of a site on which nothing seems to have moved.
fn all_zero(ending: Str) -> List<Text> {
  ["settlement P", "settlement Q", "rate P", "rate Q", "tilt P-Q 0.00"].map(
    measure => "{measure} 0.00 green {ending}"
  )
}

test "a reference that moved makes its round's measures doubtful, until it's retired" {
  with_triggers(site => {
    site.add_round(0, [survey(500, 600)])
    site.add_round(30, [survey(497, 597, b: 1191)], "B is being watched")
    expect site.measures() == all_zero("day 30 doubtful")
    expect site.alert_changes(retirement("B")) == [
      "rate P 0.00 green day 30 doubtful > rate P 3.00 amber day 30",
      "rate Q 0.00 green day 30 doubtful > rate Q 3.00 amber day 30",
    ]

    site.decide(retirement("B"))
    expect site.level() == "amber" and not site.measures().any(it => it.contains("doubtful"))
  })
}

test "a flagged reference that's then read alone needs no reason, but its measures are doubtful" {
  with_triggers(site => {
    site.add_round(0, [survey(500, 600)])
    site.add_round(30, [survey(470, 570, b: 1170)], "B sank")
    round = site.upload(60, [around([("P", 470), ("Q", 570), ("B", 1170)])])
    expect site.alert_changes(acceptance(round)) == [
      "settlement P 20.00 red day 30 doubtful > settlement P 0.00 green day 60 doubtful",
      "settlement Q 20.00 red day 30 doubtful > settlement Q 0.00 green day 60 doubtful",
    ]

    site.decide(acceptance(round))
    expect site.measures() == [
      "rate P -20.00 red day 60 doubtful",
      "rate Q -20.00 red day 60 doubtful",
      "settlement P 0.00 green day 60 doubtful",
      "settlement Q 0.00 green day 60 doubtful",
      "tilt P-Q 0.00 0.00 green day 60 doubtful",
    ]
  })
}

test "a round on a single reference is in doubt, and so is one whose loops each have their own" {
  with_triggers(site => {
    site.add_round(0, [survey(500, 600)])
    site.add_round(30, [around([("P", 475), ("Q", 575), ("B", 1175)])])
    expect site.measures() == all_zero("day 30 doubtful")

    split = Site.with_triggers(site.member)
    for (on_day, b) in [(0, Mm(1200)), (30, 1188)] {
      loops = [around([("A", 1000), ("P", 500)]), around([("B", b), ("Q", 600)])]
      split.add_round(on_day, loops)
    }

    expect split.measures().has("tilt P-Q -12.00 -2.00 red day 30 doubtful")
    expect split.doubtful().size == 5
  })
}

test "retiring all references but one makes every measure doubtful, though no level changes" {
  with_triggers(site => {
    site.add_round(0, [survey(500, 600)])
    site.add_round(30, [survey(497, 597)])
    site.decide(retirement("B"))
    sound = site.measures()
    expect sound == [
      "rate P 3.00 amber day 30",
      "rate Q 3.00 amber day 30",
      "settlement P 3.00 green day 30",
      "settlement Q 3.00 green day 30",
      "tilt P-Q 0.00 0.00 green day 30",
    ]

    shown = site.preview(retirement("C"))
    expect shown.json_at("changes") == `{}` and shown.json_at("alert_changes") == "[]"
    expect site.approve(shown).int_at("revision") == 5
    expect site.measures() == sound.map(measure => "{measure} doubtful")

    site.decide(withdrawal(5))
    expect site.measures() == sound
  })
}

test "a baseline that's in doubt makes the measures from it doubtful, until that's cleared" {
  with_triggers(site => {
    site.add_round(0, [survey(500, 600, b: 1209)], "B is being watched")
    site.add_round(30, [survey(497, 597)])
    expect site.measures() == all_zero("day 30 doubtful")
    restart()
    expect site.measures() == all_zero("day 30 doubtful")
    expect site.alert_changes(retirement("B")) == [
      "rate P 0.00 green day 30 doubtful > rate P 3.00 amber day 30",
      "rate Q 0.00 green day 30 doubtful > rate Q 3.00 amber day 30",
    ]

    site.add_round(60, [survey(497, 597)])
    expect site.doubtful() == [
      "settlement P 0.00 green day 60 doubtful",
      "settlement Q 0.00 green day 60 doubtful",
      "tilt P-Q 0.00 0.00 green day 60 doubtful",
    ]

    site.decide(retirement("B"))
    expect site.measures()[..2]
      == ["settlement P 3.00 green day 60", "settlement Q 3.00 green day 60"]
    expect site.doubtful() == []
  })
}

test "a round in doubt cancels out, unless a rate is measured from it or it borders a replacement" {
  with_triggers(site => {
    site.add_round(0, [survey(500, 600)])
    site.add_round(30, [survey(500, 600, b: 1191)], "B is being watched")
    site.add_round(60, [survey(500, 600)])
    expect site.measures() == [
      "rate P 3.00 amber day 60 doubtful",
      "rate Q 3.00 amber day 60 doubtful",
      "settlement P 0.00 green day 60",
      "settlement Q 0.00 green day 60",
      "tilt P-Q 0.00 0.00 green day 60",
    ]

    site.add_round(90, [survey(500, 600)])
    expect site.measures() == all_zero("day 90")
    for (on_day, settlement) in [(45, "-3.00"), (15, "3.00")] {
      site.decide(replacement("P", day(on_day)))
      expect site.doubtful() == [
        "settlement P {settlement} green day 90 doubtful",
        "tilt P-Q 0.00 0.00 green day 90 doubtful",
      ]

      site.decide(withdrawal(site.alerts().int_at("revision")))
    }

    site.decide(replacement("P", day(75)))
    expect site.doubtful() == ["rate P 3.00 amber day 60 stale doubtful"]
  })
}

test "a tilt rests only on rounds that read both ends, and on a replacement of either" {
  with_triggers(site => {
    site.add_round(0, [survey(500, none, b: 1191)], "B is being watched")
    site.add_round(30, [survey(500, 600)])
    site.add_round(60, [survey(500, 600, b: 1191)], "B is being watched")
    site.add_round(90, [survey(none, 600)])
    site.add_round(120, [survey(500, 600)])
    expect site.measures().has("tilt P-Q 0.00 0.00 green day 120")

    site.decide(replacement("Q", day(105)))
    expect site.measures().has("tilt P-Q 0.00 0.00 green day 120 doubtful")
    expect site.measures().has("settlement Q 0.00 green day 120")
  })
}

test "a measure that isn't doubtful is what it would be if no reference had ever moved" (
  visits: [Visit; 5],
) {
  set_time_limit(120s)
  with_triggers(site => {
    twin = Site.with_triggers(site.member)
    var today = 0, p = Mm(500)
    for visit in visits {
      today += if visit.is_soon { 3 } else { 30 }
      p -= Mm.units(visit.p_sinks)
      for (point, reach) in [("P", Reach.p), ("Q", Reach.q)] {
        if visit.new_marker != reach and visit.new_marker != :both { continue }
        for either in [site, twin] { either.decide(replacement(point, day(today))) }
      }

      on_building: List<(Str, Mm)> = match visit.reach {
        :p => [("P", p)]
        :q => [("Q", Mm(600))]
        :both => [("P", p), ("Q", Mm(600))]
      }

      sound = around(on_building + [("A", Mm(1000)), ("B", Mm(1200)), ("C", Mm(900))])
      circuit = match visit.fault {
        :no_fault => sound
        :b_has_sunk => around(on_building + [("A", Mm(1000)), ("B", Mm(1191)), ("C", Mm(900))])
        :b_has_sunk_and_is_read_alone => around(on_building + [("B", Mm(1180))])
      }

      site.add_round(today, [circuit], "B may have sunk")
      twin.add_round(today, [sound])
      truth = twin.measures()
      expect not truth.any(measure => measure.ends_with("doubtful"))
      for measure in site.measures() { expect measure.ends_with("doubtful") or truth.has(measure) }
    }
  })
}
