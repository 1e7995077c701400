// What a standing should be after some decisions, for the claims about the replay.
part of standing

// Each of these follows one thing through the decisions in force, of which the latest counts.
pub spec fn status_after(rulings: [Ruling], round: Str) -> Status {
  claim if result is :accepted {
    any ruling in rulings {
      ruling.decision is :accept_round(choice) and choice.round == round
    }
  }

  match rulings.last()?.decision {
    none => :pending
    some(:accept_round(choice)) if choice.round == round => :accepted
    some(:reject_round(choice)) if choice.round == round => :rejected
    else => status_after(rulings[..rulings.size - 1], round)
  }
}

spec fn decided_under(rulings: [Ruling], round: Str) -> Tolerances? {
  claim (result is none) == (status_after(rulings, round) is :pending)

  last = try rulings.last()
  match last.decision {
    :accept_round(choice) if choice.round == round => last.tolerances
    :reject_round(choice) if choice.round == round => last.tolerances
    else => decided_under(rulings[..rulings.size - 1], round)
  }
}

spec fn service_after(rulings: [Ruling], name: Str) -> Service {
  match rulings.last()?.decision {
    none => :in_use
    some(:retire_reference(retirement)) if retirement.point == name => {
      if retirement.from is some(from) { :retired_from(from) } else { :retired_throughout }
    }
    else => service_after(rulings[..rulings.size - 1], name)
  }
}

spec fn height_after(rulings: [Ruling], name: Str, entered: Mm) -> Mm {
  match rulings.last()?.decision {
    none => entered
    some(:correct_height(correction)) if correction.point == name => correction.height_mm
    else => height_after(rulings[..rulings.size - 1], name, entered)
  }
}

spec fn replacements(rulings: [Ruling], name: Str) -> [Moment] {
  last = rulings.last() else return []
  earlier = replacements(rulings[..rulings.size - 1], name)
  if last.decision is :replace_marker(Replacement { point, at }) and point == name {
    earlier + [at]
  } else {
    earlier
  }
}

spec fn triggers_after(rulings: [Ruling]) -> Triggers? {
  match rulings.last()?.decision {
    none => none
    some(:set_triggers(agreed)) => agreed
    else => triggers_after(rulings[..rulings.size - 1])
  }
}

// Whether this is just what these rulings make of the stored site and its points.
pub spec fn Standing.is_after(self, state: State, rulings: [Ruling]) -> Bool {
  state.sites.row(@id) is some(site)
    and @present_tolerances == site.tolerances()
    and @triggers == triggers_after(rulings)
    and (every round: Text { @status(round) == status_after(rulings, round) })
    and (every round: Text {
      @tolerances(round) == (decided_under(rulings, round) else site.tolerances())
    })
    and every name: Text {
      match state.points.row((@id, name)) {
        none => not @references.has(name) and not @monitoring.has(name)
        some(:reference(entered)) => not @monitoring.has(name)
          and @references.get(name) is some(reference)
          and reference.height == height_after(rulings, name, entered)
          and reference.service == service_after(rulings, name)
        some(:monitoring) => not @references.has(name)
          and @monitoring.get(name) is some(markers)
          and markers.replaced_at == replacements(rulings, name)
      }
    }
}

// Whether this differs from `before` by the ruling, and in nothing else.
pub spec fn Standing.follows(self, before: Standing, ruling: Ruling) -> Bool {
  @id == before.id and every state: State {
    every earlier: Rulings {
      if before.is_after(state, earlier.list) { @is_after(state, earlier.list + [ruling]) }
    }
  }
}

// A list of any length, where a plain List would have a limit.
spec data Rulings { list: List<Ruling> }
