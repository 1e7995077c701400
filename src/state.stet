// The stored data, and the rules that it follows. Rows are kept in memory, and each change is
// synced to a log on disk before its response is sent.
import error
import server/saved_state { Tx }
import server/store
import ./access { Role }
import ./decision { Decision, Ruling }
import ./field_book { FieldBook }
import ./units { KnownHeight, Tolerance, Tolerances }

part proofs/state

pub type SiteName = Text where 1 <= it.size <= 200

// Tolerances are saved in a shape of their own, which only this module sees. The releases from
// before they could be changed saved them with the site alone, and an upgrade can't copy them from
// there into a preview or an approval, since it sees one row at a time. So a site keeps its first
// ones for good, and those apply to any row that has none saved with it.
pub type Site {
  pub readonly name: SiteName,
  first_loop_tolerance: Tolerance,
  first_reference_tolerance: Tolerance,
  saved_tolerances: Tolerances? = none,
}

pub Site is store.Row {
  first_loop_tolerance as "loop_tolerance"
  first_reference_tolerance as "reference_tolerance"
  saved_tolerances as "amended"
}

pub fn Site.new(take name: SiteName, tolerances: Tolerances) -> Site {
  Site {
    name,
    first_loop_tolerance: tolerances.loop_mm,
    first_reference_tolerance: tolerances.reference_mm,
  }
}

fn Site.first_tolerances(self) -> Tolerances {
  Tolerances { loop_mm: @first_loop_tolerance, reference_mm: @first_reference_tolerance }
}

pub fn Site.tolerances(self) -> Tolerances { @saved_tolerances else @first_tolerances() }

pub fn Site.set_tolerances(edit self, tolerances: Tolerances) { @saved_tolerances = tolerances }

fn Site.is_set_up_like(self, other: Site) -> Bool {
  self == Site { ..other, saved_tolerances: @saved_tolerances }
}

// A reference is supposed to be stable, and a monitoring point is on the building.
pub type Point = reference(KnownHeight) | monitoring

// Who did something, and when.
pub data Signature { member: Text, name: Text, at: Moment }

pub fn Signature.new(tx: Tx) -> Signature {
  member = tx.members.get(tx.user_id) else panic("only a signed-in member saves anything")
  Signature { member: tx.user_id, name: member.name, at: tx.now }
}

pub data Round { book: FieldBook, uploaded: Signature }

// A decision whose effects were shown to an engineer, when the site was at `revision`.
pub type Preview {
  pub readonly decision: Decision,
  pub readonly revision: Int,
  pub readonly engineer: Text,
  saved_tolerances: Tolerances? = none,
}

pub Preview is store.Row { saved_tolerances as "amended" }

pub fn Preview.new(take ruling: Ruling, revision: Int, engineer: Str) -> Preview {
  Preview { decision: ruling.decision, revision, engineer, saved_tolerances: ruling.tolerances }
}

// Those that its site had when it was worked out.
fn Preview.tolerances(self, site: Site) -> Tolerances {
  @saved_tolerances else site.first_tolerances()
}

// Whether what it showed still holds under the site's tolerances. Only an acceptance's effects
// depend on those, since every other round in the history keeps its own.
pub fn Preview.suits(self, site: Site) -> Bool {
  @decision is not :accept_round(_) or @tolerances(site) == site.tolerances()
}

pub type Approval {
  pub readonly decision: Decision,
  pub readonly preview: Text,
  pub readonly note: Text,
  pub readonly signed: Signature,
  saved_tolerances: Tolerances? = none,
}

pub Approval is store.Row { saved_tolerances as "amended" }

pub fn Approval.new(
  take ruling: Ruling,
  preview: Str,
  note: Str,
  take signed: Signature,
) -> Approval {
  Approval { decision: ruling.decision, preview, note, signed, saved_tolerances: ruling.tolerances }
}

// Those that its site had when it was approved.
pub fn Approval.tolerances(self, site: Site) -> Tolerances {
  @saved_tolerances else site.first_tolerances()
}

pub fn Approval.ruling(self, site: Site) -> Ruling {
  Ruling { decision: @decision, tolerances: @tolerances(site) }
}

pub type State {
  pub sites: store.Table<Text, Site> = store.Table(),
  pub points: store.Table<(Text, Text), Point> = store.Table(),       // by site and name
  pub rounds: store.Table<(Text, Text), Round> = store.Table(),       // by site and id
  pub previews: store.Table<(Text, Text), Preview> = store.Table(),   // by site and id
  pub approvals: store.Table<(Text, Int), Approval> = store.Table(),  // by site and revision
}

pub State is store.Tables

pub fn State.site(self, id: Str) -> Site { error.found(@sites.get(id)) }

pub fn State.round(self, site: Str, id: Str) -> Round { error.found(@rounds.get((site, id))) }

// A site starts at revision 0, and each approval takes it to the next.
pub fn State.revision(self, site: Str) -> Int { @approvals.count_under(site) }

spec fn State.approvals_of(self, site: Str) -> [((Text, Int), Approval)] {
  claim result.strictly_sorted((a, b) => a.0 < b.0)
  claim every row in result {
    row.0.0 == site and identical(@approvals.row((site, row.0.1)), some(row.1))
  }

  claim every number: Int {
    @approvals.row((site, number)) is none or any row in result { row.0.1 == number }
  }

  prove @approvals.entries().strictly_sorted((a, b) => a.0 < b.0)

  @approvals.entries().filter(row => row.0.0 == site)
}

// What has been approved for a site, in the order of its revisions.
pub spec fn State.approved(self, site: Str) -> [Ruling] {
  stored = @sites.row(site) else return []
  @approvals_of(site).map(row => row.1.ruling(stored))
}

pub fn State.rulings(self, site: Str) -> List<Ruling> {
  claim succeeds == (@sites.row(site) is not none)
  claim if succeeds { result == @approved(site) }

  stored = @site(site)
  rows = @approvals.all().under(site).to_list()
  proof same_members_sorted(rows, @approvals_of(site), (a, b) => a.0 < b.0)
  rows.map(row => row.1.ruling(stored))
}

// Whether each site's approvals are numbered from 1 up to its revision.
pub spec fn State.has_numbered_approvals(self) -> Bool {
  every site: Text {
    every number: Int {
      (@approvals.row((site, number)) is not none)
        == (1 <= number <= @approvals.count_in(:under(site)))
    }
  }
}

// Whether each point that a round visits is stored, and so is each round that has been accepted.
pub spec fn State.has_all_that_it_names(self) -> Bool {
  has_points = every key: (Text, Text) {
    if @rounds.row(key) is some(round) {
      every circuit in round.book.loops {
        every setup in circuit.setups {
          setup.to is not some(to) or @points.row((key.0, to)) is not none
        }
      }
    }
  }

  has_points and every key: (Text, Int) {
    if @approvals.row(key)?.decision is some(:accept_round(choice)) {
      @rounds.row((key.0, choice.round)) is not none
    }
  }
}

// What's true of an empty store, and that `rules` proves every change to keep true.
pub spec fn State.is_valid(self) -> Bool { @has_numbered_approvals() and @has_all_that_it_names() }

pub proof fn new_state_is_valid() { claim State {}.is_valid() }

// Whether this has every row that `earlier` had, apart from the previews and the sites' present
// tolerances.
pub spec fn State.extends(self, earlier: State) -> Bool {
  (every id: Text {
    earlier.sites.row(id) is not some(was)
      or (@sites.row(id) is some(site) and site.is_set_up_like(was))
  })
    and (every key: (Text, Text) {
      earlier.points.row(key) is none or identical(@points.row(key), earlier.points.row(key))
    })
    and (every key: (Text, Text) {
      earlier.rounds.row(key) is none or identical(@rounds.row(key), earlier.rounds.row(key))
    })
    and (every key: (Text, Int) {
      earlier.approvals.row(key) is none
        or identical(@approvals.row(key), earlier.approvals.row(key))
    })
}

pub const database = saved_state.Database<State>.new()

pub State is saved_state.Stored {
  keeps_members = true

  // This runs after every change, whichever route made it. If a rule is broken, nothing is saved.
  fn rules(before: State, after: State, edit tx: Tx) {
    // A new table won't compile until it's listed here.
    State { sites, points, rounds, previews, approvals } = after

    is_only_amended = sites.all_changes(before.sites, (_, old_site, new_site) => {
      old_site is not some(was) or (new_site is some(site) and site.is_set_up_like(was))
    })

    kept_sites = tx.keeps_rule("only a site's present tolerances are altered", is_only_amended)
    proved require kept_sites

    kept_points =
      tx.keeps_rule("a point is never altered", points.all_old_rows(before.points, _ => false))
    proved require kept_points

    // Otherwise a point that was added later could change old figures, with no approval.
    names_known_points = rounds.all_changes(before.rounds, ((site, _), _, added) => {
      added is not some(round) or round.book.visits_only(name => points.has((site, name)))
    })

    kept_names_known_points =
      tx.keeps_rule("a round visits only its site's points", names_known_points)
    proved require kept_names_known_points

    kept_readings = tx.keeps_rule(
      "raw readings are never altered",
      rounds.all_old_rows(before.rounds, _ => false),
    )
    proved require kept_readings

    kept_approvals = tx.keeps_rule(
      "an approval is never altered",
      approvals.all_old_rows(before.approvals, _ => false),
    )
    proved require kept_approvals

    is_previewed = approvals.all_changes(before.approvals, ((site, revision), _, added) => {
      added is some(approval)
        and before.previews.get((site, approval.preview)) is some(seen)
        and seen.decision == approval.decision
        and seen.engineer == tx.user_id
        and seen.revision == before.revision(site)
        and revision == seen.revision + 1
    })

    kept_is_previewed = tx.keeps_rule(
      "a decision is previewed by its approver, on the current revision",
      is_previewed,
    )
    proved require kept_is_previewed

    // Otherwise a change of tolerances could alter figures, with no preview of that.
    has_tolerances = approvals.all_changes(before.approvals, ((id, _), _, added) => {
      added is some(approval)
        and before.sites.get(id) is some(site)
        and before.previews.get((id, approval.preview)) is some(seen)
        and approval.tolerances(site) == site.tolerances()
        and seen.suits(site)
    })

    kept_has_tolerances = tx.keeps_rule(
      "an approval has its site's tolerances, and an acceptance was previewed under them",
      has_tolerances,
    )
    proved require kept_has_tolerances

    // Otherwise an upload could arrive already accepted. The preview finds the round, but in an
    // earlier request, so this rule is only checked.
    accepts_uploaded = approvals.all_changes(before.approvals, ((site, _), _, added) => {
      added?.decision is not some(:accept_round(choice)) or rounds.has((site, choice.round))
    })

    tx.guard_rule("only an uploaded round is accepted", accepts_uploaded)

    is_engineer = tx.role == Role.engineer.rank
    only_engineers = previews.all_changes(before.previews, (_, _, _) => is_engineer)
      and approvals.all_changes(before.approvals, (_, _, _) => is_engineer)

    tx.guard_rule("only an engineer previews or approves", only_engineers)
    tx.guard_rule(
      "only an engineer alters a site",
      sites.all_old_rows(before.sites, _ => is_engineer),
    )

    if not tx.skips_proof {
      proved require after.extends(before)
      proved require if before.has_numbered_approvals() { after.has_numbered_approvals() }
      proved require if before.has_all_that_it_names() and accepts_uploaded {
        after.has_all_that_it_names()
      }
    }
  }
}
