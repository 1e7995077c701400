// Lemmas that compare the store at two times.
part of state

// A site's decisions change only with its revision, and then by the one that was approved.
pub proof fn decisions_follow_revisions(then: State, now: State, site: Str) {
  require then.has_numbered_approvals(), now.has_numbered_approvals(), now.extends(then)
  require then.sites.row(site) is not none

  spec revision = now.revision(site)
  claim if revision == then.revision(site) { now.approved(site) == then.approved(site) }
  claim if revision == then.revision(site) + 1 {
    now.approvals.row((site, revision)) is some(approval)
      and then.sites.row(site) is some(stored)
      and now.approved(site) == then.approved(site) + [approval.ruling(stored)]
  }

  (earlier, later) = (then.approvals_of(site), now.approvals_of(site))
  if revision == then.revision(site) {
    same_members_sorted(later, earlier, (a, b) => a.0 < b.0)
  } else if revision == then.revision(site) + 1
      and later.first_where(row => row.0.1 == revision) is some(added) {
    prove every row in earlier { row.0 < added.0 }
    prove every row in later {
      identical(row, added) or any other in earlier { identical(row, other) }
    }

    prove every row in earlier {
      any other in later { identical(row, other) }
    }

    same_members_sorted(later, earlier + [added], (a, b) => a.0 < b.0)
  }
}
