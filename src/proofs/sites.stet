// Proves that a site shows the very tolerances that its pending rounds are checked against.
part of sites

pub proof fn a_pending_round_uses_the_tolerances_shown(
  state: State,
  site: Str,
  round: Str,
  book: FieldBook,
) {
  require Standing(state, site) returns it
    and it.status(round) is :pending
    and it.check(round, book) returns _

  spec now = Standing(state, site)
  claim if state.sites.row(site) is some(stored) {
    (shown, used) = (SiteView(site, stored), now.tolerances(round))
    used.loop_mm == shown.loop_tolerance_mm
      and used.reference_mm == shown.reference_tolerance_mm
      and identical(
        now.check(round, book),
        Checks(book.loops, used, now.references_at(book.surveyed_at)),
      )
  }
}
