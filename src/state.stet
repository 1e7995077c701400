// The stored data, and the rules that it follows. Rows are kept in memory, and each change is
// synced to a log on disk before its response is sent.
import server/saved_state { Tx }
import server/store
import ./units { Tolerance }

pub type SiteName = Text where 1 <= it.size <= 200

pub data Site {
  name: SiteName,
  loop_tolerance: Tolerance,       // The error allowed in a loop of 1 km.
  reference_tolerance: Tolerance,  // How far two references may shift against each other.
}

pub type State { pub sites: store.Table<Text, Site> = store.Table() }
pub State is store.Tables

pub const database = saved_state.Database<State>.new()

pub State is saved_state.Stored {
  keeps_members = true

  // This runs after every change, whichever route made it. If a rule is broken, nothing is saved.
  fn rules(before: State, after: State, edit tx: Tx) {
    State { sites } = after  // A new table won't compile until it's listed here.

    tx.guard_rule("a site is never altered", sites.all_old_rows(before.sites, _ => false))
  }
}
