// The stored data, and the rules that every change to it follows.
import server/saved_state { Tx }
import server/store
import ./contest { Contest }

const max_contests_per_host = 1_000

pub data ContestIndexes { host: store.Index<Text> }

pub ContestIndexes is store.Indexes<Text, Contest> {
  fn add_keys(edit self, _id: Text, contest: Contest) { @host.add(contest.host_id) }
}

pub type State {
  pub contests: store.Table<Text, Contest, store.InMemory, ContestIndexes> = store.Table(),
}

pub State is store.Tables

pub const database = saved_state.Database<State>.new()

pub State is saved_state.Stored {
  keeps_members = true

  fn rules(_before: State, after: State, edit tx: Tx) {
    State { contests } = after  // A new table won't compile until it's listed here.

    tx.guard_rule(
      "a host's contests are limited",
      contests.count_by(it => it.host, tx.user_id) <= max_contests_per_host,
      message: "You host too many contests.",
    )
  }
}
