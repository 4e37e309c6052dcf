// The saved data.
import server/saved_state
import server/store
import ./network { Pair }
import ./rejection { Rejection }
import ./routes { Change, History }

const max_pairs = 20_000

pub type State {
  pub readonly routes: store.Table<Pair, History> = store.Table(max_rows: max_pairs),
}

pub State is store.Tables

pub State is saved_state.Stored {
  fn rules(_before: State, _after: State, edit _tx: saved_state.Tx) {}
}

pub const database = saved_state.Database<State>.new()

pub fn State.new() -> State { State {} }

pub fn State.history(self, pair: Pair) -> History { @routes.get(pair) else History() }

pub fn State.change_route(edit self, pair: Pair, change: Change) {
  if @routes.size() >= max_pairs and not @routes.has(pair) { fail Rejection.too_many_pairs }
  var history = @history(pair)
  history.record(change)
  @routes.put(pair, history)
}
