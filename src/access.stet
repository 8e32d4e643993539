// Who may see what. A contractor has their own runs, and nobody else's.
import error
import server/http
import server/private_rows { Private, Reader }
import server/saved_state { Tx }
import server/store
import ./outbox { Entry }
import ./run { Run }
import ./state { RunKey, State }

// The contractor who is asking. The field is private, so that handlers can't open a row themselves.
pub check Viewer { reader: Reader }

pub fn viewer_for(caller: http.SignedIn<Text>) -> Viewer {
  claim result.reader.owner == caller.id

  Viewer { reader: private_rows.read_as(caller.id) }
}

// Use this inside a change, so that the proof of `State.rules` knows whom it's for.
pub fn writer_for(tx: Tx) -> Viewer {
  claim result.reader.owner == tx.user_id

  Viewer { reader: private_rows.read_as(tx.user_id) }
}

pub fn Viewer.contractor(self) -> Str { @reader.owner }

pub fn Viewer.key(self, run_id: Str) -> RunKey { (@contractor(), run_id) }

pub fn Viewer.read_run(self, stored: Private<Run>) -> Run? {
  claim (result is not none) == (stored.owner == @reader.owner)

  stored.read(@reader)
}

// Someone else's run gets 404, as if it didn't exist.
pub fn Viewer.find_run(self, state: State, run_id: Str) -> Run {
  error.found(@read_run(error.found(state.runs.get(@key(run_id)))))
}

pub fn Viewer.unsent_letters(self, state: State, run_id: Str, cursor: Str) -> store.Page<Entry> {
  _ = @find_run(state, run_id)
  state.outbox.page(@contractor(), run_id, cursor)
}
