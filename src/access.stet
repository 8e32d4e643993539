// Who may see what. A contractor has their own runs, and nobody else's. The gang has a link to
// one run.
import error
import sha256
import server/config
import server/http
import server/private_rows { Private, Reader }
import server/saved_state { Tx }
import server/store
import ./outbox { Entry }
import ./run { Run }
import ./state { GangLink, State }
import ./store_keys { LetterKey, RunKey, run_of }

// The contractor who is asking. The field is private, so that handlers can't open a row themselves.
pub check Viewer { reader: Reader }

pub fn viewer_for(caller: http.SignedIn<Text>) -> Viewer {
  claim result.reader.owner == caller.id

  Viewer { reader: private_rows.read_as(caller.id) }
}

// Use this inside a change, so that the proof of `State.rules` knows whom it's for.
pub fn writer_for(tx: Tx) -> Viewer {
  claim result.reader.owner == tx.user_id

  Viewer { reader: private_rows.read_as(tx.user_id) }
}

pub fn Viewer.contractor(self) -> Str { @reader.owner }

pub fn Viewer.key(self, run_id: Str) -> RunKey { (@contractor(), run_id) }

pub fn Viewer.read_run(self, stored: Private<Run>) -> Run? {
  claim (result is not none) == (stored.owner == @reader.owner)

  stored.read(@reader)
}

pub spec fn Viewer.run_in(self, state: State, run_id: Text) -> Run? {
  state.run_at((@reader.owner, run_id), @reader)
}

// Someone else's run gets 404, as if it didn't exist.
pub fn Viewer.find_run(self, state: State, run_id: Str) -> Run {
  error.found(@read_run(error.found(state.runs.get(@key(run_id)))))
}

// Each open stream calls this once a second, so it doesn't copy the run.
pub fn Viewer.revision_of(self, state: State, run_id: Str) -> Int {
  error.found(state.runs.read(@key(run_id), stored => error.found(stored.read(@reader)?.revision)))
}

pub fn Viewer.unsent_letters(self, state: State, run_id: Str, cursor: Str) -> store.Page<Entry> {
  // Whatever the cursor, each letter is about this run of the viewer's.
  claim succeeds == (@run_in(state, run_id) is not none)
  claim if succeeds {
    every entry in result.items {
      any key: LetterKey {
        run_of(key) == (@reader.owner, run_id) and state.outbox.row(key) == entry
      }
    }
  }

  _ = @find_run(state, run_id)
  state.outbox.page(@contractor(), run_id, cursor)
}

pub fn link_for(code: Str) -> GangLink { GangLink { hash: sha256.sha256(code) } }

// Returns the id and the run that a gang's link is for. A link stops working when it's replaced,
// and when its contractor is no longer one of `contractors`.
pub fn run_for_link(state: State, contractors: config.Tokens, code: Str) -> (Text, Run) {
  claim if succeeds {
    any key: RunKey {
      (contractor, run_id) = key
      contractors.has(contractor)
        and state.links.row(key)?.hash == sha256.sha256(code)
        and state.run_at(key, private_rows.read_as(contractor)) is some(run)
        and result == (run_id, run)
    }
  }

  (key, _) = error.found(state.links.find(it => it.hash, link_for(code).hash))
  (contractor, run_id) = key
  if not contractors.has(contractor) { fail error.not_found() }
  stored = state.runs.get(key) else panic("a link is deleted with its run")
  run = stored.read(private_rows.read_as(contractor)) else panic("a run's key has its owner")
  (run_id, run)
}
