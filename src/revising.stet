// The one way to save a change to a run, whether it's to the reports, the counts or an address.
import server/private_rows { Private }
import server/saved_state { Tx }
import ./letter_rules {
  is_letter_for_correction, is_letter_for_move, tells_each_moved_farm, tells_farm_if_moved,
}
import ./letters { Cause }
import ./run { Run }
import ./state { State }
import ./store_keys { LetterKey, run_of }

// Saves a run's next revision, with the letters that `State.rules` asks for. They're in the same
// change, so a crash keeps both or neither.
pub fn revise(edit state: State, edit tx: Tx, id: Str, before: Run, after: Run, cause: Cause) {
  // **Nobody is missed.** A correction goes by how its one farm was first planned.
  claim match cause {
    :correction(at) => tells_farm_if_moved(
      old state.outbox,
      state.outbox,
      (tx.user_id, id),
      after.as_first_planned(),
      after,
      at,
    )
    else => tells_each_moved_farm(old state.outbox, state.outbox, (tx.user_id, id), before, after)
  }

  // **No false alarm,** and no saved letter changes.
  claim every key: LetterKey {
    state.outbox.row(key) == (old state).outbox.row(key)
      or ((old state).outbox.row(key) is none
        and run_of(key) == (tx.user_id, id)
        and state.outbox.row(key) is some(entry)
        and match cause {
          :correction(at) => is_letter_for_correction(key, entry, after, at)
          else => is_letter_for_move(key, entry, before, after)
        })
  }

  claim identical(state.runs.row((tx.user_id, id)), some(Private(tx.user_id, after)))
  claim state.runs.differs_only_at(old state.runs, (tx.user_id, id))
  claim identical(state.links, old state.links)
    and tx.user_id == old tx.user_id
    and tx.now == old tx.now

  written = match cause {
    :correction(at) => letters.for_correction(after, at)
    else => letters.for_change(before, after, cause)
  }

  state.runs.put((tx.user_id, id), Private(tx.user_id, after))
  state.outbox.post_all(edit tx, id, after.revision, written)
}
