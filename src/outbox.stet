// The letters that the mail relay hasn't taken yet, and the jobs that send them.
//
// Jobs run in any order, and a farmer mustn't be left with old dates as their last word. So only
// the oldest of a farmer's waiting letters has a job, and settling it adds the next one's.
import json { Json }
import server/jobs
import server/saved_state { Tx }
import server/store
import ./letters { Letter }

// `address` is in lower case, so one revision of a run can't have two letters to a farmer.
pub data LetterId { contractor: Text, run_id: Text, address: Text, revision: Int }
pub LetterId is Json { is_saved = true }

// A LetterId's fields, in the same order.
pub type LetterKey = (Text, Text, Text, Int)

fn LetterId.farmer(self) -> (Text, Text, Text) { (@contractor, @run_id, @address) }
fn LetterId.key(self) -> LetterKey { (@contractor, @run_id, @address, @revision) }

pub data Deliveries {}

pub Deliveries is jobs.Queue {
  name = "letters"
  Value = LetterId
}

pub data Entry {
  letter: Letter,
  posted_at: Moment,
  has_failed: Bool = false,
  unconfirmed_copies: Int = 0,  // tries that gave the relay the whole text, and got no answer
}

pub type Outcome = sent | canceled | failed

// The table is private, so that a letter can't be left without a job that leads to it.
pub type Outbox { entries: store.Table<(Text, Text, Text, Int), Entry> = store.Table() }
pub Outbox is store.Tables

pub fn Outbox.new() -> Outbox { Outbox {} }

pub spec fn Outbox.row(self, key: LetterKey) -> Entry? { @entries.row(key) }

// Saves the letters about one revision of a run. It panics if a farmer would have two.
pub fn Outbox.post_all(edit self, edit tx: Tx, run_id: Str, revision: Int, written: [Letter]) {
  claim tx.user_id == old tx.user_id
  claim @has_gained(old self, tx.user_id, run_id, revision, written)

  for done, letter in written {
    invariant @has_gained(old self, tx.user_id, run_id, revision, written[..done])

    @post(edit tx, run_id, revision, letter)
  }
}

// Whether these letters were added and are waiting, and nothing else has changed.
spec fn Outbox.has_gained(
  self,
  earlier: Outbox,
  contractor: Text,
  run_id: Text,
  revision: Int,
  written: [Letter],
) -> Bool {
  (every letter in written {
    earlier.row((contractor, run_id, letter.to.lower_ascii(), revision)) is none
      and @row((contractor, run_id, letter.to.lower_ascii(), revision)) is some(entry)
      and entry.letter == letter
      and not entry.has_failed
  })
    and every key: LetterKey {
      @row(key) == earlier.row(key) or any letter in written {
        key == (contractor, run_id, letter.to.lower_ascii(), revision)
      }
    }
}

fn Outbox.post(edit self, edit tx: Tx, run_id: Str, revision: Int, take letter: Letter) {
  id = LetterId { contractor: tx.user_id, run_id, address: letter.to.lower_ascii(), revision }
  newest = @entries.all().under(id.farmer()).reversed().limit(1).values()
  @entries.insert(id.key(), Entry { letter, posted_at: tx.now })
  if newest.all(entry => entry.has_failed) { Deliveries {}.add(edit tx, id.contractor, id) }
}

// Returns none if the letter's run has been deleted.
pub fn Outbox.get(self, id: LetterId) -> Entry? { @entries.get(id.key()) }

pub fn Outbox.set_unconfirmed_copies(edit self, id: LetterId, copies: Int) {
  _ = @entries.update(id.key(), entry => entry.unconfirmed_copies = copies)
}

// Whether a newer letter to this farmer about this run is waiting.
pub fn Outbox.has_newer(self, id: LetterId) -> Bool { @next_after(id) is not none }

// Letters are settled in order, so any that follows a waiting one is waiting too.
fn Outbox.next_after(self, id: LetterId) -> LetterId? {
  next = @entries.all().under(id.farmer()).after(id.key()).limit(1).keys()
  [(_, _, _, revision)] = next else return none
  LetterId { ..id, revision }
}

// A letter that failed is kept, so that the contractor can tell the farmer another way.
pub fn Outbox.settle(edit self, edit tx: Tx, id: LetterId, outcome: Outcome) {
  match outcome {
    :sent | :canceled => @entries.remove(id.key())
    :failed => _ = @entries.update(id.key(), entry => entry.has_failed = true)
  }

  if @next_after(id) is some(next) { Deliveries {}.add(edit tx, id.contractor, next) }
}

pub fn Outbox.page(self, contractor: Str, run_id: Str, cursor: Str) -> store.Page<Entry> {
  @entries.all().under((contractor, run_id)).page(cursor, 50, (_, entry) => entry)
}

// Removes a run's failed letters, and returns how many there were. None of them has a job.
pub fn Outbox.clear_failed(edit self, tx: Tx, run_id: Str) -> Int {
  claim every key: LetterKey {
    if key.0 == tx.user_id and key.1 == run_id and (old self).row(key)?.has_failed == true {
      @row(key) is none
    } else {
      @row(key) == (old self).row(key)
    }
  }

  claim result
    == (old @entries).count_in(:under(tx.user_id)) - @entries.count_in(:under(tx.user_id))

  keys = @entries.keys_in(:under((tx.user_id, run_id)))
  var cleared = 0
  for done, key in keys {
    invariant cleared
      == (old @entries).count_in(:under(tx.user_id)) - @entries.count_in(:under(tx.user_id))
    invariant every any_key: LetterKey {
      if keys[..done].has(any_key) and (old self).row(any_key)?.has_failed == true {
        @row(any_key) is none
      } else {
        @row(any_key) == (old self).row(any_key)
      }
    }

    if @entries.read(key, entry => entry.has_failed) == true {
      @entries.remove(key)
      cleared += 1
    }
  }

  cleared
}

// The run's jobs stay, and end when they find no letter.
pub fn Outbox.discard_run(edit self, tx: Tx, run_id: Str) {
  _ = @entries.remove_range(:under((tx.user_id, run_id)))
}

pub fn Outbox.count_for(self, contractor: Str) -> Int { @entries.count_under(contractor) }
