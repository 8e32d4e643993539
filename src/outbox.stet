// The letters that the mail relay hasn't taken yet, and the jobs that send them.
import json { Json }
import server/jobs
import server/saved_state { Tx }
import server/store
import ./letters { Letter }

// A revision of a run has one key for each address, so it can't have two letters to a farmer.
pub data LetterId { contractor: Text, run_id: Text, address: Text, revision: Int }
pub LetterId is Json { is_saved = true }

fn LetterId.key(self) -> (Text, Text, Text, Int) { (@contractor, @run_id, @address, @revision) }

pub data Deliveries {}

pub Deliveries is jobs.Queue {
  name = "letters"
  Value = LetterId
}

data Entry { letter: Letter, posted_at: Moment }

// The table is private, so that a letter can't be saved without its job.
pub type Outbox { entries: store.Table<(Text, Text, Text, Int), Entry> = store.Table() }
pub Outbox is store.Tables

pub fn Outbox.new() -> Outbox { Outbox {} }

pub fn Outbox.post(edit self, edit tx: Tx, run_id: Str, revision: Int, take letter: Letter) {
  id = LetterId { contractor: tx.user_id, run_id, address: letter.to, revision }
  @entries.insert(id.key(), Entry { letter, posted_at: tx.now })
  Deliveries {}.add(edit tx, id.contractor, id)
}

// Returns none if the letter's run has been deleted.
pub fn Outbox.letter(self, id: LetterId) -> Letter? { @entries.get(id.key())?.letter }

pub fn Outbox.mark_sent(edit self, id: LetterId) { @entries.remove(id.key()) }

// The run's jobs stay, and end when they find no letter.
pub fn Outbox.discard_run(edit self, tx: Tx, run_id: Str) {
  _ = @entries.remove_range(:under((tx.user_id, run_id)))
}

pub fn Outbox.count_for(self, contractor: Str) -> Int { @entries.count_under(contractor) }
