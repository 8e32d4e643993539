// The letters that the mail relay hasn't taken yet, and the jobs that send them.
//
// - A letter is posted as an `Entry`, with its text in a table beside it. It's waiting until it's
//   sent, which removes it, or fails. A failed one stays until it's cleared or passed on.
// - A farmer's waiting letters form a line, oldest first. Jobs run in any order, and a farmer
//   mustn't be left with old dates as their last word. So only the first letter in a line has a
//   job, which is a `Delivery`, and settling it adds the next one's. See outbox_sending.stet.
// - Each try is recorded in its farmer's `History`, which outlasts the letter.
// - A correction passes letters on to another farmer's line, unless the histories show that newer
//   ones have overtaken them. That gives each a new `turn`, which makes any job that it had void.
//   See outbox_passing_on.stet.
part outbox_passing_on, outbox_sending

import json { Json }
import server/jobs
import server/saved_state { Tx }
import server/store
import ./letters { Letter }
import ./mail_history { History }
import ./store_keys { Farmer, LetterKey, farmer_at, letter_key, revision_of, run_of }

// The tables are private, so that a letter can't be left without a job that leads to it.
pub type Outbox {
  entries: store.Table<LetterKey, Entry, store.InMemory, Lines> = store.Table(),

  // A letter's text is kept here and not in its entry, unless an earlier release saved it. So a
  // correction can rewrite 10,000 entries, whose texts may take 1 GB.
  texts: store.Table<LetterKey, Text> = store.Table(),
  histories: store.Table<Farmer, History> = store.Table(),
}

pub Outbox is store.Tables

pub fn Outbox.new() -> Outbox { Outbox {} }

fn Outbox.with_text(self, key: LetterKey, entry: Entry) -> Entry {
  claim if @entries.row(key) == entry { @row(key) == result }

  text = @texts.get(key) else return entry
  Entry { ..entry, letter: Letter { ..entry.letter, text } }
}

fn Outbox.remove(edit self, key: LetterKey) {
  @entries.remove(key)
  @texts.remove(key)
}

// ## Entries, lines and jobs

pub data Entry {
  letter: Letter,
  posted_at: Moment,
  has_failed: Bool = false,
  unconfirmed_copies: Int = 0,  // tries that gave the relay the whole text, and got no answer

  // The revision of the last correction that moved it in a line. A job from before that is void.
  turn: Int = 0,
}

// Whom it's addressed to now.
pub fn Entry.farmer(self, key: LetterKey) -> Farmer {
  (contractor, run_id, _, _) = key
  farmer_at(contractor, run_id, @letter.to)
}

// A letter's place in line: the farmer that it's to now, then its revision and its turn.
type Place = (Text, Text, Text, Int, Int)

pub data Lines { all: store.Index<Place>, waiting: store.Index<Place> }

pub Lines is store.Indexes<LetterKey, Entry> {
  fn add_keys(edit self, key: LetterKey, entry: Entry) {
    (contractor, run_id, address) = entry.farmer(key)
    place = (contractor, run_id, address, revision_of(key), entry.turn)
    @all.add(place)
    if not entry.has_failed { @waiting.add(place) }
  }
}

// A job for sending a letter. It has the parts of the letter's key, and the `turn` that its entry
// had when the job was added.
pub data Delivery { contractor: Text, run_id: Text, written_to: Text, revision: Int, turn: Int = 0 }

pub Delivery is Json {
  is_saved = true
  written_to as "address"
}

pub fn Delivery.key(self) -> LetterKey { (@contractor, @run_id, @written_to, @revision) }

pub data Deliveries {}

pub Deliveries is jobs.Queue {
  name = "letters"
  Value = Delivery
}

// ## Posting

// Saves the letters about one revision of a run. It panics if a farmer would have two.
pub fn Outbox.post_all(edit self, edit tx: Tx, run_id: Str, revision: Int, written: [Letter]) {
  claim tx.user_id == old tx.user_id and tx.now == old tx.now
  claim @has_gained(old self, tx.user_id, run_id, revision, written)

  for done, letter in written {
    invariant @has_gained(old self, tx.user_id, run_id, revision, written[..done])

    @post(edit tx, run_id, revision, letter)
  }
}

fn Outbox.post(edit self, edit tx: Tx, run_id: Str, revision: Int, take letter: Letter) {
  farmer = farmer_at(tx.user_id, run_id, letter.to)
  is_first = @first_waiting(farmer) is none
  key = letter_key(farmer, revision)
  @texts.put(key, replace(edit letter.text, ""))
  @entries.insert(key, Entry { letter, posted_at: tx.now })
  if is_first { @add_job(edit tx, farmer) }
}

// ## Listing and clearing

pub fn Outbox.page(self, contractor: Str, run_id: Str, cursor: Str) -> store.Page<Entry> {
  claim every entry in result.items {
    any key: LetterKey { run_of(key) == (contractor, run_id) and @row(key) == entry }
  }

  @entries.all_by(it => it.all).under((contractor, run_id)).page(cursor, 50, (key, entry) => {
    // This is always so, but a proof can't tell which rows are on a page of an index.
    (owner, its_run, _, _) = key
    if owner == contractor and its_run == run_id { some(@with_text(key, entry)) } else { none }
  })
}

// Removes a run's failed letters, and returns how many there were. None of them has a job.
pub fn Outbox.clear_failed(edit self, tx: Tx, run_id: Str) -> Int {
  claim every key: LetterKey {
    if run_of(key) == (tx.user_id, run_id) and (old self).row(key)?.has_failed == true {
      @row(key) is none
    } else {
      @row(key) == (old self).row(key)
    }
  }

  claim result
    == (old @entries).count_in(:under(tx.user_id)) - @entries.count_in(:under(tx.user_id))

  keys = @entries.keys_in(:under((tx.user_id, run_id)))
  var cleared = 0
  for done, key in keys {
    invariant every any_key: LetterKey {
      if keys[..done].has(any_key) and (old self).row(any_key)?.has_failed == true {
        @row(any_key) is none
      } else {
        @row(any_key) == (old self).row(any_key)
      }
    }

    if @entries.read(key, entry => entry.has_failed) == true {
      @remove(key)
      cleared += 1
    }
  }

  cleared
}

// The run's jobs stay, and end when they find no letter.
pub fn Outbox.discard_run(edit self, tx: Tx, run_id: Str) {
  _ = @entries.remove_range(:under((tx.user_id, run_id)))
  _ = @texts.remove_range(:under((tx.user_id, run_id)))
  _ = @histories.remove_range(:under((tx.user_id, run_id)))
}

pub fn Outbox.count_for(self, contractor: Str) -> Int { @entries.count_under(contractor) }

// ## The terms that the claims use

// The entry with its text, wherever that's kept.
pub spec fn Outbox.row(self, key: LetterKey) -> Entry? {
  entry = try @entries.row(key)
  text = @texts.row(key) else return entry
  Entry { ..entry, letter: Letter { ..entry.letter, text } }
}

// Whether these letters were added and are waiting, and nothing else has changed.
spec fn Outbox.has_gained(
  self,
  earlier: Outbox,
  contractor: Text,
  run_id: Text,
  revision: Int,
  written: [Letter],
) -> Bool {
  (every letter in written {
    earlier.row((contractor, run_id, letter.to.lower_ascii(), revision)) is none
      and @row((contractor, run_id, letter.to.lower_ascii(), revision)) is some(entry)
      and entry.letter == letter
      and not entry.has_failed
  })
    and every key: LetterKey {
      @row(key) == earlier.row(key) or any letter in written {
        key == (contractor, run_id, letter.to.lower_ascii(), revision)
      }
    }
}
