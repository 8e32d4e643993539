// The letters that the mail relay hasn't taken yet, and the jobs that send them.
//
// Jobs run in any order, and a farmer mustn't be left with old dates as their last word. So only
// the oldest of a farmer's waiting letters has a job, and settling it adds the next one's.
import json { Json }
import server/jobs
import server/saved_state { Tx }
import server/store
import ./letters { Letter }
import ./mail_history { History }
import ./store_keys { Farmer, LetterKey, farmer_at, letter_key, revision_of, run_of }

// A job for sending a letter. It has the parts of the letter's key, and the `turn` that its entry
// had when the job was added.
pub data Delivery { contractor: Text, run_id: Text, written_to: Text, revision: Int, turn: Int = 0 }

pub Delivery is Json {
  is_saved = true
  written_to as "address"
}

pub fn Delivery.key(self) -> LetterKey { (@contractor, @run_id, @written_to, @revision) }

pub data Deliveries {}

pub Deliveries is jobs.Queue {
  name = "letters"
  Value = Delivery
}

pub data Entry {
  letter: Letter,
  posted_at: Moment,
  has_failed: Bool = false,
  unconfirmed_copies: Int = 0,  // tries that gave the relay the whole text, and got no answer

  // The revision of the last correction that moved it in a line. A job from before that is void.
  turn: Int = 0,
}

// Whom it's addressed to now.
pub fn Entry.farmer(self, key: LetterKey) -> Farmer {
  (contractor, run_id, _, _) = key
  farmer_at(contractor, run_id, @letter.to)
}

// A Farmer's parts, then a letter's revision and turn. This is the order in which letters are sent.
type Place = (Text, Text, Text, Int, Int)

pub data Lines { all: store.Index<Place>, waiting: store.Index<Place> }

pub Lines is store.Indexes<LetterKey, Entry> {
  fn add_keys(edit self, key: LetterKey, entry: Entry) {
    (contractor, run_id, address) = entry.farmer(key)
    place = (contractor, run_id, address, revision_of(key), entry.turn)
    @all.add(place)
    if not entry.has_failed { @waiting.add(place) }
  }
}

pub type Outcome = sent | canceled | failed

// The tables are private, so that a letter can't be left without a job that leads to it.
pub type Outbox {
  entries: store.Table<LetterKey, Entry, store.InMemory, Lines> = store.Table(),

  // A letter's text is kept here and not in its entry, unless an earlier release saved it. So a
  // correction can rewrite 10,000 entries, whose texts may take 1 GB.
  texts: store.Table<LetterKey, Text> = store.Table(),
  histories: store.Table<Farmer, History> = store.Table(),
}

pub Outbox is store.Tables

pub fn Outbox.new() -> Outbox { Outbox {} }

pub spec fn Outbox.row(self, key: LetterKey) -> Entry? {
  entry = try @entries.row(key)
  text = @texts.row(key) else return entry
  Entry { ..entry, letter: Letter { ..entry.letter, text } }
}

fn Outbox.with_text(self, key: LetterKey, entry: Entry) -> Entry {
  claim if @entries.row(key) == entry { @row(key) == result }

  text = @texts.get(key) else return entry
  Entry { ..entry, letter: Letter { ..entry.letter, text } }
}

fn Outbox.remove(edit self, key: LetterKey) {
  @entries.remove(key)
  @texts.remove(key)
}

// Saves the letters about one revision of a run. It panics if a farmer would have two.
pub fn Outbox.post_all(edit self, edit tx: Tx, run_id: Str, revision: Int, written: [Letter]) {
  claim tx.user_id == old tx.user_id and tx.now == old tx.now
  claim @has_gained(old self, tx.user_id, run_id, revision, written)

  for done, letter in written {
    invariant @has_gained(old self, tx.user_id, run_id, revision, written[..done])

    @post(edit tx, run_id, revision, letter)
  }
}

// Whether these letters were added and are waiting, and nothing else has changed.
spec fn Outbox.has_gained(
  self,
  earlier: Outbox,
  contractor: Text,
  run_id: Text,
  revision: Int,
  written: [Letter],
) -> Bool {
  (every letter in written {
    earlier.row((contractor, run_id, letter.to.lower_ascii(), revision)) is none
      and @row((contractor, run_id, letter.to.lower_ascii(), revision)) is some(entry)
      and entry.letter == letter
      and not entry.has_failed
  })
    and every key: LetterKey {
      @row(key) == earlier.row(key) or any letter in written {
        key == (contractor, run_id, letter.to.lower_ascii(), revision)
      }
    }
}

fn Outbox.post(edit self, edit tx: Tx, run_id: Str, revision: Int, take letter: Letter) {
  farmer = farmer_at(tx.user_id, run_id, letter.to)
  is_first = @first_waiting(farmer) is none
  key = letter_key(farmer, revision)
  @texts.put(key, replace(edit letter.text, ""))
  @entries.insert(key, Entry { letter, posted_at: tx.now })
  if is_first { @add_job(edit tx, farmer) }
}

fn Outbox.first_waiting(self, farmer: Farmer) -> LetterKey? {
  @entries.all_by(it => it.waiting).under(farmer).limit(1).keys().first()
}

// Adds the job for a farmer's first waiting letter, if they have one.
fn Outbox.add_job(self, edit tx: Tx, farmer: Farmer) {
  key = @first_waiting(farmer) else return
  turn = @entries.read(key, entry => entry.turn) else panic("an index has only saved rows")
  (contractor, run_id, written_to, revision) = key
  job = Delivery { contractor, run_id, written_to, revision, turn }
  Deliveries {}.add(edit tx, contractor, job)
}

// Passes a run's letters on from one address to another, to wait there as if they were new. One
// that a newer letter has overtaken stays as it is. `revision` is the correction's.
pub fn Outbox.pass_on(edit self, edit tx: Tx, run_id: Str, from: Str, to: Str, revision: Int) {
  claim tx.user_id == old tx.user_id and tx.now == old tx.now

  // No letter is added or lost. One that changes is this run's, and is passed on from `from`.
  claim every key: LetterKey {
    match ((old self).row(key), @row(key)) {
      (some(was), some(now)) => now.is_as(was)
        or (run_of(key) == (tx.user_id, run_id)
          and was.is_to(from)
          and now.passes_on(was, to, tx.now))
      (was, now) => was is none and now is none
    }
  }

  // **Nothing is left behind,** unless it's overtaken. Then it stays as it was.
  claim every key: LetterKey {
    if run_of(key) == (tx.user_id, run_id)
        and (old self).row(key) is some(was)
        and was.is_to(from) {
      @row(key) is some(now)
        and if (old self).is_overtaken(key, from, to) {
          now.is_as(was)
        } else {
          now.passes_on(was, to, tx.now)
        }
    }
  }

  source = farmer_at(tx.user_id, run_id, from)
  target = farmer_at(tx.user_id, run_id, to)
  had_job = @first_waiting(target)
  oldest = mail_history.oldest_to_pass(@history_of(source), @history_of(target))
  keys = @entries.all_by(it => it.all).under(source).keys()
  prove every key: LetterKey {
    keys.has(key)
      == (run_of(key) == (tx.user_id, run_id) and @row(key) is some(was) and was.is_to(from))
  }

  for done, key in keys {
    invariant every any_key: LetterKey {
      if keys[..done].has(any_key) and revision_of(any_key) >= oldest {
        (old self).row(any_key) is some(was)
          and @row(any_key) is some(now)
          and now.passes_on(was, to, tx.now)
      } else {
        @row(any_key) == (old self).row(any_key)
      }
    }

    if revision_of(key) < oldest { continue }
    _ = @entries.update(key, entry => {
      entry = Entry { letter: Letter { ..entry.letter, to }, posted_at: tx.now, turn: revision }
    })
  }

  if @first_waiting(target) == had_job { return }

  // An older letter has gone ahead of this one, so it's not being tried. It gets another job when
  // it's first again.
  if had_job is some(key) { _ = @entries.update(key, entry => entry.turn = revision) }
  @add_job(edit tx, target)
}

// A void job has nothing to send, since its letter is gone, or a correction has moved it in a line.
fn Outbox.is_void(self, job: Delivery) -> Bool {
  @entries.read(job.key(), entry => entry.turn) != job.turn
}

// Returns the job's letter, or none if the job is void.
pub fn Outbox.get(self, job: Delivery) -> Entry? {
  claim result == if @row(job.key())?.turn == job.turn { @row(job.key()) } else { none }

  if @is_void(job) { return none }
  @with_text(job.key(), try @entries.get(job.key()))
}

// Returns whom the job is for, or none if it's void.
fn Outbox.farmer_for(self, job: Delivery) -> Farmer? {
  if @is_void(job) { return none }
  @entries.read(job.key(), entry => entry.farmer(job.key()))
}

fn Outbox.history_of(self, farmer: Farmer) -> History { @histories.get(farmer) else History {} }

// Save this before each try, and give a farmer one try at a time. Returns false if the job is
// void.
pub fn Outbox.begin_try(edit self, job: Delivery) -> Bool {
  farmer = @farmer_for(job) else return false
  var past = @history_of(farmer)
  past.begin_try(job.revision)
  @histories.put(farmer, past)
  true
}

// This goes by the farmer whom the try was for, since its letter may have been passed on.
pub fn Outbox.take_back_try(edit self, farmer: Farmer) {
  _ = @histories.update(farmer, past => past.take_back_try())
}

// Makes up for a history that wasn't kept, by taking the farmer to have been offered all that they
// could have been. `revision` is the run's.
pub fn Outbox.assume_history(edit self, tx: Tx, run_id: Str, address: Str, revision: Int) {
  farmer = farmer_at(tx.user_id, run_id, address)
  past = @history_of(farmer)
  if past.sent > 0 { return }  // That letter followed any that went unrecorded.
  offered = if @first_waiting(farmer) is some(key) { revision_of(key) } else { revision }
  @histories.put(farmer, History { ..past, offered })
}

pub fn Outbox.set_unconfirmed_copies(edit self, job: Delivery, copies: Int) {
  if @is_void(job) { return }
  _ = @entries.update(job.key(), entry => entry.unconfirmed_copies = copies)
}

// Whether another letter to this farmer about this run is waiting behind the job's.
pub fn Outbox.has_newer(self, job: Delivery) -> Bool {
  farmer = @farmer_for(job) else return false
  @entries.all_by(it => it.waiting).under(farmer).limit(2).count() == 2
}

// A letter that failed is kept, so that the contractor can tell the farmer another way.
pub fn Outbox.settle(edit self, edit tx: Tx, job: Delivery, outcome: Outcome) {
  farmer = @farmer_for(job) else return
  match outcome {
    :sent => {
      @remove(job.key())
      @histories.put(farmer, History { ..@history_of(farmer), sent: job.revision })
    }
    :canceled => panic("only a job with nothing to send is canceled")
    :failed => _ = @entries.update(job.key(), entry => entry.has_failed = true)
  }

  @add_job(edit tx, farmer)
}

pub fn Outbox.page(self, contractor: Str, run_id: Str, cursor: Str) -> store.Page<Entry> {
  claim every entry in result.items {
    any key: LetterKey { run_of(key) == (contractor, run_id) and @row(key) == entry }
  }

  @entries.all_by(it => it.all).under((contractor, run_id)).page(cursor, 50, (key, entry) => {
    // This is always so, but a proof can't tell which rows are on a page of an index.
    (owner, its_run, _, _) = key
    if owner == contractor and its_run == run_id { some(@with_text(key, entry)) } else { none }
  })
}

// Removes a run's failed letters, and returns how many there were. None of them has a job.
pub fn Outbox.clear_failed(edit self, tx: Tx, run_id: Str) -> Int {
  claim every key: LetterKey {
    if run_of(key) == (tx.user_id, run_id) and (old self).row(key)?.has_failed == true {
      @row(key) is none
    } else {
      @row(key) == (old self).row(key)
    }
  }

  claim result
    == (old @entries).count_in(:under(tx.user_id)) - @entries.count_in(:under(tx.user_id))

  keys = @entries.keys_in(:under((tx.user_id, run_id)))
  var cleared = 0
  for done, key in keys {
    invariant cleared
      == (old @entries).count_in(:under(tx.user_id)) - @entries.count_in(:under(tx.user_id))
    invariant every any_key: LetterKey {
      if keys[..done].has(any_key) and (old self).row(any_key)?.has_failed == true {
        @row(any_key) is none
      } else {
        @row(any_key) == (old self).row(any_key)
      }
    }

    if @entries.read(key, entry => entry.has_failed) == true {
      @remove(key)
      cleared += 1
    }
  }

  cleared
}

// The run's jobs stay, and end when they find no letter.
pub fn Outbox.discard_run(edit self, tx: Tx, run_id: Str) {
  _ = @entries.remove_range(:under((tx.user_id, run_id)))
  _ = @texts.remove_range(:under((tx.user_id, run_id)))
  _ = @histories.remove_range(:under((tx.user_id, run_id)))
}

pub fn Outbox.count_for(self, contractor: Str) -> Int { @entries.count_under(contractor) }

// ## The terms that the claims use

pub spec fn Entry.is_to(self, address: Str) -> Bool { @letter.address() == address.lower_ascii() }

// It differs from `other` in nothing but its turn.
pub spec fn Entry.is_as(self, other: Entry) -> Bool { self == Entry { ..other, turn: @turn } }

// It has `other`'s words, and is waiting for `to` with a fresh week and five fresh copies.
pub spec fn Entry.passes_on(self, other: Entry, to: Str, now: Moment) -> Bool {
  @letter.to == to
    and @letter.subject == other.letter.subject
    and @letter.text == other.letter.text
    and not @has_failed
    and @posted_at == now
    and @unconfirmed_copies == 0
}

// Whether a newer letter is recorded as sent to `from`, or as offered or being tried for `to`.
pub spec fn Outbox.is_overtaken(self, key: LetterKey, from: Str, to: Str) -> Bool {
  (contractor, run_id, _, revision) = key
  source = @histories.row((contractor, run_id, from.lower_ascii())) else History {}
  target = @histories.row((contractor, run_id, to.lower_ascii())) else History {}
  source.sent > revision or target.offered > revision or target.trying > revision
}
