// What a correction does to the letters that are already in the outbox.
part of outbox

// Passes a run's letters on from one address to another, to wait there as if they were new. One
// that a newer letter has overtaken stays as it is. `revision` is the correction's.
pub fn Outbox.pass_on(edit self, edit tx: Tx, run_id: Str, from: Str, to: Str, revision: Int) {
  claim tx.user_id == old tx.user_id and tx.now == old tx.now

  // No letter is added or lost. One that changes is this run's, and is passed on from `from`.
  claim every key: LetterKey {
    match ((old self).row(key), @row(key)) {
      (some(was), some(now)) => now.is_as(was)
        or (run_of(key) == (tx.user_id, run_id)
          and was.is_to(from)
          and now.passes_on(was, to, tx.now))
      (was, now) => was is none and now is none
    }
  }

  // **Nothing is left behind,** unless it's overtaken. Then it stays as it was.
  claim every key: LetterKey {
    if run_of(key) == (tx.user_id, run_id)
        and (old self).row(key) is some(was)
        and was.is_to(from) {
      @row(key) is some(now)
        and if (old self).is_overtaken(key, from, to) {
          now.is_as(was)
        } else {
          now.passes_on(was, to, tx.now)
        }
    }
  }

  source = farmer_at(tx.user_id, run_id, from)
  target = farmer_at(tx.user_id, run_id, to)
  had_job = @first_waiting(target)
  oldest = mail_history.oldest_to_pass(@history_of(source), @history_of(target))
  keys = @entries.all_by(it => it.all).under(source).keys()
  prove every key: LetterKey {
    keys.has(key)
      == (run_of(key) == (tx.user_id, run_id) and @row(key) is some(was) and was.is_to(from))
  }

  for done, key in keys {
    invariant every any_key: LetterKey {
      if keys[..done].has(any_key) and revision_of(any_key) >= oldest {
        (old self).row(any_key) is some(was)
          and @row(any_key) is some(now)
          and now.passes_on(was, to, tx.now)
      } else {
        @row(any_key) == (old self).row(any_key)
      }
    }

    if revision_of(key) < oldest { continue }
    _ = @entries.update(key, entry => {
      entry = Entry { letter: Letter { ..entry.letter, to }, posted_at: tx.now, turn: revision }
    })
  }

  if @first_waiting(target) == had_job { return }

  // An older letter has gone ahead of this one, so it's not being tried. It gets another job when
  // it's first again.
  if had_job is some(key) { _ = @entries.update(key, entry => entry.turn = revision) }
  @add_job(edit tx, target)
}

// Makes up for a history that wasn't kept, by taking the farmer to have been offered all that they
// could have been. `revision` is the run's.
pub fn Outbox.assume_history(edit self, tx: Tx, run_id: Str, address: Str, revision: Int) {
  farmer = farmer_at(tx.user_id, run_id, address)
  past = @history_of(farmer)
  if past.sent > 0 { return }  // That letter followed any that went unrecorded.
  offered = if @first_waiting(farmer) is some(key) { revision_of(key) } else { revision }
  @histories.put(farmer, History { ..past, offered })
}

// ## The terms that the claims use

pub spec fn Entry.is_to(self, address: Str) -> Bool { @letter.address() == address.lower_ascii() }

// It differs from `other` in nothing but its turn.
pub spec fn Entry.is_as(self, other: Entry) -> Bool { self == Entry { ..other, turn: @turn } }

// It has `other`'s words, and is waiting for `to` with a fresh week and five fresh copies.
pub spec fn Entry.passes_on(self, other: Entry, to: Str, now: Moment) -> Bool {
  @letter.to == to
    and @letter.subject == other.letter.subject
    and @letter.text == other.letter.text
    and not @has_failed
    and @posted_at == now
    and @unconfirmed_copies == 0
}

// Whether a newer letter is recorded as sent to `from`, or as offered or being tried for `to`.
pub spec fn Outbox.is_overtaken(self, key: LetterKey, from: Str, to: Str) -> Bool {
  (contractor, run_id, _, revision) = key
  source = @histories.row((contractor, run_id, from.lower_ascii())) else History {}
  target = @histories.row((contractor, run_id, to.lower_ascii())) else History {}
  source.sent > revision or target.offered > revision or target.trying > revision
}
