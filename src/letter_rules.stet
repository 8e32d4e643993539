// Which letters a change has to save, and what it may do to those that are saved. `State.rules` has
// these proved of every change. Nothing here runs.
import server/private_rows { Reader }
import ./letters { has_moved_farm }
import ./outbox { Entry, Outbox }
import ./plan { Plan }
import ./run { Run }
import ./state { State }
import ./store_keys { LetterKey, RunKey, run_of }

// **Nobody is missed.** A change that moves a farm, and leaves it unfinished, also saves a new
// letter to its farmer, with the old dates and the new. Its key has their address and the revision,
// so there can't be a second.
pub spec fn tells_all_who_moved(before: State, after: State, reader: Reader) -> Bool {
  every key: RunKey {
    if before.run_at(key, reader) is some(was) and after.run_at(key, reader) is some(now) {
      was == now or tells_each_moved_farm(before.outbox, after.outbox, key, was, now)
    }
  }
}

pub spec fn tells_each_moved_farm(
  before: Outbox,
  after: Outbox,
  key: RunKey,
  was: Run,
  now: Run,
) -> Bool {
  every at in 0..now.plan.farms.size { tells_farm_if_moved(before, after, key, was, now, at) }
}

// The farm at this position is in a new letter to its farmer, if it's unfinished and has moved.
pub spec fn tells_farm_if_moved(
  before: Outbox,
  after: Outbox,
  key: RunKey,
  was: Run,
  now: Run,
  at: Int,
) -> Bool {
  if was.dates() returns old_dates
      and now.dates() returns new_dates
      and now.plan.farms.get(at) is some(farm)
      and old_dates.get(at) is some(from)
      and new_dates.get(at) is some(to)
      and from != to
      and at >= now.farms_finished() {
    (contractor, run_id) = key
    new_key = (contractor, run_id, farm.email.lower_ascii(), now.revision)
    before.row(new_key) is none
      and after.row(new_key) is some(entry)
      and not entry.has_failed
      and entry.letter.tells_of(farm, from, to)
  }
}

// **A new address isn't left in the dark.** Whatever became of the earlier letters, a change that
// gives a farm another address also tells it how that farm has moved since it was first planned.
pub spec fn tells_new_addresses(before: State, after: State, reader: Reader) -> Bool {
  every key: RunKey {
    if before.run_at(key, reader) is some(was) and after.run_at(key, reader) is some(now) {
      every at, farm in now.plan.farms {
        was.plan.farms.get(at)?.email == farm.email
          or tells_farm_if_moved(before.outbox, after.outbox, key, now.as_first_planned(), now, at)
      }
    }
  }
}

// **No false alarm.** A letter is only saved by a change that moved one of that farmer's farms and
// left it unfinished, or by a correction of such a farm.
pub spec fn tells_nobody_else(before: State, after: State, reader: Reader) -> Bool {
  every key: LetterKey {
    if before.outbox.row(key) is none and after.outbox.row(key) is some(entry) {
      before.run_at(run_of(key), reader) is some(was)
        and after.run_at(run_of(key), reader) is some(now)
        and (is_letter_for_move(key, entry, was, now) or any at in 0..now.plan.farms.size {
          now.corrects(was, at) and is_letter_for_correction(key, entry, now, at)
        })
    }
  }
}

pub spec fn is_letter_for_move(key: LetterKey, entry: Entry, was: Run, now: Run) -> Bool {
  (_, _, written_to, revision) = key
  written_to == entry.letter.address()
    and revision == now.revision
    and if was.dates() returns old_dates and now.dates() returns new_dates {
      has_moved_farm(written_to, now.plan.farms, now.farms_finished(), old_dates, new_dates)
    }
}

// It's to the farmer at this position, whose farm is unfinished and isn't as first planned.
pub spec fn is_letter_for_correction(key: LetterKey, entry: Entry, now: Run, at: Int) -> Bool {
  (_, _, written_to, revision) = key
  now.plan.farms.get(at) is some(farm)
    and entry.letter.to == farm.email
    and written_to == entry.letter.address()
    and revision == now.revision
    and if now.as_first_planned().dates() returns first_dates and now.dates() returns new_dates {
      at >= now.farms_finished() and first_dates.get(at) != new_dates.get(at)
    }
}

// A letter goes when its run is deleted, or when it has failed and its own contractor clears it.
// Until then it's never reworded, and no contractor's change can remove it or mark it as failed.
// The mailer's changes are made for nobody, and can. Only a correction changes whom it's to.
pub spec fn keeps_letters(before: State, after: State, reader: Reader, time: Moment) -> Bool {
  user_id = reader.owner
  every key: LetterKey {
    if before.outbox.row(key) is some(was) {
      (contractor, _, _, _) = key
      is_deleted = before.runs.row(run_of(key)) is not none and after.runs.row(run_of(key)) is none
      match after.outbox.row(key) {
        none => is_deleted or (was.has_failed and user_id == contractor) or user_id == ""
        some(now) => not is_deleted
          and ((now.letter == was.letter and (now.is_as(was) or user_id == ""))
            or (now.passes_on(was, now.letter.to, time)
              and before.run_at(run_of(key), reader) is some(earlier)
              and after.run_at(run_of(key), reader) is some(later)
              and gives_up_address(earlier.plan, later.plan, was.letter.to, now.letter.to)))
      }
    }
  }
}

// Whether a farm's address changed from one to the other, and that left no farm with the first.
pub spec fn gives_up_address(was: Plan, now: Plan, from: Str, to: Str) -> Bool {
  (every farm in now.farms { farm.email.lower_ascii() != from.lower_ascii() })
    and any at, farm in was.farms {
      farm.email.lower_ascii() == from.lower_ascii() and now.farms.get(at)?.email == to
    }
}
