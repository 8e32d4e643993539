// The stored data, and the rules that every change to it follows.
import server/private_rows { Private, Reader }
import server/saved_state { Tx }
import server/store
import ./letters { has_moved_farm }
import ./outbox { Entry, LetterKey, Outbox }
import ./plan { Plan }
import ./run { Run }

// The contractor, and the run's id.
pub type RunKey = (Text, Text)

// The hash of the code in a run's link for the gang.
pub data GangLink { hash: [u8; 32] }
pub data GangLinkIndexes { hash: store.Index<[u8; 32]> }

pub GangLinkIndexes is store.Indexes<RunKey, GangLink> {
  fn add_keys(edit self, _key: RunKey, link: GangLink) { @hash.add_unique(link.hash) }
}

pub type State {
  pub runs: store.Table<RunKey, Private<Run>> = store.Table(),
  pub links: store.Table<RunKey, GangLink, store.InMemory, GangLinkIndexes> = store.Table(),
  pub outbox: Outbox = Outbox(),
}

pub State is store.Tables

pub const database = saved_state.Database<State>.new()

pub State is saved_state.Stored {
  keeps_jobs = true

  fn rules(before: State, after: State, edit tx: Tx) {
    State { runs, links, outbox } = after  // A new table won't compile until it's listed here.

    only_own_runs = runs.all_changes(before.runs, ((contractor, _), _, run) => {
      contractor == tx.user_id and (run is none or run?.owner == contractor)
    })

    kept_own_runs = tx.keeps_rule("only its contractor can change a run", only_own_runs)
    proved require kept_own_runs

    plans_stay = runs.all_changes(before.runs, (_, old_row, new_row) => {
      (some(was), some(now)) = (old_row, new_row) else return true
      reader = private_rows.read_as(tx.user_id)
      (some(earlier), some(later)) = (was.read(reader), now.read(reader)) else return false
      later.plan.has_same_work_as(earlier.plan)
    })

    kept_plans = tx.keeps_rule("a run keeps its farms, in their planned order", plans_stay)
    proved require kept_plans

    revisions_count = runs.all_changes(before.runs, (_, old_row, new_row) => {
      (some(was), some(now)) = (old_row, new_row) else return true
      reader = private_rows.read_as(tx.user_id)
      (some(earlier), some(later)) = (was.read(reader), now.read(reader)) else return false
      later.revision > earlier.revision and later.revision - 1 == earlier.revision
    })

    kept_revisions = tx.keeps_rule("each change to a run adds one to its revision", revisions_count)
    proved require kept_revisions

    only_own_links =
      links.all_changes(before.links, ((contractor, _), _, _) => contractor == tx.user_id)
    kept_own_links = tx.keeps_rule("only its contractor can share a run", only_own_links)
    proved require kept_own_links

    links_have_runs = links.all_changes(
      before.links,
      (key, _, link) => link is none or runs.has(key),
    ) and runs.all_changes(before.runs, (key, _, run) => run is not none or not links.has(key))
    kept_linked_runs = tx.keeps_rule("a link doesn't outlast its run", links_have_runs)
    proved require kept_linked_runs

    tx.guard_rule(
      "a contractor has at most 500 runs",
      runs.count_under(tx.user_id) <= 500,
      message: "You have 500 runs. Delete an old one first.",
    )

    tx.guard_rule(
      "a contractor has at most 10,000 unsent emails",
      outbox.count_for(tx.user_id) <= 10_000,
      message: "You have too many unsent emails. Wait for them to go, clear the failed ones from a run's outbox, or delete an old run.",
    )

    // The rest are only proved, since testing them would slow every change.
    if not tx.skips_proof {
      reader = private_rows.read_as(tx.user_id)
      proved require keeps_report_ids(before, after, reader)
      proved require keeps_counts_in_plan(before, after, reader)
      proved require keeps_closed_days(before, after, reader)
      proved require counts_only_while_work_is_left(before, after, reader)
      proved require keeps_corrections_apart(before, after, reader)
      proved require tells_all_who_moved(before, after, reader)
      proved require tells_new_addresses(before, after, reader)
      proved require tells_nobody_else(before, after, reader)
      proved require keeps_letters(before, after, reader, tx.now)
    }
  }
}

pub spec fn State.run_at(self, key: RunKey, reader: Reader) -> Run? {
  stored = try @runs.row(key)
  stored.read(reader)
}

// A change adds at most one report to a run, under an id that no other has had.
spec fn keeps_report_ids(before: State, after: State, reader: Reader) -> Bool {
  every key: RunKey {
    match (before.run_at(key, reader), after.run_at(key, reader)) {
      (_, none) => true
      (none, some(now)) => now.reports.is_empty()
      (some(was), some(now)) => (now.has_ids_in_order() or not was.has_ids_in_order())
        and every report in now.reports { was.reports.has(report) or report.id > was.revision }
    }
  }
}

// A run begins with no closed days, and no change adds one that's outside its plan.
spec fn keeps_counts_in_plan(before: State, after: State, reader: Reader) -> Bool {
  every key: RunKey {
    match (before.run_at(key, reader), after.run_at(key, reader)) {
      (_, none) => true
      (none, some(now)) => now.closed.count_days.is_empty()
      (some(was), some(now)) => now.has_counts_in_plan() or not was.has_counts_in_plan()
    }
  }
}

// **A closed day never changes,** unless the count that closed it is replaced or withdrawn. A
// change may add, replace or withdraw the latest count, but not if it changes the reports.
spec fn keeps_closed_days(before: State, after: State, reader: Reader) -> Bool {
  every key: RunKey {
    if before.run_at(key, reader) is some(was) and after.run_at(key, reader) is some(now) {
      now.closed == was.closed
        or (now.reports == was.reports
          and (was.closed.is_without_latest_of(now.closed)
            or now.closed.replaces_latest_of(was.closed)
            or now.closed.is_without_latest_of(was.closed)))
    }
  }
}

// **No count follows the end of the run.** Some farm has sheep left as a new count's day begins.
// An earlier release may have saved one that doesn't, which stays until it's withdrawn.
spec fn counts_only_while_work_is_left(before: State, after: State, reader: Reader) -> Bool {
  every key: RunKey {
    if before.run_at(key, reader) is some(was) and after.run_at(key, reader) is some(now) {
      now.closed == was.closed
        or now.closed.is_without_latest_of(was.closed)
        or now.has_work_as_latest_count_begins()
    }
  }
}

// A change to a plan corrects one farm's address, and leaves the reports and the counts alone.
spec fn keeps_corrections_apart(before: State, after: State, reader: Reader) -> Bool {
  every key: RunKey {
    if before.run_at(key, reader) is some(was) and after.run_at(key, reader) is some(now) {
      now.plan == was.plan or any at in 0..now.plan.farms.size { now.corrects(was, at) }
    }
  }
}

// **Nobody is missed.** A change that moves a farm, and leaves it unfinished, also saves a new
// letter to its farmer, with the old dates and the new. Its key has their address and the revision,
// so there can't be a second.
spec fn tells_all_who_moved(before: State, after: State, reader: Reader) -> Bool {
  every key: RunKey {
    if before.run_at(key, reader) is some(was) and after.run_at(key, reader) is some(now) {
      was == now or tells_each_moved_farm(before.outbox, after.outbox, key, was, now)
    }
  }
}

pub spec fn tells_each_moved_farm(
  before: Outbox,
  after: Outbox,
  key: RunKey,
  was: Run,
  now: Run,
) -> Bool {
  every at in 0..now.plan.farms.size { tells_farm_if_moved(before, after, key, was, now, at) }
}

// The farm at this position is in a new letter to its farmer, if it's unfinished and has moved.
pub spec fn tells_farm_if_moved(
  before: Outbox,
  after: Outbox,
  key: RunKey,
  was: Run,
  now: Run,
  at: Int,
) -> Bool {
  if was.dates() returns old_dates
      and now.dates() returns new_dates
      and now.plan.farms.get(at) is some(farm)
      and old_dates.get(at) is some(from)
      and new_dates.get(at) is some(to)
      and from != to
      and at >= now.farms_finished() {
    letter_key = (key.0, key.1, farm.email.lower_ascii(), now.revision)
    before.row(letter_key) is none
      and after.row(letter_key) is some(entry)
      and not entry.has_failed
      and entry.letter.tells_of(farm, from, to)
  }
}

// **A new address isn't left in the dark.** Whatever became of the earlier letters, a change that
// gives a farm another address also tells it how that farm has moved since it was first planned.
spec fn tells_new_addresses(before: State, after: State, reader: Reader) -> Bool {
  every key: RunKey {
    if before.run_at(key, reader) is some(was) and after.run_at(key, reader) is some(now) {
      every at, farm in now.plan.farms {
        was.plan.farms.get(at)?.email == farm.email
          or tells_farm_if_moved(before.outbox, after.outbox, key, Run { plan: now.plan }, now, at)
      }
    }
  }
}

// **No false alarm.** A letter is only saved by a change that moved one of that farmer's farms and
// left it unfinished, or by a correction of such a farm.
spec fn tells_nobody_else(before: State, after: State, reader: Reader) -> Bool {
  every key: LetterKey {
    if before.outbox.row(key) is none and after.outbox.row(key) is some(entry) {
      before.run_at((key.0, key.1), reader) is some(was)
        and after.run_at((key.0, key.1), reader) is some(now)
        and (is_letter_for_move(key, entry, was, now) or any at in 0..now.plan.farms.size {
          now.corrects(was, at) and is_letter_for_correction(key, entry, now, at)
        })
    }
  }
}

pub spec fn is_letter_for_move(key: LetterKey, entry: Entry, was: Run, now: Run) -> Bool {
  key.2 == entry.letter.address()
    and key.3 == now.revision
    and if was.dates() returns old_dates and now.dates() returns new_dates {
      has_moved_farm(key.2, now.plan.farms, now.farms_finished(), old_dates, new_dates)
    }
}

// It's to the farmer at this position, whose farm is unfinished and isn't as first planned.
pub spec fn is_letter_for_correction(key: LetterKey, entry: Entry, now: Run, at: Int) -> Bool {
  now.plan.farms.get(at) is some(farm)
    and entry.letter.to == farm.email
    and key.2 == entry.letter.address()
    and key.3 == now.revision
    and if (Run { plan: now.plan }).dates() returns first_dates and now.dates() returns new_dates {
      at >= now.farms_finished() and first_dates.get(at) != new_dates.get(at)
    }
}

// A letter goes when its run is deleted, or when it has failed and its own contractor clears it.
// Until then it's never reworded, and no contractor's change can remove it or mark it as failed.
// The mailer's changes are made for nobody, and can. Only a correction changes whom it's to.
spec fn keeps_letters(before: State, after: State, reader: Reader, time: Moment) -> Bool {
  user_id = reader.owner
  every key: LetterKey {
    if before.outbox.row(key) is some(was) {
      is_deleted =
        before.runs.row((key.0, key.1)) is not none and after.runs.row((key.0, key.1)) is none
      match after.outbox.row(key) {
        none => is_deleted or (was.has_failed and user_id == key.0) or user_id == ""
        some(now) => not is_deleted
          and ((now.letter == was.letter and (now.is_as(was) or user_id == ""))
            or (now.passes_on(was, now.letter.to, time)
              and before.run_at((key.0, key.1), reader) is some(earlier)
              and after.run_at((key.0, key.1), reader) is some(later)
              and gives_up_address(earlier.plan, later.plan, was.letter.to, now.letter.to)))
      }
    }
  }
}

// Whether a farm's address changed from one to the other, and that left no farm with the first.
pub spec fn gives_up_address(was: Plan, now: Plan, from: Str, to: Str) -> Bool {
  (every farm in now.farms { farm.email.lower_ascii() != from.lower_ascii() })
    and any at, farm in was.farms {
      farm.email.lower_ascii() == from.lower_ascii() and now.farms.get(at)?.email == to
    }
}
