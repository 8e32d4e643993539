// The stored data, and the rules that every change to it follows.
import server/private_rows { Private, Reader }
import server/saved_state { Tx }
import server/store
import ./letter_rules { keeps_letters, tells_all_who_moved, tells_new_addresses, tells_nobody_else }
import ./outbox { Outbox }
import ./run { Run }
import ./store_keys { RunKey }

// The hash of the code in a run's link for the gang.
pub data GangLink { hash: [u8; 32] }
pub data GangLinkIndexes { hash: store.Index<[u8; 32]> }

pub GangLinkIndexes is store.Indexes<RunKey, GangLink> {
  fn add_keys(edit self, _key: RunKey, link: GangLink) { @hash.add_unique(link.hash) }
}

pub type State {
  pub runs: store.Table<RunKey, Private<Run>> = store.Table(),
  pub links: store.Table<RunKey, GangLink, store.InMemory, GangLinkIndexes> = store.Table(),
  pub outbox: Outbox = Outbox(),
}

pub State is store.Tables

pub const database = saved_state.Database<State>.new()

pub State is saved_state.Stored {
  keeps_jobs = true

  fn rules(before: State, after: State, edit tx: Tx) {
    State { runs: _, links: _, outbox: _ } = after  // A new table won't compile until it's listed.

    only_own_runs = changes_only_own_runs(before, after, tx)
    kept_own_runs = tx.keeps_rule("only its contractor can change a run", only_own_runs)
    proved require kept_own_runs

    plans_stay = changes_only_addresses_in_plans(before, after, tx)
    kept_plans = tx.keeps_rule("only the addresses in a plan can change", plans_stay)
    proved require kept_plans

    revisions_count = adds_one_to_revisions(before, after, tx)
    kept_revisions = tx.keeps_rule("each change to a run adds one to its revision", revisions_count)
    proved require kept_revisions

    only_own_links = changes_only_own_links(before, after, tx)
    kept_own_links = tx.keeps_rule("only its contractor can share a run", only_own_links)
    proved require kept_own_links

    links_have_runs = leaves_links_with_runs(before, after)
    kept_linked_runs = tx.keeps_rule("a link doesn't outlast its run", links_have_runs)
    proved require kept_linked_runs

    check_limits(after, edit tx)

    // The rest are only proved, since testing them would slow every change.
    if not tx.skips_proof {
      reader = private_rows.read_as(tx.user_id)
      proved require keeps_report_ids(before, after, reader)
      proved require keeps_counts_in_plan(before, after, reader)
      proved require keeps_closed_days(before, after, reader)
      proved require counts_only_while_work_is_left(before, after, reader)
      proved require keeps_corrections_apart(before, after, reader)
      proved require tells_all_who_moved(before, after, reader)
      proved require tells_new_addresses(before, after, reader)
      proved require tells_nobody_else(before, after, reader)
      proved require keeps_letters(before, after, reader, tx.now)
    }
  }
}

// ## The rules that are checked at each change

fn changes_only_own_runs(before: State, after: State, tx: Tx) -> Bool {
  after.runs.all_changes(before.runs, ((contractor, _), _, run) => {
    contractor == tx.user_id and (run is none or run?.owner == contractor)
  })
}

fn changes_only_addresses_in_plans(before: State, after: State, tx: Tx) -> Bool {
  all_edited_runs(before, after, tx, (was, now) => now.plan.has_same_work_as(was.plan))
}

fn adds_one_to_revisions(before: State, after: State, tx: Tx) -> Bool {
  all_edited_runs(before, after, tx, (was, now) => {
    now.revision > was.revision and now.revision - 1 == was.revision
  })
}

// Tests each run that was edited, and not those that were added or deleted. Someone else's fails.
fn all_edited_runs(before: State, after: State, tx: Tx, rule: fn(Run, Run) -> Bool) -> Bool {
  after.runs.all_changes(before.runs, (_, old_row, new_row) => {
    (some(earlier), some(later)) = (old_row, new_row) else return true
    reader = private_rows.read_as(tx.user_id)
    (some(was), some(now)) = (earlier.read(reader), later.read(reader)) else return false
    rule(was, now)
  })
}

fn changes_only_own_links(before: State, after: State, tx: Tx) -> Bool {
  after.links.all_changes(before.links, ((contractor, _), _, _) => contractor == tx.user_id)
}

fn leaves_links_with_runs(before: State, after: State) -> Bool {
  State { runs, links, .. } = after
  links.all_changes(before.links, (key, _, link) => link is none or runs.has(key))
    and runs.all_changes(before.runs, (key, _, run) => run is not none or not links.has(key))
}

fn check_limits(after: State, edit tx: Tx) {
  tx.guard_rule(
    "a contractor has at most 500 runs",
    after.runs.count_under(tx.user_id) <= 500,
    message: "You have 500 runs. Delete an old one first.",
  )

  tx.guard_rule(
    "a contractor has at most 10,000 unsent emails",
    after.outbox.count_for(tx.user_id) <= 10_000,
    message: "You have too many unsent emails. Wait for them to go, clear the failed ones from a run's outbox, or delete an old run.",
  )
}

// ## The rules that are only proved
// Those about letters are in letter_rules.stet.

pub spec fn State.run_at(self, key: RunKey, reader: Reader) -> Run? {
  stored = try @runs.row(key)
  stored.read(reader)
}

// A change adds at most one report to a run, under an id that no other has had.
spec fn keeps_report_ids(before: State, after: State, reader: Reader) -> Bool {
  every key: RunKey {
    match (before.run_at(key, reader), after.run_at(key, reader)) {
      (_, none) => true
      (none, some(now)) => now.reports.is_empty()
      (some(was), some(now)) => (now.has_ids_in_order() or not was.has_ids_in_order())
        and every report in now.reports { was.reports.has(report) or report.id > was.revision }
    }
  }
}

// A run begins with no closed days, and no change adds one that's outside its plan.
spec fn keeps_counts_in_plan(before: State, after: State, reader: Reader) -> Bool {
  every key: RunKey {
    match (before.run_at(key, reader), after.run_at(key, reader)) {
      (_, none) => true
      (none, some(now)) => now.closed.count_days.is_empty()
      (some(was), some(now)) => now.has_counts_in_plan() or not was.has_counts_in_plan()
    }
  }
}

// **A closed day never changes,** unless the count that closed it is replaced or withdrawn. A
// change may add, replace or withdraw the latest count, but not if it changes the reports.
spec fn keeps_closed_days(before: State, after: State, reader: Reader) -> Bool {
  every key: RunKey {
    if before.run_at(key, reader) is some(was) and after.run_at(key, reader) is some(now) {
      now.closed == was.closed
        or (now.reports == was.reports
          and (was.closed.is_without_latest_of(now.closed)
            or now.closed.replaces_latest_of(was.closed)
            or now.closed.is_without_latest_of(was.closed)))
    }
  }
}

// **No count follows the end of the run.** Some farm has sheep left as a new count's day begins.
// An earlier release may have saved one that doesn't, which stays until it's withdrawn.
spec fn counts_only_while_work_is_left(before: State, after: State, reader: Reader) -> Bool {
  every key: RunKey {
    if before.run_at(key, reader) is some(was) and after.run_at(key, reader) is some(now) {
      now.closed == was.closed
        or now.closed.is_without_latest_of(was.closed)
        or now.has_work_as_latest_count_begins()
    }
  }
}

// A change to a plan corrects one farm's address, and leaves the reports and the counts alone.
spec fn keeps_corrections_apart(before: State, after: State, reader: Reader) -> Bool {
  every key: RunKey {
    if before.run_at(key, reader) is some(was) and after.run_at(key, reader) is some(now) {
      now.plan == was.plan or any at in 0..now.plan.farms.size { now.corrects(was, at) }
    }
  }
}
