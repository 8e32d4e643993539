// These break each rule in `State.rules` on purpose, which the routes never do.
import time
import ./letters { Letter }
import ./plan { Farm, Plan }
import ./samples { autumn_plan, farm }
import ./schedule { Rain }

fn a_run() -> Run { Run { plan: autumn_plan([farm("Glen", 100)]) } }

fn add_run(edit state: State, contractor: Str, number: Int) {
  state.runs.put((contractor, "{number}"), Private(contractor, a_run()))
}

// Returns whether the rules let `user_id` make this edit, when Ann has one run.
fn is_allowed(user_id: Str, make_edit: fn(edit State)) -> Bool {
  var before = State {}
  add_run(edit before, "ann", 0)
  var after = copy before, tx = saved_state.fake_tx(user_id, Moment.epoch())
  make_edit(edit after)
  saved_state.run_rules(before, after, edit tx)
  tx.broken_rule is none
}

test "only its contractor can change a run" {
  expect is_allowed("ann", state => state.runs.remove(("ann", "0")))
  expect not is_allowed("bo", state => state.runs.remove(("ann", "0")))
  expect not is_allowed("bo", state => add_run(edit state, "ann", 1))
  expect not is_allowed("bo", state => state.runs.put(("bo", "1"), Private("ann", a_run())))
}

test "only its contractor can share a run" {
  link = GangLink { hash: [0; 32] }
  expect is_allowed("ann", state => state.links.put(("ann", "0"), link))
  expect not is_allowed("bo", state => state.links.put(("ann", "0"), link))
}

test "a link doesn't outlast its run" {
  link = GangLink { hash: [0; 32] }
  expect not is_allowed("ann", state => state.links.put(("ann", "1"), link))

  var before = State {}, tx = saved_state.fake_tx("ann", Moment.epoch())
  add_run(edit before, "ann", 0)
  before.links.put(("ann", "0"), link)
  var after = copy before
  after.runs.remove(("ann", "0"))
  saved_state.run_rules(before, after, edit tx)
  expect tx.broken_rule is not none
}

test "a contractor has at most 500 runs" {
  expect is_allowed("ann", state => for i in 1..500 { add_run(edit state, "ann", i) })
  expect not is_allowed("ann", state => for i in 1..501 { add_run(edit state, "ann", i) })
}

test "a run keeps its plan" {
  var later = a_run(), longer = a_run()
  later.revision += 1
  longer.revision += 1
  longer.plan.farms = longer.plan.farms + longer.plan.farms
  expect is_allowed("ann", state => state.runs.put(("ann", "0"), Private("ann", later)))
  expect not is_allowed("ann", state => state.runs.put(("ann", "0"), Private("ann", longer)))
}

test "only the addresses in a plan can change" {
  var run = a_run().with_email(0, "glen@example.org")
  expect is_allowed("ann", state => state.runs.put(("ann", "0"), Private("ann", run)))
  expect not is_allowed("bo", state => state.runs.put(("ann", "0"), Private("ann", run)))

  glen = copy run.plan.farms[0]
  run.plan = each(
    Plan { ..run.plan, name: "Spring" },
    Plan { ..run.plan, start: time.Date { year: 2027, month: 3, day: 2 } },
    Plan { ..run.plan, farms: [Farm { ..glen, name: "Hill" }] },
    Plan { ..run.plan, farms: [Farm { ..glen, flock: 99 }] },
    Plan { ..run.plan, farms: [Farm { ..glen, daily_tally: 99 }] },
  )

  expect not is_allowed("ann", state => state.runs.put(("ann", "0"), Private("ann", run)))
}

test "each change to a run adds one to its revision" {
  revision = each(-1..=2)
  changed = Run { ..a_run().with_rain(Rain { day: 0, farms: [0] }), revision }
  expect is_allowed("ann", state => state.runs.put(("ann", "0"), Private("ann", changed)))
    == (revision == 1)
}

fn post_letters(edit state: State, count: Int) {
  var tx = saved_state.fake_tx("ann", Moment.epoch())
  letter = Letter { to: "glen@example.com", subject: "Rain", text: "New dates" }
  for revision in 0..count { state.outbox.post_all(edit tx, "0", revision, [letter]) }
}

test "a contractor has at most 10,000 unsent emails" {
  expect is_allowed("ann", state => post_letters(edit state, 10_000))
  expect not is_allowed("ann", state => post_letters(edit state, 10_001))
}
