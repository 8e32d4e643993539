// A correction holds back an email that a newer one has overtaken, and no other. All dates are in
// March 2027.
import server/private_rows { Private }
import server/saved_state { Tx }
import server/scenarios { TestClient, power_loss, send_sigterm, start, wait }
import ./access
import ./correction_routes { correct_address }
import ./letters { Letter }
import ./outbox { Delivery }
import ./relay { FakeRelay, Fault, Relay, bounce, outage }
import ./run { Run }
import ./samples { autumn_farms, autumn_plan }
import ./scenes {
  contractor, correct_farm, enter_rain, plan_run, plan_with, unsent, with_faulty_relay,
}
import ./state { State }

with scenarios, Relay = FakeRelay {}

// Isle's update 1 bounces at hil@. Update 2 moves only Hill, and meets `fault` at hill@.
fn overtake_isle(client: TestClient, fault: Fault?) -> Text {
  path = plan_with(client, ["glen", "hill", "hil"])
  Relay.fault = bounce("hil")
  enter_rain(client, path, 4, [3])
  wait(1m)
  Relay.fault = fault
  enter_rain(client, path, 4, [2])
  wait(1m)
  path
}

test "an email isn't passed on to an address that has been sent a newer one" {
  with_faulty_relay(() => {
    ann = contractor("ann")
    path = plan_with(ann, ["glen", "hill", "hil"])
    Relay.fault = bounce("hil")
    for (date, number) in [(4, 3), (4, 2), (6, 2)] { enter_rain(ann, path, date, [number]) }
    wait(1m)
    expect Relay.labels_taken() == ["hill 2", "hill 3"]
    expect unsent(ann, path) == ["hil 1 failed", "hil 3 failed"]

    power_loss()
    start([])
    _ = correct_farm(ann, path, 3, "HILL")
    wait(1h)
    expect Relay.labels_taken() == ["hill 2", "hill 3", "HILL 3", "HILL 4"]
    expect unsent(ann, path) == ["hil 1 failed"]
  })
}

test "a newer email holds an older one back just if a try got as far as its recipient" {
  set_time_limit(5m)
  step = each(relay.Step.all)
  answer: relay.Answer = each(:reply("451 4.3.0 later"), :reply("554 5.7.1 no"), :hang_up)
  with_faulty_relay(() => {
    ann = contractor("ann")
    path = overtake_isle(ann, Fault { step, answer })

    // Later tries that offer nothing don't undo one that did.
    Relay.fault = outage
    wait(15m, jumps: 5)
    _ = correct_farm(ann, path, 3, "hill")
    Relay.fault = none
    wait(15m, jumps: 5)
    is_held_back = step is :recipient | :data | :text
    expect Relay.labels_taken().has("hill 1") != is_held_back
    expect unsent(ann, path).has("hil 1 failed") == is_held_back
  })
}

test "a newer email holds an older one back during its try, and after a crash cuts that short" {
  loses_power = each(false, true)
  with_faulty_relay(() => {
    ann = contractor("ann")
    path = overtake_isle(ann, Fault { step: :text, answer: :silence })
    Relay.fault = outage
    if loses_power {
      power_loss()
      start([])
      wait(1m)
    }

    _ = correct_farm(ann, path, 3, "hill")
    Relay.fault = none
    wait(1h)
    expect Relay.labels_taken() == ["hill 2", "hill 3"] and unsent(ann, path) == ["hil 1 failed"]
  })
}

test "an email isn't passed on if the relay took a newer one for the old address" {
  with_faulty_relay(() => {
    ann = contractor("ann")
    path = plan_with(ann)
    for (date, fault) in [(4, some(bounce("isle"))), (6, none), (8, some(bounce("isle")))] {
      Relay.fault = fault
      enter_rain(ann, path, date, [3])
      wait(1m)
    }

    _ = correct_farm(ann, path, 3, "skye")
    wait(1h)
    expect Relay.labels_taken() == ["isle 2", "skye 3", "skye 4"]
      and unsent(ann, path) == ["isle 1 failed"]
  })
}

test "an email isn't passed back to an earlier address that was offered a newer one" {
  with_faulty_relay(() => {
    ann = contractor("ann")
    path = plan_with(ann)
    Relay.fault = bounce("isle")
    for date in [4, 6] { enter_rain(ann, path, date, [3]) }
    wait(1m)
    Relay.fault = outage
    for name in ["skye", "isle"] { _ = correct_farm(ann, path, 3, name) }
    expect unsent(ann, path) == ["isle 2", "isle 3", "isle 4", "skye 1"].map(it => "{it} waiting")

    // The one that stays is still tried where it is.
    Relay.fault = none
    wait(1h)
    expect Relay.labels_taken().sorted() == ["isle 2", "isle 3", "isle 4", "skye 1"]
  })
}

test "a slow try from before a correction was undone isn't overtaken by a newer email" {
  with_faulty_relay(() => {
    ann = contractor("ann")
    path = plan_with(ann)
    Relay.next_faults = [some(Fault { step: :greeting, answer: :late_reply(4m, "220 hello") })]
    enter_rain(ann, path, 4, [3])
    for name in ["skye", "isle"] {
      wait(10s)
      _ = correct_farm(ann, path, 3, name)
    }

    enter_rain(ann, path, 6, [3])
    wait(10m)
    expect Relay.labels_taken() == ["skye 1", "skye 2", "isle 1", "isle 3", "isle 4"]
  })
}

test "a try that ended at the greeting holds nothing back, though the address changed during it" {
  with_faulty_relay(() => {
    ann = contractor("ann")
    path = plan_run(ann)
    Relay.fault = bounce("isle")
    enter_rain(ann, path, 4, [3])
    wait(1m)

    Relay.next_faults =
      List.filled(2, some(Fault { step: :greeting, answer: :late_reply(10s, "421 closing") }))
    Relay.fault = outage
    enter_rain(ann, path, 6, [3])
    wait(1s)
    _ = correct_farm(ann, path, 3, "other")
    wait(12s)
    _ = correct_farm(ann, path, 3, "isle")

    send_sigterm()
    Relay.fault = none
    start([])
    wait(15m)
    expect Relay.heard_by("isle")
      == ["1: Isle 4, now 6", "2: Isle 6, now 8", "3: Isle 4, now 8", "4: Isle 4, now 8"]
    expect Relay.heard_by("other").is_empty() and unsent(ann, path).is_empty()
  })
}

test "a try that has ended short of the recipient holds nothing back, whatever came during it" {
  set_time_limit(5m)
  step: relay.Step = each(:greeting, :sign_in, :sender)
  fault = each(
    Fault { step, answer: :late_reply(2m, "421 closing") },
    Fault { step, answer: :silence },
    Fault { step, answer: :hang_up, pause: 4m },  // This can use up all of a try's time.
  )

  during_try = ["other", "isle", "other"].first_items(each(0..=3))
  with_faulty_relay(() => {
    ann = contractor("ann")
    path = plan_run(ann)
    Relay.fault = bounce("isle")
    enter_rain(ann, path, 4, [3])
    wait(1s)

    Relay.next_faults = [some(fault)]
    Relay.fault = outage
    enter_rain(ann, path, 6, [3])
    for name in during_try {
      wait(35s)
      _ = correct_farm(ann, path, 3, name)
    }

    // Every try has ended, so this gathers all of the emails, wherever they were left.
    wait(20m, jumps: 20)
    for name in ["isle", "other", "isle"] {
      _ = correct_farm(ann, path, 3, name)
      wait(1s)
    }

    Relay.fault = none
    wait(15m, jumps: 5)
    expect Relay.labels_taken() == List.filled_by(5 + during_try.size, at => "isle {at + 1}")
  })
}

// ## Runs from before histories were kept

// Ann's run as that release left it at revision 3. Isle's three updates have bounced at hil@.
// Nothing is waiting for glen@, and hill@ has update 2 waiting.
fn old_state(edit tx: Tx) -> State {
  var farms = autumn_farms(), state = State {}
  farms[2].email = "hil@example.com"
  planned = autumn_plan(farms)
  state.runs.put(("ann", "0"), Private("ann", Run { plan: planned, revision: 3 }))
  for (name, revision) in [("hil", 1), ("hil", 2), ("hil", 3), ("hill", 2)] {
    to = "{name}@example.com"
    state.outbox.post_all(edit tx, "0", revision, [Letter { to, subject: "{revision}", text: "" }])
    job = Delivery { contractor: "ann", run_id: "0", written_to: to, revision }
    if name == "hil" { state.outbox.settle(edit tx, job, :failed) }
  }

  state
}

test "in an old run, another farm's address counts as offered all that it could have been" {
  (name, left_behind) = each(("isle", 0), ("hill", 1), ("glen", 2))
  var tx = saved_state.fake_tx("ann", Moment.epoch())
  var state = old_state(edit tx)
  viewer = access.writer_for(tx)

  // It makes no difference if the address has left the run in the meantime.
  if each(false, true) {
    _ = correct_address(edit state, edit tx, viewer, "0", 1, "another@example.com")
  }

  _ = correct_address(edit state, edit tx, viewer, "0", 3, "{name}@example.com")
  failed = viewer.unsent_letters(state, "0", "").items.filter(entry => entry.has_failed)
  expect failed.map(entry => entry.letter.subject) == List.filled_by(left_behind, i => "{i + 1}")
}

test "in a new run, an address that was never emailed holds nothing back" {
  with_faulty_relay(() => {
    ann = contractor("ann")
    path = plan_with(ann)
    Relay.fault = bounce("isle")
    for date in [4, 6] { enter_rain(ann, path, date, [3]) }
    wait(1m)
    _ = correct_farm(ann, path, 3, "glen")
    wait(1m)
    expect Relay.labels_taken() == ["glen 1", "glen 2", "glen 3"]
  })
}
