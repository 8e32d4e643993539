// Clearing a run's failed emails.
import tasks
import server/scenarios { anonymous, send_sigterm, start, stored_rows, wait }
import ./relay { FakeRelay, Relay, bad_address, bounce, outage }
import ./samples { farm }
import ./scenes {
  contractor, enter_rain, outbox_of, plan_glen, plan_run, plan_with, try_rain, with_faulty_relay,
}

with scenarios, Relay = FakeRelay {}

test "a run's contractor can clear its failed emails, and a waiting one still goes" {
  with_faulty_relay(() => {
    ann = contractor("ann")
    path = plan_glen(ann)
    Relay.fault = bad_address
    enter_rain(ann, path, 1)
    wait(1m)
    Relay.fault = outage
    enter_rain(ann, path, 3)

    expect contractor("bo").delete("{path}/outbox").status() == 404
    expect anonymous().delete("{path}/outbox").status() == 401
    cleared = ann.delete("{path}/outbox")
    expect cleared.status() == 200 and cleared.body == `{"cleared":1}`
    expect ann.delete("{path}/outbox").body == `{"cleared":0}`
    expect ann.get(path).int_at("revision") == 2

    send_sigterm()
    start([])
    expect outbox_of(ann.get("{path}/outbox")) == ["2 waiting"]
    Relay.fault = none
    wait(15m)
    expect Relay.updates_taken() == [2]
  })
}

test "clearing 10,000 failed emails lets rain be entered in another run" {
  set_time_limit(10m)
  with_faulty_relay(() => {
    ann = contractor("ann")
    other = plan_run(ann, List.filled_by(200, at => farm("Nobody{at}", 100)))
    Relay.fault = bad_address
    for count in 0..50 { enter_rain(ann, other, 1 + 2 * count) }
    wait(5m)
    Relay.fault = none
    path = plan_glen(ann)
    refused = try_rain(ann, path, 1)
    expect refused.status() == 409 and refused.contains("clear")

    // A correction is only refused if it needs an email.
    address = `{"email":"glen@example.com"}`
    untold = ann.put("{other}/farms/1/email", address)
    expect untold.status() == 409 and untold.body == refused.body
    expect ann.get(other).int_at("revision") == 50
    expect ann.put("{plan_glen(ann)}/farms/1/email", address).status() == 200

    expect ann.delete("{path}/outbox").int_at("cleared") == 0
    expect ann.delete("{other}/outbox").int_at("cleared") == 10_000
    taken = try_rain(ann, path, 1)
    expect taken.status() == 201 and taken.int_at("revision") == 1
    wait(1m)
    expect Relay.updates_taken() == [1]
  })
}

test "clearing leaves other runs alone, and a repeat with the same key clears nothing more" {
  with_faulty_relay(() => {
    (ann, bo) = (contractor("ann"), contractor("bo"))
    (path, hers, his) = (plan_glen(ann), plan_glen(ann), plan_glen(bo))
    Relay.fault = bad_address
    for (owner, run) in [(ann, path), (ann, hers), (bo, his)] { enter_rain(owner, run, 1) }
    wait(1m)
    retrying = ann.with_header("idempotency-key", "rung")
    expect retrying.delete("{path}/outbox").int_at("cleared") == 1

    enter_rain(ann, path, 3)
    wait(1m)
    expect retrying.delete("{path}/outbox").int_at("cleared") == 1
    expect outbox_of(ann.get("{path}/outbox")) == ["2 failed"]
    expect outbox_of(ann.get("{hers}/outbox")) == ["1 failed"]
    expect outbox_of(bo.get("{his}/outbox")) == ["1 failed"]
    expect ann.delete("/runs/missing/outbox").status() == 404
  })
}

test "as emails fail and are cleared at the same time, each is cleared once or is still shown" {
  with_faulty_relay(() => {
    ann = contractor("ann")
    path = plan_run(ann, [farm("Glen", 1_000)])  // so that each report moves it, in any order
    Relay.fault = bad_address
    counts = simulate(only: [], () => tasks.map_index(3, i => {
      enter_rain(ann, path, 1 + 2 * i)
      wait(1ms * i)
      ann.delete("{path}/outbox").int_at("cleared")
    }))

    wait(1m)
    shown = outbox_of(ann.get("{path}/outbox"))
    expect shown.all(email => email.ends_with("failed"))
    expect counts.sum() + shown.size == 3
  })
}

test "clearing an email removes its text, and deleting a run removes its farmers' histories" {
  with_faulty_relay(() => {
    ann = contractor("ann")
    path = plan_with(ann)
    Relay.fault = bounce("hil")
    enter_rain(ann, path, 4, [2])
    wait(1m)
    expect stored_rows("outbox.texts").size == 1 and stored_rows("outbox.histories").size == 2
    expect ann.delete("{path}/outbox").int_at("cleared") == 1
    expect stored_rows("outbox.texts").is_empty()

    enter_rain(ann, path, 6, [2])
    expect ann.delete(path).status() == 204
    wait(1m)
    expect stored_rows("outbox.texts").is_empty() and stored_rows("outbox.histories").is_empty()
  })
}
