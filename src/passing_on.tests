// A correction passes an address's unsent emails on to the new one. overtaking.tests has those that
// it holds back. All dates are in March 2027.
import tasks
import server/scenarios { checkpoint, send_sigterm, set_peer, start, wait }
import ./relay { FakeRelay, Fault, Relay, bounce, outage }
import ./scenes {
  contractor, correct_farm, enter_rain, inbox, new_emails, plan_with, try_correcting, unsent,
  updates_in, with_faulty_relay, with_server,
}

with scenarios, Relay = FakeRelay {}

test "an email that bounced goes to the corrected address, unless it was cleared" {
  is_cleared = each(false, true)
  with_faulty_relay(() => {
    ann = contractor("ann")
    path = plan_with(ann)
    Relay.fault = bounce("hil")
    enter_rain(ann, path, 4, [2])
    wait(1m)
    expect Relay.labels_taken() == ["isle 1"] and unsent(ann, path) == ["hil 1 failed"]
    text = ann.get("{path}/outbox").text_at("emails.0.text")
    if is_cleared { expect ann.delete("{path}/outbox").int_at("cleared") == 1 }

    expect correct_farm(ann, path, 2, "hill").revision == 2
    wait(1h)
    expect unsent(ann, path).is_empty()
    if is_cleared {
      expect Relay.labels_taken() == ["isle 1", "hill 2"]
    } else {
      expect Relay.labels_taken() == ["isle 1", "hill 1", "hill 2"]
      expect Relay.copies[1].subject == "New shearing dates: Autumn, update 1"
      expect Relay.copies[1].text.ends_with("\n\n{text}")
    }
  })
}

test "emails that wait for the relay go to the corrected address alone, and in order" {
  with_server(() => {
    ann = contractor("ann")
    path = plan_with(ann)
    set_peer("smtp", :down)
    for date in [4, 6] { enter_rain(ann, path, date, [2]) }
    _ = correct_farm(ann, path, 2, "hill")
    expect unsent(ann, path)
      == ["hill 1", "hill 2", "hill 3", "isle 1", "isle 2"].map(it => "{it} waiting")

    send_sigterm()
    restart = checkpoint()
    set_peer("smtp", :ok)
    start([])
    var since = copy restart
    expect new_emails(edit since)[..3]
      == ["Hill 3 to 4, now 3 to 6", "Hill 3 to 6, now 3 to 8", "Hill 3 to 4, now 3 to 8"]
    wait(1h)
    expect updates_in(inbox(restart, "hill")) == [1, 2, 3]
    expect inbox(restart, "hil").is_empty()
  })
}

test "a farm that had its neighbor's address takes none of that address's emails with it" {
  with_server(() => {
    ann = contractor("ann")
    path = plan_with(ann, ["glen", "hil", "GLEN"])
    set_peer("smtp", :down)
    enter_rain(ann, path, 1)
    waiting = ann.get("{path}/outbox")
    expect unsent(ann, path) == ["glen 1 waiting", "hil 1 waiting"]
    expect ["Glen", "Isle"].all(name => waiting.text_at("emails.0.text").contains(name))

    _ = correct_farm(ann, path, 3, "isle")
    for email in ["emails.0", "emails.1"] {
      expect ann.get("{path}/outbox").json_at(email) == waiting.json_at(email)
    }

    enter_rain(ann, path, 6, [3])
    expect unsent(ann, path) == ["glen 1", "hil 1", "isle 2", "isle 3"].map(it => "{it} waiting")
    expect ann.get("{path}/outbox")
      .text_at("emails.3.text")
      .contains("Old dates: Sat 6 Mar 2027\nNew dates: Mon 8 Mar 2027")
  })
}

test "every email that bounced is passed on, in order and ahead of later ones" {
  with_faulty_relay(() => {
    ann = contractor("ann")
    (path, other) = (plan_with(ann, ["glen", "hill", "ISEL"]), plan_with(ann, ["a", "b", "ISEL"]))
    Relay.fault = bounce("ISEL")
    for date in [4, 6] { enter_rain(ann, path, date, [3]) }
    enter_rain(ann, other, 4, [3])
    wait(1m)

    Relay.fault = outage
    _ = correct_farm(ann, path, 3, "Isle")
    enter_rain(ann, path, 8, [3])
    expect unsent(ann, path) == [1, 2, 3, 4].map(update => "Isle {update} waiting")
    expect ann.delete("{path}/outbox").int_at("cleared") == 0

    Relay.fault = none
    wait(1h)
    expect Relay.labels_taken() == ["Isle 1", "Isle 2", "Isle 3", "Isle 4"]
    expect unsent(ann, other) == ["ISEL 1 failed"]
  })
}

test "nothing is passed on until the last farm leaves the address, whatever its capitals" {
  with_faulty_relay(() => {
    ann = contractor("ann")
    path = plan_with(ann, ["glen", "hil", "HIL"])
    Relay.fault = bounce("hil")
    enter_rain(ann, path, 4, [2])
    wait(1m)

    // This finishes both farms, so that their corrections have no emails of their own.
    count = `{"date":"2027-03-03","farms":[{"number":2,"sheep":1200},{"number":3,"sheep":400}]}`
    expect ann.post("{path}/counts", count).status() == 201
    for (number, name) in [(2, "hil"), (2, "hill"), (3, "Hil")] {
      _ = correct_farm(ann, path, number, name)
      wait(1m)
      expect unsent(ann, path) == ["hil 1 failed"]
    }

    _ = correct_farm(ann, path, 3, "hill")
    wait(1m)
    expect Relay.labels_taken() == ["hill 1"]
  })
}

test "an email that's passed on gets a fresh week" {
  has_failed = each(false, true)
  with_server(() => {
    ann = contractor("ann")
    path = plan_with(ann)
    set_peer("smtp", :down)
    enter_rain(ann, path, 4, [3])
    scenarios.move_clock(if has_failed { 169h } else { 167h })
    wait(15m)
    expect unsent(ann, path) == [if has_failed { "isle 1 failed" } else { "isle 1 waiting" }]

    _ = correct_farm(ann, path, 3, "skye")
    scenarios.move_clock(167h)
    wait(15m)
    expect unsent(ann, path) == ["skye 1 waiting", "skye 2 waiting"]
    scenarios.move_clock(1h)
    wait(30m)
    expect unsent(ann, path) == ["skye 1 failed", "skye 2 failed"]
  })
}

test "an email that's passed on gets five fresh copies, even in the middle of a try" {
  copies_before = each(1, 4, 5)
  with_faulty_relay(() => {
    ann = contractor("ann")
    path = plan_with(ann)
    Relay.fault = Fault { step: :text, answer: :silence }
    enter_rain(ann, path, 4, [3])
    while Relay.copies.size < copies_before { wait(5m, jumps: 2) }
    _ = correct_farm(ann, path, 3, "skye")

    wait(4h, jumps: 48)
    expect Relay.copies.map(email => email.label())
      == List<Text>.filled(copies_before, "isle 1")
        + List<Text>.filled(5, "skye 1")
        + List<Text>.filled(5, "skye 2")
    expect Set.of(Relay.copies.map(email => email.message_id)).size == 3
    expect unsent(ann, path) == ["skye 1 failed", "skye 2 failed"]
  })
}

test "an email that's passed on and back again is sent once" {
  with_faulty_relay(() => {
    ann = contractor("ann")
    path = plan_with(ann)
    Relay.fault = outage
    for date in [4, 6] { enter_rain(ann, path, date, [3]) }
    for name in ["skye", "isle", "skye", "isle"] { _ = correct_farm(ann, path, 3, name) }
    Relay.fault = none
    wait(1h)
    expect Relay.labels_taken() == [1, 2, 3, 4, 5, 6].map(update => "isle {update}")
  })
}

test "emails that are passed on to another farm's address take their places among its own" {
  with_faulty_relay(() => {
    ann = contractor("ann")
    path = plan_with(ann, ["glen", "hill", "hil"])
    Relay.fault = outage
    for (date, number) in [(4, 3), (4, 2), (6, 2)] { enter_rain(ann, path, date, [number]) }
    wait(1m)
    expect unsent(ann, path) == ["hil 1", "hil 3", "hill 2", "hill 3"].map(it => "{it} waiting")

    _ = correct_farm(ann, path, 3, "hill")
    in_order: List<Text> = ["hill 1", "hill 2", "hill 3", "hill 3", "hill 4"]
    expect unsent(ann, path) == in_order.map(it => "{it} waiting")
    Relay.fault = none
    wait(1h)
    expect Relay.labels_taken() == in_order and unsent(ann, path).is_empty()
    expect Relay.copies.map(email => email.text.contains("Isle"))
      == [true, false, false, true, true]
  })
}

// ## Other callers, and faults

test "corrections and rain that arrive together leave every email with the last address" {
  with_server(() => {
    (ann, since) = (contractor("ann"), checkpoint())
    path = plan_with(ann)
    set_peer("smtp", :down)
    enter_rain(ann, path, 4, [3])
    simulate(only: [], () => {
      _ = tasks.map_index(3, i => match i {
        0 => enter_rain(ann, path, 6, [3])
        else => _ = correct_farm(ann, path, 3, "skye{i}")
      })
    })

    shown = ann.get(path)
    name = shown.text_at("farms.2.email").trim_suffix("@example.com")
    expect shown.int_at("revision") == 4
    wait(1s)
    set_peer("smtp", :ok)
    wait(15m, jumps: 5)
    expect updates_in(inbox(since, name)) == [1, 2, 3, 4]
    expect since.outgoing_calls("MAIL").size == 4
  })
}

test "whatever fails, the new address gets both of its emails, each under one Message-ID" {
  set_time_limit(5m)
  with_server(() => {
    ann = contractor("ann")
    path = plan_with(ann)
    set_peer("smtp", :status(550))
    enter_rain(ann, path, 4, [3])
    scenarios.move_clock(169h)  // This relay's 550 has no code, so it takes a week to fail.
    wait(5m, jumps: 2)
    expect unsent(ann, path) == ["isle 1 failed"]
    set_peer("smtp", :ok)

    (retrying, since) = (ann.with_header("idempotency-key", "a"), checkpoint())
    simulate(() => {
      _ = try_correcting(retrying, path, 3, "skye")
      wait(1s)
    })

    expect correct_farm(retrying, path, 3, "skye").revision == 2
    wait(30m, jumps: 30)
    expect inbox(since, "isle").is_empty() and unsent(ann, path).is_empty()
    var copies = inbox(since, "skye")
    copies.dedup_by(email => email.header("message-id"))
    expect updates_in(copies) == [1, 2]
  })
}
