// Correcting a farm's address, and the email that it sends. All dates are in March 2027.
import server/scenarios { anonymous, checkpoint, kill, start, wait }
import ./relay { FakeRelay, Relay, bounce, outage }
import ./scenes {
  contractor, correct_farm, enter_rain, new_emails, plan_run, plan_with, try_correcting, unsent,
  with_faulty_relay, with_server,
}

with scenarios, Relay = FakeRelay {}

test "an address that's corrected before any rain gets the later emails" {
  with_server(() => {
    var ann = contractor("ann"), since = checkpoint()
    path = plan_with(ann)
    shown = correct_farm(ann, path, 2, "hill")
    expect shown.revision == 1 and shown.farms[1].email == "hill@example.com"
    expect new_emails(edit since).is_empty()

    start_of_rain = checkpoint()
    enter_rain(ann, path, 4, [2])
    expect new_emails(edit since) == ["Hill 3 to 4, now 3 to 6", "Isle 4, now 6"]
    expect start_of_rain.outgoing_calls("MAIL").size == 2
  })
}

test "a correction changes nothing but that farm's address and the revision" {
  with_server(() => {
    var ann = contractor("ann"), since = checkpoint()
    (path, second) = (plan_with(ann), plan_with(ann))
    counted = ann.post("{path}/counts", `{"date":"2027-03-03","farms":[{"number":2,"sheep":1200}]}`)
    link = ann.post("{path}/gang-link", "").text_at("path")
    (sheet, other_board) = (anonymous().get(link).body, ann.get(second).body)

    var expected = json.decode<Board>(counted.body)
    expected.revision = 2
    expected.farms[1].email = "hill@example.com"
    expect correct_farm(ann, path, 2, "hill") == expected
    expect anonymous().get(link).body == sheet
    expect ann.get(second).body == other_board and other_board.contains("hil@example.com")

    expect ann.delete("{path}/counts/2027-03-03").status() == 200
    expect new_emails(edit since) == ["Hill 3, now 3 to 4"]
    kill()
    start([])
    expect ann.get(path).text_at("farms.1.email") == "hill@example.com"
  })
}

test "a bad correction, or one for someone else's run, is refused and changes nothing" {
  with_server(() => {
    ann = contractor("ann")
    path = plan_with(ann)
    for body in [`{"email":"hill"}`, `{}`, `{"email":null}`, `{"email":"hïll@example.com"}`] {
      refused = ann.put("{path}/farms/2/email", body)
      expect refused.status() == 400 and refused.contains("email")
    }

    for number in [0, 4, -1, Int.min_value(), Int.max_value()] {
      refused = try_correcting(ann, path, number, "hill")
      expect refused.status() == 404 and refused.contains("no farm with that number")
    }

    expect ann.put("{path}/farms/2/email", `{"email":"a@example.com","flock":1}`).status() == 400
    expect try_correcting(ann, "/runs/missing", 2, "hill").status() == 404
    expect try_correcting(contractor("bo"), path, 2, "hill").status() == 404
    expect try_correcting(anonymous(), path, 2, "hill").status() == 401
    shown = ann.get(path)
    expect shown.int_at("revision") == 0 and shown.text_at("farms.1.email") == "hil@example.com"
  })
}

test "a correction is done once for each idempotency key, and an open board hears" {
  with_server(() => {
    ann = contractor("ann")
    path = plan_with(ann)
    live = ann.stream("{path}/events")
    expect live.next(2s).contains("changed")

    retrying = ann.with_header("idempotency-key", "a")
    for _ in 0..2 { expect correct_farm(retrying, path, 2, "hill").revision == 1 }
    expect live.next(2s).contains("changed")

    // The same address still counts as a change.
    expect correct_farm(ann, path, 2, "hill").revision == 2
    expect live.next(2s).contains("changed")
  })
}

// ## A correction's own email

test "a corrected farmer is told once that their farm has moved, after any email that bounced" {
  has_bounced = each(false, true)
  with_faulty_relay(() => {
    ann = contractor("ann")
    path = plan_with(ann)
    if has_bounced { Relay.fault = bounce("hil") }
    enter_rain(ann, path, 4, [2])
    wait(1m)
    for _ in 0..2 {
      expect correct_farm(ann.with_header("idempotency-key", "a"), path, 2, "hill").revision == 2
      wait(1m)
    }

    updates: List<Int> = if has_bounced { [1, 2] } else { [2] }
    expect Relay.heard_by("hill") == updates.map(update => "{update}: Hill 3 to 4, now 3 to 6")
    expect Relay.copies.last() is some(email)
      and email.text.contains("\n\nYour shearing has moved since it was first planned.\n\nHill\n")
    expect Relay.heard_by("isle") == ["1: Isle 4, now 6"] and unsent(ann, path).is_empty()
  })
}

test "a correction emails nobody if its farm is as first planned, or is finished" {
  with_server(() => {
    var ann = contractor("ann"), since = checkpoint()
    path = plan_run(ann)
    _ = correct_farm(ann, path, 2, "other")
    wait(1m)
    expect since.outgoing_calls("MAIL").is_empty()

    enter_rain(ann, path, 4, [2])
    _ = correct_farm(ann, path, 1, "glen")
    expect new_emails(edit since) == ["Isle 4, now 6"]

    counted = ann.post("{path}/counts", `{"date":"2027-03-03","farms":[{"number":2,"sheep":1200}]}`)
    expect counted.text_at("farms.1.finish") == "2027-03-03"
    wait(1m)
    _ = correct_farm(ann, path, 2, "hill")
    expect new_emails(edit since) == ["Isle 6, now 4"]

    // Isle has moved, and has moved back.
    _ = correct_farm(ann, path, 3, "isle")
    expect new_emails(edit since).is_empty() and unsent(ann, path).is_empty()
  })
}

test "a farm that was corrected while finished is told at its new address once it's reopened" {
  with_faulty_relay(() => {
    ann = contractor("ann")
    path = plan_run(ann)
    count = `{"date":"2027-03-03","farms":[{"number":2,"sheep":1200}]}`
    expect ann.post("{path}/counts", count).status() == 201
    enter_rain(ann, path, 4, [2])
    _ = correct_farm(ann, path, 2, "new")
    wait(1m)
    expect Relay.copies.is_empty()

    expect ann.delete("{path}/counts/2027-03-03").status() == 200
    wait(1m)
    expect Relay.heard_by("new") == ["4: Hill 3, now 3 to 6"]
    expect Relay.heard_by("isle") == ["4: Isle 4, now 6"]

    _ = correct_farm(ann, path, 2, "NEW")
    wait(1m)
    expect Relay.heard_by("NEW") == ["5: Hill 3 to 4, now 3 to 6"]
    expect Relay.copies[2].text.contains("\n\nYour shearing has moved since it was first planned.")
  })
}

test "two farmers whose addresses were swapped are each told of their own farm" {
  with_faulty_relay(() => {
    ann = contractor("ann")
    path = plan_with(ann, ["hill", "glen", "isle"])
    Relay.fault = outage
    enter_rain(ann, path, 1, [1, 2, 3])
    _ = correct_farm(ann, path, 1, "glen")
    _ = correct_farm(ann, path, 2, "hill")

    Relay.fault = none
    wait(15m)
    expect Relay.heard_by("glen")
      == ["1: Hill 3 to 4, now 5 to 6", "1: Glen 1 to 2, now 3 to 4", "2: Glen 1 to 2, now 3 to 4"]
    expect Relay.heard_by("hill") == ["3: Hill 3 to 4, now 5 to 6"]
  })
}

test "a farmer is told of a farm whose email was overtaken, and can be told again" {
  with_faulty_relay(() => {
    ann = contractor("ann")
    path = plan_with(ann, ["glen", "hill", "glne"])
    Relay.fault = bounce("glne")
    enter_rain(ann, path, 4, [3])
    enter_rain(ann, path, 1, [1])
    for _ in 0..2 {
      wait(1m)
      _ = correct_farm(ann, path, 3, "glen")
    }

    wait(1m)
    expect Relay.heard_by("glen")
      == ["2: Glen 1 to 2, now 3 to 4", "3: Isle 4, now 6", "4: Isle 4, now 6"]
    expect unsent(ann, path) == ["glne 1 failed"]
  })
}

test "a correction's old dates are those of the flocks as they were booked" {
  with_faulty_relay(() => {
    ann = contractor("ann")
    path = plan_run(ann)
    count = `{"date":"2027-03-01","farms":[{"number":1,"sheep":800,"left":400}]}`
    expect ann.post("{path}/counts", count).status() == 201
    wait(1m)

    // Glen's flock has changed but its dates haven't, and nor have Isle's.
    for number in 1..=3 { _ = correct_farm(ann, path, number, "skye") }
    wait(1m)
    expect Relay.heard_by("skye") == ["3: Hill 3 to 4, now 2 to 3"]
  })
}
