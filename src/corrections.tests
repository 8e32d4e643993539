// Correcting a farm's address, and the email that it sends. All dates are in March 2027.
import tasks
import server/scenarios {
  TestClient, anonymous, checkpoint, kill, power_loss, send_sigterm, set_peer, start, stored_rows,
  wait,
}
import ./letters { Letter }
import ./outbox { LetterId }
import ./plan { Farm }
import ./relay { FakeRelay, Fault, Relay, bad_address, outage }
import ./samples { autumn_farms, autumn_plan }
import ./scenes {
  contractor, enter_rain, inbox, new_emails, plan_run, updates_in, with_faulty_relay, with_server,
}

with scenarios, Relay = FakeRelay {}

// Autumn, with these addresses at example.com.
fn plan_with(client: TestClient, names: [Str] = ["glen", "hil", "isle"]) -> Text {
  farms = autumn_farms()
  plan_run(client, List.filled_by(3, at => Farm { ..farms[at], email: "{names[at]}@example.com" }))
}

fn try_correcting(client: TestClient, path: Str, number: Int, name: Str) -> scenarios.Reply {
  body = json.object().put("email", "{name}@example.com").finish()
  client.put("{path}/farms/{number}/email", body)
}

fn correct_farm(client: TestClient, path: Str, number: Int, name: Str) -> Board {
  reply = try_correcting(client, path, number, name)
  expect reply.status() == 200
  json.decode<Board>(reply.body)
}

// Each email in the outbox, as in "hill 2 waiting".
fn unsent(client: TestClient, path: Str) -> List<Text> {
  reply = client.get("{path}/outbox")
  lines = scenes.outbox_of(reply)
  List.filled_by(lines.size, at => {
    "{reply.text_at("emails.{at}.to").trim_suffix("@example.com")} {lines[at]}"
  })
}

fn bounce(name: Str) -> Fault { Fault { ..bad_address, to: "{name}@example.com" } }

test "an address that's corrected before any rain gets the later emails" {
  with_server(() => {
    var ann = contractor("ann"), since = checkpoint()
    path = plan_with(ann)
    shown = correct_farm(ann, path, 2, "hill")
    expect shown.revision == 1 and shown.farms[1].email == "hill@example.com"
    expect new_emails(edit since).is_empty()

    start_of_rain = checkpoint()
    enter_rain(ann, path, 4, [2])
    expect new_emails(edit since) == ["Hill 3 to 4, now 3 to 6", "Isle 4, now 6"]
    expect start_of_rain.outgoing_calls("MAIL").size == 2
  })
}

test "an email that bounced goes to the corrected address, unless it was cleared" {
  is_cleared = each(false, true)
  with_faulty_relay(() => {
    ann = contractor("ann")
    path = plan_with(ann)
    Relay.fault = bounce("hil")
    enter_rain(ann, path, 4, [2])
    wait(1m)
    expect Relay.labels_taken() == ["isle 1"] and unsent(ann, path) == ["hil 1 failed"]
    text = ann.get("{path}/outbox").text_at("emails.0.text")
    if is_cleared { expect ann.delete("{path}/outbox").int_at("cleared") == 1 }

    expect correct_farm(ann, path, 2, "hill").revision == 2
    wait(1h)
    expect unsent(ann, path).is_empty()
    if is_cleared {
      expect Relay.labels_taken() == ["isle 1", "hill 2"]
    } else {
      expect Relay.labels_taken() == ["isle 1", "hill 1", "hill 2"]
      expect Relay.copies[1].subject == "New shearing dates: Autumn, update 1"
      expect Relay.copies[1].text.ends_with("\n\n{text}")
    }
  })
}

test "emails that wait for the relay go to the corrected address alone, and in order" {
  with_server(() => {
    ann = contractor("ann")
    path = plan_with(ann)
    set_peer("smtp", :down)
    for date in [4, 6] { enter_rain(ann, path, date, [2]) }
    _ = correct_farm(ann, path, 2, "hill")
    expect unsent(ann, path)
      == ["hill 1", "hill 2", "hill 3", "isle 1", "isle 2"].map(it => "{it} waiting")

    send_sigterm()
    restart = checkpoint()
    set_peer("smtp", :ok)
    start([])
    var since = copy restart
    expect new_emails(edit since)[..3]
      == ["Hill 3 to 4, now 3 to 6", "Hill 3 to 6, now 3 to 8", "Hill 3 to 4, now 3 to 8"]
    wait(1h)
    expect updates_in(inbox(restart, "hill")) == [1, 2, 3]
    expect inbox(restart, "hil").is_empty()
  })
}

test "a farm that had its neighbor's address takes none of that address's emails with it" {
  with_server(() => {
    ann = contractor("ann")
    path = plan_with(ann, ["glen", "hil", "GLEN"])
    set_peer("smtp", :down)
    enter_rain(ann, path, 1)
    waiting = ann.get("{path}/outbox")
    expect unsent(ann, path) == ["glen 1 waiting", "hil 1 waiting"]
    expect ["Glen", "Isle"].all(name => waiting.text_at("emails.0.text").contains(name))

    _ = correct_farm(ann, path, 3, "isle")
    for email in ["emails.0", "emails.1"] {
      expect ann.get("{path}/outbox").json_at(email) == waiting.json_at(email)
    }

    enter_rain(ann, path, 6, [3])
    expect unsent(ann, path) == ["glen 1", "hil 1", "isle 2", "isle 3"].map(it => "{it} waiting")
    expect ann.get("{path}/outbox")
      .text_at("emails.3.text")
      .contains("Old dates: Sat 6 Mar 2027\nNew dates: Mon 8 Mar 2027")
  })
}

test "a correction changes nothing but that farm's address and the revision" {
  with_server(() => {
    var ann = contractor("ann"), since = checkpoint()
    (path, second) = (plan_with(ann), plan_with(ann))
    counted = ann.post("{path}/counts", `{"date":"2027-03-03","farms":[{"number":2,"sheep":1200}]}`)
    link = ann.post("{path}/gang-link", "").text_at("path")
    (sheet, other_board) = (anonymous().get(link).body, ann.get(second).body)

    var expected = json.decode<Board>(counted.body)
    expected.revision = 2
    expected.farms[1].email = "hill@example.com"
    expect correct_farm(ann, path, 2, "hill") == expected
    expect anonymous().get(link).body == sheet
    expect ann.get(second).body == other_board and other_board.contains("hil@example.com")

    expect ann.delete("{path}/counts/2027-03-03").status() == 200
    expect new_emails(edit since) == ["Hill 3, now 3 to 4"]
    kill()
    start([])
    expect ann.get(path).text_at("farms.1.email") == "hill@example.com"
  })
}

test "a bad correction, or one for someone else's run, is refused and changes nothing" {
  with_server(() => {
    ann = contractor("ann")
    path = plan_with(ann)
    for body in [`{"email":"hill"}`, `{}`, `{"email":null}`, `{"email":"hïll@example.com"}`] {
      refused = ann.put("{path}/farms/2/email", body)
      expect refused.status() == 400 and refused.contains("email")
    }

    for number in [0, 4, -1, Int.min_value(), Int.max_value()] {
      refused = try_correcting(ann, path, number, "hill")
      expect refused.status() == 404 and refused.contains("no farm with that number")
    }

    expect ann.put("{path}/farms/2/email", `{"email":"a@example.com","flock":1}`).status() == 400
    expect try_correcting(ann, "/runs/missing", 2, "hill").status() == 404
    expect try_correcting(contractor("bo"), path, 2, "hill").status() == 404
    expect try_correcting(anonymous(), path, 2, "hill").status() == 401
    shown = ann.get(path)
    expect shown.int_at("revision") == 0 and shown.text_at("farms.1.email") == "hil@example.com"
  })
}

test "a correction is done once for each idempotency key, and an open board hears" {
  with_server(() => {
    ann = contractor("ann")
    path = plan_with(ann)
    live = ann.stream("{path}/events")
    expect live.next(2s).contains("changed")

    retrying = ann.with_header("idempotency-key", "a")
    for _ in 0..2 { expect correct_farm(retrying, path, 2, "hill").revision == 1 }
    expect live.next(2s).contains("changed")

    // The same address still counts as a change.
    expect correct_farm(ann, path, 2, "hill").revision == 2
    expect live.next(2s).contains("changed")
  })
}

// ## A correction's own email

test "a corrected farmer is told once that their farm has moved, after any email that bounced" {
  has_bounced = each(false, true)
  with_faulty_relay(() => {
    ann = contractor("ann")
    path = plan_with(ann)
    if has_bounced { Relay.fault = bounce("hil") }
    enter_rain(ann, path, 4, [2])
    wait(1m)
    for _ in 0..2 {
      expect correct_farm(ann.with_header("idempotency-key", "a"), path, 2, "hill").revision == 2
      wait(1m)
    }

    updates: List<Int> = if has_bounced { [1, 2] } else { [2] }
    expect Relay.heard_by("hill") == updates.map(update => "{update}: Hill 3 to 4, now 3 to 6")
    expect Relay.copies.last() is some(email)
      and email.text.contains("\n\nYour shearing has moved since it was first planned.\n\nHill\n")
    expect Relay.heard_by("isle") == ["1: Isle 4, now 6"] and unsent(ann, path).is_empty()
  })
}

test "a correction emails nobody if its farm is as first planned, or is finished" {
  with_server(() => {
    var ann = contractor("ann"), since = checkpoint()
    path = plan_run(ann)
    _ = correct_farm(ann, path, 2, "other")
    wait(1m)
    expect since.outgoing_calls("MAIL").is_empty()

    enter_rain(ann, path, 4, [2])
    _ = correct_farm(ann, path, 1, "glen")
    expect new_emails(edit since) == ["Isle 4, now 6"]

    counted = ann.post("{path}/counts", `{"date":"2027-03-03","farms":[{"number":2,"sheep":1200}]}`)
    expect counted.text_at("farms.1.finish") == "2027-03-03"
    wait(1m)
    _ = correct_farm(ann, path, 2, "hill")
    expect new_emails(edit since) == ["Isle 6, now 4"]

    // Isle has moved, and has moved back.
    _ = correct_farm(ann, path, 3, "isle")
    expect new_emails(edit since).is_empty() and unsent(ann, path).is_empty()
  })
}

test "two farmers whose addresses were swapped are each told of their own farm" {
  with_faulty_relay(() => {
    ann = contractor("ann")
    path = plan_with(ann, ["hill", "glen", "isle"])
    Relay.fault = outage
    enter_rain(ann, path, 1, [1, 2, 3])
    _ = correct_farm(ann, path, 1, "glen")
    _ = correct_farm(ann, path, 2, "hill")

    Relay.fault = none
    wait(15m)
    expect Relay.heard_by("glen")
      == ["1: Hill 3 to 4, now 5 to 6", "1: Glen 1 to 2, now 3 to 4", "2: Glen 1 to 2, now 3 to 4"]
    expect Relay.heard_by("hill") == ["3: Hill 3 to 4, now 5 to 6"]
  })
}

test "a farmer is told of a farm whose email was overtaken, and can be told again" {
  with_faulty_relay(() => {
    ann = contractor("ann")
    path = plan_with(ann, ["glen", "hill", "glne"])
    Relay.fault = bounce("glne")
    enter_rain(ann, path, 4, [3])
    enter_rain(ann, path, 1, [1])
    for _ in 0..2 {
      wait(1m)
      _ = correct_farm(ann, path, 3, "glen")
    }

    wait(1m)
    expect Relay.heard_by("glen")
      == ["2: Glen 1 to 2, now 3 to 4", "3: Isle 4, now 6", "4: Isle 4, now 6"]
    expect unsent(ann, path) == ["glne 1 failed"]
  })
}

test "a correction's old dates are those of the flocks as they were booked" {
  with_faulty_relay(() => {
    ann = contractor("ann")
    path = plan_run(ann)
    count = `{"date":"2027-03-01","farms":[{"number":1,"sheep":800,"left":400}]}`
    expect ann.post("{path}/counts", count).status() == 201
    wait(1m)

    // Glen's flock has changed but its dates haven't, and nor have Isle's.
    for number in 1..=3 { _ = correct_farm(ann, path, number, "skye") }
    wait(1m)
    expect Relay.heard_by("skye") == ["3: Hill 3 to 4, now 2 to 3"]
  })
}

// ## Passing emails on

test "every email that bounced is passed on, in order and ahead of later ones" {
  with_faulty_relay(() => {
    ann = contractor("ann")
    (path, other) = (plan_with(ann, ["glen", "hill", "ISEL"]), plan_with(ann, ["a", "b", "ISEL"]))
    Relay.fault = bounce("ISEL")
    for date in [4, 6] { enter_rain(ann, path, date, [3]) }
    enter_rain(ann, other, 4, [3])
    wait(1m)

    Relay.fault = outage
    _ = correct_farm(ann, path, 3, "Isle")
    enter_rain(ann, path, 8, [3])
    expect unsent(ann, path) == [1, 2, 3, 4].map(update => "Isle {update} waiting")
    expect ann.delete("{path}/outbox").int_at("cleared") == 0

    Relay.fault = none
    wait(1h)
    expect Relay.labels_taken() == ["Isle 1", "Isle 2", "Isle 3", "Isle 4"]
    expect unsent(ann, other) == ["ISEL 1 failed"]
  })
}

test "nothing is passed on until the last farm leaves the address, whatever its capitals" {
  with_faulty_relay(() => {
    ann = contractor("ann")
    path = plan_with(ann, ["glen", "hil", "HIL"])
    Relay.fault = bounce("hil")
    enter_rain(ann, path, 4, [2])
    wait(1m)

    // This finishes both farms, so that their corrections have no emails of their own.
    count = `{"date":"2027-03-03","farms":[{"number":2,"sheep":1200},{"number":3,"sheep":400}]}`
    expect ann.post("{path}/counts", count).status() == 201
    for (number, name) in [(2, "hil"), (2, "hill"), (3, "Hil")] {
      _ = correct_farm(ann, path, number, name)
      wait(1m)
      expect unsent(ann, path) == ["hil 1 failed"]
    }

    _ = correct_farm(ann, path, 3, "hill")
    wait(1m)
    expect Relay.labels_taken() == ["hill 1"]
  })
}

test "an email that's passed on gets a fresh week" {
  has_failed = each(false, true)
  with_server(() => {
    ann = contractor("ann")
    path = plan_with(ann)
    set_peer("smtp", :down)
    enter_rain(ann, path, 4, [3])
    scenarios.move_clock(if has_failed { 169h } else { 167h })
    wait(15m)
    expect unsent(ann, path) == [if has_failed { "isle 1 failed" } else { "isle 1 waiting" }]

    _ = correct_farm(ann, path, 3, "skye")
    scenarios.move_clock(167h)
    wait(15m)
    expect unsent(ann, path) == ["skye 1 waiting", "skye 2 waiting"]
    scenarios.move_clock(1h)
    wait(30m)
    expect unsent(ann, path) == ["skye 1 failed", "skye 2 failed"]
  })
}

test "an email that's passed on gets five fresh copies, even in the middle of a try" {
  copies_before = each(1, 4, 5)
  with_faulty_relay(() => {
    ann = contractor("ann")
    path = plan_with(ann)
    Relay.fault = Fault { step: :text, answer: :silence }
    enter_rain(ann, path, 4, [3])
    while Relay.copies.size < copies_before { wait(5m, jumps: 2) }
    _ = correct_farm(ann, path, 3, "skye")

    wait(4h, jumps: 48)
    expect Relay.copies.map(email => email.label())
      == List<Text>.filled(copies_before, "isle 1")
        + List<Text>.filled(5, "skye 1")
        + List<Text>.filled(5, "skye 2")
    expect Set.of(Relay.copies.map(email => email.message_id)).size == 3
    expect unsent(ann, path) == ["skye 1 failed", "skye 2 failed"]
  })
}

test "an email that's passed on and back again is sent once" {
  with_faulty_relay(() => {
    ann = contractor("ann")
    path = plan_with(ann)
    Relay.fault = outage
    for date in [4, 6] { enter_rain(ann, path, date, [3]) }
    for name in ["skye", "isle", "skye", "isle"] { _ = correct_farm(ann, path, 3, name) }
    Relay.fault = none
    wait(1h)
    expect Relay.labels_taken() == [1, 2, 3, 4, 5, 6].map(update => "isle {update}")
  })
}

test "emails that are passed on to another farm's address take their places among its own" {
  with_faulty_relay(() => {
    ann = contractor("ann")
    path = plan_with(ann, ["glen", "hill", "hil"])
    Relay.fault = outage
    for (date, number) in [(4, 3), (4, 2), (6, 2)] { enter_rain(ann, path, date, [number]) }
    wait(1m)
    expect unsent(ann, path) == ["hil 1", "hil 3", "hill 2", "hill 3"].map(it => "{it} waiting")

    _ = correct_farm(ann, path, 3, "hill")
    in_order: List<Text> = ["hill 1", "hill 2", "hill 3", "hill 3", "hill 4"]
    expect unsent(ann, path) == in_order.map(it => "{it} waiting")
    Relay.fault = none
    wait(1h)
    expect Relay.labels_taken() == in_order and unsent(ann, path).is_empty()
    expect Relay.copies.map(email => email.text.contains("Isle"))
      == [true, false, false, true, true]
  })
}

// ## An older email never follows a newer one

// Isle's update 1 bounces at hil@. Update 2 moves only Hill, and meets `fault` at hill@.
fn overtake_isle(client: TestClient, fault: Fault?) -> Text {
  path = plan_with(client, ["glen", "hill", "hil"])
  Relay.fault = bounce("hil")
  enter_rain(client, path, 4, [3])
  wait(1m)
  Relay.fault = fault
  enter_rain(client, path, 4, [2])
  wait(1m)
  path
}

test "an email isn't passed on to an address that has been sent a newer one" {
  with_faulty_relay(() => {
    ann = contractor("ann")
    path = plan_with(ann, ["glen", "hill", "hil"])
    Relay.fault = bounce("hil")
    for (date, number) in [(4, 3), (4, 2), (6, 2)] { enter_rain(ann, path, date, [number]) }
    wait(1m)
    expect Relay.labels_taken() == ["hill 2", "hill 3"]
    expect unsent(ann, path) == ["hil 1 failed", "hil 3 failed"]

    power_loss()
    start([])
    _ = correct_farm(ann, path, 3, "HILL")
    wait(1h)
    expect Relay.labels_taken() == ["hill 2", "hill 3", "HILL 3", "HILL 4"]
    expect unsent(ann, path) == ["hil 1 failed"]
  })
}

test "a newer email holds an older one back just if a try got as far as its recipient" {
  set_time_limit(5m)
  step = each(relay.Step.all)
  answer: relay.Answer = each(:reply("451 4.3.0 later"), :reply("554 5.7.1 no"), :hang_up)
  with_faulty_relay(() => {
    ann = contractor("ann")
    path = overtake_isle(ann, Fault { step, answer })

    // Later tries that offer nothing don't undo one that did.
    Relay.fault = outage
    wait(15m, jumps: 5)
    _ = correct_farm(ann, path, 3, "hill")
    Relay.fault = none
    wait(15m, jumps: 5)
    is_held_back = step is :recipient | :data | :text
    expect Relay.labels_taken().has("hill 1") != is_held_back
    expect unsent(ann, path).has("hil 1 failed") == is_held_back
  })
}

test "a newer email holds an older one back during its try, and after a crash cuts that short" {
  loses_power = each(false, true)
  with_faulty_relay(() => {
    ann = contractor("ann")
    path = overtake_isle(ann, Fault { step: :text, answer: :silence })
    Relay.fault = outage
    if loses_power {
      power_loss()
      start([])
      wait(1m)
    }

    _ = correct_farm(ann, path, 3, "hill")
    Relay.fault = none
    wait(1h)
    expect Relay.labels_taken() == ["hill 2", "hill 3"] and unsent(ann, path) == ["hil 1 failed"]
  })
}

test "an email isn't passed on if the relay took a newer one for the old address" {
  with_faulty_relay(() => {
    ann = contractor("ann")
    path = plan_with(ann)
    for (date, fault) in [(4, some(bounce("isle"))), (6, none), (8, some(bounce("isle")))] {
      Relay.fault = fault
      enter_rain(ann, path, date, [3])
      wait(1m)
    }

    _ = correct_farm(ann, path, 3, "skye")
    wait(1h)
    expect Relay.labels_taken() == ["isle 2", "skye 3", "skye 4"]
      and unsent(ann, path) == ["isle 1 failed"]
  })
}

test "an email isn't passed back to an earlier address that was offered a newer one" {
  with_faulty_relay(() => {
    ann = contractor("ann")
    path = plan_with(ann)
    Relay.fault = bounce("isle")
    for date in [4, 6] { enter_rain(ann, path, date, [3]) }
    wait(1m)
    Relay.fault = outage
    for name in ["skye", "isle"] { _ = correct_farm(ann, path, 3, name) }
    expect unsent(ann, path) == ["isle 2", "isle 3", "isle 4", "skye 1"].map(it => "{it} waiting")

    // The one that stays is still tried where it is.
    Relay.fault = none
    wait(1h)
    expect Relay.labels_taken().sorted() == ["isle 2", "isle 3", "isle 4", "skye 1"]
  })
}

test "a slow try from before a correction was undone isn't overtaken by a newer email" {
  with_faulty_relay(() => {
    ann = contractor("ann")
    path = plan_with(ann)
    Relay.next_faults = [some(Fault { step: :greeting, answer: :late_reply(4m, "220 hello") })]
    enter_rain(ann, path, 4, [3])
    for name in ["skye", "isle"] {
      wait(10s)
      _ = correct_farm(ann, path, 3, name)
    }

    enter_rain(ann, path, 6, [3])
    wait(10m)
    expect Relay.labels_taken() == ["skye 1", "skye 2", "isle 1", "isle 3", "isle 4"]
  })
}

test "a try that ended at the greeting holds nothing back, though the address changed during it" {
  with_faulty_relay(() => {
    ann = contractor("ann")
    path = plan_run(ann)
    Relay.fault = bounce("isle")
    enter_rain(ann, path, 4, [3])
    wait(1m)

    Relay.next_faults =
      List.filled(2, some(Fault { step: :greeting, answer: :late_reply(10s, "421 closing") }))
    Relay.fault = outage
    enter_rain(ann, path, 6, [3])
    wait(1s)
    _ = correct_farm(ann, path, 3, "other")
    wait(12s)
    _ = correct_farm(ann, path, 3, "isle")

    send_sigterm()
    Relay.fault = none
    start([])
    wait(15m)
    expect Relay.heard_by("isle")
      == ["1: Isle 4, now 6", "2: Isle 6, now 8", "3: Isle 4, now 8", "4: Isle 4, now 8"]
    expect Relay.heard_by("other").is_empty() and unsent(ann, path).is_empty()
  })
}

test "a try that has ended short of the recipient holds nothing back, whatever came during it" {
  set_time_limit(5m)
  step: relay.Step = each(:greeting, :sign_in, :sender)
  fault = each(
    Fault { step, answer: :late_reply(2m, "421 closing") },
    Fault { step, answer: :silence },
    Fault { step, answer: :hang_up, pause: 4m },  // This can use up all of a try's time.
  )

  during_try = ["other", "isle", "other"].first_items(each(0..=3))
  with_faulty_relay(() => {
    ann = contractor("ann")
    path = plan_run(ann)
    Relay.fault = bounce("isle")
    enter_rain(ann, path, 4, [3])
    wait(1s)

    Relay.next_faults = [some(fault)]
    Relay.fault = outage
    enter_rain(ann, path, 6, [3])
    for name in during_try {
      wait(35s)
      _ = correct_farm(ann, path, 3, name)
    }

    // Every try has ended, so this gathers all of the emails, wherever they were left.
    wait(20m, jumps: 20)
    for name in ["isle", "other", "isle"] {
      _ = correct_farm(ann, path, 3, name)
      wait(1s)
    }

    Relay.fault = none
    wait(15m, jumps: 5)
    expect Relay.labels_taken() == List.filled_by(5 + during_try.size, at => "isle {at + 1}")
  })
}

test "an email's text goes with it, and a farmer's history with the run" {
  with_faulty_relay(() => {
    ann = contractor("ann")
    path = plan_with(ann)
    Relay.fault = bounce("hil")
    enter_rain(ann, path, 4, [2])
    wait(1m)
    expect stored_rows("outbox.texts").size == 1 and stored_rows("outbox.histories").size == 2
    expect ann.delete("{path}/outbox").int_at("cleared") == 1
    expect stored_rows("outbox.texts").is_empty()

    enter_rain(ann, path, 6, [2])
    expect ann.delete(path).status() == 204
    wait(1m)
    expect stored_rows("outbox.texts").is_empty() and stored_rows("outbox.histories").is_empty()
  })
}

// ## Other callers, and faults

test "corrections and rain that arrive together leave every email with the last address" {
  with_server(() => {
    (ann, since) = (contractor("ann"), checkpoint())
    path = plan_with(ann)
    set_peer("smtp", :down)
    enter_rain(ann, path, 4, [3])
    simulate(only: [], () => {
      _ = tasks.map_index(3, i => match i {
        0 => enter_rain(ann, path, 6, [3])
        else => _ = correct_farm(ann, path, 3, "skye{i}")
      })
    })

    shown = ann.get(path)
    name = shown.text_at("farms.2.email").trim_suffix("@example.com")
    expect shown.int_at("revision") == 4
    wait(1s)
    set_peer("smtp", :ok)
    wait(15m, jumps: 5)
    expect updates_in(inbox(since, name)) == [1, 2, 3, 4]
    expect since.outgoing_calls("MAIL").size == 4
  })
}

test "whatever fails, the new address gets both of its emails, each under one Message-ID" {
  set_time_limit(5m)
  with_server(() => {
    ann = contractor("ann")
    path = plan_with(ann)
    set_peer("smtp", :status(550))
    enter_rain(ann, path, 4, [3])
    scenarios.move_clock(169h)  // This relay's 550 has no code, so it takes a week to fail.
    wait(5m, jumps: 2)
    expect unsent(ann, path) == ["isle 1 failed"]
    set_peer("smtp", :ok)

    (retrying, since) = (ann.with_header("idempotency-key", "a"), checkpoint())
    simulate(() => {
      _ = try_correcting(retrying, path, 3, "skye")
      wait(1s)
    })

    expect correct_farm(retrying, path, 3, "skye").revision == 2
    wait(30m, jumps: 30)
    expect inbox(since, "isle").is_empty() and unsent(ann, path).is_empty()
    var copies = inbox(since, "skye")
    copies.dedup_by(email => email.header("message-id"))
    expect updates_in(copies) == [1, 2]
  })
}

// ## Runs from before histories were kept

// Ann's run as that release left it at revision 3. Isle's three updates have bounced at hil@.
// Nothing is waiting for glen@, and hill@ has update 2 waiting.
fn old_state(edit tx: Tx) -> State {
  var farms = autumn_farms(), state = State {}
  farms[2].email = "hil@example.com"
  planned = autumn_plan(farms)
  state.runs.put(("ann", "0"), Private("ann", Run { plan: planned, revision: 3 }))
  for (name, revision) in [("hil", 1), ("hil", 2), ("hil", 3), ("hill", 2)] {
    to = "{name}@example.com"
    state.outbox.post_all(edit tx, "0", revision, [Letter { to, subject: "{revision}", text: "" }])
    id = LetterId { contractor: "ann", run_id: "0", address: to, revision }
    if name == "hil" { state.outbox.settle(edit tx, id, :failed) }
  }

  state
}

test "in an old run, another farm's address counts as offered all that it could have been" {
  (name, left_behind) = each(("isle", 0), ("hill", 1), ("glen", 2))
  var tx = saved_state.fake_tx("ann", Moment.epoch())
  var state = old_state(edit tx)
  viewer = access.writer_for(tx)

  // It makes no difference if the address has left the run in the meantime.
  if each(false, true) {
    _ = correct_address(edit state, edit tx, viewer, "0", 1, "another@example.com")
  }

  _ = correct_address(edit state, edit tx, viewer, "0", 3, "{name}@example.com")
  failed = viewer.unsent_letters(state, "0", "").items.filter(entry => entry.has_failed)
  expect failed.map(entry => entry.letter.subject) == List.filled_by(left_behind, i => "{i + 1}")
}

test "in a new run, an address that was never emailed holds nothing back" {
  with_faulty_relay(() => {
    ann = contractor("ann")
    path = plan_with(ann)
    Relay.fault = bounce("isle")
    for date in [4, 6] { enter_rain(ann, path, date, [3]) }
    wait(1m)
    _ = correct_farm(ann, path, 3, "glen")
    wait(1m)
    expect Relay.labels_taken() == ["glen 1", "glen 2", "glen 3"]
  })
}
