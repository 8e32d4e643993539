// When an email that won't go is given up, and when it isn't.
import server/scenarios { checkpoint, day, set_peer, wait }
import ./relay { FakeRelay, Fault, Relay }
import ./scenes {
  contractor, enter_rain, inbox, outbox_of, plan_glen, updates_in, with_faulty_relay, with_server,
}

with scenarios, Relay = FakeRelay {}

// The updates that the relay has taken, oldest first.
fn taken() -> List<Text> {
  Relay.copies.filter(email => email.is_taken).map(email => email.subject.last_bytes(1))
}

test "a day of a relay that's down or busy gives up nothing" {
  with_server(() => {
    ann = contractor("ann")
    path = plan_glen(ann)
    set_peer("smtp", each(:down, :status(451)))
    for update in 1..=2 { enter_rain(ann, path, update) }
    wait(day)
    expect outbox_of(ann.get("{path}/outbox")) == ["1 waiting", "2 waiting"]

    since = checkpoint()
    set_peer("smtp", :ok)
    wait(15m)
    expect updates_in(inbox(since, "glen")) == ["1", "2"]
    expect outbox_of(ann.get("{path}/outbox")).is_empty()
  })
}

test "a day of a refused sign-in gives up nothing" {
  with_faulty_relay(() => {
    ann = contractor("ann")
    path = plan_glen(ann)
    Relay.fault = Fault { step: :sign_in, answer: :reply("535 5.7.8 wrong password") }
    for update in 1..=2 { enter_rain(ann, path, update) }
    wait(day)
    expect outbox_of(ann.get("{path}/outbox")) == ["1 waiting", "2 waiting"]

    Relay.fault = none
    wait(15m)
    expect taken() == ["1", "2"]
    expect outbox_of(ann.get("{path}/outbox")).is_empty()
  })
}

test "a refused email is given up once a newer one is waiting" {
  with_faulty_relay(() => {
    ann = contractor("ann")
    path = plan_glen(ann)
    Relay.fault = Fault { step: :text, answer: :reply("554 5.7.1 spam"), subject: "update 1" }
    enter_rain(ann, path, 1)
    wait(1h)
    expect outbox_of(ann.get("{path}/outbox")) == ["1 waiting"]

    enter_rain(ann, path, 2)
    wait(15m)
    expect taken() == ["2"]
    expect Relay.copies.last() is some(email)
      and email.text.contains("Old dates: Wed 3 Mar 2027\nNew dates: Fri 5 Mar 2027")
    expect outbox_of(ann.get("{path}/outbox")) == ["1 failed"]
  })
}

test "if every email is refused, the newest is kept until the relay recovers" {
  with_faulty_relay(() => {
    ann = contractor("ann")
    path = plan_glen(ann)
    Relay.fault = Fault { step: :text, answer: :reply("554 refused") }
    for update in 1..=3 { enter_rain(ann, path, update) }
    wait(1h)
    expect outbox_of(ann.get("{path}/outbox")) == ["1 failed", "2 failed", "3 waiting"]

    Relay.fault = none
    wait(15m)
    expect taken() == ["3"]
    expect outbox_of(ann.get("{path}/outbox")) == ["1 failed", "2 failed"]
  })
}

test "a refused sender gives up nothing, even with the code for an email that's too large" {
  with_faulty_relay(() => {
    ann = contractor("ann")
    path = plan_glen(ann)
    Relay.fault = Fault { step: :sender, answer: :reply("552 this account is over its quota") }
    enter_rain(ann, path, 1)
    wait(1h)
    expect outbox_of(ann.get("{path}/outbox")) == ["1 waiting"]
  })
}
