// When an email that won't go is given up, and when it isn't.
import server/scenarios { checkpoint, day, set_peer, wait }
import ./relay { FakeRelay, Fault, Relay }
import ./scenes {
  contractor, enter_rain, inbox, outbox_of, plan_glen, updates_in, with_faulty_relay, with_server,
}

with scenarios, Relay = FakeRelay {}

// The updates that the relay has taken, oldest first.
fn taken() -> List<Text> {
  Relay.copies.filter(email => email.is_taken).map(email => email.subject.last_bytes(1))
}

test "a day of a relay that's down or busy gives up nothing" {
  with_server(() => {
    ann = contractor("ann")
    path = plan_glen(ann)
    set_peer("smtp", each(:down, :status(451)))
    for update in 1..=2 { enter_rain(ann, path, update) }
    wait(day)
    expect outbox_of(ann.get("{path}/outbox")) == ["1 waiting", "2 waiting"]

    since = checkpoint()
    set_peer("smtp", :ok)
    wait(15m)
    expect updates_in(inbox(since, "glen")) == ["1", "2"]
    expect outbox_of(ann.get("{path}/outbox")).is_empty()
  })
}

test "a day of a refused sign-in gives up nothing" {
  with_faulty_relay(() => {
    ann = contractor("ann")
    path = plan_glen(ann)
    Relay.fault = Fault { step: :sign_in, answer: :reply("535 5.7.8 wrong password") }
    for update in 1..=2 { enter_rain(ann, path, update) }
    wait(day)
    expect outbox_of(ann.get("{path}/outbox")) == ["1 waiting", "2 waiting"]

    Relay.fault = none
    wait(15m)
    expect taken() == ["1", "2"]
    expect outbox_of(ann.get("{path}/outbox")).is_empty()
  })
}
