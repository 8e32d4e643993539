// When an email that won't go is given up, and when it isn't.
import server/scenarios {
  checkpoint, day, move_clock, power_loss, send_sigterm, set_disk_fault, set_peer, start, wait,
  wait_for,
}
import ./relay { Answer, FakeRelay, Fault, Relay, Step, outage }
import ./samples { autumn_farms, farm }
import ./scenes {
  contractor, enter_rain, inbox, outbox_of, plan_glen, plan_run, updates_in, with_faulty_relay,
  with_server,
}

with scenarios, Relay = FakeRelay {}

test "a day of a relay that's down or busy gives up nothing" {
  with_server(() => {
    ann = contractor("ann")
    path = plan_glen(ann)
    set_peer("smtp", each(:down, :status(451)))
    for date in [1, 3] { enter_rain(ann, path, date) }
    wait(day)
    expect outbox_of(ann.get("{path}/outbox")) == ["1 waiting", "2 waiting"]

    since = checkpoint()
    set_peer("smtp", :ok)
    wait(15m)
    expect updates_in(inbox(since, "glen")) == [1, 2]
    expect outbox_of(ann.get("{path}/outbox")).is_empty()
  })
}

test "a day of a refused sign-in gives up nothing" {
  with_faulty_relay(() => {
    ann = contractor("ann")
    path = plan_glen(ann)
    Relay.fault = Fault { step: :sign_in, answer: :reply("535 5.7.8 wrong password") }
    for date in [1, 3] { enter_rain(ann, path, date) }
    wait(day)
    expect outbox_of(ann.get("{path}/outbox")) == ["1 waiting", "2 waiting"]

    Relay.fault = none
    wait(15m)
    expect Relay.updates_taken() == [1, 2]
    expect outbox_of(ann.get("{path}/outbox")).is_empty()
  })
}

test "a refused email is given up once a newer one is waiting" {
  with_faulty_relay(() => {
    ann = contractor("ann")
    path = plan_glen(ann)
    Relay.fault = Fault { step: :text, answer: :reply("554 5.7.1 spam"), subject: "update 1" }
    enter_rain(ann, path, 1)
    wait(1h)
    expect outbox_of(ann.get("{path}/outbox")) == ["1 waiting"]

    enter_rain(ann, path, 3)
    wait(15m)
    expect Relay.updates_taken() == [2]
    expect Relay.copies.last() is some(email)
      and email.text.contains("Old dates: Wed 3 Mar 2027\nNew dates: Fri 5 Mar 2027")
    expect outbox_of(ann.get("{path}/outbox")) == ["1 failed"]
  })
}

test "if every email is refused, the newest is kept until the relay recovers" {
  with_faulty_relay(() => {
    ann = contractor("ann")
    path = plan_glen(ann)
    Relay.fault = Fault { step: :text, answer: :reply("554 refused") }
    for date in [1, 3, 5] { enter_rain(ann, path, date) }
    wait(1h)
    expect outbox_of(ann.get("{path}/outbox")) == ["1 failed", "2 failed", "3 waiting"]

    Relay.fault = none
    wait(15m)
    expect Relay.updates_taken() == [3]
    expect outbox_of(ann.get("{path}/outbox")) == ["1 failed", "2 failed"]
  })
}

test "a refused sender gives up nothing, even with the code for an email that's too large" {
  with_faulty_relay(() => {
    ann = contractor("ann")
    path = plan_glen(ann)
    Relay.fault = Fault { step: :sender, answer: :reply("552 this account is over its quota") }
    enter_rain(ann, path, 1)
    wait(1h)
    expect outbox_of(ann.get("{path}/outbox")) == ["1 waiting"]
  })
}

test "a plain 550 to every recipient fails nothing, and each email goes once the relay is mended" {
  with_faulty_relay(() => {
    ann = contractor("ann")
    path = plan_run(ann)
    Relay.fault = Fault { step: :recipient, answer: :reply("550 Sender verify failed") }
    enter_rain(ann, path, 1)
    wait(1m)
    expect outbox_of(ann.get("{path}/outbox")) == List.filled(3, "1 waiting")
    expect ann.delete("{path}/outbox").int_at("cleared") == 0

    Relay.fault = none
    wait(15m)
    expect Relay.copies.map(email => email.to).sorted() == autumn_farms().map(it => it.email)
    expect Relay.updates_taken() == [1, 1, 1] and outbox_of(ann.get("{path}/outbox")).is_empty()
  })
}

test "an address that gets a plain 550 is waiting until its week is up" {
  with_faulty_relay(() => {
    ann = contractor("ann")
    path = plan_run(ann)
    answer: Answer = :reply("550 No such user")
    Relay.fault = Fault { step: :recipient, answer, to: "isle@example.com" }
    enter_rain(ann, path, 1)
    for (days, status) in [(6, "waiting"), (2, "failed")] {
      wait(1m)
      move_clock(day * days)
      wait(15m)
      expect Relay.updates_taken() == [1, 1]
        and outbox_of(ann.get("{path}/outbox")) == ["1 {status}"]
    }
  })
}

test "a bad address fails its email at once, even if the relay only says so at DATA or the text" {
  (step, is_bad_address) = (each(Step.data, Step.text), each(true, false))
  with_faulty_relay(() => {
    ann = contractor("ann")
    path = plan_run(ann)
    reply = if is_bad_address { "550 5.1.1 User unknown" } else { "550 5.7.1 Refused" }
    Relay.next_faults = [some(Fault { step, answer: :reply(reply) })]
    enter_rain(ann, path, 4, [3])
    wait(1m)
    expect outbox_of(ann.get("{path}/outbox"))
      == [if is_bad_address { "1 failed" } else { "1 waiting" }]
    expect ann.delete("{path}/outbox").int_at("cleared") == if is_bad_address { 1 } else { 0 }
  })
}

test "an email that's never confirmed is given up after five copies, even across a restart" {
  with_faulty_relay(() => {
    ann = contractor("ann")
    path = plan_glen(ann)
    Relay.fault = Fault { step: :text, answer: :hang_up, subject: "update 1" }
    for date in [1, 3] { enter_rain(ann, path, date) }
    wait_for(1m, () => Relay.updates_given().size == 2)
    send_sigterm()
    expect Relay.updates_given().size == 2
    start([])

    wait(1h)
    expect Relay.updates_given() == [1, 1, 1, 1, 1, 2]
    expect Set.of(Relay.copies[..5].map(email => email.message_id)).size == 1
    expect outbox_of(ann.get("{path}/outbox")) == ["1 failed"]
  })
}

test "an email that's confirmed at its fifth copy counts as sent, after any number of other tries" {
  with_faulty_relay(() => {
    ann = contractor("ann")
    path = plan_glen(ann)
    Relay.fault = outage
    enter_rain(ann, path, 1)
    wait(1h)
    Relay.next_faults = List.filled(4, some(Fault { step: :text, answer: :hang_up }))
    Relay.fault = none

    wait(1h)
    expect Relay.updates_given().size == 5 and Relay.updates_taken() == [1]
    expect outbox_of(ann.get("{path}/outbox")).is_empty()
  })
}

// ## Every answer at every step

// What the relay may say in place of going on.
table Trouble   | answer: Answer {
  spam          | :reply("554 5.7.1 spam")
  unknown_user  | :reply("550 5.1.1 no such user")
  too_large     | :reply("552 5.3.4 too large")
  not_signed_in | :reply("530 5.7.0 sign in first")
  plain_refusal | :reply("550 sender verify failed")
  unknown_code  | :reply("599 no")
  deferred      | :reply("451 4.3.0 try later")
  closing       | :reply("421 closing")
  nonsense      | :reply("nonsense")
  hang_up       | :hang_up
}

// Whether the relay refused the email itself, with a 5xx.
fn is_refusal(step: Step, trouble: Trouble) -> Bool {
  step is :recipient | :data | :text and trouble.answer is :reply(reply) and reply.starts_with("5")
}

// Whether it said that the address or the message is bad, which ends even a farmer's newest email.
fn is_final(step: Step, trouble: Trouble) -> Bool {
  is_refusal(step, trouble) and trouble is :unknown_user | :too_large
}

test "a refusal of the email makes way for a newer one, and no other trouble does" {
  set_time_limit(5m)
  (step, trouble, has_newer) = (each(Step.all), each(Trouble.all), each(false, true))
  Relay.pipelines = each(false, true)
  with_faulty_relay(() => {
    ann = contractor("ann")
    path = plan_glen(ann)
    Relay.fault = outage
    enter_rain(ann, path, 1)
    if has_newer { enter_rain(ann, path, 3) }
    Relay.next_faults = [some(Fault { step, answer: trouble.answer })]
    Relay.fault = none
    wait(15m, jumps: 5)

    fails_first = is_final(step, trouble) or (has_newer and is_refusal(step, trouble))
    updates: List<Int> = if has_newer { [1, 2] } else { [1] }
    expect Relay.updates_taken() == if fails_first { updates[1..] } else { updates }
    expect outbox_of(ann.get("{path}/outbox")) == if fails_first { ["1 failed"] } else { [] }
  })
}

test "another farmer's or another run's email doesn't count as a newer one" {
  with_faulty_relay(() => {
    ann = contractor("ann")
    paths = [plan_run(ann, [farm("Glen", 100), farm("Hill", 100)]), plan_glen(ann)]
    Relay.fault = Fault { step: :text, answer: :reply("554 refused") }
    for path in paths { enter_rain(ann, path, 1) }
    enter_rain(ann, paths[0], 4, [2])
    wait(1h)
    expect outbox_of(ann.get("{paths[0]}/outbox")) == ["1 waiting", "1 failed", "2 waiting"]
    expect outbox_of(ann.get("{paths[1]}/outbox")) == ["1 waiting"]
  })
}

// The queue slows down while tries fail, which mustn't use up the 15 minutes.
test "refused emails make way within 15 minutes, though a thousand are being refused" {
  set_time_limit(5m)
  trouble: Trouble = each(:spam, :not_signed_in)
  with_faulty_relay(() => {
    ann = contractor("ann")
    farms = List.filled_by(200, at => farm("Glen{at}", 100))
    paths = List.filled_by(5, _ => plan_run(ann, farms))
    Relay.fault = Fault { step: :text, answer: trouble.answer, subject: "update 1" }
    for path in paths { enter_rain(ann, path, 1) }
    wait(1m)
    enter_rain(ann, paths[4], 3)
    wait(15m, jumps: 15)
    expect Relay.updates_taken() == List.filled(200, 2)
  })
}

// ## Which replies fail an email at once

// Returns those of the replies that do, when each is given at this step to a farmer's only email.
fn final_among(replies: [Text], step: Step) -> List<Text> {
  var final = List<Text>()
  with_faulty_relay(() => {
    ann = contractor("ann")
    for reply in replies {
      path = plan_glen(ann)
      Relay.next_faults = [some(Fault { step, answer: :reply(reply) })]
      enter_rain(ann, path, 1)
      wait_for(15m, () => Relay.next_faults.is_empty())
      wait(100ms)
      if outbox_of(ann.get("{path}/outbox")) == ["1 failed"] { final.push(reply) }
      expect ann.delete(path).status() == 204
    }
  })

  final
}

test "550 5.0.0 fails an email at once, but neither 554 5.0.0 nor a code that comes later does" {
  replies: List<Text> = ["550 5.0.0 No", "554 5.0.0 No", "550 No such user (#5.1.1)"]
  expect final_among(replies, :recipient) == ["550 5.0.0 No"]
}

test "no 5xx reply fails an email at once unless it begins with a code of the form 5.x.x" {
  set_time_limit(5m)
  step: Step = each(:recipient, :data, :text)
  odd: List<Text> = [
    "550",
    "550 5.1 no such user",
    "550 5.1. no such user",
    "550 5..1 no such user",
    "550 4.1.1 no such user",
    "550 15.1.1 no such user",
    "550 5.1.1.20 is on a blocklist",
    "552 the limit is 5.3.4 MB",
    "550-Checking the sender got: 550\r\n550-5.1.1 no such user\r\n550 Sender verify failed",
  ]

  expect final_among(List.filled_by(100, i => "{500 + i} no such user") + odd, step) == []
}

test "the same codes fail an email at the recipient, at DATA and at the text" {
  set_time_limit(5m)
  step: Step = each(:recipient, :data, :text)
  statuses = List.filled_by(8 * 12, i => "550 5.{i / 12}.{i % 12}")
  others = [500, 501, 503, 530, 551, 552, 553, 554, 556].flat_map(number => {
    ["5.0.0", "5.1.1", "5.3.4", "5.7.1"].map(status => "{number} {status}")
  })

  bad_statuses = "0.0 1.1 1.2 1.3 1.4 1.6 1.10 2.1 2.2 2.3 3.4".words().map(it => "550 5.{it}")
    + List.filled_by(12, i => "550 5.6.{i}")
  expect final_among(statuses + others, step)
    == bad_statuses + [
      "500 5.1.1", "500 5.3.4",
      "501 5.0.0", "501 5.1.1", "501 5.3.4",
      "551 5.0.0", "551 5.1.1", "551 5.3.4",
      "552 5.0.0", "552 5.1.1", "552 5.3.4",
      "553 5.0.0", "553 5.1.1", "553 5.3.4",
      "554 5.1.1", "554 5.3.4",
      "556 5.0.0", "556 5.1.1", "556 5.3.4",
    ]
}

// ## Troubles in any order

// The relay meets several tries in a row with the same trouble. Most steps can't leave a copy, so
// the text is drawn by itself too.
type Meeting = takes | at_text(Trouble) | at(Step, Trouble)
type Spell { meeting: Meeting, tries: Int where 1 <= it <= 6, then_restarts: Bool }
type Spells = List<Spell> where it.size <= 4

// The rules on giving up, on plain lists of a farmer's updates.
type Model {
  waiting: List<Int>,
  failed: List<Int> = [],
  given: List<Int> = [],
  unconfirmed: Int = 0,
}

fn Model.try_once(edit self, trouble_at: (Step, Trouble)?) {
  update = @waiting[0]
  (step, trouble) = trouble_at else {
    @given.push(update)
    return @go_on()
  }

  if step is :text { @given.push(update) }
  if step is :text and trouble is :hang_up | :nonsense { @unconfirmed += 1 }
  if @unconfirmed == 5
      or is_final(step, trouble)
      or (is_refusal(step, trouble) and @waiting.size > 1) {
    @failed.push(update)
    @go_on()
  }
}

fn Model.go_on(edit self) {
  _ = @waiting.remove(0)
  @unconfirmed = 0
}

fn try_spells(spells: [Spell]) {
  with_faulty_relay(() => {
    ann = contractor("ann")
    path = plan_glen(ann)
    Relay.fault = outage
    for date in [1, 3, 5] { enter_rain(ann, path, date) }
    var model = Model { waiting: [1, 2, 3] }

    for spell in spells {
      trouble_at = match spell.meeting {
        :takes => none
        :at_text(trouble) => some((Step.text, trouble))
        :at(step, trouble) => some((step, trouble))
      }

      for _ in 0..spell.tries {
        if model.waiting.is_empty() { break }
        model.try_once(trouble_at)
        Relay.next_faults.push(trouble_at.map(((step, it)) => Fault { step, answer: it.answer }))
      }

      for _ in 0..spell.tries {
        if not Relay.next_faults.is_empty() { wait(15m, jumps: 2) }
      }

      wait(1s)  // for the server to save what became of the last try
      if spell.then_restarts {
        power_loss()
        start([])
      }

      expect Relay.next_faults.is_empty() and Relay.updates_given() == model.given
      expect outbox_of(ann.get("{path}/outbox"))
        == model.failed.map(it => "{it} failed") + model.waiting.map(it => "{it} waiting")
    }

    // Each email has its own Message-ID, which all of its copies share.
    for one in Relay.copies {
      expect Relay.copies.all(
        it => (it.subject == one.subject) == (it.message_id == one.message_id)
      )
    }
  })
}

test "whatever the relay does, it gets just the copies that the rules say" (spells: Spells) {
  set_time_limit(5m)

  // However the spells leave the count, hanging up from then on shows what it is.
  try_spells(spells + [Spell { meeting: :at_text(:hang_up), tries: 5, then_restarts: false }])
}

test "no other trouble adds to the count of copies, or starts it again" {
  set_time_limit(5m)
  try_spells([
    Spell { meeting: :at_text(:hang_up), tries: 3, then_restarts: false },
    Spell {
      meeting: :at(each(Step.all), each(:deferred, :hang_up)),
      tries: 2,
      then_restarts: true,
    },
    Spell { meeting: :at_text(:nonsense), tries: 6, then_restarts: false },
  ])
}

test "a copy counts if the relay stays silent, even if a shutdown ends the wait" {
  stops_after = each(0..=5)
  with_faulty_relay(() => {
    ann = contractor("ann")
    path = plan_glen(ann)
    Relay.fault = Fault { step: :text, answer: :silence, subject: "update 1" }
    for date in [1, 3] { enter_rain(ann, path, date) }
    if stops_after > 0 {
      while Relay.updates_given().size < stops_after { wait(5m, jumps: 2) }
      send_sigterm()
      start([])
    }

    wait(2h, jumps: 24)
    expect Relay.updates_given() == [1, 1, 1, 1, 1, 2]
    expect outbox_of(ann.get("{path}/outbox")) == ["1 failed"]
  })
}

test "a full or failing disk lets no more copies through" {
  with_faulty_relay(() => {
    ann = contractor("ann")
    path = plan_glen(ann)
    Relay.fault = Fault { step: :text, answer: :hang_up }
    enter_rain(ann, path, 1)
    wait_for(1m, () => Relay.updates_given().size == 2)
    set_disk_fault(each(:full, :error))
    wait(1h)
    set_disk_fault(:ok)

    wait(1h)
    expect Relay.updates_given().size == 5
    expect outbox_of(ann.get("{path}/outbox")) == ["1 failed"]
  })
}

test "a shutdown doesn't wait for a full disk to count a copy" {
  with_faulty_relay(() => {
    ann = contractor("ann")
    Relay.fault = Fault { step: :text, answer: :hang_up }
    enter_rain(ann, plan_glen(ann), 1)
    set_disk_fault(:full)
    wait(1h)

    since = checkpoint()
    send_sigterm()
    expect since.exit_codes() == [0] and checkpoint().at - since.at < 30_000
  })
}
