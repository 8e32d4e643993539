import tasks
import server/scenarios {
  Checkpoint, PeerResponse, checkpoint, day, kill, last_as_reply, listen_at, mail_relay_address,
  move_clock, power_loss, send_sigterm, set_peer, start, wait, write_bytes,
}
import ./emails { moves_in }
import ./plan { Farm }
import ./relay { FakeRelay, Relay, bad_address, outage }
import ./samples { farm }
import ./scenes {
  contractor, dates_on, enter_rain, inbox, outbox_of, plan_glen, plan_run, try_rain, updates_in,
  with_faulty_relay, with_server,
}

with scenarios, Relay = FakeRelay {}

fn counts(since: Checkpoint) -> List<Int> {
  ["glen", "hill", "isle"].map(name => Int(inbox(since, name).size))
}

test "only the farmers whose dates moved are emailed, each by themselves" {
  with_server(() => {
    (ann, since) = (contractor("ann"), checkpoint())
    enter_rain(ann, plan_run(ann), 4, [2])
    wait(1m)

    expect counts(since) == [0, 1, 1]
    email = inbox(since, "hill")[0]
    expect email.header("subject") == "New shearing dates: Autumn, update 1"
    expect email.contains("Old dates: Wed 3 Mar 2027 to Thu 4 Mar 2027")
    expect email.contains("New dates: Wed 3 Mar 2027 to Sat 6 Mar 2027")
    expect not email.contains("isle@") and not email.contains("Isle")
  })
}

test "a later farmer isn't emailed if a wait that was already there takes up the delay" {
  with_server(() => {
    (ann, since) = (contractor("ann"), checkpoint())
    path = plan_run(ann, [farm("Glen", 50), farm("Hill", 20), farm("Isle", 50)])

    // Isle is too wet until the 4th, so the gang has time in hand when Hill is held up too.
    enter_rain(ann, path, 1, [3])
    enter_rain(ann, path, 2, [3])
    enter_rain(ann, path, 1, [2])
    wait(1m)
    expect counts(since) == [0, 1, 2]
  })
}

test "when the farmer and the gang boss report the same rain, it's emailed once" {
  with_server(() => {
    (ann, since) = (contractor("ann"), checkpoint())
    path = plan_run(ann)
    simulate(only: [], () => {
      _ = tasks.map_index(2, _ => try_rain(ann, path, 2))
      wait(5s)
    })

    expect counts(since) == [1, 1, 1]
  })
}

test "whatever fails, each farmer gets their email, and any second copy has the same id" {
  set_time_limit(5m)
  with_server(() => {
    (ann, since) = (contractor("ann"), checkpoint())
    path = plan_run(ann)
    retrying = ann.with_header("idempotency-key", "rain")
    simulate(() => {
      _ = try_rain(retrying, path, 4, [2])
      wait(1s)
    })

    enter_rain(retrying, path, 4, [2])
    wait(30m, jumps: 30)
    expect inbox(since, "glen").is_empty()
    for name in ["hill", "isle"] {
      expect Set.of(inbox(since, name).map(email => email.header("message-id"))).size == 1
    }
  })
}

test "after an outage and a power failure, a farmer's emails arrive in order" {
  with_server(() => {
    ann = contractor("ann")
    path = plan_run(ann)
    set_peer("smtp", :down)
    for date in 1..=5 {
      enter_rain(ann, path, date)
      wait(7m)
    }

    waiting = ann.get("{path}/outbox")
    expect waiting.int_at("emails.size") == 15 and waiting.text_at("emails.0.status") == "waiting"
    power_loss()
    start([])

    since = checkpoint()
    set_peer("smtp", :ok)
    wait(1h)
    for name in ["glen", "hill", "isle"] {
      expect updates_in(inbox(since, name)) == [1, 2, 3, 4, 5]
    }

    expect ann.get("{path}/outbox").int_at("emails.size") == 0
  })
}

test "an email that's refused, or can't go for a week, is shown as failed and holds up no other" {
  with_faulty_relay(() => {
    ann = contractor("ann")
    path = plan_glen(ann)
    is_refused = each(true, false)
    Relay.fault = if is_refused { bad_address } else { outage }
    enter_rain(ann, path, 1)
    wait(1m)
    if not is_refused {
      move_clock(day * 7)
      wait(15m)
    }

    failed = ann.get("{path}/outbox")
    expect failed.text_at("emails.0.status") == "failed"
    expect failed.text_at("emails.0.to") == "glen@example.com"

    Relay.fault = none
    enter_rain(ann, path, 2)
    wait(15m)
    expect Relay.updates_taken() == [2]
  })
}

test "deleting a run drops its unsent emails" {
  with_server(() => {
    ann = contractor("ann")
    (deleted, kept) = (plan_run(ann), plan_run(ann, [farm("Hill", 100)]))
    set_peer("smtp", :down)
    for path in [deleted, kept] { enter_rain(ann, path, 1) }
    expect ann.delete(deleted).status() == 204

    since = checkpoint()
    set_peer("smtp", :ok)
    wait(15m)
    expect counts(since) == [0, 1, 0]
  })
}

test "removing a contractor keeps their runs, and their emails still go" {
  with_server(() => {
    ann = contractor("ann")
    path = plan_run(ann)
    set_peer("smtp", :down)
    enter_rain(ann, path, 4, [3])
    wait(1m)

    send_sigterm()
    since = checkpoint()
    set_peer("smtp", :ok)
    start(["CONTRACTORS=bo:a-long-token-for-bo"])
    expect ann.get(path).status() == 401
    wait(15m)
    expect updates_in(inbox(since, "isle")) == [1]

    start(["CONTRACTORS=ann:a-long-token-for-ann"])
    expect ann.get(path).int_at("revision") == 1 and outbox_of(ann.get("{path}/outbox")).is_empty()
  })
}

test "the farmers whom a mistaken report moved are told when it's withdrawn" {
  with_server(() => {
    (ann, since) = (contractor("ann"), checkpoint())
    path = plan_run(ann)
    enter_rain(ann, path, 4, [3])
    _ = ann.delete("{path}/rain/1")
    wait(1m)

    expect counts(since) == [0, 0, 2]
    correction = inbox(since, "isle")[1]
    expect correction.contains("A report of rain on Thu 4 Mar 2027 was withdrawn")
    expect correction.contains("Old dates: Sat 6 Mar")
      and correction.contains("New dates: Thu 4 Mar")
  })
}

type MarchDay = Int where 1 <= it <= 9
type FarmNumber = Int where 1 <= it <= 3
type ReportId = Int where 1 <= it <= 4
type Step = rain_everywhere(MarchDay) | rain_at(MarchDay, FarmNumber) | withdraw(ReportId)
type Steps = List<Step> where it.size <= 6

test "each farmer's emails match what changed on the board" (steps: Steps) {
  set_time_limit(5m)
  with_server(() => {
    ann = contractor("ann")
    path = plan_run(ann)
    for step in steps {
      (was, since) = (dates_on(ann.get(path)), checkpoint())
      _ = match step {
        :rain_everywhere(date) => try_rain(ann, path, date)
        :rain_at(date, number) => try_rain(ann, path, date, [number])
        :withdraw(id) => ann.delete("{path}/rain/{id}")
      }

      wait(3s)
      now = dates_on(ann.get(path))
      for at, name in ["Glen", "Hill", "Isle"] {
        told = inbox(since, name.lower_ascii()).map(email => moves_in(email.body).join("; "))
        expect told == if was[at] == now[at] { [] } else { ["{name} {was[at]}, now {now[at]}"] }
      }
    }
  })
}

test "an email goes to the address as it was typed" {
  with_server(() => {
    (ann, since) = (contractor("ann"), checkpoint())

    // The second is no longer an address once it's in lower case.
    email = each("Jo@example.com", "jo@[IPv6:2001:db8::1]")
    path = plan_run(ann, [Farm { ..farm("Glen", 100), email }])
    enter_rain(ann, path, 1)
    wait(1m)
    expect since.outgoing_calls("MAIL").size == 1
    expect last_as_reply(since.outgoing_calls("MAIL")).header("to").contains(email)
  })
}

test "email goes through a relay that needs a login" {
  with_server(() => {
    kill()
    (host, _) = mail_relay_address("smtp").cut_last(':')
    start(["SMTP_LOGIN=gang:a-relay-password@{host}"])

    (ann, since) = (contractor("ann"), checkpoint())
    enter_rain(ann, plan_run(ann), 4, [3])
    wait(1m)
    expect counts(since) == [0, 0, 1] and not since.was_logged("a-relay-password")
  })
}

// A 554 may only mean that the account is over its sending limit, so it isn't taken as final.
test "a farmer's newest email outlasts nearly a week of a relay that's down, busy or refusing" {
  with_server(() => {
    ann = contractor("ann")
    path = plan_glen(ann)
    set_peer("smtp", each(:down, :status(451), :status(554)))
    enter_rain(ann, path, 1)
    wait(1m)
    move_clock(day * 7 - 1h)
    wait(15m)

    since = checkpoint()
    set_peer("smtp", :ok)
    wait(15m)
    expect updates_in(inbox(since, "glen")) == [1]
  })
}

test "an email that's unconfirmed or unclearly refused is given up after a week at most" {
  with_server(() => {
    ann = contractor("ann")
    path = plan_glen(ann)
    response: PeerResponse = each(:drop, :stall, :status(554))
    set_peer("smtp", response)
    for date in [1, 3] { enter_rain(ann, path, date) }

    wait(15m)
    expect outbox_of(ann.get("{path}/outbox")) == match response {
      :drop => ["1 failed", "2 failed"]
      :status(_) => ["1 failed", "2 waiting"]
      else => ["1 waiting", "2 waiting"]
    }

    move_clock(day * 7)
    wait(1h)
    expect outbox_of(ann.get("{path}/outbox")) == ["1 failed", "2 failed"]
  })
}

type RelayState = up | down | refusing
type Turn { relay: RelayState, reports: Int where 0 <= it <= 2, clears: Bool, loses_power: Bool }
type Turns = List<Turn> where it.size <= 5

// Compares the relay and the outbox with two plain lists. Every report moves the one farm.
fn try_turns(turns: [Turn]) {
  with_faulty_relay(() => {
    ann = contractor("ann")
    path = plan_glen(ann)
    var revision = 0, waiting = List<Int>(), failed = List<Int>()
    for turn in turns {
      Relay.copies.clear()
      Relay.fault = match turn.relay {
        :up => none
        :down => outage
        :refusing => bad_address
      }

      for _ in 0..turn.reports {
        enter_rain(ann, path, 1 + 2 * revision)
        revision += 1
        waiting.push(revision)
      }

      wait(15m, jumps: 15)
      match turn.relay {
        :up => expect Relay.updates_taken() == replace(edit waiting, [])
        :down => {}
        :refusing => failed.append(replace(edit waiting, []))
      }

      if turn.clears {
        expect ann.delete("{path}/outbox").int_at("cleared") == failed.size
        failed.clear()
      }

      if turn.loses_power {
        power_loss()
        start([])
      }

      expect outbox_of(ann.get("{path}/outbox"))
        == failed.map(update => "{update} failed") + waiting.map(update => "{update} waiting")
    }
  })
}

test "every email is sent once and in order, or shown as waiting or failed until it's cleared" (
  turns: Turns,
) {
  set_time_limit(5m)
  try_turns(turns)
}

test "emails that wait behind one that fails still get their turn" {
  try_turns([
    Turn { relay: :down, reports: 2, clears: false, loses_power: false },
    Turn { relay: :refusing, reports: 1, clears: false, loses_power: true },
    Turn { relay: :down, reports: 2, clears: false, loses_power: false },
    Turn { relay: :up, reports: 1, clears: false, loses_power: false },
  ])
}

test "emails that are posted before or after a clearing still get their turn" {
  try_turns([
    Turn { relay: :refusing, reports: 2, clears: true, loses_power: true },
    Turn { relay: :refusing, reports: 1, clears: false, loses_power: false },
    Turn { relay: :down, reports: 2, clears: true, loses_power: false },
    Turn { relay: :up, reports: 1, clears: true, loses_power: false },
  ])
}

// What a relay says as it takes one email, from its greeting to its confirmation.
const relay_replies: List<Text> = [
  "220 hello",
  "250-relay\r\n250 STARTTLS",
  "220 begin TLS",
  "250 relay",
  "250 sender ok",
  "250 recipient ok",
  "354 go on",
  "250 queued",
]

// Plays a relay that pauses before each of those replies. The fake relay can only delay the last.
fn expect_delivery_after(pauses: [Duration]) {
  with_server(() => {
    kill()
    listen_at("relay", 2525)
    start(["SMTP=127.0.0.1:2525"])
    ann = contractor("ann")
    path = plan_glen(ann)
    enter_rain(ann, path, 1)

    var heard = ""
    for at, reply in relay_replies {
      // Hanging up wouldn't help, since the next try would meet the same pauses.
      expect not write_bytes("relay", [], pauses[at] + 1ms).is_closed()
      heard.add(write_bytes("relay", "{reply}\r\n", 1s).body)
    }

    expect heard.count("New dates: Wed 3 Mar 2027") == 1
    wait(1s)  // for the server to save that it went
    expect ann.get("{path}/outbox").int_at("emails.size") == 0
  })
}

test "email goes through a relay that takes half a minute to greet" {
  expect_delivery_after([30s, 0s, 0s, 0s, 0s, 0s, 0s, 0s])
}

test "email goes through a relay that takes ten seconds over each reply" {
  expect_delivery_after([10s; 8])
}

test "a relay that has used most of a try's time still gets ten minutes to confirm" {
  expect_delivery_after([4m, 4m, 4m, 0s, 0s, 0s, 0s, 9m])
}

type Seconds = Int where 0 <= it <= 80

// SMTP lets a relay take five minutes over a reply (RFC 5321, 4.5.3.2). Whichever one is slowest,
// these add up to less than the 15 minutes that a try may take.
test "email goes through a slow relay, wherever it pauses" (seconds: [Seconds; 8]) {
  set_time_limit(5m)
  var pauses = seconds.map(count => 1s * count)
  pauses[each(0..8)] = 295s
  expect_delivery_after(pauses)
}

test "an email has the Message-ID that earlier releases gave it" {
  sender = smtp.Address.parse("Gang@Example.COM") else panic("it's an address")
  expect message_id(sender, "7b6443f49d736dedce998b24f4157927")
    == "710ee708c87fbea744924e1dcf728f84@Example.COM"
}
